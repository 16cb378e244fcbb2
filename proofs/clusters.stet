// Why a saved group that's been remembered stays traceable, why two catalogs with the same records
// and rulings list the same groups, and why either answer to a question is allowed.

part of clusters

proof fn nodes_follow_ids(ids: [Text], nodes: [Node], graph: MatchGraph) {
  require ids.is_sorted() and ids.all_distinct(id => id)
  require nodes.size == ids.size and every at, id in ids { graph.find(id) == nodes[at] }
  claim regrouping.are_in_order(nodes, graph)
  claim every id: Text { regrouping.is_among(id, nodes, graph) == ids.has(id) }
}

proof fn stays_in(
  saved: SavedGroup,
  old_directory: Directory,
  old_graph: MatchGraph,
  directory: Directory,
  graph: MatchGraph,
) {
  require saved.is_in(old_directory, old_graph) and old_directory.is_tidy(old_graph)
  require directory.keeps_history(old_directory) and graph.keeps_ids(old_graph)
  claim saved.is_in(directory, graph)
}

proof fn members_are_strictly_sorted(catalog: Catalog, group: Group) {
  require catalog.has_group(group)
  claim group.members.strictly_sorted((a, b) => a < b)
}

proof fn groups_agree(a: Catalog, a_group: Group, b: Catalog, b_group: Group, record: Text) {
  require a.has_same_facts_as(b) and a.has_group(a_group) and b.has_group(b_group)
  require a_group.members.has(record) and b_group.members.has(record)
  claim a_group == b_group

  groups.group_is_sound(a.directory, a_group, a.graph, a.rulings)
  groups.group_is_sound(b.directory, b_group, b.graph, b.rulings)
  regrouping.derived_groups_agree(
    a.directory.cluster_for(a_group),
    a.graph,
    a.rulings,
    b.directory.cluster_for(b_group),
    b.graph,
    b.rulings,
    record,
  )
  members_are_strictly_sorted(a, a_group)
  members_are_strictly_sorted(b, b_group)
  same_members_sorted(a_group.members, b_group.members, (x, y) => x < y)
  id_is_made_from_members(a, a_group)
  id_is_made_from_members(b, b_group)
}

proof fn group_is_listed(a: Catalog, group: Group, b: Catalog, listed: [Group]) {
  require a.has_same_facts_as(b) and a.has_group(group) and b.has_just(listed)
  claim listed.has(group)

  members_are_its_records(a, group, group.members[0])
  if listed.first_where(other => other.members.has(group.members[0])) is some(other) {
    groups_agree(a, group, b, other, group.members[0])
  }
}

proof fn listing_is_strictly_sorted(catalog: Catalog, listed: [Group]) {
  require catalog.has_just(listed)
  claim listed.strictly_sorted((a, b) => groups.starts_before(a, b))
}

proof fn listings_agree(a: Catalog, a_groups: [Group], b: Catalog, b_groups: [Group]) {
  require a.has_same_facts_as(b) and a.has_just(a_groups) and b.has_just(b_groups)
  claim a_groups == b_groups

  // Each list has all of the other's groups.
  prove every group in a_groups { b_groups.has(group) } by {
    group_is_listed(a, group, b, b_groups)
  }

  prove every group in b_groups { a_groups.has(group) } by {
    group_is_listed(b, group, a, a_groups)
  }

  // No two groups start with the same record, so there's only one order for them.
  listing_is_strictly_sorted(a, a_groups)

  // The same goes for the other list.
  listing_is_strictly_sorted(b, b_groups)
}

proof fn explanation_is_of_groups(
  a: Catalog,
  b: Catalog,
  explanation: Explanation,
  first: Text,
  ours: Group,
  second: Text,
  theirs: Group,
) {
  require a.has_same_facts_as(b) and b.is_explained_by(explanation, first, second)
  require a.has_group(ours) and ours.members.has(first)
  require a.has_group(theirs) and theirs.members.has(second)
  claim explanation.fits(first, ours, second, theirs, b.graph, b.rulings)

  prove every group: Group {
    if b.has_group(group) and group.members.has(first) { group == ours }
  } by {
    groups_agree(a, ours, b, group, first)
  }

  prove every group: Group {
    if b.has_group(group) and group.members.has(second) { group == theirs }
  } by {
    groups_agree(a, theirs, b, group, second)
  }
}

proof fn listing_gives_groups(catalog: Catalog, listed: [Group]) {
  require catalog.has_just(listed)
  claim every group: Group { catalog.has_group(group) == listed.has(group) }
  claim every record: Text {
    every id: Text {
      (catalog.group_id_of(record) == id)
        == any group in listed { group.id == id and group.members.has(record) }
    }
  }

  prove every group: Group {
    if catalog.has_group(group) { listed.has(group) }
  } by {
    group_is_listed(catalog, group, catalog, listed)
  }
}

// The two are loaded, the lower id is first, and no chain of rulings gives a verdict on them.
spec fn Catalog.leaves_open(self, a: Text, b: Text) -> Bool {
  a < b
    and @has_record(a)
    and @has_record(b)
    and not @rulings.imply(a, b, :same)
    and not @rulings.imply(a, b, :different)
}

proof fn split_is_open(catalog: Catalog, question: Question) {
  require question.is_split(catalog.directory, catalog.graph, catalog.rulings)
  claim catalog.leaves_open(question.first, question.second)

  prove pairs.agree_as(question.first, question.second, question.comparison, catalog.graph)

  if catalog.graph.find(question.first) is some(node) {
    prove catalog.directory.is_sound_at(node, catalog.graph, catalog.rulings)
  }
}

proof fn question_within_is_open(catalog: Catalog, group: Group, question: Question) {
  require catalog.has_group(group) and question.is_within(group, catalog.graph)
  claim catalog.leaves_open(question.first, question.second)

  evidence.each_link_links(group.evidence.filter(link => link.basis is :matched(_)))
  if question.kind is :weak_link
      and group.evidence.first_where(link => question.is_about(link)) is some(link) {
    match_is_between_members(catalog, group, link)
    prove group.evidence.filter(each => each.basis is :matched(_)).has(link)
  }

  members_are_its_records(catalog, group, question.first)
  members_are_its_records(catalog, group, question.second)
  matches_link_no_ties(catalog, group, question.first, question.second)
  if catalog.rulings.imply(question.first, question.second, :different) {
    rulings_are_honored(catalog, group, question.first, question.second, :different)
  }
}

proof fn question_is_open(catalog: Catalog, question: Question) {
  require catalog.asks(question)
  claim catalog.leaves_open(question.first, question.second)

  if question.is_split(catalog.directory, catalog.graph, catalog.rulings) {
    split_is_open(catalog, question)
  }

  prove every group: Group {
    if catalog.has_group(group) and question.is_within(group, catalog.graph) {
      catalog.leaves_open(question.first, question.second)
    }
  } by {
    question_within_is_open(catalog, group, question)
  }
}

proof fn answer_is_allowed(catalog: Catalog, ruling: Ruling) {
  claim if catalog.asks_for(ruling) {
    ruling.first != ""
      and ruling.second != ""
      and ruling.first != ruling.second
      and not catalog.rulings.imply(ruling.first, ruling.second, ruling.verdict.opposite())
  }

  prove every question: Question {
    if catalog.asks(question) { catalog.leaves_open(question.first, question.second) }
  } by {
    question_is_open(catalog, question)
  }
}
