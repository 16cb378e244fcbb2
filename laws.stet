// What holds of every group that a caller is given, in the caller's own terms. Each call that
// returns a group claims `has_group` of it. The rules' numbers are those of NOTES.md.

part of clusters

// Rules 1 and 2, for a single ruling and for a chain of them.
pub proof fn rulings_are_honored(
  catalog: Catalog,
  group: Group,
  a: Text,
  b: Text,
  verdict: Verdict,
) {
  require catalog.has_group(group) and group.members.has(a) and catalog.has_record(b)
  require catalog.rulings.verdict_on(a, b) == verdict or catalog.rulings.imply(a, b, verdict)
  claim group.members.has(b) == (verdict is :same)

  groups.group_is_sound(catalog.directory, group, catalog.graph, catalog.rulings)
  if catalog.rulings.verdict_on(a, b) == verdict {
    rulings.imply_directly(catalog.rulings, a, b, verdict)
  }
}

// They have the same records and the same rulings, however each came by them.
pub spec fn Catalog.has_same_facts_as(self, other: Catalog) -> Bool {
  every id: Text {
    identical(@profile_of(id), other.profile_of(id)) and every second: Text {
      @rulings.verdict_on(id, second) == other.rulings.verdict_on(id, second)
    }
  }
}

// Rule 4, for groups. Two are equal only if their ids, their members and their evidence are.
pub proof fn same_facts_give_same_groups(
  a: Catalog,
  b: Catalog,
  ours: List<Group>,
  theirs: List<Group>,
) {
  require a.has_same_facts_as(b) and a.groups() == ours and b.groups() == theirs
  claim ours == theirs

  listings_agree(a, ours, b, theirs)
}

pub proof fn same_facts_give_a_record_one_group(
  a: Catalog,
  b: Catalog,
  record: Text,
  ours: Group?,
  theirs: Group?,
) {
  require a.has_same_facts_as(b) and a.group_of(record) == ours and b.group_of(record) == theirs
  claim ours == theirs

  if ours is some(a_group) and theirs is some(b_group) {
    groups_agree(a, a_group, b, b_group, record)
  }
}

// Rule 5. `group_of` claims that each record has a group.
pub proof fn no_record_is_in_two_groups(catalog: Catalog, a: Group, b: Group, record: Text) {
  require catalog.has_group(a) and catalog.has_group(b)
  require a.members.has(record) and b.members.has(record)
  claim a == b

  groups.group_is_sound(catalog.directory, a, catalog.graph, catalog.rulings)
  groups.group_is_sound(catalog.directory, b, catalog.graph, catalog.rulings)
}

pub proof fn members_are_its_records(catalog: Catalog, group: Group, record: Text) {
  require catalog.has_group(group)
  claim group.members.has(record) == (catalog.group_id_of(record) == group.id)
  claim if group.members.has(record) { catalog.has_record(record) }
}

pub proof fn members_are_in_order(catalog: Catalog, group: Group) {
  require catalog.has_group(group)
  claim not group.members.is_empty()
  claim every at in 1..group.members.size { group.members[at - 1] < group.members[at] }
}

pub proof fn id_is_made_from_members(catalog: Catalog, group: Group) {
  require catalog.has_group(group)
  claim groups.is_id_of(group.id, group.members)

  groups.group_is_sound(catalog.directory, group, catalog.graph, catalog.rulings)
  spec nodes = catalog.directory.cluster_for(group).members
  unfold groups.is_id_for(group.id, nodes, catalog.graph)
}

// Rule 5. Wherever a line is drawn between two members, some evidence crosses it.
pub proof fn evidence_connects(catalog: Catalog, group: Group, a: Text, b: Text, one_side: [Text]) {
  require catalog.has_group(group) and group.members.has(a) and group.members.has(b)
  require one_side.has(a) and not one_side.has(b)
  claim any link in group.evidence { one_side.has(link.first) != one_side.has(link.second) }

  if every link in group.evidence { one_side.has(link.first) == one_side.has(link.second) } {
    groups.linked_ids_agree(group, catalog.directory.cluster_for(group), catalog.graph, one_side, a)

    // Both would then be on the same side as the first member.
    groups.linked_ids_agree(group, catalog.directory.cluster_for(group), catalog.graph, one_side, b)
  }
}

// Rule 5.
pub proof fn evidence_is_strongest_first(catalog: Catalog, group: Group) {
  require catalog.has_group(group)
  claim every at in 1..group.evidence.size {
    group.evidence[at - 1].strength >= group.evidence[at].strength
  }

  groups.group_is_sound(catalog.directory, group, catalog.graph, catalog.rulings)
}

// It's a ruling that stands, or a likely match between two records as they are now.
pub spec fn Catalog.has_link(self, link: Link) -> Bool {
  link.strength == link.basis.strength() and match link.basis {
    :ruled_same => @rulings.verdict_on(link.first, link.second) == :same
    :matched(comparison) => @profile_of(link.first) is some(a)
      and @profile_of(link.second) is some(b)
      and (matching.is_match(a, b, comparison) or matching.is_match(b, a, comparison))
  }
}

// With the claims of `matching.compare`, this gives rule 7.
pub proof fn evidence_is_true(catalog: Catalog, group: Group, link: Link) {
  require catalog.has_group(group) and group.evidence.has(link)
  claim catalog.has_link(link)

  if group.evidence.find(link) is some(at) {
    spec edge = catalog.directory.cluster_for(group).links[at]
    prove link.shows(edge, catalog.graph)
      and regrouping.is_evidence(edge, catalog.graph, catalog.rulings)
  }
}

// Both records are loaded, and they're plainly two books.
pub spec fn Catalog.has_two_books(self, a: Str, b: Str) -> Bool {
  @profile_of(a) is some(first)
    and @profile_of(b) is some(second)
    and matching.are_two_books(first, second)
}

// Rule 9. A match with no shared number is never the link that brings two books together.
pub proof fn no_chain_joins_two_books(catalog: Catalog, group: Group, at: Size, a: Text, b: Text) {
  require catalog.has_group(group) and a < b and catalog.has_two_books(a, b)
  require at < group.evidence.size
    and group.evidence[at].basis is :matched(comparison)
    and comparison.numbers is not :shared
  claim are_linked(group.evidence[..at + 1], a, b) == are_linked(group.evidence[..at], a, b)

  groups.group_is_sound(catalog.directory, group, catalog.graph, catalog.rulings)
  spec cluster = catalog.directory.cluster_for(group)
  prove every derivation: Derivation {
    if derivation.fits(catalog.graph, catalog.rulings)
        and derivation.gives(cluster, catalog.graph) {
      are_linked(group.evidence[..at + 1], a, b) == are_linked(group.evidence[..at], a, b)
    }
  } by {
    derived_evidence_leaves_books_apart(derivation, catalog, group, at, a, b)
  }
}

// The evidence links the record to one of this year, which may be the record itself.
pub spec fn Catalog.links_to_year(self, evidence: [Link], record: Text, year: i32) -> Bool {
  any id: Text {
    are_linked(evidence, record, id) and @profile_of(id)?.year == year
  }
}

// Rule 15. If a match with no shared number joins a group that has one year to a group that has
// another, two or more apart, then one of those groups already had both.
pub proof fn no_match_mixes_years(catalog: Catalog, group: Group, at: Size, x: i32, y: i32) {
  require catalog.has_group(group) and (Int(x) - y >= 2 or Int(y) - x >= 2)
  require at < group.evidence.size
    and group.evidence[at].basis is :matched(comparison)
    and comparison.numbers is not :shared

  spec (earlier, link) = (group.evidence[..at], group.evidence[at])

  require catalog.links_to_year(earlier, link.first, x)
    and catalog.links_to_year(earlier, link.second, y)

  claim catalog.links_to_year(earlier, link.first, y)
    or catalog.links_to_year(earlier, link.second, x)

  groups.group_is_sound(catalog.directory, group, catalog.graph, catalog.rulings)
  spec cluster = catalog.directory.cluster_for(group)
  prove every derivation: Derivation {
    if derivation.fits(catalog.graph, catalog.rulings)
        and derivation.gives(cluster, catalog.graph) {
      not catalog.mixes_years(earlier, link, x, y)
    }
  } by {
    derived_evidence_mixes_no_years(derivation, catalog, group, at, x, y)
  }
}

// Linking is offered each likely match, but for one that rests on a typo.
pub proof fn plain_matches_are_found(
  catalog: Catalog,
  a: Text,
  b: Text,
  first: Profile,
  second: Profile,
  comparison: Comparison,
) {
  require a < b
    and identical(catalog.profile_of(a), first)
    and identical(catalog.profile_of(b), second)
  require matching.compare(first, second) == comparison and comparison.is_likely()
  require comparison.numbers is :shared or comparison.title is not :typo
  claim regrouping.supports(:matched(comparison), a, b, catalog.graph, catalog.rulings)

  search_keys.plain_matches_are_sought(first, second, comparison)
}

// Rule 6. A group's id is known once it's given out, and every method claims `keeps_ids_of`.
pub proof fn id_stands_for_its_members(catalog: Catalog, group: Group, record: Text) {
  require catalog.has_group(group)
  claim catalog.knows(group.id)
    and catalog.had_member(group.id, record) == group.members.has(record)
}

// Rule 6. A trace puts each member where `group_of` finds it, and lists no other record.
pub proof fn trace_says_where_members_are(
  catalog: Catalog,
  group: Text,
  traced: Trace,
  record: Text,
) {
  require catalog.trace(group) == traced

  spec was_member = catalog.had_member(group, record)
  claim traced.removed.has(record) == (was_member and not catalog.has_record(record))
  claim (any each in traced.successors { each.members.has(record) })
    == (was_member and catalog.has_record(record))
  claim every each in traced.successors {
    if each.members.has(record) { catalog.group_id_of(record) == each.group }
  }

  if catalog.graph.find(record) is some(node) {
    prove catalog.directory.is_sound_at(node, catalog.graph, catalog.rulings)
  }
}

// Rule 11. `rule` claims that it accepts either answer.
pub proof fn ruled_pair_is_not_asked(catalog: Catalog, question: Question) {
  require catalog.asks(question)
  claim question.first < question.second
    and catalog.has_record(question.first)
    and catalog.has_record(question.second)
  claim catalog.rulings.verdict_on(question.first, question.second) is none

  question_is_open(catalog, question)
  if catalog.rulings.verdict_on(question.first, question.second) is some(given) {
    rulings.imply_directly(catalog.rulings, question.first, question.second, given)
  }
}

// Rule 4, for explanations.
pub proof fn same_facts_give_same_explanation(
  a: Catalog,
  b: Catalog,
  first: Text,
  second: Text,
  ours: Explanation,
  theirs: Explanation,
) {
  require a.has_same_facts_as(b)
  require a.is_explained_by(ours, first, second) and b.is_explained_by(theirs, first, second)
  claim ours == theirs

  prove every one: Group {
    every other: Group {
      if a.has_group(one)
          and one.members.has(first)
          and a.has_group(other)
          and other.members.has(second)
          and ours.fits(first, one, second, other, a.graph, a.rulings) {
        ours == theirs
      }
    }
  } by {
    explanation_is_of_groups(a, b, theirs, first, one, second, other)
    explanations.only_one_fits(
      ours, a.graph, a.rulings, theirs, b.graph, b.rulings, first, one, second, other,
    )
  }
}

// Rule 4, for questions. `questions` and `questions_for` claim that they list these, in order.
pub proof fn same_facts_give_same_questions(
  a: Catalog,
  b: Catalog,
  ours: List<Group>,
  theirs: List<Group>,
  question: Question,
) {
  require a.has_same_facts_as(b) and a.groups() == ours and b.groups() == theirs
  claim a.asks(question) == b.asks(question)

  listings_agree(a, ours, b, theirs)
  listing_gives_groups(a, ours)
  listing_gives_groups(b, theirs)
  questions.same_groups_raise_the_same(
    question, a.directory, a.graph, a.rulings, b.directory, b.graph, b.rulings,
  )
}

// Rule 12.
pub proof fn explanation_is_true(
  catalog: Catalog,
  first: Text,
  second: Text,
  explanation: Explanation,
) {
  require catalog.is_explained_by(explanation, first, second)
  claim match explanation.reason {
    :together(links) => every link in links { catalog.has_link(link) }
    :ruled_apart(ruling) =>
      catalog.rulings.verdict_on(ruling.first, ruling.second) == ruling.verdict
    :no_match => true
    :two_books(found) => catalog.has_link(found.strongest)
      and catalog.has_two_books(found.books.first, found.books.second)
    :years(strongest) => catalog.has_link(strongest)
  }

  prove every group: Group {
    every link in group.evidence {
      if catalog.has_group(group) { catalog.has_link(link) }
    }
  } by {
    evidence_is_true(catalog, group, link)
  }
}
