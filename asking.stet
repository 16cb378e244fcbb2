// Which questions are due, as README.md says it. The claims of `all` and `about` use these.

part of questions

pub spec fn Question.is_due(
  self,
  directory: Directory,
  graph: MatchGraph,
  rulings: Rulings,
) -> Bool {
  @is_split(directory, graph, rulings) or any group: Group {
    directory.has_group(group, graph) and @is_within(group, graph)
  }
}

// It's the group's first clash, or one of its weak links.
pub spec fn Question.is_within(self, group: Group, graph: MatchGraph) -> Bool {
  @first_group == group.id
    and @second_group == group.id
    and @points == @comparison.strength()
    and match @kind {
      :clash => is_first_clash(RecordPair { first: @first, second: @second }, group, graph)
        and pairs.agree_as(@first, @second, @comparison, graph)
      :split => false
      :weak_link => any link in group.evidence { @is_about(link) }
    }
}

pub spec fn Question.is_about(self, link: Link) -> Bool {
  RecordPair { first: @first, second: @second } == pairs.ordered(link.first, link.second)
    and link.basis == :matched(@comparison)
    and (@comparison.title is :different
      or (@comparison.numbers is not :shared
        and (@comparison.title is :subtitle_omitted | :typo or @comparison.year is :adjacent)))
}

pub spec fn are_in_order(listed: [Question]) -> Bool {
  every later in 0..listed.size {
    every at in 0..later {
      (Int(listed[at].kind), listed[at].first, listed[at].second)
        <= (Int(listed[later].kind), listed[later].first, listed[later].second)
    }
  }
}

pub spec fn is_first_clash(found: RecordPair?, group: Group, graph: MatchGraph) -> Bool {
  pairs.is_first(found, (a, b) => {
    group.members.has(a)
      and group.members.has(b)
      and pairs.clash(a, b, graph)
      and evidence.are_linked_by_matches(group.evidence, a, b)
  })
}

// The records look alike, and one is in each of the groups with these ids.
pub spec fn could_split(
  a: Text,
  b: Text,
  comparison: Comparison,
  one: Text,
  other: Text,
  directory: Directory,
  graph: MatchGraph,
) -> Bool {
  pairs.look_alike(a, b, comparison, graph)
    and ((directory.group_id_of(a, graph) == one and directory.group_id_of(b, graph) == other)
      or (directory.group_id_of(a, graph) == other and directory.group_id_of(b, graph) == one))
}

pub spec fn are_parted(
  one: Text,
  other: Text,
  directory: Directory,
  graph: MatchGraph,
  rulings: Rulings,
) -> Bool {
  any a: Text {
    any b: Text {
      directory.group_id_of(a, graph) == one
        and directory.group_id_of(b, graph) == other
        and rulings.imply(a, b, :different)
    }
  }
}

pub spec fn Question.is_split(
  self,
  directory: Directory,
  graph: MatchGraph,
  rulings: Rulings,
) -> Bool {
  @kind is :split
    and @points == @comparison.strength()
    and directory.group_id_of(@first, graph) == @first_group
    and directory.group_id_of(@second, graph) == @second_group
    and @first_group != @second_group
    and not are_parted(@first_group, @second_group, directory, graph, rulings)
    and is_best_split(@first, @second, @comparison, @first_group, @second_group, directory, graph)
}

pub spec fn is_best_split(
  first: Text,
  second: Text,
  comparison: Comparison,
  one: Text,
  other: Text,
  directory: Directory,
  graph: MatchGraph,
) -> Bool {
  pairs.is_best(
    first,
    second,
    comparison,
    (a, b, each) => could_split(a, b, each, one, other, directory, graph),
  )
}

pub spec fn has_just_its_members(group: Group, directory: Directory, graph: MatchGraph) -> Bool {
  every id: Text {
    group.members.has(id) == (directory.group_id_of(id, graph) == group.id)
  }
}
