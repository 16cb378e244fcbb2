// Why the questions that are found are the ones that are due, and depend only on the facts.

part of questions

// Each entry is a pair that could be the split between the group and a wanted one.
spec fn could_all_split(
  best: Map<Text, Compared>,
  own: Text,
  is_wanted: fn(Str) -> Bool,
  directory: Directory,
  graph: MatchGraph,
) -> Bool {
  every theirs, pair in best {
    is_wanted(theirs)
      and could_split(pair.first, pair.second, pair.comparison, own, theirs, directory, graph)
  }
}

// If the two records could be a wanted split, they don't outrank the entry for the second's group.
spec fn covers(
  best: Map<Text, Compared>,
  ours: Str,
  other: Str,
  is_wanted: fn(Str) -> Bool,
  directory: Directory,
  graph: MatchGraph,
) -> Bool {
  every comparison: Comparison {
    if pairs.look_alike_either_way(ours, other, comparison, graph)
        and directory.group_id_of(other, graph) is some(theirs)
        and is_wanted(theirs) {
      pairs.beats(best.get(theirs), ours, other, comparison)
    }
  }
}

proof fn comparison_decides(first: Text, second: Text, comparison: Comparison, graph: MatchGraph) {
  require pairs.agree_as(first, second, comparison, graph)
  claim every each: Comparison {
    pairs.look_alike(first, second, each, graph)
      == (each == comparison and suggests_duplicate(comparison))
  }
}

proof fn lookalikes_are_listed(node: Node, other: Node, comparison: Comparison, graph: MatchGraph) {
  require node < graph.size() and other < graph.size()
  require pairs.look_alike_either_way(graph.id(node), graph.id(other), comparison, graph)
  claim graph.profile(node) is some(ours)
    and graph.profile(other) is some(theirs)
    and (matching.share_a_number(ours, theirs)
      or (graph.has_match(node, other, comparison)
        and comparison.numbers is not :shared
        and comparison.describes_one_book()))

  // The same two facts give this, whichever record was compared first.
  if graph.profile(node) is some(a) and graph.profile(other) is some(b) {
    if graph.id(node) < graph.id(other) {
      matching.comparison_shows(a, b, comparison)
      search_keys.one_book_is_sought(a, b, comparison)
    } else {
      matching.comparison_shows(b, a, comparison)
      search_keys.one_book_is_sought(b, a, comparison)
    }
  }
}

spec fn Question.is_weak_link(self, links: [Link], group: Text) -> Bool {
  @kind is :weak_link
    and @first_group == group
    and @second_group == group
    and @points == @comparison.strength()
    and any link in links { @is_about(link) }
}

spec fn Question.is_found_from(
  self,
  group: Group,
  directory: Directory,
  graph: MatchGraph,
  rulings: Rulings,
) -> Bool {
  @is_within(group, graph)
    or (@is_split(directory, graph, rulings) and min(@first_group, @second_group) == group.id)
}

proof fn group_is_as_listed(
  group: Group,
  directory: Directory,
  graph: MatchGraph,
  rulings: Rulings,
) {
  require directory.is_sound(graph, rulings) and directory.has_group(group, graph)
  claim has_just_its_members(group, directory, graph)
  claim group.members.strictly_sorted((a, b) => a < b)
  claim every other: Group {
    if directory.has_group(other, graph) and other.id == group.id { other == group }
  }

  groups.group_is_sound(directory, group, graph, rulings)
  prove every other: Group {
    if directory.has_group(other, graph) and other.id == group.id { other == group }
  } by {
    groups.group_is_sound(directory, other, graph, rulings)
  }
}

proof fn each_is_found_from_a_group(
  question: Question,
  listed: [Group],
  directory: Directory,
  graph: MatchGraph,
  rulings: Rulings,
) {
  require directory.is_sound(graph, rulings)
    and every group in listed { directory.has_group(group, graph) }
  require every node: Node {
    if directory.id_of(node) is some(id) {
      any group in listed { group.id == id }
    }
  }

  claim question.is_due(directory, graph, rulings)
    == any group in listed { question.is_found_from(group, directory, graph, rulings) }

  prove every group: Group {
    if directory.has_group(group, graph) { listed.has(group) }
  } by {
    groups.group_is_sound(directory, group, graph, rulings)
    group_is_as_listed(group, directory, graph, rulings)
    prove directory.id_of(directory.cluster_for(group).members[0]) == group.id
  }
}

// The other of its two groups, if one of them is the given one.
spec fn Question.group_across_from(self, own: Text) -> Text? {
  if @first_group == own {
    @second_group
  } else if @second_group == own {
    @first_group
  } else {
    none
  }
}

proof fn entry_is_best(
  best: Map<Text, Compared>,
  other: Text,
  pair: Compared,
  group: Group,
  is_wanted: fn(Str) -> Bool,
  directory: Directory,
  graph: MatchGraph,
) {
  require has_just_its_members(group, directory, graph) and best.get(other) == pair
  require could_all_split(best, group.id, is_wanted, directory, graph)
  require every member in group.members {
    every id: Text { covers(best, member, id, is_wanted, directory, graph) }
  }

  claim is_best_split(pair.first, pair.second, pair.comparison, group.id, other, directory, graph)

  prove every a: Text {
    every b: Text {
      every each: Comparison {
        if could_split(a, b, each, group.id, other, directory, graph) {
          a < b and pairs.beats(pair, a, b, each)
        }
      }
    }
  } by {
    prove a < b
    if group.members.has(a) {
      prove covers(best, a, b, is_wanted, directory, graph)
    } else {
      prove covers(best, b, a, is_wanted, directory, graph)
    }
  }
}

proof fn entry_decides_split(
  best: Map<Text, Compared>,
  other: Text,
  pair: Compared,
  group: Group,
  is_wanted: fn(Str) -> Bool,
  directory: Directory,
  graph: MatchGraph,
  rulings: Rulings,
) {
  require has_just_its_members(group, directory, graph)
    and best.get(other) == pair
    and other != group.id
  require could_all_split(best, group.id, is_wanted, directory, graph)
  require every member in group.members {
    every id: Text { covers(best, member, id, is_wanted, directory, graph) }
  }

  claim every question: Question {
    (question.is_split(directory, graph, rulings) and question.group_across_from(group.id) == other)
      == (not are_parted(group.id, other, directory, graph, rulings)
        and question.kind is :split
        and question.first == pair.first
        and question.second == pair.second
        and question.comparison == pair.comparison
        and question.points == pair.comparison.strength()
        and directory.group_id_of(pair.first, graph) == question.first_group
        and directory.group_id_of(pair.second, graph) == question.second_group)
  }

  entry_is_best(best, other, pair, group, is_wanted, directory, graph)
  prove is_best_split(pair.first, pair.second, pair.comparison, other, group.id, directory, graph)
  prove are_parted(group.id, other, directory, graph, rulings)
    == are_parted(other, group.id, directory, graph, rulings)
  prove every a: Text {
    every b: Text {
      every each: Comparison {
        if is_best_split(a, b, each, group.id, other, directory, graph)
            or is_best_split(a, b, each, other, group.id, directory, graph) {
          a == pair.first and b == pair.second and each == pair.comparison
        }
      }
    }
  }
}

pub proof fn same_groups_raise_the_same(
  question: Question,
  a: Directory,
  a_graph: MatchGraph,
  a_rulings: Rulings,
  b: Directory,
  b_graph: MatchGraph,
  b_rulings: Rulings,
) {
  require regrouping.have_same_facts(a_graph, a_rulings, b_graph, b_rulings)
  require every group: Group { a.has_group(group, a_graph) == b.has_group(group, b_graph) }
  require every id: Text { a.group_id_of(id, a_graph) == b.group_id_of(id, b_graph) }
  claim question.is_due(a, a_graph, a_rulings) == question.is_due(b, b_graph, b_rulings)

  same_rulings_imply_the_same(a_rulings, b_rulings)
  prove every x: Text {
    every y: Text { pairs.clash(x, y, a_graph) == pairs.clash(x, y, b_graph) }
  }

  prove every x: Text {
    every y: Text {
      every each: Comparison {
        pairs.look_alike(x, y, each, a_graph) == pairs.look_alike(x, y, each, b_graph)
      }
    }
  }

  prove question.is_split(a, a_graph, a_rulings) == question.is_split(b, b_graph, b_rulings)
  prove every group: Group {
    question.is_within(group, a_graph) == question.is_within(group, b_graph)
  }
}
