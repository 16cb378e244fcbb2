// What the searches for a pair know partway through.

part of pairs

pub spec fn pair_at(a: Node, b: Node, graph: MatchGraph) -> RecordPair {
  ordered(graph.id(a), graph.id(b))
}

spec fn RecordPair.is_two_books(self, graph: MatchGraph) -> Bool {
  are_two_books(@first, @second, graph)
}

// If the pair is two books, the first that's been found is no later.
spec fn allows_for(first: RecordPair?, pair: RecordPair, graph: MatchGraph) -> Bool {
  if pair.is_two_books(graph) {
    first is some(found) and (found.first, found.second) <= (pair.first, pair.second)
  }
}

spec fn are_first_other_volumes_with(
  found: RecordPair?,
  node: Node,
  others: [Node],
  graph: MatchGraph,
) -> Bool {
  is_first(found, (a, b) => {
    are_other_volumes(a, b, graph)
      and ((a == graph.id(node) and regrouping.is_among(b, others, graph))
        or (b == graph.id(node) and regrouping.is_among(a, others, graph)))
  })
}

pub spec fn beats(best: Compared?, a: Str, b: Str, comparison: Comparison) -> Bool {
  other = ordered(a, b)
  best is some(pair)
    and (-pair.comparison.strength(), pair.first, pair.second)
      <= (-comparison.strength(), other.first, other.second)
}

spec fn beats_matches(
  best: Compared?,
  node: Node,
  listed: [Match],
  others: Set<Node>,
  graph: MatchGraph,
) -> Bool {
  every each in listed {
    if others.has(each.other) {
      node < graph.size()
        and each.other < graph.size()
        and beats(best, graph.id(node), graph.id(each.other), each.comparison)
    }
  }
}

spec fn are_kept(
  nodes: [Node],
  is_kept: fn(Profile) -> Bool,
  ids: [Text],
  graph: MatchGraph,
) -> Bool {
  (every node in nodes {
    graph.profile(node) is some(profile) and is_kept(profile) and ids.has(graph.id(node))
  })
    and every id in ids {
      if graph.profile_of(id) is some(profile) and is_kept(profile) {
        regrouping.is_among(id, nodes, graph)
      }
    }
}

// If the first isn't another volume than any record, and any two records are, then so are one of
// those two and the earliest record that doesn't have the first one's numbers in both readings.
proof fn second_is_enough(first: Node, second: Node, ids: [Text], graph: MatchGraph) {
  require graph.profile(first) is some(ours)
    and ours.has_volume()
    and graph.profile(second) is some(theirs)
    and theirs.has_volume()
    and not theirs.has_volumes_of(ours)
    and not matching.are_other_volumes(ours, theirs)
    and every id in ids {
      if graph.profile_of(id) is some(profile) and profile.has_volume() {
        not matching.are_other_volumes(ours, profile)
          and (profile.has_volumes_of(ours) or graph.id(second) <= id)
      }
    }

  claim every a in ids {
    every b in ids {
      if are_other_volumes(a, b, graph) {
        graph.id(second) <= a
          and (are_other_volumes(graph.id(second), a, graph)
            or are_other_volumes(graph.id(second), b, graph))
      }
    }
  }
}
