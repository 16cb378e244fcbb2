// What the searches for a pair know partway through.

part of pairs

pub spec fn beats(best: Compared?, a: Str, b: Str, comparison: Comparison) -> Bool {
  best is some(pair)
    and (-pair.comparison.strength(), pair.first, pair.second)
      <= (-comparison.strength(), min(a, b), max(a, b))
}

spec fn beats_matches(
  best: Compared?,
  node: Node,
  listed: [Match],
  others: Set<Node>,
  graph: MatchGraph,
) -> Bool {
  every each in listed {
    if others.has(each.other) {
      node < graph.size()
        and each.other < graph.size()
        and beats(best, graph.id(node), graph.id(each.other), each.comparison)
    }
  }
}

spec fn are_kept(
  nodes: [Node],
  is_kept: fn(Profile) -> Bool,
  ids: [Text],
  graph: MatchGraph,
) -> Bool {
  (every node in nodes {
    graph.profile(node) is some(profile) and is_kept(profile) and ids.has(graph.id(node))
  })
    and every id in ids {
      if graph.profile_of(id) is some(profile) and is_kept(profile) {
        regrouping.is_among(id, nodes, graph)
      }
    }
}
