// Why a derivation depends on nothing outside its own neighborhood.

part of regrouping

// Any ruling that was made or withdrawn is on two of the nodes.
pub spec fn differ_only_among(
  nodes: [Node],
  graph: MatchGraph,
  before: Rulings,
  after: Rulings,
) -> Bool {
  every a: Text {
    every b: Text {
      before.verdict_on(a, b) == after.verdict_on(a, b)
        or (is_among(a, nodes, graph) and is_among(b, nodes, graph))
    }
  }
}

// The record is the same in both, and so are its rulings and its matches.
spec fn is_alike(
  id: Str,
  a: MatchGraph,
  a_rulings: Rulings,
  b: MatchGraph,
  b_rulings: Rulings,
) -> Bool {
  identical(a.profile_of(id), b.profile_of(id)) and every other: Text {
    a_rulings.verdict_on(id, other) == b_rulings.verdict_on(id, other) and every basis: Basis {
      supports(basis, id, other, a, a_rulings) == supports(basis, id, other, b, b_rulings)
    }
  }
}

proof fn fit_carries_over(
  derivation: Derivation,
  a: MatchGraph,
  a_rulings: Rulings,
  b: MatchGraph,
  b_rulings: Rulings,
) {
  require derivation.fits(a, a_rulings)
  require every id in derivation.ids { is_alike(id, a, a_rulings, b, b_rulings) }
  claim derivation.fits(b, b_rulings)

  unfold derivation.is_neighborhood(a, a_rulings)
  unfold derivation.has_the_facts(a, a_rulings)
  prove every id in derivation.ids {
    every other: Text {
      are_next(id, other, a, a_rulings) == are_next(id, other, b, b_rulings)
    }
  }

  prove derivation.is_neighborhood(b, b_rulings)
  prove derivation.has_the_facts(b, b_rulings)
}

// What was a match or a ruling either still is, or has both of its records nearby.
proof fn old_support_stays_among(
  basis: Basis,
  a: Text,
  b: Text,
  old_graph: MatchGraph,
  old_rulings: Rulings,
  graph: MatchGraph,
  rulings: Rulings,
  near: [Node],
) {
  require are_closed(near, graph, rulings) and graph.follows(old_graph, near)
  require differ_only_among(near, graph, old_rulings, rulings)
  claim if supports(basis, a, b, old_graph, old_rulings) or supports(basis, a, b, graph, rulings) {
    is_among(a, near, graph) == is_among(b, near, graph)
  }

  support_by_nodes(basis, a, b, old_graph, old_rulings)
  if supports(basis, a, b, graph, rulings) { next_stays_among(near, a, b, graph, rulings) }
}

proof fn outside_is_alike(
  id: Text,
  old_graph: MatchGraph,
  old_rulings: Rulings,
  graph: MatchGraph,
  rulings: Rulings,
  near: [Node],
) {
  require are_closed(near, graph, rulings) and graph.follows(old_graph, near)
  require differ_only_among(near, graph, old_rulings, rulings) and not is_among(id, near, graph)
  claim is_alike(id, old_graph, old_rulings, graph, rulings)

  prove every other: Text {
    every basis: Basis {
      supports(basis, id, other, old_graph, old_rulings)
        == supports(basis, id, other, graph, rulings)
    }
  } by {
    old_support_stays_among(basis, id, other, old_graph, old_rulings, graph, rulings, near)
  }
}

proof fn neighborhood_stays_outside(
  derivation: Derivation,
  old_graph: MatchGraph,
  old_rulings: Rulings,
  graph: MatchGraph,
  rulings: Rulings,
  near: [Node],
) {
  require are_closed(near, graph, rulings) and graph.follows(old_graph, near)
  require differ_only_among(near, graph, old_rulings, rulings)
  require derivation.is_neighborhood(old_graph, old_rulings)
  require any id in derivation.ids { not is_among(id, near, graph) }
  claim every id in derivation.ids { not is_among(id, near, graph) }

  prove every a in derivation.route {
    every b in derivation.route {
      every basis: Basis {
        if supports(basis, a, b, old_graph, old_rulings) {
          is_among(a, near, graph) == is_among(b, near, graph)
        }
      }
    }
  } by {
    old_support_stays_among(basis, a, b, old_graph, old_rulings, graph, rulings, near)
  }

  route_stays_on_one_side(
    derivation.route,
    (a, b) => are_next(a, b, old_graph, old_rulings),
    id => is_among(id, near, graph),
  )
}

proof fn cluster_stays_given(
  derivation: Derivation,
  cluster: Cluster,
  old_graph: MatchGraph,
  graph: MatchGraph,
) {
  require derivation.gives(cluster, old_graph) and graph.keeps_ids(old_graph)
  require every id in derivation.ids { identical(old_graph.profile_of(id), graph.profile_of(id)) }
  claim derivation.gives(cluster, graph)

  prove every id: Text {
    if old_graph.find(id) is some(node) { graph.find(id) == node }
  }
}

pub proof fn cluster_stays_derived(
  cluster: Cluster,
  old_graph: MatchGraph,
  old_rulings: Rulings,
  graph: MatchGraph,
  rulings: Rulings,
  near: [Node],
) {
  require are_closed(near, graph, rulings) and graph.follows(old_graph, near)
  require differ_only_among(near, graph, old_rulings, rulings)
  require cluster.is_derived(old_graph, old_rulings)
  require cluster.members.first() is some(first) and not near.has(first)
  claim cluster.is_derived(graph, rulings)

  prove every derivation: Derivation {
    if derivation.fits(old_graph, old_rulings) and derivation.gives(cluster, old_graph) {
      derivation.fits(graph, rulings) and derivation.gives(cluster, graph)
    }
  } by {
    neighborhood_stays_outside(derivation, old_graph, old_rulings, graph, rulings, near)
    prove every id in derivation.ids { is_alike(id, old_graph, old_rulings, graph, rulings) } by {
      outside_is_alike(id, old_graph, old_rulings, graph, rulings, near)
    }

    fit_carries_over(derivation, old_graph, old_rulings, graph, rulings)
    cluster_stays_given(derivation, cluster, old_graph, graph)
  }
}
