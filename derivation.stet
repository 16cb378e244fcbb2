// How a group follows from the records and rulings. This is all in terms of ids, so nothing in it
// can depend on the order of loading, or on what was corrected on the way.

part of regrouping

// One neighborhood, and the links that are chosen in it.
pub data Derivation {
  // In order. The rest numbers the records by their positions in this.
  ids: List<Text>,
  // The same ids, with each after the first next to an earlier one.
  route: List<Text>,
  profiles: List<Profile?>,
  edges: List<Edge>,
  apart: List<Pair>,
  links: List<Edge>,
}

// The group is the one that the records and rulings make, whatever came before.
pub spec fn Cluster.is_derived(self, graph: MatchGraph, rulings: Rulings) -> Bool {
  opaque
  any derivation: Derivation {
    derivation.fits(graph, rulings) and derivation.gives(self, graph)
  }
}

pub spec fn Derivation.fits(self, graph: MatchGraph, rulings: Rulings) -> Bool {
  @is_neighborhood(graph, rulings)
    and @has_the_facts(graph, rulings)
    and linking.are_chosen(@links, @edges, @profiles, @apart)
}

pub spec fn supports(basis: Basis, a: Str, b: Str, graph: MatchGraph, rulings: Rulings) -> Bool {
  opaque
  match basis {
    :ruled_same => rulings.verdict_on(a, b) == :same
    :matched(comparison) => graph.profile_of(a) is some(first)
      and graph.profile_of(b) is some(second)
      and matches.are_matched(a, first, b, second, comparison)
  }
}

pub spec fn are_next(a: Str, b: Str, graph: MatchGraph, rulings: Rulings) -> Bool {
  any basis: Basis { supports(basis, a, b, graph, rulings) }
}

spec fn Derivation.is_neighborhood(self, graph: MatchGraph, rulings: Rulings) -> Bool {
  opaque
  @ids.strictly_sorted((a, b) => a < b)
    and (every id: Text { @route.has(id) == @ids.has(id) })
    and is_route(@route, (a, b) => are_next(a, b, graph, rulings))
    and every id in @ids {
      every other: Text {
        if are_next(id, other, graph, rulings) { @ids.has(other) }
      }
    }
}

spec fn Derivation.has_the_facts(self, graph: MatchGraph, rulings: Rulings) -> Bool {
  opaque
  @profiles.size == @ids.size
    and (every at, id in @ids { identical(@profiles[at], graph.profile_of(id)) })
    and (every edge: Edge {
      @edges.has(edge)
        == (edge.first <= edge.second < @ids.size
          and supports(edge.basis, @ids[edge.first], @ids[edge.second], graph, rulings))
    })
    and every pair: Pair {
      @apart.has(pair)
        == (pair.first <= pair.second < @ids.size
          and rulings.verdict_on(@ids[pair.first], @ids[pair.second]) == :different)
    }
}

// The cluster has the loaded records that the links connect to any one of its members, and has
// those links.
pub spec fn Derivation.gives(self, cluster: Cluster, graph: MatchGraph) -> Bool {
  opaque
  (every member in cluster.members { member < graph.size() and @ids.has(graph.id(member)) })
    and every root, root_id in @ids {
      if is_among(root_id, cluster.members, graph) {
        (every at, id in @ids {
          is_among(id, cluster.members, graph)
            == (graph.profile_of(id) is not none and linking.connects(@links, root, at))
        }) and are_renamed(cluster.links, @links_around(root), @ids, graph)
      }
    }
}

pub spec fn Derivation.links_around(self, root: Int) -> [Edge] {
  @links.filter(link => linking.connects(@links, root, link.first))
}

// These are the same links, between Nodes and between positions in `ids`.
pub spec fn are_renamed(
  by_node: [Edge],
  by_position: [Edge],
  ids: [Text],
  graph: MatchGraph,
) -> Bool {
  by_node.size == by_position.size and every at, link in by_position {
    by_node[at].basis == link.basis
      and is_node_at(link.first, by_node[at].first, ids, graph)
      and is_node_at(link.second, by_node[at].second, ids, graph)
  }
}

pub spec fn is_node_at(position: Int, node: Int, ids: [Text], graph: MatchGraph) -> Bool {
  ids.get(position) is some(id) and graph.find(id) is some(found) and found == node
}
