// Why the same records and rulings can't give a record two different groups.

part of regrouping

pub spec fn have_same_facts(
  a: MatchGraph,
  a_rulings: Rulings,
  b: MatchGraph,
  b_rulings: Rulings,
) -> Bool {
  every id: Text {
    identical(a.profile_of(id), b.profile_of(id)) and every other: Text {
      a_rulings.verdict_on(id, other) == b_rulings.verdict_on(id, other)
    }
  }
}

// They have the same members and links, though the two graphs may number the records differently.
pub spec fn are_one_group(
  a: Cluster,
  a_graph: MatchGraph,
  b: Cluster,
  b_graph: MatchGraph,
) -> Bool {
  (every id: Text {
    is_among(id, a.members, a_graph) == is_among(id, b.members, b_graph)
  })
    and a.links.size == b.links.size
    and every at, link in a.links {
      link.basis == b.links[at].basis
        and are_one_record(link.first, a_graph, b.links[at].first, b_graph)
        and are_one_record(link.second, a_graph, b.links[at].second, b_graph)
    }
}

pub spec fn are_one_record(a: Int, a_graph: MatchGraph, b: Int, b_graph: MatchGraph) -> Bool {
  0 <= a < a_graph.size() and 0 <= b < b_graph.size() and a_graph.id(Node(a)) == b_graph.id(Node(b))
}

proof fn neighborhood_is_within(
  a: Derivation,
  b: Derivation,
  record: Text,
  graph: MatchGraph,
  rulings: Rulings,
) {
  require a.is_neighborhood(graph, rulings) and b.is_neighborhood(graph, rulings)
  require a.ids.has(record) and b.ids.has(record)
  claim every id in a.ids { b.ids.has(id) }

  prove every x in a.route {
    every y in a.route {
      every basis: Basis {
        if supports(basis, x, y, graph, rulings) { are_next(y, x, graph, rulings) }
      }
    }
  } by {
    support_is_mutual(basis, x, y, graph, rulings)
  }

  route_stays_on_one_side(a.route, (x, y) => are_next(x, y, graph, rulings), id => b.ids.has(id))
}

proof fn edges_never_tie(derivation: Derivation, graph: MatchGraph, rulings: Rulings) {
  require derivation.has_the_facts(graph, rulings)
  claim linking.have_no_ties(derivation.edges)
}

proof fn derivations_agree(
  a: Derivation,
  b: Derivation,
  record: Text,
  graph: MatchGraph,
  rulings: Rulings,
) {
  require a.fits(graph, rulings)
    and b.fits(graph, rulings)
    and a.ids.has(record)
    and b.ids.has(record)
  claim a.ids == b.ids and a.links == b.links

  neighborhood_is_within(a, b, record, graph, rulings)
  neighborhood_is_within(b, a, record, graph, rulings)
  prove a.ids == b.ids by { same_members_sorted(a.ids, b.ids, (x, y) => x < y) }

  edges_never_tie(b, graph, rulings)
  linking.only_members_count(a.links, a.edges, b.edges, a.profiles, a.apart, b.apart)
  linking.choice_is_unique(a.links, b.links, b.edges, b.profiles, b.apart)
}

proof fn one_derivation_gives_one_group(
  first: Derivation,
  a: Cluster,
  a_graph: MatchGraph,
  second: Derivation,
  b: Cluster,
  b_graph: MatchGraph,
  record: Text,
) {
  require first.gives(a, a_graph) and second.gives(b, b_graph)
  require first.ids == second.ids and first.links == second.links
  require is_among(record, a.members, a_graph) and is_among(record, b.members, b_graph)
  require every id: Text { identical(a_graph.profile_of(id), b_graph.profile_of(id)) }
  claim are_one_group(a, a_graph, b, b_graph)

  unfold second.gives(b, b_graph)
  prove first.ids.has(record)
  if first.ids.find(record) is some(root) {
    prove are_renamed(a.links, first.links_around(root), first.ids, a_graph)
  }
}

pub proof fn derived_groups_agree(
  a: Cluster,
  a_graph: MatchGraph,
  a_rulings: Rulings,
  b: Cluster,
  b_graph: MatchGraph,
  b_rulings: Rulings,
  record: Text,
) {
  require have_same_facts(a_graph, a_rulings, b_graph, b_rulings)
  require a.is_sound(a_graph, a_rulings) and b.is_sound(b_graph, b_rulings)
  require is_among(record, a.members, a_graph) and is_among(record, b.members, b_graph)
  claim are_one_group(a, a_graph, b, b_graph)

  prove every first: Derivation {
    every second: Derivation {
      if first.fits(a_graph, a_rulings)
          and first.gives(a, a_graph)
          and second.fits(b_graph, b_rulings)
          and second.gives(b, b_graph) {
        are_one_group(a, a_graph, b, b_graph)
      }
    }
  } by {
    // So both derivations fit the second catalog, where only one can have the record.
    fit_carries_over(first, a_graph, a_rulings, b_graph, b_rulings)
    derivations_agree(first, second, record, b_graph, b_rulings)
    one_derivation_gives_one_group(first, a, a_graph, second, b, b_graph, record)
  }
}
