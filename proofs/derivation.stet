// Why each group that regrouping makes is derived from the records and rulings.

part of regrouping

// The ids of the nodes.
spec fn ids_of(nodes: [Node], graph: MatchGraph) -> [Text] {
  nodes.map(node => if node < graph.size() { copy graph.id(node) } else { "" })
}

proof fn ids_fit_nodes(nodes: [Node], graph: MatchGraph) {
  require every node in nodes { node < graph.size() }
  claim are_ids_of(ids_of(nodes, graph), nodes, graph)
}

pub proof fn support_is_mutual(
  basis: Basis,
  a: Text,
  b: Text,
  graph: MatchGraph,
  rulings: Rulings,
) {
  claim supports(basis, a, b, graph, rulings) == supports(basis, b, a, graph, rulings)
}

pub proof fn support_by_nodes(basis: Basis, a: Text, b: Text, graph: MatchGraph, rulings: Rulings) {
  claim supports(basis, a, b, graph, rulings) == match basis {
    :ruled_same => rulings.verdict_on(a, b) == :same
    :matched(comparison) => graph.find(a) is some(first)
      and graph.find(b) is some(second)
      and graph.has_match(first, second, comparison)
  }
}

proof fn neighbors_are_next(a: Node, b: Node, graph: MatchGraph, rulings: Rulings) {
  require are_neighbors(a, b, graph, rulings)
  claim a < graph.size() and b < graph.size() and are_next(graph.id(a), graph.id(b), graph, rulings)

  support_by_nodes(:ruled_same, graph.id(a), graph.id(b), graph, rulings)
  prove every comparison: Comparison {
    if graph.has_match(a, b, comparison) { are_next(graph.id(a), graph.id(b), graph, rulings) }
  } by {
    support_by_nodes(:matched(comparison), graph.id(a), graph.id(b), graph, rulings)
  }
}

pub proof fn next_stays_among(
  nodes: [Node],
  a: Text,
  b: Text,
  graph: MatchGraph,
  rulings: Rulings,
) {
  require are_closed(nodes, graph, rulings) and are_next(a, b, graph, rulings)
  claim is_among(a, nodes, graph) == is_among(b, nodes, graph)
}

proof fn is_a_neighborhood(
  derivation: Derivation,
  nodes: [Node],
  route: Route,
  graph: MatchGraph,
  rulings: Rulings,
) {
  require are_in_order(nodes, graph)
    and are_closed(nodes, graph, rulings)
    and route.visits(nodes, graph, rulings)
  require are_ids_of(derivation.ids, nodes, graph)
    and are_ids_of(derivation.route, route.nodes, graph)
  claim derivation.is_neighborhood(graph, rulings)

  prove every id: Text { derivation.ids.has(id) == is_among(id, nodes, graph) }
  prove every later in 0..route.nodes.size {
    every at in 0..later {
      if are_neighbors(route.nodes[at], route.nodes[later], graph, rulings) {
        are_next(derivation.route[at], derivation.route[later], graph, rulings)
      }
    }
  } by {
    neighbors_are_next(route.nodes[at], route.nodes[later], graph, rulings)
  }

  prove every id in derivation.ids {
    every other: Text {
      if are_next(id, other, graph, rulings) { derivation.ids.has(other) }
    }
  } by {
    next_stays_among(nodes, id, other, graph, rulings)
  }
}

proof fn facts_are_listed(
  derivation: Derivation,
  nodes: [Node],
  graph: MatchGraph,
  rulings: Rulings,
) {
  require are_ids_of(derivation.ids, nodes, graph)
    and are_profiles_of(derivation.profiles, nodes, graph)
  require lists_evidence(derivation.edges, derivation.apart, nodes.size, nodes, graph, rulings)
  require lists_matches(derivation.edges, nodes.size, nodes, graph)
  claim derivation.has_the_facts(graph, rulings)

  spec ids = derivation.ids
  prove every edge: Edge {
    if edge.first <= edge.second < ids.size {
      derivation.edges.has(edge)
        == supports(edge.basis, ids[edge.first], ids[edge.second], graph, rulings)
    }
  } by {
    support_by_nodes(edge.basis, ids[edge.first], ids[edge.second], graph, rulings)
    prove lists_ruling(
      derivation.edges, derivation.apart, edge.first, edge.second, nodes, graph, rulings,
    )
  }

  prove every pair: Pair {
    if pair.first <= pair.second < ids.size {
      derivation.apart.has(pair)
        == (rulings.verdict_on(ids[pair.first], ids[pair.second]) == :different)
    }
  } by {
    prove lists_ruling(
      derivation.edges, derivation.apart, pair.first, pair.second, nodes, graph, rulings,
    )
  }
}

spec fn are_profiles_of(profiles: [Profile?], nodes: [Node], graph: MatchGraph) -> Bool {
  profiles.size == nodes.size
    and every at, node in nodes { identical(profiles[at], graph.profile(node)) }
}

proof fn links_are_renamed(
  root: Size,
  some_links: [Edge],
  linked: Linking,
  nodes: [Node],
  ids: [Text],
  graph: MatchGraph,
) {
  require are_ids_of(ids, nodes, graph) and linked.labels.size == nodes.size and root < nodes.size
  require keep_labels(some_links, linked.labels)
    and linking.are_labels_of(linked.links, linked.labels)
  claim are_renamed(
    links_with(linked.labels[root], some_links, linked.labels, nodes),
    some_links.filter(link => linking.connects(linked.links, root, link.first)),
    ids,
    graph,
  )

  if not some_links.is_empty() {
    links_are_renamed(root, some_links[..some_links.size - 1], linked, nodes, ids, graph)
  }
}

proof fn cluster_is_given(
  derivation: Derivation,
  cluster: Cluster,
  label: Size,
  nodes: [Node],
  linked: Linking,
  graph: MatchGraph,
) {
  require are_ids_of(derivation.ids, nodes, graph) and derivation.links == linked.links
  require linked.labels.size == nodes.size and keep_labels(linked.links, linked.labels)
  require linking.are_labels_of(linked.links, linked.labels)
  require has_members(cluster, label, nodes, linked.labels, graph)
  require cluster.links == links_with(label, linked.links, linked.labels, nodes)
  claim derivation.gives(cluster, graph)

  prove every root in 0..nodes.size {
    if linked.labels[root] == label {
      are_renamed(cluster.links, derivation.links_around(root), derivation.ids, graph)
    }
  } by {
    links_are_renamed(root, linked.links, linked, nodes, derivation.ids, graph)
  }
}

proof fn is_derived_by(
  derivation: Derivation,
  cluster: Cluster,
  graph: MatchGraph,
  rulings: Rulings,
) {
  require derivation.fits(graph, rulings) and derivation.gives(cluster, graph)
  claim cluster.is_derived(graph, rulings)
}

proof fn cluster_is_derived(
  cluster: Cluster,
  label: Size,
  nodes: [Node],
  profiles: [Profile?],
  edges: [Edge],
  apart: [Pair],
  linked: Linking,
  graph: MatchGraph,
  rulings: Rulings,
) {
  require are_in_order(nodes, graph)
    and are_closed(nodes, graph, rulings)
    and hang_together(nodes, graph, rulings)
  require are_profiles_of(profiles, nodes, graph) and lists_matches(edges, nodes.size, nodes, graph)
  require lists_evidence(edges, apart, nodes.size, nodes, graph, rulings)
  require linking.are_chosen(linked.links, edges, profiles, apart)
  require linked.labels.size == nodes.size and keep_labels(linked.links, linked.labels)
  require linking.are_labels_of(linked.links, linked.labels)
  require has_members(cluster, label, nodes, linked.labels, graph)
  require cluster.links == links_with(label, linked.links, linked.labels, nodes)
  claim cluster.is_derived(graph, rulings)

  unfold hang_together(nodes, graph, rulings)
  prove every route: Route {
    if route.visits(nodes, graph, rulings) { cluster.is_derived(graph, rulings) }
  } by {
    spec derivation = Derivation {
      ids: ids_of(nodes, graph),
      route: ids_of(route.nodes, graph),
      profiles,
      edges,
      apart,
      links: linked.links,
    }

    // The search is slow to find these by itself.
    prove are_ids_of(derivation.ids, nodes, graph)
        and are_ids_of(derivation.route, route.nodes, graph) by {
      ids_fit_nodes(nodes, graph)
      ids_fit_nodes(route.nodes, graph)
    }

    is_a_neighborhood(derivation, nodes, route, graph, rulings)
    facts_are_listed(derivation, nodes, graph, rulings)
    cluster_is_given(derivation, cluster, label, nodes, linked, graph)

    // This names the derivation for the prover, which is slow to find it.
    is_derived_by(derivation, cluster, graph, rulings)
  }
}

pub proof fn derived_books_stay_apart(
  derivation: Derivation,
  root: Size,
  graph: MatchGraph,
  rulings: Rulings,
) {
  require derivation.fits(graph, rulings)
  claim linking.keep_books_apart(derivation.links_around(root), derivation.profiles)
  claim derivation.ids.strictly_sorted((a, b) => a < b)
  claim derivation.profiles.size == derivation.ids.size
    and every at, id in derivation.ids { identical(derivation.profiles[at], graph.profile_of(id)) }

  linking.chosen_keep_books_apart(
    derivation.links,
    derivation.edges,
    derivation.profiles,
    derivation.apart,
    link => linking.connects(derivation.links, root, link.first),
  )
}
