// Why the groups that are made of a neighborhood are sound.

part of regrouping

spec fn are_neighbors(a: Node, b: Node, graph: MatchGraph, rulings: Rulings) -> Bool {
  (any comparison: Comparison { graph.has_match(a, b, comparison) })
    or (a < graph.size()
      and b < graph.size()
      and rulings.verdict_on(graph.id(a), graph.id(b)) == :same)
}

spec fn grows_by_neighbors(
  found: Set<Node>,
  before: Set<Node>,
  node: Node,
  graph: MatchGraph,
  rulings: Rulings,
) -> Bool {
  before.keys().is_prefix_of(found.keys()) and every other in found {
    before.has(other) or are_neighbors(node, other, graph, rulings)
  }
}

proof fn closed_together(
  some_nodes: [Node],
  others: [Node],
  all: [Node],
  graph: MatchGraph,
  rulings: Rulings,
) {
  require are_closed(some_nodes, graph, rulings) and are_closed(others, graph, rulings)
  require every node: Node { all.has(node) == (some_nodes.has(node) or others.has(node)) }
  claim are_closed(all, graph, rulings)
}

spec fn renumbered(edge: Edge, nodes: [Node]) -> Edge {
  Edge { ..edge, first: nodes.get(edge.first) else 0, second: nodes.get(edge.second) else 0 }
}

spec fn is_evidence_among(edge: Edge, nodes: [Node], graph: MatchGraph, rulings: Rulings) -> Bool {
  edge.first < nodes.size
    and edge.second < nodes.size
    and is_evidence(renumbered(edge, nodes), graph, rulings)
}

spec fn verdict_among(
  first: Int,
  second: Int,
  nodes: [Node],
  graph: MatchGraph,
  rulings: Rulings,
) -> Verdict? {
  (a, b) = (try nodes.get(first), try nodes.get(second))
  if a < graph.size() and b < graph.size() {
    rulings.verdict_on(graph.id(a), graph.id(b))
  } else {
    none
  }
}

spec fn lists_ruling(
  edges: [Edge],
  apart: [Pair],
  first: Int,
  second: Int,
  nodes: [Node],
  graph: MatchGraph,
  rulings: Rulings,
) -> Bool {
  match verdict_among(first, second, nodes, graph, rulings) {
    some(:same) => any edge in edges {
      edge.first == first and edge.second == second and edge.basis is :ruled_same
    }
    some(:different) => any pair in apart { pair.first == first and pair.second == second }
    none => true
  }
}

spec fn lists_match(edges: [Edge], first: Int, second: Int, comparison: Comparison) -> Bool {
  any edge in edges {
    edge.first == first and edge.second == second and edge.basis == :matched(comparison)
  }
}

// No match is missing whose first record is among the first `count`.
spec fn lists_matches(edges: [Edge], count: Int, nodes: [Node], graph: MatchGraph) -> Bool {
  every first in 0..min(count, nodes.size) {
    every second in first + 1..nodes.size {
      every comparison: Comparison {
        if graph.has_match(nodes[first], nodes[second], comparison) {
          lists_match(edges, first, second, comparison)
        }
      }
    }
  }
}

// Each edge and each pair is real, and no ruling is missing whose first record is among the first
// `count`.
spec fn lists_evidence(
  edges: [Edge],
  apart: [Pair],
  count: Int,
  nodes: [Node],
  graph: MatchGraph,
  rulings: Rulings,
) -> Bool {
  (every edge in edges {
    edge.first <= edge.second and is_evidence_among(edge, nodes, graph, rulings)
  })
    and (every pair in apart {
      pair.first <= pair.second
        and verdict_among(pair.first, pair.second, nodes, graph, rulings) == :different
    })
    and every first in 0..min(count, nodes.size) {
      every second in first..nodes.size {
        lists_ruling(edges, apart, first, second, nodes, graph, rulings)
      }
    }
}

spec fn labels_honor(labels: [Size], nodes: [Node], graph: MatchGraph, rulings: Rulings) -> Bool {
  every first in 0..labels.size {
    every second in 0..labels.size {
      if verdict_among(first, second, nodes, graph, rulings) is some(verdict) {
        (labels[first] == labels[second]) == (verdict is :same)
      }
    }
  }
}

// The cluster has just the loaded nodes with this label, in order.
spec fn has_members(
  cluster: Cluster,
  label: Size,
  nodes: [Node],
  labels: [Size],
  graph: MatchGraph,
) -> Bool {
  not cluster.members.is_empty()
    and are_in_order(cluster.members, graph)
    and (every member in cluster.members { nodes.has(member) })
    and every at, node in nodes {
      cluster.members.has(node) == (graph.profile(node) is not none and labels.get(at) == label)
    }
}

spec fn have_members(
  by_label: Map<Size, Cluster>,
  nodes: [Node],
  labels: [Size],
  graph: MatchGraph,
) -> Bool {
  (every label, cluster in by_label { has_members(cluster, label, nodes, labels, graph) })
    and every at, node in nodes {
      graph.profile(node) is none or (labels.get(at) is some(label) and by_label.has(label))
    }
}

spec fn links_with(label: Size, links: [Edge], labels: [Size], nodes: [Node]) -> [Edge] {
  last = links.last() else return []
  rest = links_with(label, links[..links.size - 1], labels, nodes)
  if labels.get(last.first) == label { rest + [renumbered(last, nodes)] } else { rest }
}

spec fn label_of(id: Text, nodes: [Node], labels: [Size], graph: MatchGraph) -> Int? {
  try labels.get(try nodes.find(try graph.find(id)))
}

spec fn keep_labels(links: [Edge], labels: [Size]) -> Bool {
  every link in links {
    link.first < labels.size
      and link.second < labels.size
      and labels[link.first] == labels[link.second]
  }
}

// Each of a cluster's links is one of the neighborhood's, and they're in the same order.
proof fn links_are_picked(label: Size, links: [Edge], labels: [Size], nodes: [Node]) {
  require linking.are_strongest_first(links)
  claim linking.are_strongest_first(links_with(label, links, labels, nodes))
  claim every picked in links_with(label, links, labels, nodes) {
    any link in links {
      labels.get(link.first) == label and picked == renumbered(link, nodes)
    }
  }

  if not links.is_empty() {
    links_are_picked(label, links[..links.size - 1], labels, nodes)
  }
}

proof fn links_still_connect(
  label: Size,
  links: [Edge],
  labels: [Size],
  nodes: [Node],
  a: Size,
  b: Size,
) {
  require keep_labels(links, labels)
    and labels.size == nodes.size
    and a < nodes.size
    and b < nodes.size
  claim if linking.connects(links, a, b) { labels[a] == labels[b] }
  claim if linking.connects(links, a, b) and labels[a] == label {
    linking.connects(links_with(label, links, labels, nodes), nodes[a], nodes[b])
  }

  if links.last() is some(last) {
    spec rest = links[..links.size - 1]
    links_still_connect(label, rest, labels, nodes, a, b)
    links_still_connect(label, rest, labels, nodes, a, last.first)
    links_still_connect(label, rest, labels, nodes, a, last.second)
    links_still_connect(label, rest, labels, nodes, last.first, b)
    links_still_connect(label, rest, labels, nodes, last.second, b)
  }
}

proof fn cluster_is_connected(
  cluster: Cluster,
  label: Size,
  nodes: [Node],
  linked: Linking,
  graph: MatchGraph,
) {
  require linked.labels.size == nodes.size and keep_labels(linked.links, linked.labels)
  require linking.are_labels_of(linked.links, linked.labels)
    and linking.are_strongest_first(linked.links)
  require has_members(cluster, label, nodes, linked.labels, graph)
  require cluster.links == links_with(label, linked.links, linked.labels, nodes)
  claim cluster.is_connected()

  links_are_picked(label, linked.links, linked.labels, nodes)
  if nodes.find(cluster.members[0]) is some(first) {
    prove every at in 0..nodes.size {
      if linked.labels[at] == label { linking.connects(cluster.links, nodes[first], nodes[at]) }
    } by {
      links_still_connect(label, linked.links, linked.labels, nodes, first, at)
    }
  }
}

proof fn cluster_honors(
  cluster: Cluster,
  label: Size,
  nodes: [Node],
  labels: [Size],
  graph: MatchGraph,
  rulings: Rulings,
) {
  require are_in_order(nodes, graph) and are_closed(nodes, graph, rulings)
  require labels.size == nodes.size and labels_honor(labels, nodes, graph, rulings)
  require has_members(cluster, label, nodes, labels, graph)
  claim cluster.honors(graph, rulings)

  prove every at, node in nodes { label_of(graph.id(node), nodes, labels, graph) == labels[at] }
  prove rulings.are_honored_by(id => label_of(id, nodes, labels, graph))
  prove every member in cluster.members {
    every other: Node {
      every verdict: Verdict {
        if graph.profile(other) is not none
            and rulings.imply(graph.id(member), graph.id(other), verdict) {
          cluster.members.has(other) == (verdict is :same)
        }
      }
    }
  } by {
    prove label_of(graph.id(member), nodes, labels, graph) == label
    labels_honor_chains(
      rulings,
      id => label_of(id, nodes, labels, graph),
      graph.id(member),
      graph.id(other),
      verdict,
    )
  }
}

proof fn cluster_is_sound(
  cluster: Cluster,
  label: Size,
  nodes: [Node],
  linked: Linking,
  graph: MatchGraph,
  rulings: Rulings,
) {
  require are_in_order(nodes, graph) and are_closed(nodes, graph, rulings)
  require linked.labels.size == nodes.size and labels_honor(linked.labels, nodes, graph, rulings)
  require keep_labels(linked.links, linked.labels)
  require linking.are_labels_of(linked.links, linked.labels)
    and linking.are_strongest_first(linked.links)
  require every link in linked.links { is_evidence_among(link, nodes, graph, rulings) }
  require has_members(cluster, label, nodes, linked.labels, graph)
  require cluster.links == links_with(label, linked.links, linked.labels, nodes)
  require cluster.is_derived(graph, rulings)
  claim cluster.is_sound(graph, rulings)

  links_are_picked(label, linked.links, linked.labels, nodes)
  cluster_is_connected(cluster, label, nodes, linked, graph)
  cluster_honors(cluster, label, nodes, linked.labels, graph, rulings)
}
