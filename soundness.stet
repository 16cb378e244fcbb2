// What it means for a group to be sound. The claims of regrouping, and of the catalog, use these.

part of regrouping

pub spec fn Cluster.is_sound(self, graph: MatchGraph, rulings: Rulings) -> Bool {
  opaque
  not @members.is_empty()
    and are_in_order(@members, graph)
    and (every member in @members { graph.profile(member) is not none })
    and @honors(graph, rulings)
    and @is_connected()
    and @is_derived(graph, rulings)
    and linking.are_strongest_first(@links)
    and every link in @links { is_evidence(link, graph, rulings) }
}

// It has each loaded record that a chain of rulings makes the same as a member, and none that a
// chain makes different.
pub spec fn Cluster.honors(self, graph: MatchGraph, rulings: Rulings) -> Bool {
  every member in @members {
    every other: Node {
      every verdict: Verdict {
        if member < graph.size()
            and graph.profile(other) is not none
            and rulings.imply(graph.id(member), graph.id(other), verdict) {
          @members.has(other) == (verdict is :same)
        }
      }
    }
  }
}

pub spec fn Cluster.is_connected(self) -> Bool {
  @members.first() is some(first)
    and (every member in @members { linking.connects(@links, first, member) })
    and every link in @links { linking.connects(@links, first, link.first) }
}

// The link is a ruling or a match that holds now.
pub spec fn is_evidence(link: Edge, graph: MatchGraph, rulings: Rulings) -> Bool {
  link.first < graph.size() and link.second < graph.size() and match link.basis {
    :ruled_same =>
      rulings.verdict_on(graph.id(Node(link.first)), graph.id(Node(link.second))) == :same
    :matched(comparison) => graph.has_match(Node(link.first), Node(link.second), comparison)
  }
}

// They're in the order of their ids, and none is there twice.
pub spec fn are_in_order(nodes: [Node], graph: MatchGraph) -> Bool {
  (every node in nodes { node < graph.size() }) and every later in 0..nodes.size {
    every at in 0..later { graph.id(nodes[at]) < graph.id(nodes[later]) }
  }
}

pub spec fn are_ids_of(ids: [Text], nodes: [Node], graph: MatchGraph) -> Bool {
  ids.size == nodes.size and every at, node in nodes { graph.find(ids[at]) == node }
}

// No match leads out of them, and no ruling that two are the same.
pub spec fn are_closed(nodes: [Node], graph: MatchGraph, rulings: Rulings) -> Bool {
  every node in nodes { leads_into(nodes, node, graph, rulings) }
}

pub spec fn leads_into(nodes: [Node], node: Node, graph: MatchGraph, rulings: Rulings) -> Bool {
  node < graph.size()
    and (every other: Node {
      every comparison: Comparison {
        if graph.has_match(node, other, comparison) { nodes.has(other) }
      }
    })
    and every id: Text {
      if rulings.verdict_on(graph.id(node), id) == :same { is_among(id, nodes, graph) }
    }
}

pub spec fn is_among(id: Str, nodes: [Node], graph: MatchGraph) -> Bool {
  graph.find(id) is some(node) and nodes.has(node)
}

// Each loaded record among the nodes is in just one of the clusters, and they have no others.
pub spec fn divide(clusters: [Cluster], nodes: [Node], graph: MatchGraph) -> Bool {
  are_disjoint(clusters)
    and (every cluster in clusters {
      every member in cluster.members { nodes.has(member) }
    })
    and every node in nodes {
      graph.profile(node) is none or any cluster in clusters { cluster.members.has(node) }
    }
}

pub spec fn are_disjoint(clusters: [Cluster]) -> Bool {
  every later in 0..clusters.size {
    every at in 0..later {
      every member in clusters[at].members { not clusters[later].members.has(member) }
    }
  }
}
