// Works out the groups near a change again.
//
// A record's neighborhood is all that it reaches through likely matches and rulings that two are
// the same. Nothing outside it can affect its groups, so linking it alone gives the groups that
// linking the whole catalog would.

import ./linking { Edge, Pair }
import ./matches { MatchGraph, Node }
import ./rulings { Rulings }

// A group, before it has an identifier.
pub data Cluster {
  // In the order of their ids. There's at least one.
  members: List<Node>,
  // These join Nodes, and a ruling among them may name a record that isn't loaded.
  links: List<Edge>,
}

// Returns every group in the neighborhoods of the given records. Each id in a ruling needs a Node.
pub fn clusters_near(starts: [Node], graph: MatchGraph, rulings: Rulings) -> List<Cluster> {
  var clusters = List<Cluster>(), done = Set<Node>()
  for start in starts {
    if done.has(start) { continue }
    nodes = neighborhood(start, graph, rulings)
    done.extend(nodes)
    clusters.append(clusters_in(nodes, graph, rulings))
  }

  clusters
}

// The result is in the order of the ids, so that no tie is settled by the order of loading.
fn neighborhood(start: Node, graph: MatchGraph, rulings: Rulings) -> List<Node> {
  var found = Set<Node>(), at = 0
  found.add(start)
  while at < found.size {
    node = found.key_at(at)
    for each in graph.matches(node) { found.add(each.other) }
    for id, verdict in rulings.about(graph.id(node)) {
      if verdict is :same { found.add(ruled_node(graph, id)) }
    }

    at += 1
  }

  var nodes = found.into_list()
  nodes.sort_by(node => graph.id(node))
  nodes
}

fn ruled_node(graph: MatchGraph, id: Str) -> Node {
  graph.find(id) else panic("a ruling's ids get their numbers when it's accepted")
}

fn clusters_in(nodes: [Node], graph: MatchGraph, rulings: Rulings) -> List<Cluster> {
  (edges, apart) = evidence_among(nodes, graph, rulings)
  linked = linking.link(nodes.map(node => graph.year(node)), edges, apart)

  var by_label = Map<Size, Cluster>()
  for at, node in nodes {
    if not graph.is_loaded(node) { continue }
    by_label.get_or_insert(linked.labels[at], Cluster { members: [], links: [] }).members.push(node)
  }

  for link in linked.links {
    // Rulings can join ids of which none is loaded, and those make no group.
    edit cluster = by_label.get(linked.labels[link.first]) else continue
    cluster.links.push(Edge { ..link, first: nodes[link.first], second: nodes[link.second] })
  }

  by_label.values()
}

// Lists each match and ruling once, with the records numbered by their positions in `nodes`.
fn evidence_among(nodes: [Node], graph: MatchGraph, rulings: Rulings) -> (List<Edge>, List<Pair>) {
  claim every edge in result.0 { edge.first < nodes.size and edge.second < nodes.size }

  positions = Set.of(nodes)
  var edges = List<Edge>(), apart = List<Pair>()
  for first, node in nodes {
    for each in graph.matches(node) {
      second = positions.position(each.other) else panic("a neighborhood has all of its matches")
      if first < second {
        edges.push(Edge { first, second, basis: :matched(each.comparison) })
      }
    }

    for id, verdict in rulings.about(graph.id(node)) {
      // A record outside the neighborhood is in another group anyway.
      second = positions.position(ruled_node(graph, id)) else continue
      if second < first { continue }
      match verdict {
        :same => edges.push(Edge { first, second, basis: :ruled_same })
        :different => apart.push(Pair { first, second })
      }
    }
  }

  (edges, apart)
}
