// Works out the groups near a change again.
//
// A record's neighborhood is all that it reaches through likely matches and rulings that two are
// the same. Nothing outside it can affect its groups, so linking it alone gives the groups that
// linking the whole catalog would.

part derivation
part proofs/derivation
part proofs/locality
part proofs/regrouping
part proofs/routes
part proofs/ties
part proofs/uniqueness
part soundness

import ./linking { Basis, Edge, Linking, Pair }
import ./matches { MatchGraph, Node }
import ./matching { Comparison, Profile }
import ./rulings { Rulings, Verdict, imply_directly, labels_honor_chains, sameness_stays_inside }

// A group, before it has an identifier.
pub data Cluster {
  // In the order of their ids. There's at least one.
  members: List<Node>,
  // These join Nodes, and a ruling among them may name a record that isn't loaded.
  links: List<Edge>,
}

// The neighborhoods of some records, and the groups in them.
pub data Regrouping { near: List<Node>, clusters: List<Cluster> }

// Returns every group in the neighborhoods of the given records. Each id in a ruling needs a Node.
pub fn clusters_near(starts: [Node], graph: MatchGraph, rulings: Rulings) -> Regrouping {
  claim every start in starts { result.near.has(start) }
  claim are_closed(result.near, graph, rulings) and divide(result.clusters, result.near, graph)
  claim every cluster in result.clusters { cluster.is_sound(graph, rulings) }

  var clusters = List<Cluster>(), done = Set<Node>()
  for at, start in starts {
    invariant every earlier in starts[..at] { done.has(earlier) }
    invariant are_closed(done.keys(), graph, rulings) and divide(clusters, done.keys(), graph)
    invariant every cluster in clusters { cluster.is_sound(graph, rulings) }

    if done.has(start) { continue }
    nodes = neighborhood(start, graph, rulings)
    spec before = done.keys()
    proof are_on_one_side(nodes, before, graph, rulings)
    done.extend(nodes)
    proof closed_together(before, nodes, done.keys(), graph, rulings)
    clusters.append(clusters_in(nodes, graph, rulings))
  }

  Regrouping { near: done.into_list(), clusters }
}

// The result is in the order of the ids, so that no tie is settled by the order of loading.
fn neighborhood(start: Node, graph: MatchGraph, rulings: Rulings) -> List<Node> {
  claim result.has(start) and are_in_order(result, graph) and are_closed(result, graph, rulings)
  claim hang_together(result, graph, rulings)

  var found = Set<Node>(), at = 0
  found.add(start)
  while at < found.size {
    invariant found.has(start) and 0 <= at <= found.size
    invariant every done in 0..at { leads_into(found.keys(), found.key_at(done), graph, rulings) }
    invariant is_route(found.keys(), (a, b) => are_neighbors(a, b, graph, rulings))

    node = found.key_at(at)
    spec before = found
    add_neighbors(edit found, node, graph, rulings)
    proof route_grows(found, before, at, graph, rulings)
    at += 1
  }

  spec unsorted = found.keys()
  var nodes = found.into_list()
  nodes.sort_by(node => graph.id(node))
  prove every node: Node { nodes.has(node) == unsorted.has(node) }
  proof closed_together(unsorted, [], nodes, graph, rulings)
  proof route_holds_together(unsorted, nodes, graph, rulings)
  nodes
}

fn add_neighbors(edit found: Set<Node>, node: Node, graph: MatchGraph, rulings: Rulings) {
  claim leads_into(found.keys(), node, graph, rulings)
  claim grows_by_neighbors(found, old found, node, graph, rulings)

  matches = graph.matches(node)
  for at, each in matches {
    invariant grows_by_neighbors(found, old found, node, graph, rulings)
    invariant every done in matches[..at] { found.has(done.other) }

    prove graph.has_match(node, each.other, each.comparison)
    found.add(each.other)
  }

  verdicts = rulings.about(graph.id(node))
  for id, verdict in verdicts {
    invariant grows_by_neighbors(found, old found, node, graph, rulings)
    invariant every done in matches { found.has(done.other) }
    invariant every done: Text {
      if verdicts.get(done) == :same and not _rest.has(done) {
        graph.find(done) is some(other) and found.has(other)
      }
    }

    if verdict is :same { found.add(ruled_node(graph, id)) }
  }

  prove every other: Node { found.keys().has(other) == found.has(other) }
}

fn ruled_node(graph: MatchGraph, id: Str) -> Node {
  graph.find(id) else panic("a ruling's ids get their numbers when it's accepted")
}

fn clusters_in(nodes: [Node], graph: MatchGraph, rulings: Rulings) -> List<Cluster> {
  proved require are_in_order(nodes, graph) and are_closed(nodes, graph, rulings)
  proved require hang_together(nodes, graph, rulings)
  claim divide(result, nodes, graph)
  claim every cluster in result { cluster.is_sound(graph, rulings) }

  (edges, apart) = evidence_among(nodes, graph, rulings)
  profiles = nodes.map(node => graph.loaded_profile(node))
  spec all_edges = edges
  linked = linking.link(profiles, edges, apart)
  prove labels_honor(linked.labels, nodes, graph, rulings)
  by_label = clusters_by_label(nodes, linked, graph)
  prove every label, cluster in by_label { cluster.is_sound(graph, rulings) } by {
    cluster_is_derived(cluster, label, nodes, profiles, all_edges, apart, linked, graph, rulings)
    cluster_is_sound(cluster, label, nodes, linked, graph, rulings)
  }

  by_label.values()
}

fn clusters_by_label(nodes: [Node], linked: Linking, graph: MatchGraph) -> Map<Size, Cluster> {
  proved require are_in_order(nodes, graph) and linked.labels.size == nodes.size
  proved require every link in linked.links { link.first < nodes.size and link.second < nodes.size }
  claim have_members(result, nodes, linked.labels, graph)
  claim every label, cluster in result {
    cluster.links == links_with(label, linked.links, linked.labels, nodes)
  }

  var by_label = Map<Size, Cluster>()
  for at, node in nodes {
    invariant have_members(by_label, nodes[..at], linked.labels, graph)
    invariant every _, cluster in by_label { cluster.links.is_empty() }

    if not graph.is_loaded(node) { continue }
    by_label.get_or_insert(linked.labels[at], Cluster { members: [], links: [] }).members.push(node)
  }

  for at, link in linked.links {
    invariant have_members(by_label, nodes, linked.labels, graph)
    invariant every label, cluster in by_label {
      cluster.links == links_with(label, linked.links[..at], linked.labels, nodes)
    }

    // Rulings can join ids of which none is loaded, and those make no group.
    edit cluster = by_label.get(linked.labels[link.first]) else continue
    cluster.links.push(Edge { ..link, first: nodes[link.first], second: nodes[link.second] })
  }

  by_label
}

// Lists each match and ruling once, with the records numbered by their positions in `nodes`.
fn evidence_among(nodes: [Node], graph: MatchGraph, rulings: Rulings) -> (List<Edge>, List<Pair>) {
  proved require are_in_order(nodes, graph)
  claim lists_evidence(result.0, result.1, nodes.size, nodes, graph, rulings)
  claim lists_matches(result.0, nodes.size, nodes, graph)

  positions = Set.of(nodes)
  prove nodes.all_distinct(node => node)
  prove positions.keys() == nodes
  var edges = List<Edge>(), apart = List<Pair>()
  for first, node in nodes {
    invariant lists_evidence(edges, apart, first, nodes, graph, rulings)
    invariant lists_matches(edges, first, nodes, graph)

    matches = graph.matches(node)
    for at, each in matches {
      invariant lists_evidence(edges, apart, first, nodes, graph, rulings)
      invariant lists_matches(edges, first, nodes, graph)
      invariant every done in matches[..at] {
        every second in first + 1..nodes.size {
          nodes[second] != done.other or lists_match(edges, first, second, done.comparison)
        }
      }

      second = positions.position(each.other) else panic("a neighborhood has all of its matches")
      if first < second {
        edges.push(Edge { first, second, basis: :matched(each.comparison) })
      }
    }

    verdicts = rulings.about(graph.id(node))
    for id, verdict in verdicts {
      invariant lists_evidence(edges, apart, first, nodes, graph, rulings)
      invariant lists_matches(edges, first + 1, nodes, graph)
      invariant every second in first..nodes.size {
        _rest.has(graph.id(nodes[second]))
          or lists_ruling(edges, apart, first, second, nodes, graph, rulings)
      }

      // A record outside the neighborhood is in another group anyway.
      second = positions.position(ruled_node(graph, id)) else continue
      if second < first { continue }
      match verdict {
        :same => edges.push(Edge { first, second, basis: :ruled_same })
        :different => apart.push(Pair { first, second })
      }
    }
  }

  (edges, apart)
}
