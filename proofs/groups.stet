// Why a change leaves the groups outside its neighborhoods sound.

part of groups

pub proof fn change_stays_near(
  directory: Directory,
  old_graph: MatchGraph,
  old_rulings: Rulings,
  graph: MatchGraph,
  rulings: Rulings,
  changed: [Node],
) {
  require directory.is_sound(old_graph, old_rulings)
  require graph.follows(old_graph, changed)
    and regrouping.differ_only_among(changed, graph, old_rulings, rulings)
  claim directory.is_stale_only_near(changed, graph, rulings)

  prove every near: List<Node> {
    if regrouping.are_closed(near, graph, rulings) and (every node in changed { near.has(node) }) {
      directory.is_sound_outside(near, graph, rulings)
    }
  } by {
    rest_stays_sound(directory, old_graph, old_rulings, graph, rulings, near)
  }
}

pub proof fn new_ids_change_nothing(
  directory: Directory,
  old_graph: MatchGraph,
  graph: MatchGraph,
  rulings: Rulings,
) {
  require directory.is_sound(old_graph, rulings) and graph.follows(old_graph, [])
  claim directory.is_sound(graph, rulings)

  rest_stays_sound(directory, old_graph, rulings, graph, rulings, [])
}

proof fn rest_stays_sound(
  directory: Directory,
  old_graph: MatchGraph,
  old_rulings: Rulings,
  graph: MatchGraph,
  rulings: Rulings,
  near: [Node],
) {
  require directory.is_sound(old_graph, old_rulings) and regrouping.are_closed(near, graph, rulings)
  require graph.follows(old_graph, near)
    and regrouping.differ_only_among(near, graph, old_rulings, rulings)
  claim directory.is_sound_outside(near, graph, rulings)

  prove every id, cluster in directory.by_id { is_id_for(id, cluster.members, graph) } by {
    id_is_kept(id, cluster.members, old_graph, graph)
  }

  prove every node: Node {
    if directory.cluster_of(node) is some(cluster) {
      (every member in cluster.members { near.has(member) == near.has(node) })
        and (near.has(node) or cluster.is_sound(graph, rulings))
    }
  } by {
    if directory.cluster_of(node) is some(cluster) {
      prove directory.is_sound_at(node, old_graph, old_rulings) and cluster.members.has(node)
      group_is_on_one_side(cluster, old_graph, old_rulings, graph, rulings, near)
      if not near.has(node) {
        group_stays_sound(cluster, old_graph, old_rulings, graph, rulings, near)
      }
    }
  }
}

proof fn order_is_kept(nodes: [Node], old_graph: MatchGraph, graph: MatchGraph) {
  require regrouping.are_in_order(nodes, old_graph) and graph.keeps_ids(old_graph)
  claim regrouping.are_in_order(nodes, graph)
}

proof fn id_is_kept(id: Text, nodes: [Node], old_graph: MatchGraph, graph: MatchGraph) {
  require is_id_for(id, nodes, old_graph) and graph.keeps_ids(old_graph)
  claim is_id_for(id, nodes, graph)

  prove every ids: List<Text> {
    if regrouping.are_ids_of(ids, nodes, old_graph) { regrouping.are_ids_of(ids, nodes, graph) }
  }
}

spec fn side(node: Int, near: [Node]) -> Int {
  if Node.of(node) is some(known) and near.has(known) { 1 } else { 0 }
}

spec fn is_all_on(wanted: Int, cluster: Cluster, near: [Node]) -> Bool {
  (every member in cluster.members { side(member, near) == wanted })
    and every link in cluster.links {
      side(link.first, near) == wanted and side(link.second, near) == wanted
    }
}

// Each of its links either still holds or has both ends nearby, so none crosses the boundary.
proof fn group_is_on_one_side(
  cluster: Cluster,
  old_graph: MatchGraph,
  old_rulings: Rulings,
  graph: MatchGraph,
  rulings: Rulings,
  near: [Node],
) {
  require cluster.is_sound(old_graph, old_rulings) and regrouping.are_closed(near, graph, rulings)
  require graph.follows(old_graph, near)
    and regrouping.differ_only_among(near, graph, old_rulings, rulings)
  claim is_all_on(0, cluster, near) or is_all_on(1, cluster, near)

  prove every link in cluster.links { side(link.first, near) == side(link.second, near) } by {
    link_is_on_one_side(link, old_graph, old_rulings, graph, rulings, near)
  }

  spec first = cluster.members[0]
  prove every member in cluster.members { side(member, near) == side(first, near) } by {
    linking.connected_agree(cluster.links, first, member, node => side(node, near))
  }
}

proof fn link_is_on_one_side(
  link: Edge,
  old_graph: MatchGraph,
  old_rulings: Rulings,
  graph: MatchGraph,
  rulings: Rulings,
  near: [Node],
) {
  require regrouping.is_evidence(link, old_graph, old_rulings)
    and regrouping.are_closed(near, graph, rulings)
  require graph.follows(old_graph, near)
    and regrouping.differ_only_among(near, graph, old_rulings, rulings)
  claim side(link.first, near) == side(link.second, near)
  claim side(link.first, near) == 1 or regrouping.is_evidence(link, graph, rulings)
}

proof fn group_stays_sound(
  cluster: Cluster,
  old_graph: MatchGraph,
  old_rulings: Rulings,
  graph: MatchGraph,
  rulings: Rulings,
  near: [Node],
) {
  require cluster.is_sound(old_graph, old_rulings) and regrouping.are_closed(near, graph, rulings)
  require graph.follows(old_graph, near)
    and regrouping.differ_only_among(near, graph, old_rulings, rulings)
  require is_all_on(0, cluster, near)
  claim cluster.is_sound(graph, rulings)

  unfold cluster.is_sound(old_graph, old_rulings)
  order_is_kept(cluster.members, old_graph, graph)
  regrouping.cluster_stays_derived(cluster, old_graph, old_rulings, graph, rulings, near)
  prove every link in cluster.links { regrouping.is_evidence(link, graph, rulings) } by {
    // A link can only have gone if both of its records are nearby.
    link_is_on_one_side(link, old_graph, old_rulings, graph, rulings, near)
  }

  prove rulings.never_lead_out(id => regrouping.is_among(id, near, graph))
  prove every member in cluster.members {
    every other: Node {
      every verdict: Verdict {
        if graph.profile(other) is not none
            and rulings.imply(graph.id(member), graph.id(other), verdict) {
          cluster.members.has(other) == (verdict is :same)
        }
      }
    }
  } by {
    chains_stay_outside(
      old_rulings,
      rulings,
      id => regrouping.is_among(id, near, graph),
      graph.id(member),
      graph.id(other),
      verdict,
    )
  }
}

// What's kept under a group's id.
pub spec fn Directory.cluster_for(self, group: Group) -> Cluster {
  @by_id.get(group.id) else Cluster { members: [], links: [] }
}

pub proof fn group_is_sound(
  directory: Directory,
  group: Group,
  graph: MatchGraph,
  rulings: Rulings,
) {
  require directory.is_sound(graph, rulings) and directory.has_group(group, graph)

  spec cluster = directory.cluster_for(group)
  claim group.shows(cluster, graph) and cluster.is_sound(graph, rulings)
  claim directory.members_of(group.id) == cluster.members
    and is_id_for(group.id, cluster.members, graph)
  claim every node: Node {
    cluster.members.has(node) == (directory.id_of(node) == group.id)
  }

  claim every id: Text {
    group.members.has(id) == regrouping.is_among(id, cluster.members, graph)
  }
}

spec fn side_by_id(node: Int, ids: [Text], graph: MatchGraph) -> Int {
  if 0 <= node < graph.size() and ids.has(graph.id(Node(node))) { 1 } else { 0 }
}

// If no evidence leads out of `ids`, each member is on the same side as the first.
pub proof fn linked_ids_agree(
  group: Group,
  cluster: Cluster,
  graph: MatchGraph,
  ids: [Text],
  member: Text,
) {
  require group.shows(cluster, graph) and cluster.is_connected() and group.members.has(member)
  require every link in group.evidence { ids.has(link.first) == ids.has(link.second) }
  claim ids.has(member) == ids.has(group.members[0])

  if group.members.find(member) is some(at) {
    linking.connected_agree(
      cluster.links,
      cluster.members[0],
      cluster.members[at],
      node => side_by_id(node, ids, graph),
    )
  }
}

spec fn Directory.are_at(
  self,
  position: Size?,
  listed: [Text],
  nodes: [Node],
  graph: MatchGraph,
) -> Bool {
  every record: Text {
    listed.has(record)
      == (graph.find(record) is some(node) and nodes.has(node) and @positions.get(node) == position)
  }
}

spec fn Directory.are_located(
  self,
  nodes: [Node],
  by_group: Map<Size, List<Text>>,
  removed: [Text],
  graph: MatchGraph,
) -> Bool {
  @are_at(none, removed, nodes, graph)
    and (every now, listed in by_group {
      not listed.is_empty()
        and @are_at(now, listed, nodes, graph)
        and any node in nodes { @positions.get(node) == now }
    })
    and every node in nodes {
      if @positions.get(node) is some(now) { by_group.has(now) }
    }
}

pub proof fn ids_keep_their_members(before: Directory, after: Directory, id: Text) {
  about after.keeps_history(before), before.members_of(id)
  claim if after.keeps_history(before) and before.members_of(id) is some(members) {
    after.members_of(id) == members
  }
}
