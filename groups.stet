// Names the groups, and keeps track of each record's group and of every group that there has been.

import codec
import sha256
import ./linking { Basis, Edge }
import ./matches { MatchGraph, Node }
import ./regrouping { Cluster }

// One piece of evidence that two records are the same book.
pub data Link { first: Text, second: Text, basis: Basis, strength: Int }

pub data Group {
  // This depends on the members' ids and nothing else.
  id: Text,
  // The ids of its records, in order.
  members: List<Text>,
  // The links that joined it, strongest first. A ruling among them may name an absent record.
  evidence: List<Link>,
}

// A current group, and those members of a traced group that are in it.
pub data Successor { group: Text, members: List<Text> }

// Where a group's members are now.
pub data Trace {
  id: Text,
  // If this is true, the group is its own only successor.
  is_current: Bool,
  // In the order of their first members.
  successors: List<Successor>,
  // The members that are no longer in the catalog.
  removed: List<Text>,
}

pub type Directory {
  // This has retired groups too, without their links. So a group's position never changes.
  by_id: Map<Text, Cluster>,
  // The position of each loaded record's group.
  positions: Map<Node, Size>,
}

pub fn Directory.new() -> Directory { Directory { by_id: Map(), positions: Map() } }

// `members` has to be in order. Each id's size is hashed too, so no two lists give the same bytes.
pub fn group_id(members: [Str]) -> Text {
  var hash = sha256.Sha256.new()
  for member in members {
    hash.add(u64(member.size).be_bytes())
    hash.add(member)
  }

  codec.hex(hash.digest()[..16])
}

// Returns the current groups, in the order of their first members.
pub fn Directory.groups(self, graph: MatchGraph) -> List<Group> {
  @groups_at(Set.of(@positions.values()).into_list(), graph)
}

pub fn Directory.group_of(self, node: Node, graph: MatchGraph) -> Group? {
  @group_at(try @positions.get(node), graph)
}

// Returns none for an id that no group is known to have had.
pub fn Directory.trace(self, id: Str, graph: MatchGraph) -> Trace? {
  @trace_at(try @by_id.position(id), graph)
}

// Makes an id traceable. `members` are the ones that it was made from, in the same order.
pub fn Directory.remember(edit self, id: Str, take members: List<Node>) {
  if not @by_id.has(id) { @by_id[id] = Cluster { members, links: [] } }
}

// Puts `clusters` in place of the groups that their members and the `changed` records were in.
// Returns the groups that are new or have new evidence, and the ones that were retired.
pub fn Directory.update(
  edit self,
  changed: [Node],
  take clusters: List<Cluster>,
  graph: MatchGraph,
) -> (List<Group>, List<Trace>) {
  var former = Set<Size>(), updated = List<Size>()
  for node in changed {
    if @positions.swap_remove(node) is some(position) { former.add(position) }
  }

  for cluster in take clusters {
    id = group_id(cluster.members.map(node => graph.id(node)))
    position = @by_id.position_or_insert(id, Cluster { members: [], links: [] })
    for node in cluster.members {
      if @positions.put(node, position) is some(earlier) { former.add(earlier) }
    }

    was_current = former.swap_remove(position)
    if not was_current or @by_id.value_at(position).links != cluster.links {
      updated.push(position)
    }

    @by_id.value_at(position) = cluster
  }

  for position in former { @by_id.value_at(position).links = [] }
  var retired = former.map(position => @trace_at(position, graph))
  retired.sort_by(each => each.id[..])
  (@groups_at(updated, graph), retired)
}

fn Directory.trace_at(self, position: Size, graph: MatchGraph) -> Trace {
  var by_group = Map<Size, List<Text>>(), removed = List<Text>()
  for node in @by_id.value_at(position).members {
    match @positions.get(node) {
      some(now) => by_group.get_or_insert(now, []).push(graph.id(node))
      none => removed.push(graph.id(node))
    }
  }

  Trace {
    id: @by_id.key_at(position),
    is_current: by_group.has(position),
    successors: by_group.map((now, members) => Successor { group: @by_id.key_at(now), members }),
    removed,
  }
}

fn Directory.groups_at(self, positions: [Size], graph: MatchGraph) -> List<Group> {
  var groups = positions.map(position => @group_at(position, graph))
  groups.sort_by(group => group.members[0][..])
  groups
}

fn Directory.group_at(self, position: Size, graph: MatchGraph) -> Group {
  cluster = @by_id.value_at(position)
  Group {
    id: @by_id.key_at(position),
    members: cluster.members.map(node => copy graph.id(node)),
    evidence: cluster.links.map(edge => link_for(edge, graph)),
  }
}

fn link_for(edge: Edge, graph: MatchGraph) -> Link {
  Link {
    first: graph.id(Node(edge.first)),
    second: graph.id(Node(edge.second)),
    basis: edge.basis,
    strength: edge.basis.strength(),
  }
}

// Callers store these, so they must never change. This one is from Python's hashlib.
expect group_id(["a", "bc"]) == "3fafa1cf2f19a7c1129beb20cf0983f7"
expect group_id(["a", "bc"]) != group_id(["ab", "c"])
