// Names the groups, and keeps track of each record's group and of every group that there has been.

part proofs/groups

import codec
import sha256
import ./linking { Basis, Edge }
import ./matches { MatchGraph, Node }
import ./regrouping { Cluster, Regrouping }
import ./rulings { Rulings, Verdict, chains_stay_outside }

// One piece of evidence that two records are the same book.
pub data Link { first: Text, second: Text, basis: Basis, strength: Int }

pub data Group {
  // This depends on the members' ids and nothing else.
  id: Text,
  // The ids of its records, in order.
  members: List<Text>,
  // The links that joined it, strongest first. A ruling among them may name an absent record.
  evidence: List<Link>,
}

// A current group, and those members of a traced group that are in it.
pub data Successor { group: Text, members: List<Text> }

// Where a group's members are now.
pub data Trace {
  id: Text,
  // If this is true, the group is its own only successor.
  is_current: Bool,
  // In the order of their first members.
  successors: List<Successor>,
  // The members that are no longer in the catalog.
  removed: List<Text>,
}

pub type Directory {
  // This has retired groups too, without their links. So a group's position never changes.
  by_id: Map<Text, Cluster>,
  // The position of each loaded record's group.
  positions: Map<Node, Size>,
}
  claim is_partition(@by_id, @positions)
  claim every method { @keeps_history(old self) }

// Each record is a member of its group, and so is in the same group as all the other members.
spec fn is_partition(by_id: Map<Text, Cluster>, positions: Map<Node, Size>) -> Bool {
  every node, position in positions {
    position < by_id.size
      and by_id.value_at(position).members.has(node)
      and every member in by_id.value_at(position).members { positions.get(member) == position }
  }
}

// The group that a record is in now.
pub spec fn Directory.cluster_of(self, node: Node) -> Cluster? {
  position = try @positions.get(node)
  if position < @by_id.size { @by_id.value_at(position) } else { none }
}

// The id of that group.
pub spec fn Directory.id_of(self, node: Node) -> Text? {
  position = try @positions.get(node)
  if position < @by_id.size { @by_id.key_at(position) } else { none }
}

// The members that a past or present group's id stands for.
pub spec fn Directory.members_of(self, id: Str) -> List<Node>? { @by_id.get(id)?.members }

// No id is forgotten, or comes to stand for other members.
pub spec fn Directory.keeps_history(self, earlier: Directory) -> Bool {
  earlier.by_id.size <= @by_id.size and every at in 0..earlier.by_id.size {
    @by_id.key_at(at) == earlier.by_id.key_at(at)
      and @by_id.value_at(at).members == earlier.by_id.value_at(at).members
  }
}

// Each past or present group has members, in order and with none twice, and the id that they give.
pub spec fn Directory.is_tidy(self, graph: MatchGraph) -> Bool {
  every id, cluster in @by_id {
    not cluster.members.is_empty()
      and regrouping.are_in_order(cluster.members, graph)
      and is_id_for(id, cluster.members, graph)
  }
}

pub spec fn is_id_for(id: Str, members: [Node], graph: MatchGraph) -> Bool {
  opaque
  any ids: List<Text> {
    regrouping.are_ids_of(ids, members, graph) and is_id_of(id, ids)
  }
}

pub spec fn is_id_of(id: Str, members: [Text]) -> Bool {
  opaque
  group_id(members.map(member => member[..])) == id
}

// No current group has members both among the nodes and outside them.
pub spec fn Directory.is_unsplit_by(self, nodes: [Node]) -> Bool {
  every node in nodes {
    if @cluster_of(node) is some(cluster) {
      every member in cluster.members { nodes.has(member) }
    }
  }
}

// Each loaded record is in a sound group, and no other id is in any.
pub spec fn Directory.is_sound(self, graph: MatchGraph, rulings: Rulings) -> Bool {
  @is_tidy(graph) and every node: Node { @is_sound_at(node, graph, rulings) }
}

pub spec fn Directory.is_sound_at(self, node: Node, graph: MatchGraph, rulings: Rulings) -> Bool {
  match @cluster_of(node) {
    some(cluster) => cluster.is_sound(graph, rulings)
    none => graph.profile(node) is none
  }
}

pub spec fn Directory.is_sound_outside(
  self,
  near: [Node],
  graph: MatchGraph,
  rulings: Rulings,
) -> Bool {
  @is_tidy(graph)
    and @is_unsplit_by(near)
    and every node: Node { near.has(node) or @is_sound_at(node, graph, rulings) }
}

// It's enough to regroup the neighborhoods of the `changed` records.
pub spec fn Directory.is_stale_only_near(
  self,
  changed: [Node],
  graph: MatchGraph,
  rulings: Rulings,
) -> Bool {
  opaque
  every near: List<Node> {
    if regrouping.are_closed(near, graph, rulings) and (every node in changed { near.has(node) }) {
      @is_sound_outside(near, graph, rulings)
    }
  }
}

// It has the new groups in place of those nearby, and has `earlier`'s everywhere else.
pub spec fn Directory.is_updated(
  self,
  earlier: Directory,
  near: [Node],
  clusters: [Cluster],
) -> Bool {
  (every cluster in clusters {
    every member in cluster.members { @cluster_of(member) == cluster }
  })
    and every node: Node {
      if near.has(node) {
        @cluster_of(node) is none or any cluster in clusters { cluster.members.has(node) }
      } else {
        @cluster_of(node) == earlier.cluster_of(node)
      }
    }
}

// This is a current group, with its own id, members and evidence.
pub spec fn Directory.has_group(self, group: Group, graph: MatchGraph) -> Bool {
  opaque
  @by_id.position(group.id) is some(position)
    and @is_current(position)
    and group.shows(@by_id.value_at(position), graph)
}

pub spec fn Group.shows(self, cluster: Cluster, graph: MatchGraph) -> Bool {
  @members.size == cluster.members.size
    and @evidence.size == cluster.links.size
    and (every at, member in @members { graph.find(member) == cluster.members[at] })
    and every at, link in @evidence { link.shows(cluster.links[at], graph) }
}

pub spec fn are_by_first_member(groups: [Group]) -> Bool {
  every later in 0..groups.size {
    every at in 0..later { not starts_before(groups[later], groups[at]) }
  }
}

pub spec fn starts_before(a: Group, b: Group) -> Bool {
  a.members.first() is some(ours) and b.members.first() is some(theirs) and ours < theirs
}

pub spec fn Link.shows(self, edge: Edge, graph: MatchGraph) -> Bool {
  graph.find(@first) is some(first)
    and first == edge.first
    and graph.find(@second) is some(second)
    and second == edge.second
    and @basis == edge.basis
    and @strength == edge.basis.strength()
}

// The record is one of those that a past or present group's id stands for.
pub spec fn Directory.had_member(self, group: Str, record: Str, graph: MatchGraph) -> Bool {
  @members_of(group) is some(members) and regrouping.is_among(record, members, graph)
}

pub spec fn Directory.group_id_of(self, record: Str, graph: MatchGraph) -> Text? {
  @id_of(try graph.find(record))
}

// The trace lists each of its group's members where that record is now, and lists no others.
pub spec fn Directory.bears_out(self, trace: Trace, graph: MatchGraph) -> Bool {
  @members_of(trace.id) is some(members)
    and trace.is_current == (any node in members { @id_of(node) == trace.id })
    and @are_now_in(none, trace.removed, members, graph)
    and (every each in trace.successors {
      not each.members.is_empty() and @are_now_in(each.group, each.members, members, graph)
    })
    and every node in members {
      if @id_of(node) is some(id) {
        any each in trace.successors { each.group == id }
      }
    }
}

// `listed` has just those of `members` that are now in `group`, or that are in none if that's none.
pub spec fn Directory.are_now_in(
  self,
  group: Text?,
  listed: [Text],
  members: [Node],
  graph: MatchGraph,
) -> Bool {
  every record: Text {
    listed.has(record)
      == (regrouping.is_among(record, members, graph) and @group_id_of(record, graph) == group)
  }
}

pub fn Directory.new() -> Directory {
  claim every node: Node { result.cluster_of(node) is none }
  claim every graph: MatchGraph { result.is_tidy(graph) }

  Directory { by_id: Map(), positions: Map() }
}

// `members` has to be in order. Each id's size is hashed too, so no two lists give the same bytes.
pub fn group_id(members: [Str]) -> Text {
  var hash = sha256.Sha256.new()
  for member in members {
    hash.add(u64(member.size).be_bytes())
    hash.add(member)
  }

  codec.hex(hash.digest()[..16])
}

// Returns the current groups, in the order of their first members.
pub fn Directory.groups(self, graph: MatchGraph) -> List<Group> {
  claim every group in result { @has_group(group, graph) }
  claim result.all_distinct(group => group.id) and are_by_first_member(result)
  claim every node: Node {
    if @id_of(node) is some(id) {
      any group in result { group.id == id }
    }
  }

  current = Set.of(@positions.values()).into_list()
  @groups_at(current, graph)
}

pub fn Directory.group_of(self, node: Node, graph: MatchGraph) -> Group? {
  claim result?.id == @id_of(node)
  claim if result is some(group) {
    @has_group(group, graph) and group.members.has(graph.id(node))
  }

  @group_at(try @positions.get(node), graph)
}

// Returns the id of a record's group, without copying the group.
pub fn Directory.current_id(self, node: Node) -> Str? {
  claim result == @id_of(node)

  @by_id.key_at(try @positions.get(node))
}

// Returns none for an id that no group is known to have had.
pub fn Directory.trace(self, id: Str, graph: MatchGraph) -> Trace? {
  claim (result is none) == (@members_of(id) is none)
  claim if result is some(traced) { traced.id == id and @bears_out(traced, graph) }

  @trace_at(try @by_id.position(id), graph)
}

// Makes an id traceable. `members` are the ones that it was made from, in the same order.
pub fn Directory.remember(edit self, id: Str, members: [Node]) {
  claim @members_of(id) == members
  claim every node: Node { @cluster_of(node) == (old self).cluster_of(node) }
  claim every other: Text {
    other == id or @members_of(other) == (old self).members_of(other)
  }

  _ = @position_for(id, members)
}

// Puts the new groups in place of the ones that the records nearby were in. Returns the groups that
// are new or have new evidence, and the ones that were retired.
pub fn Directory.update(
  edit self,
  take regrouped: Regrouping,
  graph: MatchGraph,
) -> (List<Group>, List<Trace>) {
  spec near = (old regrouped).near
  spec all = (old regrouped).clusters
  proved require @is_unsplit_by(regrouped.near)
    and regrouping.divide(regrouped.clusters, regrouped.near, graph)
  proved require @is_tidy(graph)
  proved require every cluster in regrouped.clusters {
    not cluster.members.is_empty() and regrouping.are_in_order(cluster.members, graph)
  }

  claim @is_updated(old self, near, all) and @is_tidy(graph)
  claim every group in result.0 { @has_group(group, graph) }
  claim every traced in result.1 { @bears_out(traced, graph) and not traced.is_current }

  var former = @dissolve(regrouped.near), updated = List<Size>()
  clusters = take regrouped.clusters
  for at, cluster in clusters {
    invariant @keeps_history(old self) and @is_tidy(graph)
    invariant @is_updated(old self, near, all[..at])
    invariant every position in former { @is_retired(position) }
    invariant every position in updated { @is_current(position) }

    position = @position_for(id_for(cluster.members, graph), cluster.members)
    was_current = former.swap_remove(position)
    if not was_current or @by_id.value_at(position).links != cluster.links {
      updated.push(position)
    }

    @install(position, cluster.links)
  }

  @drop_links(former)
  var retired = former.map(position => @trace_at(position, graph))
  retired.sort_by(each => each.id[..])
  (@groups_at(updated, graph), retired)
}

spec fn Directory.is_current(self, position: Size) -> Bool {
  position < @by_id.size
    and @by_id.value_at(position).members.first() is some(first)
    and @positions.get(first) == position
}

spec fn Directory.is_retired(self, position: Size) -> Bool {
  position < @by_id.size and every _, current in @positions { current != position }
}

// Returns the position of the group with this id, and adds it as a retired one if it's new.
fn Directory.position_for(edit self, id: Str, members: [Node]) -> Size {
  claim result < @by_id.size
    and @by_id.key_at(result) == id
    and @by_id.value_at(result).members == members
  claim identical(@positions, old @positions) and @by_id.size == max(old @by_id.size, result + 1)
  claim result <= old @by_id.size
  claim every at in 0..old @by_id.size { @by_id.value_at(at) == (old @by_id).value_at(at) }

  position = @by_id.position_or_insert(id, Cluster { members, links: [] })
  if @by_id.value_at(position).members != members { panic("no two groups have the same hash") }
  position
}

// Takes the records out of their groups, and returns the positions of those.
fn Directory.dissolve(edit self, nodes: [Node]) -> Set<Size> {
  proved require @is_unsplit_by(nodes)
  claim identical(@by_id, old @by_id) and every position in result { @is_retired(position) }
  claim every node: Node {
    @positions.get(node) == if nodes.has(node) { none } else { (old @positions).get(node) }
  }

  var former = Set<Size>()
  for at, node in nodes {
    invariant every other: Node {
      @positions.get(other)
        == if nodes[..at].has(other) { none } else { (old @positions).get(other) }
    }

    invariant every position in former {
      any done in nodes { (old @positions).get(done) == position }
    }

    if @positions.swap_remove(node) is some(position) { former.add(position) }
  }

  former
}

// Makes a group current. None of its members may be in one.
fn Directory.install(edit self, position: Size, take links: List<Edge>) {
  proved require position < @by_id.size
    and every member in @by_id.value_at(position).members { not @positions.has(member) }
  claim @by_id.size == old @by_id.size and @by_id.value_at(position).links == old links
  claim every at in 0..@by_id.size {
    at == position or @by_id.value_at(at) == (old @by_id).value_at(at)
  }

  claim every node: Node {
    @positions.get(node)
      == if @by_id.value_at(position).members.has(node) {
        position
      } else {
        (old @positions).get(node)
      }
  }

  @by_id.value_at(position).links = links
  members = @by_id.value_at(position).members
  for at, member in members {
    invariant every node: Node {
      @positions.get(node)
        == if members[..at].has(node) { position } else { (old @positions).get(node) }
    }

    @positions[member] = position
  }
}

fn Directory.drop_links(edit self, retired: Set<Size>) {
  proved require every position in retired { @is_retired(position) }
  claim identical(@positions, old @positions) and @by_id.size == old @by_id.size
  claim every node: Node { @cluster_of(node) == (old self).cluster_of(node) }

  for position in retired {
    invariant @by_id.size == old @by_id.size and every at in 0..@by_id.size {
      @by_id.key_at(at) == (old @by_id).key_at(at)
        and @by_id.value_at(at).members == (old @by_id).value_at(at).members
        and (retired.has(at) or @by_id.value_at(at) == (old @by_id).value_at(at))
    }

    @by_id.value_at(position).links = []
  }
}

fn Directory.trace_at(self, position: Size, graph: MatchGraph) -> Trace {
  claim result.id == @by_id.key_at(position) and @bears_out(result, graph)
  claim if @is_retired(position) { not result.is_current }

  members = @by_id.value_at(position).members
  (by_group, removed) = @locate(members, graph)
  successors =
    by_group.map((now, listed) => Successor { group: @by_id.key_at(now), members: listed })
  Trace { id: @by_id.key_at(position), is_current: by_group.has(position), successors, removed }
}

// Returns the ids of the records that are in each group, by its position, and of those in none.
fn Directory.locate(self, nodes: [Node], graph: MatchGraph) -> (Map<Size, List<Text>>, List<Text>) {
  claim @are_located(nodes, result.0, result.1, graph)

  var by_group = Map<Size, List<Text>>(), removed = List<Text>()
  for at, node in nodes {
    invariant @are_located(nodes[..at], by_group, removed, graph)

    match @positions.get(node) {
      some(now) => by_group.get_or_insert(now, []).push(graph.id(node))
      none => removed.push(graph.id(node))
    }
  }

  (by_group, removed)
}

fn Directory.groups_at(self, positions: [Size], graph: MatchGraph) -> List<Group> {
  proved require every position in positions { @is_current(position) }
  claim every group in result { @has_group(group, graph) }
  claim are_by_first_member(result)
  claim every position in positions {
    any group in result { group.id == @by_id.key_at(position) }
  }

  claim if positions.all_distinct(position => position) { result.all_distinct(group => group.id) }

  var groups = positions.map(position => @group_at(position, graph))
  groups.sort_by(group => group.members[0][..])
  groups
}

fn Directory.group_at(self, position: Size, graph: MatchGraph) -> Group {
  proved require @is_current(position)
  claim result.id == @by_id.key_at(position) and result.shows(@by_id.value_at(position), graph)
  claim @has_group(result, graph)

  cluster = @by_id.value_at(position)
  Group {
    id: @by_id.key_at(position),
    members: cluster.members.map(node => copy graph.id(node)),
    evidence: cluster.links.map(edge => link_for(edge, graph)),
  }
}

fn id_for(members: [Node], graph: MatchGraph) -> Text {
  claim is_id_for(result, members, graph)

  ids = members.map(node => graph.id(node))
  id = group_id(ids)
  spec texts = ids.map(each => copy each)
  prove texts.map(member => member[..]) == ids
  prove regrouping.are_ids_of(texts, members, graph) and is_id_of(id, texts)
  id
}

fn link_for(edge: Edge, graph: MatchGraph) -> Link {
  claim result.shows(edge, graph)

  Link {
    first: graph.id(Node(edge.first)),
    second: graph.id(Node(edge.second)),
    basis: edge.basis,
    strength: edge.basis.strength(),
  }
}

// Callers store these, so they must never change. This one is from Python's hashlib.
expect group_id(["a", "bc"]) == "3fafa1cf2f19a7c1129beb20cf0983f7"
expect group_id(["a", "bc"]) != group_id(["ab", "c"])
