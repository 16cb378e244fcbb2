// Keeps every likely match among the loaded records, as they come, change and go.

part proofs/matches

import ./matching { Comparison, Profile, Record }

// A record's number. An id keeps its number for good, even while no record has that id.
pub type Node = u32

pub data Match { other: Node, comparison: Comparison }

// The profile is none while no record has the id.
type Entry { profile: Profile? = none, matches: List<Match> = [] }

pub type MatchGraph {
  // Nothing is removed from this, so an entry's position is its Node.
  entries: Map<Text, Entry>,
  by_key: Map<u64, List<Node>>,
}
  // Each match is listed on both sides, and is never left over from a record that has changed.
  claim every a: Node {
    every b: Node {
      every comparison: Comparison {
        if @has_match(a, b, comparison) {
          @has_match(b, a, comparison) and @is_likely_pair(a, b, comparison)
        }
      }
    }
  }

pub spec fn MatchGraph.size(self) -> Int { @entries.size }

pub spec fn MatchGraph.profile(self, node: Node) -> Profile? {
  if node < @entries.size { @entries.value_at(node).profile } else { none }
}

pub spec fn MatchGraph.profile_of(self, id: Str) -> Profile? { @profile(try @find(id)) }

pub spec fn MatchGraph.has_match(self, a: Node, b: Node, comparison: Comparison) -> Bool {
  lists(@entries, a, b, comparison)
}

pub spec fn MatchGraph.is_likely_pair(self, a: Node, b: Node, comparison: Comparison) -> Bool {
  @profile(a) is some(first)
    and @profile(b) is some(second)
    and (matching.is_match(first, second, comparison)
      or matching.is_match(second, first, comparison))
}

// Each id that `earlier` had still has the same number.
pub spec fn MatchGraph.keeps_ids(self, earlier: MatchGraph) -> Bool {
  earlier.entries.size <= @entries.size
    and every at in 0..earlier.entries.size { @entries.key_at(at) == earlier.entries.key_at(at) }
}

// Only `changed` records differ from what `earlier` had, and a match is gone only if both of its
// records are among them.
pub spec fn MatchGraph.follows(self, earlier: MatchGraph, changed: [Node]) -> Bool {
  @keeps_ids(earlier)
    and (every node: Node {
      changed.has(node) or identical(@profile(node), earlier.profile(node))
    })
    and every a: Node {
      every b: Node {
        every comparison: Comparison {
          if earlier.has_match(a, b, comparison) {
            @has_match(a, b, comparison) or (changed.has(a) and changed.has(b))
          }
        }
      }
    }
}

// It has these records, and what `earlier` had under every other id.
pub spec fn MatchGraph.is_with(self, records: [Record], earlier: MatchGraph) -> Bool {
  every id: Text {
    if any record in records { record.id == id } {
      any record in records { record.id == id and is_profile_of(record, @profile_of(id)) }
    } else {
      identical(@profile_of(id), earlier.profile_of(id))
    }
  }
}

pub spec fn is_profile_of(record: Record, profile: Profile?) -> Bool {
  opaque
  identical(profile, Profile(record))
}

// These nodes have no records, and the others have what they had in `earlier`.
pub spec fn MatchGraph.is_without(self, nodes: [Node], earlier: MatchGraph) -> Bool {
  every node: Node {
    if nodes.has(node) {
      @profile(node) is none
    } else {
      identical(@profile(node), earlier.profile(node))
    }
  }
}

pub fn MatchGraph.new() -> MatchGraph {
  claim result.size() == 0

  MatchGraph { entries: Map(), by_key: Map() }
}

// Returns the id's number, and gives it one if it's new.
pub fn MatchGraph.node_for(edit self, id: Str) -> Node {
  claim @find(id) == result and @follows(old self, [])

  Node(@entries.position_or_insert(id, Entry {}))
}

pub fn MatchGraph.nodes_for(edit self, ids: [Text]) -> List<Node> {
  claim @follows(old self, [])
  claim result.size == ids.size and every at, id in ids { @find(id) == result[at] }

  var nodes = List<Node>()
  for at, id in ids {
    invariant @follows(old self, [])
    invariant nodes.size == at and every done in 0..at { @find(ids[done]) == nodes[done] }

    spec before = self
    nodes.push(@node_for(id))
    proof follow_in_turn(old self, before, self, [], [], [])
  }

  nodes
}

pub fn MatchGraph.find(self, id: Str) -> Node? { Node(try @entries.position(id)) }

// Returns the number of the record that has this id, if there is one now.
pub fn MatchGraph.loaded_node(self, id: Str) -> Node? {
  node = try @find(id)
  if @is_loaded(node) { node } else { none }
}

pub fn MatchGraph.id(self, node: Node) -> Str { @entries.key_at(node) }

pub fn MatchGraph.is_loaded(self, node: Node) -> Bool {
  @entries.value_at(node).profile is not none
}

pub fn MatchGraph.year(self, node: Node) -> i32? { (try @entries.value_at(node).profile).year }

pub fn MatchGraph.matches(self, node: Node) -> [Match] { @entries.value_at(node).matches }

// Returns the records, and those that the ones they replace matched.
pub fn MatchGraph.put_all(edit self, records: [Record]) -> List<Node> {
  claim @follows(old self, result) and @is_with(records, old self)

  var changed = List<Node>()
  for at, record in records {
    invariant @follows(old self, changed) and @is_with(records[..at], old self)

    spec before = self
    spec earlier = changed
    changed.append(@put(record))
    prove is_profile_of(record, @profile_of(record.id))
    prove every id: Text {
      id == record.id or identical(@profile_of(id), before.profile_of(id))
    }

    changed.push(@find(record.id) else panic("it was just put"))
    proof follow_in_turn(old self, before, self, earlier, changed, changed)
  }

  changed
}

// Returns the records, and those that they matched.
pub fn MatchGraph.remove_all(edit self, nodes: [Node]) -> List<Node> {
  claim @follows(old self, result) and @is_without(nodes, old self)

  var changed = copy nodes
  for at, node in nodes {
    invariant @is_without(nodes[..at], old self)
    invariant @follows(old self, changed) and every each in nodes { changed.has(each) }

    spec before = self
    spec earlier = changed
    changed.append(@remove(node))
    proof follow_in_turn(old self, before, self, earlier, changed, changed)
  }

  changed
}

// Adds a record or replaces the one with its id. Returns the records that the old one matched.
pub fn MatchGraph.put(edit self, record: Record) -> List<Node> {
  claim @find(record.id) is some(node)
    and identical(@profile(node), Profile(record))
    and @follows(old self, result + [node])
  claim every other: Node {
    @find(record.id) == other or identical(@profile(other), (old self).profile(other))
  }

  node = @node_for(record.id)
  spec numbered = self
  former_matches = @remove(node)
  spec emptied = self
  @insert(node, Profile(record))
  spec changed = former_matches + [node]
  proof follow_in_turn(old self, numbered, emptied, [], changed, changed)
  proof follow_in_turn(old self, emptied, self, changed, [node], changed)
  former_matches
}

// Gives the node a record, and finds its matches.
fn MatchGraph.insert(edit self, node: Node, take profile: Profile) {
  proved require @profile(node) is none
  claim identical(@profile(node), old profile) and @follows(old self, [node])

  spec before = @entries
  for other in add_keys(edit @by_key, profile.keys(), node) {
    invariant differ_only_in_matches(@entries, before)
    invariant adds_only_matches_of(node, profile, @entries, before)

    other_profile = @entries.value_at(other).profile else panic("only a loaded record has keys")
    comparison = matching.compare(profile, other_profile)
    if comparison.is_likely() {
      prove is_match_with(profile, before, other, comparison)
      @entries.value_at(node).matches.push(Match { other, comparison })
      @entries.value_at(other).matches.push(Match { other: node, comparison })
    }
  }

  @entries.value_at(node).profile = profile
}

// Returns the records that it matched.
pub fn MatchGraph.remove(edit self, node: Node) -> List<Node> {
  claim @profile(node) is none and @follows(old self, result + [node])
  claim every other: Node {
    other == node or identical(@profile(other), (old self).profile(other))
  }

  entry = replace(edit @entries.value_at(node), Entry {})
  profile = entry.profile else return []
  remove_keys(edit @by_key, profile.keys(), node)

  others = entry.matches.map(found => found.other)
  spec before = @entries
  for at, other in others {
    invariant differ_only_in_matches(@entries, before)
    invariant drops_only_matches_of(node, others[..at], @entries, before)

    @entries.value_at(other).matches.retain(found => found.other != node)
  }

  others
}

// Returns the records that already had one of the keys, in order.
fn add_keys(edit by_key: Map<u64, List<Node>>, keys: [u64], node: Node) -> List<Node> {
  var candidates = List<Node>()
  for key in keys {
    edit nodes = by_key.get_or_insert(key, [])
    candidates.extend(nodes)
    nodes.push(node)
  }

  candidates.sort()
  candidates.dedup()
  candidates
}

fn remove_keys(edit by_key: Map<u64, List<Node>>, keys: [u64], node: Node) {
  for key in keys {
    by_key[key].retain(other => other != node)
    if by_key[key].is_empty() { by_key.swap_remove(key) }
  }
}
