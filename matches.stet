// Keeps every likely match among the loaded records, as they come, change and go.

import ./matching { Comparison, Profile, Record }

// A record's number. An id keeps its number for good, even while no record has that id.
pub type Node = u32

pub data Match { other: Node, comparison: Comparison }

// The profile is none while no record has the id.
type Entry { profile: Profile? = none, matches: List<Match> = [] }

pub type MatchGraph {
  // Nothing is removed from this, so an entry's position is its Node.
  entries: Map<Text, Entry>,
  by_key: Map<u64, List<Node>>,
}

pub fn MatchGraph.new() -> MatchGraph { MatchGraph { entries: Map(), by_key: Map() } }

// Returns the id's number, and gives it one if it's new.
pub fn MatchGraph.node_for(edit self, id: Str) -> Node {
  Node(@entries.position_or_insert(id, Entry {}))
}

pub fn MatchGraph.find(self, id: Str) -> Node? { Node(try @entries.position(id)) }

// Returns the number of the record that has this id, if there is one now.
pub fn MatchGraph.loaded_node(self, id: Str) -> Node? {
  node = try @find(id)
  if @is_loaded(node) { node } else { none }
}

pub fn MatchGraph.id(self, node: Node) -> Str { @entries.key_at(node) }

pub fn MatchGraph.is_loaded(self, node: Node) -> Bool {
  @entries.value_at(node).profile is not none
}

pub fn MatchGraph.year(self, node: Node) -> i32? { (try @entries.value_at(node).profile).year }

pub fn MatchGraph.matches(self, node: Node) -> [Match] { @entries.value_at(node).matches }

// Adds a record or replaces the one with its id. Returns the records that the old one matched.
pub fn MatchGraph.put(edit self, record: Record) -> List<Node> {
  node = @node_for(record.id)
  former_matches = @remove(node)
  profile = Profile(record)

  var candidates = List<Node>()
  for key in profile.keys() {
    edit nodes = @by_key.get_or_insert(key, [])
    candidates.extend(nodes)
    nodes.push(node)
  }

  candidates.sort()
  candidates.dedup()
  for other in candidates {
    other_profile = @entries.value_at(other).profile else panic("only a loaded record has keys")
    comparison = matching.compare(profile, other_profile)
    if comparison.is_likely() {
      @entries.value_at(node).matches.push(Match { other, comparison })
      @entries.value_at(other).matches.push(Match { other: node, comparison })
    }
  }

  @entries.value_at(node).profile = profile
  former_matches
}

// Returns the records that it matched.
pub fn MatchGraph.remove(edit self, node: Node) -> List<Node> {
  entry = replace(edit @entries.value_at(node), Entry {})
  profile = entry.profile else return []
  for key in profile.keys() {
    @by_key[key].retain(other => other != node)
    if @by_key[key].is_empty() { @by_key.swap_remove(key) }
  }

  others = entry.matches.map(found => found.other)
  for other in others {
    @entries.value_at(other).matches.retain(found => found.other != node)
  }

  others
}
