// Keeps every likely match among the loaded records, as they come, change and go.

part proofs/matches

import ./matching { Comparison, Profile, Record }
import ./ordering { lower_id_first }
import ./search_keys { SearchKey, find_each_other, has_key, has_plain_keys }

// A record's number. An id keeps its number for good, even while no record has that id.
pub type Node = u32

pub data Match { other: Node, comparison: Comparison }

// The profile is none while no record has the id.
type Entry { profile: Profile? = none, matches: List<Match> = [] }

pub type MatchGraph {
  // Nothing is removed from this, so an entry's position is its Node.
  entries: Map<Text, Entry>,
  by_key: Map<SearchKey, List<Node>>,
}
  // Each match is listed on both sides, and depends only on the two records as they are now.
  claim every a: Node {
    every b: Node {
      every comparison: Comparison {
        @has_match(a, b, comparison) == @is_likely_pair(a, b, comparison)
      }
    }
  }
  claim every node: Node {
    if @profile(node) is some(profile) { has_plain_keys(profile) }
  }
  claim every key: SearchKey {
    every node: Node {
      is_under(@by_key, key, node) == (@profile(node) is some(profile) and has_key(profile, key))
    }
  }

pub spec fn MatchGraph.size(self) -> Int { @entries.size }

pub spec fn MatchGraph.profile(self, node: Node) -> Profile? {
  if node < @entries.size { @entries.value_at(node).profile } else { none }
}

pub spec fn MatchGraph.profile_of(self, id: Str) -> Profile? { @profile(try @find(id)) }

pub spec fn MatchGraph.has_match(self, a: Node, b: Node, comparison: Comparison) -> Bool {
  lists(@entries, a, b, comparison)
}

pub spec fn MatchGraph.is_likely_pair(self, a: Node, b: Node, comparison: Comparison) -> Bool {
  @profile(a) is some(first)
    and @profile(b) is some(second)
    and are_matched(@id(a), first, @id(b), second, comparison)
}

// The two records find each other by their keys, and are a likely match.
pub spec fn are_matched(
  a_id: Str,
  a: Profile,
  b_id: Str,
  b: Profile,
  comparison: Comparison,
) -> Bool {
  find_each_other(a, b)
    and ((a_id < b_id and matching.is_match(a, b, comparison))
      or (b_id < a_id and matching.is_match(b, a, comparison)))
}

// Each id that `earlier` had still has the same number.
pub spec fn MatchGraph.keeps_ids(self, earlier: MatchGraph) -> Bool {
  earlier.entries.size <= @entries.size
    and every at in 0..earlier.entries.size { @entries.key_at(at) == earlier.entries.key_at(at) }
}

// Only `changed` records differ from what `earlier` had, and a match is gone only if both of its
// records are among them.
pub spec fn MatchGraph.follows(self, earlier: MatchGraph, changed: [Node]) -> Bool {
  @keeps_ids(earlier)
    and (every node: Node {
      changed.has(node) or identical(@profile(node), earlier.profile(node))
    })
    and every a: Node {
      every b: Node {
        every comparison: Comparison {
          if earlier.has_match(a, b, comparison) {
            @has_match(a, b, comparison) or (changed.has(a) and changed.has(b))
          }
        }
      }
    }
}

// It has these records, and what `earlier` had under every other id.
pub spec fn MatchGraph.is_with(self, records: [Record], earlier: MatchGraph) -> Bool {
  every id: Text {
    if any record in records { record.id == id } {
      any record in records { record.id == id and is_profile_of(record, @profile_of(id)) }
    } else {
      identical(@profile_of(id), earlier.profile_of(id))
    }
  }
}

pub spec fn is_profile_of(record: Record, profile: Profile?) -> Bool {
  opaque
  identical(profile, Profile(record))
}

// These nodes have no records, and the others have what they had in `earlier`.
pub spec fn MatchGraph.is_without(self, nodes: [Node], earlier: MatchGraph) -> Bool {
  every node: Node {
    if nodes.has(node) {
      @profile(node) is none
    } else {
      identical(@profile(node), earlier.profile(node))
    }
  }
}

pub fn MatchGraph.new() -> MatchGraph {
  claim result.size() == 0

  MatchGraph { entries: Map(), by_key: Map() }
}

// Returns the id's number, and gives it one if it's new.
pub fn MatchGraph.node_for(edit self, id: Str) -> Node {
  claim @find(id) == result and @follows(old self, [])

  Node(@entries.position_or_insert(id, Entry {}))
}

pub fn MatchGraph.nodes_for(edit self, ids: [Text]) -> List<Node> {
  claim @follows(old self, [])
  claim result.size == ids.size and every at, id in ids { @find(id) == result[at] }

  var nodes = List<Node>()
  for at, id in ids {
    invariant @follows(old self, [])
    invariant nodes.size == at and every done in 0..at { @find(ids[done]) == nodes[done] }

    spec before = self
    nodes.push(@node_for(id))
    proof follow_in_turn(old self, before, self, [], [], [])
  }

  nodes
}

pub fn MatchGraph.find(self, id: Str) -> Node? { Node(try @entries.position(id)) }

// Returns the number of the record that has this id, if there is one now.
pub fn MatchGraph.loaded_node(self, id: Str) -> Node? {
  node = try @find(id)
  if @is_loaded(node) { node } else { none }
}

pub fn MatchGraph.id(self, node: Node) -> Str { @entries.key_at(node) }

pub fn MatchGraph.is_loaded(self, node: Node) -> Bool {
  @entries.value_at(node).profile is not none
}

pub fn MatchGraph.loaded_profile(self, node: Node) -> read Profile? {
  @entries.value_at(node).profile
}

pub fn MatchGraph.matches(self, node: Node) -> [Match] { @entries.value_at(node).matches }

// Returns each record that shares a number with this one, whether or not they match, and each that
// agrees with it in title, an author and year. It may return others too, and some more than once.
pub fn MatchGraph.lookalikes(self, node: Node) -> List<Node> {
  claim every other: Node {
    if @profile(node) is some(ours)
        and @profile(other) is some(theirs)
        and matching.share_a_number(ours, theirs) {
      result.has(other)
    }
  }

  claim every other: Node {
    every comparison: Comparison {
      if @has_match(node, other, comparison)
          and comparison.numbers is not :shared
          and comparison.describes_one_book() {
        result.has(other)
      }
    }
  }

  profile = @loaded_profile(node) else return []
  keys = search_keys.number_keys(profile)
  proof search_keys.shared_numbers_are_sought(profile, keys)
  var found = List<Node>()
  for at, key in keys {
    invariant every other: Node {
      every done in keys[..at] {
        if is_under(@by_key, done, other) { found.has(other) }
      }
    }

    if @by_key.get(key) is some(nodes) { found.extend(nodes) }
  }

  unnumbered = @matches(node)
    .filter(each => each.comparison.numbers is not :shared and each.comparison.describes_one_book())
  found + unnumbered.map(each => each.other)
}

// Adds records, or replaces those that have their ids. Returns them, and those that the ones they
// replace matched.
pub fn MatchGraph.put_all(edit self, records: [Record]) -> List<Node> {
  claim @follows(old self, result) and @is_with(records, old self)

  nodes = @nodes_for(records.map(record => copy record.id))
  spec numbered = self
  changed = @remove_all(nodes)
  proof follow_in_turn(old self, numbered, self, [], changed, changed)
  spec emptied = self
  for at, record in records {
    invariant @follows(old self, changed) and @keeps_ids(emptied) and @size() == emptied.size()
    invariant @is_with(records[..at], emptied)

    // A batch may have one record twice.
    if @is_loaded(nodes[at]) { continue }
    spec before = self
    @insert(nodes[at], Profile(record))
    prove is_profile_of(record, @profile_of(record.id))
    proof follow_in_turn(old self, before, self, changed, [nodes[at]], changed)
  }

  changed
}

// Returns the records, and those that they matched. It goes through each list once, however many of
// the records are in it.
pub fn MatchGraph.remove_all(edit self, nodes: [Node]) -> List<Node> {
  claim @follows(old self, result) and @is_without(nodes, old self)
  claim every node in nodes { result.has(node) }

  gone = Set.of(nodes)
  changed = with_their_matches(nodes, @entries)
  drop_keys(edit @by_key, keys_of(nodes, @entries), gone)
  clear_entries(edit @entries, nodes)
  drop_matches(edit @entries, changed, gone)
  changed
}

// Gives the node a record, and finds its matches.
fn MatchGraph.insert(edit self, node: Node, take profile: Profile) {
  proved require @profile(node) is none
  claim identical(@profile(node), old profile) and @follows(old self, [node])

  spec before = @entries
  candidates = add_keys(edit @by_key, profile, node)
  prove every other: Node {
    other == node
      or candidates.has(other)
        == ((old self).profile(other) is some(theirs) and find_each_other(profile, theirs))
  }

  for at, other in candidates {
    invariant differ_only_in_matches(@entries, before)
    invariant adds_matches_of(node, profile, candidates[..at], @entries, before)

    other_profile = @entries.value_at(other).profile else panic("only a loaded record has keys")
    comparison = compare(@entries.key_at(node), profile, @entries.key_at(other), other_profile)
    prove other != node
      and before.value_at(other).profile is some(theirs)
      and identical(theirs, other_profile)
    proof ids_differ(@entries, node, other)
    prove find_each_other(profile, other_profile)
    prove every each: Comparison {
      is_match_with(node, profile, before, other, each)
        == (each == comparison and comparison.is_likely())
    }

    if comparison.is_likely() { add_match(edit @entries, node, other, comparison) }
  }

  @entries.value_at(node).profile = profile
}

// Returns the records and those that they match, once each.
fn with_their_matches(nodes: [Node], entries: Map<Text, Entry>) -> List<Node> {
  claim every node in nodes { result.has(node) and has_matches_of(node, entries, result) }

  var touched = Set.of(nodes)
  for at, node in nodes {
    invariant every each in nodes { touched.has(each) }
    invariant every done in nodes[..at] { has_matches_of(done, entries, touched.keys()) }

    touched.extend(entries.value_at(node).matches.map(found => found.other))
  }

  touched.into_list()
}

// Returns the keys that the records are under, once each.
fn keys_of(nodes: [Node], entries: Map<Text, Entry>) -> List<SearchKey> {
  claim every node in nodes { has_keys_of(node, entries, result) }

  var keys = Set<SearchKey>()
  for at, node in nodes {
    invariant every done in nodes[..at] { has_keys_of(done, entries, keys.keys()) }

    profile = entries.value_at(node).profile else continue
    own = search_keys.keys_for(profile)
    prove every key: SearchKey { has_key(profile, key) == own.has(key) }
    keys.extend(own)
  }

  keys.into_list()
}

fn clear_entries(edit entries: Map<Text, Entry>, nodes: [Node]) {
  claim are_cleared(nodes, entries, old entries)

  for node in nodes { entries.value_at(node) = Entry {} }
}

fn drop_matches(edit entries: Map<Text, Entry>, holders: [Node], gone: Set<Node>) {
  claim differ_only_in_matches(entries, old entries)
  claim drops_only_matches_of(gone, holders, entries, old entries)

  for at, holder in holders {
    invariant differ_only_in_matches(entries, old entries)
    invariant drops_only_matches_of(gone, holders[..at], entries, old entries)

    entries.value_at(holder).matches.retain(found => not gone.has(found.other))
  }
}

fn add_match(edit entries: Map<Text, Entry>, first: Node, second: Node, comparison: Comparison) {
  claim differ_only_in_matches(entries, old entries)
  claim every a: Node {
    every b: Node {
      every each: Comparison {
        lists(entries, a, b, each)
          == (lists(old entries, a, b, each)
            or (each == comparison
              and ((a == first and b == second) or (a == second and b == first))))
      }
    }
  }

  entries.value_at(first).matches.push(Match { other: second, comparison })
  entries.value_at(second).matches.push(Match { other: first, comparison })
}

fn compare(a_id: Str, a: Profile, b_id: Str, b: Profile) -> Comparison {
  claim if a_id != b_id and find_each_other(a, b) {
    every each: Comparison {
      are_matched(a_id, a, b_id, b, each) == (each == result and result.is_likely())
    }
  }

  (first, second) = lower_id_first<Str, read Profile>(a_id, a, b_id, b)
  matching.compare(first, second)
}

// Returns the records that were already under a key that the profile seeks, in order.
fn add_keys(edit by_key: Map<SearchKey, List<Node>>, profile: Profile, node: Node) -> List<Node> {
  claim have_node_under(by_key, old by_key, key => has_key(profile, key), node)
  claim has_plain_keys(profile)
  claim every other: Node {
    result.has(other) == any key: SearchKey {
      has_key(profile, key) and is_under(old by_key, key.sought(), other)
    }
  }

  keys = search_keys.keys_for(profile)
  prove every key: SearchKey { has_key(profile, key) == keys.has(key) }
  var candidates = List<Node>()
  for at, key in keys {
    invariant every other: Node {
      candidates.has(other) == any done in keys[..at] { is_under(by_key, done.sought(), other) }
    }

    if by_key.get(key.sought()) is some(nodes) { candidates.extend(nodes) }
  }

  for at, key in keys {
    invariant have_node_under(by_key, old by_key, done => keys[..at].has(done), node)

    by_key.get_or_insert(key, []).push(node)
  }

  candidates.sort()
  candidates.dedup()
  candidates
}

fn drop_keys(edit by_key: Map<SearchKey, List<Node>>, keys: [SearchKey], gone: Set<Node>) {
  claim lack_nodes_under(by_key, old by_key, keys, gone)

  for at, key in keys {
    invariant lack_nodes_under(by_key, old by_key, keys[..at], gone)

    by_key[key].retain(node => not gone.has(node))
    if by_key[key].is_empty() { by_key.swap_remove(key) }
  }
}
