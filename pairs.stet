// Compares loaded records directly, and picks out the pairs that a librarian is told about.

part picking, proofs/pairs

import ./matches { Match, MatchGraph, Node }
import ./matching { Comparison, Profile }
import ./ordering { lower_first, lower_id_first }
import ./regrouping

// Two records, with the lower id first. The first of several pairs is the lowest.
pub data RecordPair { first: Text, second: Text }

pub RecordPair is Ordered

// Two records, with the lower id first, and how they agree.
pub data Compared { first: Str, second: Str, comparison: Comparison }

pub fn Compared.new(a: Str, b: Str, comparison: Comparison) -> Compared {
  (first, second) = lower_first(a, b)
  Compared { first, second, comparison }
}

// It has more points, or it's the first of equals.
pub fn Compared.outranks(self, other: Compared) -> Bool {
  (-@comparison.strength(), @first, @second)
    < (-other.comparison.strength(), other.first, other.second)
}

pub fn compare(a: Node, b: Node, graph: MatchGraph) -> Compared {
  claim RecordPair { first: result.first, second: result.second } == pair_at(a, b, graph)
  claim (result.comparison.title is :other_volume)
    == are_other_volumes(result.first, result.second, graph)
  claim if a != b {
    agree_as(result.first, result.second, result.comparison, graph)
  }

  (first, second) = in_order(a, b, graph)
  comparison = matching.compare(profile_at(first, graph), profile_at(second, graph))
  Compared { first: graph.id(first), second: graph.id(second), comparison }
}

// Returns the strongest likely match between one of our records and one of theirs.
pub fn strongest_match(ours: [Text], theirs: [Text], graph: MatchGraph) -> Compared? {
  claim match result {
    some(best) => is_best(
      best.first,
      best.second,
      best.comparison,
      (a, b, each) => is_match_between(a, b, each, ours, theirs, graph),
    )
    none => have_no_match(ours, theirs, graph)
  }

  (nodes, others) = (nodes_of(ours, graph), Set.of(nodes_of(theirs, graph)))
  var strongest: Compared? = none
  for at, node in nodes {
    invariant if strongest is some(best) {
      is_match_between(best.first, best.second, best.comparison, ours, theirs, graph)
    }

    invariant every done in nodes[..at] {
      beats_matches(strongest, done, graph.matches(done), others, graph)
    }

    listed = graph.matches(node)
    for step, each in listed {
      invariant if strongest is some(best) {
        is_match_between(best.first, best.second, best.comparison, ours, theirs, graph)
      }

      invariant every done in nodes[..at] {
        beats_matches(strongest, done, graph.matches(done), others, graph)
      }

      invariant beats_matches(strongest, node, listed[..step], others, graph)

      if not others.has(each.other) { continue }
      prove graph.has_match(node, each.other, each.comparison)
      found = Compared(graph.id(node), graph.id(each.other), each.comparison)
      if strongest is not some(best) or found.outranks(best) { strongest = found }
    }
  }

  prove every a: Text {
    every b: Text {
      every each: Comparison {
        if is_match_between(a, b, each, ours, theirs, graph) { beats(strongest, a, b, each) }
      }
    }
  } by {
    if graph.find(a) is some(first) and graph.find(b) is some(second) {
      prove graph.has_match(first, second, each) and graph.has_match(second, first, each)
      prove graph.matches(first).has(Match { other: second, comparison: each })
      prove graph.matches(second).has(Match { other: first, comparison: each })
    }
  }

  strongest
}

// Returns the first pair of one of our records and one of theirs that are plainly two books.
pub fn first_two_books(ours: [Text], theirs: [Text], graph: MatchGraph) -> RecordPair? {
  proved require theirs.strictly_sorted((a, b) => a < b)
  claim are_first_two_books(result, ours, theirs, graph)

  // No other records can be plainly two books, and a group may have thousands of others.
  nodes = nodes_where(profile => profile.has_isbn(), ours, graph)
  others = nodes_where(profile => profile.has_isbn(), theirs, graph)
  var first: RecordPair? = none
  for at, node in nodes {
    invariant if first is some(pair) {
      straddle(pair.first, pair.second, ours, theirs)
        and are_two_books(pair.first, pair.second, graph)
    }

    invariant every done in nodes[..at] {
      every other in others { allows_for(first, pair_at(done, other, graph), graph) }
    }

    // Their records are in order, so no later one makes a lower pair with this one.
    other = others.first_where(each => detect_two_books(node, each, graph)) else continue
    first = earlier(first, pair_of(node, other, graph))
  }

  first
}

// Returns the first pair of the records that are plainly two books or other volumes. The records
// have to be in order.
pub fn first_clash(ids: [Text], graph: MatchGraph) -> RecordPair? {
  proved require ids.strictly_sorted((a, b) => a < b)
  claim is_first(result, (a, b) => ids.has(a) and ids.has(b) and clash(a, b, graph))

  earlier(first_two_books(ids, ids, graph), first_other_volumes(ids, graph))
}

// Only two of the records have to be compared with the rest.
fn first_other_volumes(ids: [Text], graph: MatchGraph) -> RecordPair? {
  proved require ids.strictly_sorted((a, b) => a < b)
  claim is_first(result, (a, b) => ids.has(a) and ids.has(b) and are_other_volumes(a, b, graph))

  numbered = nodes_where(profile => profile.has_volume(), ids, graph)
  first = try numbered.first()
  if first_other_volumes_with(first, numbered, graph) is some(pair) { return pair }

  // No title is another volume than the first, or than any that has the first one's numbers.
  ours = profile_at(first, graph)
  second = try numbered.first_where(each => not profile_at(each, graph).has_volumes_of(ours))
  proof second_is_enough(first, second, ids, graph)
  first_other_volumes_with(second, numbered, graph)
}

// Returns the first pair of other volumes that the record makes with one of the others.
fn first_other_volumes_with(node: Node, others: [Node], graph: MatchGraph) -> RecordPair? {
  proved require node < graph.size() and regrouping.are_in_order(others, graph)
  claim are_first_other_volumes_with(result, node, others, graph)

  other =
    try others.first_where(each => compare(node, each, graph).comparison.title is :other_volume)
  pair_of(node, other, graph)
}

// Returns the first of two pairs, either of which may be missing.
pub fn earlier(take a: RecordPair?, take b: RecordPair?) -> RecordPair? {
  if a is some(ours) and b is some(theirs) and theirs < ours { b } else { a else b }
}

fn nodes_where(is_kept: pure fn(Profile) -> Bool, ids: [Text], graph: MatchGraph) -> List<Node> {
  claim are_kept(result, is_kept, ids, graph)
  claim if ids.strictly_sorted((a, b) => a < b) { regrouping.are_in_order(result, graph) }

  var kept = List<Node>()
  for at, id in ids {
    invariant are_kept(kept, is_kept, ids[..at], graph)
    invariant if ids.strictly_sorted((a, b) => a < b) { regrouping.are_in_order(kept, graph) }

    node = node_of(id, graph)
    if is_kept(profile_at(node, graph)) { kept.push(node) }
  }

  kept
}

fn detect_two_books(a: Node, b: Node, graph: MatchGraph) -> Bool {
  claim result == pair_at(a, b, graph).is_two_books(graph)

  (first, second) = in_order(a, b, graph)
  matching.detect_two_books(profile_at(first, graph), profile_at(second, graph))
}

fn pair_of(a: Node, b: Node, graph: MatchGraph) -> RecordPair {
  (first, second) = lower_first(graph.id(a), graph.id(b))
  RecordPair { first, second }
}

fn in_order(a: Node, b: Node, graph: MatchGraph) -> (Node, Node) {
  lower_id_first(graph.id(a), a, graph.id(b), b)
}

fn nodes_of(members: [Text], graph: MatchGraph) -> List<Node> {
  claim regrouping.are_ids_of(members, result, graph)
  claim every node in result { node < graph.size() and members.has(graph.id(node)) }
  claim every id in members { regrouping.is_among(id, result, graph) }

  members.map(member => node_of(member, graph))
}

pub fn node_of(member: Str, graph: MatchGraph) -> Node {
  graph.loaded_node(member) else panic("a group's members are loaded")
}

fn profile_at(member: Node, graph: MatchGraph) -> read Profile {
  graph.loaded_profile(member) else panic("a group's members are loaded")
}
