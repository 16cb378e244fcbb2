// Compares loaded records directly, and picks out the pairs that a librarian is told about.

part picking, proofs/pairs

import ./matches { Match, MatchGraph, Node }
import ./matching { Comparison, Profile }
import ./regrouping

// Two records, with the lower id first. The first of several pairs is the lowest.
pub data RecordPair { first: Text, second: Text }

pub RecordPair is Ordered

// Two records, with the lower id first, and how they agree.
pub data Compared { first: Str, second: Str, comparison: Comparison }

pub fn Compared.new(a: Str, b: Str, comparison: Comparison) -> Compared {
  Compared { first: min(a, b), second: max(a, b), comparison }
}

// It has more points, or it's the first of equals.
pub fn Compared.outranks(self, other: Compared) -> Bool {
  (-@comparison.strength(), @first, @second)
    < (-other.comparison.strength(), other.first, other.second)
}

// The lower id goes first, as it does in a match.
pub fn compare(a: Node, b: Node, graph: MatchGraph) -> Compared {
  claim result.first == min(graph.id(a), graph.id(b))
    and result.second == max(graph.id(a), graph.id(b))
  claim (result.comparison.title is :other_volume)
    == are_other_volumes(result.first, result.second, graph)
  claim if a != b {
    agree_as(result.first, result.second, result.comparison, graph)
  }

  (first, second) = if graph.id(a) < graph.id(b) { (a, b) } else { (b, a) }
  comparison = matching.compare(profile_at(first, graph), profile_at(second, graph))
  Compared { first: graph.id(first), second: graph.id(second), comparison }
}

// Returns the strongest likely match between one of our records and one of theirs.
pub fn strongest_match(ours: [Text], theirs: [Text], graph: MatchGraph) -> Compared? {
  claim match result {
    some(best) => is_best(
      best.first,
      best.second,
      best.comparison,
      (a, b, each) => is_match_between(a, b, each, ours, theirs, graph),
    )
    none => have_no_match(ours, theirs, graph)
  }

  (nodes, others) = (nodes_of(ours, graph), Set.of(nodes_of(theirs, graph)))
  var strongest: Compared? = none
  for at, node in nodes {
    invariant if strongest is some(best) {
      is_match_between(best.first, best.second, best.comparison, ours, theirs, graph)
    }

    invariant every done in nodes[..at] {
      beats_matches(strongest, done, graph.matches(done), others, graph)
    }

    listed = graph.matches(node)
    for step, each in listed {
      invariant if strongest is some(best) {
        is_match_between(best.first, best.second, best.comparison, ours, theirs, graph)
      }

      invariant every done in nodes[..at] {
        beats_matches(strongest, done, graph.matches(done), others, graph)
      }

      invariant beats_matches(strongest, node, listed[..step], others, graph)

      if not others.has(each.other) { continue }
      prove graph.has_match(node, each.other, each.comparison)
      found = Compared(graph.id(node), graph.id(each.other), each.comparison)
      if strongest is not some(best) or found.outranks(best) { strongest = found }
    }
  }

  prove every a: Text {
    every b: Text {
      every each: Comparison {
        if is_match_between(a, b, each, ours, theirs, graph) { beats(strongest, a, b, each) }
      }
    }
  } by {
    if graph.find(a) is some(first) and graph.find(b) is some(second) {
      prove graph.has_match(first, second, each) and graph.has_match(second, first, each)
      prove graph.matches(first).has(Match { other: second, comparison: each })
      prove graph.matches(second).has(Match { other: first, comparison: each })
    }
  }

  strongest
}

// Returns the first pair of one of our records and one of theirs that are plainly two books.
pub fn first_two_books(ours: [Text], theirs: [Text], graph: MatchGraph) -> RecordPair? {
  proved require theirs.strictly_sorted((a, b) => a < b)
  claim are_first_two_books(result, ours, theirs, graph)

  // No other records can be plainly two books, and a group may have thousands of others.
  nodes = nodes_where(profile => profile.has_isbn(), ours, graph)
  others = nodes_where(profile => profile.has_isbn(), theirs, graph)
  var first: RecordPair? = none
  for at, node in nodes {
    invariant if first is some(pair) {
      straddle(pair.first, pair.second, ours, theirs)
        and are_two_books(pair.first, pair.second, graph)
    }

    invariant every done in nodes[..at] {
      every other in others {
        if are_two_books(
          min(graph.id(done), graph.id(other)),
          max(graph.id(done), graph.id(other)),
          graph,
        ) {
          first is some(pair)
            and (pair.first, pair.second)
              <= (min(graph.id(done), graph.id(other)), max(graph.id(done), graph.id(other)))
        }
      }
    }

    // Their records are in order, so no later one makes a lower pair with this one.
    other = others.first_where(each => detect_two_books(node, each, graph)) else continue
    first = earlier(first, pair_of(node, other, graph))
  }

  first
}

// Returns the first pair of the records that are plainly two books or other volumes. The records
// have to be in order.
pub fn first_clash(ids: [Text], graph: MatchGraph) -> RecordPair? {
  proved require ids.strictly_sorted((a, b) => a < b)
  claim is_first(result, (a, b) => ids.has(a) and ids.has(b) and clash(a, b, graph))

  earlier(first_two_books(ids, ids, graph), first_other_volumes(ids, graph))
}

// Only two of the records have to be compared with the rest.
fn first_other_volumes(ids: [Text], graph: MatchGraph) -> RecordPair? {
  proved require ids.strictly_sorted((a, b) => a < b)
  claim is_first(result, (a, b) => ids.has(a) and ids.has(b) and are_other_volumes(a, b, graph))

  numbered = nodes_where(profile => profile.has_volume(), ids, graph)
  first = try numbered.first()
  prove every id in ids {
    if graph.profile_of(id) is some(profile) and profile.has_volume() { graph.id(first) <= id }
  }

  if first_other_volume_than(first, numbered, graph) is some(other) {
    prove are_other_volumes(graph.id(first), graph.id(other), graph)
    prove every id in ids {
      if are_other_volumes(graph.id(first), id, graph) { graph.id(other) <= id }
    }

    return pair_of(first, other, graph)
  }

  // No title is another volume than the first, or than a title that has the first one's numbers in
  // both readings. If any two of the rest are other volumes, so are the earliest of the rest and
  // one of the two.
  ours = profile_at(first, graph)
  prove every id in ids {
    if graph.profile_of(id) is some(profile) { not matching.are_other_volumes(ours, profile) }
  }

  second = try numbered.first_where(each => not profile_at(each, graph).has_volumes_of(ours))
  spec theirs = profile_at(second, graph)
  prove not matching.are_other_volumes(ours, theirs)
  prove every id in ids {
    if graph.profile_of(id) is some(profile)
        and profile.has_volume()
        and not profile.has_volumes_of(ours) {
      graph.id(second) <= id
    }
  }

  prove every a in ids {
    every b in ids {
      if are_other_volumes(a, b, graph) {
        graph.id(second) <= a
          and (are_other_volumes(graph.id(second), a, graph)
            or are_other_volumes(graph.id(second), b, graph))
      }
    }
  }

  other = try first_other_volume_than(second, numbered, graph)
  prove are_other_volumes(graph.id(second), graph.id(other), graph)
  prove every id in ids {
    if are_other_volumes(graph.id(second), id, graph) { graph.id(other) <= id }
  }

  pair_of(second, other, graph)
}

fn first_other_volume_than(node: Node, others: [Node], graph: MatchGraph) -> Node? {
  proved require node < graph.size() and regrouping.are_in_order(others, graph)
  claim if result is some(other) {
    others.has(other)
      and are_other_volumes(
        min(graph.id(node), graph.id(other)),
        max(graph.id(node), graph.id(other)),
        graph,
      )
  }

  claim every id: Text {
    if regrouping.is_among(id, others, graph)
        and are_other_volumes(min(graph.id(node), id), max(graph.id(node), id), graph) {
      result is some(other) and graph.id(other) <= id
    }
  }

  others.first_where(each => compare(node, each, graph).comparison.title is :other_volume)
}

// Returns the first of two pairs, either of which may be missing.
pub fn earlier(take a: RecordPair?, take b: RecordPair?) -> RecordPair? {
  if a is some(ours) and b is some(theirs) and theirs < ours { b } else { a else b }
}

fn nodes_where(is_kept: pure fn(Profile) -> Bool, ids: [Text], graph: MatchGraph) -> List<Node> {
  claim are_kept(result, is_kept, ids, graph)
  claim if ids.strictly_sorted((a, b) => a < b) { regrouping.are_in_order(result, graph) }

  var kept = List<Node>()
  for at, id in ids {
    invariant are_kept(kept, is_kept, ids[..at], graph)
    invariant if ids.strictly_sorted((a, b) => a < b) { regrouping.are_in_order(kept, graph) }

    node = node_of(id, graph)
    if is_kept(profile_at(node, graph)) { kept.push(node) }
  }

  kept
}

fn detect_two_books(a: Node, b: Node, graph: MatchGraph) -> Bool {
  claim result == are_two_books(min(graph.id(a), graph.id(b)), max(graph.id(a), graph.id(b)), graph)

  (first, second) = if graph.id(a) < graph.id(b) { (a, b) } else { (b, a) }
  matching.detect_two_books(profile_at(first, graph), profile_at(second, graph))
}

fn pair_of(a: Node, b: Node, graph: MatchGraph) -> RecordPair {
  RecordPair { first: min(graph.id(a), graph.id(b)), second: max(graph.id(a), graph.id(b)) }
}

fn nodes_of(members: [Text], graph: MatchGraph) -> List<Node> {
  claim regrouping.are_ids_of(members, result, graph)
  claim every node in result { node < graph.size() and members.has(graph.id(node)) }
  claim every id in members { regrouping.is_among(id, result, graph) }

  members.map(member => node_of(member, graph))
}

pub fn node_of(member: Str, graph: MatchGraph) -> Node {
  graph.loaded_node(member) else panic("a group's members are loaded")
}

fn profile_at(member: Node, graph: MatchGraph) -> read Profile {
  graph.loaded_profile(member) else panic("a group's members are loaded")
}
