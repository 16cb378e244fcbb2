// Compares loaded records directly, and picks out the pairs that a librarian is told about.

import ./matches { MatchGraph, Node }
import ./matching { Comparison, Profile }

// Two records, with the lower id first. The first of several pairs is the lowest.
pub data RecordPair { first: Text, second: Text }

pub RecordPair is Ordered

// Two records, with the lower id first, and how they agree.
pub data Compared { first: Str, second: Str, comparison: Comparison }

pub fn Compared.new(a: Str, b: Str, comparison: Comparison) -> Compared {
  Compared { first: min(a, b), second: max(a, b), comparison }
}

// It has more points, or it's the first of equals.
pub fn Compared.outranks(self, other: Compared) -> Bool {
  (-@comparison.strength(), @first, @second)
    < (-other.comparison.strength(), other.first, other.second)
}

// The lower id goes first, as it does in a match.
pub fn compare(a: Node, b: Node, graph: MatchGraph) -> Compared {
  (first, second) = if graph.id(a) < graph.id(b) { (a, b) } else { (b, a) }
  comparison = matching.compare(profile_at(first, graph), profile_at(second, graph))
  Compared { first: graph.id(first), second: graph.id(second), comparison }
}

// Returns the strongest likely match between one of our records and one of theirs.
pub fn strongest_match(ours: [Node], theirs: [Node], graph: MatchGraph) -> Compared? {
  others = Set.of(theirs)
  var strongest: Compared? = none
  for node in ours {
    for each in graph.matches(node) {
      if not others.has(each.other) { continue }
      found = Compared(graph.id(node), graph.id(each.other), each.comparison)
      if strongest is not some(best) or found.outranks(best) { strongest = found }
    }
  }

  strongest
}

// Returns the first pair of one of our records and one of theirs that are plainly two books.
pub fn first_two_books(ours: [Node], theirs: [Node], graph: MatchGraph) -> RecordPair? {
  others = with_isbn(theirs, graph)
  var first: RecordPair? = none
  for node in with_isbn(ours, graph) {
    // Their records are in order, so no later one makes a lower pair with this one.
    other = others.first_where(each => are_two_books(node, each, graph)) else continue
    first = earlier(first, pair_of(node, other, graph))
  }

  first
}

// Returns the first pair of the records that are plainly two books, or whose titles give different
// volume numbers. The records have to be in order.
pub fn first_clash(nodes: [Node], graph: MatchGraph) -> RecordPair? {
  earlier(first_two_books(nodes, nodes, graph), first_two_volumes(nodes, graph))
}

// If any two volume numbers differ, the first differs from one of them.
fn first_two_volumes(nodes: [Node], graph: MatchGraph) -> RecordPair? {
  numbered = nodes.filter(node => profile_at(node, graph).has_volume())
  first = try numbered.first()
  other =
    try numbered.first_where(each => compare(first, each, graph).comparison.title is :other_volume)
  pair_of(first, other, graph)
}

// Returns the first of two pairs, either of which may be missing.
pub fn earlier(take a: RecordPair?, take b: RecordPair?) -> RecordPair? {
  if a is some(ours) and b is some(theirs) and theirs < ours { b } else { a else b }
}

// No other records can be plainly two books, and a group may have thousands of others.
fn with_isbn(nodes: [Node], graph: MatchGraph) -> List<Node> {
  nodes.filter(node => profile_at(node, graph).has_isbn())
}

fn are_two_books(a: Node, b: Node, graph: MatchGraph) -> Bool {
  (first, second) = if graph.id(a) < graph.id(b) { (a, b) } else { (b, a) }
  matching.tell_apart(profile_at(first, graph), profile_at(second, graph))
}

fn pair_of(a: Node, b: Node, graph: MatchGraph) -> RecordPair {
  RecordPair { first: min(graph.id(a), graph.id(b)), second: max(graph.id(a), graph.id(b)) }
}

pub fn node_of(member: Str, graph: MatchGraph) -> Node {
  graph.loaded_node(member) else panic("a group's members are loaded")
}

fn profile_at(member: Node, graph: MatchGraph) -> read Profile {
  graph.loaded_profile(member) else panic("a group's members are loaded")
}
