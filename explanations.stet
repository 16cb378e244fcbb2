// Says why two records are together or apart.

import ./evidence
import ./groups { Group, Link }
import ./matches { MatchGraph }
import ./matching { Comparison }
import ./pairs { RecordPair }
import ./rulings { Ruling, Rulings }

// The points and the comparison are those of the two records themselves, even if they're no match.
pub data Explanation { points: Int, comparison: Comparison, reason: Reason }

// An explanation gives the earliest of these that applies.
pub type Reason =
  // The links of their group's evidence that lead from the first record to the second.
  | together(List<Link>)
  // The first ruling that parts their groups.
  | ruled_apart(Ruling)
  // No record of one group is a likely match for a record of the other.
  | no_match
  | two_books(TwoBooks)
  // The strongest match between the groups, which would have spread their years too far.
  | years(Link)

// The first pair from the two groups that are plainly two books, and the groups' strongest match.
pub data TwoBooks { books: RecordPair, strongest: Link }

// Explains two different records, each of which comes with its group.
pub fn explain(
  first: Str,
  ours: Group,
  second: Str,
  theirs: Group,
  graph: MatchGraph,
  rulings: Rulings,
) -> Explanation {
  comparison =
    pairs.compare(pairs.node_of(first, graph), pairs.node_of(second, graph), graph).comparison
  reason: Reason = if ours.id == theirs.id {
    :together(evidence.path(ours.evidence, first, second))
  } else {
    why_apart(ours.members, theirs.members, graph, rulings)
  }

  Explanation { points: comparison.strength(), comparison, reason }
}

fn why_apart(ours: [Text], theirs: [Text], graph: MatchGraph, rulings: Rulings) -> Reason {
  if rulings.first_parting(ours, theirs) is some(ruling) { return :ruled_apart(ruling) }

  our_nodes = ours.map(id => pairs.node_of(id, graph))
  their_nodes = theirs.map(id => pairs.node_of(id, graph))
  best = pairs.strongest_match(our_nodes, their_nodes, graph) else return :no_match
  strongest = Link {
    first: best.first,
    second: best.second,
    basis: :matched(best.comparison),
    strength: best.comparison.strength(),
  }

  // Linking has only one other reason to pass over a match.
  books = pairs.first_two_books(our_nodes, their_nodes, graph) else return :years(strongest)
  :two_books(TwoBooks { books, strongest })
}
