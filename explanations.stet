// Says why two records are together or apart.

part proofs/explanations

import ./evidence
import ./groups { Group, Link }
import ./matches { MatchGraph }
import ./matching { Comparison }
import ./pairs { RecordPair }
import ./regrouping
import ./rulings { Ruling, Rulings, same_rulings_imply_the_same }

// The points and the comparison are those of the two records themselves, even if they're no match.
pub data Explanation { points: Int, comparison: Comparison, reason: Reason }

// An explanation gives the earliest of these that applies.
pub type Reason =
  // The links of their group's evidence that lead from the first record to the second.
  | together(List<Link>)
  // The first ruling that parts their groups.
  | ruled_apart(Ruling)
  // No record of one group is a likely match for a record of the other.
  | no_match
  | two_books(TwoBooks)
  // The strongest match between the groups, which would have spread their years too far.
  | years(Link)

// The first pair from the two groups that are plainly two books, and the groups' strongest match.
pub data TwoBooks { books: RecordPair, strongest: Link }

// It's what README.md says of two records in these groups.
pub spec fn Explanation.fits(
  self,
  first: Str,
  ours: Group,
  second: Str,
  theirs: Group,
  graph: MatchGraph,
  rulings: Rulings,
) -> Bool {
  pair = pairs.ordered(first, second)
  pairs.agree_as(pair.first, pair.second, @comparison, graph)
    and @points == @comparison.strength()
    and if ours.id == theirs.id {
      @reason is :together(links)
        and evidence.is_path(links, ours.evidence, first, second)
        and evidence.lead(links, first, second)
        and every link in links { ours.evidence.has(link) }
    } else {
      @reason.keeps_apart(ours.members, theirs.members, graph, rulings)
    }
}

pub spec fn Reason.keeps_apart(
  self,
  ours: [Text],
  theirs: [Text],
  graph: MatchGraph,
  rulings: Rulings,
) -> Bool {
  is_unruled = rulings.is_first_parting(none, ours, theirs)
  match self {
    :together(_) => false
    :ruled_apart(ruling) => rulings.is_first_parting(ruling, ours, theirs)
    :no_match => is_unruled and pairs.have_no_match(ours, theirs, graph)
    :two_books(found) => is_unruled
      and is_strongest(found.strongest, ours, theirs, graph)
      and pairs.are_first_two_books(found.books, ours, theirs, graph)
    :years(strongest) => is_unruled
      and is_strongest(strongest, ours, theirs, graph)
      and pairs.are_first_two_books(none, ours, theirs, graph)
  }
}

pub spec fn is_strongest(link: Link, ours: [Text], theirs: [Text], graph: MatchGraph) -> Bool {
  link.basis is :matched(comparison)
    and link.strength == comparison.strength()
    and pairs.is_best(
      link.first,
      link.second,
      comparison,
      (a, b, each) => pairs.is_match_between(a, b, each, ours, theirs, graph),
    )
}

// Explains two different records, each of which comes with its group.
pub fn explain(
  first: Str,
  ours: Group,
  second: Str,
  theirs: Group,
  graph: MatchGraph,
  rulings: Rulings,
) -> Explanation {
  proved require first != second and theirs.members.strictly_sorted((a, b) => a < b)
  claim result.fits(first, ours, second, theirs, graph, rulings)

  comparison =
    pairs.compare(pairs.node_of(first, graph), pairs.node_of(second, graph), graph).comparison
  reason: Reason = if ours.id == theirs.id {
    :together(evidence.path(ours.evidence, first, second))
  } else {
    why_apart(ours.members, theirs.members, graph, rulings)
  }

  Explanation { points: comparison.strength(), comparison, reason }
}

fn why_apart(ours: [Text], theirs: [Text], graph: MatchGraph, rulings: Rulings) -> Reason {
  proved require theirs.strictly_sorted((a, b) => a < b)
  claim result.keeps_apart(ours, theirs, graph, rulings)

  if rulings.first_parting(ours, theirs) is some(ruling) { return :ruled_apart(ruling) }

  best = pairs.strongest_match(ours, theirs, graph) else return :no_match
  strongest = Link {
    first: best.first,
    second: best.second,
    basis: :matched(best.comparison),
    strength: best.comparison.strength(),
  }

  // Linking has only one other reason to pass over a match.
  books = pairs.first_two_books(ours, theirs, graph) else return :years(strongest)
  :two_books(TwoBooks { books, strongest })
}
