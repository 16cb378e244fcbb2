// Which edges become links, as README.md says it. The claims of `link` use these.

part of linking

// Each link is the first edge that was open after the link before it, and none is open at the end.
pub spec fn are_chosen(links: [Edge], edges: [Edge], profiles: [Profile?], apart: [Pair]) -> Bool {
  opaque
  are_taken_in_turn(links, edges, profiles, apart)
    and every edge in edges { not is_open(links, edge, profiles, apart) }
}

spec fn are_taken_in_turn(
  links: [Edge],
  edges: [Edge],
  profiles: [Profile?],
  apart: [Pair],
) -> Bool {
  last = links.last() else return true
  rest = links[..links.size - 1]
  are_taken_in_turn(rest, edges, profiles, apart)
    and edges.has(last)
    and is_open(rest, last, profiles, apart)
    and every edge in edges {
      if comes_before(edge, last) { not is_open(rest, edge, profiles, apart) }
    }
}

// The edge's turn is still to come, and it could join two groups.
spec fn is_open(links: [Edge], edge: Edge, profiles: [Profile?], apart: [Pair]) -> Bool {
  (links.last() is not some(last) or comes_before(last, edge))
    and can_join(links, edge, profiles, apart)
}

pub spec fn comes_before(a: Edge, b: Edge) -> Bool {
  if a.basis.strength() != b.basis.strength() { return a.basis.strength() > b.basis.strength() }
  if a.first != b.first { a.first < b.first } else { a.second < b.second }
}

spec fn can_join(links: [Edge], edge: Edge, profiles: [Profile?], apart: [Pair]) -> Bool {
  opaque
  not connects(links, edge.first, edge.second)
    and not would_join_opponents(links, edge, apart)
    and (edge.basis is not :matched(comparison)
      or comparison.numbers is :shared
      or not (would_spread_years(links, edge, profiles) or would_join_books(links, edge, profiles)))
}

spec fn would_join_opponents(links: [Edge], edge: Edge, apart: [Pair]) -> Bool {
  any pair in apart {
    (connects(links, edge.first, pair.first) and connects(links, edge.second, pair.second))
      or (connects(links, edge.first, pair.second) and connects(links, edge.second, pair.first))
  }
}

// A record on one side and a record on the other are plainly two books.
pub spec fn would_join_books(links: [Edge], edge: Edge, profiles: [Profile?]) -> Bool {
  opaque
  any a in 0..profiles.size {
    any b in 0..profiles.size {
      connects(links, edge.first, a)
        and connects(links, edge.second, b)
        and volumes.are_two_books(a, b, profiles)
    }
  }
}

// It would join two records that are more than a year apart, and further apart than any two that
// are already together on either side.
spec fn would_spread_years(links: [Edge], edge: Edge, profiles: [Profile?]) -> Bool {
  opaque
  any a in 0..profiles.size {
    any b in 0..profiles.size {
      connects(links, edge.first, a)
        and connects(links, edge.second, b)
        and years_between(a, b, profiles) > 1
        and spans_less_than(years_between(a, b, profiles), links, edge.first, profiles)
        and spans_less_than(years_between(a, b, profiles), links, edge.second, profiles)
    }
  }
}

spec fn spans_less_than(limit: Int, links: [Edge], record: Int, profiles: [Profile?]) -> Bool {
  every a in 0..profiles.size {
    every b in 0..profiles.size {
      if connects(links, record, a) and connects(links, record, b) {
        years_between(a, b, profiles) < limit
      }
    }
  }
}

// This is 0 if either record has no year.
spec fn years_between(a: Int, b: Int, profiles: [Profile?]) -> Int {
  (some(some(first)), some(some(second))) = (profiles.get(a), profiles.get(b)) else return 0
  (some(x), some(y)) = (first.year, second.year) else return 0
  max(Int(x) - y, Int(y) - x)
}
