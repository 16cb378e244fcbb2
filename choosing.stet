// Which edges become links, as README.md says it. The claims of `link` use these.

part of linking

// Each link is the first edge that was open after the link before it, and none is open at the end.
pub spec fn are_chosen(links: [Edge], edges: [Edge], years: [i32?], apart: [Pair]) -> Bool {
  opaque
  are_taken_in_turn(links, edges, years, apart)
    and every edge in edges { not is_open(links, edge, years, apart) }
}

spec fn are_taken_in_turn(links: [Edge], edges: [Edge], years: [i32?], apart: [Pair]) -> Bool {
  last = links.last() else return true
  rest = links[..links.size - 1]
  are_taken_in_turn(rest, edges, years, apart)
    and edges.has(last)
    and is_open(rest, last, years, apart)
    and every edge in edges {
      if comes_before(edge, last) { not is_open(rest, edge, years, apart) }
    }
}

// The edge's turn is still to come, and it could join two groups.
spec fn is_open(links: [Edge], edge: Edge, years: [i32?], apart: [Pair]) -> Bool {
  (links.last() is not some(last) or comes_before(last, edge))
    and can_join(links, edge, years, apart)
}

pub spec fn comes_before(a: Edge, b: Edge) -> Bool {
  if a.basis.strength() != b.basis.strength() { return a.basis.strength() > b.basis.strength() }
  if a.first != b.first { a.first < b.first } else { a.second < b.second }
}

spec fn can_join(links: [Edge], edge: Edge, years: [i32?], apart: [Pair]) -> Bool {
  opaque
  not connects(links, edge.first, edge.second)
    and not would_join_opponents(links, edge, apart)
    and (edge.basis is not :matched(comparison)
      or comparison.numbers is :shared
      or not would_spread_years(links, edge, years))
}

spec fn would_join_opponents(links: [Edge], edge: Edge, apart: [Pair]) -> Bool {
  any pair in apart {
    (connects(links, edge.first, pair.first) and connects(links, edge.second, pair.second))
      or (connects(links, edge.first, pair.second) and connects(links, edge.second, pair.first))
  }
}

// It would join two records that are more than a year apart, and further apart than any two that
// are already together on either side.
spec fn would_spread_years(links: [Edge], edge: Edge, years: [i32?]) -> Bool {
  opaque
  any a in 0..years.size {
    any b in 0..years.size {
      connects(links, edge.first, a)
        and connects(links, edge.second, b)
        and years_between(a, b, years) > 1
        and spans_less_than(years_between(a, b, years), links, edge.first, years)
        and spans_less_than(years_between(a, b, years), links, edge.second, years)
    }
  }
}

spec fn spans_less_than(limit: Int, links: [Edge], record: Int, years: [i32?]) -> Bool {
  every a in 0..years.size {
    every b in 0..years.size {
      if connects(links, record, a) and connects(links, record, b) {
        years_between(a, b, years) < limit
      }
    }
  }
}

// This is 0 if either record has no year.
spec fn years_between(a: Int, b: Int, years: [i32?]) -> Int {
  (some(some(x)), some(some(y))) = (years.get(a), years.get(b)) else return 0
  max(Int(x) - y, Int(y) - x)
}
