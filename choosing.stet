// Which edges become links, as README.md says it. The claims of `link` use these.

part of linking

// Each link is the first edge that was open after the link before it, and none is open at the end.
pub spec fn are_chosen(links: [Edge], edges: [Edge], profiles: [Profile?], apart: [Pair]) -> Bool {
  opaque
  are_taken_in_turn(links, edges, profiles, apart)
    and every edge in edges { not is_open(links, edge, profiles, apart) }
}

spec fn are_taken_in_turn(
  links: [Edge],
  edges: [Edge],
  profiles: [Profile?],
  apart: [Pair],
) -> Bool {
  last = links.last() else return true
  rest = links[..links.size - 1]
  are_taken_in_turn(rest, edges, profiles, apart)
    and edges.has(last)
    and is_open(rest, last, profiles, apart)
    and every edge in edges {
      if comes_before(edge, last) { not is_open(rest, edge, profiles, apart) }
    }
}

// The edge's turn is still to come, and it could join two groups.
spec fn is_open(links: [Edge], edge: Edge, profiles: [Profile?], apart: [Pair]) -> Bool {
  (links.last() is not some(last) or comes_before(last, edge))
    and can_join(links, edge, profiles, apart)
}

pub spec fn comes_before(a: Edge, b: Edge) -> Bool {
  if a.basis.strength() != b.basis.strength() { return a.basis.strength() > b.basis.strength() }
  if a.first != b.first { a.first < b.first } else { a.second < b.second }
}

spec fn can_join(links: [Edge], edge: Edge, profiles: [Profile?], apart: [Pair]) -> Bool {
  opaque
  not connects(links, edge.first, edge.second)
    and not would_join_opponents(links, edge, apart)
    and (edge.basis is not :matched(comparison)
      or comparison.numbers is :shared
      or not (would_spread_years(links, edge, profiles)
        or would_join_two_books(links, edge, profiles)))
}

spec fn would_join_opponents(links: [Edge], edge: Edge, apart: [Pair]) -> Bool {
  any pair in apart {
    (connects(links, edge.first, pair.first) and connects(links, edge.second, pair.second))
      or (connects(links, edge.first, pair.second) and connects(links, edge.second, pair.first))
  }
}

// A record on one side and a record on the other are plainly two books.
pub spec fn would_join_two_books(links: [Edge], edge: Edge, profiles: [Profile?]) -> Bool {
  opaque
  any a in 0..profiles.size {
    any b in 0..profiles.size {
      connects(links, edge.first, a)
        and connects(links, edge.second, b)
        and two_books.are_two_books(a, b, profiles)
    }
  }
}

// Each side has a year that the other lacks, and together their years span more than one year.
spec fn would_spread_years(links: [Edge], edge: Edge, profiles: [Profile?]) -> Bool {
  opaque
  has_own_year(links, edge.first, edge.second, profiles)
    and has_own_year(links, edge.second, edge.first, profiles)
    and any early: i32 {
      any late: i32 {
        Int(late) - early > 1
          and either_has_year(links, edge, early, profiles)
          and either_has_year(links, edge, late, profiles)
      }
    }
}

spec fn has_own_year(links: [Edge], record: Int, other: Int, profiles: [Profile?]) -> Bool {
  any year: i32 {
    has_year(links, record, year, profiles) and not has_year(links, other, year, profiles)
  }
}

spec fn either_has_year(links: [Edge], edge: Edge, year: i32, profiles: [Profile?]) -> Bool {
  has_year(links, edge.first, year, profiles) or has_year(links, edge.second, year, profiles)
}

// The record's group has a record of this year.
pub spec fn has_year(links: [Edge], record: Int, year: i32, profiles: [Profile?]) -> Bool {
  any member in 0..profiles.size {
    connects(links, record, member) and profiles[member]?.year == year
  }
}
