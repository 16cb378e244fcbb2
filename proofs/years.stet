// Why no link without a shared number mixes two years, even in one group's share of the links.

part of linking

// The edge would bring the two years together, and neither of its sides has both.
pub spec fn would_mix(links: [Edge], edge: Edge, x: i32, y: i32, profiles: [Profile?]) -> Bool {
  has_year(links, edge.first, x, profiles)
    and has_year(links, edge.second, y, profiles)
    and not has_year(links, edge.first, y, profiles)
    and not has_year(links, edge.second, x, profiles)
}

// No link leaves the records that are inside, and those that are kept are the links among them.
spec fn is_share(links: [Edge], is_inside: fn(Int) -> Bool, is_kept: fn(Edge) -> Bool) -> Bool {
  every link in links {
    is_kept(link) == is_inside(link.first) and is_kept(link) == is_inside(link.second)
  }
}

proof fn share_connects_the_same(
  links: [Edge],
  is_inside: fn(Int) -> Bool,
  is_kept: fn(Edge) -> Bool,
) {
  require is_share(links, is_inside, is_kept)
  claim every a: Int {
    every b: Int {
      if is_inside(a) and connects(links, a, b) {
        is_inside(b) and connects(links.filter(is_kept), a, b)
      }
    }
  }

  if not links.is_empty() {
    share_connects_the_same(links[..links.size - 1], is_inside, is_kept)
  }
}

proof fn taken_mix_no_years(
  links: [Edge],
  edges: [Edge],
  profiles: [Profile?],
  apart: [Pair],
  is_inside: fn(Int) -> Bool,
  is_kept: fn(Edge) -> Bool,
  at: Size,
  x: i32,
  y: i32,
) {
  spec kept = links.filter(is_kept)

  require are_taken_in_turn(links, edges, profiles, apart) and is_share(links, is_inside, is_kept)
  require at < kept.size and is_circumstantial(kept[at].basis) and (Int(x) - y).abs() > 1

  claim not would_mix(kept[..at], kept[at], x, y, profiles)

  spec (rest, last) = (links[..links.size - 1], links[links.size - 1])
  if at < rest.filter(is_kept).size {
    taken_mix_no_years(rest, edges, profiles, apart, is_inside, is_kept, at, x, y)
  } else {
    share_connects_the_same(rest, is_inside, is_kept)
    fewer_connect_less(rest, is_kept)
    prove not would_spread_years(rest, last, profiles)
    prove not would_mix(rest, last, x, y, profiles)
  }
}

pub proof fn chosen_mix_no_years(
  links: [Edge],
  edges: [Edge],
  profiles: [Profile?],
  apart: [Pair],
  root: Size,
  at: Size,
  x: i32,
  y: i32,
) {
  spec kept = links.filter(link => connects(links, root, link.first))

  require are_chosen(links, edges, profiles, apart)
  require at < kept.size and is_circumstantial(kept[at].basis) and (Int(x) - y).abs() > 1

  claim not would_mix(kept[..at], kept[at], x, y, profiles)

  connects_in_turn(links)
  links_connect_their_ends(links)
  taken_mix_no_years(
    links,
    edges,
    profiles,
    apart,
    record => connects(links, root, record),
    link => connects(links, root, link.first),
    at,
    x,
    y,
  )
}
