// Why records that rulings make the same are linked by rulings, and so never by matches alone.

part of linking

pub spec fn rulings_among(links: [Edge]) -> [Edge] {
  links.filter(link => link.basis is :ruled_same)
}

pub spec fn matches_among(links: [Edge]) -> [Edge] {
  links.filter(link => link.basis is :matched(_))
}

pub proof fn connects_in_turn(links: [Edge]) {
  claim every a: Int { connects(links, a, a) }
  claim every a: Int {
    every b: Int { connects(links, a, b) == connects(links, b, a) }
  }

  claim every a: Int {
    every b: Int {
      every c: Int {
        if connects(links, a, b) and connects(links, b, c) { connects(links, a, c) }
      }
    }
  }

  if not links.is_empty() { connects_in_turn(links[..links.size - 1]) }
}

pub proof fn links_connect_their_ends(links: [Edge]) {
  claim every link in links { connects(links, link.first, link.second) }

  if not links.is_empty() {
    links_connect_their_ends(links[..links.size - 1])
    connects_in_turn(links[..links.size - 1])
  }
}

// The records on side 1 are ones that rulings make the same.
pub spec fn is_one_book(side: fn(Int) -> Int, edges: [Edge], apart: [Pair]) -> Bool {
  (every edge in edges {
    if edge.basis is :ruled_same { side(edge.first) == side(edge.second) }
  }) and every pair in apart { side(pair.first) != 1 or side(pair.second) != 1 }
}

proof fn taken_are_edges(links: [Edge], edges: [Edge], profiles: [Profile?], apart: [Pair]) {
  require are_taken_in_turn(links, edges, profiles, apart)
  claim every link in links { edges.has(link) }

  if not links.is_empty() {
    taken_are_edges(links[..links.size - 1], edges, profiles, apart)
  }
}

proof fn ruling_can_join(
  links: [Edge],
  edge: Edge,
  edges: [Edge],
  profiles: [Profile?],
  apart: [Pair],
  side: fn(Int) -> Int,
) {
  require is_one_book(side, edges, apart) and side(edge.first) == 1
  require edges.has(edge) and edge.basis is :ruled_same
  require every link in links { edges.has(link) and link.basis is :ruled_same }
  claim connects(rulings_among(links), edge.first, edge.second)
    or can_join(links, edge, profiles, apart)

  prove every pair in apart {
    not (connects(links, edge.first, pair.first) and connects(links, edge.second, pair.second))
      and not (connects(links, edge.first, pair.second)
        and connects(links, edge.second, pair.first))
  } by {
    connected_agree(links, edge.first, pair.first, side)
  }
}

// No match is taken while a ruling is still waiting.
proof fn ruling_is_linked_or_open(
  links: [Edge],
  edge: Edge,
  edges: [Edge],
  profiles: [Profile?],
  apart: [Pair],
  side: fn(Int) -> Int,
) {
  require are_taken_in_turn(links, edges, profiles, apart)
  require is_one_book(side, edges, apart) and side(edge.first) == 1
  require edges.has(edge) and edge.basis is :ruled_same
  claim connects(rulings_among(links), edge.first, edge.second)
    or (is_open(links, edge, profiles, apart) and every link in links { link.basis is :ruled_same })

  taken_are_edges(links, edges, profiles, apart)
  if not links.is_empty() {
    ruling_is_linked_or_open(links[..links.size - 1], edge, edges, profiles, apart, side)
    connects_in_turn(rulings_among(links[..links.size - 1]))
  }

  if every link in links { link.basis is :ruled_same } {
    ruling_can_join(links, edge, edges, profiles, apart, side)
  }
}

pub proof fn ruling_is_linked(
  links: [Edge],
  edge: Edge,
  edges: [Edge],
  profiles: [Profile?],
  apart: [Pair],
  side: fn(Int) -> Int,
) {
  require are_chosen(links, edges, profiles, apart)
  require is_one_book(side, edges, apart) and side(edge.first) == 1
  require edges.has(edge) and edge.basis is :ruled_same
  claim connects(rulings_among(links), edge.first, edge.second)

  ruling_is_linked_or_open(links, edge, edges, profiles, apart, side)
}

// Each link joined two groups, so there aren't two ways from one record to another.
proof fn taken_give_one_way(
  links: [Edge],
  edges: [Edge],
  profiles: [Profile?],
  apart: [Pair],
  a: Int,
  b: Int,
) {
  require are_taken_in_turn(links, edges, profiles, apart)
  claim if connects(rulings_among(links), a, b) and connects(matches_among(links), a, b) { a == b }

  if links.last() is some(last) {
    spec rest = links[..links.size - 1]
    taken_give_one_way(rest, edges, profiles, apart, a, b)
    fewer_connect_less(rest, link => link.basis is :ruled_same)
    fewer_connect_less(rest, link => link.basis is :matched(_))
    connects_in_turn(rest)
    prove not connects(rest, last.first, last.second)
  }
}

proof fn filters_commute(links: [Edge], is_kept: fn(Edge) -> Bool) {
  claim matches_among(links.filter(is_kept)) == matches_among(links).filter(is_kept)

  if not links.is_empty() { filters_commute(links[..links.size - 1], is_kept) }
}

pub proof fn chosen_give_one_way(
  links: [Edge],
  edges: [Edge],
  profiles: [Profile?],
  apart: [Pair],
  a: Size,
  b: Size,
  is_kept: fn(Edge) -> Bool,
) {
  require are_chosen(links, edges, profiles, apart)
  require connects(rulings_among(links), a, b)
    and connects(matches_among(links.filter(is_kept)), a, b)
  claim a == b

  filters_commute(links, is_kept)

  fewer_connect_less(matches_among(links), is_kept)
  taken_give_one_way(links, edges, profiles, apart, a, b)
}
