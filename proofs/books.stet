// Why no link without a shared number joins two books, even in one group's share of the links.

part of linking

pub spec fn keep_books_apart(links: [Edge], profiles: [Profile?]) -> Bool {
  last = links.last() else return true
  rest = links[..links.size - 1]
  keep_books_apart(rest, profiles)
    and not (is_circumstantial(last.basis) and would_join_two_books(rest, last, profiles))
}

proof fn connects_both_ways(links: [Edge]) {
  claim every a: Int {
    every b: Int { connects(links, a, b) == connects(links, b, a) }
  }

  if not links.is_empty() { connects_both_ways(links[..links.size - 1]) }
}

proof fn fewer_connect_less(links: [Edge], is_kept: fn(Edge) -> Bool) {
  claim every a: Int {
    every b: Int {
      if connects(links.filter(is_kept), a, b) { connects(links, a, b) }
    }
  }

  if not links.is_empty() { fewer_connect_less(links[..links.size - 1], is_kept) }
}

proof fn taken_keep_books_apart(
  links: [Edge],
  edges: [Edge],
  profiles: [Profile?],
  apart: [Pair],
  is_kept: fn(Edge) -> Bool,
) {
  require are_taken_in_turn(links, edges, profiles, apart)
  claim keep_books_apart(links.filter(is_kept), profiles)

  if not links.is_empty() {
    taken_keep_books_apart(links[..links.size - 1], edges, profiles, apart, is_kept)
    fewer_connect_less(links[..links.size - 1], is_kept)
  }
}

pub proof fn chosen_keep_books_apart(
  links: [Edge],
  edges: [Edge],
  profiles: [Profile?],
  apart: [Pair],
  is_kept: fn(Edge) -> Bool,
) {
  require are_chosen(links, edges, profiles, apart)
  claim keep_books_apart(links.filter(is_kept), profiles)

  taken_keep_books_apart(links, edges, profiles, apart, is_kept)
}

pub proof fn link_leaves_books_apart(
  links: [Edge],
  at: Size,
  a: Size,
  b: Size,
  profiles: [Profile?],
) {
  require keep_books_apart(links, profiles) and two_books.are_two_books(a, b, profiles)
  require at < links.size and is_circumstantial(links[at].basis)
  claim connects(links[..at + 1], a, b) == connects(links[..at], a, b)

  if at + 1 < links.size {
    link_leaves_books_apart(links[..links.size - 1], at, a, b, profiles)
  } else {
    connects_both_ways(links[..at])
  }
}
