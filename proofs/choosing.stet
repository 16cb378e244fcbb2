// Why `link` chooses the links that it should, and why no others would do.

part of linking

spec fn are_in_turn(edges: [Edge]) -> Bool {
  every later in 0..edges.size {
    every at in 0..later { not comes_before(edges[later], edges[at]) }
  }
}

spec fn are_opponents(a: Int, b: Int, apart: [Pair]) -> Bool {
  any pair in apart {
    (pair.first == a and pair.second == b) or (pair.first == b and pair.second == a)
  }
}

spec fn avoids_only_opponents(avoided: [List<Size>], labels: [Size], apart: [Pair]) -> Bool {
  avoided.size == labels.size and every label, others in avoided {
    every other in others {
      any member in 0..labels.size {
        labels[member] == label and are_opponents(member, other, apart)
      }
    }
  }
}

spec fn is_merged(before: [Size], after: [Size], kept: Size, absorbed: Size) -> Bool {
  kept != absorbed
    and before.has(kept)
    and before.has(absorbed)
    and after.size == before.size
    and every record, label in before {
      after[record] == if label == absorbed { kept } else { label }
    }
}

proof fn merge_joins_years(
  before: Years,
  after: Years,
  old_labels: [Size],
  labels: [Size],
  kept: Size,
  absorbed: Size,
  profiles: [Profile?],
) {
  require before.fit(old_labels, profiles) and is_merged(old_labels, labels, kept, absorbed)
  require after.merges(before, kept, absorbed)
  claim after.fit(labels, profiles)
}

proof fn merge_joins_opponents(
  old_avoided: [List<Size>],
  avoided: [List<Size>],
  old_labels: [Size],
  labels: [Size],
  kept: Size,
  absorbed: Size,
  apart: [Pair],
) {
  require avoids_only_opponents(old_avoided, old_labels, apart)
    and is_merged(old_labels, labels, kept, absorbed)
  require kept < avoided.size and absorbed < avoided.size and avoided.size == old_avoided.size
  require every label, others in avoided {
    every other in others {
      label != absorbed
        and (old_avoided[label].has(other) or (label == kept and old_avoided[absorbed].has(other)))
    }
  }

  claim avoids_only_opponents(avoided, labels, apart)
}

proof fn years_show_spread(
  links: [Edge],
  edge: Edge,
  labels: [Size],
  dates: Years,
  profiles: [Profile?],
) {
  require are_labels_of(links, labels) and dates.fit(labels, profiles)
  require edge.first < labels.size and edge.second < labels.size

  spec (a, b) = (dates.by_group[labels[edge.first]], dates.by_group[labels[edge.second]])
  claim would_spread_years(links, edge, profiles) == are_spread(a, b)
  claim would_spread_years(links, edge, profiles) == are_spread(b, a)

  prove every year: i32 { a.has(year) == has_year(links, edge.first, year, profiles) }
  prove every year: i32 { b.has(year) == has_year(links, edge.second, year, profiles) }
}

proof fn merge_joins_books(
  before: Books,
  after: Books,
  old_labels: [Size],
  labels: [Size],
  kept: Size,
  absorbed: Size,
) {
  require before.fit(old_labels) and is_merged(old_labels, labels, kept, absorbed)
  require identical(after.profiles, before.profiles)
    and after.with_isbn.size == before.with_isbn.size
  require every label, listed in before.with_isbn {
    after.with_isbn[label]
      == if label == kept { listed + before.with_isbn[absorbed] } else { listed }
  }

  claim after.fit(labels)
}

proof fn labels_show_two_books(
  links: [Edge],
  edge: Edge,
  labels: [Size],
  books: Books,
  profiles: [Profile?],
) {
  require are_labels_of(links, labels) and edge.first < labels.size and edge.second < labels.size
  require identical(books.profiles, profiles) and books.fit(labels)
  claim would_join_two_books(links, edge, profiles)
    == two_books.have_two_books(labels[edge.first], labels[edge.second], books.with_isbn, profiles)
}

// What the loop keeps for each label is enough to tell whether an edge can join its groups.
proof fn joins_by_labels(
  links: [Edge],
  edge: Edge,
  labels: [Size],
  avoided: [List<Size>],
  dates: Years,
  books: Books,
  profiles: [Profile?],
  apart: [Pair],
) {
  require are_labels_of(links, labels) and edge.first < labels.size and edge.second < labels.size
  require every pair in apart { is_kept_apart(labels, avoided, pair) }
  require avoids_only_opponents(avoided, labels, apart) and dates.fit(labels, profiles)
  require identical(books.profiles, profiles) and books.fit(labels)

  spec (a, b) = (labels[edge.first], labels[edge.second])
  spec has_two_books = two_books.have_two_books(a, b, books.with_isbn, profiles)
  spec spread = are_spread(dates.by_group[a], dates.by_group[b])
  claim spread == are_spread(dates.by_group[b], dates.by_group[a])
  claim has_two_books == two_books.have_two_books(b, a, books.with_isbn, profiles)
  claim can_join(links, edge, profiles, apart)
    == (a != b
      and not are_apart(a, b, labels, apart)
      and not (is_circumstantial(edge.basis) and (spread or has_two_books)))

  years_show_spread(links, edge, labels, dates, profiles)
  labels_show_two_books(links, edge, labels, books, profiles)
}

spec fn are_apart(a: Size, b: Size, labels: [Size], apart: [Pair]) -> Bool {
  any pair in apart {
    (labels.get(pair.first) == a and labels.get(pair.second) == b)
      or (labels.get(pair.first) == b and labels.get(pair.second) == a)
  }
}

proof fn next_is_taken(
  links: [Edge],
  edges: [Edge],
  at: Size,
  labels: [Size],
  profiles: [Profile?],
  apart: [Pair],
) {
  require at < edges.size
    and are_in_turn(edges)
    and are_taken_in_turn(links, edges, profiles, apart)
  require every done in edges[..at] { not is_open(links, done, profiles, apart) }
  require can_join(links, edges[at], profiles, apart)
  require labels.get(edges[at].first) != labels.get(edges[at].second)
  require every used in links {
    edges[..at].has(used) and labels.get(used.first) == labels.get(used.second)
  }

  claim are_taken_in_turn(links + [edges[at]], edges, profiles, apart)
  claim every done in edges[..at + 1] { not is_open(links + [edges[at]], done, profiles, apart) }
}

// The order of the edges and of the pairs makes no difference, and nor do repeats.
pub proof fn only_members_count(
  links: [Edge],
  edges: [Edge],
  other_edges: [Edge],
  profiles: [Profile?],
  apart: [Pair],
  other_apart: [Pair],
) {
  require are_chosen(links, edges, profiles, apart)
  require every edge: Edge { edges.has(edge) == other_edges.has(edge) }
  require every pair: Pair { apart.has(pair) == other_apart.has(pair) }
  claim are_chosen(links, other_edges, profiles, other_apart)

  turns_ignore_order(links, edges, other_edges, profiles, apart, other_apart)
}

proof fn turns_ignore_order(
  links: [Edge],
  edges: [Edge],
  other_edges: [Edge],
  profiles: [Profile?],
  apart: [Pair],
  other_apart: [Pair],
) {
  require are_taken_in_turn(links, edges, profiles, apart)
  require every edge: Edge { edges.has(edge) == other_edges.has(edge) }
  require every pair: Pair { apart.has(pair) == other_apart.has(pair) }
  claim are_taken_in_turn(links, other_edges, profiles, other_apart)

  if not links.is_empty() {
    spec rest = links[..links.size - 1]
    turns_ignore_order(rest, edges, other_edges, profiles, apart, other_apart)
    prove every edge in edges {
      can_join(rest, edge, profiles, apart) == can_join(rest, edge, profiles, other_apart)
    }
  }
}

// If no two edges tie, there's only one right choice of links.
pub proof fn choice_is_unique(
  a: [Edge],
  b: [Edge],
  edges: [Edge],
  profiles: [Profile?],
  apart: [Pair],
) {
  require are_chosen(a, edges, profiles, apart)
    and are_chosen(b, edges, profiles, apart)
    and have_no_ties(edges)
  claim a == b

  if a.size <= b.size {
    shorter_goes_on(a, b, edges, profiles, apart)
  } else {
    shorter_goes_on(b, a, edges, profiles, apart)
  }
}

pub spec fn have_no_ties(edges: [Edge]) -> Bool {
  every a in edges {
    every b in edges { a == b or comes_before(a, b) or comes_before(b, a) }
  }
}

proof fn shorter_goes_on(
  short: [Edge],
  long: [Edge],
  edges: [Edge],
  profiles: [Profile?],
  apart: [Pair],
) {
  require are_taken_in_turn(short, edges, profiles, apart)
    and are_taken_in_turn(long, edges, profiles, apart)
  require have_no_ties(edges) and short.size <= long.size
  claim short == long or any edge in edges { is_open(short, edge, profiles, apart) }
  claim if short.size == long.size { short == long }
  decreases long.size

  if short.size < long.size {
    shorter_goes_on(short, long[..long.size - 1], edges, profiles, apart)
  } else if not long.is_empty() {
    shorter_goes_on(short[..short.size - 1], long[..long.size - 1], edges, profiles, apart)
  }
}
