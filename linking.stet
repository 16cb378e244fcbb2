// Joins records into groups, strongest link first, and never across a ruling that two differ.
// Records are numbered from 0 here, and lower numbers win ties.

part choosing, proofs/books, proofs/choosing, proofs/linking, proofs/ruled, proofs/years

import ./matching { Comparison, Profile }
import ./two_books { Books }
import ./years { Years, are_spread }

// Why two records belong together.
pub type Basis = ruled_same | matched(Comparison)

pub data Edge { first: Size, second: Size, basis: Basis }

pub data Pair { first: Size, second: Size }

pub data Linking {
  // Two records are in one group if they have the same label.
  labels: List<Size>,
  // The edges that joined two groups, strongest first.
  links: List<Edge>,
}

// A ruling is stronger than any match.
pub fn Basis.strength(self) -> Int {
  match self {
    :ruled_same => matching.max_strength + 1
    :matched(comparison) => comparison.strength()
  }
}

// Whether some of the links lead from one record to the other.
pub spec fn connects(links: [Edge], a: Int, b: Int) -> Bool {
  last = links.last() else return a == b
  rest = links[..links.size - 1]
  connects(rest, a, b)
    or (connects(rest, a, last.first) and connects(rest, last.second, b))
    or (connects(rest, a, last.second) and connects(rest, last.first, b))
}

// Two records have the same label exactly when the links connect them.
pub spec fn are_labels_of(links: [Edge], labels: [Size]) -> Bool {
  every a in 0..labels.size {
    every b in 0..labels.size { (labels[a] == labels[b]) == connects(links, a, b) }
  }
}

pub spec fn are_strongest_first(links: [Edge]) -> Bool {
  every later in 0..links.size {
    every at in 0..later { links[at].basis.strength() >= links[later].basis.strength() }
  }
}

// With many more records than this, the key that edges are sorted by wouldn't fit in an Int.
const max_count = 250_000_000

// `profiles` has each record, or none if it isn't loaded, and `apart` has the pairs that were ruled
// different. The rulings must not contradict each other.
pub fn link(profiles: [read Profile?], take edges: List<Edge>, apart: [Pair]) -> Linking {
  require profiles.size <= max_count
  proved require every edge in edges { edge.first < profiles.size and edge.second < profiles.size }
  claim result.labels.size == profiles.size
  claim every pair in apart { result.labels[pair.first] != result.labels[pair.second] }
  claim every edge in old edges {
    if edge.basis is :ruled_same { result.labels[edge.first] == result.labels[edge.second] }
  }

  claim are_strongest_first(result.links)
  claim every used in result.links {
    (old edges).has(used) and result.labels[used.first] == result.labels[used.second]
  }

  claim are_labels_of(result.links, result.labels)
  claim are_chosen(result.links, old edges, profiles, apart)

  count = profiles.size
  sort_strongest_first(edit edges, count)

  var groups = Partition(count), links = List<Edge>()
  var avoided = opponents(count, apart), dates = Years(profiles), books = Books(profiles)
  for at, edge in edges {
    invariant every pair in apart { is_kept_apart(groups.labels, avoided, pair) }
    invariant every done in edges[..at] {
      done.first < count
        and done.second < count
        and if done.basis is :ruled_same { groups.labels[done.first] == groups.labels[done.second] }
    }

    invariant are_strongest_first(links) and are_labels_of(links, groups.labels)
    invariant every used in links {
      edges[..at].has(used) and groups.labels[used.first] == groups.labels[used.second]
    }

    invariant avoids_only_opponents(avoided, groups.labels, apart)
    invariant dates.fit(groups.labels, profiles)
    invariant identical(books.profiles, profiles) and books.fit(groups.labels)
    invariant are_taken_in_turn(links, edges, profiles, apart)
    invariant every done in edges[..at] { not is_open(links, done, profiles, apart) }

    proof joins_by_labels(links, edge, groups.labels, avoided, dates, books, profiles, apart)
    (kept, absorbed) = groups.larger_first(groups.labels[edge.first], groups.labels[edge.second])
    if kept == absorbed { continue }

    if is_ruled_out(groups.labels, avoided, kept, absorbed) {
      if edge.basis is :ruled_same { panic("a ruling that contradicts the others is refused") }
      continue
    }

    if is_circumstantial(edge.basis) {
      if dates.would_spread(kept, absorbed) or books.would_join_two_books(kept, absorbed) {
        continue
      }
    }

    proof next_is_taken(links, edges, at, groups.labels, profiles, apart)
    spec (before, avoided_before, dates_before) = (groups.labels, avoided, dates)
    groups.merge(kept, absorbed)
    proof merge_follows_link(links, edge, before, groups.labels, kept, absorbed)
    moved = replace(edit avoided[absorbed], [])
    avoided[kept].append(moved)
    dates.merge(kept, absorbed)
    spec books_before = books
    books.merge(kept, absorbed)
    proof merge_joins_books(books_before, books, before, groups.labels, kept, absorbed)
    proof merge_joins_years(dates_before, dates, before, groups.labels, kept, absorbed, profiles)
    proof merge_joins_opponents(
      avoided_before, avoided, before, groups.labels, kept, absorbed, apart,
    )
    links.push(edge)
  }

  proof only_members_count(links, edges, old edges, profiles, apart, apart)
  Linking { labels: groups.labels, links }
}

// Labels the records so that two have the same label exactly when the links connect them.
pub fn labels_for(links: [Edge], count: Size) -> List<Size> {
  claim result.size == count and are_labels_of(links, result)

  var groups = Partition(count)
  for at, edge in links {
    invariant groups.labels.size == count and are_labels_of(links[..at], groups.labels)

    (kept, absorbed) = groups.larger_first(groups.labels[edge.first], groups.labels[edge.second])
    if kept != absorbed { groups.merge(kept, absorbed) }
  }

  groups.labels
}

// Among equals, the lower numbers come first.
fn sort_strongest_first(edit edges: List<Edge>, count: Size) {
  proved require count <= max_count
    and every edge in edges { edge.first < count and edge.second < count }
  claim is_permutation(edges, old edges) and are_strongest_first(edges) and are_in_turn(edges)

  edges.sort_by_int(edge => (-edge.basis.strength() * count + edge.first) * count + edge.second)
  prove every later in 0..edges.size {
    every at in 0..later { not comes_before(edges[later], edges[at]) }
  } by {
    key_keeps_order(edges[at], edges[later], count)
  }
}

// The two are in different groups, and each of those groups avoids the other record.
spec fn is_kept_apart(labels: [Size], avoided: [List<Size>], pair: Pair) -> Bool {
  pair.first < labels.size
    and pair.second < labels.size
    and labels[pair.first] != labels[pair.second]
    and labels[pair.first] < avoided.size
    and labels[pair.second] < avoided.size
    and avoided[labels[pair.first]].has(pair.second)
    and avoided[labels[pair.second]].has(pair.first)
}

// Returns, for each record, those that it was ruled different from.
fn opponents(count: Size, apart: [Pair]) -> List<List<Size>> {
  claim result.size == count
  claim every pair in apart {
    pair.first < count
      and pair.second < count
      and pair.first != pair.second
      and result[pair.first].has(pair.second)
      and result[pair.second].has(pair.first)
  }

  claim every record, others in result {
    every other in others { are_opponents(record, other, apart) }
  }

  var lists = List.filled(count, List<Size>())
  for pair in apart {
    if pair.first == pair.second { panic("a ruling about one record is refused") }
    lists[pair.first].push(pair.second)
    lists[pair.second].push(pair.first)
  }

  lists
}

// `avoided` has, for each label, the records that its group must not take in. A ruling is listed on
// both of its sides, so it's enough to search the shorter list.
fn is_ruled_out(labels: [Size], avoided: [List<Size>], a: Size, b: Size) -> Bool {
  if avoided[a].size <= avoided[b].size {
    avoided[a].any(record => labels[record] == b)
  } else {
    avoided[b].any(record => labels[record] == a)
  }
}

pub fn is_circumstantial(basis: Basis) -> Bool {
  basis is :matched(comparison) and comparison.numbers is not :shared
}

// Each group's label is the number of one of its members.
type Partition { labels: List<Size>, members: List<List<Size>> }
  claim @members.size == @labels.size
  claim every record, label in @labels { label < @members.size and @members[label].has(record) }
  claim every label, group in @members {
    every record in group { record < @labels.size and @labels[record] == label }
  }

fn Partition.new(count: Size) -> Partition {
  Partition { labels: List.filled_by(count, at => at), members: List.filled_by(count, at => [at]) }
}

// Merging the smaller group into the larger relabels each record at most log n times.
fn Partition.larger_first(self, a: Size, b: Size) -> (Size, Size) {
  if @members[a].size >= @members[b].size { (a, b) } else { (b, a) }
}

fn Partition.merge(edit self, kept: Size, absorbed: Size) {
  require kept != absorbed
  claim @labels.size == (old @labels).size
  claim every record, label in old @labels {
    @labels[record] == if label == absorbed { kept } else { label }
  }

  moved = replace(edit @members[absorbed], [])
  for record in moved { @labels[record] = kept }
  @members[kept].append(moved)
}
