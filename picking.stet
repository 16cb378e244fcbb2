// Which pairs qualify, and which of them is the first or the best. The claims of pairs use these.

part of pairs

// The two ids as a pair. The claims take its order from here, and not from the code's
// `lower_first`.
pub spec fn ordered(a: Text, b: Text) -> RecordPair {
  RecordPair { first: min(a, b), second: max(a, b) }
}

// Both records are loaded, the lower id is first, and they agree in this way.
pub spec fn agree_as(first: Str, second: Str, comparison: Comparison, graph: MatchGraph) -> Bool {
  first < second
    and graph.profile_of(first) is some(a)
    and graph.profile_of(second) is some(b)
    and matching.compares_as(a, b, comparison)
}

// The same, of a likely match that linking is offered.
pub spec fn match_as(first: Str, second: Str, comparison: Comparison, graph: MatchGraph) -> Bool {
  first < second
    and graph.profile_of(first) is some(a)
    and graph.profile_of(second) is some(b)
    and matches.are_matched(first, a, second, b, comparison)
}

// Both records are loaded, the lower id is first, and they're plainly two books.
pub spec fn are_two_books(first: Str, second: Str, graph: MatchGraph) -> Bool {
  first < second
    and graph.profile_of(first) is some(a)
    and graph.profile_of(second) is some(b)
    and matching.are_two_books(a, b)
}

pub spec fn are_other_volumes(first: Str, second: Str, graph: MatchGraph) -> Bool {
  first < second
    and graph.profile_of(first) is some(a)
    and graph.profile_of(second) is some(b)
    and matching.are_other_volumes(a, b)
}

pub spec fn clash(first: Str, second: Str, graph: MatchGraph) -> Bool {
  are_two_books(first, second, graph) or are_other_volumes(first, second, graph)
}

// They don't clash, and they either share a number or agree in title, an author and year.
pub spec fn look_alike(first: Str, second: Str, comparison: Comparison, graph: MatchGraph) -> Bool {
  opaque
  agree_as(first, second, comparison, graph)
    and not clash(first, second, graph)
    and graph.profile_of(first) is some(a)
    and graph.profile_of(second) is some(b)
    and (matching.share_a_number(a, b)
      or (comparison.title is :same and comparison.authors is :shared and comparison.year is :same))
}

// The same, of two ids that may be given in either order.
pub spec fn look_alike_either_way(
  a: Text,
  b: Text,
  comparison: Comparison,
  graph: MatchGraph,
) -> Bool {
  pair = ordered(a, b)
  look_alike(pair.first, pair.second, comparison, graph)
}

// One of the records is ours, and the other is theirs.
pub spec fn straddle(a: Text, b: Text, ours: [Text], theirs: [Text]) -> Bool {
  (ours.has(a) and theirs.has(b)) or (theirs.has(a) and ours.has(b))
}

// It's the first of the pairs that qualify, or none if none does.
pub spec fn is_first(found: RecordPair?, qualifies: fn(Text, Text) -> Bool) -> Bool {
  (if found is some(pair) { qualifies(pair.first, pair.second) }) and every a: Text {
    every b: Text {
      if qualifies(a, b) { found is some(pair) and (pair.first, pair.second) <= (a, b) }
    }
  }
}

// Of the pairs that qualify, it has the most points or is the first of equals.
pub spec fn is_best(
  first: Text,
  second: Text,
  comparison: Comparison,
  qualifies: fn(Text, Text, Comparison) -> Bool,
) -> Bool {
  qualifies(first, second, comparison) and every a: Text {
    every b: Text {
      every other: Comparison {
        if qualifies(a, b, other) {
          (-comparison.strength(), first, second) <= (-other.strength(), a, b)
        }
      }
    }
  }
}

pub spec fn is_match_between(
  a: Text,
  b: Text,
  comparison: Comparison,
  ours: [Text],
  theirs: [Text],
  graph: MatchGraph,
) -> Bool {
  straddle(a, b, ours, theirs) and match_as(a, b, comparison, graph)
}

pub spec fn have_no_match(ours: [Text], theirs: [Text], graph: MatchGraph) -> Bool {
  every a: Text {
    every b: Text {
      every comparison: Comparison { not is_match_between(a, b, comparison, ours, theirs, graph) }
    }
  }
}

pub spec fn are_first_two_books(
  found: RecordPair?,
  ours: [Text],
  theirs: [Text],
  graph: MatchGraph,
) -> Bool {
  is_first(found, (a, b) => straddle(a, b, ours, theirs) and are_two_books(a, b, graph))
}
