// What adding and removing a record do to the lists of matches, partway through.

part of matches

spec fn lists(entries: Map<Text, Entry>, a: Node, b: Node, comparison: Comparison) -> Bool {
  a < entries.size and entries.value_at(a).matches.has(Match { other: b, comparison })
}

spec fn is_match_with(
  profile: Profile,
  entries: Map<Text, Entry>,
  node: Node,
  comparison: Comparison,
) -> Bool {
  node < entries.size
    and entries.value_at(node).profile is some(other)
    and matching.is_match(profile, other, comparison)
}

spec fn differ_only_in_matches(a: Map<Text, Entry>, b: Map<Text, Entry>) -> Bool {
  a.size == b.size and every at in 0..a.size {
    a.key_at(at) == b.key_at(at) and identical(a.value_at(at).profile, b.value_at(at).profile)
  }
}

// `entries` has the matches that `before` did, and maybe some of the node's, on both of their
// sides.
spec fn adds_only_matches_of(
  node: Node,
  profile: Profile,
  entries: Map<Text, Entry>,
  before: Map<Text, Entry>,
) -> Bool {
  every a: Node {
    every b: Node {
      every comparison: Comparison {
        if lists(entries, a, b, comparison) {
          lists(entries, b, a, comparison)
            and (lists(before, a, b, comparison)
              or (a == node and is_match_with(profile, before, b, comparison))
              or (b == node and is_match_with(profile, before, a, comparison)))
        } else {
          not lists(before, a, b, comparison)
        }
      }
    }
  }
}

// `entries` has the matches that `before` did, except that those in `done` no longer list the node.
spec fn drops_only_matches_of(
  node: Node,
  done: [Node],
  entries: Map<Text, Entry>,
  before: Map<Text, Entry>,
) -> Bool {
  every a: Node {
    every b: Node {
      every comparison: Comparison {
        lists(entries, a, b, comparison)
          == (lists(before, a, b, comparison) and not (b == node and done.has(a)))
      }
    }
  }
}

pub proof fn follow_in_turn(
  first: MatchGraph,
  second: MatchGraph,
  third: MatchGraph,
  earlier: [Node],
  later: [Node],
  all: [Node],
) {
  require second.follows(first, earlier) and third.follows(second, later)
  require every node in earlier + later { all.has(node) }
  claim third.follows(first, all)
}
