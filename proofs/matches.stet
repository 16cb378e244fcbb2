// What adding and removing a record do to the lists of matches, partway through.

part of matches

spec fn lists(entries: Map<Text, Entry>, a: Node, b: Node, comparison: Comparison) -> Bool {
  opaque
  a < entries.size and entries.value_at(a).matches.has(Match { other: b, comparison })
}

spec fn is_under(by_key: Map<SearchKey, List<Node>>, key: SearchKey, node: Node) -> Bool {
  by_key.get(key) is some(nodes) and nodes.has(node)
}

// The node is now under each of these keys, and nothing else has changed.
spec fn have_node_under(
  by_key: Map<SearchKey, List<Node>>,
  before: Map<SearchKey, List<Node>>,
  is_key: fn(SearchKey) -> Bool,
  node: Node,
) -> Bool {
  every key: SearchKey {
    every each: Node {
      is_under(by_key, key, each) == (is_under(before, key, each) or (each == node and is_key(key)))
    }
  }
}

// Those that are gone are now under none of these keys, and nothing else has changed.
spec fn lack_nodes_under(
  by_key: Map<SearchKey, List<Node>>,
  before: Map<SearchKey, List<Node>>,
  keys: [SearchKey],
  gone: Set<Node>,
) -> Bool {
  every key: SearchKey {
    every each: Node {
      is_under(by_key, key, each)
        == (is_under(before, key, each) and not (gone.has(each) and keys.has(key)))
    }
  }
}

// These nodes have no records and list no matches, and the others are as they were.
spec fn are_cleared(nodes: [Node], entries: Map<Text, Entry>, before: Map<Text, Entry>) -> Bool {
  entries.size == before.size
    and (every node in nodes { node < entries.size })
    and every at in 0..entries.size {
      entries.key_at(at) == before.key_at(at)
        and if any node in nodes { node == at } {
          entries.value_at(at).profile is none and entries.value_at(at).matches.is_empty()
        } else {
          identical(entries.value_at(at), before.value_at(at))
        }
    }
}

spec fn has_matches_of(node: Node, entries: Map<Text, Entry>, listed: [Node]) -> Bool {
  node < entries.size and every found in entries.value_at(node).matches { listed.has(found.other) }
}

spec fn has_keys_of(node: Node, entries: Map<Text, Entry>, listed: [SearchKey]) -> Bool {
  node < entries.size
    and if entries.value_at(node).profile is some(profile) {
      every key: SearchKey {
        if has_key(profile, key) { listed.has(key) }
      }
    }
}

spec fn is_match_with(
  node: Node,
  profile: Profile,
  entries: Map<Text, Entry>,
  other: Node,
  comparison: Comparison,
) -> Bool {
  node < entries.size
    and other < entries.size
    and entries.value_at(other).profile is some(theirs)
    and are_matched(entries.key_at(node), profile, entries.key_at(other), theirs, comparison)
}

proof fn ids_differ(entries: Map<Text, Entry>, a: Node, b: Node) {
  require a != b and a < entries.size and b < entries.size
  claim entries.key_at(a) != entries.key_at(b)
}

spec fn differ_only_in_matches(a: Map<Text, Entry>, b: Map<Text, Entry>) -> Bool {
  a.size == b.size and every at in 0..a.size {
    a.key_at(at) == b.key_at(at) and identical(a.value_at(at).profile, b.value_at(at).profile)
  }
}

// `entries` has the matches that `before` did, and the node's with those in `done`, on both sides.
spec fn adds_matches_of(
  node: Node,
  profile: Profile,
  done: [Node],
  entries: Map<Text, Entry>,
  before: Map<Text, Entry>,
) -> Bool {
  every a: Node {
    every b: Node {
      every comparison: Comparison {
        lists(entries, a, b, comparison)
          == (lists(before, a, b, comparison)
            or (a == node and done.has(b) and is_match_with(node, profile, before, b, comparison))
            or (b == node and done.has(a) and is_match_with(node, profile, before, a, comparison)))
      }
    }
  }
}

// `entries` has the matches that `before` did, except that those in `done` list none that are gone.
spec fn drops_only_matches_of(
  gone: Set<Node>,
  done: [Node],
  entries: Map<Text, Entry>,
  before: Map<Text, Entry>,
) -> Bool {
  every a: Node {
    every b: Node {
      every comparison: Comparison {
        lists(entries, a, b, comparison)
          == (lists(before, a, b, comparison) and not (gone.has(b) and done.has(a)))
      }
    }
  }
}

pub proof fn follow_in_turn(
  first: MatchGraph,
  second: MatchGraph,
  third: MatchGraph,
  earlier: [Node],
  later: [Node],
  all: [Node],
) {
  require second.follows(first, earlier) and third.follows(second, later)
  require every node in earlier + later { all.has(node) }
  claim third.follows(first, all)
}

pub proof fn record_is_kept(earlier: MatchGraph, graph: MatchGraph, id: Text) {
  require graph.follows(earlier, [])
  claim (graph.loaded_node(id) is none) == (earlier.loaded_node(id) is none)
}
