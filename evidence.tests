import ./matching { Comparison }

fn ruled(first: Str, second: Str) -> Link {
  Link { first, second, basis: :ruled_same, strength: 131 }
}

// b has a, c and x around it, and d hangs from x.
const tree: List<Link> = [ruled("d", "x"), ruled("a", "b"), ruled("b", "c"), ruled("b", "x")]

test "a path runs from the first record to the second, and leaves out the side branches" {
  forward = [ruled("a", "b"), ruled("b", "x"), ruled("d", "x")]
  expect path(tree, "a", "d") == forward[..]
  expect path(tree, "d", "a") == forward.reversed()
  expect path(tree, "c", "b") == [ruled("b", "c")]
}

test "a path may be as long as a large group" {
  chain = List.filled_by(20_000, at => ruled(at.zero_pad(5), (at + 1).zero_pad(5)))
  expect path(chain, "00000", "20000") == chain
}

fn matched(first: Str, second: Str) -> Link {
  comparison = Comparison { numbers: :unknown, title: :same, authors: :shared, year: :same }
  Link { first, second, basis: :matched(comparison), strength: 80 }
}

test "rulings divide a group into pieces, even through an absent record" {
  links = [ruled("a", "x"), ruled("b", "x"), ruled("b", "e"), matched("c", "d"), matched("a", "d")]
  expect pieces(Group { id: "", members: ["a", "b", "c", "d", "e"], evidence: links })
    == [["a", "c", "d"], ["b"], ["e"]]
}
