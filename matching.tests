const hobbit = Record { id: "a", title: "The Hobbit", authors: ["J.R.R. Tolkien"], year: 1995 }
const paperback = StandardNumber { kind: :isbn, text: "0-261-10221-4" }
const paperback_13 = StandardNumber { kind: :isbn, text: "9780261102217" }
const hardback = StandardNumber { kind: :isbn, text: "080442957X" }
const numbered = Record { ..hobbit, numbers: [paperback] }

fn comparison(a: Record, b: Record) -> Comparison { compare(Profile(a), Profile(b)) }

fn match_up(a: Record, b: Record) -> Bool { comparison(a, b).is_likely() }

test "full agreement is the strongest match" {
  other = Record {
    id: "b",
    title: "Hobbit /",
    authors: ["Lee, Alan", "Tolkien, J. R. R."],
    year: 1995,
    numbers: [hardback, paperback_13],
  }

  found = comparison(numbered, other)
  expect found == Comparison { numbers: :shared, title: :same, authors: :shared, year: :same }
  expect found.strength() == 130
}

test "without a number, the title and an author must agree, and one thing may be a little off" {
  expect match_up(hobbit, Record { ..hobbit, year: each(1994, 1995, 1996) })
  expect match_up(hobbit, Record { ..hobbit, year: none })
  expect match_up(hobbit, Record { ..hobbit, title: each("The Hobit", "The Hobbit: a tale") })

  expect not match_up(hobbit, Record { ..hobbit, year: 1997 })
  expect not match_up(hobbit, Record { ..hobbit, title: "The Hobit", year: 1996 })
  expect not match_up(hobbit, Record { ..hobbit, title: "The Hobbit: a tale", year: none })
  expect not match_up(hobbit, Record { ..hobbit, title: "The Silmarillion" })
  expect not match_up(hobbit, Record { ..hobbit, authors: [] })
  expect not match_up(hobbit, Record { ..hobbit, authors: ["Chuck Dixon"] })
}

test "a shared number outweighs one field, but not two" {
  expect match_up(numbered, Record { ..numbered, year: 2011 })
  expect match_up(numbered, Record { ..numbered, title: "There and back again" })
  expect match_up(numbered, Record { ..numbered, authors: ["Alan Lee"] })

  expect not match_up(numbered, Record { ..numbered, title: "Emma", authors: ["Jane Austen"] })
  expect not match_up(numbered, Record { id: "b", title: "", numbers: [paperback] })
}

test "different ISBNs match only if all else is the same" {
  expect match_up(numbered, Record { ..hobbit, numbers: [hardback] })
  expect not match_up(numbered, Record { ..hobbit, numbers: [hardback], year: 1996 })
}

test "the volumes of a set don't match, though they share its ISBN" {
  first = Record { ..numbered, title: "Letters, vol. 1" }
  expect not match_up(first, Record { ..numbered, title: "Letters, vol. 2" })
}

test "numbers of two kinds, and malformed ones, aren't shared" {
  lccn = Record { ..hobbit, numbers: [StandardNumber { kind: :lccn, text: "79139101" }] }
  oclc = Record { ..hobbit, numbers: [StandardNumber { kind: :oclc, text: "79139101" }] }
  malformed = Record { ..hobbit, numbers: [StandardNumber { kind: :isbn, text: "n/a" }] }
  expect comparison(lccn, oclc).numbers == :unknown
  expect comparison(malformed, malformed).numbers == :unknown
}

test "a comparison is the same in either order" (a: Record, b: Record) {
  expect comparison(a, b) == comparison(b, a)
}
