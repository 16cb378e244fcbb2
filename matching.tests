import ./samples { Sample, SampleAuthor, SampleNumber, SampleTitle }

const hobbit = Record { id: "a", title: "The Hobbit", authors: ["J.R.R. Tolkien"], year: 1995 }
const paperback = StandardNumber { kind: :isbn, text: "0-261-10221-4" }
const paperback_13 = StandardNumber { kind: :isbn, text: "9780261102217" }
const hardback = StandardNumber { kind: :isbn, text: "080442957X" }
const numbered = Record { ..hobbit, numbers: [paperback] }

fn comparison(a: Record, b: Record) -> Comparison { compare(Profile(a), Profile(b)) }

fn match_up(a: Record, b: Record) -> Bool { comparison(a, b).is_likely() }

test "full agreement is the strongest match" {
  other = Record {
    id: "b",
    title: "Hobbit /",
    authors: ["Lee, Alan", "Tolkien, J. R. R."],
    year: 1995,
    numbers: [hardback, paperback_13],
  }

  found = comparison(numbered, other)
  expect found == Comparison { numbers: :shared, title: :same, authors: :shared, year: :same }
  expect found.strength() == 130
}

test "without a number, the title and an author must agree, and one thing may be a little off" {
  expect match_up(hobbit, Record { ..hobbit, year: each(1994, 1995, 1996) })
  expect match_up(hobbit, Record { ..hobbit, year: none })
  expect match_up(hobbit, Record { ..hobbit, title: each("The Hobit", "The Hobbit: a tale") })

  expect not match_up(hobbit, Record { ..hobbit, year: 1997 })
  expect not match_up(hobbit, Record { ..hobbit, title: "The Hobit", year: 1996 })
  expect not match_up(hobbit, Record { ..hobbit, title: "The Hobbit: a tale", year: none })
  expect not match_up(hobbit, Record { ..hobbit, title: "The Silmarillion" })
  expect not match_up(hobbit, Record { ..hobbit, authors: [] })
  expect not match_up(hobbit, Record { ..hobbit, authors: ["Chuck Dixon"] })
}

test "a shared number outweighs one field, but not two" {
  expect match_up(numbered, Record { ..numbered, year: 2011 })
  expect match_up(numbered, Record { ..numbered, title: "There and back again" })
  expect match_up(numbered, Record { ..numbered, authors: ["Alan Lee"] })

  expect not match_up(numbered, Record { ..numbered, title: "Emma", authors: ["Jane Austen"] })
  expect not match_up(numbered, Record { id: "b", title: "", numbers: [paperback] })
}

test "different ISBNs match only if all else is the same" {
  expect match_up(numbered, Record { ..hobbit, numbers: [hardback] })
  expect not match_up(numbered, Record { ..hobbit, numbers: [hardback], year: 1996 })
}

test "other volumes don't match, though they share their set's ISBN" {
  first = Record { ..numbered, title: "Letters, vol. 1" }
  expect not match_up(first, Record { ..numbered, title: "Letters, vol. 2" })
}

type Spelling = short | long | both

// What one library lists for a volume of a set, or for the set itself.
data Listing {
  first_volume: Spelling?,
  second_volume: Spelling?,
  set: Spelling?,
  has_malformed_isbn: Bool,
  has_own_oclc: Bool,
}

fn Listing.isbns(self) -> [Spelling?; 3] { [@first_volume, @second_volume, @set] }

fn Listing.has_isbn_missing_from(self, other: Listing) -> Bool {
  for at, spelling in @isbns() {
    if spelling is not none and other.isbns()[at] is none { return true }
  }

  false
}

const short_isbns = ["0261102362", "0-261-10237-0", "0261102389 (set)"]
const long_isbns = ["9780261102361", "978-0-261-10237-8 (pbk.)", "9780261102385 (set)"]

// Every record has the set's LCCN. `serial` makes its own numbers differ from the other record's.
fn Listing.record(self, title: Str, serial: Int) -> Record {
  var listed: List<StandardNumber> = [StandardNumber { kind: :lccn, text: "94-1234" }]
  for at, spelling in @isbns() {
    if spelling is some(:short | :both) {
      listed.push(StandardNumber { kind: :isbn, text: short_isbns[at] })
    }

    if spelling is some(:long | :both) {
      listed.push(StandardNumber { kind: :isbn, text: long_isbns[at] })
    }
  }

  if @has_malformed_isbn {
    listed.push(StandardNumber { kind: :isbn, text: "978026110239{serial}" })
  }

  if @has_own_oclc {
    listed.push(StandardNumber { kind: :oclc, text: "{serial}" })
  }

  Record { ..hobbit, title, numbers: listed }
}

test "a shared number counts unless the titles differ and each has an ISBN of its own" (
  a: Listing,
  b: Listing,
) {
  first = a.record("The two towers", 3)
  for (title, strength) in [
    ("Two towers", 130),
    ("The two towers: a tale", 120),
    ("The two towrs", 115),
    ("", 90),
  ] {
    expect comparison(first, b.record(title, 4)).strength() == strength
  }

  are_two_books = a.has_isbn_missing_from(b) and b.has_isbn_missing_from(a)
  expect match_up(first, b.record("The return of the king", 4)) == not are_two_books
}

test "numbers of two kinds, and malformed ones, aren't shared" {
  lccn = Record { ..hobbit, numbers: [StandardNumber { kind: :lccn, text: "79139101" }] }
  oclc = Record { ..hobbit, numbers: [StandardNumber { kind: :oclc, text: "79139101" }] }
  malformed = Record { ..hobbit, numbers: [StandardNumber { kind: :isbn, text: "n/a" }] }
  expect comparison(lccn, oclc).numbers == :unknown
  expect comparison(malformed, malformed).numbers == :unknown
}

test "a comparison is the same in either order" (a: Record, b: Record) {
  expect comparison(a, b) == comparison(b, a)
}

fn expect_scored_by_hand(a: Sample, b: Sample) {
  (found, expected) = (comparison(a.record("a"), b.record("b")), samples.agreement(a, b))
  expect found == expected and found.strength() == samples.points(expected)
  expect found.is_likely() == (samples.points(expected) >= samples.likely_points)
}

test "any two samples are scored as they were by hand" (a: Sample, b: Sample) {
  expect_scored_by_hand(a, b)
}

test "each two sample titles, authors and numbers agree as they did by hand" {
  blank = Sample { title: :plain, authors: [], year: none, numbers: [] }
  all = SampleTitle.all.map(title => Sample { ..blank, title })
    + SampleAuthor.all.map(author => Sample { ..blank, authors: [author] })
    + SampleNumber.all.map(number => Sample { ..blank, numbers: [number] })
  for a in all {
    for b in all { expect_scored_by_hand(a, b) }
  }
}

test "each two sample titles agree as they did by hand when each has an ISBN of its own" {
  shared: List<SampleNumber> = each([], [:set_isbn])
  for ours in SampleTitle.all {
    a = Sample { title: ours, authors: [:surname], year: 1995, numbers: shared + [:short_isbn] }
    for theirs in SampleTitle.all {
      expect_scored_by_hand(a, Sample { ..a, title: theirs, numbers: shared + [:other_isbn] })
    }
  }
}

test "each way of agreeing has the points in README.md" {
  found = Comparison {
    numbers: each(Agreement.all),
    title: each(TitleAgreement.all),
    authors: each(Agreement.all),
    year: each(YearAgreement.all),
  }

  expect found.strength() == samples.points(found)
  expect found.is_likely() == (samples.points(found) >= samples.likely_points)
}
