// The wrong merges and missed duplicates that README.md gives as limits. The owner has accepted
// each.

import ./cases {
  book, catalog_of, different, expect_no_match, grouped, isbn, isbn_i, isbn_j, links, members, oclc,
  same, two_authors, two_titles,
}
import ./matching { Record }

test "a record with only the set's ISBN, or every volume's, chains them until a ruling" {
  own_isbns = each(List<Text>(), ["9780261102361", "9780261102378"])
  set = book("s", "The lord of the rings", (own_isbns + ["9780261102385"]).map(isbn))
  var catalog = catalog_of(cases.boxed_set + [set])
  expect grouped(catalog) == ["a b s"]
  expect members(catalog.rule(different("a", "b")).groups) == ["a s", "b"]
}

test "a bare title still chains volumes through the set's ISBN, or if they have no ISBNs" {
  records = cases.rings
  set = isbn("9780261102385")
  var catalog = catalog_of(records.map(each => Record { ..each, numbers: each.numbers + [set] }))
  expect links(catalog) == ["a c 120 subtitle_omitted", "b c 120 subtitle_omitted"]

  _ = catalog.put(records.map(each => Record { ..each, numbers: [] }))
  expect links(catalog) == ["a c 70 subtitle_omitted", "b c 70 subtitle_omitted"]
}

test "the known wrong merges and missed duplicates are as README.md says" {
  for (ours, theirs, count) in [
    ("Smith, John, 1900-1950", "Smith, John, 1960-", 1),
    ("Smith, J. (John)", "Smith, J. (Jane)", 1),
    ("101st Airborne Division", "82nd Airborne Division", 1),
    ("New York (N.Y.). Department of Health", "New York (NY). Department of Health", 2),
    ("John Smith, ed.", "John Smith", 2),
    ("Prof. John Smith", "John Smith", 2),
  ] {
    expect two_authors(ours, theirs).groups().size == count
  }

  for (ours, theirs, count) in [
    ("Works, part A", "Works, part B", 1),
    ("Works v1", "Works v2", 1),
    ("Works #1", "Works #2", 1),
    ("Henry IV, part 1", "Henry IV, part 1 (Arden Shakespeare, vol. 12)", 2),
  ] {
    expect two_titles(ours, theirs, [oclc("42")]).groups().size == count
  }

  for (ours, theirs, count) in [
    ("Sonatas 1-2", "Sonatas 12", 1),
    ("The A.B.C. murders", "The ABC murders", 2),
  ] {
    expect two_titles(ours, theirs).groups().size == count
  }
}

test "a hardback and a paperback stay apart if their subtitles differ, until a ruling" {
  (hardback, paperback) = (isbn("9780261102361"), isbn("9780261102378"))
  var catalog = catalog_of([book("a", "Dune", [hardback]), book("b", "Dune", [paperback])])
  expect links(catalog) == ["a b 65 same"]

  _ = catalog.put([
    book("c", "Dune : a novel", [hardback]),
    book("d", "Dune : the classic", [paperback]),
  ])
  expect links(catalog) == ["a c 120 subtitle_omitted", "b d 120 subtitle_omitted"]
  expect members(catalog.rule(same("a", "b")).groups) == ["a b c d"]
}

test "a statement can part a hardback from its paperback, and can still be lost" {
  printings =
    catalog_of([book("a", "Emma / Ann Lee", [isbn_i]), book("b", "Emma / by A. Lee", [isbn_j])])
  expect_no_match(printings, "a", "b", "15 different")

  books = catalog_of([book("a", "Either / or", [isbn_i]), book("b", "Either", [isbn_j])])
  expect links(books) == ["a b 65 same"]
}
