// Catalogs whose titles give volume numbers. title_lines.tests has those that follow a slash.

import ./cases { book, catalog_of, grouped, isbn, links, oclc, two_titles }

test "other volumes that share the set's ISBN stay apart, however their numbers are written" {
  (ours, theirs) = each(
    ("Works, vol. XL", "Works, vol. XLI"),
    ("Works, volume eleven", "Works, volume twelve"),
    ("Works, first part", "Works, second part"),
  )
  expect grouped(two_titles(ours, theirs, [isbn("9780261102385 (set)")])) == ["a", "b"]
}

test "Spanish, German and Russian volumes stay apart, though they share the set's number" {
  set = [oclc("42")]
  spanish = catalog_of([
    book("a", "Obras. Tomo 1", set),
    book("b", "Obras. Tomo II", set),
    book("c", "Obras, vol. 2", set),
  ])
  expect grouped(spanish) == ["a", "b c"] and links(spanish) == ["b c 130 same"]
  expect grouped(two_titles("Werke. Teil 1", "Werke. Teil 2", set)) == ["a", "b"]
  expect grouped(two_titles("Сочинения. Том 1", "Сочинения. Том 2", set)) == ["a", "b"]
}

test "book #1 is book 1" {
  expect grouped(two_titles("Saga, book #1", "Saga, book 1", [isbn("9780261102361")])) == ["a b"]
}

test "the next Roman numeral isn't a typo" {
  expect grouped(two_titles("Sermons on Psalm CXVII", "Sermons on Psalm CXVIII")) == ["a", "b"]
}
