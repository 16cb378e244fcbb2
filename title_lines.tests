// Catalogs whose libraries send the whole title line, with a slash or an equals sign in it.

import ./cases {
  asked, book, catalog_of, expect_no_match, grouped, isbn_i, isbn_j, isbn_k, links, oclc,
  two_titles,
}
import ./matching { Record }
import ./numbers { StandardNumber }

test "a translated title is a subtitle only in a title that has no other" {
  both = "Le petit prince = The little prince"
  for catalog in [two_titles("Le petit prince", both), two_titles("{both} : a story", both)] {
    expect links(catalog) == ["a b 70 subtitle_omitted"] and asked(catalog) == ["weak_link a b 70"]
  }

  expect_no_match(two_titles("E = mc2", "E"), "a", "b", "30 different")
}

test "a book's records are one group, with or without their statements" {
  catalog = catalog_of([
    book("a", "Emma / Ann Lee."),
    book("b", "Emma"),
    book("c", "EMMA / by Ann Lee ; with an introduction by Bo Chan."),
    book("d", "Persuasion / Ann Lee."),
  ])
  expect grouped(catalog) == ["a b c", "d"]
  expect links(catalog) == ["a b 80 same", "a c 80 same"] and asked(catalog).is_empty()
  expect_no_match(catalog, "a", "d", "30 different")
}

test "a statement doesn't weaken a link through a shared number" {
  catalog = two_titles("Emma / Ann Lee.", "Emma", [isbn_i])
  expect links(catalog) == ["a b 130 same"] and asked(catalog).is_empty()
}

test "titles that nearly agree without their statements are a weak link" {
  (a, b, points, agreement) = each(
    ("The hobbit / by Ann Lee", "The hobbbit / Ann Lee.", 65, "typo"),
    ("Emma : a novel / Ann Lee.", "Emma", 70, "subtitle_omitted"),
  )
  catalog = two_titles(a, b)
  expect links(catalog) == ["a b {points} {agreement}"]
  expect asked(catalog) == ["weak_link a b {points}"]
}

test "a slash may be part of the title" {
  expect links(two_titles("Either / or", "Either/or")) == ["a b 80 same"]
  expect_no_match(two_titles("Emma/Ann Lee", "Emma"), "a", "b", "30 different")
  expect_no_match(two_titles(" / Emma", "Persuasion"), "a", "b", "30 different")
}

test "a statement never supplies an author" {
  credited = book("a", "Emma / Ann Lee.")
  var catalog = catalog_of([Record { ..credited, authors: [] }, book("b", "Emma")])
  expect_no_match(catalog, "a", "b", "55 same")
  expect catalog.explain("a", "b").comparison.authors is :unknown

  _ = catalog.put([Record { ..credited, authors: ["Ann Lee"] }])
  expect links(catalog) == ["a b 80 same"]
}

test "a title line may have both a translated title and a statement" {
  catalog = catalog_of([
    book("a", "Le petit prince"),
    book("b", "Le petit prince = The little prince"),
    book("c", "Le petit prince = The little prince / Ann Lee ; translated by Bo Chan."),
    book("d", "The little prince"),
  ])
  expect grouped(catalog) == ["a b c", "d"]
  expect links(catalog) == ["b c 80 same", "a b 70 subtitle_omitted"]
  expect asked(catalog) == ["weak_link a b 70"]

  explanation = catalog.explain("a", "c")
  expect explanation.points == 70 and explanation.reason is :together(_)
}

// a and b are one title as written, and a and c are one without the statement.
test "other volumes clash though the group's first volume clashes with neither" {
  (b, c) = each(("b", "c"), ("c", "b"))
  catalog = catalog_of([
    book("a", "Works, vol. 1 / Ann Lee. Part 2", [oclc("42")]),
    book("a2", "Works, vol. 1 / Ann Lee. Part 2", [oclc("42")]),
    book(b, "Works, vol. 1. Ann Lee, part 2", [oclc("42")]),
    book(c, "Works, vol. 1", [oclc("42")]),
  ])
  expect catalog.groups().size == 1 and asked(catalog) == ["clash b c 40"]
}

test "other volumes stay apart, on whichever side of the slash their numbers are" {
  (a, b) = each(
    ("Works / Ann Lee. Vol. 1", "Works / Ann Lee. Vol. 2"),
    ("Works. Vol. 1", "Works / Ann Lee. Vol. 2"),
    ("Works, vol. 1 / Ann Lee. Part 1", "Works, vol. 1 / Ann Lee. Part 2"),
  )
  (bare, numbered) = (two_titles(a, b), two_titles(a, b, [isbn_k]))
  expect_no_match(bare, "a", "b", "-10 other_volume")
  expect_no_match(numbered, "a", "b", "40 other_volume")
  expect asked(bare).is_empty() and asked(numbered).is_empty()
}

// "V. I." reads as volume 1.
test "a volume is still itself when only one title gives more numbers after its slash" {
  expect links(two_titles("Works, vol. 2 / V. I. Lenin", "Works, vol. 2")) == ["a b 80 same"]
}

test "other volumes whose numbers follow the slash are a clash when a bare title chains them" {
  catalog = catalog_of([
    book("a", "Works / Ann Lee. Vol. 1"),
    book("b", "Works / Ann Lee. Vol. 2"),
    book("c", "Works"),
  ])
  expect links(catalog) == ["a c 80 same", "b c 80 same"] and asked(catalog) == ["clash a b -10"]
}

const poems = book("a", "Works / Ann Lee. The poems", [isbn_i])
const plays = book("b", "Works / Ann Lee. The plays", [isbn_j])

test "records with ISBNs of their own stay apart when each says something else after the slash" {
  records: List<Record> = each(
    [book("a", "HIV / AIDS in Africa", [isbn_i]), book("b", "HIV / TB coinfection", [isbn_j])],
    [poems, plays],
    [poems, plays].map(record => Record { ..record, numbers: record.numbers + [isbn_k] }),
  )
  catalog = catalog_of(records)
  expect_no_match(catalog, "a", "b", "15 different")
  expect asked(catalog).is_empty()
}

test "a bare title joins one of two books that differ after the slash, and the other is a split" {
  catalog = catalog_of([poems, plays, book("c", "Works")])
  expect grouped(catalog) == ["a c", "b"] and links(catalog) == ["a c 80 same"]
  expect catalog.explain("a", "b").reason is :two_books(_)
  expect asked(catalog) == ["split b c 80"]
}

test "statements part no records if one only adds words, or one is missing" {
  paperback = book("b", each("Emma / by Ann Lee", "Emma"), [isbn_j])
  expect links(catalog_of([book("a", "Emma / Ann Lee.", [isbn_i]), paperback])) == ["a b 65 same"]
}

// Writes the line with a slash in each place that one could stand, and with none.
fn with_each_slash(line: Str) -> List<Text> {
  all = line.words().list()
  List.filled_by(all.size, at => "{all[..at].join(" ")} / {all[at..].join(" ")}") + [copy line]
}

test "other volumes are never linked, wherever each has its slash and whatever numbers they have" {
  line = each("Works N Ann Lee", "Works Ann Lee N", "N Works Lee", "Works part 3 Ann Lee N")
  (first, second) = each(("vol. 1", "vol. 2"), ("first book", "book II"))
  ours: List<StandardNumber> = each([], [isbn_i], [isbn_k])
  theirs: List<StandardNumber> = each([], [isbn_k])
  for a in with_each_slash(line.replace("N", first)) {
    for b in with_each_slash(line.replace("N", second)) {
      catalog = catalog_of([book("a", a, ours), book("b", b, theirs)])
      expect links(catalog).is_empty() and asked(catalog).is_empty()
      expect catalog.explain("a", "b").comparison.title is :other_volume
    }
  }
}

test "records with their own ISBNs and one other word are never linked, wherever their slashes are" {
  line = each("Works N Ann Lee", "Works Ann Lee N", "N Works Lee")
  shared: List<StandardNumber> = each([], [isbn_k], [oclc("42")])
  for a in with_each_slash(line.replace("N", "poems")) {
    for b in with_each_slash(line.replace("N", "plays")) {
      catalog = catalog_of([book("a", a, shared + [isbn_i]), book("b", b, shared + [isbn_j])])
      expect links(catalog).is_empty() and asked(catalog).is_empty()
    }
  }
}
