// The limits that README.md gives, and whether a question finds each. The owner has accepted them
// all. questions.tests has those on wrong rulings and on numbers that are wrongly shared.

import ./cases {
  asked, book, catalog_of, different, expect_no_match, grouped, isbn, isbn_i, isbn_j, links,
  members, oclc, same, two_authors, two_titles,
}
import ./clusters { Catalog, IgnoredNumber }
import ./matching { Record }

fn expect_linked_unasked(catalog: Catalog, link: Str) {
  expect links(catalog) == [link] and asked(catalog).is_empty()
}

fn expect_apart_unasked(catalog: Catalog, points_and_title: Str) {
  expect_no_match(catalog, "a", "b", points_and_title)
  expect asked(catalog).is_empty()
}

// Wrong merges

test "a record with only the set's ISBN, or every volume's, chains two books until a ruling" {
  own_isbns = each(List<Text>(), ["9780261102361", "9780261102378"])
  set = book("s", "The lord of the rings", (own_isbns + ["9780261102385"]).map(isbn))
  var catalog = catalog_of(cases.boxed_set + [set])
  expect grouped(catalog) == ["a b s"] and asked(catalog)[0] == "clash a b 15"
  expect members(catalog.rule(different("a", "b")).groups) == ["a s", "b"]
}

test "a bare title still chains volumes through the set's ISBN, or if they have no ISBNs" {
  set = isbn("9780261102385")
  var catalog =
    catalog_of(cases.rings.map(each => Record { ..each, numbers: each.numbers + [set] }))
  expect links(catalog) == ["a c 120 subtitle_omitted", "b c 120 subtitle_omitted"]
  expect asked(catalog) == ["clash a b 15"]

  _ = catalog.put(cases.rings.map(each => Record { ..each, numbers: [] }))
  expect links(catalog) == ["a c 70 subtitle_omitted", "b c 70 subtitle_omitted"]
  expect asked(catalog) == ["weak_link a c 70", "weak_link b c 70"]
}

test "a record with no volume number chains other volumes through their set's number" {
  catalog = catalog_of(cases.works)
  expect catalog.groups().size == 1 and asked(catalog)[0] == "clash v1 v2 40"
}

test "volumes with no volume numbers that are read merge through their set's number" {
  (ours, theirs) =
    each(("Works, part A", "Works, part B"), ("Works v1", "Works v2"), ("Works #1", "Works #2"))
  catalog = two_titles(ours, theirs, [oclc("42")])
  expect grouped(catalog) == ["a b"] and asked(catalog) == ["weak_link a b 80"]
}

test "the reports for two years running are one book" {
  catalog = catalog_of(cases.reports[..2])
  expect links(catalog) == ["h i 70 same"] and asked(catalog) == ["weak_link h i 70"]
}

test "what follows a slash can be lost" {
  expect_linked_unasked(
    two_titles("Works / Ann Lee. The poems", "Works / Ann Lee. The plays"),
    "a b 80 same",
  )

  books = catalog_of([book("a", "Either / or", [isbn_i]), book("b", "Either", [isbn_j])])
  expect_linked_unasked(books, "a b 65 same")
}

test "punctuation in a number, or a natural sign, tells no titles apart" {
  (ours, theirs) =
    each(("Sonatas 1-2", "Sonatas 12"), ("Concerto in B♮ major", "Concerto in B major"))
  expect_linked_unasked(two_titles(ours, theirs), "a b 80 same")
}

test "some different people and bodies count as one author" {
  (ours, theirs) = each(
    ("Smith, John, 1900-1950", "Smith, John, 1960-"),
    ("Smith, J. (John)", "Smith, J. (Jane)"),
    ("101st Airborne Division", "82nd Airborne Division"),
    ("Ohio University", "Ohio State University"),
    ("Ministry of Health (Kenya)", "Ministry of Health (Uganda)"),
    ("Pius, II, Pope", "Pius, IV, Pope"),
    ("Smith (1950-), John", "Smith, Mary"),
    ("John Smith, M.D.", "Mary Smith"),
  )
  expect_linked_unasked(two_authors(ours, theirs), "a b 80 same")
}

test "a shortened name chains two people" {
  var catalog = catalog_of([
    book("a", "Poems", [isbn_i], authors: ["Smith, John"]),
    book("b", "Poems", [isbn_j], authors: ["Smith, Jane"]),
  ])
  expect_apart_unasked(catalog, "20 same")

  _ = catalog.put([book("c", "Poems", authors: ["Smith, J."])])
  expect links(catalog) == ["a c 80 same", "b c 80 same"] and asked(catalog).is_empty()
}

// Missed duplicates

test "a hardback and a paperback stay apart if their subtitles differ, until a ruling" {
  (hardback, paperback) = (isbn("9780261102361"), isbn("9780261102378"))
  var catalog = catalog_of([book("a", "Dune", [hardback]), book("b", "Dune", [paperback])])
  expect links(catalog) == ["a b 65 same"]

  _ = catalog.put([
    book("c", "Dune : a novel", [hardback]),
    book("d", "Dune : the classic", [paperback]),
  ])
  expect links(catalog) == ["a c 120 subtitle_omitted", "b d 120 subtitle_omitted"]
  expect asked(catalog) == ["split a b 65"]
  expect members(catalog.rule(same("a", "b")).groups) == ["a b c d"]
}

test "no question finds a hardback and a paperback whose only records are worded differently" {
  (ours, theirs) =
    each(("Dune : a novel", "Dune : the classic"), ("Emma / Ann Lee", "Emma / by A. Lee"))
  printings = catalog_of([book("a", ours, [isbn_i]), book("b", theirs, [isbn_j])])
  expect_apart_unasked(printings, "15 different")
}

test "a record dated a year from one of a book's far-apart printings stays out" {
  catalog = catalog_of([
    book("a", "Emma", [isbn_i], 1990),
    book("b", "Emma", [isbn_i], 2010),
    book("c", "Emma", year: 2009),
  ])
  expect grouped(catalog) == ["a b", "c"] and asked(catalog).is_empty()
}

test "what only reads as a volume number parts a book's records, even with one ISBN" {
  (ours, theirs) = each(
    ("Henry IV, part 1", "Henry IV, part 1 (Arden Shakespeare, vol. 12)"),
    ("Works / V. I. Lenin", "Works, vol. 2"),
    ("Yearbook 1994, vol. 2", "Year book 1994, vol. 2"),
  )
  expect_apart_unasked(two_titles(ours, theirs, [each(isbn_i, oclc("42"))]), "40 other_volume")
}

test "some ways of writing one title differ" {
  (ours, theirs) = each(
    ("The V-2 rocket", "The V2 rocket"),
    ("Gone : no one is safe", "Gone"),
    ("紅樓夢：小說", "紅樓夢"),
    ("Either / or / Kierkegaard", "Either/or"),
    ("The little prince", "Le petit prince = The little prince"),
    ("Sonata in E♭", "Sonata in E flat"),
    ("Sonata in C♯", "Sonata in C sharp"),
    ("Java™ in a nutshell", "JavaTM in a nutshell"),
    ("The A.B.C. murders", "The ABC murders"),
  )
  expect_apart_unasked(two_titles(ours, theirs), "30 different")
}

test "an ASCII mark starts a subtitle in any script" {
  catalog = two_titles("紅樓夢 : 小說", "紅樓夢")
  expect links(catalog) == ["a b 70 subtitle_omitted"] and asked(catalog) == ["weak_link a b 70"]
}

test "some ways of writing one name differ" {
  (ours, theirs) = each(
    ("John Smith, ed.", "John Smith"),
    ("John Smith, 1950-, ed.", "John Smith"),
    ("Prof. John Smith", "John Smith"),
    ("Dante Alighieri, 1265-1321, creator", "Dante Alighieri"),
    ("John Smith, M.D.", "John Smith"),
    ("Smith (Jr.) John", "John Smith"),
    ("Tolkien JRR", "Tolkien, J.R.R."),
    ("Mao Zedong", "Mao, Zedong"),
    ("DeLillo, Don", "De Lillo, Don"),
    ("New York (N.Y.). Department of Health", "New York (NY). Department of Health"),
  )
  expect_apart_unasked(two_authors(ours, theirs), "35 same")
}

test "a listed role after a date is left out" {
  expect_linked_unasked(
    two_authors("Dante Alighieri, 1265-1321, author", "Dante Alighieri"),
    "a b 80 same",
  )
}

test "a nine-digit number isn't an ISBN" {
  number = isbn("261102214")
  var catalog = Catalog()
  changes =
    catalog.put([book("a", "Emma", [number]), book("b", "Persuasion", [isbn("0261102214")])])
  expect changes.ignored_numbers == [IgnoredNumber { record: "a", number }]
  expect_apart_unasked(catalog, "30 different")
}

test "no question finds a duplicate with no shared number whose other fields fall short" {
  (other, expected) = each(
    (book("b", ""), "40 unknown"),
    (book("b", "Hobbit", authors: []), "55 same"),
    (book("b", "Hobbit", year: 1996), "45 same"),
    (book("b", "Hobbit : a tale", year: none), "55 subtitle_omitted"),
    (book("b", "Hobbit : a tale", year: 1995), "60 subtitle_omitted"),
  )
  expect_apart_unasked(catalog_of([book("a", "Hobbit"), other]), expected)
}
