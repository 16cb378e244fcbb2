// Catalogs whose records differ in their authors. authors.tests compares the names by themselves.

import ./cases { book, catalog_of, grouped, links, oclc, two_authors }
import ./groups { Link }
import ./matching { Comparison, Record }

// People

test "dates and roles after a parenthesis don't part a person's books" {
  written = [
    "J.R.R. Tolkien",
    "Tolkien, J. R. R. (John Ronald Reuel), 1892-1973, author.",
    "Tolkien, J. R. R. (John Ronald Reuel) 1892-1973",
    "John Tolkien (editor) et al.",
  ]
  records = List.filled_by(4, at => book("{at}", "The Hobbit", authors: [written[at]]))
  expect links(catalog_of(records)) == ["0 1 80 same", "0 2 80 same", "0 3 80 same"]
}

test "two books aren't merged because each lists et al. or various authors" {
  filler = each("et al.", "[et al.]", "Various authors", "N/A")
  catalog = catalog_of([
    book("a", "Poems", authors: ["Smith, John", filler]),
    book("b", "Poems", authors: ["Jones, Mary", filler]),
  ])
  expect grouped(catalog) == ["a", "b"]
}

test "an et al. in brackets or capitals doesn't part a person's books" {
  written = each("John Smith ... [et al.]", "JOHN SMITH ET AL.")
  expect grouped(two_authors(written, "Smith, John")) == ["a b"]
}

test "a Jr. before the given name doesn't make one Smith agree with another" {
  expect grouped(two_authors("Smith, Jr., John", "Smith, Mary")) == ["a", "b"]
}

test "a suffix, an honorific or a date doesn't make two people one author" {
  (ours, theirs) = each(
    ("Van Dyke, Jr., Henry", "Van Dyke, Jr., Paul"),
    ("Smith, III, John", "Smith, III, Paul"),
    ("Smith, Prof., John", "Smith, Prof., Mary"),
    ("Smith (Jr.), John", "Smith, Mary"),
    ("John Smith, b. 1950", "Barbara Smith"),
    ("Smith, B. 1950-", "Smith, Carl"),
  )
  catalog = two_authors(ours, theirs)
  expect grouped(catalog) == ["a", "b"] and catalog.explain("a", "b").points == 35
}

test "a suffix or a date doesn't part a person's books" {
  (ours, theirs) = each(
    ("Van Dyke, Jr., Henry", "Henry Van Dyke"),
    ("Smith, III, John", "Smith, John"),
    ("Geoffrey Chaucer, d. 1400", "Chaucer, Geoffrey, d. 1400"),
    ("Marie de France, 12th century", "Marie de France"),
    ("Van Dyke, M.D.", "Van Dyke, Mary D."),
  )
  expect links(two_authors(ours, theirs)) == ["a b 80 same"]
}

// Bodies

const ecology = book("c", "Annual report", authors: ["Washington (State). Department of Ecology"])

const fisheries =
  book("d", "Annual report", authors: ["Washington (State). Department of Fisheries"])

test "the reports of two agencies stay apart, and those of one agency join" {
  expect grouped(catalog_of([ecology, fisheries])) == ["c", "d"]

  duplicate =
    book("h", "Annual report", authors: ["WASHINGTON (State). Dept. of Ecology, issuing body."])
  catalog = catalog_of([ecology, fisheries, duplicate])
  expect grouped(catalog) == ["c h", "d"] and links(catalog) == ["c h 80 same"]
}

test "a state's agency, a city's agency and the state are three authors" {
  catalog = catalog_of([
    book("x", "Annual report", authors: ["New York (State). Department of Health"]),
    book("y", "Annual report", authors: ["New York (N.Y.). Department of Health"]),
    book("z", "Annual report", authors: ["New York (State)"]),
  ])
  expect grouped(catalog) == ["x", "y", "z"]
}

test "a shared number joins two agencies' reports, and the evidence says that the authors differ" {
  catalog =
    catalog_of([ecology, fisheries].map(record => Record { ..record, numbers: [oclc("42")] }))
  found = Comparison { numbers: :shared, title: :same, authors: :different, year: :same }
  expect catalog.group_of("c")?.evidence
    == [Link { first: "c", second: "d", basis: :matched(found), strength: 85 }]
}

// Records that are one year apart still match, so each group has two years of one agency's reports.
test "ten years of reports from thirty agencies, in four libraries, are grouped by agency" {
  var records = List<Record>()
  for agency in 0..30 {
    for year in 2000..2010 {
      for library in 0..4 {
        author = "Washington (State). District {agency}"
        records.push(book("{year}/{agency}/{library}", "Annual report", [], i32(year), [author]))
      }
    }
  }

  expect Set.of(catalog_of(records).groups().map(group => group.members))
    == Set.of(records.chunks(8).map(copies => copies.map(record => record.id)))
}
