// Catalogs with several editions of one book.

import ./cases { asked, book, catalog_of, grouped, isbn_i, isbn_j, isbn_k, links, oclc }
import ./matching { Record }

const printings: List<Record> = [
  book("a", "Emma", [isbn_i], 1990),
  book("b", "Emma", [isbn_i], 2010),
]

test "an undated record joins two printings, and doesn't bring in the editions between them" {
  var catalog = catalog_of(
    printings + [
      book("c", "Emma", [isbn_j], 1995),
      book("d", "Emma", [isbn_k], 2000),
      book("u", "Emma", year: none),
    ]
  )
  expect grouped(catalog) == ["a b u", "c", "d"]
  expect links(catalog) == ["a b 95 same", "a u 65 same"] and asked(catalog).is_empty()

  explanation = catalog.explain("a", "c")
  expect explanation.points == 30 and explanation.reason is :years(_)

  _ = catalog.put([book("e", "Emma", year: 2010), book("f", "Emma", year: 2009)])
  expect grouped(catalog) == ["a b e u", "c", "d", "f"]
  expect links(catalog) == ["a b 95 same", "b e 80 same", "a u 65 same"]
}

test "a mistyped year doesn't merge the years that follow" {
  catalog = catalog_of([
    book("a", "Emma", [oclc("1234")], 1994),
    book("b", "Emma", [oclc("1234")], 9999),
    book("c", "Emma", year: 1995),
    book("d", "Emma", year: 1996),
    book("e", "Emma", year: 1997),
  ])
  expect grouped(catalog) == ["a b", "c d", "e"]
  expect links(catalog) == ["a b 95 same", "c d 70 same"] and asked(catalog) == ["weak_link c d 70"]
}

test "two editions that share only their first year are a split" {
  catalog =
    catalog_of(printings + [book("c", "Emma", [isbn_j], 1990), book("d", "Emma", [isbn_j], 1995)])
  expect grouped(catalog) == ["a b", "c d"]
  expect asked(catalog) == ["split a c 65"]
}
