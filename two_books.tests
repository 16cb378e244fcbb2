// Catalogs with records that are plainly two books, such as a set's volumes with their own ISBNs.

import ./cases { book, catalog_of, grouped, isbn, lccn, links, members, same }
import ./clusters { Catalog, IgnoredNumber }
import ./matching { Record }

// Two books never match.

const towers = cases.boxed_set[0]
const king = cases.boxed_set[1]

test "two books stay apart, though they share their set's ISBN" {
  expect grouped(catalog_of([towers, king])) == ["a", "b"]

  duplicate = book("e", "Two towers", [isbn("0261102362")], authors: ["A. Lee"])
  catalog = catalog_of([towers, king, duplicate])
  expect grouped(catalog) == ["a e", "b"] and links(catalog) == ["a e 130 same"]
}

test "two books that share their set's title and LCCN are joined only by a ruling" {
  var catalog = catalog_of([towers, king].map(record => Record {
    ..record,
    title: "The lord of the rings : {record.title.lower_ascii()}",
    numbers: record.numbers + [lccn("94-1234")],
  }))

  expect grouped(catalog) == ["a", "b"]
  expect members(catalog.rule(same("a", "b")).groups) == ["a b"]
  expect members(catalog.withdraw("a", "b").groups) == ["a", "b"]
}

test "a malformed ISBN doesn't make two records two books" {
  retitled =
    book("f", "Lord of the rings, second part", [isbn("9780261102361"), isbn("9780261102379")])
  var catalog = Catalog()
  changes = catalog.put([towers, retitled])
  expect changes.ignored_numbers == [IgnoredNumber { record: "f", number: retitled.numbers[1] }]
  expect members(changes.groups) == ["a f"] and links(catalog) == ["a f 80 different"]
}

test "a book's own ISBN counts, though its note starts with a digit" {
  noted = book("a", towers.title, [isbn("9780261102361 1st ed."), isbn("9780261102385 (set)")])
  expect grouped(catalog_of([noted, king])) == ["a", "b"]
}

test "records with one title match, though each has an ISBN of its own" {
  other = book("g", "Two towers", [isbn("9780261102378"), isbn("9780261102385")])
  expect links(catalog_of([towers, other])) == ["a g 130 same"]
}

// A match with no shared number doesn't chain them.

test "a title with no subtitle joins one of two books, and doesn't chain them" {
  var catalog = Catalog(), waiting = copy cases.rings
  while not waiting.is_empty() { _ = catalog.put([waiting.remove(each(0..waiting.size))]) }
  expect grouped(catalog) == ["a c", "b"] and links(catalog) == ["a c 70 subtitle_omitted"]

  first = catalog.groups()
  _ = catalog.remove(["a"])
  expect grouped(catalog) == ["b c"] and links(catalog) == ["b c 70 subtitle_omitted"]
  expect catalog.put(cases.rings[..1]).groups == first
  expect first.all(group => catalog.trace(group.id)?.is_current == true)
}

test "two books stay apart, though the match that would chain them is between bare titles" {
  bare = [
    book("d", "The lord of the rings", [isbn("9780261102361")]),
    book("e", "The lord of the rings", [isbn("9780261102378")]),
  ]
  catalog = catalog_of(cases.rings + bare)
  expect links(catalog) == ["a d 120 subtitle_omitted", "c d 80 same", "b e 120 subtitle_omitted"]
}

test "a ruling chooses which of two books a bare title joins, or joins the two" {
  var catalog = catalog_of(cases.rings)
  _ = catalog.rule(same("b", "c"))
  expect grouped(catalog) == ["a", "b c"] and links(catalog) == ["b c 131 ruled"]

  _ = catalog.withdraw("b", "c")
  _ = catalog.put([Record { ..cases.rings[1], id: "f" }])
  _ = catalog.rule(same("a", "b"))
  expect links(catalog) == ["a b 131 ruled", "b f 130 same", "a c 70 subtitle_omitted"]
}
