import ./cases { book, catalog_of, different, isbn, same }
import ./clusters { Catalog }

fn described(link: Link) -> Text { "{link.first} {link.second} {link.strength}" }

// Gives the points and then the reason.
fn told(catalog: Catalog, first: Str, second: Str) -> Text {
  explanation = catalog.explain(first, second)
  reason = match explanation.reason {
    :together(links) => "together by {links.map(described).join(", ")}"
    :ruled_apart(ruling) => "ruled apart by {ruling.first} {ruling.second}"
    :no_match => "no match"
    :two_books(found) =>
      "two books {found.books.first} {found.books.second}, despite {described(found.strongest)}"
    :years(strongest) => "years, despite {described(strongest)}"
  }

  "{explanation.points}: {reason}"
}

test "a match is passed over for two books, until a ruling parts their groups" {
  var catalog = catalog_of(cases.rings)
  (first, second) = each(("a", "b"), ("b", "a"))
  expect told(catalog, first, second) == "15: two books a b, despite b c 70"
  expect catalog.explain(first, second).comparison
    == Comparison { numbers: :different, title: :different, authors: :shared, year: :same }

  _ = catalog.rule(different("c", "a"))
  expect catalog.explain(first, second).reason == :ruled_apart(different("a", "c"))
}

test "the links lead from the first record given to the second" {
  catalog = catalog_of(cases.works)
  expect told(catalog, "w1", "w2") == "40: together by v1 w1 130, s v1 80, s v2 80, v2 w2 130"
  expect told(catalog, "w2", "w1") == "40: together by v2 w2 130, s v2 80, s v1 80, v1 w1 130"
}

test "records that only share a number are no match, until a ruling joins them" {
  expect told(catalog_of(cases.wars), "r", "q") == "45: no match"
  expect told(catalog_of(cases.wars, [same("p", "q")]), "r", "q")
    == "45: together by p r 130, p q 131"
}

test "rulings on an absent record join two records or part them" {
  expect told(catalog_of(cases.wars, [same("p", "x"), different("q", "x")]), "r", "q")
    == "45: ruled apart by q x"
  expect told(catalog_of(cases.wars, [same("p", "x"), same("q", "x")]), "r", "q")
    == "45: together by p r 130, p x 131, q x 131"
}

test "a likely match is apart because other members are two books, until those are removed" {
  var catalog = catalog_of(cases.dunes)
  expect told(catalog, "d", "e") == "65: two books f g, despite d e 65"
  _ = catalog.remove(["f", "g"])
  expect told(catalog, "d", "e") == "65: together by d e 65"
}

test "a yearbook's volumes are apart because of their years" {
  expect told(catalog_of(cases.reports), "h", "j") == "45: years, despite i j 70"
}

test "two books that nothing matches are just no match" {
  expect told(catalog_of(cases.rings[..2]), "a", "b") == "15: no match"
}

test "the first pair of two books may start in either group" {
  more = [
    book("a", "Dune : the classic", [isbn("9780801950773")]),
    book("z", "Dune : a novel", [isbn("9780441172719")]),
  ]
  (first, second) = each(("d", "e"), ("e", "d"))
  expect told(catalog_of(cases.dunes + more), first, second) == "65: two books a f, despite d e 65"
}

test "an explanation needs two records that are loaded" {
  var catalog = catalog_of(cases.rings, [same("a", "absent")])
  _ = catalog.remove(["c"])
  expect catalog.explain("a", "a") fails :self_comparison("a")

  id = each("x", "absent", "c", "")
  (first, second) = each(("a", id), (id, "a"), (id, id))
  expect catalog.explain(first, second) fails :unknown_record(refused) and refused == id
}
