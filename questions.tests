import random
import ./cases { asked, asked_for, book, catalog_of, different, isbn, lccn, oclc, same }
import ./clusters { Catalog }
import ./matching { Record }

test "a bare title's link is asked about until it's ruled on, and again if that's withdrawn" {
  var catalog = catalog_of(cases.rings)
  group = catalog.groups()[0].id
  first = catalog.questions()
  expect first == [
    Question {
      kind: :weak_link,
      first: "a",
      second: "c",
      first_group: group,
      second_group: group,
      points: 70,
      comparison: Comparison {
        numbers: :unknown,
        title: :subtitle_omitted,
        authors: :shared,
        year: :same,
      },
    },
  ]

  _ = catalog.rule(different("a", "c"))
  expect asked(catalog) == ["weak_link b c 70"]
  _ = catalog.rule(same("b", "c"))
  expect asked(catalog).is_empty()

  _ = catalog.withdraw("a", "c")
  _ = catalog.withdraw("b", "c")
  expect catalog.questions() == first
}

test "a link between years that nearly agree is weak, and one to an undated record isn't" {
  expect asked(catalog_of(cases.reports)) == ["weak_link h i 70"]
}

test "a shared number makes up for nearly agreeing, but not for titles that differ" {
  for (title, year, numbers, expected) in [
    ("Hobit", 1994, 0, "weak_link a b 65"),
    ("Hobit", 1995, 1, ""),
    ("Hobbit : a tale", 1994, 1, ""),
    ("", 1994, 1, ""),
    ("Emma", 1994, 1, "weak_link a b 80"),
  ] {
    catalog = catalog_of([
      book("a", "Hobbit", [oclc("42")]),
      book("b", title, List.filled(numbers, oclc("42")), i32(year)),
    ])
    expect catalog.groups().size == 1 and asked(catalog).join("") == expected
  }
}

test "a record's questions are those of its whole group" {
  catalog = catalog_of(cases.reports + cases.rings, [same("a", "absent")])
  expect asked(catalog) == ["weak_link a c 70", "weak_link h i 70"]
  expect asked_for(catalog, "k") == ["weak_link h i 70"]
  expect catalog.questions_for("b").is_empty()

  id = each("x", "absent", "")
  expect catalog.questions_for(id) fails :unknown_record(refused) and refused == id
}

test "a group's first clash is asked about, and either answer settles the rest of it" {
  var catalog = catalog_of(cases.works)
  expect asked(catalog) == ["clash v1 v2 40", "weak_link s v1 80", "weak_link s v2 80"]
  _ = catalog.rule(each(same("v1", "v2"), different("v1", "v2")))
  expect asked(catalog) == ["weak_link s v1 80"]
}

test "two books clash when a set's number chains them, with or without volume numbers" {
  records = cases.rings.map(each => Record { ..each, numbers: each.numbers + [oclc("42")] })
  expect asked(catalog_of(records)) == ["clash a b 15"]
  expect asked(catalog_of(records + cases.works))[0] == "clash a b 15"
  expect asked(catalog_of(records + cases.works + [book("A", "Works, vol. 2", [oclc("42")])]))[0]
    == "clash A v1 40"
}

test "a ruling hides a clash only if it's on the way between the two" {
  off_the_way = catalog_of(cases.works + [book("a", "Emma, vol. 3")], [same("a", "w1")])
  expect asked(off_the_way)[0] == "clash v1 v2 40"
  expect asked(catalog_of(cases.works, [same("s", "v1")])) == ["weak_link s v2 80"]
}

test "records that share a number without matching are a split, until it's answered" {
  var catalog = catalog_of(cases.wars)
  expect catalog.questions() == [
    Question {
      kind: :split,
      first: "p",
      second: "q",
      first_group: catalog.groups()[0].id,
      second_group: catalog.groups()[1].id,
      points: 45,
      comparison: Comparison {
        numbers: :shared,
        title: :different,
        authors: :shared,
        year: :different,
      },
    },
  ]

  _ = catalog.rule(each(same("p", "q"), different("p", "q")))
  expect asked(catalog).is_empty()
}

test "a ruling on an absent record settles a split while that record is tied to its group" {
  var catalog = catalog_of(cases.wars, [same("p", "x"), different("q", "x")])
  expect asked(catalog).is_empty() and catalog.questions_for(each("p", "q")).is_empty()
  _ = catalog.withdraw("p", "x")
  expect asked(catalog) == ["split p q 45"]
}

test "a hardback and a paperback are a split while their subtitles keep them apart" {
  var catalog = catalog_of(cases.dunes)
  expect asked(catalog) == ["split d e 65"]
  _ = catalog.remove(["f", "g"])
  expect catalog.groups().size == 1 and asked(catalog).is_empty()
}

test "a split is the pair with the most points" {
  catalog = catalog_of(cases.wars + [book("z", "War and peace", [isbn("9780140447934")], 1992)])
  expect asked(catalog) == ["split p q 45"]

  // This has no author, so its year doesn't quite make it a match for q.
  closer = Record { ..book("z", "War and peace", [isbn("9780140447934")], 1996), authors: [] }
  expect asked(catalog_of(cases.wars + [closer])) == ["split q z 55"]
}

test "records that clash, or whose numbers only look alike, aren't a split" {
  books = cases.rings[..2].map(each => Record { ..each, numbers: each.numbers + [oclc("42")] })
  expect asked(catalog_of(books)).is_empty()
  expect asked(catalog_of(cases.works[1..])).is_empty()

  alike = [book("a", "Emma", [lccn("79139101")]), book("b", "Dune", [oclc("79139101")])]
  expect asked(catalog_of(alike)).is_empty()
}

test "questions come by kind and then by pair, whatever order the records came in" {
  var records = cases.rings + cases.works + cases.wars + cases.dunes + cases.reports
  var rng = random.new(each(0..20)), catalog = Catalog()
  rng.shuffle(edit records)
  for record in records { _ = catalog.put([record]) }

  expect asked(catalog) == [
    "clash v1 v2 40",
    "split d e 65",
    "split p q 45",
    "weak_link a c 70",
    "weak_link h i 70",
    "weak_link s v1 80",
    "weak_link s v2 80",
  ]
  expect asked_for(catalog, "g") == ["split d e 65"]
  expect catalog.questions_for("b").is_empty()
  expect catalog.questions_for("x") fails :unknown_record("x")
  expect catalog.explain("a", "a") fails :self_comparison("a")
  expect catalog.explain("a", "x") fails :unknown_record("x")
}
