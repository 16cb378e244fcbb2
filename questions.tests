import ./cases { book, catalog_of, different, isbn, oclc, same }
import ./clusters { Catalog }
import ./matching { Record }

fn described(list: [Question]) -> List<Text> {
  list.map(each => "{each.kind.name} {each.first} {each.second} {each.points}")
}

fn asked(catalog: Catalog) -> List<Text> { described(catalog.questions()) }

test "a bare title's link is asked about until it's ruled on, and again if that's withdrawn" {
  var catalog = catalog_of(cases.rings)
  group = catalog.groups()[0].id
  first = catalog.questions()
  expect first == [
    Question {
      kind: :weak_link,
      first: "a",
      second: "c",
      first_group: group,
      second_group: group,
      points: 70,
      comparison: Comparison {
        numbers: :unknown,
        title: :subtitle_omitted,
        authors: :shared,
        year: :same,
      },
    },
  ]

  _ = catalog.rule(different("a", "c"))
  expect asked(catalog) == ["weak_link b c 70"]
  _ = catalog.rule(same("b", "c"))
  expect asked(catalog).is_empty()

  _ = catalog.withdraw("a", "c")
  _ = catalog.withdraw("b", "c")
  expect catalog.questions() == first
}

test "a link between years that nearly agree is weak, and one to an undated record isn't" {
  expect asked(catalog_of(cases.reports)) == ["weak_link h i 70"]
}

test "a shared number makes up for nearly agreeing, but not for titles that differ" {
  for (title, year, numbers, expected) in [
    ("Hobit", 1994, 0, "weak_link a b 65"),
    ("Hobit", 1995, 1, ""),
    ("Hobbit : a tale", 1994, 1, ""),
    ("", 1994, 1, ""),
    ("Emma", 1994, 1, "weak_link a b 80"),
  ] {
    catalog = catalog_of([
      book("a", "Hobbit", [oclc("42")]),
      book("b", title, List.filled(numbers, oclc("42")), i32(year)),
    ])
    expect catalog.groups().size == 1 and asked(catalog).join("") == expected
  }
}

test "a record's questions are those of its whole group" {
  catalog = catalog_of(cases.reports + cases.rings, [same("a", "absent")])
  expect asked(catalog) == ["weak_link a c 70", "weak_link h i 70"]
  expect described(catalog.questions_for("k")) == ["weak_link h i 70"]
  expect catalog.questions_for("b").is_empty()

  id = each("x", "absent", "")
  expect catalog.questions_for(id) fails :unknown_record(refused) and refused == id
}

test "a group's first clash is asked about, and either answer settles the rest of it" {
  var catalog = catalog_of(cases.works)
  expect asked(catalog) == ["clash v1 v2 40", "weak_link s v1 80", "weak_link s v2 80"]
  _ = catalog.rule(each(same("v1", "v2"), different("v1", "v2")))
  expect asked(catalog) == ["weak_link s v1 80"]
}

test "two books clash when a set's number chains them, with or without volume numbers" {
  records = cases.rings.map(each => Record { ..each, numbers: each.numbers + [oclc("42")] })
  expect asked(catalog_of(records)) == ["clash a b 15"]
  expect asked(catalog_of(records + cases.works))[0] == "clash a b 15"
  expect asked(catalog_of(records + cases.works + [book("A", "Works, vol. 2", [oclc("42")])]))[0]
    == "clash A v1 40"
}

test "a ruling hides a clash only if it's on the way between the two" {
  off_the_way = catalog_of(cases.works + [book("a", "Emma, vol. 3")], [same("a", "w1")])
  expect asked(off_the_way)[0] == "clash v1 v2 40"
  expect asked(catalog_of(cases.works, [same("s", "v1")])) == ["weak_link s v2 80"]
}
