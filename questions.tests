import ./cases { book, catalog_of, different, isbn, oclc, same }
import ./clusters { Catalog }

fn described(list: [Question]) -> List<Text> {
  list.map(each => "{each.kind.name} {each.first} {each.second} {each.points}")
}

fn asked(catalog: Catalog) -> List<Text> { described(catalog.questions()) }

test "a bare title's link is asked about until it's ruled on, and again if that's withdrawn" {
  var catalog = catalog_of(cases.rings)
  group = catalog.groups()[0].id
  first = catalog.questions()
  expect first == [
    Question {
      kind: :weak_link,
      first: "a",
      second: "c",
      first_group: group,
      second_group: group,
      points: 70,
      comparison: Comparison {
        numbers: :unknown,
        title: :subtitle_omitted,
        authors: :shared,
        year: :same,
      },
    },
  ]

  _ = catalog.rule(different("a", "c"))
  expect asked(catalog) == ["weak_link b c 70"]
  _ = catalog.rule(same("b", "c"))
  expect asked(catalog).is_empty()

  _ = catalog.withdraw("a", "c")
  _ = catalog.withdraw("b", "c")
  expect catalog.questions() == first
}

test "a link between years that nearly agree is weak, and one to an undated record isn't" {
  expect asked(catalog_of(cases.reports)) == ["weak_link h i 70"]
}

test "a shared number makes up for nearly agreeing, but not for titles that differ" {
  for (title, year, numbers, expected) in [
    ("Hobit", 1994, 0, "weak_link a b 65"),
    ("Hobit", 1995, 1, ""),
    ("Hobbit : a tale", 1994, 1, ""),
    ("", 1994, 1, ""),
    ("Emma", 1994, 1, "weak_link a b 80"),
  ] {
    catalog = catalog_of([
      book("a", "Hobbit", [oclc("42")]),
      book("b", title, List.filled(numbers, oclc("42")), i32(year)),
    ])
    expect catalog.groups().size == 1 and asked(catalog).join("") == expected
  }
}

test "a record's questions are those of its whole group" {
  catalog = catalog_of(cases.reports + cases.rings, [same("a", "absent")])
  expect asked(catalog) == ["weak_link a c 70", "weak_link h i 70"]
  expect described(catalog.questions_for("k")) == ["weak_link h i 70"]
  expect catalog.questions_for("b").is_empty()

  id = each("x", "absent", "")
  expect catalog.questions_for(id) fails :unknown_record(refused) and refused == id
}
