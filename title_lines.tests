// Catalogs whose libraries send the whole title line, with a slash or an equals sign in it.

import ./cases { book, catalog_of }
import ./clusters { Catalog }

// Gives each link of the evidence, with its points and how its titles agree.
fn links(catalog: Catalog) -> List<Text> {
  catalog.groups().flat_map(group => group.evidence).map(link => {
    :matched(comparison) = link.basis else panic("there are no rulings")
    "{link.first} {link.second} {link.strength} {comparison.title.name}"
  })
}

fn asked(catalog: Catalog) -> List<Text> {
  catalog.questions().map(each => "{each.kind.name} {each.first} {each.second}")
}

fn two_titles(a: Str, b: Str) -> Catalog { catalog_of([book("a", a), book("b", b)]) }

fn expect_no_match(catalog: Catalog, first: Str, second: Str, expected: Str) {
  explanation = catalog.explain(first, second)
  expect explanation.reason is :no_match
  expect "{explanation.points} {explanation.comparison.title.name}" == expected
}

test "a translated title is a subtitle only in a title that has no other" {
  both = "Le petit prince = The little prince"
  for catalog in [two_titles("Le petit prince", both), two_titles("{both} : a story", both)] {
    expect links(catalog) == ["a b 70 subtitle_omitted"] and asked(catalog) == ["weak_link a b"]
  }

  expect_no_match(two_titles("E = mc2", "E"), "a", "b", "30 different")
}
