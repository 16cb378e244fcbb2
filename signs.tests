// Catalogs whose titles have signs in them that aren't letters.

import ./cases { expect_no_match, links, two_titles }

test "a sharp or a flat tells two works apart" {
  (a, b) = each(
    ("Prelude in C♯ minor", "Prelude in C minor"),
    ("Concerto in E♭ major", "Concerto in E major"),
  )
  expect_no_match(two_titles(a, b), "a", "b", "30 different")
}

test "a sharp may be typed as # and a flat as b, but not as a word" {
  expect links(two_titles("Programming in C♯", "Programming in C#")) == ["a b 80 same"]
  expect links(two_titles("Concerto in E♭ major", "Concerto in Eb major")) == ["a b 80 same"]

  (sign, word) = each(("E♭", "E flat"), ("C♯", "C sharp"))
  expect_no_match(two_titles("Sonata in {sign}", "Sonata in {word}"), "a", "b", "30 different")
}
