// Catalogs whose titles have signs in them that aren't letters.

import ./cases { expect_no_match, links, two_titles }
import ./words

test "a sharp or a flat tells two works apart" {
  (a, b) = each(
    ("Prelude in C♯ minor", "Prelude in C minor"),
    ("Concerto in E♭ major", "Concerto in E major"),
  )
  expect_no_match(two_titles(a, b), "a", "b", "30 different")
}

test "a sharp may be typed as # and a flat as b" {
  expect links(two_titles("Programming in C♯", "Programming in C#")) == ["a b 80 same"]
  expect links(two_titles("Concerto in E♭ major", "Concerto in Eb major")) == ["a b 80 same"]
}

test "works in any two keys are linked just if the keys are the same" {
  title = each("Sonata in K major", "Sonata (K)", "Sonate K-Dur / Ann Lée", "K")
  var keys = List<(Text, Text)>()
  for note in "ABCDEFG".chars {
    for (sign, typed) in [("", ""), ("♯", "#"), ("#", "#"), ("♭", "b"), ("b", "b")] {
      keys.push(("{note}{sign}", "{note}{typed}"))
    }
  }

  for (ours, our_key) in keys {
    for (theirs, their_key) in keys {
      catalog = two_titles(title.replace("K", ours), title.replace("K", theirs))
      expect (links(catalog) == ["a b 80 same"]) == (our_key == their_key)
    }
  }
}

test "a sharp or a flat is read as it's typed, in any text" (before: Text, after: Text) {
  for (sign, typed) in [("♯", "#"), ("♭", "b")] {
    expect words.split("{before}{sign}{after}") == words.split("{before}{typed}{after}")
  }
}

test "a trademark sign hides no duplicate" {
  marked = "Java{each("™", "℠")} in a nutshell"
  expect links(two_titles("Java in a nutshell", marked)) == ["a b 80 same"]
}

// Titles and names are both read by `words.split`.
test "each sign of ownership is punctuation, in any text" (before: Text, after: Text) {
  for sign in "®©℗™℠".chars {
    expect words.split("{before}{sign}{after}") == words.split("{before} {after}")
  }
}
