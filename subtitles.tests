// Catalogs whose titles have subtitles or brackets.

import ./cases { grouped, isbn, links, two_titles }

test "brackets and capitals don't part the records of one book" {
  (ours, theirs) = each(
    ("[A tale of two cities]", "A tale of two cities"),
    ("Works, vol. [2]", "Works, vol. 2"),
    ("[Emma] : a novel", "Emma"),
    ("Frankenstein, Or, The Modern Prometheus", "Frankenstein"),
  )
  catalog = two_titles(ours, theirs)
  expect grouped(catalog) == ["a b"]
}

test "a subtitle may be left out, though it makes a volume number with the word before it" {
  (ours, theirs) = each(
    ("Henry V", "Henry V : three essays"),
    ("The jungle book", "The jungle book : two stories"),
    ("Safety first", "Safety first : part of the job"),
  )
  expect links(two_titles(ours, theirs)) == ["a b 70 subtitle_omitted"]
  expect links(two_titles(ours, theirs, [isbn("9780261102361")])) == ["a b 120 subtitle_omitted"]
}

test "a whole title is still read across its marks, and a subtitle's own volume still counts" {
  (ours, theirs) = each(
    ("Works, vol. [2]", "Works, v. II"),
    ("The jungle book : two stories", "The jungle book, two stories"),
  )
  expect links(two_titles(ours, theirs)) == ["a b 80 same"]
  expect grouped(two_titles("Poems", "Poems : second book")) == ["a", "b"]
}
