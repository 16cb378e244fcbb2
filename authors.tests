// Compares two names, and checks that their order doesn't matter.
fn agree(a: Str, b: Str) -> Bool {
  first = parse(a) else return false
  second = parse(b) else return false
  expect could_be_same(first, second) == could_be_same(second, first)
  could_be_same(first, second)
}

test "a name may be inverted, shortened or dated" {
  written = each(
    "J.R.R. Tolkien",
    "John Tolkien",
    "TOLKIEN",
    "Tolkien J.R.R.",
    "J. Tolkien et al.",
    "Tolkien, J. R. R. (John Ronald Reuel), 1892-1973, author.",
  )
  expect agree(written, "Tolkien, John Ronald Reuel")
}

expect agree("Ursula K. Le Guin", "Le Guin, Ursula")
expect agree("García Márquez, Gabriel", "Gabriel Garcia Marquez")
expect agree("Martin Luther King, Jr.", "King, Martin Luther, Jr., 1929-1968")
expect agree("Толстой, Л. Н.", "Лев Толстой")
expect agree("Malcolm X", "X, Malcolm")
expect agree("Homer, author", "Homer")

test "a shared last name isn't enough" {
  expect not agree("Smith, John", "Smith, Jane")
  expect not agree("Brontë, C.", "Emily Bronte")
  expect not agree("George Bush", "Laura George Bush")
  expect not agree("University of Chicago Press", "University of Texas Press")
}

test "some names are nobody's" {
  expect parse(each("", "[Anonymous]", "Various.", "1900-")) is none
}

test "any two names can be compared" (a: Text, b: Text) { _ = agree(a, b) }
