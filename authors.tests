// Compares two names, and checks that their order doesn't matter.
fn agree(a: Str, b: Str) -> Bool {
  first = parse(a) else return false
  second = parse(b) else return false
  expect could_be_same(first, second) == could_be_same(second, first)
  could_be_same(first, second)
}

test "a name may be inverted, shortened or dated" {
  written = each(
    "J.R.R. Tolkien",
    "John Tolkien",
    "TOLKIEN",
    "Tolkien J.R.R.",
    "J. Tolkien et al.",
    "Tolkien, J. R. R. (John Ronald Reuel), 1892-1973, author.",
  )
  expect agree(written, "Tolkien, John Ronald Reuel")
}

expect agree("Ursula K. Le Guin", "Le Guin, Ursula")
expect agree("García Márquez, Gabriel", "Gabriel Garcia Marquez")
expect agree("Martin Luther King, Jr.", "King, Martin Luther, Jr., 1929-1968")
expect agree("Толстой, Л. Н.", "Лев Толстой")
expect agree("Malcolm X", "X, Malcolm")
expect agree("Homer, author", "Homer")

test "a shared last name isn't enough" {
  expect not agree("Smith, John", "Smith, Jane")
  expect not agree("Brontë, C.", "Emily Bronte")
  expect not agree("George Bush", "Laura George Bush")
  expect not agree("University of Chicago Press", "University of Texas Press")
}

test "an organization whose name doesn't count whole is compared as a person is" {
  expect agree("Ohio University", "Ohio State University")
  expect agree("Ohio (State), Department of Health", "Ohio (State), Department of Mines")
}

test "a whole name loses no closing words but author and issuing body" {
  added = each(", editor", ", 1970-", " et al.", ", issuing", ", author services")
  expect not agree("Ohio (State). Senate", "Ohio (State). Senate{added}")
}

test "punctuation parts the words of a whole name" {
  expect agree("Albany (N.Y.). Fish & Game", "Albany (N. Y.) -- Fish and Game")
  expect not agree("Albany (N.Y.). Mayor", "Albany (NY). Mayor")
}

test "an honorific or a role isn't part of a person's name" {
  word = each("Jr.", "Sr.", "Dr.", "Sir", "author", "editor", "translator", "illustrator")
  expect agree(each("{word} John Smith", "John Smith {word}"), "Smith, John")
}

test "some names are nobody's" {
  expect parse(each("", "[Anonymous]", "Various.", "1900-", "Anon.", "Unknown")) is none
  expect agree("Anon, Maria", "M. Anon")
}

// No two of these have the same words in the same order.
fn bodies() -> List<Text> {
  places = [
    "Washington (State)",
    "Washington (D.C.)",
    "Québec (Province)",
    "Congress (97th, 1st session : 1981)",
    "Congress (97th, 2nd session : 1981)",
    "Canada (Dominion), Ontario (Province)",
  ]
  units = [
    "Department of Ecology",
    "Department of E",
    "Ecology Department",
    "Department of Fish, Game",
    "Department of Game, Fish",
    "Department of Fish",
    "Department of Fish (1921-1932)",
    "Agriculture",
    "Agriculture et alimentation",
    "Author Services",
    "Services",
    "District 12",
    "District 1-2",
    "101st",
    "B",
  ]
  places.flat_map(place => units.map(unit => "{place}. {unit}"))
}

table Closing  | text: Str {
  bare         | ""
  period       | "."
  author       | ", author."
  issuing_body | " [Issuing body]"
  both_roles   | ", author, issuing body."
}

// The ways in which libraries write one body's name.
data Habits { abbreviates: Bool, shouts: Bool, drops_marks: Bool, closing: Closing }

fn Habits.write(self, body: Str) -> Text {
  var written = "{body}{@closing.text}"
  if @abbreviates { written = written.replace("Department", "Dept.") }
  if @drops_marks { written = written.replace("é", "e").replace(".", " ") }
  if @shouts { written.upper_ascii() } else { written }
}

test "a body agrees with itself, however it's written, and with nothing else" (
  pick: u8,
  ours: Habits,
  theirs: Habits,
) {
  all = bodies()
  body = all[pick % all.size]
  for other in all {
    expect agree(ours.write(body), theirs.write(other)) == (other == body)
  }

  // These have some or all of its words, but don't count whole.
  for other in [body.cut('(').0, body.cut(')').0 + ")", body.replace(")", "),")] {
    expect not agree(ours.write(body), theirs.write(other))
  }
}

table Addition    | text: Str {
  years           | " 1892-1973"
  birth           | " b. 1892"
  bracketed_years | " (1892?-)"
  century         | " active 20th century"
  era             | " ca. 384-322 B.C."
  junior          | " Jr."
  knight          | " Sir"
  professor       | " Prof."
  author          | ". Author"
  editor          | " [ed.]"
  two_roles       | " (compiler and translator)"
  issuing_body    | " issuing body."
  et_al           | " et al."
  shouted_et_al   | " [ET AL.]"
}

test "no dates, honorifics or roles after a parenthesis change a name" (additions: List<Addition>) {
  added = additions.map(addition => addition.text).join("")
  expect parse("Tolkien, J. (John){added}") == parse("Tolkien, J.")
  expect parse("Washington (State){added}") == parse("Washington")
}

test "any two names can be compared" (a: Text, b: Text) { _ = agree(a, b) }

// "J" could be either of the names, and they can't be each other.
table Given | text: Str | could_be: Str {
  john      | "John"    | "o"
  jo        | "Jo"      | "j"
  j         | "J."      | "oj"
  ruth      | "Ruth"    | "r"
  r         | "R."      | "r"
}

// Tries every way of leaving out some of the later names in `long`.
fn could_be_shortened(long: [Given], short: [Given]) -> Bool {
  if short.is_empty() { return true }
  if long.size == short.size {
    return every at, name in long { name.could_be.bytes.any(c => short[at].could_be.has(c)) }
  }

  any at in 1..long.size { could_be_shortened(long[..at] + long[at + 1..], short) }
}

fn given_names(count: Int) -> List<List<Given>> {
  if count == 0 { return [[]] }
  given_names(count - 1).flat_map(start => Given.all.map(name => start + [name]))
}

test "any two lists of up to three given names fit as they do by trying each shortening" {
  all = [0, 1, 2, 3].flat_map(count => given_names(count))
  for a in all {
    spoken = "{a.map(name => name.text).join(" ")} Smith"
    for b in all {
      inverted = "Smith, {b.map(name => name.text).join(" ")}"
      expect agree(spoken, inverted) == (could_be_shortened(a, b) or could_be_shortened(b, a))
    }
  }
}

test "a last name has to be equal, and isn't shortened or mistyped" {
  expect not agree("John Smith", each("John Smyth", "John Smit", "John Smithe", "John S."))
}

// What may come before, between and after some words, without changing them.
table Marks | opening: Str | between: Str | closing: Str {
  plain     | ""           | " "          | ""
  stopped   | ""           | ". "         | "."
  tight     | ""           | "."          | "."
  bracketed | "["          | " "          | ".]"
  elided    | "... ["      | "\u{a0}"     | "]"
}

fn Marks.write(self, phrase: Str, shouts: Bool) -> Text {
  written = "{@opening}{phrase.replace(" ", @between)}{@closing}"
  if shouts { written.upper_ascii() } else { written }
}

test "words that stand in for a name are nobody, however they're written" {
  phrase = each(
    "et al",
    "et alii",
    "and others",
    "others",
    "eds",
    "anonymous",
    "various authors",
    "author unknown",
    "no author",
    "not known",
    "n a",
    "s n",
    "none",
  )
  for marks in Marks.all { expect parse(marks.write(phrase, each(false, true))) is none }
}

test "a name is the same with any way of saying that there are more authors" (
  marks: Marks,
  shouts: Bool,
) {
  for name in ["John Smith", "Smith, John", "Smith J.", "Homer", "Al Lord"] {
    for more in ["et al", "et alii", "and others"] {
      for gap in [" ", ",", ", "] {
        expect parse("{name}{gap}{marks.write(more, shouts)}") == parse(name)
      }
    }
  }
}

test "words that only look like et al. are part of a name" {
  expect not agree("Québec. Agriculture et alimentation", "Québec. Agriculture")
}

test "wherever an honorific or a role stands, the given name still counts" {
  word = each("Jr.", "Sr.", "Dr.", "Sir", "editor")
  forms: List<Text> = [
    "{word} John Smith, author",
    "John Smith, {word}",
    "Smith {word}, John",
    "Smith, {word} John",
    "Smith, {word}, John",
    "Smith, John, {word}",
  ]
  for form in forms {
    for ending in ["", ", 1892-1973", ", b. 1892, compiler"] {
      expect parse("{form}{ending}") == parse("John Smith")
    }
  }
}

test "a degree reads as initials, with or without a suffix before it" {
  name = each("John Smith, M.D.", "John Smith, Jr., M.D.")
  expect agree(name, "Mary Smith") and not agree(name, "Smith, John")
}

test "a suffix is skipped only before given names" {
  expect not agree("Henry, III", each("Henry, IV", "Henry, IV, 1367-1413"))
  ending = each(", Jr., ed.", " (Jr.), ed.", " (III)", " (Prof., Oxford, UK)", ", editor, Oxford")
  expect parse("John Smith{ending}") == parse("John Smith")
}

test "a part with more than a date in it stays" {
  expect not agree("Smith, 1950- John", "Smith, Mary")
  expect not agree("Stanhope, 4th Earl of Chesterfield", "Stanhope, Hester")
  expect parse("John Smith, b. 1950 (Akron, Ohio)") == parse("John Smith")
}

test "a role after a date is read as it is without the date" {
  expect parse("John Smith, 1950-, ed.") == parse("John Smith, ed.")
}

test "a name that counts whole keeps its suffix" {
  expect not agree("Vatican Council (II). Secretariat", "Vatican Council (III). Secretariat")
  expect not agree("King (Jr.) High School", "King (Sr.) High School")
}

const family_names: List<Text> = ["Smith", "Van Dyke", "de la Mare", "Smith Jr.", "Толстой"]

// Some of these look like a role or a date.
const given_parts: List<Text> = [
  "John", "J.", "M.D.", "Mary D.", "J. (John)", "Ed", "Al", "Ed 1950-", "B. 1950-", "Á. 1950-",
  "A.D. 1950-", "August 1849-1912", "May B. 1950-", "E. 1950-", "Jan 1950-", "Jun 1950-",
  "Sir John", "John et al.",
]

const suffixes: List<Text> = [
  "Jr.", "Sr.", "II", "III", "IV", "Dr.", "Sir", "Prof.", "Rev.", "JR", "rev",
]

test "a name is the same with any suffixes or honorifics before its given names" {
  suffix = suffixes[each(0..suffixes.size)]
  between = each(
    ", {suffix},",
    " ({suffix}),",
    ", ({suffix}),",
    ",{suffix},",
    ", {suffix}, Dr.,",
    ", {suffix} Dr.,",
    " ({suffix}), Rev.,",
    ", {suffix}, b. 1950,",
  )
  for family in family_names {
    for given in given_parts {
      expect parse("{family}{between} {given}") == parse("{family}, {given}")
      expect not agree("{family}{between} {given}", "{family}{between} Paul")
    }
  }
}

const dates: List<Text> = [
  "1950-",
  "1892-1973.",
  "b. 1950",
  "b.1950",
  "[b. 978?]",
  "d. 1400",
  "Born 1950",
  "DIED 1400",
  "c. 1400",
  "c1400",
  "ca. 1340-ca. 1400",
  "fl. 1380",
  "active 1380s",
  "approximately 1340-1400",
  "12th century",
  "12th/13th cent.",
  "twelfth century",
  "active early 12th century",
  "384-322 B.C.",
  "4 B.C.E.-65 C.E.",
  "d. A.D. 79",
  "b. 1564 or 1565",
  "d. after 1400",
  "1936 Jan. 5-",
  "b. May 3, 1950",
  "May 3, 1950",
  "January 1950",
  "b. 1340, d. 1400",
  "d. 1400 et al.",
]

test "a name is the same with any date after a comma" {
  date = dates[each(0..dates.size)]
  spoken: List<Text> = [
    "John Smith", "Marie de France", "Tolkien J.R.R.", "John Smith, Jr.", "John Smith, III",
    "John Smith, M.D.", "John Smith, ed.", "John Smith (Jr.)", "Anonymous",
  ]
  for name in spoken + family_names {
    expect parse("{name}, {date}") == parse(name)
    expect parse("{name}, {date}, author") == parse(name)
  }

  for family in family_names {
    for given in given_parts {
      expect parse("{family}, {given}, {date}") == parse("{family}, {given}")
      expect parse("{family}, {date}, {given}") == parse("{family}, {given}")
    }
  }
}
