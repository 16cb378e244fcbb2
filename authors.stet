// Compares the names of authors, whether they're people or organizations.

import ./words

pub type Author {
  pub readonly last_name: Text,
  // The words or initials that come before the last name when it's spoken.
  given: List<Text>,
}

// Reads "J.R.R. Tolkien" or "Tolkien, John Ronald Reuel, 1892-1973". Returns none if the text names
// nobody in particular.
pub fn parse(written: Str) -> Author? {
  (family, rest) = written.cut('(').0.cut(',')
  var given = name_words((rest else "").cut(',').0)
  given.append(name_words(family))

  // In "Tolkien J.R.R.", the initials come last with no comma to say so.
  if given.find_last_where(word => word.char_count() > 1) is some(at) {
    given = given[at + 1..] + given[..at + 1]
  }

  last_name = try given.pop()
  if given.is_empty() and last_name is "anon" | "anonymous" | "unknown" | "various" { return none }
  Author { last_name, given }
}

// Whether the two could be one author, with some names shortened to initials or left out.
pub fn could_be_same(a: Author, b: Author) -> Bool {
  a.last_name == b.last_name and (abbreviates(a.given, b.given) or abbreviates(b.given, a.given))
}

// Leaves out dates, honorifics, roles and "et al."
fn name_words(written: Str) -> List<Text> {
  words.split(written.cut_text(" et al").0).filter(word => {
    not words.has_digit(word)
      and word is not "jr" | "sr" | "dr" | "sir" | "author" | "editor" | "translator"
        | "illustrator"
  })
}

// Whether the two start with the same name, and the rest of `short` is in `long`, in order.
fn abbreviates(short: [Text], long: [Text]) -> Bool {
  var found = 0
  for name in long {
    if found == short.size { break }
    if is_same_name(short[found], name) { found += 1 } else if found == 0 { return false }
  }

  found == short.size
}

fn is_same_name(a: Str, b: Str) -> Bool { a == b or is_initial(a, b) or is_initial(b, a) }

fn is_initial(initial: Str, name: Str) -> Bool {
  name.starts_with(initial) and initial.char_count() == 1
}
