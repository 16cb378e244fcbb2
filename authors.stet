// Compares the names of authors, whether they're people or organizations.

import unicode
import ./numerals
import ./words

pub type Author =
  // A name of which some parts may be shortened or left out.
  | personal(PersonalName)
  // A name in which every word counts. It has a space between each two.
  | whole(Text)

// Any name that doesn't count whole is read as a person's, even "Ohio University".
pub type PersonalName {
  last_name: Text,
  // The words or initials that come before the last name when it's spoken.
  given: List<Text>,
}

// Returns none if the text names nobody in particular.
pub fn parse(written: Str) -> Author? {
  if counts_whole(written) {
    :whole(whole_name(written))
  } else {
    :personal(try personal_name(written))
  }
}

// Two names that could be one author have the same key.
pub fn Author.key(self) -> Str {
  match self {
    :personal(name) => name.last_name
    :whole(name) => name
  }
}

// Whether the two could be one author. A person may have some names shortened to initials or left
// out.
pub fn could_be_same(a: Author, b: Author) -> Bool {
  claim if a is :whole(_) or b is :whole(_) { result == (a == b) }

  // `Profile.keys` relies on this to find every match.
  claim if result { a.key() == b.key() }

  match (a, b) {
    (:whole(x), :whole(y)) => x == y
    (:personal(x), :personal(y)) => x.last_name == y.last_name
      and (abbreviates(x.given, y.given) or abbreviates(y.given, x.given))
    else => false
  }
}

// Whether more of the name follows a closing parenthesis with no comma between, as it does in
// "Washington (State). Department of Ecology".
fn counts_whole(written: Str) -> Bool {
  rest = written.cut(')').1 else return false
  rest.split(')').any(following => is_more_of_name(words.split(following.cut(',').0)))
}

// Dates, honorifics, roles and "et al." aren't more of a name.
fn is_more_of_name(following: [Text]) -> Bool {
  // The B of "B. 1892" is in a date, and so is the 12th of "12th century". Alone, they aren't.
  has_number = following.any(words.has_digit)
  has_century = following.any(word => word is "century" | "cent")
  following.any(word => {
    is_in_date = if words.has_digit(word) {
      is_year(word) or has_century
    } else {
      has_number and date_words.has(word)
    }

    not is_in_date and not is_aside(word)
  })
}

// This knows more honorifics and roles than `name_words` does, since any that it missed would make
// a person's name count whole. Offices such as Governor and Printer are left out: they name bodies.
fn is_aside(word: Str) -> Bool { is_honorific_or_role(word) or other_asides.has(word) }

const other_asides: List<Text> = words.split("""
  mr mrs ms miss prof professor rev dame lady lord saint esq phd
  authors editors ed eds translators tr trans illustrators ill illus compiler compilers comp
  joint contributor narrator photographer issuing body and others et al
  """)

const date_words: List<Text> = words.split("""
  b born d died fl flourished active c ca circa approximately or a ad bc bce ce century cent
  january february march april may june july august september october november december
  """)

// Reads "1892", "c1892" and "1890s".
fn is_year(word: Str) -> Bool { word.trim_prefix("c").trim_suffix("s").to_u64() is not none }

fn whole_name(written: Str) -> Text {
  var name =
    words.split(written).map(word => if word == "dept" { "department" } else { word }).join(" ")
  while (name.strip_suffix(" author") else name.strip_suffix(" issuing body")) is some(rest) {
    name.truncate(rest.size)
  }

  name
}

// Reads "J.R.R. Tolkien" or "Tolkien, John Ronald Reuel, 1892-1973".
fn personal_name(written: Str) -> PersonalName? {
  family = written.cut('(').0.cut(',').0
  family_words = name_words(family)

  // "Homer, author" may go on to a given name, but "John Smith, author" is complete.
  skips_roles = family_words.size == 1
  var given = name_words(given_part(written[family.size..], skips_roles)) + family_words
  if names_nobody(given.join(" ")) { return none }

  // In "Tolkien J.R.R.", the initials come last with no comma to say so.
  if given.find_last_where(word => word.char_count() > 1) is some(at) {
    given = given[at + 1..] + given[..at + 1]
  }

  last_name = try given.pop()
  PersonalName { last_name, given }
}

// Finds the given names in what follows a family name, such as ", Jr., John" or "(Jr.), John". A
// suffix is only skipped if they come after it, so "Henry, IV" isn't "Henry, III".
fn given_part(rest: Str, skips_roles: Bool) -> Str {
  var later = rest
  while later.cut(',') is (part, some(next)) and is_skipped(part, skips_roles) { later = next }

  (first, found) = (first_undated_part(rest.trim_prefix(",")), first_undated_part(later))
  if found != first and has_given_name(found) { found } else { first }
}

fn first_undated_part(written: Str) -> Str {
  written.cut('(').0.split(',').first_where(part => not is_date(part)) else ""
}

fn is_skipped(part: Str, skips_roles: Bool) -> Bool {
  all = words.split(part)
  if part.has('(') {
    return part.count("(") == part.count(")") and all.all(is_suffix)
  }

  all.all(word => is_suffix(word) or (skips_roles and is_honorific_or_role(word))) or is_date(part)
}

// These are the suffixes and honorifics that may stand before the given names.
fn is_suffix(word: Str) -> Bool {
  word is "jr" | "sr" | "ii" | "iii" | "iv" | "dr" | "sir" | "prof" | "rev"
}

// Al and Ed are names, though "et al." and "ed." aren't.
fn has_given_name(part: Str) -> Bool {
  name_words(part)
    .any(word => not is_aside(word) or word == "al" or (word == "ed" and starts_with_capital(part)))
}

// Whether a part between commas is just a date, such as "b. 1950" or "12th century".
fn is_date(part: Str) -> Bool {
  has_century = part.lower_ascii().contains("century")
  (words.has_digit(part) or has_century)
    and not starts_with_given_name(part)
    and name_words(part).all(word => {
      date_words.has(word)
        or other_date_words.has(word)
        or (has_century and numerals.read([word]) is not none)
    })
}

// "B. 1950-" and "August 1849-1912" do, but "b. 1950" and "August 3" don't.
fn starts_with_given_name(part: Str) -> Bool {
  [word, next, ..] = words.split(part) else return false
  if word.size == 1 {
    return starts_with_capital(part) and not words.has_digit(word)
  }

  is_day = next.size <= 2 and words.has_digit(next)
  word is "jan" | "mar" | "april" | "may" | "jun" | "june" | "august" | "ad" and not is_day
}

fn starts_with_capital(part: Str) -> Bool {
  part.char_list().first_where(unicode.is_letter) is some(letter) and unicode.is_upper(letter)
}

// These aren't among `date_words`, since each of those stops some bodies' names from counting
// whole.
const other_date_words: List<Text> = words.split("""
  approx about before after early mid late to and centuries e baptized bap
  jan feb mar apr jun jul aug sep sept oct nov dec
  """)

// "No" is what's left of "No author".
table names_nobody(name: Str) -> Bool {
  "anon" or "anonym" or "anonyme" or "anonymous" => true
  "unknown" or "not known" or "not available" or "n a" or "s n" => true
  "various" or "various authors" or "various artists" or "others" => true
  "no" or "none" or "ed" or "eds" or "editors" => true
  else                                         => false
}

// Leaves out dates, honorifics, roles and "et al."
fn name_words(written: Str) -> List<Text> {
  before_et_al(words.split(written))
    .filter(word => not words.has_digit(word) and not is_honorific_or_role(word))
}

fn before_et_al(name: [Text]) -> [Text] {
  for at in 0..name.size {
    if name[at..] is ["et", "al" | "alii" | "alia", ..] | ["and", "others", ..] {
      return name[..at]
    }
  }

  name
}

fn is_honorific_or_role(word: Str) -> Bool {
  word is "jr" | "sr" | "dr" | "sir" | "author" | "editor" | "translator" | "illustrator"
}

// Whether the two start with the same name, and the rest of `short` is in `long`, in order.
fn abbreviates(short: [Text], long: [Text]) -> Bool {
  var found = 0
  for name in long {
    if found == short.size { break }
    if is_same_name(short[found], name) { found += 1 } else if found == 0 { return false }
  }

  found == short.size
}

fn is_same_name(a: Str, b: Str) -> Bool { a == b or is_initial(a, b) or is_initial(b, a) }

fn is_initial(initial: Str, name: Str) -> Bool {
  name.starts_with(initial) and initial.char_count() == 1
}
