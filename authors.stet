// Compares the names of authors, whether they're people or organizations. The words that are left
// out of a name are listed in asides.stet and life_dates.stet.

import ./asides { name_words }
import ./life_dates
import ./words

pub type Author =
  // A name of which some parts may be shortened or left out.
  | personal(PersonalName)
  // A name in which every word counts. It has a space between each two.
  | whole(Text)

// Any name that doesn't count whole is read as a person's, even "Ohio University".
pub type PersonalName {
  last_name: Text,
  // The words or initials that come before the last name when it's spoken.
  given: List<Text>,
}

// Returns none if the text names nobody in particular.
pub fn parse(written: Str) -> Author? {
  if counts_whole(written) {
    :whole(whole_name(written))
  } else {
    :personal(try personal_name(written))
  }
}

// Two names that could be one author have the same key.
pub fn Author.key(self) -> Str {
  match self {
    :personal(name) => name.last_name
    :whole(name) => name
  }
}

// Whether the two could be one author. A person may have some names shortened to initials or left
// out.
pub fn could_be_same(a: Author, b: Author) -> Bool {
  claim if a is :whole(_) or b is :whole(_) { result == (a == b) }

  // The search keys rely on this to find every match.
  claim if result { a.key() == b.key() }

  match (a, b) {
    (:whole(x), :whole(y)) => x == y
    (:personal(x), :personal(y)) => x.last_name == y.last_name
      and (abbreviates(x.given, y.given) or abbreviates(y.given, x.given))
    else => false
  }
}

// Whether more of the name follows a closing parenthesis with no comma between, as it does in
// "Washington (State). Department of Ecology".
fn counts_whole(written: Str) -> Bool {
  rest = written.cut(')').1 else return false
  rest.split(')').any(following => is_more_of_name(following.cut(',').0))
}

// Dates, honorifics, roles and "et al." aren't more of a name.
fn is_more_of_name(following: Str) -> Bool {
  undated = life_dates.undated_after_parenthesis(words.split(following))
  not undated.all(asides.is_left_out_after_parenthesis)
}

fn whole_name(written: Str) -> Text {
  var name =
    words.split(written).map(word => if word == "dept" { "department" } else { word }).join(" ")
  while (name.strip_suffix(" author") else name.strip_suffix(" issuing body")) is some(rest) {
    name.truncate(rest.size)
  }

  name
}

// Reads "J.R.R. Tolkien" or "Tolkien, John Ronald Reuel, 1892-1973".
fn personal_name(written: Str) -> PersonalName? {
  family = written.cut('(').0.cut(',').0
  family_words = name_words(family)

  // "Homer, author" may go on to a given name, but "John Smith, author" is complete.
  skips_roles = family_words.size == 1
  var given = name_words(given_part(written[family.size..], skips_roles)) + family_words
  if names_nobody(given.join(" ")) { return none }

  // In "Tolkien J.R.R.", the initials come last with no comma to say so.
  if given.find_last_where(word => word.char_count() > 1) is some(at) {
    given = given[at + 1..] + given[..at + 1]
  }

  last_name = try given.pop()
  PersonalName { last_name, given }
}

// Finds the given names in what follows a family name, such as ", Jr., John" or "(Jr.), John".
fn given_part(rest: Str, skips_roles: Bool) -> Str {
  parts = rest.trim_prefix(",")
  given_after_suffixes(parts, skips_roles) else first_undated_part(parts)
}

// Returns none unless the parts start with suffixes or dates, and given names come next. A suffix
// is only skipped then, so "Henry, IV" isn't "Henry, III".
fn given_after_suffixes(parts: Str, skips_roles: Bool) -> Str? {
  var later = parts
  while later.cut(',') is (part, some(next)) and is_skipped(part, skips_roles) { later = next }
  if later.size == parts.size { return none }

  found = first_undated_part(later)
  if asides.has_given_name(found) { found } else { none }
}

fn first_undated_part(parts: Str) -> Str {
  parts.cut('(').0.split(',').first_where(part => not life_dates.is_date(part)) else ""
}

fn is_skipped(part: Str, skips_roles: Bool) -> Bool {
  if part.has('(') {
    return part.count("(") == part.count(")") and words.split(part).all(asides.is_suffix)
  }

  life_dates.is_date(part) or words.split(part).all(word => {
    asides.is_suffix(word) or (skips_roles and asides.is_left_out_anywhere(word))
  })
}

// "No" is what's left of "No author".
table names_nobody(name: Str) -> Bool {
  "anon" or "anonym" or "anonyme" or "anonymous" => true
  "unknown" or "not known" or "not available" or "n a" or "s n" => true
  "various" or "various authors" or "various artists" or "others" => true
  "no" or "none" or "ed" or "eds" or "editors" => true
  else                                         => false
}

// Whether the two start with the same name, and the rest of `short` is in `long`, in order.
fn abbreviates(short: [Text], long: [Text]) -> Bool {
  var found = 0
  for name in long {
    if found == short.size { break }
    if is_same_name(short[found], name) { found += 1 } else if found == 0 { return false }
  }

  found == short.size
}

fn is_same_name(a: Str, b: Str) -> Bool { a == b or is_initial(a, b) or is_initial(b, a) }

fn is_initial(initial: Str, name: Str) -> Bool {
  name.starts_with(initial) and initial.char_count() == 1
}
