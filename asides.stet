// Knows the words that stand beside an author's name: honorifics, suffixes, roles and "et al."
// life_dates.stet knows the dates.

import ./words

// Each aside is of one kind, and its kind says where it counts. A word that's left out wrongly
// takes part of a name with it, so only the plainest count in all three places.
// - `anywhere`: It's left out of a person's name wherever it stands.
// - `as_suffix`: It's skipped between the family name and the given names, as in
//   "Smith, III, John". Elsewhere it may be all that tells two people apart, as in "Henry, III".
//   After a family name of one word, an aside that's left out anywhere is skipped there too.
// - `after_parenthesis`: It doesn't make a name count whole, as in "Smith, J. (John) Esq." Most do
//   count here, since any that was missed would make a person's name a body's.
table Aside  | anywhere: Bool | as_suffix: Bool | after_parenthesis: Bool | given_name: GivenName {
  honorific  | true           | true            | true                    | :no
  role       | true           | false           | true                    | :no
  position   | false          | true            | true                    | :no
  generation | false          | true            | false                   | :yes
  lesser     | false          | false           | true                    | :no
  al         | false          | false           | true                    | :yes
  ed         | false          | false           | true                    | :if_capitalized
}

// Whether the word may be a given name when it follows a suffix, as in "Smith, Jr., Ed".
type GivenName = yes | if_capitalized | no

// A new word is usually `lesser`. Offices such as Governor and Printer aren't asides, since they
// name bodies.
table aside(word: Str) -> Aside? {
  "jr" or "sr" or "dr" or "sir"         => :honorific
  "author" or "editor" or "translator" or "illustrator" => :role
  "prof" or "rev"                       => :position
  "ii" or "iii" or "iv"                 => :generation
  "mr" or "mrs" or "ms" or "miss" or "professor" or "esq" or "phd" => :lesser
  "dame" or "lady" or "lord" or "saint" => :lesser
  "authors" or "editors" or "eds" or "translators" or "tr" or "trans" => :lesser
  "illustrators" or "ill" or "illus" or "compiler" or "compilers" or "comp" => :lesser
  "joint" or "contributor" or "narrator" or "photographer" => :lesser
  "issuing" or "body" or "and" or "others" or "et" => :lesser
  "al"                                  => :al
  "ed"                                  => :ed
  else                                  => none
}

pub fn is_left_out_anywhere(word: Str) -> Bool { aside(word)?.anywhere else false }

pub fn is_suffix(word: Str) -> Bool { aside(word)?.as_suffix else false }

pub fn is_left_out_after_parenthesis(word: Str) -> Bool {
  aside(word)?.after_parenthesis else false
}

// Whether a part that follows a suffix has a given name in it, and not just more asides.
pub fn has_given_name(part: Str) -> Bool {
  name_words(part).any(word => match aside(word)?.given_name else :yes {
    :yes => true
    :if_capitalized => words.starts_with_capital(part)
    :no => false
  })
}

// Returns the words of a person's name, without numbers, "et al." or the asides that count
// anywhere.
pub fn name_words(written: Str) -> List<Text> {
  before_et_al(words.split(written))
    .filter(word => not words.has_digit(word) and not is_left_out_anywhere(word))
}

fn before_et_al(name: [Text]) -> [Text] {
  for at in 0..name.size {
    if name[at..] is ["et", "al" | "alii" | "alia", ..] | ["and", "others", ..] {
      return name[..at]
    }
  }

  name
}
