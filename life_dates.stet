// Decides which words of an author's name are a date, such as "b. 1950" or "12th century".
//
// A date is looked for between commas, and after a parenthesis. Less counts as one after a
// parenthesis, since a body's unit that was taken for a date would stop its name from counting
// whole, as "101st" and "Early 1900s" would.

import ./asides
import ./numerals
import ./words

// Every kind counts between commas.
table DateWord   | after_parenthesis: Bool | is_also_given_name: Bool {
  strict         | true                    | false
  strict_or_name | true                    | true
  loose          | false                   | false
  loose_or_name  | false                   | true
}

// A new word is usually `loose`.
table date_word(word: Str) -> DateWord? {
  "b" or "born" or "d" or "died" or "fl" or "flourished" or "active" => :strict
  "c" or "ca" or "circa" or "approximately" or "or" => :strict
  "a" or "bc" or "bce" or "ce" or "century" or "cent" => :strict
  "january" or "february" or "march" or "july" => :strict
  "september" or "october" or "november" or "december" => :strict
  "april" or "may" or "june" or "august" or "ad" => :strict_or_name
  "approx" or "about" or "before" or "after" or "early" or "mid" or "late" => :loose
  "to" or "and" or "centuries" or "e" or "baptized" or "bap" => :loose
  "feb" or "apr" or "jul" or "aug" or "sep" or "sept" or "oct" or "nov" or "dec" => :loose
  "jan" or "mar" or "jun"                      => :loose_or_name
  else                                         => none
}

// Whether a part between commas is just a date. It's then left out whole.
pub fn is_date(part: Str) -> Bool {
  has_century = part.lower_ascii().contains("century")
  (words.has_digit(part) or has_century)
    and not starts_with_given_name(part)
    and asides.name_words(part).all(word => {
      date_word(word) is not none or (has_century and numerals.read([word]) is not none)
    })
}

// Returns the words that follow a parenthesis, without those that are in a date. The B of "B. 1892"
// is in one, and so is the 12th of "12th century". Alone, they aren't.
pub fn undated_after_parenthesis(take following: List<Text>) -> List<Text> {
  has_number = following.any(words.has_digit)
  has_century = following.any(word => word is "century" | "cent")
  following.retain(word => {
    is_in_date = if words.has_digit(word) {
      is_year(word) or has_century
    } else {
      has_number and date_word(word)?.after_parenthesis == true
    }

    not is_in_date
  })

  following
}

// Reads "1892", "c1892" and "1890s".
fn is_year(word: Str) -> Bool { word.trim_prefix("c").trim_suffix("s").to_u64() is not none }

// "B. 1950-" and "August 1849-1912" do, but "b. 1950" and "August 3" don't.
fn starts_with_given_name(part: Str) -> Bool {
  [word, next, ..] = words.split(part) else return false
  if word.size == 1 {
    return words.starts_with_capital(part) and not words.has_digit(word)
  }

  is_day = next.size <= 2 and words.has_digit(next)
  date_word(word)?.is_also_given_name == true and not is_day
}
