// Reads the numbers in a title, whether they're in digits, in English or in Roman numerals.

import unicode
import ./words

pub data Numeral { value: Int, word_count: Size = 1, is_ordinal: Bool = false }

// Reads the number that the words start with, such as "21st", "xxi" or "twenty one".
pub fn read(title: [Text]) -> Numeral? {
  word = try title.first()
  in_digits(word) else in_english(title) else Numeral { value: try roman_value(word) }
}

fn in_digits(word: Str) -> Numeral? {
  (digits, ending) = unicode.split_prefix_where(word.trim_prefix("#"), c => c.is_digit())
  if ending is not "" | "st" | "nd" | "rd" | "th" { return none }
  Numeral { value: try digits.to_int(), is_ordinal: not ending.is_empty() }
}

// These go up to ninety-nine.
fn in_english(title: [Text]) -> Numeral? {
  first = try english.get(title[0])
  if first.value >= 20
      and not first.is_ordinal
      and title.get(1) is some(word)
      and english.get(word) is some(ones)
      and ones.value < 10 {
    return Numeral { ..ones, value: first.value + ones.value, word_count: 2 }
  }

  first
}

const cardinals: List<Text> = words.split("""
  one two three four five six seven eight nine ten eleven twelve thirteen fourteen fifteen sixteen
  seventeen eighteen nineteen twenty thirty forty fifty sixty seventy eighty ninety
  """)

const ordinals: List<Text> = words.split("""
  first second third fourth fifth sixth seventh eighth ninth tenth eleventh twelfth thirteenth
  fourteenth fifteenth sixteenth seventeenth eighteenth nineteenth twentieth thirtieth fortieth
  fiftieth sixtieth seventieth eightieth ninetieth
  """)

const english = english_numerals()

fn english_numerals() -> Map<Text, Numeral> {
  var numerals = Map<Text, Numeral>()
  for at, cardinal in cardinals {
    value = if at < 20 { at + 1 } else { (at - 17) * 10 }
    numerals[cardinal] = Numeral { value }
    numerals[ordinals[at]] = Numeral { value, is_ordinal: true }
  }

  numerals
}

// Each is named for its letters. Old imprints repeat one up to four times, as in MDCCCCII.
table Roman | value: Int | max_count: Int {
  m         | 1000       | 4
  cm        | 900        | 1
  d         | 500        | 1
  cd        | 400        | 1
  c         | 100        | 4
  xc        | 90         | 1
  l         | 50         | 1
  xl        | 40         | 1
  x         | 10         | 4
  ix        | 9          | 1
  v         | 5          | 1
  iv        | 4          | 1
  i         | 1          | 4
}

fn roman_value(word: Str) -> Int? {
  var rest = word, total = 0
  for part in Roman.all {
    for _ in 0..part.max_count {
      rest = rest.strip_prefix(part.name) else break
      total += part.value
    }
  }

  if rest.is_empty() { total } else { none }
}
