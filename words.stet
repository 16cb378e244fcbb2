// Splits titles and names into words, without the differences that catalogers don't mean.

import text_search
import unicode

// Returns the words in lower case, without accents or punctuation.
pub fn split(text: Str) -> List<Text> {
  folded = if text.is_ascii() {
    text.lower_ascii()
  } else {
    text_search.fold(unicode.nfkc(with_plain_signs(text)))
  }

  var words = List<Text>(), word = ""
  for c in folded.chars {
    if is_silent(c) { continue }
    if not is_separator(c) {
      word.push_char(c)
      continue
    }

    if not word.is_empty() { words.push(replace(edit word, "")) }
    if c == '&' { words.push("and") }
  }

  if not word.is_empty() { words.push(word) }
  words
}

pub fn has_digit(word: Str) -> Bool { word.bytes.any(c => c.is_digit()) }

// Whether the first letter of the text, as it's written, is a capital.
pub fn starts_with_capital(text: Str) -> Bool {
  text.char_list().first_where(unicode.is_letter) is some(letter) and unicode.is_upper(letter)
}

fn with_plain_signs(text: Str) -> Text {
  var plain = ""
  for c in text.chars { plain.push_char(plain_sign(c)) }
  plain
}

// A sharp or a flat may be all that tells two works apart. A trademark sign tells none apart, but
// its normal form is the letters "TM".
table plain_sign(c: Char) -> Char {
  '♯'        => '#'
  '♭'        => 'b'
  '™' or '℠' => ' '
  else       => c
}

// Apostrophes, and the primes and ties of romanized text, are left out without ending a word.
fn is_silent(c: Char) -> Bool {
  c is '\'' | '\u{2018}' | '\u{2019}' | '\u{2b9}'..='\u{2bf}' | '\u{fe20}'..='\u{fe23}'
    or unicode.is_default_ignorable(c)
}

// C, C++ and C# are three subjects, so + and # count as letters.
fn is_separator(c: Char) -> Bool {
  c is not '+' | '#' and (c.is_space() or unicode.is_punctuation_or_symbol(c))
}

expect split("  The Hitchhiker’s Guide -- Vol.2 ") == ["the", "hitchhikers", "guide", "vol", "2"]
expect split("Pride&Prejudice") == ["pride", "and", "prejudice"]
expect split("Misérables\u{a0}Mise\u{301}rables") == ["miserables", "miserables"]
expect split("T\u{fe20}S\u{fe21}vetaeva, Gorʹkiĭ") == ["tsvetaeva", "gorkii"]
expect split("ВОЙНА и мир。紅樓夢") == ["война", "и", "мир", "紅樓夢"]
expect split("C++ or C#") == ["c++", "or", "c#"]
expect split("?!").is_empty()
