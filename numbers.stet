// Reads standard numbers, so that each has one spelling however a library wrote it.

// There's no ISSN, since all the books of a series share one.
pub type NumberKind = isbn | lccn | oclc

// A standard number as a library wrote it, such as "0-261-10221-4 (pbk.)".
pub data StandardNumber { kind: NumberKind, text: Text }

// Returns the number in its usual spelling, or none if it's malformed.
pub fn StandardNumber.normalized(self) -> StandardNumber? {
  written = @text.trim().lower_ascii()
  text = try match @kind {
    :isbn => isbn_13(written)
    :lccn => lccn(written)
    :oclc => oclc_number(written)
  }

  StandardNumber { kind: @kind, text }
}

const letters = ascii_set_where(c => c is 'a'..='z')
const digits = ascii_set_where(c => c is '0'..='9')

fn isbn_13(written: Str) -> Text? {
  unlabeled = written.trim_prefix("isbn-10").trim_prefix("isbn-13").trim_prefix("isbn")
  isbn = try long_spelling(isbn_characters(unlabeled.trim_prefix(":")))

  // A placeholder such as 0000000000 has a good check digit, but stands for no book.
  if isbn.bytes[3..12].all(c => c == isbn[3]) { none } else { isbn }
}

fn long_spelling(isbn: Str) -> Text? {
  if isbn.size == 10 and has_isbn_10_check(isbn) {
    body = "978{isbn[..9]}"
    return "{body}{isbn_13_check(body)}"
  }

  is_valid = isbn.size == 13
    and is_number(isbn)
    and starts_as_isbn_13(isbn)
    and isbn[12] - '0' == isbn_13_check(isbn[..12])
  if is_valid { isbn } else { none }
}

fn starts_as_isbn_13(isbn: Str) -> Bool { isbn.starts_with("978") or isbn.starts_with("979") }

// Leaves out separators, and any note that follows the number.
fn isbn_characters(written: Str) -> Text {
  var isbn = ""
  for c in written.chars {
    match c {
      '0'..='9' => isbn.push_char(c)
      'x' if isbn.size == 9 => return isbn + "x"
      ' ' if isbn.size == 13 or (isbn.size == 10 and not starts_as_isbn_13(isbn)) => break
      ' ' | '-' | '\u{2010}'..='\u{2015}' => {}
      else => break
    }
  }

  isbn
}

fn has_isbn_10_check(isbn: [u8]) -> Bool {
  var total = 0
  for at, c in isbn {
    total += (10 - at) * if c == 'x' { 10 } else { Int(c - '0') }
  }

  total % 11 == 0
}

fn isbn_13_check(body: [u8]) -> Int {
  var total = 0
  for at, c in body {
    total += Int(c - '0') * if at % 2 == 0 { 1 } else { 3 }
  }

  (10 - total % 10) % 10
}

// Follows the Library of Congress: drops blanks and what follows a slash, and pads the serial
// number after a hyphen to six digits.
fn lccn(written: Str) -> Text? {
  compact = written.cut('/').0.replace(" ", "")
  (start, serial) = compact.cut('-')
  if serial is some(part) and not 1 <= part.size <= 6 { return none }
  text = if serial is some(part) { "{start}{part.pad_start(6, '0')}" } else { compact }

  prefix_size = text.skip(0, letters)
  number = text.bytes[prefix_size..]
  is_valid = prefix_size <= 3 and is_number(number) and number.size is 8 | 10
  is_placeholder = number.all(c => c == '0')
  if is_valid and not is_placeholder { text } else { none }
}

fn oclc_number(written: Str) -> Text? {
  unlabeled = written.trim_prefix("(ocolc)").trim()
  number = unlabeled.trim_prefix("ocm").trim_prefix("ocn").trim_prefix("on")
  significant = number[number.skip(0, "0")..]
  if is_number(significant) { significant } else { none }
}

fn is_number(text: [u8]) -> Bool { not text.is_empty() and text.skip(0, digits) == text.size }
