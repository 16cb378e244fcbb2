fn usual(kind: NumberKind, text: Str) -> Text? { StandardNumber { kind, text }.normalized()?.text }

test "an ISBN is the same in its short and long forms" {
  written = each(
    "0261102214",
    "0-261-10221-4 (pbk.)",
    " ISBN 0 261 10221 4",
    "ISBN-10: 0261102214",
    "ISBN-13: 978-0-261-10221-7",
    "978\u{2010}0261102217 : £5.99",
  )
  expect usual(:isbn, written) == "9780261102217"
}

expect usual(:isbn, "0-8044-2957-X") == "9780804429573"
expect usual(:isbn, "979-10-90636-07-1") == "9791090636071"

test "a mistyped or made-up ISBN isn't a number" {
  written =
    each("", "pbk", "0261102215", "9780261102218", "026110221", "0000000000", "4006381333931")
  expect usual(:isbn, written) is none
}

test "an LCCN is normalized as in the Library of Congress's examples" {
  expect usual(:lccn, "n78-89035") == "n78089035"
  expect usual(:lccn, "n 78890351 ") == "n78890351"
  expect usual(:lccn, "85-2 ") == "85000002"
  expect usual(:lccn, "2001-000002") == "2001000002"
  expect usual(:lccn, "75-425165//r75") == "75425165"
  expect usual(:lccn, " 79139101 /AC/r932") == "79139101"
}

test "a malformed LCCN isn't a number" {
  expect usual(:lccn, each("", "85-", "85-1234567", "1234567", "none", "abcd12345678")) is none
  expect usual(:lccn, each("123456789", "12345678901")) is none
}

test "an OCLC number loses its prefixes and leading zeros" {
  expect usual(:oclc, each("1827184", "ocm01827184", "(OCoLC)ocn001827184")) == "1827184"
  expect usual(:oclc, "(OCoLC)on1004392071") == "1004392071"
  expect usual(:oclc, each("", "000", "(DLC)1827184", "18-27")) is none
}

test "normalizing twice changes nothing" (number: StandardNumber) {
  if number.normalized() is some(once) { expect once.normalized() == once }
}

test "no ISBN with one wrong digit is a number" {
  isbn = each("0261102214", "080442957X", "9780261102217", "9791090636071")
  for at in 0..isbn.size {
    for digit in 0..10 {
      written = "{isbn[..at]}{digit}{isbn[at + 1..]}"
      expect (usual(:isbn, written) is not none) == (written == isbn)
    }
  }
}

// Adds the one check digit that makes the weighted sum a multiple of the modulus.
fn with_check(body: Str, weights: [Int], modulus: Int) -> Text {
  var total = 0
  for at, c in body.bytes { total += weights[at] * Int(c - '0') }
  check = (-total).floor_mod(modulus)
  if check == 10 { "{body}X" } else { "{body}{check}" }
}

fn expect_spellings_read_as(body: Str, is_real: Bool) {
  short = with_check(body, [10, 9, 8, 7, 6, 5, 4, 3, 2], 11)
  long = with_check("978{body}", [1, 3, 1, 3, 1, 3, 1, 3, 1, 3, 1, 3], 10)
  for spelling in [short, long] {
    for gap in ["", "-", " "] {
      for note in ["", " (pbk.)", " 1st ed.", " 2 v.", " 12.95", " : 5.99"] {
        // An ISBN-10 that starts as an ISBN-13 does could be a spaced one with a wrong digit.
        if spelling == short and short[..3] is "978" | "979" and note.get(1) is some('0'..='9') {
          continue
        }

        written = spelling.char_list().map(c => "{c}").join(gap) + note
        expect usual(:isbn, written) == if is_real { long } else { none }
      }
    }
  }
}

test "any ISBN is read alike in each spelling, with any note" (serial: u32) {
  body = (Int(serial) * 7919 % 1_000_000_000).zero_pad(9)
  expect_spellings_read_as(body, body != body[..1].repeat(9))
}

test "one digit repeated is a placeholder, in each spelling" {
  expect_spellings_read_as("{each(0..10)}".repeat(9), false)
  expect usual(:lccn, each("00000000", "0000000000", "00-0", "sn 00000000")) is none
}
