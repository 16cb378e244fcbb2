fn usual(kind: NumberKind, text: Str) -> Text? { StandardNumber { kind, text }.normalized()?.text }

test "an ISBN is the same in its short and long forms" {
  written = each(
    "0261102214",
    "0-261-10221-4 (pbk.)",
    " ISBN 0 261 10221 4",
    "ISBN-10: 0261102214",
    "ISBN-13: 978-0-261-10221-7",
    "978\u{2010}0261102217 : £5.99",
  )
  expect usual(:isbn, written) == "9780261102217"
}

expect usual(:isbn, "0-8044-2957-X") == "9780804429573"
expect usual(:isbn, "979-10-90636-07-1") == "9791090636071"

test "a mistyped or made-up ISBN isn't a number" {
  written =
    each("", "pbk", "0261102215", "9780261102218", "026110221", "0000000000", "4006381333931")
  expect usual(:isbn, written) is none
}

test "an LCCN is normalized as in the Library of Congress's examples" {
  expect usual(:lccn, "n78-89035") == "n78089035"
  expect usual(:lccn, "n 78890351 ") == "n78890351"
  expect usual(:lccn, "85-2 ") == "85000002"
  expect usual(:lccn, "2001-000002") == "2001000002"
  expect usual(:lccn, "75-425165//r75") == "75425165"
  expect usual(:lccn, " 79139101 /AC/r932") == "79139101"
}

test "a malformed LCCN isn't a number" {
  expect usual(:lccn, each("", "85-", "85-1234567", "1234567", "none", "abcd12345678")) is none
  expect usual(:lccn, each("123456789", "12345678901")) is none
}

test "an OCLC number loses its prefixes and leading zeros" {
  expect usual(:oclc, each("1827184", "ocm01827184", "(OCoLC)ocn001827184")) == "1827184"
  expect usual(:oclc, "(OCoLC)on1004392071") == "1004392071"
  expect usual(:oclc, each("", "000", "(DLC)1827184", "18-27")) is none
}

test "normalizing twice changes nothing" (number: StandardNumber) {
  if number.normalized() is some(once) { expect once.normalized() == once }
}

test "no ISBN with one wrong digit is a number" {
  isbn = each("0261102214", "080442957X", "9780261102217", "9791090636071")
  for at in 0..isbn.size {
    for digit in 0..10 {
      written = "{isbn[..at]}{digit}{isbn[at + 1..]}"
      expect (usual(:isbn, written) is not none) == (written == isbn)
    }
  }
}
