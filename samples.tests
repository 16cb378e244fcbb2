// A small world of records, in which generated ones often match, nearly match and share ids.

import ./matching { Record }
import ./numbers { StandardNumber }

pub type Id = a | b | c | d | e | f

pub table SampleTitle | text: Str {
  plain               | "The Hobbit"
  shouted             | "HOBBIT /"
  subtitled           | "Hobbit: there and back again"
  mistyped            | "The Ohbbit"
  volume_one          | "Hobbit, vol. 1"
  volume_two          | "Hobbit, v. II"
  unrelated           | "Emma"
  missing             | ""
}

pub table SampleAuthor | text: Str {
  inverted             | "Tolkien, John Ronald Reuel"
  initials             | "J.R.R. Tolkien"
  surname              | "Tolkien"
  son                  | "Christopher Tolkien"
  body                 | "Tolkien (Estate). Department of Maps"
  body_abbreviated     | "TOLKIEN (Estate) Dept. of Maps, author"
  other_body           | "Tolkien (Estate). Department of Letters"
}

pub table SampleNumber | kind: numbers.NumberKind | text: Str {
  short_isbn           | :isbn                    | "0261102214"
  long_isbn            | :isbn                    | "9780261102217"
  other_isbn           | :isbn                    | "080442957X"
  set_isbn             | :isbn                    | "9780261102385 (set)"
  oclc                 | :oclc                    | "ocm01827184"
}

pub type SampleYear = i32 where 1995 <= it <= 1998

pub data Sample {
  id: Id,
  title: SampleTitle,
  author: SampleAuthor?,
  year: SampleYear?,
  numbers: List<SampleNumber>,
}

pub fn Sample.record(self) -> Record {
  var record = Record { id: @id.name, title: @title.text, year: @year }
  if @author is some(author) { record.authors.push(author.text) }
  for number in @numbers {
    record.numbers.push(StandardNumber { kind: number.kind, text: number.text })
  }

  record
}
