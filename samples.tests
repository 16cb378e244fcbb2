// A small world of records, in which generated ones often match, nearly match and share ids.
// How any two of them agree is written out here by hand, from README.md and NOTES.md, so that the
// model needs none of the library's code to score them.

import ./matching { Agreement, Comparison, Record, YearAgreement }
import ./numbers { NumberKind, StandardNumber }
import ./titles { TitleAgreement }

pub type Id = a | b | c | d | e | f

pub table SampleTitle  | text: Str {
  plain                | "The Hobbit"
  shouted              | "HOBBIT /"
  subtitled            | "Hobbit: there and back again"
  other_subtitle       | "A hobbit (the play)"
  translated           | "The Hobbit = Der kleine Hobbit"
  swapped              | "The Ohbbit"
  shortened            | "Hobit"
  replaced             | "The Habbit"
  volume_one           | "Hobbit, vol. 1"
  volume_one_spelled   | "Hobbit: volume one"
  volume_two           | "Hobbit, v. II"
  unrelated            | "Emma"
  missing              | ""
  credited             | "The Hobbit / J.R.R. Tolkien."
  run_on               | "Hobbit/J.R.R. Tolkien"
  credited_typo        | "Hobit / by Tolkien"
  credited_translation | "Hobbit = Der kleine Hobbit / Tolkien ; Walter Scherf"
  credited_part        | "Hobbit, vol. 1 / Tolkien. Part 2"
  run_on_part          | "Hobbit, vol. 1. Tolkien, part 2"
  credited_other_part  | "Hobbit, vol. 1 / by Tolkien. Part 3"
  late_volume_one      | "Hobbit / Tolkien. Vol. 1"
  late_volume_two      | "Hobbit / Tolkien. Vol. 2"
  initialed_volume     | "Hobbit, vol. 1 / V. I. Tolkien"
  credited_maps        | "Hobbit / Tolkien. The maps"
  credited_surname     | "Hobbit / Tolkien"
}

table without_statement(title: SampleTitle) -> SampleTitle {
  :credited or :credited_maps or :credited_surname => :plain
  :late_volume_one or :late_volume_two => :plain
  :credited_typo                       => :shortened
  :credited_translation                => :translated
  :credited_part or :credited_other_part or :initialed_volume => :volume_one
  else                                 => title
}

table statement_words(title: SampleTitle) -> Str {
  :credited                             => "j r tolkien"
  :credited_typo                        => "by tolkien"
  :credited_translation                 => "tolkien walter scherf"
  :credited_part                        => "tolkien part 2"
  :credited_other_part                  => "by tolkien part 3"
  :late_volume_one or :initialed_volume => "tolkien volume 1"
  :late_volume_two                      => "tolkien volume 2"
  :credited_maps                        => "tolkien maps"
  :credited_surname                     => "tolkien"
  else                                  => ""
}

// The volume numbers that a title gives as it's written.
table volumes(title: SampleTitle) -> List<Int> {
  :volume_one or :volume_one_spelled    => [1]
  :late_volume_one or :initialed_volume => [1]
  :volume_two or :late_volume_two       => [2]
  :credited_part or :run_on_part        => [1, 2]
  :credited_other_part                  => [1, 3]
  else                                  => []
}

// How two titles agree as they're written, if they aren't other volumes. `a` is listed before `b`.
table two_titles(a: SampleTitle, b: SampleTitle) -> TitleAgreement {
  :plain             | :shouted                      => :same
  :plain or :shouted | :subtitled or :other_subtitle => :subtitle_omitted
  :plain or :shouted | :translated                   => :subtitle_omitted
  :plain or :shouted | :swapped or :shortened        => :typo
  :volume_one        | :volume_one_spelled           => :same
  :credited          | :run_on                       => :same
  :credited_part     | :run_on_part                  => :same
  _                  | _                             => :different
}

fn as_written(a: SampleTitle, b: SampleTitle) -> TitleAgreement {
  if a is :missing or b is :missing { return :unknown }
  if a == b { return :same }
  if volumes(a).size > 0 and volumes(b).size > 0 and volumes(a) != volumes(b) {
    return :other_volume
  }

  if Int(a) < Int(b) { two_titles(a, b) } else { two_titles(b, a) }
}

fn better_reading(a: SampleTitle, b: SampleTitle) -> TitleAgreement {
  (whole, bare) = (as_written(a, b), as_written(without_statement(a), without_statement(b)))
  if title_points(bare) > title_points(whole) { bare } else { whole }
}

fn are_other_volumes(a: SampleTitle, b: SampleTitle) -> Bool {
  start_alike = volumes(without_statement(a)) == volumes(without_statement(b))
  giving_more = [a, b].count(title => volumes(title).size > volumes(without_statement(title)).size)
  as_written(a, b) is :other_volume and not (start_alike and giving_more == 1)
}

fn has_own_word(title: SampleTitle, other: SampleTitle) -> Bool {
  statement_words(title).words().any(word => not statement_words(other).words().has(word))
}

fn title_agreement(a: Sample, b: Sample) -> TitleAgreement {
  if are_other_volumes(a.title, b.title) { return :other_volume }
  if are_two_books(a, b) { :different } else { better_reading(a.title, b.title) }
}

// `could_be` has a letter for each author that the name might stand for.
pub table SampleAuthor | text: Str                                 | could_be: Str {
  inverted             | "Tolkien, John Ronald Reuel"              | "R"
  initials             | "J.R.R. Tolkien"                          | "RJ"
  surname              | "Tolkien"                                 | "RJC"
  son                  | "Christopher Tolkien"                     | "C"
  namesake             | "Tolkien, Jane, 1872-1963"                | "J"
  stranger             | "Jane Austen"                             | "A"
  nobody               | "Anonymous"                               | ""
  body                 | "Tolkien (Estate). Department of Maps"    | "M"
  body_abbreviated     | "TOLKIEN (Estate) Dept. of Maps, author"  | "M"
  other_body           | "Tolkien (Estate). Department of Letters" | "L"
}

// `value` is the same for two spellings of one number, and none for a malformed one.
pub table SampleNumber | kind: NumberKind | text: Str             | value: Int? {
  short_isbn           | :isbn            | "0261102214"          | 1
  long_isbn            | :isbn            | "9780261102217"       | 1
  other_isbn           | :isbn            | "080442957X"          | 2
  set_isbn             | :isbn            | "9780261102385 (set)" | 3
  malformed_isbn       | :isbn            | "0261102215"          | none
  oclc                 | :oclc            | "ocm79139101"         | 4
  lccn                 | :lccn            | "79-139101"           | 5
}

pub type SampleYear = i32 where 1995 <= it <= 1998

pub data Sample {
  title: SampleTitle,
  authors: List<SampleAuthor>,
  year: SampleYear?,
  numbers: List<SampleNumber>,
}

pub fn Sample.record(self, id: Str) -> Record {
  Record {
    id,
    title: @title.text,
    authors: @authors.map(author => copy author.text),
    year: @year,
    numbers: @numbers.map(number => StandardNumber { kind: number.kind, text: number.text }),
  }
}

pub fn agreement(a: Sample, b: Sample) -> Comparison {
  Comparison {
    numbers: number_agreement(a, b),
    title: title_agreement(a, b),
    authors: author_agreement(a, b),
    year: year_agreement(a, b),
  }
}

// Whether they have different titles or statements, and each has an ISBN that the other lacks.
pub fn are_two_books(a: Sample, b: Sample) -> Bool {
  statements_differ = as_written(a.title, b.title) is :different | :other_volume
    and has_own_word(a.title, b.title)
    and has_own_word(b.title, a.title)
  titles_differ =
    are_other_volumes(a.title, b.title) or better_reading(a.title, b.title) is :different
  (titles_differ or statements_differ)
    and not a.isbns().has_all(b.isbns())
    and not b.isbns().has_all(a.isbns())
}

fn Sample.isbns(self) -> Set<Int> { values(@numbers.filter(number => number.kind is :isbn)) }

fn values(list: [SampleNumber]) -> Set<Int> { Set.of(list.filter_map(number => number.value)) }

pub fn share_a_number(a: Sample, b: Sample) -> Bool { values(a.numbers).has_any(values(b.numbers)) }

fn number_agreement(a: Sample, b: Sample) -> Agreement {
  if share_a_number(a, b) and not are_two_books(a, b) { return :shared }
  if a.isbns().is_empty() or b.isbns().is_empty() { :unknown } else { :different }
}

fn author_agreement(a: Sample, b: Sample) -> Agreement {
  ours = a.authors.flat_map(author => author.could_be.char_list())
  theirs = b.authors.flat_map(author => author.could_be.char_list())
  if ours.is_empty() or theirs.is_empty() { return :unknown }
  if ours.any(author => theirs.has(author)) { :shared } else { :different }
}

fn year_agreement(a: Sample, b: Sample) -> YearAgreement {
  (some(ours), some(theirs)) = (a.year, b.year) else return :unknown
  if ours == theirs { return :same }
  if ours + 1 == theirs or theirs + 1 == ours { :adjacent } else { :different }
}

// The points in README.md, with each field's agreements in the order of their cases.
pub fn points(comparison: Comparison) -> Int {
  [50, 0, -15][Int(comparison.numbers)]
    + title_points(comparison.title)
    + [25, 0, -20][Int(comparison.authors)]
    + [15, 5, 0, -20][Int(comparison.year)]
}

fn title_points(agreement: TitleAgreement) -> Int { [40, 30, 25, 0, -10, -50][Int(agreement)] }

pub const likely_points = 65
