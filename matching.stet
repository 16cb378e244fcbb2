// Decides whether two records are a likely match, and how strong a one. The answer depends on those
// two records alone, so nothing else that's loaded can change it. search_keys.stet finds the
// records that are worth comparing.

import ./authors { Author }
import ./numbers { StandardNumber }
import ./titles { Title, TitleAgreement }

// One library's description of a book.
pub data Record {
  // The caller's name for the record, which is unique among all the libraries.
  id: Text,
  title: Text,
  authors: List<Text> = [],
  year: i32? = none,
  numbers: List<StandardNumber> = [],
}

// `unknown` means that the two records have nothing to compare.
pub type Agreement = shared | unknown | different

pub type YearAgreement = same | adjacent | unknown | different

// How two records agree, field by field.
pub data Comparison {
  numbers: Agreement,
  title: TitleAgreement,
  authors: Agreement,
  year: YearAgreement,
}

// A record in the form in which it's compared.
pub type Profile {
  pub readonly title: Title,
  pub readonly authors: List<Author>,
  pub readonly year: i32?,
  pub readonly numbers: List<StandardNumber>,
}

pub fn Profile.new(record: Record) -> Profile {
  Profile {
    title: Title(record.title),
    authors: record.authors.filter_map(name => authors.parse(name)),
    year: record.year,
    numbers: record.numbers.filter_map(number => number.normalized()),
  }
}

pub fn Profile.has_isbn(self) -> Bool { has_isbn(@numbers) }

pub fn Profile.has_volume(self) -> Bool { @title.has_volume() }

pub fn Profile.has_volumes_of(self, other: Profile) -> Bool { @title.has_volumes_of(other.title) }

// They're plainly two books, such as two volumes of a set.
pub spec fn are_two_books(a: Profile, b: Profile) -> Bool {
  opaque
  (titles.compare(a.title, b.title) is :different | :other_volume
      or titles.have_other_statements(a.title, b.title))
    and (any number in a.numbers { number.kind is :isbn and not b.numbers.has(number) })
    and (any number in b.numbers { number.kind is :isbn and not a.numbers.has(number) })
}

pub spec fn are_other_volumes(a: Profile, b: Profile) -> Bool {
  titles.are_other_volumes(a.title, b.title)
}

pub spec fn share_a_number(a: Profile, b: Profile) -> Bool {
  any number in a.numbers { b.numbers.has(number) }
}

pub fn compare(a: Profile, b: Profile) -> Comparison {
  // The better reading of the titles counts, except for other volumes and two books.
  claim (result.title is :other_volume) == are_other_volumes(a, b)
  claim if are_two_books(a, b) { result.title is :different | :other_volume }
  claim if not are_two_books(a, b) { result.title == titles.compare(a.title, b.title) }
  claim if not are_other_volumes(a, b) and not are_two_books(a, b) {
    result.title.points == max(
      titles.compare_readings(a.title.written, b.title.written).points,
      titles.compare_readings(a.title.bare(), b.title.bare()).points,
    )
  }

  // Two books never match, whatever they have in common. For any other pair, a shared number
  // counts.
  claim if are_two_books(a, b) { not result.is_likely() and result.numbers is not :shared }
  claim if not are_two_books(a, b) {
    (result.numbers is :shared) == any number in a.numbers { b.numbers.has(number) }
  }

  title = titles.compare(a.title, b.title)
  is_two_books = detect_two_books_by(title, a, b)
  Comparison {
    // Any number that two books share is their set's.
    numbers: if is_two_books { :different } else { compare_numbers(a.numbers, b.numbers) },
    title: if is_two_books and title is not :other_volume { :different } else { title },
    authors: compare_authors(a.authors, b.authors),
    year: compare_years(a.year, b.year),
  }
}

// Only ISBNs can count against a match, since one book often has several numbers of the other
// kinds.
fn compare_numbers(a: [StandardNumber], b: [StandardNumber]) -> Agreement {
  if a.any(number => b.has(number)) { return :shared }
  if has_isbn(a) and has_isbn(b) { :different } else { :unknown }
}

fn has_isbn(list: [StandardNumber]) -> Bool { list.any(number => number.kind is :isbn) }

fn compare_authors(a: [Author], b: [Author]) -> Agreement {
  if a.is_empty() or b.is_empty() { return :unknown }
  if a.any(x => b.any(y => authors.could_be_same(x, y))) { :shared } else { :different }
}

fn compare_years(a: i32?, b: i32?) -> YearAgreement {
  first = a else return :unknown
  second = b else return :unknown
  match (Int(first) - Int(second)).abs() {
    0 => :same
    1 => :adjacent
    else => :different
  }
}

pub fn detect_two_books(a: Profile, b: Profile) -> Bool {
  claim result == are_two_books(a, b)

  detect_two_books_by(titles.compare(a.title, b.title), a, b)
}

// `title` is how their titles agree. What follows a slash is usually a name, so statements only
// tell records apart here, where each has an ISBN of its own. A call of its own would slow
// `compare`.
inline fn detect_two_books_by(title: TitleAgreement, a: Profile, b: Profile) -> Bool {
  if title is :different | :other_volume { return have_own_isbns(a.numbers, b.numbers) }

  // The cheapest tests come first.
  a.title.has_statement()
    and b.title.has_statement()
    and have_own_isbns(a.numbers, b.numbers)
    and titles.statements_differ(a.title, b.title)
}

fn have_own_isbns(a: [StandardNumber], b: [StandardNumber]) -> Bool {
  has_own_isbn(a, b) and has_own_isbn(b, a)
}

fn has_own_isbn(list: [StandardNumber], other: [StandardNumber]) -> Bool {
  list.any(number => number.kind is :isbn and not other.has(number))
}

pub const max_strength = 130
const likely_strength = 65

pub fn Comparison.strength(self) -> Int {
  claim result <= max_strength

  number_points(@numbers) + @title.points + author_points(@authors) + year_points(@year)
}

pub fn Comparison.is_likely(self) -> Bool {
  // Books aren't merged for a common title, for a misprinted number or for being in one set.
  claim if result { @numbers is :shared or @authors is :shared }
  claim if result and @numbers is not :shared {
    @title is :same | :subtitle_omitted | :typo and @year is not :different
  }

  claim if result and @title is :unknown | :different { @authors is :shared or @year is :same }
  claim if @title is :other_volume { not result }

  // The search keys rely on this, and on the first two claims, to find every match.
  claim if result and @numbers is not :shared and @title is not :same { @year is :same }

  // The plainest duplicates are never missed.
  claim if @title is :same and @authors is :shared and @year is :same { result }
  claim if @title is :same and @numbers is :shared and @authors is not :different { result }

  @strength() >= likely_strength
}

// The title, an author and the year all agree, and none just nearly.
pub fn Comparison.describes_one_book(self) -> Bool {
  @title is :same and @authors is :shared and @year is :same
}

// A title's points are a column of `TitleAgreement`.
table number_points(agreement: Agreement) -> Int {
  :shared    => 50
  :unknown   => 0
  :different => -15
}

table author_points(agreement: Agreement) -> Int {
  :shared    => 25
  :unknown   => 0
  :different => -20
}

table year_points(agreement: YearAgreement) -> Int {
  :same      => 15
  :adjacent  => 5
  :unknown   => 0
  :different => -20
}

pub spec fn compares_as(a: Profile, b: Profile, comparison: Comparison) -> Bool {
  opaque
  compare(a, b) returns _ and compare(a, b) == comparison
}

// The two are a likely match, and agree in this way.
pub spec fn is_match(a: Profile, b: Profile, comparison: Comparison) -> Bool {
  opaque
  compare(a, b) == comparison and comparison.is_likely()
}

pub proof fn comparison_shows(a: Profile, b: Profile, comparison: Comparison) {
  require compares_as(a, b, comparison)
  claim (comparison.title is :other_volume) == are_other_volumes(a, b)
  claim (comparison.numbers is :shared) == (share_a_number(a, b) and not are_two_books(a, b))
  claim if are_two_books(a, b) { comparison.title is not :same }
}
