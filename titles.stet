// Compares titles.

import ./numerals
import ./words

// The points rank the agreements: `compare` goes by them to choose between two readings.
pub table TitleAgreement | points: Int {
  same                   | 40
  // One title is the other without its subtitle.
  subtitle_omitted       | 30
  // One word has a letter added or dropped, or two letters swapped.
  typo                   | 25
  // At least one of the titles has no words.
  unknown                | 0
  different              | -10
  // They name different volumes or parts.
  other_volume           | -50
}

pub type Title {
  pub readonly written: Reading,
  // The title without its statement of responsibility, if it has one that may be left out.
  pub readonly shortened: Box<Reading>? = none,
  // The words of its statement, if it has one.
  statement: Set<Text> = Set(),
}

// A title, or the part before its statement, in the form in which it's compared.
pub type Reading {
  // The words, with a space between each two.
  spaced: Text,
  // The words with nothing between them, so that "data base" equals "database".
  pub readonly joined: Text,
  // The words before a subtitle, joined in the same way, if it's one that may be left out.
  pub readonly main: Text?,
  // The numbers that follow words such as "volume".
  volumes: List<Text>,
}

// They give different volume numbers as written, unless they give the same ones before their
// statements and only one gives more.
pub spec fn are_other_volumes(a: Title, b: Title) -> Bool {
  (ours, theirs) = (a.written.volumes, b.written.volumes)
  before = a.bare().volumes
  a.written.has_volume()
    and b.written.has_volume()
    and ours != theirs
    and not (before == b.bare().volumes and (ours == before or theirs == before))
}

// They differ as written, and each has a statement with a word that the other's lacks.
pub spec fn have_other_statements(a: Title, b: Title) -> Bool {
  compare_readings(a.written, b.written) is :different | :other_volume
    and (any word in a.statement { not b.statement.has(word) })
    and (any word in b.statement { not a.statement.has(word) })
}

pub fn Title.new(written: Str) -> Title {
  claim if not written.contains(" / ") { result.shortened is none and not result.has_statement() }
  claim not result.bare().joined.is_empty() or result.shortened is none

  (before, after) = written.cut_text(" / ")
  statement = after else return Title { written: Reading(written) }
  bare = Reading(before)
  Title {
    written: Reading(written),
    shortened: if bare.joined.is_empty() { none } else { Box.of(bare) },
    statement: Set.of(with_plain_volumes(significant_words(statement))),
  }
}

// The title with its statement left out, or as written if there's none to leave out.
pub fn Title.bare(self) -> read Reading {
  if @shortened is some(reading) { reading.value } else { @written }
}

pub fn Title.has_statement(self) -> Bool { not @statement.is_empty() }

pub fn Title.has_volume(self) -> Bool { @written.has_volume() }

// Whether the two give the same volume numbers, both as written and without their statements.
pub fn Title.has_volumes_of(self, other: Title) -> Bool {
  @written.volumes == other.written.volumes and @bare().volumes == other.bare().volumes
}

// Compares the titles as written and without their statements, and returns the agreement with more
// points unless they're other volumes.
pub fn compare(a: Title, b: Title) -> TitleAgreement {
  claim (result is :other_volume) == are_other_volumes(a, b)

  // A statement never parts two titles, and where there's none they're just compared as written.
  claim if compare_readings(a.written, b.written) is :same | :subtitle_omitted | :typo {
    result is :same | :subtitle_omitted | :typo
  }

  claim if a.shortened is none and b.shortened is none {
    result == compare_readings(a.written, b.written)
  }

  as_written = compare_readings(a.written, b.written)
  if a.shortened is none and b.shortened is none { return as_written }
  if as_written is :other_volume and not only_one_adds_volumes(a, b) { return as_written }
  bare = compare_readings(a.bare(), b.bare())
  if bare.points > as_written.points { bare } else { as_written }
}

// A name can read as a volume, as it does in "Works, vol. 2 / V. I. Lenin".
fn only_one_adds_volumes(a: Title, b: Title) -> Bool {
  a.bare().volumes == b.bare().volumes and a.adds_volumes() != b.adds_volumes()
}

fn Title.adds_volumes(self) -> Bool { @written.volumes != @bare().volumes }

pub fn statements_differ(a: Title, b: Title) -> Bool {
  claim result == have_other_statements(a, b)

  not a.statement.has_all(b.statement)
    and not b.statement.has_all(a.statement)
    and compare_readings(a.written, b.written) is :different | :other_volume
}

fn Reading.new(written: Str) -> Reading {
  (before, after) = cut_at_subtitle(written)
  (main, subtitle) = (significant_words(before), significant_words(after))
  all = title_words(main + subtitle)
  Reading {
    spaced: all.join(" "),
    joined: all.join(""),
    main: without_subtitle(main, subtitle),
    volumes: volume_numbers(all),
  }
}

pub fn compare_readings(a: Reading, b: Reading) -> TitleAgreement {
  claim (result is :other_volume) == (a.has_volume() and b.has_volume() and a.volumes != b.volumes)

  // The search keys rely on these.
  claim if result is :same { a.joined == b.joined }
  claim if result is :subtitle_omitted { a.main == b.joined or b.main == a.joined }

  if a.joined.is_empty() or b.joined.is_empty() { return :unknown }
  if not a.volumes.is_empty() and not b.volumes.is_empty() and a.volumes != b.volumes {
    return :other_volume
  }

  if a.joined == b.joined { return :same }
  if a.main == b.joined or b.main == a.joined { return :subtitle_omitted }
  if differ_by_typo(a.spaced, b.spaced) { :typo } else { :different }
}

fn Reading.has_volume(self) -> Bool { not @joined.is_empty() and not @volumes.is_empty() }

const letter_classes = 3

// Two titles that differ by a typo have one of these in common, and others seldom do. Each outline
// leaves out a third of the alphabet, and so the one without the mistyped letter is unchanged.
pub fn Reading.outlines(self) -> List<Text> {
  List.filled_by(letter_classes, class => {
    var outline = ""
    for c in @joined.chars {
      if not is_mistypable_letter(c) or Int(c) % letter_classes != class { outline.push_char(c) }
    }

    outline
  })
}

const subtitle_marks = ascii_set(":;([")
const openings = ascii_set(" ([")

// Returns none unless there's a subtitle that may be left out. Each part is read by itself, since
// "Henry V : three essays" would otherwise have a volume 3 that belongs to neither.
fn without_subtitle(main: [Text], subtitle: [Text]) -> Text? {
  if main.is_empty() or subtitle.is_empty() { return none }

  // A subtitle with a number in it may be all that tells two volumes or years apart.
  if title_words(subtitle).any(words.has_digit) { none } else { title_words(main).join("") }
}

// A title that a cataloger supplied starts with a bracket, which isn't a subtitle's.
fn cut_at_subtitle(written: Str) -> (Str, Str) {
  title = written[written.skip(0, openings)..]
  if (title.find_in(subtitle_marks) else title.lower_ascii().find_bytes(", or,")) is some(end) {
    return (title[..end], title[end..])
  }

  // A translated title is a subtitle only where there's no other.
  (main, translated) = written.cut_text(" = ")
  (main, translated else "")
}

fn significant_words(written: Str) -> List<Text> {
  var all = words.split(written)
  all.retain(word => word != "the")
  all
}

// Spells each volume in one way, and leaves out a leading "a" or "an".
fn title_words(all: [Text]) -> List<Text> {
  var kept = with_plain_volumes(all)
  if kept.size > 1 and kept[0] is "a" | "an" { _ = kept.remove(0) }
  kept
}

fn with_plain_volumes(all: [Text]) -> List<Text> {
  var kept = List<Text>(), at = 0
  while at < all.size {
    if (marker_first(all[at..]) else ordinal_first(all[at..])) is some(volume) {
      kept.append([volume.marker, volume.number])
      at += volume.word_count
    } else {
      kept.push(all[at])
      at += 1
    }
  }

  kept
}

// "Vol. II", "v. 2", "volume two" and "second volume" all become "volume 2".
data Volume { marker: Text, number: Text, word_count: Size }

table volume_marker(word: Str) -> Text? {
  "volume" or "volumes" or "vol" or "vols" or "v" => "volume"
  "tome" or "tomo" or "том" or "band" or "bd"  => "volume"
  "part" or "parts" or "pt" or "pts" or "teil" => "part"
  "book" or "books" or "bk"                    => "book"
  "number" or "no"                             => "number"
  else                                         => none
}

// From CD on, a Roman numeral is likelier to be a word, as in "book/CD".
const max_roman_volume = 399

fn marker_first(title: [Text]) -> Volume? {
  [word, next, ..] = title else return none
  marker = try volume_marker(word)
  if numerals.read(title[1..]) is some(numeral)
      and (words.has_digit(next) or numeral.value <= max_roman_volume) {
    return Volume { marker, number: "{numeral.value}", word_count: 1 + numeral.word_count }
  }

  // This is a number such as "2a".
  if words.has_digit(next) { Volume { marker, number: next, word_count: 2 } } else { none }
}

fn ordinal_first(title: [Text]) -> Volume? {
  // Reading a numeral is slow, and one has at most two words.
  if not title[1..].first_items(2).any(word => volume_marker(word) is not none) { return none }

  numeral = try numerals.read(title)
  rest = title[numeral.word_count..]
  marker = try volume_marker(try rest.first())

  // "My first number book" isn't a volume, and "Henry the Fourth, part 1" isn't a fourth part.
  if not numeral.is_ordinal or marker == "number" or marker_first(rest) is not none { return none }
  Volume { marker, number: "{numeral.value}", word_count: numeral.word_count + 1 }
}

// A title may name its volume twice, as "The first book of swords (Swords, book 1)" does.
fn volume_numbers(title: [Text]) -> List<Text> {
  var named = Set<(Text, Text)>()
  for at in 1..title.size {
    if volume_marker(title[at - 1]) is not none and words.has_digit(title[at]) {
      named.add((copy title[at - 1], copy title[at]))
    }
  }

  named.map(((_, number)) => number)
}

fn differ_by_typo(a: Str, b: Str) -> Bool {
  // A letter is at most two bytes, so most pairs are ruled out before they're split.
  if (a.size - b.size).abs() > 2 { return false }

  var b_words = b.split(' '), typos = 0
  for word in a.split(' ') {
    other = b_words.next() else return false
    if word == other { continue }
    if not is_typo(word, other) { return false }
    typos += 1
  }

  typos == 1 and b_words.next() is none
}

// A replaced letter isn't a typo here, since it too often makes another word, as it does in
// Microeconomics and Macroeconomics. So does any change to a short word.
fn is_typo(a: Str, b: Str) -> Bool {
  differ_by_one_edit(a, b) and may_be_mistyped(a) and may_be_mistyped(b)
}

// A letter is added or dropped, or two are swapped, and the longer word has five or more.
fn differ_by_one_edit(a: Str, b: Str) -> Bool {
  var short = a.char_list(), long = b.char_list()
  if short.size > long.size { swap(edit short, edit long) }
  if long.size < 5 { return false }

  var at = 0
  while at < short.size and short[at] == long[at] { at += 1 }
  if long.size == short.size + 1 { return short[at..] == long[at + 1..] }

  long.size == short.size
    and at + 1 < short.size
    and short[at] == long[at + 1]
    and short[at + 1] == long[at]
    and short[at + 2..] == long[at + 2..]
}

// Each character counts in a number, and in scripts other than Latin, Greek and Cyrillic.
fn may_be_mistyped(word: Str) -> Bool {
  is_number = numerals.read([word]) is not none or word.bytes.all(c => c is 'i' | 'v' | 'x' | 'l')
  not is_number and word.char_list().all(is_mistypable_letter)
}

fn is_mistypable_letter(c: Char) -> Bool { c is 'a'..='\u{52f}' }
