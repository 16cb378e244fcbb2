import random

// Compares two titles, and checks that their order doesn't matter.
fn agreement(a: Str, b: Str) -> TitleAgreement {
  result = compare(Title(a), Title(b))
  expect compare(Title(b), Title(a)) == result
  result
}

test "case, accents, punctuation, spacing and articles don't count" {
  expect agreement("The Hobbit", each("HOBBIT /", "Hobbit, The", "[The hobbit]")) == :same
  expect agreement("Les Misérables", "Les miserables.") == :same
  expect agreement("A tale of two cities", "Tale of Two Cities") == :same
  expect agreement("Data base design", "Database design") == :same
  expect agreement("Dune: a novel", "Dune, a novel") == :same
}

test "a subtitle may be left out, but not replaced" {
  long = each("The hobbit : there and back again", "The hobbit, or, There and back again")
  expect agreement("The Hobbit", long) == :subtitle_omitted
  expect agreement("Star wars: a new hope", "Star wars: return of the Jedi") == :different
}

test "a subtitle with a number in it may not be left out" {
  expect agreement("Diaries", each("Diaries: volume two", "Diaries (1914-1918)")) == :different
}

test "volumes are compared by their numbers" {
  second = each("Diaries, vol. II", "Diaries. v. 02", "Diaries: volume two")
  expect agreement(second, "Diaries, Volume 2") == :same
  expect agreement(second, each("Diaries, vol. III", "Letters, part 1")) == :other_volume
  expect agreement("Works, vol. XXIV", "Works, vol. 24") == :same
  expect agreement("Works, vol. 2A", "Works, v. 2a") == :same
  expect agreement("Works, vol. 2a", each("Works, vol. 2b", "Works, vol. 2")) == :other_volume
  expect agreement("Works, vol. XXXX", "Works, vol. 40") == :same
}

test "one added, dropped or swapped letter is a typo" {
  expect agreement("The Hobbit", each("The Hobit", "The Hobbitt", "The Hobbti", "Ohbbit")) == :typo
  expect agreement("The colour of magic", "The color of magic") == :typo
  expect agreement("Война и мир", "Вонйа и мир") == :typo
}

test "a small change that makes another title isn't a typo" {
  expect agreement("Microeconomics", "Macroeconomics") == :different
  expect agreement("The cat", "The cart") == :different
  expect agreement("Louis XVIII", "Louis XVII") == :different
  expect agreement("10000 years", "100000 years") == :different
  expect agreement("ノルウェイの森", each("ノルウェイの森上", "ノルウェイ森の")) == :different
  expect agreement("The colour of honour", "The color of honor") == :different
  expect agreement("The hobbit", each("The hobit 2", "Hob it")) == :different
}

test "a title without words agrees with nothing" {
  expect agreement(each("", "?", "The"), each("", "?", "Emma")) == :unknown
}

test "a title that's just the letter A keeps it" { expect agreement("A", "a.") == :same }

test "any two titles can be compared" (a: Text, b: Text) { _ = agreement(a, b) }

fn share_an_outline(a: Str, b: Str) -> Bool {
  Set.of(Reading(a).outlines()).has_any(Set.of(Reading(b).outlines()))
}

test "a title of any length shares an outline with each typo of it, and starts a longer form" {
  for size in 5..=36 {
    title = "bcdefghijklmnopqrstuvwxyzbdfhjlnprtv"[..size]
    expect agreement(title, "{title}: a tale") == :subtitle_omitted
    expect Reading("{title}: a tale").main == Reading(title).joined

    var variants = List<Text>()
    for at in 0..size { variants.push("{title[..at]}{title[at + 1..]}") }
    for at in 1..size {
      variants.push("{title[..at - 1]}{title[at..at + 1]}{title[at - 1..at]}{title[at + 1..]}")
    }

    for variant in variants {
      expect agreement(title, variant) == :typo
      expect share_an_outline(title, variant)
    }
  }
}

// Every word that's one typo from this one, by trying each edit.
fn typos_of(word: Str, letters: Str) -> Set<Text> {
  chars = word.char_list()
  var typos = Set<Text>()
  for at in 0..=chars.size {
    for letter in letters.chars {
      var added = copy chars
      added.insert(at, letter)
      typos.add(added.map(c => "{c}").join(""))
    }
  }

  for at in 0..chars.size {
    var dropped = copy chars, swapped = copy chars
    dropped.remove(at)
    swapped.swap(at, max(at - 1, 0))
    for each in [dropped, swapped] { typos.add(each.map(c => "{c}").join("")) }
  }

  typos.swap_remove(word)
  typos
}

fn words_of(letters: Str, size: Int) -> List<Text> {
  if size == 0 { return [""] }
  words_of(letters, size - 1).flat_map(start => letters.char_list().map(c => "{start}{c}"))
}

test "among all short words, the typos are the ones that trying each edit finds" {
  letters = each("bo", "bж")
  all = [3, 4, 5, 6].flat_map(size => words_of(letters, size))
  for word in all {
    typos = typos_of(word, letters)
    for other in all {
      is_near = typos.has(other) and max(word.char_count(), other.char_count()) >= 5
      expected: TitleAgreement = if word == other {
        :same
      } else if is_near {
        :typo
      } else {
        :different
      }

      expect agreement(word, other) == expected
      expect agreement("Old {word} tales", "Old {other} tales") == expected
      expect expected is :different or share_an_outline(word, other)
    }
  }
}

test "volume numbers are read in digits, words and Roman numerals" {
  romans = """
    I II III IV V VI VII VIII IX X XI XII XIII XIV XV XVI XVII XVIII XIX XX XXI XXII XXIII XXIV XXV
    XXVI XXVII XXVIII XXIX XXX XXXI XXXII XXXIII XXXIV XXXV XXXVI XXXVII XXXVIII XXXIX
    """
  spellings = each(romans, "One Two Three Four Five Six Seven Eight Nine Ten")
  marker = each("volume", "vol.", "v.", "tome", "Band", "Bd.", "part", "pt.", "book", "bk.", "no.")
  for at, spelling in spellings.words().list() {
    expect agreement("Works, {marker} {spelling}", "Works, {marker} {at + 1}") == :same
    expect agreement("Works, {marker} {spelling}", "Works, {marker} {at + 2}") == :other_volume
  }
}

test "each mark starts a subtitle, and only a leading a or an is left out" {
  expect agreement("Emma", "Emma{each(":", ";", " (", " [", ", or,")} a novel") == :subtitle_omitted
  expect agreement("Emma", "Emma{each(",", ".", " -", " or")} a novel") == :different
  expect agreement(each("An essay", "A essay", "The essay"), "Essay") == :same
  expect agreement(each("Essay an", "Essay a", "Un essay"), "Essay") == :different
}

table Gap     | text: Str {
  space       | " "
  comma       | ", "
  period      | ". "
  colon       | " : "
  semicolon   | "; "
  parenthesis | " ("
  bracket     | " ["
  closed      | "] "
  equals      | " = "
}

// Puts one of the gaps, in turn, before each word.
fn punctuated(title: Str, gaps: [Gap], shouts: Bool) -> Text {
  var written = ""
  for at, word in title.words().list() { written.add("{(gaps.get(at) else Gap.space).text}{word}") }

  if shouts { written.upper_ascii() } else { written }
}

test "a title is the same with any punctuation between its words, in any case" (
  gaps: List<Gap>,
  shouts: Bool,
) {
  for title in ["A very short history", "An essay", "Works vol II", "The letters part two", "A"] {
    expect agreement(punctuated(title, gaps, shouts), title) == :same
  }
}

test "a subtitle may be left out in any case, and after brackets" {
  main = each("A hard case", "[A hard case]", "(A) hard case", "[Hard] case")
  long = "{main}{each(" :", ";", ", or,", ", Or,", ", OR,")} an old story"
  expect agreement(long, "Hard case") == :subtitle_omitted
}

fn roman(number: Int) -> Text {
  shapes: List<Text> = ["", "a", "aa", "aaa", "ab", "b", "ba", "baa", "baaa", "ac"]
  var written = "M".repeat(number / 1000)
  for (place, letters) in [(100, "CDM"), (10, "XLC"), (1, "IVX")] {
    for c in shapes[number / place % 10].bytes { written.push(letters[c - 'a']) }
  }

  written
}

const ones: List<Text> = words.split("""
  one two three four five six seven eight nine ten eleven twelve thirteen fourteen fifteen sixteen
  seventeen eighteen nineteen
  """)

const tens: List<Text> = words.split("twenty thirty forty fifty sixty seventy eighty ninety")

fn cardinal(number: Int) -> Text {
  if number < 20 { return ones[number - 1] }
  if number % 10 == 0 { return tens[number / 10 - 2] }
  "{tens[number / 10 - 2]}-{ones[number % 10 - 1]}"
}

fn ordinal(number: Int) -> Text {
  word = cardinal(number)
  for (ending, changed) in [
    ("one", "first"),
    ("two", "second"),
    ("three", "third"),
    ("ve", "fth"),
    ("eight", "eighth"),
    ("nine", "ninth"),
    ("y", "ieth"),
  ] {
    if word.strip_suffix(ending) is some(start) { return "{start}{changed}" }
  }

  "{word}th"
}

fn volume_spellings(number: Int) -> List<Text> {
  var written: List<Text> = [
    "vol. {number}",
    "vol. #{number}",
    "vols. {number}",
    "v. {roman(number)}",
  ]
  if number < 100 {
    long = ordinal(number)
    short = "{number}{long[long.size - 2..]}"
    written.append([
      "volume {cardinal(number)}",
      "volume the {long}",
      "{long} volume",
      "{short} vol.",
    ])
  }

  written
}

test "each spelling of a volume's number is that volume, and isn't the next or the whole set" {
  // In the second, "Fourth" and "volume" mustn't be read together.
  work = each("Works", "Henry the Fourth")
  for number in 1..400 {
    for spelling in volume_spellings(number) {
      title = "{work}: {spelling}"
      expect agreement(title, "{work}, volume {number}") == :same
      expect agreement(title, "{work}, volume {number + 1}") == :other_volume
      expect agreement(title, work) == :different
    }
  }
}

test "no number is a typo of another" {
  all = List.filled_by(2100, at => roman(at + 1))
    + List.filled_by(99, at => cardinal(at + 1))
    + List.filled_by(99, at => ordinal(at + 1))
  known = Set.of(all.map(number => number.lower_ascii()))
  for number in known {
    for other in typos_of(number, "ivxlcdmhty") {
      if known.has(other) {
        expect agreement("Psalm {number}", "Psalm {other}") == :different
      }
    }
  }
}

test "a word that's only made of a numeral's letters isn't a number" {
  expect agreement("The civil war", "The civl war") == :typo
  expect agreement("Guitar, book 1", "Guitar, book 1 (book/CD)") == :subtitle_omitted
}

test "a volume that's named twice isn't another volume, but a part of one is" {
  swords = "The first book of swords"
  expect agreement(swords, "{swords} (Swords, book 1)") == :different
  expect agreement("Works, vol. 1", "Works, vol. 1, part 1") == :other_volume
}

// These end in each kind of word that a volume number can start with, or in none.
const main_titles: List<Text> = [
  "Emma",
  "A",
  "Henry V",
  "The jungle book",
  "Just say no",
  "The better part",
  "Safety first",
  "Friday the 13th",
  "The twenty",
  "Chapter twenty-first",
  "1984",
]

// These start with each kind of word that can end a volume number, but have no number of their own.
const plain_subtitles: List<Text> = [
  "a novel", "new poems", "three essays", "twenty-one tales", "the second coming", "I remember",
  "part of the job", "book reviews", "volume and mass", "no regrets",
]

const numbered_subtitles: List<Text> = [
  "2", "3 essays", "essays, 1914-1918", "second book", "the first part", "part two",
  "essays, v. II",
]

test "whether a subtitle may be left out depends on its own words alone" {
  mark = each(" :", ";", " (", " [", ", or,", " =")
  for main in main_titles {
    for subtitle in plain_subtitles {
      expect agreement(main, "{main}{mark} {subtitle}") == :subtitle_omitted
    }

    for subtitle in numbered_subtitles {
      expect agreement(main, "{main}{mark} {subtitle}") == :different
    }
  }
}

test "titles that give different volume numbers never agree, even if a subtitle gives one of them" {
  expect agreement("Henry V : three essays", "Henry V : four essays") == :other_volume
  expect agreement("Works, vol. twenty", "Works, vol. twenty : one story") == :other_volume
}

test "another language's word is read as the English one is, with each spelling of each number" {
  (foreign, english) = each(
    ("tomo", "volume"),
    ("TOMO", "volume"),
    ("том", "volume"),
    ("ТОМ", "volume"),
    ("tome", "volume"),
    ("Band", "volume"),
    ("Teil", "part"),
  )
  for number in 1..100 {
    for spelling in [
      "{foreign} {number}",
      "{foreign} [{number}]",
      "{foreign} {roman(number)}",
      "{foreign} {cardinal(number)}",
      "{ordinal(number)} {foreign}",
    ] {
      title = "Works : {spelling}"
      expect agreement(title, "Works, {english} {number}") == :same
      expect agreement(title, "Works, {foreign} {number + 1}") == :other_volume
      expect agreement(title, "Works") == :different
    }
  }
}

test "no other word or form names a volume" {
  (ours, theirs) = each(("part A", "part B"), ("v1", "v2"), ("#1", "#2"))
  expect agreement("Works, {ours}", "Works, {theirs}") == :different

  word = each("tomos", "t.", "тома", "т.", "tom", "Teile", "Tl.", "parte", "часть")
  expect agreement("Works, {word} 1", "Works, {word} 2") == :different
}

fn expect_no_word_is_cut(written: Str) {
  (before, after) = cut_at_subtitle(written)
  expect words.split(before) + words.split(after) == words.split(written)
}

test "a title has the same words whole as it has in its two parts" (main: Text, subtitle: Text) {
  for mark in ["", ":", ";", "(", "[", ", or,", " = "] {
    expect_no_word_is_cut("{main}{mark}{subtitle}")
  }
}

// A part that's all ASCII is split in a faster way than the whole title would be.
test "no character beside a subtitle's mark changes a title's words" {
  for code in 0..0x3000 {
    c = Char.of(u32(code)) else panic("the surrogates come later")
    for written in ["a{c}b{c}:é", "é:{c}a{c}b", "[{c}Σ({c}Σ", "a{c} = {c}é"] {
      expect_no_word_is_cut(written)
    }
  }
}

test "a translated title is a subtitle, and doesn't stand for the book" {
  both = "Le petit prince = The little prince"
  expect agreement(each(both, "[{both}]", "{both} = Der Prinz"), "Le petit prince")
    == :subtitle_omitted
  expect agreement(both, "Le petit prince : the little prince") == :same
  expect agreement(both, each("The little prince", "Le petit prince = Der Prinz")) == :different
  expect agreement(each(" = Emma = Ema", "The = Emma = Ema"), "Emma") == :different
}

test "an equals sign starts no subtitle in a title that has another, before or after it" {
  mark = each(" :", ";", " (", " [", ", or,")
  expect agreement("Emma = Ema{mark} a story", "Emma = Ema") == :subtitle_omitted
  expect agreement("Emma{mark} a story = Ema", "Emma") == :subtitle_omitted
  for rest in [" a story", " vol. 2", ""] {
    expect agreement("Emma = Ema{mark}{rest}", "Emma") == :different
  }
}

test "an equals sign without a space on each side is only punctuation" {
  sign = each("=", " =", "= ", " == ", "\t=\t", "\u{a0}= ")
  expect agreement("Emma{sign}Ema", "Emma") == :different
  expect agreement("Emma{sign}Ema = Emmy", "Emma, Ema") == :subtitle_omitted
}

test "a statement starts at the first slash with a space on each side, and may be left out" {
  statement = each(" / Ann Lee.", " / by Ann Lee ; with Bo Chan", " / Lee / Chan", " / ", " / / x")
  other = each("", " / Bo Chan")
  expect agreement("Emma{statement}", "Emma{other}") == :same
  expect agreement("Either/or{statement}", "Either or{other}") == :same
  expect agreement("The hobbbit{statement}", "The hobbit{other}") == :typo
  expect agreement("Emma{statement}", "Persuasion{other}") == :different
  expect agreement("Emma{statement}", "Ann Lee{other}") == :different
  expect agreement("Emma{statement}", "") == :unknown
}

test "a slash without a space on each side is only punctuation" {
  slash = each("/", " /", "/ ", " // ", "\t/\t", "\u{a0}/ ")
  expect agreement("Emma{slash}Ann Lee", "Emma") == :different
  expect agreement("Emma{slash}Ann Lee", "Emma / Ann Lee") == :same
}

test "a statement stays if no title comes before it" {
  title = "{each("", " ", "?", "The", "[...]")} / Emma"
  expect agreement(title, "Emma") == :same
  expect agreement(title, each("Persuasion", " / Persuasion")) == :different
  expect agreement("{title} / Ann Lee", "Emma") == :different
}

test "each reading finds its own subtitle" {
  expect agreement("Emma : a novel / Ann Lee, 1950-", "Emma") == :subtitle_omitted
  expect agreement("Emma = Ema / Ann Lee ; with Bo Chan", "Emma") == :subtitle_omitted
  expect agreement("Either / or : a fragment", "Either/or") == :subtitle_omitted
  expect agreement("Either / or = Enten-eller", "Either/or") == :subtitle_omitted
}

test "the reading with more points counts, and both titles are read in the same way" {
  expect agreement("Emma : a novel / Ann Lee", "Emma / a novel, Ann Lee") == :same
  expect agreement("Emma / Ann Lee : a novel", "Emma / Ann Lee") == :same
  expect agreement("Emma : a / story", "Emma / a stroy") == :subtitle_omitted
  expect agreement("Either / or / Kierkegaard", "Either/or") == :different
}

// "V. I." reads as volume 1.
test "volume numbers count as written, unless only one title adds to those that both start with" {
  expect agreement("Works, vol. 1 / Ann Lee", "Works, vol. 2{each("", " / Ann Lee")}")
    == :other_volume
  expect agreement("Works, vol. 2 / V. I. Lenin", "Works, vol. 2") == :same
  expect agreement("Works / V. I. Lenin", "Works, vol. 2") == :other_volume
  expect agreement("Works / Ann Lee. Vol. 1", "Works / Ann Lee. Vol. 2") == :other_volume
  expect agreement("Works, vol. 2 / V. I. Lenin", "Works, vol. 2 / Part 3") == :other_volume
  expect agreement("Works / Ann Lee. Vol. 1", each("Works", "Works / Lee, v. I")) == :same
}

test "a statement's words are read as a title's are, but a leading A is an initial" {
  for (a, b, expected) in [
    ("Emma / A. Lee", "Emma / Bo Lee", true),
    ("The / Emma", "Emma / Ann Lee", true),
    ("Emma / ANN LÉE.", "Emma / by Lee, Ann", false),
    ("Emma / the Lees", "Emma / by Lees", false),
    ("Emma / Lee. Vol. II", "Emma / by Lee. Volume 2", false),
    ("Emma / ", "Emma / Ann Lee", false),
    // These agree or nearly agree as written.
    ("Emma / Ann Lee", "Emma / Annl Ee", false),
    ("Emma / Austen", "Emma / Austne", false),
  ] {
    expect statements_differ(Title(a), Title(b)) == expected
    expect statements_differ(Title(b), Title(a)) == expected
  }
}

const line_words: List<Text> = [
  "Emma", "Emma", "Emmma", "the", "a", "Lee", "vol.", "2", "first", "é",
]

const line_gaps: List<Text> = [" ", " / ", " / ", " = ", " = ", "/", " =", " : ", " [", ", or, "]

// Returns title lines that start alike, and so often agree.
fn title_lines(edit rng: random.Rng) -> List<Text> {
  var lines: List<Text> = ["", "Emma"]
  for _ in 0..30 {
    (gap, word) = (line_gaps[rng.below(line_gaps.size)], line_words[rng.below(line_words.size)])
    lines.push("{lines[rng.below(lines.size)]}{gap}{word}")
  }

  lines
}

test "a slash or an equals sign never parts titles that agree, and without its spaces is a dash" {
  var rng = random.new(each(0..40))
  lines = title_lines(edit rng)
  for a in lines {
    for b in lines {
      found = agreement(a, b)
      dashed = agreement(with_dashes(a), with_dashes(b))
      if dashed is :same | :subtitle_omitted | :typo {
        expect found is :same | :subtitle_omitted | :typo
      }

      if [a, b].all(line => not line.contains(" / ") and not line.contains(" = ")) {
        expect found == dashed
      }
    }
  }
}

fn with_dashes(line: Str) -> Text { line.replace("/", "-").replace("=", "-") }
