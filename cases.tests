// What the tests share: a few small catalogs, and short ways to write records, rulings and what
// comes of them.

import ./clusters { Catalog }
import ./groups { Group }
import ./matching { Record }
import ./numbers { StandardNumber }
import ./questions { Question }
import ./rulings { Ruling }

pub fn book(
  id: Str,
  title: Str,
  numbers: [StandardNumber] = [],
  year: i32? = 1994,
  authors: [Text] = ["Lee, Ann"],
) -> Record {
  Record { id, title, authors, year, numbers }
}

pub fn isbn(text: Str) -> StandardNumber { StandardNumber { kind: :isbn, text } }

pub fn oclc(text: Str) -> StandardNumber { StandardNumber { kind: :oclc, text } }

pub fn lccn(text: Str) -> StandardNumber { StandardNumber { kind: :lccn, text } }

pub const isbn_i = isbn("9780141439587")
pub const isbn_j = isbn("9780199535521")
pub const isbn_k = isbn("9780393972849")

pub const rings: List<Record> = [
  book("a", "The lord of the rings : the two towers", [isbn("9780261102361")]),
  book("b", "The lord of the rings : the return of the king", [isbn("9780261102378")]),
  book("c", "The lord of the rings"),
]

// Each volume has the set's ISBN as well as its own.
pub const boxed_set: List<Record> = [
  book("a", "The two towers", [isbn("9780261102361"), isbn("9780261102385 (set)")]),
  book("b", "The return of the king", [isbn("9780261102378"), isbn("9780261102385 (set)")]),
]

pub const works: List<Record> = [
  book("s", "Works", [oclc("42")]),
  book("v1", "Works, vol. 1", [oclc("42")]),
  book("w1", "Works, vol. 1", [oclc("42")]),
  book("v2", "Works, vol. 2", [oclc("42")]),
  book("w2", "Works, vol. 2", [oclc("42")]),
]

pub const wars: List<Record> = [
  book("p", "War and peace", [isbn("9780140447934")]),
  book("r", "War and peace", [isbn("9780140447934")]),
  book("q", "Vojna i mir", [isbn("9780140447934")], 1996),
]

pub const dunes: List<Record> = [
  book("d", "Dune", [isbn("9780441172719")]),
  book("f", "Dune : a novel", [isbn("9780441172719")]),
  book("e", "Dune", [isbn("9780801950773")]),
  book("g", "Dune : the classic", [isbn("9780801950773")]),
]

pub const reports: List<Record> = [
  book("h", "Annual report"),
  book("i", "Annual report", year: 1995),
  book("j", "Annual report", year: 1996),
  book("k", "Annual report", year: none),
]

pub fn same(first: Str, second: Str) -> Ruling { Ruling { first, second, verdict: :same } }

pub fn different(first: Str, second: Str) -> Ruling {
  Ruling { first, second, verdict: :different }
}

pub fn catalog_of(records: [Record], ruled: [Ruling] = []) -> Catalog {
  var catalog = Catalog()
  _ = catalog.put(records)
  for ruling in ruled { _ = catalog.rule(ruling) }
  catalog
}

// Records a and b, which differ only in their titles.
pub fn two_titles(a: Str, b: Str, shared: [StandardNumber] = []) -> Catalog {
  catalog_of([book("a", a, shared), book("b", b, shared)])
}

// Records a and b, which differ only in their authors.
pub fn two_authors(a: Str, b: Str) -> Catalog {
  catalog_of([book("a", "Poems", authors: [a]), book("b", "Poems", authors: [b])])
}

// Gives each group's members, as in "a b".
pub fn members(list: [Group]) -> List<Text> { list.map(group => group.members.join(" ")) }

pub fn grouped(catalog: Catalog) -> List<Text> { members(catalog.groups()) }

// Gives each link of the evidence, with its points and how its titles agree, as in "a b 80 same".
pub fn links(catalog: Catalog) -> List<Text> {
  catalog.groups().flat_map(group => group.evidence).map(link => {
    basis = match link.basis {
      :matched(comparison) => comparison.title.name
      :ruled_same => "ruled"
    }

    "{link.first} {link.second} {link.strength} {basis}"
  })
}

// Gives each question with its points, as in "split a b 65".
pub fn asked(catalog: Catalog) -> List<Text> { catalog.questions().map(summary) }

pub fn asked_for(catalog: Catalog, record: Str) -> List<Text> {
  catalog.questions_for(record).map(summary)
}

fn summary(question: Question) -> Text {
  "{question.kind.name} {question.first} {question.second} {question.points}"
}

pub fn expect_no_match(catalog: Catalog, first: Str, second: Str, expected: Str) {
  explanation = catalog.explain(first, second)
  expect explanation.reason is :no_match
  expect "{explanation.points} {explanation.comparison.title.name}" == expected
}
