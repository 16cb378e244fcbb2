import ./groups { Link, Successor }
import ./matching { Comparison }

const isbn = StandardNumber { kind: :isbn, text: "0-261-10221-4" }

// The first two share a number. The third matches only the second, and more weakly.
const hobbits: List<Record> = [
  Record { id: "a", title: "There and back again", authors: ["Tolkien"], numbers: [isbn] },
  Record { id: "b", title: "Hobbit", authors: ["Tolkien"], numbers: [isbn] },
  Record { id: "c", title: "The Hobbit", authors: ["J.R.R. Tolkien"] },
]

fn emma(id: Str) -> Record { Record { id, title: "Emma", authors: ["Jane Austen"] } }

fn catalog_of(records: [Record]) -> Catalog {
  var catalog = Catalog()
  _ = catalog.put(records)
  catalog
}

// Runs each group's ids together.
fn names(list: [Group]) -> List<Text> { list.map(group => group.members.join("")) }

test "a group comes with its evidence, strongest first" {
  catalog = catalog_of([emma("x")] + hobbits)
  by_number = Comparison { numbers: :shared, title: :different, authors: :shared, year: :unknown }
  by_title = Comparison { ..by_number, numbers: :unknown, title: :same }

  expect names(catalog.groups()) == ["abc", "x"]
  expect catalog.group_of("c")?.evidence == [
    Link { first: "a", second: "b", basis: :matched(by_number), strength: 65 },
    Link { first: "b", second: "c", basis: :matched(by_title), strength: 65 },
  ]
  expect catalog.group_of("nobody") is none
}

test "correcting or removing the record that joined a group splits it" {
  var catalog = catalog_of(hobbits + [emma("x")])
  expect names(catalog.put([emma("b")]).groups) == ["a", "bx", "c"]
  expect names(catalog.put([hobbits[1]]).groups) == ["abc", "x"]
  expect names(catalog.remove(["b", "b"]).groups) == ["a", "c"]
  expect names(catalog.groups()) == ["a", "c", "x"] and catalog.group_of("b") is none
}

test "a group is reported again only if its evidence changed, and it keeps its id" {
  var catalog = catalog_of(hobbits)
  id = catalog.groups()[0].id
  expect catalog.put(hobbits).groups.is_empty()
  expect catalog.put([Record { ..hobbits[2], numbers: [isbn] }]).groups.map(each => each.id) == [id]
}

test "a malformed number is reported, and its record is still loaded" {
  number = StandardNumber { kind: :isbn, text: "0-261-10221-5" }
  var catalog = Catalog()
  changes = catalog.put([Record { ..emma("x"), numbers: [isbn, number] }])
  expect changes.ignored_numbers == [IgnoredNumber { record: "x", number }]
  expect names(changes.groups) == ["x"]
}

test "a batch with a bad id is refused whole" {
  var catalog = catalog_of(hobbits)
  expect catalog.put([emma("x"), emma("")]) fails :empty_id
  expect catalog.put([emma("a"), hobbits[0]]) fails :repeated_id("a")
  expect catalog.remove(["a", "x"]) fails :unknown_record("x")
  expect names(catalog.groups()) == ["abc"]
  expect names(catalog.put([emma("x"), emma("x")]).groups) == ["x"]
}

fn same(first: Str, second: Str) -> Ruling { Ruling { first, second, verdict: :same } }

fn different(first: Str, second: Str) -> Ruling { Ruling { first, second, verdict: :different } }

test "records ruled different part, though only a chain joined them, until that's withdrawn" {
  var catalog = catalog_of(hobbits)
  expect names(catalog.rule(different("c", "a")).groups) == ["ab", "c"]
  expect names(catalog.withdraw("a", "c").groups) == ["abc"]
}

test "records ruled the same join, with the ruling as evidence, until that's withdrawn" {
  var catalog = catalog_of(hobbits + [emma("x")])
  joined = catalog.rule(same("x", "c")).groups
  expect names(joined) == ["abcx"]
  expect joined[0].evidence[0]
    == Link { first: "c", second: "x", basis: :ruled_same, strength: 131 }
  expect names(catalog.withdraw("x", "c").groups) == ["abc", "x"]
}

test "a ruling waits for its records, and outlives them" {
  var catalog = Catalog()
  expect catalog.rule(different("x", "y")).groups.is_empty()
  expect names(catalog.put([emma("x"), emma("y")]).groups) == ["x", "y"]
  _ = catalog.remove(["y"])
  expect names(catalog.put([emma("y")]).groups) == ["y"]
}

test "a contradiction is refused, and the message shows the conflict" {
  var catalog = catalog_of(hobbits)
  for ruling in [same("a", "b"), different("c", "b")] { _ = catalog.rule(ruling) }
  message = {
    _ = catalog.rule(same("a", "c"))
    "accepted"
  } catch problem {
    "{problem}"
  }

  expect message
    == "can't rule that a is the same as c: "
      + "it was ruled that a is the same as b, and b is different from c"
  expect names(catalog.groups()) == ["ab", "c"]
}

test "a ruling needs two ids, and has to be made before it's withdrawn" {
  var catalog = catalog_of(hobbits)
  expect catalog.rule(each(same("a", "a"), different("a", "a"))) fails :self_ruling("a")
  expect catalog.rule(each(same("a", ""), same("", "a"))) fails :empty_id
  expect catalog.withdraw("a", "b") fails :unknown_ruling
}

fn id_of(catalog: Catalog, record: Str) -> Text {
  catalog.group_of(record)?.id else panic("the test loaded it")
}

fn successor(catalog: Catalog, members: [Text]) -> Successor {
  Successor { group: id_of(catalog, members[0]), members }
}

test "a split says where each member went" {
  var catalog = catalog_of(hobbits)
  id = id_of(catalog, "a")
  retired = catalog.rule(different("a", "c")).retired

  successors: List<Successor> = [successor(catalog, ["a", "b"]), successor(catalog, ["c"])]
  expect retired == [Trace { id, is_current: false, successors, removed: [] }]
  expect catalog.trace(id) == retired[0]
}

test "an old id leads to today's groups, through a merge, a split and a removal" {
  var catalog = catalog_of(hobbits + [emma("x")])
  id = id_of(catalog, "a")
  expect catalog.rule(same("c", "x")).retired.size == 2
  _ = catalog.remove(["b"])

  successors: List<Successor> = [successor(catalog, ["a"]), successor(catalog, ["c"])]
  expect catalog.trace(id) == Trace { id, is_current: false, successors, removed: ["b"] }
  expect catalog.trace("no such group") is none
}

test "a group that forms again has its old id" {
  var catalog = catalog_of(hobbits)
  id = id_of(catalog, "a")
  _ = catalog.remove(["a", "b", "c"])
  expect catalog.trace(id)?.removed == ["a", "b", "c"]

  expect catalog.put(hobbits).groups.map(group => group.id) == [id]
  successors: List<Successor> = [Successor { group: id, members: ["a", "b", "c"] }]
  expect catalog.trace(id) == Trace { id, is_current: true, successors, removed: [] }
}

test "a saved group is traceable after a restart, whether it's passed in first or last" {
  var before = catalog_of(hobbits)
  saved = SavedGroup { id: id_of(before, "a"), members: ["c", "a", "b"] }
  _ = before.put([emma("b")])

  var after = Catalog()
  is_first = each(true, false)
  if is_first { after.remember([saved]) }
  _ = after.put([hobbits[0], emma("b"), hobbits[2]])
  if not is_first { after.remember([saved]) }
  expect after.trace(saved.id) == before.trace(saved.id) and after.groups() == before.groups()
}

test "remembering a current group leaves it as it is" {
  var catalog = catalog_of(hobbits)
  group = catalog.groups()[0]
  catalog.remember([SavedGroup { id: group.id, members: group.members }])
  expect catalog.groups() == [group] and catalog.trace(group.id)?.is_current == true
}

test "a saved group that has lost a member is refused" {
  id = id_of(catalog_of(hobbits), "a")
  var catalog = Catalog()
  expect catalog.remember([SavedGroup { id, members: ["a", "b"] }]) fails :wrong_members(_)
  expect catalog.trace(id) is none
}

test "a saved group that no catalog could give out is refused, though its id is its members' hash" {
  members = each(List<Text>(), ["a", "a"], ["a", "b", "a"], [""], ["a", ""])
  id = groups.group_id(members.map(member => member[..]).sorted())
  good = SavedGroup { id: groups.group_id(["x"]), members: ["x"] }
  var catalog = catalog_of(hobbits)
  expect catalog.remember([good, SavedGroup { id, members }]) fails :wrong_members(_)
  expect catalog.trace(id) is none and catalog.trace(good.id) is none
}

test "any records with ids can be loaded, in either order" (generated: List<Record>) {
  records = Map
    .of(generated, record => (record.id + "#", record))
    .map((id, record) => Record { ..record, id })
  found = catalog_of(records).groups()
  expect found.flat_map(group => group.members).sorted()
    == records.map(record => record.id).sorted()
  expect catalog_of(records.reversed()).groups() == found
}

fn strengths(group: Group) -> List<Int> { group.evidence.map(link => link.strength) }

fn volume(id: Str, title: Str, isbns: [Text]) -> Record {
  Record {
    id,
    title,
    authors: ["Tolkien, J. R. R."],
    year: 1994,
    numbers: isbns.map(text => StandardNumber { kind: :isbn, text }),
  }
}

const towers = volume("a", "The two towers", ["9780261102361", "9780261102385 (set)"])
const king = volume("b", "The return of the king", ["9780261102378", "9780261102385 (set)"])

test "two volumes with ISBNs of their own stay apart, though they share the set's" {
  expect names(catalog_of([towers, king]).groups()) == ["a", "b"]

  duplicate = Record { ..volume("e", "Two towers", ["0261102362"]), authors: ["J.R.R. Tolkien"] }
  found = catalog_of([towers, king, duplicate]).groups()
  expect names(found) == ["ae", "b"] and strengths(found[0]) == [130]
}

test "two volumes that share the set's title and LCCN are joined only by a ruling" {
  lccn = StandardNumber { kind: :lccn, text: "94-1234" }
  var catalog = catalog_of([towers, king].map(record => Record {
    ..record,
    title: "The lord of the rings : {record.title.lower_ascii()}",
    numbers: record.numbers + [lccn],
  }))

  expect names(catalog.groups()) == ["a", "b"]
  expect names(catalog.rule(same("a", "b")).groups) == ["ab"]
  expect names(catalog.withdraw("a", "b").groups) == ["a", "b"]
}

test "a malformed ISBN doesn't make a record another volume" {
  retitled = volume("f", "Lord of the rings, second part", ["9780261102361", "9780261102379"])
  var catalog = Catalog()
  changes = catalog.put([towers, retitled])
  expect changes.ignored_numbers == [IgnoredNumber { record: "f", number: retitled.numbers[1] }]
  expect names(changes.groups) == ["af"] and strengths(changes.groups[0]) == [80]
}

test "records with one title match, though each has an ISBN of its own" {
  other = volume("g", "Two towers", ["9780261102378", "9780261102385"])
  found = catalog_of([towers, other]).groups()
  expect names(found) == ["ag"] and strengths(found[0]) == [130]
}

test "a record with only the set's ISBN, or every volume's, chains them until a ruling" {
  own_isbns = each(List<Text>(), ["9780261102361", "9780261102378"])
  set = volume("s", "The lord of the rings", own_isbns + ["9780261102385"])
  var catalog = catalog_of([towers, king, set])
  expect names(catalog.groups()) == ["abs"]
  expect names(catalog.rule(different("a", "b")).groups) == ["as", "b"]
}

fn report(id: Str, author: Str) -> Record {
  Record { id, title: "Annual report", authors: [author], year: 2003 }
}

const ecology = report("c", "Washington (State). Department of Ecology")
const fisheries = report("d", "Washington (State). Department of Fisheries")

test "the reports of two agencies stay apart, and those of one agency join" {
  expect names(catalog_of([ecology, fisheries]).groups()) == ["c", "d"]

  duplicate = report("h", "WASHINGTON (State). Dept. of Ecology, issuing body.")
  found = catalog_of([ecology, fisheries, duplicate]).groups()
  expect names(found) == ["ch", "d"] and strengths(found[0]) == [80]
}

test "a state's agency, a city's agency and the state are three authors" {
  catalog = catalog_of([
    report("x", "New York (State). Department of Health"),
    report("y", "New York (N.Y.). Department of Health"),
    report("z", "New York (State)"),
  ])
  expect names(catalog.groups()) == ["x", "y", "z"]
}

test "a shared number joins two agencies' reports, and the evidence says that the authors differ" {
  oclc = StandardNumber { kind: :oclc, text: "42" }
  catalog = catalog_of([ecology, fisheries].map(record => Record { ..record, numbers: [oclc] }))
  found = Comparison { numbers: :shared, title: :same, authors: :different, year: :same }
  expect catalog.group_of("c")?.evidence
    == [Link { first: "c", second: "d", basis: :matched(found), strength: 85 }]
}

test "dates and roles after a parenthesis don't part a person's books" {
  written = [
    "J.R.R. Tolkien",
    "Tolkien, J. R. R. (John Ronald Reuel), 1892-1973, author.",
    "Tolkien, J. R. R. (John Ronald Reuel) 1892-1973",
    "John Tolkien (editor) et al.",
  ]
  records = List.filled_by(4, at => Record {
    id: "{at}",
    title: "The Hobbit",
    authors: [written[at]],
    year: 1995,
  })

  found = catalog_of(records).groups()
  expect names(found) == ["0123"] and strengths(found[0]) == [80, 80, 80]
}

// Records that are one year apart still match, so each group has two years of one agency's reports.
test "ten years of reports from thirty agencies, in four libraries, are grouped by agency" {
  var records = List<Record>()
  for agency in 0..30 {
    for year in 2000..2010 {
      for library in 0..4 {
        issued = report("{year}/{agency}/{library}", "Washington (State). District {agency}")
        records.push(Record { ..issued, year: i32(year) })
      }
    }
  }

  expect Set.of(catalog_of(records).groups().map(group => group.members))
    == Set.of(records.chunks(8).map(copies => copies.map(record => record.id)))
}

fn poems(id: Str, authors: [Text]) -> Record { Record { id, title: "Poems", authors, year: 2003 } }

test "two books aren't merged because each lists et al. or various authors" {
  filler = each("et al.", "[et al.]", "Various authors", "N/A")
  catalog = catalog_of([poems("a", ["Smith, John", filler]), poems("b", ["Jones, Mary", filler])])
  expect names(catalog.groups()) == ["a", "b"]
}

test "an et al. in brackets or capitals doesn't part a person's books" {
  written = each("John Smith ... [et al.]", "JOHN SMITH ET AL.")
  expect names(catalog_of([poems("a", [written]), poems("b", ["Smith, John"])]).groups()) == ["ab"]
}

test "a Jr. before the given name doesn't make one Smith agree with another" {
  catalog = catalog_of([poems("a", ["Smith, Jr., John"]), poems("b", ["Smith, Mary"])])
  expect names(catalog.groups()) == ["a", "b"]
}

test "a suffix, an honorific or a date doesn't make two people one author" {
  (ours, theirs) = each(
    ("Van Dyke, Jr., Henry", "Van Dyke, Jr., Paul"),
    ("Smith, III, John", "Smith, III, Paul"),
    ("Smith, Prof., John", "Smith, Prof., Mary"),
    ("Smith (Jr.), John", "Smith, Mary"),
    ("John Smith, b. 1950", "Barbara Smith"),
    ("Smith, B. 1950-", "Smith, Carl"),
  )
  catalog = catalog_of([poems("a", [ours]), poems("b", [theirs])])
  expect linked(catalog) == ["a", "b"] and catalog.explain("a", "b").points == 35
}

test "a suffix or a date doesn't part a person's books" {
  (ours, theirs) = each(
    ("Van Dyke, Jr., Henry", "Henry Van Dyke"),
    ("Smith, III, John", "Smith, John"),
    ("Geoffrey Chaucer, d. 1400", "Chaucer, Geoffrey, d. 1400"),
    ("Marie de France, 12th century", "Marie de France"),
    ("Van Dyke, M.D.", "Van Dyke, Mary D."),
  )
  expect linked(catalog_of([poems("a", [ours]), poems("b", [theirs])])) == ["ab 80"]
}

test "a placeholder for a number is reported, and joins no books" {
  number = each(
    StandardNumber { kind: :isbn, text: "9780000000002" },
    StandardNumber { kind: :lccn, text: "00000000" },
  )
  var catalog = Catalog()
  changes = catalog.put([
    Record { ..emma("a"), numbers: [number] },
    Record { ..emma("b"), title: "Persuasion", numbers: [number] },
  ])
  expect names(changes.groups) == ["a", "b"] and changes.ignored_numbers.size == 2
}

test "a volume's own ISBN counts, though its note starts with a digit" {
  noted = volume("a", towers.title, ["9780261102361 1st ed.", "9780261102385 (set)"])
  expect names(catalog_of([noted, king]).groups()) == ["a", "b"]
}

test "brackets and capitals don't part the records of one book" {
  (ours, theirs) = each(
    ("[A tale of two cities]", "A tale of two cities"),
    ("Works, vol. [2]", "Works, vol. 2"),
    ("[Emma] : a novel", "Emma"),
    ("Frankenstein, Or, The Modern Prometheus", "Frankenstein"),
  )
  catalog = catalog_of([volume("a", ours, []), volume("b", theirs, [])])
  expect names(catalog.groups()) == ["ab"]
}

test "two volumes that share the set's ISBN stay apart, however their numbers are written" {
  (ours, theirs) = each(
    ("Works, vol. XL", "Works, vol. XLI"),
    ("Works, volume eleven", "Works, volume twelve"),
    ("Works, first part", "Works, second part"),
  )
  set: List<Text> = ["9780261102385 (set)"]
  expect names(catalog_of([volume("a", ours, set), volume("b", theirs, set)]).groups())
    == ["a", "b"]
}

test "the next Roman numeral isn't a typo" {
  records = [volume("a", "Sermons on Psalm CXVII", []), volume("b", "Sermons on Psalm CXVIII", [])]
  expect names(catalog_of(records).groups()) == ["a", "b"]
}

test "book #1 is book 1" {
  records = ["Saga, book #1", "Saga, book 1"].map(title => volume(title, title, ["9780261102361"]))
  expect catalog_of(records).groups().size == 1
}

const rings = "The lord of the rings"
const rings_towers = volume("a", "{rings} : the two towers", ["9780261102361"])
const rings_king = volume("b", "{rings} : the return of the king", ["9780261102378"])
const rings_bare = volume("c", rings, [])

// Gives each group's links, as in "ac 70", or its one member if it has none.
fn linked(catalog: Catalog) -> List<Text> {
  catalog.groups().map(group => {
    links = group.evidence.map(link => "{link.first}{link.second} {link.strength}")
    if links.is_empty() { group.members.join("") } else { links.join(", ") }
  })
}

test "a title with no subtitle joins one volume, and doesn't chain them" {
  var catalog = Catalog(), waiting: List<Record> = [rings_towers, rings_king, rings_bare]
  while not waiting.is_empty() { _ = catalog.put([waiting.remove(each(0..waiting.size))]) }
  expect linked(catalog) == ["ac 70", "b"]

  first = catalog.groups()
  _ = catalog.remove(["a"])
  expect linked(catalog) == ["bc 70"]
  expect catalog.put([rings_towers]).groups == first
  expect first.all(group => catalog.trace(group.id)?.is_current == true)
}

test "volumes stay apart, though the match that would chain them is between bare titles" {
  bare = [volume("d", rings, ["9780261102361"]), volume("e", rings, ["9780261102378"])]
  catalog = catalog_of([rings_towers, rings_king, rings_bare] + bare)
  expect linked(catalog) == ["ad 120, cd 80", "be 120"]
}

test "a ruling chooses a bare title's volume, or joins the volumes" {
  var catalog = catalog_of([rings_towers, rings_king, rings_bare])
  _ = catalog.rule(same("b", "c"))
  expect linked(catalog) == ["a", "bc 131"]

  _ = catalog.withdraw("b", "c")
  _ = catalog.put([Record { ..rings_king, id: "f" }])
  _ = catalog.rule(same("a", "b"))
  expect linked(catalog) == ["ab 131, bf 130, ac 70"]
}

test "a bare title still chains volumes through the set's ISBN, or if they have no ISBNs" {
  records = [rings_towers, rings_king, rings_bare]
  set = StandardNumber { kind: :isbn, text: "9780261102385" }
  var catalog = catalog_of(records.map(each => Record { ..each, numbers: each.numbers + [set] }))
  expect linked(catalog) == ["ac 120, bc 120"]

  _ = catalog.put(records.map(each => Record { ..each, numbers: [] }))
  expect linked(catalog) == ["ac 70, bc 70"]
}

test "a subtitle may be left out, though it makes a volume number with the word before it" {
  (ours, theirs) = each(
    ("Henry V", "Henry V : three essays"),
    ("The jungle book", "The jungle book : two stories"),
    ("Safety first", "Safety first : part of the job"),
  )
  expect linked(catalog_of([volume("a", ours, []), volume("b", theirs, [])])) == ["ab 70"]

  isbns: List<Text> = ["9780261102361"]
  expect linked(catalog_of([volume("a", ours, isbns), volume("b", theirs, isbns)])) == ["ab 120"]
}

test "a whole title is still read across its marks, and a subtitle's own volume still counts" {
  (ours, theirs) = each(
    ("Works, vol. [2]", "Works, v. II"),
    ("The jungle book : two stories", "The jungle book, two stories"),
  )
  expect linked(catalog_of([volume("a", ours, []), volume("b", theirs, [])])) == ["ab 80"]

  records = [volume("a", "Poems", []), volume("b", "Poems : second book", [])]
  expect linked(catalog_of(records)) == ["a", "b"]
}

// Loads the titles as a, b and so on, all with one OCLC number.
fn with_one_oclc(written: [Text]) -> Catalog {
  catalog_of(List.filled_by(written.size, at => Record {
    ..volume("abc"[at..at + 1], written[at], []),
    numbers: [StandardNumber { kind: :oclc, text: "42" }],
  }))
}

test "Spanish, German and Russian volumes stay apart, though they share the set's number" {
  expect linked(with_one_oclc(["Obras. Tomo 1", "Obras. Tomo II", "Obras, vol. 2"]))
    == ["a", "bc 130"]
  expect linked(with_one_oclc(["Werke. Teil 1", "Werke. Teil 2"])) == ["a", "b"]
  expect linked(with_one_oclc(["Сочинения. Том 1", "Сочинения. Том 2"])) == ["a", "b"]
}

// README.md gives these as limits, and the owner has accepted each.
test "the known wrong merges and missed duplicates are as README.md says" {
  for (ours, theirs, count) in [
    ("Smith, John, 1900-1950", "Smith, John, 1960-", 1),
    ("Smith, J. (John)", "Smith, J. (Jane)", 1),
    ("101st Airborne Division", "82nd Airborne Division", 1),
    ("New York (N.Y.). Department of Health", "New York (NY). Department of Health", 2),
    ("John Smith, ed.", "John Smith", 2),
    ("Prof. John Smith", "John Smith", 2),
  ] {
    expect catalog_of([report("a", ours), report("b", theirs)]).groups().size == count
  }

  for (ours, theirs, count) in [
    ("Works, part A", "Works, part B", 1),
    ("Works v1", "Works v2", 1),
    ("Works #1", "Works #2", 1),
    ("Henry IV, part 1", "Henry IV, part 1 (Arden Shakespeare, vol. 12)", 2),
  ] {
    expect with_one_oclc([ours, theirs]).groups().size == count
  }

  for (ours, theirs, count) in [
    ("Sonatas 1-2", "Sonatas 12", 1),
    ("The A.B.C. murders", "The ABC murders", 2),
  ] {
    expect catalog_of([volume("a", ours, []), volume("b", theirs, [])]).groups().size == count
  }
}

test "a hardback and a paperback stay apart if their subtitles differ, until a ruling" {
  (hardback, paperback) = ("9780261102361", "9780261102378")
  var catalog = catalog_of([volume("a", "Dune", [hardback]), volume("b", "Dune", [paperback])])
  expect linked(catalog) == ["ab 65"]

  _ = catalog.put([
    volume("c", "Dune : a novel", [hardback]),
    volume("d", "Dune : the classic", [paperback]),
  ])
  expect linked(catalog) == ["ac 120", "bd 120"]
  expect names(catalog.rule(same("a", "b")).groups) == ["abcd"]
}
