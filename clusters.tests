import ./cases {
  book, catalog_of, different, grouped, isbn, lccn, links, members, oclc, same, two_authors,
  two_titles,
}
import ./groups { Link, Successor }
import ./matching { Comparison }

const hobbit_isbn = isbn("0-261-10221-4")

// The first two share a number. The third matches only the second, and more weakly.
const hobbits: List<Record> = [
  book("a", "There and back again", [hobbit_isbn], none, ["Tolkien"]),
  book("b", "Hobbit", [hobbit_isbn], none, ["Tolkien"]),
  book("c", "The Hobbit", [], none, ["J.R.R. Tolkien"]),
]

test "a group comes with its evidence, strongest first" {
  catalog = catalog_of([book("x", "Emma")] + hobbits)
  by_number = Comparison { numbers: :shared, title: :different, authors: :shared, year: :unknown }
  by_title = Comparison { ..by_number, numbers: :unknown, title: :same }

  expect grouped(catalog) == ["a b c", "x"]
  expect catalog.group_of("c")?.evidence == [
    Link { first: "a", second: "b", basis: :matched(by_number), strength: 65 },
    Link { first: "b", second: "c", basis: :matched(by_title), strength: 65 },
  ]
  expect catalog.group_of("nobody") is none
}

test "correcting or removing the record that joined a group splits it" {
  var catalog = catalog_of(hobbits + [book("x", "Emma")])
  expect members(catalog.put([book("b", "Emma")]).groups) == ["a", "b x", "c"]
  expect members(catalog.put([hobbits[1]]).groups) == ["a b c", "x"]
  expect members(catalog.remove(["b", "b"]).groups) == ["a", "c"]
  expect grouped(catalog) == ["a", "c", "x"] and catalog.group_of("b") is none
}

test "a group is reported again only if its evidence changed, and it keeps its id" {
  var catalog = catalog_of(hobbits)
  id = catalog.groups()[0].id
  expect catalog.put(hobbits).groups.is_empty()
  expect catalog.put([Record { ..hobbits[2], numbers: [hobbit_isbn] }]).groups.map(each => each.id)
    == [id]
}

test "a malformed number is reported, and its record is still loaded" {
  number = isbn("0-261-10221-5")
  var catalog = Catalog()
  changes = catalog.put([book("x", "Emma", [hobbit_isbn, number])])
  expect changes.ignored_numbers == [IgnoredNumber { record: "x", number }]
  expect members(changes.groups) == ["x"]
}

test "a batch with a bad id is refused whole" {
  var catalog = catalog_of(hobbits)
  expect catalog.put([book("x", "Emma"), book("", "Emma")]) fails :empty_id
  expect catalog.put([book("a", "Emma"), hobbits[0]]) fails :repeated_id("a")
  expect catalog.remove(["a", "x"]) fails :unknown_record("x")
  expect grouped(catalog) == ["a b c"]
  expect members(catalog.put([book("x", "Emma"), book("x", "Emma")]).groups) == ["x"]
}

test "records ruled different part, though only a chain joined them, until that's withdrawn" {
  var catalog = catalog_of(hobbits)
  expect members(catalog.rule(different("c", "a")).groups) == ["a b", "c"]
  expect members(catalog.withdraw("a", "c").groups) == ["a b c"]
}

test "records ruled the same join, with the ruling as evidence, until that's withdrawn" {
  var catalog = catalog_of(hobbits + [book("x", "Emma")])
  joined = catalog.rule(same("x", "c")).groups
  expect members(joined) == ["a b c x"]
  expect joined[0].evidence[0]
    == Link { first: "c", second: "x", basis: :ruled_same, strength: 131 }
  expect members(catalog.withdraw("x", "c").groups) == ["a b c", "x"]
}

test "a ruling waits for its records, and outlives them" {
  var catalog = Catalog()
  expect catalog.rule(different("x", "y")).groups.is_empty()
  expect members(catalog.put([book("x", "Emma"), book("y", "Emma")]).groups) == ["x", "y"]
  _ = catalog.remove(["y"])
  expect members(catalog.put([book("y", "Emma")]).groups) == ["y"]
}

test "a contradiction is refused, and the message shows the conflict" {
  var catalog = catalog_of(hobbits)
  for ruling in [same("a", "b"), different("c", "b")] { _ = catalog.rule(ruling) }
  message = {
    _ = catalog.rule(same("a", "c"))
    "accepted"
  } catch problem {
    "{problem}"
  }

  expect message
    == "can't rule that a is the same as c: "
      + "it was ruled that a is the same as b, and b is different from c"
  expect grouped(catalog) == ["a b", "c"]
}

test "a ruling needs two ids, and has to be made before it's withdrawn" {
  var catalog = catalog_of(hobbits)
  expect catalog.rule(each(same("a", "a"), different("a", "a"))) fails :self_ruling("a")
  expect catalog.rule(each(same("a", ""), same("", "a"))) fails :empty_id
  expect catalog.withdraw("a", "b") fails :unknown_ruling
}

fn id_of(catalog: Catalog, record: Str) -> Text {
  catalog.group_of(record)?.id else panic("the test loaded it")
}

fn successor(catalog: Catalog, ids: [Text]) -> Successor {
  Successor { group: id_of(catalog, ids[0]), members: ids }
}

test "a split says where each member went" {
  var catalog = catalog_of(hobbits)
  id = id_of(catalog, "a")
  retired = catalog.rule(different("a", "c")).retired

  successors: List<Successor> = [successor(catalog, ["a", "b"]), successor(catalog, ["c"])]
  expect retired == [Trace { id, is_current: false, successors, removed: [] }]
  expect catalog.trace(id) == retired[0]
}

test "an old id leads to today's groups, through a merge, a split and a removal" {
  var catalog = catalog_of(hobbits + [book("x", "Emma")])
  id = id_of(catalog, "a")
  expect catalog.rule(same("c", "x")).retired.size == 2
  _ = catalog.remove(["b"])

  successors: List<Successor> = [successor(catalog, ["a"]), successor(catalog, ["c"])]
  expect catalog.trace(id) == Trace { id, is_current: false, successors, removed: ["b"] }
  expect catalog.trace("no such group") is none
}

test "a group that forms again has its old id" {
  var catalog = catalog_of(hobbits)
  id = id_of(catalog, "a")
  _ = catalog.remove(["a", "b", "c"])
  expect catalog.trace(id)?.removed == ["a", "b", "c"]

  expect catalog.put(hobbits).groups.map(group => group.id) == [id]
  successors: List<Successor> = [Successor { group: id, members: ["a", "b", "c"] }]
  expect catalog.trace(id) == Trace { id, is_current: true, successors, removed: [] }
}

test "a saved group is traceable after a restart, whether it's passed in first or last" {
  var before = catalog_of(hobbits)
  saved = SavedGroup { id: id_of(before, "a"), members: ["c", "a", "b"] }
  _ = before.put([book("b", "Emma")])

  var after = Catalog()
  is_first = each(true, false)
  if is_first { after.remember([saved]) }
  _ = after.put([hobbits[0], book("b", "Emma"), hobbits[2]])
  if not is_first { after.remember([saved]) }
  expect after.trace(saved.id) == before.trace(saved.id) and after.groups() == before.groups()
}

test "remembering a current group leaves it as it is" {
  var catalog = catalog_of(hobbits)
  group = catalog.groups()[0]
  catalog.remember([SavedGroup { id: group.id, members: group.members }])
  expect catalog.groups() == [group] and catalog.trace(group.id)?.is_current == true
}

test "a saved group that has lost a member is refused" {
  id = id_of(catalog_of(hobbits), "a")
  var catalog = Catalog()
  expect catalog.remember([SavedGroup { id, members: ["a", "b"] }]) fails :wrong_members(_)
  expect catalog.trace(id) is none
}

test "a saved group that no catalog could give out is refused, though its id is its members' hash" {
  ids = each(List<Text>(), ["a", "a"], ["a", "b", "a"], [""], ["a", ""])
  id = groups.group_id(ids.map(member => member[..]).sorted())
  good = SavedGroup { id: groups.group_id(["x"]), members: ["x"] }
  var catalog = catalog_of(hobbits)
  expect catalog.remember([good, SavedGroup { id, members: ids }]) fails :wrong_members(_)
  expect catalog.trace(id) is none and catalog.trace(good.id) is none
}

test "any records with ids can be loaded, in either order" (generated: List<Record>) {
  records = Map
    .of(generated, record => (record.id + "#", record))
    .map((id, record) => Record { ..record, id })
  found = catalog_of(records).groups()
  expect found.flat_map(group => group.members).sorted()
    == records.map(record => record.id).sorted()
  expect catalog_of(records.reversed()).groups() == found
}

const towers = book("a", "The two towers", [isbn("9780261102361"), isbn("9780261102385 (set)")])

const king =
  book("b", "The return of the king", [isbn("9780261102378"), isbn("9780261102385 (set)")])

test "two volumes with ISBNs of their own stay apart, though they share the set's" {
  expect grouped(catalog_of([towers, king])) == ["a", "b"]

  duplicate = book("e", "Two towers", [isbn("0261102362")], authors: ["A. Lee"])
  catalog = catalog_of([towers, king, duplicate])
  expect grouped(catalog) == ["a e", "b"] and links(catalog) == ["a e 130 same"]
}

test "two volumes that share the set's title and LCCN are joined only by a ruling" {
  var catalog = catalog_of([towers, king].map(record => Record {
    ..record,
    title: "The lord of the rings : {record.title.lower_ascii()}",
    numbers: record.numbers + [lccn("94-1234")],
  }))

  expect grouped(catalog) == ["a", "b"]
  expect members(catalog.rule(same("a", "b")).groups) == ["a b"]
  expect members(catalog.withdraw("a", "b").groups) == ["a", "b"]
}

test "a malformed ISBN doesn't make a record another volume" {
  retitled =
    book("f", "Lord of the rings, second part", [isbn("9780261102361"), isbn("9780261102379")])
  var catalog = Catalog()
  changes = catalog.put([towers, retitled])
  expect changes.ignored_numbers == [IgnoredNumber { record: "f", number: retitled.numbers[1] }]
  expect members(changes.groups) == ["a f"] and links(catalog) == ["a f 80 different"]
}

test "records with one title match, though each has an ISBN of its own" {
  other = book("g", "Two towers", [isbn("9780261102378"), isbn("9780261102385")])
  expect links(catalog_of([towers, other])) == ["a g 130 same"]
}

test "a record with only the set's ISBN, or every volume's, chains them until a ruling" {
  own_isbns = each(List<Text>(), ["9780261102361", "9780261102378"])
  set = book("s", "The lord of the rings", (own_isbns + ["9780261102385"]).map(isbn))
  var catalog = catalog_of([towers, king, set])
  expect grouped(catalog) == ["a b s"]
  expect members(catalog.rule(different("a", "b")).groups) == ["a s", "b"]
}

const ecology = book("c", "Annual report", authors: ["Washington (State). Department of Ecology"])

const fisheries =
  book("d", "Annual report", authors: ["Washington (State). Department of Fisheries"])

test "the reports of two agencies stay apart, and those of one agency join" {
  expect grouped(catalog_of([ecology, fisheries])) == ["c", "d"]

  duplicate =
    book("h", "Annual report", authors: ["WASHINGTON (State). Dept. of Ecology, issuing body."])
  catalog = catalog_of([ecology, fisheries, duplicate])
  expect grouped(catalog) == ["c h", "d"] and links(catalog) == ["c h 80 same"]
}

test "a state's agency, a city's agency and the state are three authors" {
  catalog = catalog_of([
    book("x", "Annual report", authors: ["New York (State). Department of Health"]),
    book("y", "Annual report", authors: ["New York (N.Y.). Department of Health"]),
    book("z", "Annual report", authors: ["New York (State)"]),
  ])
  expect grouped(catalog) == ["x", "y", "z"]
}

test "a shared number joins two agencies' reports, and the evidence says that the authors differ" {
  catalog =
    catalog_of([ecology, fisheries].map(record => Record { ..record, numbers: [oclc("42")] }))
  found = Comparison { numbers: :shared, title: :same, authors: :different, year: :same }
  expect catalog.group_of("c")?.evidence
    == [Link { first: "c", second: "d", basis: :matched(found), strength: 85 }]
}

test "dates and roles after a parenthesis don't part a person's books" {
  written = [
    "J.R.R. Tolkien",
    "Tolkien, J. R. R. (John Ronald Reuel), 1892-1973, author.",
    "Tolkien, J. R. R. (John Ronald Reuel) 1892-1973",
    "John Tolkien (editor) et al.",
  ]
  records = List.filled_by(4, at => book("{at}", "The Hobbit", authors: [written[at]]))
  expect links(catalog_of(records)) == ["0 1 80 same", "0 2 80 same", "0 3 80 same"]
}

// Records that are one year apart still match, so each group has two years of one agency's reports.
test "ten years of reports from thirty agencies, in four libraries, are grouped by agency" {
  var records = List<Record>()
  for agency in 0..30 {
    for year in 2000..2010 {
      for library in 0..4 {
        author = "Washington (State). District {agency}"
        records.push(book("{year}/{agency}/{library}", "Annual report", [], i32(year), [author]))
      }
    }
  }

  expect Set.of(catalog_of(records).groups().map(group => group.members))
    == Set.of(records.chunks(8).map(copies => copies.map(record => record.id)))
}

test "two books aren't merged because each lists et al. or various authors" {
  filler = each("et al.", "[et al.]", "Various authors", "N/A")
  catalog = catalog_of([
    book("a", "Poems", authors: ["Smith, John", filler]),
    book("b", "Poems", authors: ["Jones, Mary", filler]),
  ])
  expect grouped(catalog) == ["a", "b"]
}

test "an et al. in brackets or capitals doesn't part a person's books" {
  written = each("John Smith ... [et al.]", "JOHN SMITH ET AL.")
  expect grouped(two_authors(written, "Smith, John")) == ["a b"]
}

test "a Jr. before the given name doesn't make one Smith agree with another" {
  expect grouped(two_authors("Smith, Jr., John", "Smith, Mary")) == ["a", "b"]
}

test "a suffix, an honorific or a date doesn't make two people one author" {
  (ours, theirs) = each(
    ("Van Dyke, Jr., Henry", "Van Dyke, Jr., Paul"),
    ("Smith, III, John", "Smith, III, Paul"),
    ("Smith, Prof., John", "Smith, Prof., Mary"),
    ("Smith (Jr.), John", "Smith, Mary"),
    ("John Smith, b. 1950", "Barbara Smith"),
    ("Smith, B. 1950-", "Smith, Carl"),
  )
  catalog = two_authors(ours, theirs)
  expect grouped(catalog) == ["a", "b"] and catalog.explain("a", "b").points == 35
}

test "a suffix or a date doesn't part a person's books" {
  (ours, theirs) = each(
    ("Van Dyke, Jr., Henry", "Henry Van Dyke"),
    ("Smith, III, John", "Smith, John"),
    ("Geoffrey Chaucer, d. 1400", "Chaucer, Geoffrey, d. 1400"),
    ("Marie de France, 12th century", "Marie de France"),
    ("Van Dyke, M.D.", "Van Dyke, Mary D."),
  )
  expect links(two_authors(ours, theirs)) == ["a b 80 same"]
}

test "a placeholder for a number is reported, and joins no books" {
  number = each(isbn("9780000000002"), lccn("00000000"))
  var catalog = Catalog()
  changes = catalog.put([book("a", "Emma", [number]), book("b", "Persuasion", [number])])
  expect members(changes.groups) == ["a", "b"] and changes.ignored_numbers.size == 2
}

test "a volume's own ISBN counts, though its note starts with a digit" {
  noted = book("a", towers.title, [isbn("9780261102361 1st ed."), isbn("9780261102385 (set)")])
  expect grouped(catalog_of([noted, king])) == ["a", "b"]
}

test "brackets and capitals don't part the records of one book" {
  (ours, theirs) = each(
    ("[A tale of two cities]", "A tale of two cities"),
    ("Works, vol. [2]", "Works, vol. 2"),
    ("[Emma] : a novel", "Emma"),
    ("Frankenstein, Or, The Modern Prometheus", "Frankenstein"),
  )
  catalog = two_titles(ours, theirs)
  expect grouped(catalog) == ["a b"]
}

test "two volumes that share the set's ISBN stay apart, however their numbers are written" {
  (ours, theirs) = each(
    ("Works, vol. XL", "Works, vol. XLI"),
    ("Works, volume eleven", "Works, volume twelve"),
    ("Works, first part", "Works, second part"),
  )
  expect grouped(two_titles(ours, theirs, [isbn("9780261102385 (set)")])) == ["a", "b"]
}

test "the next Roman numeral isn't a typo" {
  expect grouped(two_titles("Sermons on Psalm CXVII", "Sermons on Psalm CXVIII")) == ["a", "b"]
}

test "book #1 is book 1" {
  expect grouped(two_titles("Saga, book #1", "Saga, book 1", [isbn("9780261102361")])) == ["a b"]
}

test "a title with no subtitle joins one volume, and doesn't chain them" {
  var catalog = Catalog(), waiting = copy cases.rings
  while not waiting.is_empty() { _ = catalog.put([waiting.remove(each(0..waiting.size))]) }
  expect grouped(catalog) == ["a c", "b"] and links(catalog) == ["a c 70 subtitle_omitted"]

  first = catalog.groups()
  _ = catalog.remove(["a"])
  expect grouped(catalog) == ["b c"] and links(catalog) == ["b c 70 subtitle_omitted"]
  expect catalog.put(cases.rings[..1]).groups == first
  expect first.all(group => catalog.trace(group.id)?.is_current == true)
}

test "volumes stay apart, though the match that would chain them is between bare titles" {
  bare = [
    book("d", "The lord of the rings", [isbn("9780261102361")]),
    book("e", "The lord of the rings", [isbn("9780261102378")]),
  ]
  catalog = catalog_of(cases.rings + bare)
  expect links(catalog) == ["a d 120 subtitle_omitted", "c d 80 same", "b e 120 subtitle_omitted"]
}

test "a ruling chooses a bare title's volume, or joins the volumes" {
  var catalog = catalog_of(cases.rings)
  _ = catalog.rule(same("b", "c"))
  expect grouped(catalog) == ["a", "b c"] and links(catalog) == ["b c 131 ruled"]

  _ = catalog.withdraw("b", "c")
  _ = catalog.put([Record { ..cases.rings[1], id: "f" }])
  _ = catalog.rule(same("a", "b"))
  expect links(catalog) == ["a b 131 ruled", "b f 130 same", "a c 70 subtitle_omitted"]
}

test "a bare title still chains volumes through the set's ISBN, or if they have no ISBNs" {
  records = cases.rings
  set = isbn("9780261102385")
  var catalog = catalog_of(records.map(each => Record { ..each, numbers: each.numbers + [set] }))
  expect links(catalog) == ["a c 120 subtitle_omitted", "b c 120 subtitle_omitted"]

  _ = catalog.put(records.map(each => Record { ..each, numbers: [] }))
  expect links(catalog) == ["a c 70 subtitle_omitted", "b c 70 subtitle_omitted"]
}

test "a subtitle may be left out, though it makes a volume number with the word before it" {
  (ours, theirs) = each(
    ("Henry V", "Henry V : three essays"),
    ("The jungle book", "The jungle book : two stories"),
    ("Safety first", "Safety first : part of the job"),
  )
  expect links(two_titles(ours, theirs)) == ["a b 70 subtitle_omitted"]
  expect links(two_titles(ours, theirs, [isbn("9780261102361")])) == ["a b 120 subtitle_omitted"]
}

test "a whole title is still read across its marks, and a subtitle's own volume still counts" {
  (ours, theirs) = each(
    ("Works, vol. [2]", "Works, v. II"),
    ("The jungle book : two stories", "The jungle book, two stories"),
  )
  expect links(two_titles(ours, theirs)) == ["a b 80 same"]
  expect grouped(two_titles("Poems", "Poems : second book")) == ["a", "b"]
}

test "Spanish, German and Russian volumes stay apart, though they share the set's number" {
  set = [oclc("42")]
  spanish = catalog_of([
    book("a", "Obras. Tomo 1", set),
    book("b", "Obras. Tomo II", set),
    book("c", "Obras, vol. 2", set),
  ])
  expect grouped(spanish) == ["a", "b c"] and links(spanish) == ["b c 130 same"]
  expect grouped(two_titles("Werke. Teil 1", "Werke. Teil 2", set)) == ["a", "b"]
  expect grouped(two_titles("Сочинения. Том 1", "Сочинения. Том 2", set)) == ["a", "b"]
}

// README.md gives these as limits, and the owner has accepted each.
test "the known wrong merges and missed duplicates are as README.md says" {
  for (ours, theirs, count) in [
    ("Smith, John, 1900-1950", "Smith, John, 1960-", 1),
    ("Smith, J. (John)", "Smith, J. (Jane)", 1),
    ("101st Airborne Division", "82nd Airborne Division", 1),
    ("New York (N.Y.). Department of Health", "New York (NY). Department of Health", 2),
    ("John Smith, ed.", "John Smith", 2),
    ("Prof. John Smith", "John Smith", 2),
  ] {
    expect two_authors(ours, theirs).groups().size == count
  }

  for (ours, theirs, count) in [
    ("Works, part A", "Works, part B", 1),
    ("Works v1", "Works v2", 1),
    ("Works #1", "Works #2", 1),
    ("Henry IV, part 1", "Henry IV, part 1 (Arden Shakespeare, vol. 12)", 2),
  ] {
    expect two_titles(ours, theirs, [oclc("42")]).groups().size == count
  }

  for (ours, theirs, count) in [
    ("Sonatas 1-2", "Sonatas 12", 1),
    ("The A.B.C. murders", "The ABC murders", 2),
  ] {
    expect two_titles(ours, theirs).groups().size == count
  }
}

test "a hardback and a paperback stay apart if their subtitles differ, until a ruling" {
  (hardback, paperback) = (isbn("9780261102361"), isbn("9780261102378"))
  var catalog = catalog_of([book("a", "Dune", [hardback]), book("b", "Dune", [paperback])])
  expect links(catalog) == ["a b 65 same"]

  _ = catalog.put([
    book("c", "Dune : a novel", [hardback]),
    book("d", "Dune : the classic", [paperback]),
  ])
  expect links(catalog) == ["a c 120 subtitle_omitted", "b d 120 subtitle_omitted"]
  expect members(catalog.rule(same("a", "b")).groups) == ["a b c d"]
}
