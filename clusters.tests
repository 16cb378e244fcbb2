// The calls that change a catalog and trace its groups. Which records match is tested by subject,
// in names.tests, subtitles.tests and the like.

import ./cases { book, catalog_of, different, grouped, isbn, lccn, members, same }
import ./groups { Link, Successor }
import ./matching { Comparison }

const hobbit_isbn = isbn("0-261-10221-4")

// The first two share a number. The third matches only the second, and more weakly.
const hobbits: List<Record> = [
  book("a", "There and back again", [hobbit_isbn], none, ["Tolkien"]),
  book("b", "Hobbit", [hobbit_isbn], none, ["Tolkien"]),
  book("c", "The Hobbit", [], none, ["J.R.R. Tolkien"]),
]

// Loading and correcting records

test "a group comes with its evidence, strongest first" {
  catalog = catalog_of([book("x", "Emma")] + hobbits)
  by_number = Comparison { numbers: :shared, title: :different, authors: :shared, year: :unknown }
  by_title = Comparison { ..by_number, numbers: :unknown, title: :same }

  expect grouped(catalog) == ["a b c", "x"]
  expect catalog.group_of("c")?.evidence == [
    Link { first: "a", second: "b", basis: :matched(by_number), strength: 65 },
    Link { first: "b", second: "c", basis: :matched(by_title), strength: 65 },
  ]
  expect catalog.group_of("nobody") is none
}

test "correcting or removing the record that joined a group splits it" {
  var catalog = catalog_of(hobbits + [book("x", "Emma")])
  expect members(catalog.put([book("b", "Emma")]).groups) == ["a", "b x", "c"]
  expect members(catalog.put([hobbits[1]]).groups) == ["a b c", "x"]
  expect members(catalog.remove(["b", "b"]).groups) == ["a", "c"]
  expect grouped(catalog) == ["a", "c", "x"] and catalog.group_of("b") is none
}

test "a group is reported again only if its evidence changed, and it keeps its id" {
  var catalog = catalog_of(hobbits)
  id = catalog.groups()[0].id
  expect catalog.put(hobbits).groups.is_empty()
  expect catalog.put([Record { ..hobbits[2], numbers: [hobbit_isbn] }]).groups.map(each => each.id)
    == [id]
}

test "a malformed number is reported, and its record is still loaded" {
  number = isbn("0-261-10221-5")
  var catalog = Catalog()
  changes = catalog.put([book("x", "Emma", [hobbit_isbn, number])])
  expect changes.ignored_numbers == [IgnoredNumber { record: "x", number }]
  expect members(changes.groups) == ["x"]
}

test "a placeholder for a number is reported, and joins no books" {
  number = each(isbn("9780000000002"), lccn("00000000"))
  var catalog = Catalog()
  changes = catalog.put([book("a", "Emma", [number]), book("b", "Persuasion", [number])])
  expect members(changes.groups) == ["a", "b"] and changes.ignored_numbers.size == 2
}

test "a batch with a bad id is refused whole" {
  var catalog = catalog_of(hobbits)
  expect catalog.put([book("x", "Emma"), book("", "Emma")]) fails :empty_id
  expect catalog.put([book("a", "Emma"), hobbits[0]]) fails :repeated_id("a")
  expect catalog.remove(["a", "x"]) fails :unknown_record("x")
  expect grouped(catalog) == ["a b c"]
  expect members(catalog.put([book("x", "Emma"), book("x", "Emma")]).groups) == ["x"]
}

test "any records with ids can be loaded, in either order" (generated: List<Record>) {
  records = Map
    .of(generated, record => (record.id + "#", record))
    .map((id, record) => Record { ..record, id })
  found = catalog_of(records).groups()
  expect found.flat_map(group => group.members).sorted()
    == records.map(record => record.id).sorted()
  expect catalog_of(records.reversed()).groups() == found
}

// Rulings

test "records ruled different part, though only a chain joined them, until that's withdrawn" {
  var catalog = catalog_of(hobbits)
  expect members(catalog.rule(different("c", "a")).groups) == ["a b", "c"]
  expect members(catalog.withdraw("a", "c").groups) == ["a b c"]
}

test "records ruled the same join, with the ruling as evidence, until that's withdrawn" {
  var catalog = catalog_of(hobbits + [book("x", "Emma")])
  joined = catalog.rule(same("x", "c")).groups
  expect members(joined) == ["a b c x"]
  expect joined[0].evidence[0]
    == Link { first: "c", second: "x", basis: :ruled_same, strength: 131 }
  expect members(catalog.withdraw("x", "c").groups) == ["a b c", "x"]
}

test "a ruling waits for its records, and outlives them" {
  var catalog = Catalog()
  expect catalog.rule(different("x", "y")).groups.is_empty()
  expect members(catalog.put([book("x", "Emma"), book("y", "Emma")]).groups) == ["x", "y"]
  _ = catalog.remove(["y"])
  expect members(catalog.put([book("y", "Emma")]).groups) == ["y"]
}

test "a contradiction is refused, and the message shows the conflict" {
  var catalog = catalog_of(hobbits)
  for ruling in [same("a", "b"), different("c", "b")] { _ = catalog.rule(ruling) }
  message = {
    _ = catalog.rule(same("a", "c"))
    "accepted"
  } catch problem {
    "{problem}"
  }

  expect message
    == "can't rule that a is the same as c: "
      + "it was ruled that a is the same as b, and b is different from c"
  expect grouped(catalog) == ["a b", "c"]
}

test "a ruling needs two ids, and has to be made before it's withdrawn" {
  var catalog = catalog_of(hobbits)
  expect catalog.rule(each(same("a", "a"), different("a", "a"))) fails :self_ruling("a")
  expect catalog.rule(each(same("a", ""), same("", "a"))) fails :empty_id
  expect catalog.withdraw("a", "b") fails :unknown_ruling
}

// Tracing groups

fn id_of(catalog: Catalog, record: Str) -> Text {
  catalog.group_of(record)?.id else panic("the test loaded it")
}

fn successor(catalog: Catalog, ids: [Text]) -> Successor {
  Successor { group: id_of(catalog, ids[0]), members: ids }
}

test "a split says where each member went" {
  var catalog = catalog_of(hobbits)
  id = id_of(catalog, "a")
  retired = catalog.rule(different("a", "c")).retired

  successors: List<Successor> = [successor(catalog, ["a", "b"]), successor(catalog, ["c"])]
  expect retired == [Trace { id, is_current: false, successors, removed: [] }]
  expect catalog.trace(id) == retired[0]
}

test "an old id leads to today's groups, through a merge, a split and a removal" {
  var catalog = catalog_of(hobbits + [book("x", "Emma")])
  id = id_of(catalog, "a")
  expect catalog.rule(same("c", "x")).retired.size == 2
  _ = catalog.remove(["b"])

  successors: List<Successor> = [successor(catalog, ["a"]), successor(catalog, ["c"])]
  expect catalog.trace(id) == Trace { id, is_current: false, successors, removed: ["b"] }
  expect catalog.trace("no such group") is none
}

test "a group that forms again has its old id" {
  var catalog = catalog_of(hobbits)
  id = id_of(catalog, "a")
  _ = catalog.remove(["a", "b", "c"])
  expect catalog.trace(id)?.removed == ["a", "b", "c"]

  expect catalog.put(hobbits).groups.map(group => group.id) == [id]
  successors: List<Successor> = [Successor { group: id, members: ["a", "b", "c"] }]
  expect catalog.trace(id) == Trace { id, is_current: true, successors, removed: [] }
}

test "a saved group is traceable after a restart, whether it's passed in first or last" {
  var before = catalog_of(hobbits)
  saved = SavedGroup { id: id_of(before, "a"), members: ["c", "a", "b"] }
  _ = before.put([book("b", "Emma")])

  var after = Catalog()
  is_first = each(true, false)
  if is_first { after.remember([saved]) }
  _ = after.put([hobbits[0], book("b", "Emma"), hobbits[2]])
  if not is_first { after.remember([saved]) }
  expect after.trace(saved.id) == before.trace(saved.id) and after.groups() == before.groups()
}

test "remembering a current group leaves it as it is" {
  var catalog = catalog_of(hobbits)
  group = catalog.groups()[0]
  catalog.remember([SavedGroup { id: group.id, members: group.members }])
  expect catalog.groups() == [group] and catalog.trace(group.id)?.is_current == true
}

test "a saved group that has lost a member is refused" {
  id = id_of(catalog_of(hobbits), "a")
  var catalog = Catalog()
  expect catalog.remember([SavedGroup { id, members: ["a", "b"] }]) fails :wrong_members(_)
  expect catalog.trace(id) is none
}

test "a saved group that no catalog could give out is refused, though its id is its members' hash" {
  ids = each(List<Text>(), ["a", "a"], ["a", "b", "a"], [""], ["a", ""])
  id = groups.group_id(ids.map(member => member[..]).sorted())
  good = SavedGroup { id: groups.group_id(["x"]), members: ["x"] }
  var catalog = catalog_of(hobbits)
  expect catalog.remember([good, SavedGroup { id, members: ids }]) fails :wrong_members(_)
  expect catalog.trace(id) is none and catalog.trace(good.id) is none
}
