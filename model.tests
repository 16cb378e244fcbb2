// A slow, plain version of the catalog. It compares every pair and starts from nothing each time.
// It calls none of the library's code, and takes its scores from samples.tests.

import codec
import sha256
import ./groups { Link }
import ./rulings { Ruling }
import ./samples { Sample }

pub data Model { records: Map<Text, Sample> = Map(), rulings: List<Ruling> = [] }

pub data Grouping { members: List<Text>, evidence: List<Link> }

pub fn is_about(ruling: Ruling, a: Str, b: Str) -> Bool {
  (ruling.first == a and ruling.second == b) or (ruling.first == b and ruling.second == a)
}

// Callers store a group's id, so the way that it's made is a rule too.
pub fn id_of(members: [Text]) -> Text {
  var bytes = List<u8>()
  for member in members.sorted() {
    bytes.put_be64(u64(member.size))
    bytes.extend(member)
  }

  codec.hex(sha256.sha256(bytes))[..32]
}

// Whether some grouping honors all of the rulings, and this one too.
pub fn Model.allows(self, ruling: Ruling) -> Bool {
  all = @rulings + [ruling]
  var parts = Model { rulings: all }.singletons()
  for each in all {
    if each.verdict is :same { parts = merged(parts, each.first, each.second) }
  }

  not breaks_a_ruling(parts, all)
}

// How many rulings there are in the shortest chain that contradicts this one, which one has to.
pub fn Model.shortest_conflict(self, ruling: Ruling) -> Int {
  // Where the chains of each length end, and how many of their rulings are differences.
  var ends = Set.of([(copy ruling.first, 0)]), length = 0
  while not ends.has((copy ruling.second, if ruling.verdict is :same { 1 } else { 0 })) {
    var next = Set<(Text, Int)>()
    for (end, differences) in ends {
      for step in @rulings {
        total = differences + if step.verdict is :different { 1 } else { 0 }
        if step.first == end { next.add((copy step.second, total)) }
        if step.second == end { next.add((copy step.first, total)) }
      }
    }

    ends = next
    length += 1
  }

  length
}

pub fn Model.groupings(self) -> List<Grouping> {
  var parts = @singletons(), used = List<Link>()
  for link in @links().sorted_by(link => (-link.strength, link.first[..], link.second[..])) {
    (a, b) = (part_with(parts, link.first), part_with(parts, link.second))
    if a == b { continue }

    is_certain = link.basis is not :matched(comparison) or comparison.numbers is :shared
    next = merged(parts, link.first, link.second)
    if breaks_a_ruling(next, @rulings) { continue }
    if not is_certain and (@spreads_years(a, b) or @has_two_books(a, b)) { continue }

    parts = next
    used.push(link)
  }

  all = parts.map(part => Grouping {
    members: part.filter(id => @records.has(id)).sorted(),
    evidence: used.filter(link => part.has(link.first)),
  })

  all.filter(each => not each.members.is_empty()).sorted_by(each => each.members[0][..])
}

fn Model.singletons(self) -> List<List<Text>> {
  var ids = @records.keys()
  for ruling in @rulings {
    ids.push_unique(ruling.first)
    ids.push_unique(ruling.second)
  }

  ids.map(id => [id])
}

fn Model.links(self) -> List<Link> {
  var links = List<Link>()
  for ruling in @rulings.filter(each => each.verdict is :same) {
    ids = [ruling.first, ruling.second].sorted()
    links.push(Link { first: ids[0], second: ids[1], basis: :ruled_same, strength: 131 })
  }

  for first, a in @records {
    for second, b in @records {
      if first >= second { continue }
      comparison = samples.agreement(a, b)
      strength = samples.points(comparison)
      if strength >= samples.likely_points {
        links.push(Link { first, second, basis: :matched(comparison), strength })
      }
    }
  }

  links
}

pub fn Model.years(self, ids: [Text]) -> List<Int> {
  ids.filter_map(id => Int(try (try @records.get(id)).year))
}

fn Model.spreads_years(self, ours: [Text], theirs: [Text]) -> Bool {
  (a, b, all) = (@years(ours), @years(theirs), @years(ours + theirs).sorted())
  a.any(year => not b.has(year))
    and b.any(year => not a.has(year))
    and all[all.size - 1] - all[0] > 1
}

// Whether one of our records and one of theirs are plainly two books.
pub fn Model.has_two_books(self, ours: [Text], theirs: [Text]) -> Bool {
  others = theirs.filter_map(id => @records.get(id))
  ours.filter_map(id => @records.get(id)).any(a => others.any(b => samples.are_two_books(a, b)))
}

fn part_with(parts: [List<Text>], id: Str) -> List<Text> {
  parts.first_where(part => part.has(id)) else panic("every id is in a part")
}

fn merged(parts: [List<Text>], a: Str, b: Str) -> List<List<Text>> {
  var result = parts.filter(part => not part.has(a) and not part.has(b))
  result.push(Set.of(part_with(parts, a) + part_with(parts, b)).keys())
  result
}

fn breaks_a_ruling(parts: [List<Text>], all: [Ruling]) -> Bool {
  all.any(each => each.verdict is :different and part_with(parts, each.first).has(each.second))
}
