// Follows the links of one group's evidence. Each of them joined two groups, so there's only one
// way from a record to another.

part proofs/positions

import ./groups { Group, Link }
import ./linking { Edge }

// Whether some of the evidence leads from one record to the other.
pub spec fn are_linked(evidence: [Link], a: Str, b: Str) -> Bool {
  last = evidence.last() else return a == b
  rest = evidence[..evidence.size - 1]
  are_linked(rest, a, b)
    or (are_linked(rest, a, last.first) and are_linked(rest, last.second, b))
    or (are_linked(rest, a, last.second) and are_linked(rest, last.first, b))
}

// The evidence that leads from one record to the other includes no ruling.
pub spec fn are_linked_by_matches(evidence: [Link], a: Str, b: Str) -> Bool {
  are_linked(evidence.filter(link => link.basis is :matched(_)), a, b)
}

// Each link starts where the one before it ends, whichever of its records is written first.
pub spec fn lead(links: [Link], from: Str, to: Str) -> Bool {
  last = links.last() else return from == to
  rest = links[..links.size - 1]
  (last.second == to and lead(rest, from, last.first))
    or (last.first == to and lead(rest, from, last.second))
}

// `path` returns these, so nothing but the links decides them.
pub spec fn is_path(found: [Link], links: [Link], from: Str, to: Str) -> Bool {
  opaque
  path(links, from, to) == found
}

// Returns the links that lead from one record to the other, in that order. Some have to.
pub fn path(links: [Link], from: Str, to: Str) -> List<Link> {
  claim lead(result, from, to) and every link in result { links.has(link) }

  toward = steps_toward(to, links)
  var found = List<Link>(), record = from
  while record != to {
    invariant lead(found, from, record) and every link in found { links.has(link) }

    link = links[toward.get(record) else panic("a group's evidence connects all of its members")]
    found.push(link)
    record = other_end(link, record)
  }

  found
}

spec fn touches(links: [Link], at: Size, record: Str) -> Bool {
  links.get(at) is some(link) and (link.first == record or link.second == record)
}

fn other_end(link: Link, record: Str) -> Str {
  if link.first == record { link.second } else { link.first }
}

// Returns, for each record that's linked to the goal, the position of its first link on the way.
fn steps_toward(goal: Str, links: [Link]) -> Map<Text, Size> {
  claim every record, at in result { touches(links, at, record) }

  by_record = links_by_record(links)
  var steps = Map<Text, Size>(), waiting: List<Text> = [goal]
  while waiting.pop() is some(record) {
    for at in by_record.get(record) else continue {
      next = other_end(links[at], record)
      if next == goal or steps.has(next) { continue }
      steps[next] = at
      waiting.push(next)
    }
  }

  steps
}

fn links_by_record(links: [Link]) -> Map<Text, List<Size>> {
  claim every record, listed in result {
    every at in listed { touches(links, at, record) }
  }

  var by_record = Map<Text, List<Size>>()
  for at, link in links {
    by_record.get_or_insert(link.first, []).push(at)
    by_record.get_or_insert(link.second, []).push(at)
  }

  by_record
}

// Divides a group's members, so that two are in one piece if the evidence that leads from one to
// the other includes no ruling. Each piece is in order.
pub fn pieces(group: Group) -> List<List<Text>> {
  proved require group.members.strictly_sorted((a, b) => a < b)
  claim every piece in result { piece.strictly_sorted((a, b) => a < b) }
  claim every a: Text {
    every b: Text {
      (any piece in result { piece.has(a) and piece.has(b) })
        == (group.members.has(a)
          and group.members.has(b)
          and are_linked_by_matches(group.evidence, a, b))
    }
  }

  members = Set.of(group.members)
  matches = group.evidence.filter(link => link.basis is :matched(_))
  edges = matches.map(link => Edge {
    first: position_of(link.first, members),
    second: position_of(link.second, members),
    basis: link.basis,
  })

  labels = linking.labels_for(edges, members.size)
  prove members.keys() == group.members
  proof linked_by_position(matches, edges, group.members)
  var by_label = Map<Size, List<Text>>()
  for at, member in group.members {
    invariant every label, piece in by_label {
      piece.strictly_sorted((a, b) => a < b) and every id: Text {
        piece.has(id) == any done in 0..at { group.members[done] == id and labels[done] == label }
      }
    }

    invariant every done in 0..at { by_label.has(labels[done]) }

    by_label.get_or_insert(labels[at], []).push(member)
  }

  by_label.values()
}

fn position_of(member: Str, members: Set<Text>) -> Size {
  members.position(member) else panic("a match in a group's evidence is between two of its members")
}
