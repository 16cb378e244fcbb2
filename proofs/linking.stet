// Why the links come strongest first, and connect just the records that share a label.

part of linking

spec fn sort_key(edge: Edge, count: Int) -> Int {
  (-edge.basis.strength() * count + edge.first) * count + edge.second
}

proof fn key_keeps_order(a: Edge, b: Edge, count: Size) {
  require b.first < count and b.second < count
  claim if sort_key(a, count) <= sort_key(b, count) { not comes_before(b, a) }
}

proof fn merge_follows_link(
  links: [Edge],
  edge: Edge,
  before: [Size],
  after: [Size],
  kept: Size,
  absorbed: Size,
) {
  require are_labels_of(links, before) and after.size == before.size
  require edge.first < before.size and edge.second < before.size
  require (before[edge.first] == kept and before[edge.second] == absorbed)
    or (before[edge.first] == absorbed and before[edge.second] == kept)
  require every record, label in before {
    after[record] == if label == absorbed { kept } else { label }
  }

  claim are_labels_of(links + [edge], after)
}

// Whatever is the same at both ends of each link is the same for any two records that they connect.
pub proof fn connected_agree(links: [Edge], a: Int, b: Int, value: fn(Int) -> Int) {
  require every link in links { value(link.first) == value(link.second) }
  claim if connects(links, a, b) { value(a) == value(b) }

  if links.last() is some(last) {
    spec rest = links[..links.size - 1]
    connected_agree(rest, a, b, value)
    connected_agree(rest, a, last.first, value)
    connected_agree(rest, a, last.second, value)
    connected_agree(rest, last.first, b, value)
    connected_agree(rest, last.second, b, value)
  }
}
