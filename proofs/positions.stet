// Why links connect the same records whether they name them by id or by position.

part of evidence

// These are the same links, between ids and between positions in `ids`.
pub spec fn names_links(evidence: [Link], links: [Edge], ids: [Text]) -> Bool {
  evidence.size == links.size and every at, link in links {
    evidence[at].basis == link.basis
      and ids.get(link.first) == evidence[at].first
      and ids.get(link.second) == evidence[at].second
  }
}

pub proof fn linked_by_position(evidence: [Link], links: [Edge], ids: [Text]) {
  require names_links(evidence, links, ids) and ids.strictly_sorted((a, b) => a < b)
  claim every a in 0..ids.size {
    every b in 0..ids.size {
      are_linked(evidence, ids[a], ids[b]) == linking.connects(links, a, b)
    }
  }

  claim every a: Text {
    every b: Text {
      if are_linked(evidence, a, b) { a == b or (ids.has(a) and ids.has(b)) }
    }
  }

  if not links.is_empty() {
    linked_by_position(evidence[..evidence.size - 1], links[..links.size - 1], ids)
  }
}
