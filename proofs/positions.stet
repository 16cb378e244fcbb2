// Why links connect the same records whether they name them by id or by position.

part of evidence

// These are the same links, between ids and between positions in `ids`.
pub spec fn names_links(evidence: [Link], links: [Edge], ids: [Text]) -> Bool {
  evidence.size == links.size and every at, link in links {
    evidence[at].basis == link.basis
      and ids.get(link.first) == evidence[at].first
      and ids.get(link.second) == evidence[at].second
  }
}

pub proof fn linked_by_position(evidence: [Link], links: [Edge], ids: [Text]) {
  require names_links(evidence, links, ids) and ids.strictly_sorted((a, b) => a < b)
  claim every a in 0..ids.size {
    every b in 0..ids.size {
      are_linked(evidence, ids[a], ids[b]) == linking.connects(links, a, b)
    }
  }

  claim every a: Text {
    every b: Text {
      if are_linked(evidence, a, b) { a == b or (ids.has(a) and ids.has(b)) }
    }
  }

  if not links.is_empty() {
    linked_by_position(evidence[..evidence.size - 1], links[..links.size - 1], ids)
  }
}

pub proof fn matches_keep_their_names(evidence: [Link], links: [Edge], ids: [Text]) {
  require names_links(evidence, links, ids)
  claim names_links(
    evidence.filter(link => link.basis is :matched(_)),
    linking.matches_among(links),
    ids,
  )

  if not links.is_empty() {
    matches_keep_their_names(evidence[..evidence.size - 1], links[..links.size - 1], ids)
  }
}

pub proof fn each_link_links(evidence: [Link]) {
  claim every a: Text { are_linked(evidence, a, a) }
  claim every link in evidence {
    are_linked(evidence, link.first, link.second) and are_linked(evidence, link.second, link.first)
  }

  if not evidence.is_empty() { each_link_links(evidence[..evidence.size - 1]) }
}
