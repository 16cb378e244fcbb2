// Why no chain of rulings makes two records the same if matches alone link them in a group.

part of regrouping

spec fn Derivation.side_of(self, position: Int, record: Text, rulings: Rulings) -> Int {
  if @ids.get(position) is some(id) and rulings.imply(record, id, :same) { 1 } else { 0 }
}

proof fn tied_are_one_book(
  derivation: Derivation,
  record: Text,
  graph: MatchGraph,
  rulings: Rulings,
) {
  require derivation.has_the_facts(graph, rulings) and rulings.are_consistent()
  claim linking.is_one_book(
    at => derivation.side_of(at, record, rulings),
    derivation.edges,
    derivation.apart,
  )

  prove every a: Text {
    every b: Text {
      every verdict: Verdict {
        if rulings.verdict_on(a, b) == verdict { rulings.imply(a, b, verdict) }
      }
    }
  } by {
    imply_directly(rulings, a, b, verdict)
  }
}

proof fn ruled_are_linked(
  derivation: Derivation,
  a: Size,
  b: Size,
  graph: MatchGraph,
  rulings: Rulings,
) {
  require derivation.fits(graph, rulings) and rulings.are_consistent()
  require a <= b < derivation.ids.size
    and rulings.verdict_on(derivation.ids[a], derivation.ids[b]) == :same
  claim linking.connects(linking.rulings_among(derivation.links), a, b)

  spec record = derivation.ids[a]
  tied_are_one_book(derivation, record, graph, rulings)
  linking.ruling_is_linked(
    derivation.links,
    Edge { first: a, second: b, basis: :ruled_same },
    derivation.edges,
    derivation.profiles,
    derivation.apart,
    at => derivation.side_of(at, record, rulings),
  )
}

spec fn Derivation.is_ruled_to(self, from: Size, record: Text) -> Bool {
  @ids.find(record) is some(at) and linking.connects(linking.rulings_among(@links), from, at)
}

proof fn ruling_leads_on(
  derivation: Derivation,
  from: Size,
  a: Text,
  b: Text,
  graph: MatchGraph,
  rulings: Rulings,
) {
  require derivation.fits(graph, rulings) and rulings.are_consistent()
  require derivation.is_ruled_to(from, a) and rulings.verdict_on(a, b) == :same
  claim derivation.is_ruled_to(from, b)

  prove supports(:ruled_same, a, b, graph, rulings)
  prove derivation.ids.has(b)

  linking.connects_in_turn(linking.rulings_among(derivation.links))
  if derivation.ids.find(a) is some(first) and derivation.ids.find(b) is some(second) {
    ruled_are_linked(derivation, min(first, second), max(first, second), graph, rulings)
  }
}

pub proof fn matched_are_not_tied(
  derivation: Derivation,
  root: Size,
  a: Size,
  b: Size,
  graph: MatchGraph,
  rulings: Rulings,
) {
  require derivation.fits(graph, rulings) and rulings.are_consistent()
  require a != b and a < derivation.ids.size and b < derivation.ids.size
  require linking.connects(linking.matches_among(derivation.links_around(root)), a, b)
  claim not rulings.imply(derivation.ids[a], derivation.ids[b], :same)

  prove every x: Text {
    every y: Text {
      if derivation.is_ruled_to(a, x) and rulings.verdict_on(x, y) == :same {
        derivation.is_ruled_to(a, y)
      }
    }
  } by {
    ruling_leads_on(derivation, a, x, y, graph, rulings)
  }

  sameness_stays_inside(rulings, id => derivation.is_ruled_to(a, id))
  linking.connects_in_turn(linking.rulings_among(derivation.links))
  prove derivation.ids.strictly_sorted((x, y) => x < y)
  prove derivation.is_ruled_to(a, derivation.ids[a])
  if derivation.is_ruled_to(a, derivation.ids[b]) {
    linking.chosen_give_one_way(
      derivation.links,
      derivation.edges,
      derivation.profiles,
      derivation.apart,
      a,
      b,
      link => linking.connects(derivation.links, root, link.first),
    )
  }
}
