// Why the same records and rulings can't have two explanations for one pair.

part of explanations

proof fn one_reason_keeps_apart(
  a: Reason,
  b: Reason,
  ours: [Text],
  theirs: [Text],
  graph: MatchGraph,
  rulings: Rulings,
) {
  require a.keeps_apart(ours, theirs, graph, rulings)
    and b.keeps_apart(ours, theirs, graph, rulings)
  claim a == b
}

proof fn reason_carries_over(
  reason: Reason,
  ours: [Text],
  theirs: [Text],
  a: MatchGraph,
  a_rulings: Rulings,
  b: MatchGraph,
  b_rulings: Rulings,
) {
  require regrouping.have_same_facts(a, a_rulings, b, b_rulings)
  require reason.keeps_apart(ours, theirs, a, a_rulings)
  claim reason.keeps_apart(ours, theirs, b, b_rulings)

  same_rulings_imply_the_same(a_rulings, b_rulings)
  prove every ruling: Ruling {
    a_rulings.is_parting(ruling, ours, theirs) == b_rulings.is_parting(ruling, ours, theirs)
  }

  prove every x: Text {
    every y: Text { pairs.are_two_books(x, y, a) == pairs.are_two_books(x, y, b) }
  }

  prove every x: Text {
    every y: Text {
      every each: Comparison {
        pairs.match_as(x, y, each, a) == pairs.match_as(x, y, each, b)
      }
    }
  }
}

pub proof fn only_one_fits(
  a: Explanation,
  a_graph: MatchGraph,
  a_rulings: Rulings,
  b: Explanation,
  b_graph: MatchGraph,
  b_rulings: Rulings,
  first: Text,
  ours: Group,
  second: Text,
  theirs: Group,
) {
  require regrouping.have_same_facts(a_graph, a_rulings, b_graph, b_rulings)
  require a.fits(first, ours, second, theirs, a_graph, a_rulings)
  require b.fits(first, ours, second, theirs, b_graph, b_rulings)
  claim a == b

  if ours.id != theirs.id {
    reason_carries_over(
      a.reason, ours.members, theirs.members, a_graph, a_rulings, b_graph, b_rulings,
    )
    one_reason_keeps_apart(a.reason, b.reason, ours.members, theirs.members, b_graph, b_rulings)
  }
}
