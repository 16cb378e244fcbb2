// Why following rulings outward from a group's members finds all that chains of them imply.

part of rulings

proof fn reach_goes_on(rulings: Rulings, members: [Text], record: Text) {
  require rulings.reach(members, record, :same)
  claim every other: Text {
    every verdict: Verdict {
      if rulings.verdict_on(record, other) == verdict { rulings.reach(members, other, verdict) }
    }
  }

  prove every other: Text {
    every verdict: Verdict {
      if rulings.verdict_on(record, other) == verdict { rulings.imply(record, other, verdict) }
    }
  } by {
    imply_directly(rulings, record, other, verdict)
  }
}

proof fn same_chain_stays_inside(
  rulings: Rulings,
  is_inside: fn(Text) -> Bool,
  chain: [Ruling],
  a: Text,
  b: Text,
) {
  require rulings.never_lead_out(is_inside) and is_inside(a)
  require rulings.has_chain(chain, a, b) and differences(chain) == 0
  claim is_inside(b)

  if chain.last() is some(last) {
    same_chain_stays_inside(rulings, is_inside, chain[..chain.size - 1], a, last.first)
  }
}

pub proof fn sameness_stays_inside(rulings: Rulings, is_inside: fn(Text) -> Bool) {
  require rulings.never_lead_out(is_inside)
  claim every a: Text {
    every b: Text {
      if is_inside(a) and rulings.imply(a, b, :same) { is_inside(b) }
    }
  }

  prove every a: Text {
    every b: Text {
      every chain: Chain {
        if is_inside(a)
            and rulings.has_chain(chain.rulings, a, b)
            and differences(chain.rulings) == 0 {
          is_inside(b)
        }
      }
    }
  } by {
    same_chain_stays_inside(rulings, is_inside, chain.rulings, a, b)
  }
}

// The opponents are those that were ruled different from a record that's tied to the members.
spec fn Rulings.are_opponents(self, opponents: [Text], members: [Text]) -> Bool {
  every other: Text {
    opponents.has(other) == any tied: Text {
      @reach(members, tied, :same) and @verdict_on(tied, other) == :different
    }
  }
}

proof fn chain_passes_an_opponent(
  rulings: Rulings,
  members: [Text],
  opponents: [Text],
  chain: [Ruling],
  a: Text,
  b: Text,
) {
  require rulings.are_opponents(opponents, members) and members.has(a)
  require rulings.has_chain(chain, a, b) and differences(chain) == 1
  claim rulings.reach(opponents, b, :same)

  if chain.last() is some(last) {
    spec start = chain[..chain.size - 1]
    if last.verdict is :same {
      chain_passes_an_opponent(rulings, members, opponents, start, a, last.first)
      reach_goes_on(rulings, opponents, last.first)
    } else {
      chain_implies(rulings, start, a, last.first, :same)
      prove rulings.reach(members, last.first, :same)
      imply_itself(rulings, b)
    }
  }
}

proof fn difference_has_one_step(
  rulings: Rulings,
  members: [Text],
  opponents: [Text],
  record: Text,
) {
  require rulings.are_opponents(opponents, members)
  claim rulings.reach(opponents, record, :same) == rulings.reach(members, record, :different)

  prove every member in members {
    every chain: Chain {
      if rulings.has_chain(chain.rulings, member, record) and differences(chain.rulings) == 1 {
        rulings.reach(opponents, record, :same)
      }
    }
  } by {
    chain_passes_an_opponent(rulings, members, opponents, chain.rulings, member, record)
  }

  prove every tied: Text {
    if rulings.reach(members, tied, :same) {
      every other: Text {
        if rulings.verdict_on(tied, other) == :different {
          rulings.reach(members, other, :different)
        }
      }
    }
  } by {
    reach_goes_on(rulings, members, tied)
  }
}

// The ruling stands, has its lower id first, and says that the record differs from one of the
// others.
spec fn Rulings.is_against(self, ruling: Ruling, record: Str, others: Set<Text>) -> Bool {
  ruling.first <= ruling.second
    and ruling.verdict is :different
    and @verdict_on(ruling.first, ruling.second) == :different
    and ((ruling.first == record and others.has(ruling.second))
      or (ruling.second == record and others.has(ruling.first)))
}

pub proof fn same_rulings_imply_the_same(ours: Rulings, theirs: Rulings) {
  require every a: Text {
    every b: Text { ours.verdict_on(a, b) == theirs.verdict_on(a, b) }
  }

  claim every a: Text {
    every b: Text {
      every verdict: Verdict { ours.imply(a, b, verdict) == theirs.imply(a, b, verdict) }
    }
  }

  prove every a: Text {
    every b: Text {
      every chain: Chain {
        ours.has_chain(chain.rulings, a, b) == theirs.has_chain(chain.rulings, a, b)
      }
    }
  } by {
    chain_is_kept(ours, theirs, chain.rulings, a, b)
  }
}
