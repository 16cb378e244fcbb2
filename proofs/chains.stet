// Carries facts about single rulings along whole chains of them.

part of rulings

// The labels honor each ruling on a record that has one.
pub spec fn Rulings.are_honored_by(self, label: fn(Text) -> Int?) -> Bool {
  every a: Text {
    every b: Text {
      if label(a) is not none and @verdict_on(a, b) is some(verdict) {
        (label(a) == label(b)) == (verdict is :same)
      }
    }
  }
}

pub proof fn labels_honor_chains(
  rulings: Rulings,
  label: fn(Text) -> Int?,
  a: Text,
  b: Text,
  verdict: Verdict,
) {
  require rulings.are_honored_by(label) and label(a) is not none
  claim if rulings.imply(a, b, verdict) { (label(a) == label(b)) == (verdict is :same) }

  prove every chain: Chain {
    if rulings.has_chain(chain.rulings, a, b) and differences(chain.rulings) == weight(verdict) {
      (label(a) == label(b)) == (verdict is :same)
    }
  } by {
    labels_honor_chain(rulings, label, chain.rulings, a, b)
  }
}

proof fn labels_honor_chain(
  rulings: Rulings,
  label: fn(Text) -> Int?,
  chain: [Ruling],
  a: Text,
  b: Text,
) {
  require rulings.are_honored_by(label) and label(a) is not none
  require rulings.has_chain(chain, a, b) and differences(chain) <= 1
  claim (label(a) == label(b)) == (differences(chain) == 0)

  if chain.last() is some(last) {
    labels_honor_chain(rulings, label, chain[..chain.size - 1], a, last.first)
  }
}

// No record that's inside was ruled the same as one that isn't.
pub spec fn Rulings.never_lead_out(self, is_inside: fn(Text) -> Bool) -> Bool {
  every a: Text {
    every b: Text {
      if is_inside(a) and @verdict_on(a, b) == :same { is_inside(b) }
    }
  }
}

// Rulings that change inside imply nothing new about two records outside.
pub proof fn chains_stay_outside(
  before: Rulings,
  after: Rulings,
  is_inside: fn(Text) -> Bool,
  a: Text,
  b: Text,
  verdict: Verdict,
) {
  require after.never_lead_out(is_inside) and not is_inside(a)
  require every x: Text {
    every y: Text {
      is_inside(x) or before.verdict_on(x, y) == after.verdict_on(x, y)
    }
  }

  claim if after.imply(a, b, verdict) {
    if is_inside(b) { verdict is :different } else { before.imply(a, b, verdict) }
  }

  prove every chain: Chain {
    if after.has_chain(chain.rulings, a, b) and differences(chain.rulings) == weight(verdict) {
      if is_inside(b) { verdict is :different } else { before.has_chain(chain.rulings, a, b) }
    }
  } by {
    chain_stays_outside(before, after, is_inside, chain.rulings, a, b)
  }
}

proof fn chain_stays_outside(
  before: Rulings,
  after: Rulings,
  is_inside: fn(Text) -> Bool,
  chain: [Ruling],
  a: Text,
  b: Text,
) {
  require after.never_lead_out(is_inside) and not is_inside(a)
  require every x: Text {
    every y: Text {
      is_inside(x) or before.verdict_on(x, y) == after.verdict_on(x, y)
    }
  }

  require after.has_chain(chain, a, b) and differences(chain) <= 1
  claim if is_inside(b) { differences(chain) == 1 } else { before.has_chain(chain, a, b) }

  if chain.last() is some(last) {
    chain_stays_outside(before, after, is_inside, chain[..chain.size - 1], a, last.first)
  }
}
