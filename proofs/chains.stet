// Carries facts about single rulings along whole chains of them.

part of rulings

// The labels honor each ruling on a record that has one.
pub spec fn Rulings.are_honored_by(self, label: fn(Text) -> Int?) -> Bool {
  every a: Text {
    every b: Text {
      if label(a) is not none and @verdict_on(a, b) is some(verdict) {
        (label(a) == label(b)) == (verdict is :same)
      }
    }
  }
}

pub proof fn labels_honor_chains(
  rulings: Rulings,
  label: fn(Text) -> Int?,
  a: Text,
  b: Text,
  verdict: Verdict,
) {
  require rulings.are_honored_by(label) and label(a) is not none
  claim if rulings.imply(a, b, verdict) { (label(a) == label(b)) == (verdict is :same) }

  prove every chain: Chain {
    if rulings.has_chain(chain.rulings, a, b) and differences(chain.rulings) == weight(verdict) {
      (label(a) == label(b)) == (verdict is :same)
    }
  } by {
    labels_honor_chain(rulings, label, chain.rulings, a, b)
  }
}

proof fn labels_honor_chain(
  rulings: Rulings,
  label: fn(Text) -> Int?,
  chain: [Ruling],
  a: Text,
  b: Text,
) {
  require rulings.are_honored_by(label) and label(a) is not none
  require rulings.has_chain(chain, a, b) and differences(chain) <= 1
  claim (label(a) == label(b)) == (differences(chain) == 0)

  if chain.last() is some(last) {
    labels_honor_chain(rulings, label, chain[..chain.size - 1], a, last.first)
    prove rulings.verdict_on(b, last.first) == last.verdict
  }
}
