// Why rulings that didn't contradict each other still don't after one is added or withdrawn.

part of rulings

proof fn chain_implies(rulings: Rulings, chain: [Ruling], a: Text, b: Text, verdict: Verdict) {
  require rulings.has_chain(chain, a, b) and differences(chain) == weight(verdict)
  claim rulings.imply(a, b, verdict)
}

proof fn chains_join(rulings: Rulings, start: [Ruling], rest: [Ruling], a: Text, b: Text, c: Text) {
  require rulings.has_chain(start, a, b) and rulings.has_chain(rest, b, c)
  claim rulings.has_chain(start + rest, a, c)

  if rest.last() is some(last) {
    chains_join(rulings, start, rest[..rest.size - 1], a, b, last.first)
    prove (start + rest)[..start.size + rest.size - 1] == start + rest[..rest.size - 1]
  }
}

proof fn imply_itself(rulings: Rulings, a: Text) { claim rulings.imply(a, a, :same) }

pub proof fn imply_directly(rulings: Rulings, a: Text, b: Text, verdict: Verdict) {
  require rulings.verdict_on(a, b) == verdict
  claim rulings.imply(a, b, verdict)

  chain_implies(rulings, [Ruling { first: a, second: b, verdict }], a, b, verdict)
}

proof fn imply_in_turn(
  rulings: Rulings,
  a: Text,
  b: Text,
  c: Text,
  first: Verdict,
  second: Verdict,
) {
  about rulings.imply(a, b, first), rulings.imply(b, c, second)
  claim if rulings.imply(a, b, first)
      and rulings.imply(b, c, second)
      and combined(first, second) is some(verdict) {
    rulings.imply(a, c, verdict)
  }

  if combined(first, second) is some(verdict) {
    prove every start: Chain {
      every rest: Chain {
        if rulings.has_chain(start.rulings, a, b)
            and differences(start.rulings) == weight(first)
            and rulings.has_chain(rest.rulings, b, c)
            and differences(rest.rulings) == weight(second) {
          rulings.imply(a, c, verdict)
        }
      }
    } by {
      chains_join(rulings, start.rulings, rest.rulings, a, b, c)
    }
  }
}

spec fn verdict_of(chain: [Ruling]) -> Verdict {
  if differences(chain) == 0 { :same } else { :different }
}

proof fn chain_implies_backward(rulings: Rulings, chain: [Ruling], a: Text, b: Text) {
  require rulings.has_chain(chain, a, b) and differences(chain) <= 1
  claim rulings.imply(b, a, verdict_of(chain))

  if chain.last() is some(last) {
    spec start = chain[..chain.size - 1]
    chain_implies_backward(rulings, start, a, last.first)
    imply_directly(rulings, b, last.first, last.verdict)

    // Going backward, the last ruling comes first.
    imply_in_turn(rulings, b, last.first, a, last.verdict, verdict_of(start))
  }
}

proof fn imply_both_ways(rulings: Rulings, a: Text, b: Text, verdict: Verdict) {
  about rulings.imply(a, b, verdict)
  claim if rulings.imply(a, b, verdict) { rulings.imply(b, a, verdict) }

  prove every chain: Chain {
    if rulings.has_chain(chain.rulings, a, b) and differences(chain.rulings) == weight(verdict) {
      rulings.imply(b, a, verdict)
    }
  } by {
    chain_implies_backward(rulings, chain.rulings, a, b)
  }
}

// The rulings would lead from `a` to `b` if `x` and `y` were given the verdict `added`.
spec fn Rulings.imply_across(
  self,
  a: Text,
  b: Text,
  verdict: Verdict,
  x: Text,
  y: Text,
  added: Verdict,
) -> Bool {
  if added is :different or verdict is :same {
    added == verdict and @imply(a, x, :same) and @imply(y, b, :same)
  } else {
    (@imply(a, x, :same) and @imply(y, b, :different))
      or (@imply(a, x, :different) and @imply(y, b, :same))
  }
}

spec fn Rulings.imply_with(self, added: Ruling, a: Text, b: Text, verdict: Verdict) -> Bool {
  @imply(a, b, verdict)
    or @imply_across(a, b, verdict, added.first, added.second, added.verdict)
    or @imply_across(a, b, verdict, added.second, added.first, added.verdict)
}

spec fn Rulings.allow(self, ruling: Ruling) -> Bool {
  @are_consistent() and not @imply(ruling.first, ruling.second, ruling.verdict.opposite())
}

// No chain needs the new ruling more than once.
proof fn addition_is_used_once(
  before: Rulings,
  after: Rulings,
  added: Ruling,
  chain: [Ruling],
  a: Text,
  b: Text,
) {
  require before.allow(added) and after.verdict_on(added.first, added.second) == added.verdict
  require after.agree_except_on(before, added.first, added.second)
  require after.has_chain(chain, a, b) and differences(chain) <= 1
  claim before.imply_with(added, a, b, verdict_of(chain))

  imply_itself(before, b)
  if chain.last() is some(last) {
    spec start = chain[..chain.size - 1]
    addition_is_used_once(before, after, added, start, a, last.first)
    imply_itself(before, last.first)
    if before.verdict_on(last.first, b) == last.verdict {
      imply_directly(before, last.first, b, last.verdict)
    } else {
      prove last.verdict == added.verdict
    }
  }
}

proof fn addition_is_consistent(before: Rulings, after: Rulings, added: Ruling) {
  require before.allow(added) and after.verdict_on(added.first, added.second) == added.verdict
  require after.agree_except_on(before, added.first, added.second)
  claim after.are_consistent()

  prove every a: Text {
    every chain: Chain {
      not (after.has_chain(chain.rulings, a, a) and differences(chain.rulings) == 1)
    }
  } by {
    if after.has_chain(chain.rulings, a, a) and differences(chain.rulings) == 1 {
      addition_is_used_once(before, after, added, chain.rulings, a, a)
      imply_itself(before, a)
    }
  }
}

proof fn fewer_imply_less(more: Rulings, fewer: Rulings) {
  require every a: Text {
    every b: Text {
      fewer.verdict_on(a, b) is none or fewer.verdict_on(a, b) == more.verdict_on(a, b)
    }
  }

  claim if more.are_consistent() { fewer.are_consistent() }

  prove every a: Text {
    every b: Text {
      every chain: Chain {
        if fewer.has_chain(chain.rulings, a, b) { more.has_chain(chain.rulings, a, b) }
      }
    }
  } by {
    chain_is_kept(more, fewer, chain.rulings, a, b)
  }
}

proof fn chain_is_kept(more: Rulings, fewer: Rulings, chain: [Ruling], from: Text, to: Text) {
  require every a: Text {
    every b: Text {
      fewer.verdict_on(a, b) is none or fewer.verdict_on(a, b) == more.verdict_on(a, b)
    }
  }

  claim if fewer.has_chain(chain, from, to) { more.has_chain(chain, from, to) }

  if chain.last() is some(last) {
    chain_is_kept(more, fewer, chain[..chain.size - 1], from, last.first)
  }
}
