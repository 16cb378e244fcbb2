// Why the search for a contradiction finds only real ones, and misses none.

part of rulings

spec fn weight(verdict: Verdict) -> Int {
  if verdict is :different { 1 } else { 0 }
}

// The search began at `origin`, and each later finding follows from an earlier one by a ruling.
spec fn Rulings.explain(self, found: Set<Finding>, sources: [Size], origin: Str) -> Bool {
  sources.size == found.size
    and found.size > 0
    and found.key_at(0).record == origin
    and found.key_at(0).verdict is :same
    and every at in 1..found.size {
      sources[at] < at and @leads_to(found.key_at(sources[at]), found.key_at(at))
    }
}

spec fn Rulings.leads_to(self, source: Finding, finding: Finding) -> Bool {
  @verdict_on(source.record, finding.record) is some(step)
    and combined(source.verdict, step) == finding.verdict
}

// All that follows from the finding by one ruling has been found.
spec fn Rulings.is_followed(self, finding: Finding, found: Set<Finding>) -> Bool {
  every other: Text { @is_followed_to(finding, other, found) }
}

spec fn Rulings.is_followed_to(self, finding: Finding, other: Text, found: Set<Finding>) -> Bool {
  if @verdict_on(finding.record, other) is some(step)
      and combined(finding.verdict, step) is some(verdict) {
    found.has(Finding { record: other, verdict })
  } else {
    true
  }
}

// Once every finding has been followed, so has every chain that ends at one.
proof fn chains_are_found(
  rulings: Rulings,
  found: Set<Finding>,
  chain: [Ruling],
  from: Text,
  end: Finding,
) {
  require every finding in found { rulings.is_followed(finding, found) }
  require found.has(end) and rulings.has_chain(chain, from, end.record)
  require differences(chain) + weight(end.verdict) <= 1
  claim found.has(Finding {
    record: from,
    verdict: if differences(chain) + weight(end.verdict) == 0 { :same } else { :different },
  })

  if chain.last() is some(last) and combined(end.verdict, last.verdict) is some(verdict) {
    chains_are_found(rulings, found, chain[..chain.size - 1], from, Finding {
      record: last.first,
      verdict,
    })
  }
}
