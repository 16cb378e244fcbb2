// Keeps the librarians' rulings, and refuses any that contradicts the others.

part proofs/rulings, proofs/consistency, proofs/chains, proofs/parting

import ./ordering { lower_first }

pub type Verdict = same | different

pub spec fn Verdict.opposite(self) -> Verdict {
  if self is :same { :different } else { :same }
}

// A librarian's decision about two records, which are named by their ids in either order.
pub data Ruling { first: Text, second: Text, verdict: Verdict }

// Why a ruling was refused.
pub data Conflict {
  refused: Ruling,
  // A shortest chain of rulings that says the opposite. It leads from the refused ruling's first
  // record to its second, and each ruling starts where the one before it ends.
  earlier: List<Ruling>,
}

Ruling is Shown {
  fn text(self) -> Text {
    match @verdict {
      :same => "{@first} is the same as {@second}"
      :different => "{@first} is different from {@second}"
    }
  }
}

pub Conflict is Shown {
  fn text(self) -> Text {
    earlier = @earlier.map(ruling => "{ruling}").join(", and ")
    "can't rule that {@refused}: it was ruled that {earlier}"
  }
}

// Each ruling is stored under both of its records.
pub type Rulings { by_record: Map<Text, Map<Text, Verdict>> }
  claim every a: Text {
    every b: Text { @verdict_on(a, b) == @verdict_on(b, a) }
  }
  claim every pub method {
    if (old self).are_consistent() { @are_consistent() }
  }

pub fn Rulings.new() -> Rulings {
  claim every a: Text {
    every b: Text { result.verdict_on(a, b) is none }
  }

  claim result.are_consistent()

  Rulings { by_record: Map() }
}

pub fn Rulings.verdict_on(self, a: Str, b: Str) -> Verdict? { try (try @by_record.get(a)).get(b) }

const no_rulings = Map<Text, Verdict>()

// Returns the verdicts on a record, by the id of the other record in each ruling.
pub fn Rulings.about(self, record: Str) -> read Map<Text, Verdict> {
  @by_record.get(record) else no_rulings
}

// Each of `chain` is a ruling that was made, and together they lead from one record to the other.
pub spec fn Rulings.has_chain(self, chain: [Ruling], from: Str, to: Str) -> Bool {
  last = chain.last() else return from == to
  last.second == to
    and @verdict_on(last.first, last.second) == last.verdict
    and @has_chain(chain[..chain.size - 1], from, last.first)
}

pub spec fn differences(chain: [Ruling]) -> Int { chain.count(each => each.verdict is :different) }

// A List in an `every` or an `any` has a greatest size, and this doesn't.
pub spec data Chain { rulings: List<Ruling> }

// Whether the verdict on two records follows from a chain of rulings.
pub spec fn Rulings.imply(self, a: Str, b: Str, verdict: Verdict) -> Bool {
  opaque
  any chain: Chain {
    @has_chain(chain.rulings, a, b)
      and differences(chain.rulings) == if verdict is :different { 1 } else { 0 }
  }
}

// No two records are both the same and different, by any chains of rulings.
pub spec fn Rulings.are_consistent(self) -> Bool {
  every a: Text {
    every b: Text { not (@imply(a, b, :same) and @imply(a, b, :different)) }
  }
}

// The two agree on every pair of records but this one.
pub spec fn Rulings.agree_except_on(self, other: Rulings, first: Str, second: Str) -> Bool {
  every a: Text {
    every b: Text {
      (a == first and b == second)
        or (a == second and b == first)
        or @verdict_on(a, b) == other.verdict_on(a, b)
    }
  }
}

// The chain and the ruling make a circle, in which all the records are the same and yet two differ.
pub spec fn Rulings.contradict(self, ruling: Ruling, chain: [Ruling]) -> Bool {
  @has_chain(chain, ruling.first, ruling.second)
    and differences(chain) == if ruling.verdict is :different { 0 } else { 1 }
}

pub fn Rulings.add(edit self, ruling: Ruling) fails Conflict {
  claim if fails Conflict { refused, earlier } {
    refused == ruling and @contradict(ruling, earlier) and identical(self, old self)
  }

  claim if succeeds {
    every chain: List<Ruling> { not (old self).contradict(ruling, chain) }
  }

  claim fails == (old self).imply(ruling.first, ruling.second, ruling.verdict.opposite())
  claim if succeeds { @verdict_on(ruling.first, ruling.second) == ruling.verdict }
  claim @agree_except_on(old self, ruling.first, ruling.second)

  if @contradiction(ruling) is some(earlier) { fail Conflict { refused: ruling, earlier } }
  @by_record.get_or_insert(ruling.first, Map())[ruling.second] = ruling.verdict
  @by_record.get_or_insert(ruling.second, Map())[ruling.first] = ruling.verdict
  prove if (old self).are_consistent() { @are_consistent() } by {
    addition_is_consistent(old self, self, ruling)
  }
}

// Returns false if there was no ruling on the two records.
pub fn Rulings.withdraw(edit self, a: Str, b: Str) -> Bool {
  claim result == ((old self).verdict_on(a, b) is not none)
  claim @verdict_on(a, b) is none and @agree_except_on(old self, a, b)
  claim result or identical(self, old self)

  if @verdict_on(a, b) is none { return false }
  @by_record[a].swap_remove(b)
  @by_record[b].swap_remove(a)
  proof fewer_imply_less(old self, self)
  true
}

// A chain of rulings gives the record this verdict against one of the members.
pub spec fn Rulings.reach(self, members: [Text], record: Str, verdict: Verdict) -> Bool {
  any member in members { @imply(member, record, verdict) }
}

// The ruling stands, has its lower id first, and parts two groups with these members.
pub spec fn Rulings.is_parting(self, ruling: Ruling, ours: [Text], theirs: [Text]) -> Bool {
  ruling.first <= ruling.second
    and ruling.verdict is :different
    and @verdict_on(ruling.first, ruling.second) == :different
    and ((@reach(ours, ruling.first, :same) and @reach(theirs, ruling.second, :same))
      or (@reach(theirs, ruling.first, :same) and @reach(ours, ruling.second, :same)))
}

pub spec fn Rulings.is_first_parting(self, found: Ruling?, ours: [Text], theirs: [Text]) -> Bool {
  (if found is some(first) { @is_parting(first, ours, theirs) }) and every ruling: Ruling {
    if @is_parting(ruling, ours, theirs) {
      found is some(first) and (first.first, first.second) <= (ruling.first, ruling.second)
    }
  }
}

// Returns the first ruling, by its two ids, that parts two groups with these members. It has its
// lower id first, and may name absent records.
pub fn Rulings.first_parting(self, ours: [Text], theirs: [Text]) -> Ruling? {
  claim @is_first_parting(result, ours, theirs)

  (tied, others) = (@tied_to(ours).into_list(), @tied_to(theirs))
  var parting = List<Ruling>()
  for at, record in tied {
    invariant every ruling: Ruling {
      parting.has(ruling) == any done in tied[..at] { @is_against(ruling, done, others) }
    }

    parting.append(@against(record, others))
  }

  prove every id: Text { tied.has(id) == @reach(ours, id, :same) }
  prove every ruling: Ruling { @is_parting(ruling, ours, theirs) == parting.has(ruling) }
  parting.min_by(ruling => (ruling.first[..], ruling.second[..]))
}

// Returns the rulings that the record is different from one of the others.
fn Rulings.against(self, record: Str, others: Set<Text>) -> List<Ruling> {
  claim every ruling: Ruling { result.has(ruling) == @is_against(ruling, record, others) }

  @ruled(:different, record).filter(other => others.has(other)).map(other => {
    (first, second) = lower_first(record, other[..])
    Ruling { first, second, verdict: :different }
  })
}

// Returns all that a chain of rulings makes different from one of the records.
pub fn Rulings.opposed_to(self, records: [Text]) -> Set<Text> {
  claim every id: Text { result.has(id) == @reach(records, id, :different) }

  tied = @tied_to(records).into_list()
  var opponents = List<Text>()
  for at, record in tied {
    invariant every other: Text {
      opponents.has(other) == any done in tied[..at] { @verdict_on(done, other) == :different }
    }

    opponents.append(@ruled(:different, record))
  }

  prove every id: Text { tied.has(id) == @reach(records, id, :same) }
  prove every id: Text {
    @reach(opponents, id, :same) == @reach(records, id, :different)
  } by {
    difference_has_one_step(self, records, opponents, id)
  }

  @tied_to(opponents)
}

// Returns the records, and all that a chain of rulings makes the same as one of them.
fn Rulings.tied_to(self, records: [Text]) -> Set<Text> {
  claim every id: Text { result.has(id) == @reach(records, id, :same) }

  var found = Set.of(records), at: Size = 0
  prove every id in records { @imply(id, id, :same) } by { imply_itself(self, id) }
  while at < found.size {
    invariant at <= found.size and every id in records { found.has(id) }
    invariant every id: Text {
      if found.has(id) { @reach(records, id, :same) }
    }

    invariant every done in 0..at {
      every id: Text {
        if @verdict_on(found.key_at(done), id) == :same { found.has(id) }
      }
    }

    proof reach_goes_on(self, records, found.key_at(at))
    found.extend(@ruled(:same, found.key_at(at)))
    at += 1
  }

  proof sameness_stays_inside(self, id => found.has(id))
  found
}

// Returns the records that have this verdict against the given one.
fn Rulings.ruled(self, wanted: Verdict, record: Str) -> List<Text> {
  claim every other: Text { result.has(other) == (@verdict_on(record, other) == wanted) }

  @about(record).filter_map((other, verdict) => if verdict == wanted { copy other } else { none })
}

// What a chain of rulings says about a record, against the record where the search began.
data Finding { record: Text, verdict: Verdict }

// Two things that each differ from a third may or may not be the same.
table combined(a: Verdict, b: Verdict) -> Verdict? {
  :same      | :same      => :same
  :different | :different => none
  _          | _          => :different
}

// Searches breadth first from the ruling's second record, for a chain that says the opposite of its
// first.
fn Rulings.contradiction(self, ruling: Ruling) -> List<Ruling>? {
  claim if result is some(chain) { @contradict(ruling, chain) }
  claim if result is none {
    every chain: List<Ruling> { not @contradict(ruling, chain) }
  }

  claim (result is not none) == @imply(ruling.first, ruling.second, ruling.verdict.opposite())

  opposite: Verdict = if ruling.verdict is :same { :different } else { :same }
  start = Finding { record: ruling.second, verdict: :same }
  goal = Finding { record: ruling.first, verdict: opposite }

  // Each finding follows from the one whose position is in `sources`.
  var found = Set<Finding>(), sources: List<Size> = [0], at: Size = 0
  found.add(start)
  while at < found.size {
    invariant @explain(found, sources, ruling.second)
    invariant at <= found.size
    invariant every done in 0..at {
      found.key_at(done) != goal and @is_followed(found.key_at(done), found)
    }

    finding = copy found.key_at(at)
    if finding == goal {
      chain = @chain_from(at, found, sources)
      proof chain_implies(self, chain, ruling.first, ruling.second, opposite)
      return chain
    }

    steps = @about(finding.record)
    for record, step in steps {
      invariant @explain(found, sources, ruling.second)
      invariant at < found.size and found.key_at(at) == finding
      invariant every done in 0..at {
        found.key_at(done) != goal and @is_followed(found.key_at(done), found)
      }

      invariant every other: Text { _rest.has(other) or @is_followed_to(finding, other, found) }

      verdict = combined(finding.verdict, step) else continue
      if found.add(Finding { record, verdict }) { sources.push(at) }
    }

    at += 1
  }

  prove every chain: Chain { not @contradict(ruling, chain.rulings) } by {
    if @contradict(ruling, chain.rulings) {
      chains_are_found(self, found, chain.rulings, ruling.first, start)
    }
  }

  prove every chain: List<Ruling> { not @contradict(ruling, chain) } by {
    if @contradict(ruling, chain) { chains_are_found(self, found, chain, ruling.first, start) }
  }

  none
}

// Returns the rulings that lead from a finding back to where the search began.
fn Rulings.chain_from(self, start: Size, found: Set<Finding>, sources: [Size]) -> List<Ruling> {
  proved require start < found.size and @explain(found, sources, found.key_at(0).record)
  claim @has_chain(result, found.key_at(start).record, found.key_at(0).record)
  claim differences(result) == weight(found.key_at(start).verdict)

  var chain = List<Ruling>(), at = start
  while at > 0 {
    invariant at < found.size
      and @has_chain(chain, found.key_at(start).record, found.key_at(at).record)
    invariant differences(chain) + weight(found.key_at(at).verdict)
      == weight(found.key_at(start).verdict)

    (finding, source) = (found.key_at(at), found.key_at(sources[at]))
    verdict: Verdict = if finding.verdict == source.verdict { :same } else { :different }
    chain.push(Ruling { first: finding.record, second: source.record, verdict })
    at = sources[at]
  }

  chain
}
