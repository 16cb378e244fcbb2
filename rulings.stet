// Keeps the librarians' rulings, and refuses any that contradicts the others.

pub type Verdict = same | different

// A librarian's decision about two records, which are named by their ids in either order.
pub data Ruling { first: Text, second: Text, verdict: Verdict }

// Why a ruling was refused.
pub data Conflict {
  refused: Ruling,
  // A shortest chain of rulings that says the opposite. It leads from the refused ruling's first
  // record to its second, and each ruling starts where the one before it ends.
  earlier: List<Ruling>,
}

// Each ruling is stored under both of its records.
pub type Rulings { by_record: Map<Text, Map<Text, Verdict>> }
  claim every a: Text {
    every b: Text { @verdict_on(a, b) == @verdict_on(b, a) }
  }

pub fn Rulings.new() -> Rulings { Rulings { by_record: Map() } }

pub fn Rulings.verdict_on(self, a: Str, b: Str) -> Verdict? { try (try @by_record.get(a)).get(b) }

const no_rulings = Map<Text, Verdict>()

// Returns the verdicts on a record, by the id of the other record in each ruling.
pub fn Rulings.about(self, record: Str) -> read Map<Text, Verdict> {
  @by_record.get(record) else no_rulings
}

pub fn Rulings.add(edit self, ruling: Ruling) fails Conflict {
  if @contradiction(ruling) is some(earlier) { fail Conflict { refused: ruling, earlier } }
  @by_record.get_or_insert(ruling.first, Map())[ruling.second] = ruling.verdict
  @by_record.get_or_insert(ruling.second, Map())[ruling.first] = ruling.verdict
}

// Returns false if there was no ruling on the two records.
pub fn Rulings.withdraw(edit self, a: Str, b: Str) -> Bool {
  if @verdict_on(a, b) is none { return false }
  @by_record[a].swap_remove(b)
  @by_record[b].swap_remove(a)
  true
}

// What a chain of rulings says about a record, against the record where the search began.
data Finding { record: Text, verdict: Verdict }

// Two things that each differ from a third may or may not be the same.
table combined(a: Verdict, b: Verdict) -> Verdict? {
  :same      | :same      => :same
  :different | :different => none
  _          | _          => :different
}

// Searches breadth first from the ruling's second record, for a chain that says the opposite of its
// first.
fn Rulings.contradiction(self, ruling: Ruling) -> List<Ruling>? {
  opposite: Verdict = if ruling.verdict is :same { :different } else { :same }
  goal = Finding { record: ruling.first, verdict: opposite }

  // Each finding follows from the one whose position is in `sources`.
  var found = Set<Finding>(), sources: List<Size> = [0], at: Size = 0
  found.add(Finding { record: ruling.second, verdict: :same })
  while at < found.size {
    finding = copy found.key_at(at)
    if finding == goal { return chain_from(at, found, sources) }

    for record, step in @about(finding.record) {
      verdict = combined(finding.verdict, step) else continue
      if found.add(Finding { record, verdict }) { sources.push(at) }
    }

    at += 1
  }

  none
}

// Returns the rulings that lead from a finding back to where the search began.
fn chain_from(start: Size, found: Set<Finding>, sources: [Size]) -> List<Ruling> {
  var chain = List<Ruling>(), at = start
  while at > 0 {
    (finding, source) = (found.key_at(at), found.key_at(sources[at]))
    verdict: Verdict = if finding.verdict == source.verdict { :same } else { :different }
    chain.push(Ruling { first: finding.record, second: source.record, verdict })
    at = sources[at]
  }

  chain
}
