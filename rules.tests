// Takes the catalog through generated corrections, and checks the rules of NOTES.md after each.

import random
import ./advice { Advisor }
import ./clusters { Catalog, Changes, Problem, SavedGroup }
import ./groups { Group }
import ./matching { Record }
import ./model { Grouping, Model }
import ./questions { Question }
import ./rulings { Ruling, Verdict }
import ./samples { Id, Sample, SampleAuthor, SampleNumber, SampleTitle }

// A record's id is what its `Name` prints as.
type Step<Name> =
  | put(List<(Name, Sample)>)
  | remove(List<Name>)
  | rule(Name, Name, Verdict)
  | withdraw(Name, Name)
  // A group from some earlier run, whose members may never have been loaded in this one.
  | remember(List<Name>)
  | restart

type World {
  catalog: Catalog = Catalog(),
  model: Model = Model {},
  // What a caller would have stored, from the changes alone.
  stored: Map<Text, Group> = Map(),
  ever_seen: Map<Text, List<Text>> = Map(),
}

fn run<Name: Shown>(steps: [Step<Name>], edit rng: random.Rng) {
  var world = World {}
  for step in steps {
    if world.take_step(step, edit rng) is some(changes) { world.store(changes) }
    world.expect_rules()
  }

  world.restart(edit rng)
  world.expect_rules()
}

fn World.expect_rules(self) {
  current = @catalog.groups()
  expect current.map(group => Grouping { members: group.members, evidence: group.evidence })
    == @model.groupings()
  expect @stored == Map.of(current, group => (group.id, group))
  for group in current {
    expect group.members.all(member => @catalog.group_of(member) == group)
  }

  @expect_rulings_honored()
  @expect_evidence_connects()
  @expect_two_books_unlinked()
  @expect_two_books_unchained()
  @expect_years_unmixed()
  @expect_ids_traceable()

  advisor = Advisor(@model)
  @expect_explanations(advisor)
  @expect_questions(advisor)
}

// Returns none if the step was rightly refused, or changes no group.
fn World.take_step<Name: Shown>(edit self, step: Step<Name>, edit rng: random.Rng) -> Changes? {
  match step {
    :put(batch) => @put(Map.of(batch, ((name, sample)) => ("{name}", sample)))
    :remove(names) => @remove(names.map(name => "{name}"))
    :rule(first, second, verdict) => @rule(Ruling { first: "{first}", second: "{second}", verdict })
    :withdraw(first, second) => @withdraw("{first}", "{second}")
    :remember(names) => {
      @remember(names.map(name => "{name}"))
      none
    }
    :restart => {
      @restart(edit rng)
      none
    }
  }
}

fn World.put(edit self, batch: Map<Text, Sample>) -> Changes {
  for id, sample in batch { @model.records[id] = sample }
  @catalog.put(batch.map((id, sample) => sample.record(id)))
}

fn World.remove(edit self, ids: [Text]) -> Changes? {
  if not ids.all(id => @model.records.has(id)) {
    expect @catalog.remove(ids) fails :unknown_record(_)
    return none
  }

  @model.records.retain((id, _) => not ids.has(id))
  @catalog.remove(ids)
}

fn World.rule(edit self, ruling: Ruling) -> Changes? {
  if ruling.first == ruling.second {
    expect @catalog.rule(ruling) fails :self_ruling(_)
  } else if not @model.allows(ruling) {
    length = @model.shortest_conflict(ruling)
    expect conflict_size(@catalog, ruling) == length
    expect @catalog.rule(ruling) fails :conflict(_)
  } else {
    @model.rulings.push(ruling)
    return @catalog.rule(ruling)
  }

  none
}

fn conflict_size(take catalog: Catalog, ruling: Ruling) -> Int? {
  _ = catalog.rule(ruling) catch Problem.conflict(conflict) { return conflict.earlier.size }
  none
}

fn World.withdraw(edit self, first: Str, second: Str) -> Changes? {
  count = @model.rulings.size
  @model.rulings.retain(ruling => not model.is_about(ruling, first, second))
  if @model.rulings.size < count { return @catalog.withdraw(first, second) }
  expect @catalog.withdraw(first, second) fails :unknown_ruling
  none
}

fn World.remember(edit self, members: [Text]) {
  saved = SavedGroup { id: model.id_of(members), members }
  if members.is_empty() or Set.of(members).size < members.size {
    expect @catalog.remember([saved]) fails :wrong_members(_)
    expect @catalog.trace(saved.id) is none
  } else {
    @catalog.remember([saved])
    @ever_seen[saved.id] = members.sorted()
  }
}

// Passes all that's stored to a new catalog, one thing at a time, mixed together in a random order.
fn World.restart(edit self, edit rng: random.Rng) {
  var calls = @model.records.map((id, sample) => Stored.record(sample.record(id)))
    + @model.rulings.map(ruling => Stored.ruling(ruling))
  for id, members in @ever_seen {
    var shuffled = copy members
    rng.shuffle(edit shuffled)
    calls.push(:group(SavedGroup { id, members: shuffled }))
  }

  rng.shuffle(edit calls)
  @catalog = loaded(calls)
}

type Stored = record(Record) | ruling(Ruling) | group(SavedGroup)

fn loaded(calls: [Stored]) -> Catalog {
  var catalog = Catalog()
  for call in calls {
    match call {
      :record(record) => _ = catalog.put([record])
      :ruling(ruling) => _ = catalog.rule(ruling)
      :group(group) => catalog.remember([group])
    }
  }

  catalog
}

fn World.store(edit self, changes: Changes) {
  for retired in changes.retired {
    expect @stored.swap_remove(retired.id) is not none and @catalog.trace(retired.id) == retired
  }

  for group in changes.groups {
    expect @stored.put(group.id, group) != group
    expect @ever_seen.get_or_insert(group.id, group.members) == group.members
    expect group.id == model.id_of(group.members)
  }

  expect changes.groups.map(group => group.members[0]).is_sorted()
  expect changes.retired.map(each => each.id).is_sorted()
}

fn World.expect_rulings_honored(self) {
  for ruling in @model.rulings {
    first = @catalog.group_of(ruling.first) else continue
    if not @model.records.has(ruling.second) { continue }
    expect first.members.has(ruling.second) == (ruling.verdict is :same)
  }
}

fn World.expect_evidence_connects(self) {
  for _, group in @stored {
    var reached = Set.of(group.members[..1])
    for _ in group.evidence {
      for link in group.evidence {
        if reached.has(link.first) or reached.has(link.second) {
          reached.extend([link.first, link.second])
        }
      }
    }

    expect reached.keys().filter(id => @model.records.has(id)).sorted() == group.members
    expect reached.size == group.evidence.size + 1
    expect group.evidence.map(link => -link.strength).is_sorted()
  }
}

fn World.expect_two_books_unlinked(self) {
  for link in @stored.values().flat_map(group => group.evidence) {
    if link.basis is :ruled_same { continue }
    expect not samples.are_two_books(@model.records[link.first], @model.records[link.second])
  }
}

// Goes through the evidence in order, and returns the two groups that each match with no shared
// number joined.
fn World.joined_without_a_number(self) -> List<(List<Text>, List<Text>)> {
  var together = Map<Text, List<Text>>(), joined = List<(List<Text>, List<Text>)>()
  for link in @stored.values().flat_map(group => group.evidence) {
    ours: List<Text> = together.get(link.first) else [link.first]
    theirs: List<Text> = together.get(link.second) else [link.second]
    if link.basis is :matched(comparison) and comparison.numbers is not :shared {
      joined.push((ours, theirs))
    }

    for id in ours + theirs { together[id] = ours + theirs }
  }

  joined
}

fn World.expect_two_books_unchained(self) {
  for (ours, theirs) in @joined_without_a_number() { expect not @model.has_two_books(ours, theirs) }
}

fn World.expect_years_unmixed(self) {
  for (ours, theirs) in @joined_without_a_number() {
    (our_years, their_years) = (@model.years(ours), @model.years(theirs))
    for x in our_years {
      for y in their_years {
        expect (x - y).abs() < 2 or our_years.has(y) or their_years.has(x)
      }
    }
  }
}

fn World.expect_ids_traceable(self) {
  for id, members in @ever_seen {
    traced = @catalog.trace(id) else panic("an id that was given out is known")
    expect traced.is_current == @stored.has(id)
    expect traced.removed == members.filter(member => not @model.records.has(member))
    expect (traced.successors.flat_map(each => each.members) + traced.removed).sorted() == members
    expect traced.id == id and traced.successors.map(each => each.members[0]).is_sorted()
    for successor in traced.successors {
      expect successor.members == @stored[successor.group].members.filter(each => members.has(each))
    }
  }
}

// Explains each record against the next few, in the order in which they were loaded.
fn World.expect_explanations(self, advisor: Advisor) {
  ids = @model.records.keys()
  for at, first in ids {
    for second in ids[at + 1..].first_items(5) {
      expect @catalog.explain(first, second) == advisor.explain(first, second)
    }
  }
}

fn World.expect_questions(self, advisor: Advisor) {
  expected = advisor.questions()
  expect @catalog.questions() == expected
  for _, group in @stored {
    expect @catalog.questions_for(group.members[group.members.size / 2])
      == expected.filter(each => group.members.has(each.first) or group.members.has(each.second))
  }

  for question in expected {
    for verdict in Verdict.all {
      expect @model.allows(Ruling { first: question.first, second: question.second, verdict })
    }
  }
}

test "the rules hold after any steps" (steps: List<Step<Id>>, seed: u32) {
  var rng = random.new(seed)
  run(steps, edit rng)
}

// Generated lists are mostly short, and their records seldom fill a group.
test "the rules hold in long runs where most records match" {
  set_time_limit(120s)
  var rng = random.new(each(0..100))
  steps = List.filled_by(60, _ => crowded_step(Id.all, edit rng))
  run(steps, edit rng)
}

// Some of these ids start with others, and their order by bytes isn't the one that people would
// use.
test "the rules hold among forty records, in several neighborhoods" {
  set_time_limit(120s)
  var rng = random.new(each(0..20))
  ids = ["", "1", "10", "2", "a", "A", "ab", "é", "z", " "].flat_map(number => {
    ["avon:{number}", "Avon:{number}", "avon{number}", "{number}ødense"]
  })

  var steps: List<Step<Text>> = [:put(ids.map(id => (id, varied_sample(edit rng))))]
  for _ in 0..80 {
    // A step keeps to a few ids, so that its rulings meet earlier ones.
    start = rng.below(ids.size - 5)
    steps.push(crowded_step(ids[start..start + 6], edit rng))
  }

  run(steps, edit rng)
}

// Few of these records share a number, so it's mostly titles that would chain them.
test "the rules hold among a set's books and their bare titles" {
  set_time_limit(120s)
  var rng = random.new(each(0..100))
  ids = List.filled_by(10, at => "{at}")
  var steps: List<Step<Text>> = [:put(ids.map(id => (id, set_sample(edit rng))))]
  for _ in 0..20 {
    steps.push(match crowded_step(ids, edit rng) {
      :put(batch) => :put(batch.map(((id, _)) => (id, set_sample(edit rng))))
      other => other
    })
  }

  run(steps, edit rng)
}

// Numbers join printings that are years apart, and the undated records match them all.
test "the rules hold among a book's editions" {
  set_time_limit(120s)
  var rng = random.new(each(0..100)), world = World {}
  for _ in 0..20 {
    world.store(world.put(Map.of_pairs([("{rng.below(10)}", edition_sample(edit rng))])))
    world.expect_rules()
  }
}

// These records are mostly joined by their numbers, so there are many clashes and splits.
test "a librarian who answers at random is never refused or asked twice, and gets to the end" {
  set_time_limit(120s)
  var rng = random.new(each(0..100)), world = World {}
  ids = List.filled_by(12, at => "{at}")

  // The last two ids are absent, and rulings may tie them to a group.
  world.store(world.put(Map.of(ids[..10], id => (id, numbered_sample(edit rng)))))
  for _ in 0..rng.below(6) {
    ruling = Ruling {
      first: pick(ids, edit rng),
      second: pick(ids[8..], edit rng),
      verdict: pick(Verdict.all, edit rng),
    }

    if world.rule(ruling) is some(changes) { world.store(changes) }
  }

  loop {
    world.expect_rules()
    open = world.catalog.questions()
    if open.is_empty() { break }

    Question { first, second, .. } = pick(open, edit rng)
    expect not world.model.rulings.any(ruling => model.is_about(ruling, first, second))
    answer = Ruling { first, second, verdict: pick(Verdict.all, edit rng) }
    world.store(world.rule(answer) else panic("either answer is accepted"))
  }
}

// One number joins these records, and which of them clash depends on both readings of their titles.
test "the rules hold among any four volumes of a set, with or without statements" {
  titles: List<SampleTitle> = [
    :volume_one,
    :volume_two,
    :credited_part,
    :run_on_part,
    :credited_other_part,
    :late_volume_one,
  ]
  var world = World {}, batch = Map<Text, Sample>()
  batch["set"] = Sample { title: :plain, authors: [:surname], year: 1995, numbers: [:oclc] }
  for id in ["a", "b", "c", "d"] {
    batch[id] = Sample { ..batch["set"], title: titles[each(0..titles.size)] }
  }

  world.store(world.put(batch))
  world.expect_rules()
}

fn numbered_sample(edit rng: random.Rng) -> Sample {
  Sample {
    ..varied_sample(edit rng),
    authors: [pick(people, edit rng)],
    numbers: List.filled_by(rng.below(3), _ => pick(SampleNumber.all, edit rng)),
  }
}

fn set_sample(edit rng: random.Rng) -> Sample {
  titles: List<SampleTitle> = [
    :plain,
    :subtitled,
    :other_subtitle,
    :swapped,
    :shortened,
    :credited,
    :credited_maps,
  ]
  Sample {
    title: pick(if rng.chance(0.8) { titles[..] } else { SampleTitle.all[..] }, edit rng),
    authors: [pick(people, edit rng)],
    year: if rng.chance(0.8) { 1995 } else { none },
    numbers: List.filled_by(
      pick([0, 0, 1, 1, 1, 2], edit rng),
      _ => pick(SampleNumber.all, edit rng),
    ),
  }
}

fn edition_sample(edit rng: random.Rng) -> Sample {
  Sample {
    title: :plain,
    authors: [:surname],
    year: if rng.chance(0.2) { none } else { i32(1995 + rng.below(4)) },
    numbers: List.filled_by(rng.below(2), _ => pick(SampleNumber.all, edit rng)),
  }
}

fn crowded_step<Name: Copy + Owned>(names: [Name], edit rng: random.Rng) -> Step<Name> {
  (a, b) = (pick(names, edit rng), pick(names, edit rng))
  match rng.below(28) {
    0 => :remove([a, b])
    1 | 2 => :remove([a])
    3..=7 => :rule(a, b, pick(Verdict.all, edit rng))
    8..=17 => :withdraw(a, b)
    18 => :remember([a, b, pick(names, edit rng)])
    19 => :restart
    else => :put([(a, similar_sample(edit rng)), (b, similar_sample(edit rng))])
  }
}

fn varied_sample(edit rng: random.Rng) -> Sample {
  Sample {
    ..similar_sample(edit rng),
    title: pick(SampleTitle.all, edit rng),
    authors: [pick(SampleAuthor.all, edit rng)],
  }
}

const people: List<SampleAuthor> = [:inverted, :initials, :surname, :son]

fn similar_sample(edit rng: random.Rng) -> Sample {
  Sample {
    title: if rng.chance(0.6) { :plain } else { pick(SampleTitle.all, edit rng) },
    authors: List.filled_by(if rng.chance(0.2) { 2 } else { 1 }, _ => {
      pick(if rng.chance(0.7) { people[..] } else { SampleAuthor.all[..] }, edit rng)
    }),
    year: if rng.chance(0.3) { none } else { i32(1995 + rng.below(4)) },
    numbers: if rng.chance(0.6) {
      []
    } else {
      List.filled_by(1 + rng.below(3), _ => pick(SampleNumber.all, edit rng))
    },
  }
}

fn pick<T: Copy>(items: [T], edit rng: random.Rng) -> T { items[rng.below(items.size)] }

fn orders<T: Copy + Owned>(items: [T]) -> List<List<T>> {
  if items.is_empty() { return [[]] }
  var all = List<List<T>>()
  for at, item in items {
    all.append(orders(items[..at] + items[at + 1..]).map(rest => [item] + rest))
  }

  all
}

// The matches tie, and one of them has to give way to the ruling that two differ.
test "four records and two rulings give the same groups in each of their 720 orders" {
  years: [i32?; 4] = each([none, none, none, none], [1995, none, 1997, 1996])
  (first, second) = each(("c", "d"), ("a", "absent"), ("a", "b"))
  var calls = List.filled_by(4, at => {
    Stored.record(Record {
      id: Id.all[at].name,
      title: "Emma",
      authors: ["Austen"],
      year: years[at],
    })
  })

  calls.push(:ruling(Ruling { first, second, verdict: :same }))
  calls.push(:ruling(Ruling { first: "d", second: "b", verdict: :different }))
  expected = loaded(calls).groups()
  expect expected.size > 1
  for order in orders(calls) { expect loaded(order).groups() == expected }
}
