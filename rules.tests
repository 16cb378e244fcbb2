// Takes the catalog through generated corrections, and checks the rules of NOTES.md after each.

import random
import ./clusters { Catalog, Changes, Problem }
import ./groups { Group }
import ./model { Grouping, Model }
import ./rulings { Ruling, Verdict }
import ./samples { Id, Sample, SampleAuthor, SampleNumber, SampleTitle }

type Step = put(List<Sample>) | remove(Id) | rule(Id, Id, Verdict) | withdraw(Id, Id)

type World {
  catalog: Catalog = Catalog(),
  model: Model = Model {},
  // What a caller would have stored, from the changes alone.
  stored: Map<Text, Group> = Map(),
  ever_seen: Map<Text, List<Text>> = Map(),
}

fn run(steps: [Step], edit rng: random.Rng) {
  var world = World {}
  for step in steps {
    if world.take_step(step) is some(changes) { world.store(changes) }
    current = world.catalog.groups()
    expect current.map(group => Grouping { members: group.members, evidence: group.evidence })
      == world.model.groupings()
    expect world.stored == Map.of(current, group => (group.id, group))
    world.expect_rulings_honored()
    world.expect_volumes_unlinked()
    world.expect_ids_traceable()
  }

  expect reloaded(world.model, edit rng).groups() == world.catalog.groups()
}

// Returns none if the step was rightly refused.
fn World.take_step(edit self, step: Step) -> Changes? {
  match step {
    :put(batch) => {
      records = Map.of(batch, sample => (copy sample.id.name, sample))
      for id, record in records { @model.records[id] = record }
      @catalog.put(records.map((_, sample) => sample.record()))
    }
    :remove(id) => {
      if @model.records.swap_remove(id.name) is not none { return @catalog.remove([id.name]) }
      expect @catalog.remove([id.name]) fails :unknown_record(_)
      none
    }
    :rule(first, second, verdict) =>
      @rule(Ruling { first: first.name, second: second.name, verdict })
    :withdraw(first, second) => {
      count = @model.rulings.size
      @model.rulings.retain(ruling => not model.is_about(ruling, first.name, second.name))
      if @model.rulings.size < count { return @catalog.withdraw(first.name, second.name) }
      expect @catalog.withdraw(first.name, second.name) fails :unknown_ruling
      none
    }
  }
}

fn World.rule(edit self, ruling: Ruling) -> Changes? {
  if ruling.first == ruling.second {
    expect @catalog.rule(ruling) fails :self_ruling(_)
  } else if not @model.allows(ruling) {
    expect @catalog.rule(ruling) fails :conflict(_)
  } else {
    @model.rulings.push(ruling)
    return @catalog.rule(ruling)
  }

  none
}

fn World.store(edit self, changes: Changes) {
  for retired in changes.retired {
    expect @stored.swap_remove(retired.id) is not none and @catalog.trace(retired.id) == retired
  }

  for group in changes.groups {
    expect @stored.put(group.id, group) != group
    expect @ever_seen.get_or_insert(group.id, group.members) == group.members
  }
}

fn World.expect_rulings_honored(self) {
  for ruling in @model.rulings {
    first = @catalog.group_of(ruling.first) else continue
    if not @model.records.has(ruling.second) { continue }
    expect first.members.has(ruling.second) == (ruling.verdict is :same)
  }
}

fn World.expect_volumes_unlinked(self) {
  for link in @stored.values().flat_map(group => group.evidence) {
    if link.basis is :ruled_same { continue }
    expect not samples.are_two_books(@model.records[link.first], @model.records[link.second])
  }
}

fn World.expect_ids_traceable(self) {
  for id, members in @ever_seen {
    traced = @catalog.trace(id) else panic("an id that was given out is known")
    expect traced.is_current == @stored.has(id)
    expect traced.removed == members.filter(member => not @model.records.has(member))
    expect (traced.successors.flat_map(each => each.members) + traced.removed).sorted() == members
    for successor in traced.successors {
      expect successor.members == @stored[successor.group].members.filter(each => members.has(each))
    }
  }
}

// Loads the records and rulings one at a time, mixed together in a random order.
fn reloaded(known: Model, edit rng: random.Rng) -> Catalog {
  records = known.records.values()
  var catalog = Catalog(), order = List.filled_by(records.size + known.rulings.size, at => at)
  rng.shuffle(edit order)
  for at in order {
    if at < records.size {
      _ = catalog.put([records[at].record()])
    } else {
      _ = catalog.rule(known.rulings[at - records.size])
    }
  }

  catalog
}

test "the rules hold after any steps" (steps: List<Step>, seed: u32) {
  var rng = random.new(seed)
  run(steps, edit rng)
}

// Generated lists are mostly short, and their records seldom fill a group.
test "the rules hold in long runs where most records match" {
  set_time_limit(120s)
  var rng = random.new(each(0..100))
  steps = List.filled_by(50, _ => crowded_step(edit rng))
  run(steps, edit rng)
}

fn crowded_step(edit rng: random.Rng) -> Step {
  (a, b) = (pick(Id.all, edit rng), pick(Id.all, edit rng))
  match rng.below(12) {
    0 => :remove(a)
    1 | 2 => :rule(a, b, pick(Verdict.all, edit rng))
    3..=7 => :withdraw(a, b)
    else => :put([similar_sample(a, edit rng), similar_sample(b, edit rng)])
  }
}

const people: List<SampleAuthor> = [:inverted, :initials, :surname, :son]

fn similar_sample(id: Id, edit rng: random.Rng) -> Sample {
  Sample {
    id,
    title: if rng.chance(0.6) { :plain } else { pick(SampleTitle.all, edit rng) },
    authors: List.filled_by(if rng.chance(0.2) { 2 } else { 1 }, _ => {
      pick(if rng.chance(0.7) { people[..] } else { SampleAuthor.all[..] }, edit rng)
    }),
    year: if rng.chance(0.3) { none } else { i32(1995 + rng.below(4)) },
    numbers: if rng.chance(0.6) {
      []
    } else {
      List.filled_by(1 + rng.below(3), _ => pick(SampleNumber.all, edit rng))
    },
  }
}

fn pick<T: Copy>(items: [T], edit rng: random.Rng) -> T { items[rng.below(items.size)] }
