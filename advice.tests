// A slow, plain version of the explanations and questions, which looks at every pair of records.
// Like the model that it builds on, it calls none of the library's code.

import ./explanations { Explanation, Reason, TwoBooks }
import ./groups { Link }
import ./matching { Comparison }
import ./model { Grouping, Model }
import ./pairs { RecordPair }
import ./questions { Question, QuestionKind }
import ./rulings { Ruling }
import ./samples

pub type Advisor { model: Model, groups: List<Grouping> }

pub fn Advisor.new(model: Model) -> Advisor { Advisor { model, groups: model.groupings() } }

pub fn Advisor.explain(self, first: Str, second: Str) -> Explanation {
  pair = pair_of(first, second)
  Explanation { points: @points(pair), comparison: @compare(pair), reason: @reason(first, second) }
}

fn Advisor.reason(self, first: Str, second: Str) -> Reason {
  (ours, theirs) = (@group_of(first), @group_of(second))
  if ours == theirs {
    return :together(route(ours.evidence, first, second) else panic("linked"))
  }

  if @partings(ours, theirs).first() is some(ruling) { return :ruled_apart(ruling) }

  between = pairs_of(ours.members, theirs.members)
  matches = between.filter(pair => @points(pair) >= samples.likely_points)
  best = @best_of(matches) else return :no_match
  strongest = Link {
    first: best.first,
    second: best.second,
    basis: :matched(@compare(best)),
    strength: @points(best),
  }

  match between.first_where(pair => @are_two_books(pair)) {
    some(books) => :two_books(TwoBooks { books, strongest })
    none => :years(strongest)
  }
}

pub fn Advisor.questions(self) -> List<Question> {
  var clashes = List<RecordPair>(), splits = List<RecordPair>(), weak = List<RecordPair>()
  for at, ours in @groups {
    if @first_clash(ours) is some(pair) { clashes.push(pair) }
    splits.append(@groups[at + 1..].filter_map(theirs => @split(ours, theirs)))
    weak.append(ours.evidence.filter(is_weak).map(link => pair_of(link.first, link.second)))
  }

  @ask(:clash, clashes) + @ask(:split, splits) + @ask(:weak_link, weak)
}

fn Advisor.ask(self, kind: QuestionKind, list: [RecordPair]) -> List<Question> {
  in_order(list).map(pair => Question {
    kind,
    first: pair.first,
    second: pair.second,
    first_group: model.id_of(@group_of(pair.first).members),
    second_group: model.id_of(@group_of(pair.second).members),
    points: @points(pair),
    comparison: @compare(pair),
  })
}

fn Advisor.first_clash(self, group: Grouping) -> RecordPair? {
  pairs_of(group.members, group.members).first_where(pair => {
    @clash(pair)
      and route(group.evidence, pair.first, pair.second) is some(links)
      and links.all(link => link.basis is not :ruled_same)
  })
}

fn Advisor.split(self, ours: Grouping, theirs: Grouping) -> RecordPair? {
  best = try @best_of(pairs_of(ours.members, theirs.members).filter(pair => {
    found = @compare(pair)
    agree = found.title is :same and found.authors is :shared and found.year is :same
    share = samples.share_a_number(@model.records[pair.first], @model.records[pair.second])
    not @clash(pair) and (share or agree)
  }))

  if @partings(ours, theirs).is_empty() { best } else { none }
}

fn Advisor.clash(self, pair: RecordPair) -> Bool {
  @are_two_books(pair) or @compare(pair).title is :other_volume
}

fn is_weak(link: Link) -> Bool {
  :matched(found) = link.basis else return false
  if found.title is :different | :other_volume { return true }
  if found.numbers is :shared { return false }
  found.title is :subtitle_omitted or found.title is :typo or found.year is :adjacent
}

fn Advisor.group_of(self, id: Str) -> read Grouping {
  @groups.first_where(group => group.members.has(id)) else panic("every record is in a group")
}

fn Advisor.compare(self, pair: RecordPair) -> Comparison {
  samples.agreement(@model.records[pair.first], @model.records[pair.second])
}

fn Advisor.points(self, pair: RecordPair) -> Int { samples.points(@compare(pair)) }

fn Advisor.are_two_books(self, pair: RecordPair) -> Bool {
  samples.are_two_books(@model.records[pair.first], @model.records[pair.second])
}

// The first of those with the most points.
fn Advisor.best_of(self, list: [RecordPair]) -> RecordPair? {
  list.sorted_by(pair => -@points(pair)).first()
}

// The rulings that part two groups, in order. A group's evidence names its absent records.
fn Advisor.partings(self, ours: Grouping, theirs: Grouping) -> List<Ruling> {
  pairs_of(named_in(ours), named_in(theirs))
    .filter(pair => @model.rulings.any(ruling => {
      ruling.verdict is :different and model.is_about(ruling, pair.first, pair.second)
    }))
    .map(pair => Ruling { first: pair.first, second: pair.second, verdict: :different })
}

fn named_in(group: Grouping) -> List<Text> {
  Set.of(group.members + group.evidence.flat_map(link => [link.first, link.second])).keys()
}

fn pair_of(a: Str, b: Str) -> RecordPair {
  if a < b { RecordPair { first: a, second: b } } else { RecordPair { first: b, second: a } }
}

// Each pair of one of ours and one of theirs, in order.
fn pairs_of(ours: [Text], theirs: [Text]) -> List<RecordPair> {
  in_order(ours.flat_map(a => theirs.map(b => pair_of(a, b))))
}

fn in_order(list: [RecordPair]) -> List<RecordPair> {
  list.sorted_by(pair => (pair.first[..], pair.second[..]))
}

// Tries each link that leaves `from`.
fn route(links: [Link], from: Str, to: Str) -> List<Link>? {
  if from == to { return [] }
  for at, link in links {
    if link.first != from and link.second != from { continue }
    next = if link.first == from { link.second } else { link.first }
    if route(links[..at] + links[at + 1..], next, to) is some(rest) { return [link] + rest }
  }

  none
}
