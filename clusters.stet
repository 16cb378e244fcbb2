// Groups the catalog records that describe the same book.

part laws, proofs/clusters, proofs/evidence

import ./evidence { are_linked, are_linked_by_matches, linked_by_position, names_links }
import ./explanations { Explanation }
import ./groups { Directory, Group, Link, Trace }
import ./linking { Edge }
import ./matches { MatchGraph, Node }
import ./matching { Comparison, Profile, Record }
import ./numbers { StandardNumber }
import ./pairs
import ./questions { Question }
import ./regrouping { Derivation }
import ./rulings { Conflict, Ruling, Rulings, Verdict }
import ./search_keys

// Why a call was refused. A call that's refused changes nothing.
pub type Problem =
  | empty_id
  // One batch has two different records with this id, so their order would decide which was kept.
  | repeated_id(Text)
  | unknown_record(Text)
  // A ruling names one record twice.
  | self_ruling(Text)
  | conflict(Conflict)
  | unknown_ruling
  // A saved group's members aren't the ones that this id stands for, or couldn't be a group's.
  | wrong_members(Text)
  // An explanation was asked for with one record twice.
  | self_comparison(Text)

Problem is Shown {
  fn text(self) -> Text {
    match self {
      :empty_id => "a record's id is empty"
      :repeated_id(id) => "two different records in the batch have the id {id}"
      :unknown_record(id) => "no record has the id {id}"
      :self_ruling(id) => "a ruling needs two records, but names {id} twice"
      :conflict(conflict) => "{conflict}"
      :unknown_ruling => "there's no ruling on those two records"
      :wrong_members(id) => "the group {id} didn't have those members"
      :self_comparison(id) => "an explanation needs two records, but was given {id} twice"
    }
  }
}

// Says what the problem is, for a librarian or a log.
export fn explain(problem: Problem) -> Text { "{problem}" }

// A standard number that's malformed, and so isn't used as evidence.
pub data IgnoredNumber { record: Text, number: StandardNumber }

// What a call did.
pub data Changes {
  // The groups that are new or have new evidence, in the order of their first members.
  groups: List<Group>,
  // The groups that no longer exist, in the order of their ids.
  retired: List<Trace>,
  ignored_numbers: List<IgnoredNumber> = [],
}

// What the caller stores of a group, so that its id can be traced after a restart.
pub data SavedGroup { id: Text, members: List<Text> }

// The records and rulings that have been passed in, and the groups that they make.
pub type Catalog { graph: MatchGraph, rulings: Rulings, directory: Directory }
  claim @rulings.are_consistent() and @directory.is_sound(@graph, @rulings)
  claim not @has_record("")
  claim every method except [rule, withdraw] { identical(@rulings, old @rulings) }
  claim every method except [put, remove] { @graph.follows(old @graph, []) }
  claim every method { @keeps_ids_of(old self) }

pub spec fn Catalog.has_record(self, id: Str) -> Bool { @graph.loaded_node(id) is not none }

// The record with this id, in the form in which it's compared.
pub spec fn Catalog.profile_of(self, id: Str) -> Profile? { @graph.profile_of(id) }

pub spec fn Catalog.group_id_of(self, record: Str) -> Text? {
  @directory.group_id_of(record, @graph)
}

// This is one of the current groups. laws.stet says what follows from that.
pub spec fn Catalog.has_group(self, group: Group) -> Bool { @directory.has_group(group, @graph) }

// These are all of the current groups, once each, in the order of their first members.
pub spec fn Catalog.has_just(self, listed: [Group]) -> Bool {
  (every group in listed { @has_group(group) })
    and listed.all_distinct(group => group.id)
    and groups.are_by_first_member(listed)
    and every record: Text {
      if @has_record(record) {
        any group in listed { group.members.has(record) }
      }
    }
}

pub spec fn Catalog.bears_out(self, changes: Changes) -> Bool {
  (every group in changes.groups { @has_group(group) }) and every traced in changes.retired {
    @directory.bears_out(traced, @graph) and not traced.is_current
  }
}

pub spec fn Catalog.is_explained_by(
  self,
  explanation: Explanation,
  first: Text,
  second: Text,
) -> Bool {
  any ours: Group {
    any theirs: Group {
      @has_group(ours)
        and ours.members.has(first)
        and @has_group(theirs)
        and theirs.members.has(second)
        and explanation.fits(first, ours, second, theirs, @graph, @rulings)
    }
  }
}

pub spec fn Catalog.asks(self, question: Question) -> Bool {
  question.is_due(@directory, @graph, @rulings)
}

// The ruling answers one of the questions, with its records in either order.
pub spec fn Catalog.asks_for(self, ruling: Ruling) -> Bool {
  opaque
  pair = pairs.ordered(ruling.first, ruling.second)
  any question: Question {
    @asks(question) and question.first == pair.first and question.second == pair.second
  }
}

pub spec fn Catalog.knows(self, group: Str) -> Bool { @directory.members_of(group) is not none }

pub spec fn Catalog.had_member(self, group: Str, record: Str) -> Bool {
  @directory.had_member(group, record, @graph)
}

// Each group id that `earlier` knew is still known, and stands for the same records.
pub spec fn Catalog.keeps_ids_of(self, earlier: Catalog) -> Bool {
  every group: Text {
    if earlier.knows(group) {
      @knows(group) and every record: Text {
        @had_member(group, record) == earlier.had_member(group, record)
      }
    }
  }
}

export fn Catalog.new() -> Catalog {
  Catalog { graph: MatchGraph(), rulings: Rulings(), directory: Directory() }
}

// Adds records, and replaces those that have the same ids.
export fn Catalog.put(edit self, records: [Record]) -> Changes fails Problem {
  claim if succeeds { @bears_out(result) } else { identical(self, old self) }
  claim succeeds == have_good_ids(records)
  claim if succeeds { @graph.is_with(records, old @graph) }

  check_ids(records)
  changed = @graph.put_all(records)
  proof groups.change_stays_near(@directory, old @graph, @rulings, @graph, @rulings, changed)
  changes = regroup(edit @directory, changed, @graph, @rulings)
  Changes { ..changes, ignored_numbers: records.flat_map(ignored_numbers) }
}

// Removes records. The rulings about them still hold.
export fn Catalog.remove(edit self, ids: [Text]) -> Changes fails Problem {
  claim if succeeds { @bears_out(result) } else { identical(self, old self) }
  claim succeeds == every id in ids { (old self).has_record(id) }
  claim if succeeds {
    every id: Text {
      if ids.has(id) {
        @profile_of(id) is none
      } else {
        identical(@profile_of(id), (old self).profile_of(id))
      }
    }
  }

  nodes = ids.map(id => @graph.loaded_node(id) else fail Problem.unknown_record(id))
  changed = @graph.remove_all(nodes)
  proof groups.change_stays_near(@directory, old @graph, @rulings, @graph, @rulings, changed)
  regroup(edit @directory, changed, @graph, @rulings)
}

// Adds a ruling, unless it contradicts earlier ones. Its records needn't have been loaded yet.
export fn Catalog.rule(edit self, ruling: Ruling) -> Changes fails Problem {
  claim if succeeds { @bears_out(result) } else { identical(self, old self) }
  claim if fails Problem.conflict(conflict) {
    conflict.refused == ruling and @rulings.contradict(ruling, conflict.earlier)
  }

  claim if ruling.first != "" and ruling.second != "" and ruling.first != ruling.second {
    succeeds or fails Problem.conflict(_)
  }

  claim if succeeds {
    every chain: List<Ruling> { not (old @rulings).contradict(ruling, chain) }
  }

  claim if succeeds {
    @rulings.verdict_on(ruling.first, ruling.second) == ruling.verdict
  }

  claim @rulings.agree_except_on(old @rulings, ruling.first, ruling.second)
  claim if (old self).asks_for(ruling) { succeeds }

  proof answer_is_allowed(self, ruling)
  if ruling.first.is_empty() or ruling.second.is_empty() { fail :empty_id }
  if ruling.first == ruling.second { fail :self_ruling(ruling.first) }
  @rulings.add(ruling) catch conflict { fail :conflict(conflict) }
  changed = @graph.nodes_for([ruling.first, ruling.second])
  proof matches.record_is_kept(old @graph, @graph, "")  // Without this, the proof is unsteady.
  proof groups.change_stays_near(@directory, old @graph, old @rulings, @graph, @rulings, changed)
  regroup(edit @directory, changed, @graph, @rulings)
}

// Takes back the ruling on two records, which may be named in either order.
export fn Catalog.withdraw(edit self, first: Str, second: Str) -> Changes fails Problem {
  claim if succeeds { @bears_out(result) } else { identical(self, old self) }
  claim succeeds == ((old @rulings).verdict_on(first, second) is not none)
  claim @rulings.verdict_on(first, second) is none
  claim @rulings.agree_except_on(old @rulings, first, second)

  if not @rulings.withdraw(first, second) { fail :unknown_ruling }
  changed = @graph.nodes_for([first, second])
  proof matches.record_is_kept(old @graph, @graph, "")  // Without this, the proof is unsteady.
  proof groups.change_stays_near(@directory, old @graph, old @rulings, @graph, @rulings, changed)
  regroup(edit @directory, changed, @graph, @rulings)
}

// Returns every group, in the order of their first members. A record that matches no other is a
// group of one.
export fn Catalog.groups(self) -> List<Group> {
  claim @has_just(result)

  all = @directory.groups(@graph)
  prove every group in all {
    every record: Text {
      group.members.has(record) == (@group_id_of(record) == group.id)
    }
  } by {
    members_are_its_records(self, group, record)
  }

  all
}

// Returns a record's group, or none if no record has that id.
export fn Catalog.group_of(self, record: Str) -> Group? {
  claim (result is not none) == @has_record(record) and result?.id == @group_id_of(record)
  claim if result is some(group) { @has_group(group) and group.members.has(record) }

  @directory.group_of(try @graph.find(record), @graph)
}

// Says where a group's members are now, however long ago it was retired. Returns none for an id
// that no group is known to have had.
export fn Catalog.trace(self, group: Str) -> Trace? {
  claim (result is not none) == @knows(group)
  claim if result is some(traced) { traced.id == group and @directory.bears_out(traced, @graph) }

  @directory.trace(group, @graph)
}

// Says why two loaded records are together or apart.
export fn Catalog.explain(self, first: Str, second: Str) -> Explanation fails Problem {
  claim succeeds == (@has_record(first) and @has_record(second) and first != second)
  claim if succeeds { @is_explained_by(result, first, second) }

  ours = @group_of(first) else fail :unknown_record(first)
  theirs = @group_of(second) else fail :unknown_record(second)
  if first == second { fail :self_comparison(first) }
  proof members_are_strictly_sorted(self, theirs)
  explanations.explain(first, ours, second, theirs, @graph, @rulings)
}

// Returns what librarians should rule on, by kind and then by pair.
export fn Catalog.questions(self) -> List<Question> {
  claim every question: Question { result.has(question) == @asks(question) }
  claim questions.are_in_order(result)

  questions.all(@directory, @graph, @rulings)
}

// Returns those of the questions that name a member of a loaded record's group.
export fn Catalog.questions_for(self, record: Str) -> List<Question> fails Problem {
  claim succeeds == @has_record(record)
  claim if succeeds {
    questions.are_in_order(result) and every question: Question {
      result.has(question)
        == (@asks(question)
          and (@group_id_of(record) == question.first_group
            or @group_id_of(record) == question.second_group))
    }
  }

  group = @group_of(record) else fail :unknown_record(record)
  questions.about(group, @directory, @graph, @rulings)
}

// Makes the groups of an earlier run traceable, whether or not they still exist. It changes no
// group, and can come before or after the records.
export fn Catalog.remember(edit self, saved: [SavedGroup]) fails Problem {
  claim if fails { identical(self, old self) }
  claim succeeds == every group in saved { group.is_genuine() }
  claim if succeeds {
    every group in saved { group.is_in(@directory, @graph) }
  }

  for group in saved {
    if not group.is_genuine() { fail :wrong_members(group.id) }
  }

  for at, group in saved {
    invariant @directory.is_sound(@graph, @rulings) and not @has_record("")
    invariant @directory.keeps_history(old @directory) and @graph.follows(old @graph, [])
    invariant every done in saved[..at] { done.is_in(@directory, @graph) }

    spec (directory, graph) = (@directory, @graph)
    group.add_to(edit @directory, edit @graph, @rulings)
    proof matches.follow_in_turn(old @graph, graph, @graph, [], [], [])
    prove every done in saved[..at] { done.is_in(@directory, @graph) } by {
      stays_in(done, directory, graph, @directory, @graph)
    }
  }
}

fn SavedGroup.add_to(self, edit directory: Directory, edit graph: MatchGraph, rulings: Rulings) {
  proved require @is_genuine() and directory.is_sound(graph, rulings)
  claim @is_in(directory, graph) and directory.is_sound(graph, rulings)
  claim directory.keeps_history(old directory) and graph.follows(old graph, [])

  ids = @members.sorted()
  nodes = graph.nodes_for(ids)
  proof groups.new_ids_change_nothing(directory, old graph, graph, rulings)
  proof nodes_follow_ids(ids, nodes, graph)
  prove regrouping.are_ids_of(ids, nodes, graph) and groups.is_id_for(@id, nodes, graph)
  directory.remember(@id, nodes)
}

// `changed` has to have both ends of each match or ruling that's gone, since they may now be in
// different neighborhoods.
fn regroup(
  edit directory: Directory,
  changed: [Node],
  graph: MatchGraph,
  rulings: Rulings,
) -> Changes {
  proved require directory.is_stale_only_near(changed, graph, rulings)
  claim directory.is_sound(graph, rulings) and directory.keeps_history(old directory)
  claim every traced in result.retired {
    directory.bears_out(traced, graph) and not traced.is_current
  }

  claim every group in result.groups { directory.has_group(group, graph) }

  regrouped = regrouping.clusters_near(changed, graph, rulings)
  (updated, retired) = directory.update(regrouped, graph)
  Changes { groups: updated, retired }
}

// Its id is known, and stands for just its members.
pub spec fn SavedGroup.is_in(self, directory: Directory, graph: MatchGraph) -> Bool {
  opaque
  directory.members_of(@id) is not none and every record: Text {
    directory.had_member(@id, record, graph) == @members.has(record)
  }
}

// Whether a catalog could have given this group out. Anyone can hash a list, so that isn't enough.
fn SavedGroup.is_genuine(self) -> Bool {
  claim if result {
    not @members.is_empty()
      and @members.sorted().all_distinct(member => member)
      and groups.is_id_of(@id, @members.sorted())
  }

  members = @members.sorted()
  not members.is_empty()
    and not members[0].is_empty()
    and (every at in 1..members.size { members[at - 1] != members[at] })
    and groups.group_id(members.map(member => member[..])) == @id
}

// None is empty, and no two different records share one.
pub spec fn have_good_ids(records: [Record]) -> Bool {
  every a in records {
    a.id != "" and every b in records { a.id != b.id or a == b }
  }
}

fn check_ids(records: [Record]) fails Problem {
  claim succeeds == have_good_ids(records)

  var first_with_id = Map<Text, Size>()
  for at, record in records {
    invariant every id, first in first_with_id { first < at and records[first].id == id }
    invariant every done in records[..at] {
      done.id != "" and first_with_id.get(done.id) is some(first) and records[first] == done
    }

    if record.id.is_empty() { fail :empty_id }
    first = first_with_id.get_or_insert(record.id, at)
    if first != at and records[first] != record { fail :repeated_id(record.id) }
  }
}

fn ignored_numbers(record: Record) -> List<IgnoredNumber> {
  malformed = record.numbers.filter(number => number.normalized() is none)
  malformed.map(number => IgnoredNumber { record: record.id, number })
}
