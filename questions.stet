// Finds the pairs of records that a librarian should rule on. Nothing here is stored.

part asking, proofs/questions

import ./evidence
import ./groups { Directory, Group, Link }
import ./matches { MatchGraph, Node }
import ./matching { Comparison }
import ./pairs { Compared, RecordPair }
import ./regrouping
import ./rulings { Rulings, same_rulings_imply_the_same }
import ./search_keys

// Questions are listed in this order.
pub type QuestionKind =
  // Two members of a group are plainly two books or other volumes, and no ruling joined them.
  | clash
  // Two records in different groups share a number, or agree in title, an author and year.
  | split
  // A match in a group's evidence rests on little.
  | weak_link

// Asks whether two loaded records are the same. The lower id is first.
pub data Question {
  kind: QuestionKind,
  first: Text,
  second: Text,
  first_group: Text,
  second_group: Text,
  points: Int,
  comparison: Comparison,
}

// Returns the whole catalog's questions, in order.
pub fn all(directory: Directory, graph: MatchGraph, rulings: Rulings) -> List<Question> {
  proved require directory.is_sound(graph, rulings)
  claim every question: Question {
    result.has(question) == question.is_due(directory, graph, rulings)
  }

  claim are_in_order(result)

  listed = directory.groups(graph)
  var found = List<Question>()
  for at, group in listed {
    invariant every question: Question {
      found.has(question)
        == any done in listed[..at] { question.is_found_from(done, directory, graph, rulings) }
    }

    proof group_is_as_listed(group, directory, graph, rulings)
    found.append(within(group, graph))

    // A split could be found from either of its groups, and is wanted once.
    found.append(splits(group, other => other > group.id, directory, graph, rulings))
  }

  prove every question: Question {
    found.has(question) == question.is_due(directory, graph, rulings)
  } by {
    each_is_found_from_a_group(question, listed, directory, graph, rulings)
  }

  in_order(found)
}

// Returns the questions that name a member of the group, in order.
pub fn about(
  group: Group,
  directory: Directory,
  graph: MatchGraph,
  rulings: Rulings,
) -> List<Question> {
  proved require directory.is_sound(graph, rulings) and directory.has_group(group, graph)
  claim every question: Question {
    result.has(question)
      == (question.is_due(directory, graph, rulings)
        and (question.first_group == group.id or question.second_group == group.id))
  }

  claim are_in_order(result)

  proof group_is_as_listed(group, directory, graph, rulings)
  in_order(
    within(group, graph) + splits(group, other => other != group.id, directory, graph, rulings)
  )
}

fn in_order(take found: List<Question>) -> List<Question> {
  claim are_in_order(result)
    and every question: Question { result.has(question) == (old found).has(question) }

  found.sort_by(question => (Int(question.kind), question.first[..], question.second[..]))
  found
}

fn ask(kind: QuestionKind, pair: Compared, first_group: Str, second_group: Str) -> Question {
  Question {
    kind,
    first: pair.first,
    second: pair.second,
    first_group,
    second_group,
    points: pair.comparison.strength(),
    comparison: pair.comparison,
  }
}

// Returns the questions about two of the group's members.
fn within(group: Group, graph: MatchGraph) -> List<Question> {
  proved require group.members.strictly_sorted((a, b) => a < b)
  claim every question: Question { result.has(question) == question.is_within(group, graph) }

  var found = weak_links(group)
  if first_clash(group, graph) is some(pair) {
    compared =
      pairs.compare(pairs.node_of(pair.first, graph), pairs.node_of(pair.second, graph), graph)
    found.push(ask(:clash, compared, group.id, group.id))
  }

  found
}

fn first_clash(group: Group, graph: MatchGraph) -> RecordPair? {
  proved require group.members.strictly_sorted((a, b) => a < b)
  claim is_first_clash(result, group, graph)

  pieces = evidence.pieces(group)
  var first: RecordPair? = none
  for at, piece in pieces {
    invariant pairs.is_first(
      first,
      (a, b) => pairs.clash(a, b, graph)
        and any done in pieces[..at] { done.has(a) and done.has(b) },
    )

    first = pairs.earlier(first, pairs.first_clash(piece, graph))
  }

  first
}

fn weak_links(group: Group) -> List<Question> {
  claim every question: Question {
    result.has(question) == question.is_weak_link(group.evidence, group.id)
  }

  var found = List<Question>()
  for link in group.evidence {
    if link.basis is :matched(comparison) and is_weak(comparison) {
      found.push(ask(:weak_link, Compared(link.first, link.second, comparison), group.id, group.id))
    }
  }

  found
}

fn is_weak(comparison: Comparison) -> Bool {
  nearly_agrees = comparison.title is :subtitle_omitted | :typo or comparison.year is :adjacent
  comparison.title is :different or (comparison.numbers is not :shared and nearly_agrees)
}

// Returns the group's splits with the other groups whose ids are wanted.
fn splits(
  group: Group,
  is_wanted: fn(Str) -> Bool,
  directory: Directory,
  graph: MatchGraph,
  rulings: Rulings,
) -> List<Question> {
  proved require has_just_its_members(group, directory, graph) and not is_wanted(group.id)
  claim every question: Question {
    result.has(question)
      == (question.is_split(directory, graph, rulings)
        and question.group_across_from(group.id) is some(other)
        and is_wanted(other))
  }

  best = best_by_group(group, is_wanted, directory, graph)
  prove every question: Question {
    if question.is_split(directory, graph, rulings)
        and question.group_across_from(group.id) is some(other)
        and is_wanted(other) {
      best.has(other)
    }
  }

  if best.is_empty() { return [] }

  parted = parted_from(group, directory, graph, rulings)
  var found = List<Question>()
  for other, pair in best {
    invariant every question: Question {
      found.has(question)
        == (question.is_split(directory, graph, rulings)
          and question.group_across_from(group.id) is some(done)
          and best.has(done)
          and not _rest.has(done))
    }

    proof entry_decides_split(best, other, pair, group, is_wanted, directory, graph, rulings)
    if parted.has(other) { continue }
    (first, second) = (pairs.node_of(pair.first, graph), pairs.node_of(pair.second, graph))
    found.push(ask(:split, pair, group_of(first, directory), group_of(second, directory)))
  }

  found
}

// Returns, by the other group's id, the pair that best suggests that two groups are one.
fn best_by_group(
  group: Group,
  is_wanted: fn(Str) -> Bool,
  directory: Directory,
  graph: MatchGraph,
) -> Map<Text, Compared> {
  proved require has_just_its_members(group, directory, graph) and not is_wanted(group.id)
  claim could_all_split(result, group.id, is_wanted, directory, graph)
  claim every member in group.members {
    every id: Text { covers(result, member, id, is_wanted, directory, graph) }
  }

  var best = Map<Text, Compared>()
  for at, member in group.members {
    invariant could_all_split(best, group.id, is_wanted, directory, graph)
    invariant every done in group.members[..at] {
      every id: Text { covers(best, done, id, is_wanted, directory, graph) }
    }

    node = pairs.node_of(member, graph)
    others = wanted_lookalikes(node, is_wanted, directory, graph)
    for step, other in others {
      invariant could_all_split(best, group.id, is_wanted, directory, graph)
      invariant every done in group.members[..at] {
        every id: Text { covers(best, done, id, is_wanted, directory, graph) }
      }

      invariant every done in others[..step] {
        done < graph.size() and covers(best, member, graph.id(done), is_wanted, directory, graph)
      }

      pair = pairs.compare(node, other, graph)
      proof comparison_decides(pair.first, pair.second, pair.comparison, graph)
      if not suggests_duplicate(pair.comparison) { continue }

      theirs = group_of(other, directory)
      if best.get(theirs) is not some(so_far) or pair.outranks(so_far) { best[theirs] = pair }
    }
  }

  best
}

// Each comes once, since a set's volumes may share several numbers and comparing them is slow.
fn wanted_lookalikes(
  node: Node,
  is_wanted: fn(Str) -> Bool,
  directory: Directory,
  graph: MatchGraph,
) -> List<Node> {
  claim every other in result { directory.id_of(other) is some(id) and is_wanted(id) }
  claim every id: Text {
    every comparison: Comparison {
      if pairs.look_alike_either_way(graph.id(node), id, comparison, graph)
          and directory.group_id_of(id, graph) is some(theirs)
          and is_wanted(theirs) {
        graph.find(id) is some(other) and result.has(other)
      }
    }
  }

  alike = graph.lookalikes(node)
  prove every id: Text {
    every comparison: Comparison {
      if pairs.look_alike_either_way(graph.id(node), id, comparison, graph) {
        graph.find(id) is some(other) and alike.has(other)
      }
    }
  } by {
    if graph.find(id) is some(other) { lookalikes_are_listed(node, other, comparison, graph) }
  }

  var others = alike.filter(other => is_wanted(group_of(other, directory)))
  others.sort()
  others.dedup()
  others
}

// This is false of records that are plainly two books, since their titles differ and the numbers
// that they share don't count.
fn suggests_duplicate(comparison: Comparison) -> Bool {
  comparison.title is not :other_volume
    and (comparison.numbers is :shared or comparison.describes_one_book())
}

// Returns the ids of the groups that a ruling parts from this one.
fn parted_from(
  group: Group,
  directory: Directory,
  graph: MatchGraph,
  rulings: Rulings,
) -> Set<Text> {
  proved require has_just_its_members(group, directory, graph)
  claim every other: Text {
    result.has(other) == are_parted(group.id, other, directory, graph, rulings)
  }

  opposed = rulings.opposed_to(group.members).into_list()
  var parted = Set<Text>()
  for at, record in opposed {
    invariant every other: Text {
      parted.has(other) == any done in opposed[..at] { directory.group_id_of(done, graph) == other }
    }

    if graph.find(record) is some(node) and directory.current_id(node) is some(id) {
      parted.add(id)
    }
  }

  prove every id: Text {
    opposed.has(id) == rulings.reach(group.members, id, :different)
  }

  parted
}

fn group_of(node: Node, directory: Directory) -> Str {
  directory.current_id(node) else panic("every loaded record is in a group")
}
