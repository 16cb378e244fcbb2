// Finds the pairs of records that a librarian should rule on. Nothing here is stored.

import ./evidence
import ./groups { Directory, Group }
import ./matches { MatchGraph, Node }
import ./matching { Comparison }
import ./pairs { Compared, RecordPair }
import ./rulings { Rulings }

// Questions are listed in this order.
pub type QuestionKind =
  // Two members of a group are plainly two books or two volumes, and no ruling joined them.
  | clash
  // Two records in different groups share a number, or agree in title, an author and year.
  | split
  // A match in a group's evidence rests on little.
  | weak_link

// Asks whether two loaded records are the same. The lower id is first.
pub data Question {
  kind: QuestionKind,
  first: Text,
  second: Text,
  first_group: Text,
  second_group: Text,
  points: Int,
  comparison: Comparison,
}

pub spec fn is_first_clash(found: RecordPair?, group: Group, graph: MatchGraph) -> Bool {
  pairs.is_first(found, (a, b) => {
    group.members.has(a)
      and group.members.has(b)
      and pairs.clash(a, b, graph)
      and evidence.are_linked_by_matches(group.evidence, a, b)
  })
}

// Returns the whole catalog's questions, in order.
pub fn all(directory: Directory, graph: MatchGraph, rulings: Rulings) -> List<Question> {
  proved require directory.is_sound(graph, rulings)

  var found = List<Question>()
  for group in directory.groups(graph) {
    found.append(within(group, graph))

    // A split could be found from either of its groups, and is wanted once.
    found.append(splits(group, other => other > group.id, directory, graph, rulings))
  }

  in_order(found)
}

// Returns the questions that name a member of the group, in order.
pub fn about(
  group: Group,
  directory: Directory,
  graph: MatchGraph,
  rulings: Rulings,
) -> List<Question> {
  proved require group.members.strictly_sorted((a, b) => a < b)

  in_order(
    within(group, graph) + splits(group, other => other != group.id, directory, graph, rulings)
  )
}

fn in_order(take found: List<Question>) -> List<Question> {
  found.sort_by(question => (Int(question.kind), question.first[..], question.second[..]))
  found
}

fn ask(kind: QuestionKind, pair: Compared, first_group: Str, second_group: Str) -> Question {
  Question {
    kind,
    first: pair.first,
    second: pair.second,
    first_group,
    second_group,
    points: pair.comparison.strength(),
    comparison: pair.comparison,
  }
}

// Returns the questions about two of the group's members.
fn within(group: Group, graph: MatchGraph) -> List<Question> {
  proved require group.members.strictly_sorted((a, b) => a < b)

  var found = weak_links(group)
  if first_clash(group, graph) is some(pair) {
    compared =
      pairs.compare(pairs.node_of(pair.first, graph), pairs.node_of(pair.second, graph), graph)
    found.push(ask(:clash, compared, group.id, group.id))
  }

  found
}

fn first_clash(group: Group, graph: MatchGraph) -> RecordPair? {
  proved require group.members.strictly_sorted((a, b) => a < b)
  claim is_first_clash(result, group, graph)

  pieces = evidence.pieces(group)
  var first: RecordPair? = none
  for at, piece in pieces {
    invariant pairs.is_first(
      first,
      (a, b) => pairs.clash(a, b, graph)
        and any done in pieces[..at] { done.has(a) and done.has(b) },
    )

    first = pairs.earlier(first, pairs.first_clash(piece, graph))
  }

  first
}

fn weak_links(group: Group) -> List<Question> {
  var found = List<Question>()
  for link in group.evidence {
    if link.basis is :matched(comparison) and is_weak(comparison) {
      found.push(ask(:weak_link, Compared(link.first, link.second, comparison), group.id, group.id))
    }
  }

  found
}

fn is_weak(comparison: Comparison) -> Bool {
  nearly_agrees = comparison.title is :subtitle_omitted | :typo or comparison.year is :adjacent
  comparison.title is :different or (comparison.numbers is not :shared and nearly_agrees)
}

// Returns the group's splits with the other groups whose ids are wanted.
fn splits(
  group: Group,
  is_wanted: fn(Str) -> Bool,
  directory: Directory,
  graph: MatchGraph,
  rulings: Rulings,
) -> List<Question> {
  best = best_by_group(group, is_wanted, directory, graph)
  if best.is_empty() { return [] }

  parted = parted_from(group, directory, graph, rulings)
  var found = List<Question>()
  for other, pair in best {
    if parted.has(other) { continue }
    (first, second) = (pairs.node_of(pair.first, graph), pairs.node_of(pair.second, graph))
    found.push(ask(:split, pair, group_of(first, directory), group_of(second, directory)))
  }

  found
}

// Returns, by the other group's id, the pair that best suggests that two groups are one.
fn best_by_group(
  group: Group,
  is_wanted: fn(Str) -> Bool,
  directory: Directory,
  graph: MatchGraph,
) -> Map<Text, Compared> {
  var best = Map<Text, Compared>()
  for member in group.members {
    node = pairs.node_of(member, graph)
    for other in wanted_lookalikes(node, is_wanted, directory, graph) {
      pair = pairs.compare(node, other, graph)
      if not suggests_duplicate(pair.comparison) { continue }

      theirs = group_of(other, directory)
      if best.get(theirs) is not some(so_far) or pair.outranks(so_far) { best[theirs] = pair }
    }
  }

  best
}

// Each comes once, since a set's volumes may share several numbers and comparing them is slow.
fn wanted_lookalikes(
  node: Node,
  is_wanted: fn(Str) -> Bool,
  directory: Directory,
  graph: MatchGraph,
) -> List<Node> {
  var others = graph.lookalikes(node).filter(other => is_wanted(group_of(other, directory)))
  others.sort()
  others.dedup()
  others
}

// This is false of records that are plainly two books, since their titles differ and the numbers
// that they share don't count.
fn suggests_duplicate(comparison: Comparison) -> Bool {
  comparison.title is not :other_volume
    and (comparison.numbers is :shared or comparison.describes_one_book())
}

// Returns the ids of the groups that a ruling parts from this one.
fn parted_from(
  group: Group,
  directory: Directory,
  graph: MatchGraph,
  rulings: Rulings,
) -> Set<Text> {
  var parted = Set<Text>()
  for record in rulings.opposed_to(group.members) {
    if graph.loaded_node(record) is some(node) { parted.add(group_of(node, directory)) }
  }

  parted
}

fn group_of(node: Node, directory: Directory) -> Str {
  directory.current_id(node) else panic("every loaded record is in a group")
}
