// Finds the pairs of records that a librarian should rule on. Nothing here is stored.

import ./evidence
import ./groups { Group, Link }
import ./matches { MatchGraph }
import ./matching { Comparison }
import ./pairs { Compared, RecordPair }

// Questions are listed in this order.
pub type QuestionKind =
  // Two members of a group are plainly two books or two volumes, and no ruling joined them.
  | clash
  // A match in a group's evidence rests on little.
  | weak_link

// Asks whether two loaded records are the same. The lower id is first.
pub data Question {
  kind: QuestionKind,
  first: Text,
  second: Text,
  first_group: Text,
  second_group: Text,
  points: Int,
  comparison: Comparison,
}

// Returns the questions of a catalog with these groups, in order.
pub fn all(groups: [Group], graph: MatchGraph) -> List<Question> {
  in_order(groups.flat_map(group => within(group, graph)))
}

// Returns the questions that name a member of the group, in order.
pub fn about(group: Group, graph: MatchGraph) -> List<Question> { in_order(within(group, graph)) }

fn in_order(take found: List<Question>) -> List<Question> {
  found.sort_by(question => (Int(question.kind), question.first[..], question.second[..]))
  found
}

fn ask(kind: QuestionKind, pair: Compared, first_group: Str, second_group: Str) -> Question {
  Question {
    kind,
    first: pair.first,
    second: pair.second,
    first_group,
    second_group,
    points: pair.comparison.strength(),
    comparison: pair.comparison,
  }
}

// Returns the questions about two of the group's members.
fn within(group: Group, graph: MatchGraph) -> List<Question> {
  var found = weak_links(group)
  if first_clash(group, graph) is some(pair) {
    compared =
      pairs.compare(pairs.node_of(pair.first, graph), pairs.node_of(pair.second, graph), graph)
    found.push(ask(:clash, compared, group.id, group.id))
  }

  found
}

fn first_clash(group: Group, graph: MatchGraph) -> RecordPair? {
  var first: RecordPair? = none
  for piece in evidence.pieces(group) {
    first =
      pairs.earlier(first, pairs.first_clash(piece.map(id => pairs.node_of(id, graph)), graph))
  }

  first
}

fn weak_links(group: Group) -> List<Question> {
  var found = List<Question>()
  for link in group.evidence {
    if link.basis is :matched(comparison) and is_weak(comparison) {
      found.push(ask(:weak_link, Compared(link.first, link.second, comparison), group.id, group.id))
    }
  }

  found
}

fn is_weak(comparison: Comparison) -> Bool {
  nearly_agrees = comparison.title is :subtitle_omitted | :typo or comparison.year is :adjacent
  comparison.title is :different or (comparison.numbers is not :shared and nearly_agrees)
}
