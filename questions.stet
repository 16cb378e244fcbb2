// Finds the pairs of records that a librarian should rule on. Nothing here is stored.

import ./groups { Group, Link }
import ./matching { Comparison }
import ./pairs { Compared }

// Questions are listed in this order.
pub type QuestionKind =
  // A match in a group's evidence rests on little.
  | weak_link

// Asks whether two loaded records are the same. The lower id is first.
pub data Question {
  kind: QuestionKind,
  first: Text,
  second: Text,
  first_group: Text,
  second_group: Text,
  points: Int,
  comparison: Comparison,
}

// Returns the questions of a catalog with these groups, in order.
pub fn all(groups: [Group]) -> List<Question> { in_order(groups.flat_map(weak_links)) }

// Returns the questions that name a member of the group, in order.
pub fn about(group: Group) -> List<Question> { in_order(weak_links(group)) }

fn in_order(take found: List<Question>) -> List<Question> {
  found.sort_by(question => (Int(question.kind), question.first[..], question.second[..]))
  found
}

fn ask(kind: QuestionKind, pair: Compared, first_group: Str, second_group: Str) -> Question {
  Question {
    kind,
    first: pair.first,
    second: pair.second,
    first_group,
    second_group,
    points: pair.comparison.strength(),
    comparison: pair.comparison,
  }
}

fn weak_links(group: Group) -> List<Question> {
  var found = List<Question>()
  for link in group.evidence {
    if link.basis is :matched(comparison) and is_weak(comparison) {
      found.push(ask(:weak_link, Compared(link.first, link.second, comparison), group.id, group.id))
    }
  }

  found
}

fn is_weak(comparison: Comparison) -> Bool {
  nearly_agrees = comparison.title is :subtitle_omitted | :typo or comparison.year is :adjacent
  comparison.title is :different or (comparison.numbers is not :shared and nearly_agrees)
}
