import random
import ./samples { Id, Sample }

type Step = put(Id, Sample) | remove(Id)

test "the graph has the matches that comparing every pair would find" (steps: List<Step>) {
  var graph = MatchGraph(), records = Map<Text, Record>()
  for step in steps {
    match step {
      :put(id, sample) => {
        _ = graph.put_all([sample.record(id.name)])
        records[id.name] = sample.record(id.name)
      }
      :remove(id) => {
        _ = graph.remove_all([graph.node_for(id.name)])
        records.swap_remove(id.name)
      }
    }

    for id in Id.all {
      expect (graph.loaded_node(id.name) is not none) == records.has(id.name)
    }

    for id, record in records {
      expected = records
        .filter((other_id, _) => other_id != id)
        .map((other_id, other) => (other_id, matching.compare(Profile(record), Profile(other))))
        .filter(((_, comparison)) => comparison.is_likely())
      node = graph.node_for(id)
      found = graph.matches(node).map(each => (copy graph.id(each.other), each.comparison))
      expect found.size == expected.size and Map.of_pairs(found) == Map.of_pairs(expected)
    }
  }
}

test "replacing a record reports what it used to match, and removing it leaves no keys" {
  emma = Record { id: "a", title: "Emma", authors: ["Jane Austen"] }
  var graph = MatchGraph()
  expect graph.put_all([emma]) == [0] and graph.put_all([Record { ..emma, id: "b" }]) == [1]
  expect graph.put_all([Record { ..emma, title: "Persuasion" }]) == [0, 1]
  expect graph.remove_all([0]) == [0] and graph.remove_all([1]) == [1]
  expect graph.by_key.is_empty()
}

type Letter = b | o | space
type Edit = add(u8, Letter) | drop(u8) | swap(u8) | subtitle

fn title_of(letters: [Letter]) -> Text {
  letters.map(letter => if letter is :space { " " } else { letter.name }).join("")
}

fn edited(letters: [Letter], change: Edit) -> Text {
  var title = copy letters
  match change {
    :add(at, letter) => title.insert(at % (title.size + 1), letter)
    :drop(at) => title.remove(at % title.size)
    :swap(at) => title.swap(at % title.size, (Int(at) + 1) % title.size)
    :subtitle => return "{title_of(title)}: a tale"
  }

  title_of(title)
}

// The samples have only short titles, and the keys of a title depend on its length.
test "the keys find a match between a title of any length and one near it" (
  seed: u32,
  change: Edit,
) {
  var rng = random.new(seed)
  (ours, theirs) = each(("", ""), ("", " / Jo Smith"), (" / by J. Smith", " / Jo Smith"))
  for size in 1..=40 {
    letters = List.filled_by(size, _ => [Letter.b, :b, :b, :o, :o, :o, :space][rng.below(7)])
    first = Record { id: "a", title: title_of(letters) + ours, authors: ["Jo Smith"], year: 1995 }
    second = Record {
      ..first,
      id: "b",
      title: edited(letters, change) + theirs,
      authors: ["Smith, J."],
    }

    var graph = MatchGraph()
    for record in [first, second] { _ = graph.put_all([record]) }
    is_likely = matching.compare(Profile(first), Profile(second)).is_likely()
    expect graph.matches(0).size == if is_likely { 1 } else { 0 }
  }
}

fn made_up_word(edit rng: random.Rng) -> Text {
  var word = ""
  for _ in 0..5 + rng.below(5) { word.push("abcdefghijklmnopqrstuvwxyz"[rng.below(26)]) }
  word
}

// Comparing each two of them would be 79,800 comparisons.
test "one author's books of one year are seldom compared, whichever word tells them apart" (
  seed: u32,
  place: u8,
  subtitle_start: u8,
  is_numbered: Bool,
) {
  var rng = random.new(seed), by_key = MatchGraph().by_key, comparisons = 0
  var title = List.filled_by(1 + rng.below(8), _ => made_up_word(edit rng))
  for node in 0..400 {
    title[place % title.size] = if is_numbered { "{node}" } else { made_up_word(edit rng) }
    at = subtitle_start % (title.size + 1)
    written = "{title[..at].join(" ")} : {title[at..].join(" ")}"
    record = Record { id: "{node}", title: written, authors: ["Jo Smith"], year: 1995 }
    comparisons += add_keys(edit by_key, Profile(record), Node(node)).size
  }

  expect comparisons < 400
}

// Whatever is listed gets worked on, so to list a record for each of its matches is to do so often.
test "a batch lists each record that it touches once, however many of its records that one matched" (
  loaded: List<(Id, Sample)>,
  batch: List<Id>,
) {
  records =
    Map.of(loaded, ((id, sample)) => (id, sample)).map((id, sample) => sample.record(id.name))
  emmas = Id.all.map(id => Record { id: id.name, title: "Emma", authors: ["Austen"] })
  var graph = MatchGraph()
  _ = graph.put_all(emmas)
  _ = graph.put_all(records)

  nodes = graph.nodes_for(batch.map(id => copy id.name))
  touched = Set.of(nodes + nodes.flat_map(node => graph.matches(node).map(each => each.other)))
  changed = if each(true, false) {
    graph.put_all(batch.map(id => emmas[Int(id)]))
  } else {
    graph.remove_all(nodes)
  }

  expect changed.sorted() == touched.keys().sorted()
}
