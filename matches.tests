import ./samples { Id, Sample }

type Step = put(Sample) | remove(Id)

test "the graph has the matches that comparing every pair would find" (steps: List<Step>) {
  var graph = MatchGraph(), records = Map<Text, Record>()
  for step in steps {
    match step {
      :put(sample) => {
        _ = graph.put(sample.record())
        records[sample.id.name] = sample.record()
      }
      :remove(id) => {
        _ = graph.remove(graph.node_for(id.name))
        records.swap_remove(id.name)
      }
    }

    for id in Id.all {
      expect (graph.loaded_node(id.name) is not none) == records.has(id.name)
    }

    for id, record in records {
      expected = records
        .filter((other_id, _) => other_id != id)
        .map((other_id, other) => (other_id, matching.compare(Profile(record), Profile(other))))
        .filter(((_, comparison)) => comparison.is_likely())
      node = graph.node_for(id)
      found = graph.matches(node).map(each => (copy graph.id(each.other), each.comparison))
      expect found.size == expected.size and Map.of_pairs(found) == Map.of_pairs(expected)
    }
  }
}

test "replacing a record reports what it used to match, and removing it leaves no keys" {
  emma = Record { id: "a", title: "Emma", authors: ["Jane Austen"] }
  var graph = MatchGraph()
  expect graph.put(emma).is_empty() and graph.put(Record { ..emma, id: "b" }).is_empty()
  expect graph.put(Record { ..emma, title: "Persuasion" }) == [1]
  expect graph.remove(0).is_empty() and graph.remove(1).is_empty()
  expect graph.by_key.is_empty()
}
