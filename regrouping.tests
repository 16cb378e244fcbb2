import ./matching { Record }
import ./rulings { Ruling, Verdict }

// Records b, a and c are one book, and x is another.
fn two_books() -> MatchGraph {
  var graph = MatchGraph()
  for id in ["b", "a", "c"] {
    _ = graph.put_all([Record { id, title: "Emma", authors: ["Austen"] }])
  }

  _ = graph.put_all([Record { id: "x", title: "Dune", authors: ["Herbert"] }])
  graph
}

// Returns the groups near `start`, each as its members' ids run together.
fn groups_near(start: Str, ruled: [(Str, Str, Verdict)]) -> List<Text> {
  var graph = two_books(), rulings = Rulings()
  for (first, second, verdict) in ruled {
    rulings.add(Ruling { first, second, verdict })
    _ = graph.node_for(first)
    _ = graph.node_for(second)
  }

  node = graph.node_for(start)
  clusters = clusters_near([node, node], graph, rulings).clusters
  clusters.map(cluster => cluster.members.map(member => graph.id(member)).join(""))
}

test "only the records nearby are regrouped" {
  expect groups_near("c", []) == ["abc"]
  expect groups_near("x", [("x", "a", :different)]) == ["x"]
  expect groups_near("a", [("x", "c", :same)]) == ["abcx"]
}

test "a tie is settled by the ids, and not by which record came first" {
  expect groups_near("c", [("a", "b", :different)]) == ["ac", "b"]
}

test "rulings hold through a record that isn't loaded" {
  expect groups_near("x", [("x", "z", :same), ("z", "a", :same)]) == ["abcx"]
  expect groups_near("a", [("a", "z", :same), ("z", "b", :different)]) == ["ac", "b"]
  expect groups_near("z", [("y", "z", :same)]).is_empty()
}
