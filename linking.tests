import ./matching { Record }

const by_number =
  Basis.matched(Comparison { numbers: :shared, title: :same, authors: :shared, year: :unknown })

const by_title =
  Basis.matched(Comparison { numbers: :unknown, title: :same, authors: :shared, year: :unknown })

fn edge(first: Size, second: Size, basis: Basis) -> Edge { Edge { first, second, basis } }

fn undated(count: Size) -> List<i32?> { List.filled(count, none) }

// Links records that have nothing but these years.
fn link_years(years: [i32?], edges: [Edge], apart: [Pair]) -> Linking {
  profiles: List<Profile> = years.map(year => Profile(Record { id: "", title: "", year }))
  link(List.filled_by(profiles.size, at => profiles.get(at)), edges, apart)
}

// Names each record's group by its first member.
fn leaders(linking: Linking) -> List<Int> {
  linking.labels.map(label => linking.labels.find(label) else panic("it's in the list"))
}

test "matches chain, and one that adds nothing isn't a link" {
  edges: List<Edge> = [edge(0, 2, by_title), edge(1, 2, by_number), edge(0, 1, by_number)]
  linking = link_years(undated(4), edges, [])
  expect leaders(linking) == [0, 0, 0, 3]
  expect linking.links == [edge(0, 1, by_number), edge(1, 2, by_number)]
}

test "a ruling breaks a chain at its weakest match" {
  edges: List<Edge> = [edge(0, 1, by_number), edge(1, 2, by_title), edge(2, 3, by_number)]
  expect leaders(link_years(undated(4), edges, [Pair { first: 3, second: 0 }])) == [0, 0, 2, 2]
}

test "between equal matches, the lower numbers win" {
  edges: List<Edge> = [edge(1, 2, by_title), edge(0, 1, by_title)]
  expect leaders(link_years(undated(3), edges, [Pair { first: 0, second: 2 }])) == [0, 0, 2]
}

test "a ruling that two are the same comes before any match" {
  edges: List<Edge> = [edge(0, 1, by_number), edge(1, 2, :ruled_same)]
  expect leaders(link_years(undated(3), edges, [Pair { first: 0, second: 2 }])) == [0, 1, 1]
}

test "an undated record joins one edition, and doesn't bridge two" {
  edges: List<Edge> = [edge(0, 1, by_title), edge(1, 2, by_title)]
  expect leaders(link_years([1937, none, 1995], edges, [])) == [0, 0, 2]
}

test "adjacent years don't chain" {
  edges: List<Edge> = [edge(0, 1, by_title), edge(1, 2, by_title), edge(2, 3, by_title)]
  expect leaders(link_years([1990, 1991, 1992, 1993], edges, [])) == [0, 0, 2, 2]
}

test "a number or a ruling joins distant years, and that group then takes in only those years" {
  edges: List<Edge> = [edge(0, 1, each(by_number, :ruled_same)), edge(0, 2, by_title)]
  expect leaders(link_years([1990, 1999, each(1990, 1999, none)], edges, [])) == [0, 0, 0]
  expect leaders(link_years([1990, 1999, each(1989, 1991, 1998)], edges, [])) == [0, 0, 2]
}

test "a group doesn't take in the year between its two, and any two years can be compared" {
  edges: List<Edge> = [edge(0, 1, by_number), edge(0, 2, by_title)]
  expect leaders(link_years([1990, 1992, 1991], edges, [])) == [0, 0, 2]
  expect leaders(link_years([i32.min_value(), none, i32.max_value()], edges, [])) == [0, 0, 2]
}
