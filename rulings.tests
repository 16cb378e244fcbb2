import ./cases { different, same }

fn rulings_of(list: [Ruling]) -> Rulings {
  var rulings = Rulings()
  for ruling in list { rulings.add(ruling) }
  rulings
}

// Returns the rulings that the last one is refused for.
fn refusal(earlier: [Ruling], last: Ruling) -> List<Ruling>? {
  var rulings = rulings_of(earlier)
  rulings.add(last) catch conflict {
    expect conflict.refused == last and rulings == rulings_of(earlier)
    return conflict.earlier
  }

  none
}

test "the opposite of a ruling is refused, whichever record is named first" {
  expect refusal([same("a", "b")], different("b", "a")) == [same("b", "a")]
  expect refusal([different("a", "b")], same("a", "b")) == [different("a", "b")]
}

test "records that a chain makes the same can't be ruled different" {
  earlier = [same("c", "b"), same("x", "b"), same("a", "b")]
  expect refusal(earlier, different("a", "c")) == [same("a", "b"), same("b", "c")]
}

test "a ruling can't join the two sides of a difference" {
  earlier = [same("a", "b"), same("c", "d"), different("c", "b")]
  expect refusal(earlier, same("a", "d")) == [same("a", "b"), different("b", "c"), same("c", "d")]
}

test "the shortest chain is shown" {
  earlier = [same("a", "b"), same("b", "c"), same("c", "d"), same("a", "x"), same("x", "d")]
  expect refusal(earlier, different("a", "d")) == [same("a", "x"), same("x", "d")]
}

test "two records that differ from a third can be ruled either way" {
  earlier = [different("a", "b"), different("b", "c")]
  expect refusal(earlier, each(same("a", "c"), different("a", "c"))) is none
}

test "a ruling can be repeated" {
  ruling = each(same("a", "b"), different("a", "b"))
  expect rulings_of([ruling, ruling]) == rulings_of([ruling])
}

test "a ruling that's withdrawn can be reversed" {
  var rulings = rulings_of([same("a", "b")])
  expect not rulings.withdraw("a", "c")
  expect rulings.withdraw("b", "a")
  rulings.add(different("a", "b"))
  expect rulings.verdict_on("b", "a") == :different
}

test "the first ruling that parts two groups has its lower id first" {
  rulings =
    rulings_of([different("d", "b"), different("c", "d"), different("e", "a"), different("a", "x")])
  expect rulings.first_parting(["b", "c", "e"], ["a", "d"]) == different("a", "e")
  expect rulings.first_parting(["d"], ["b", "c", "e"]) == different("b", "d")
  expect rulings.first_parting(["b", "c"], ["a"]) is none
}

test "a ruling parts two groups through records that are tied to them" {
  rulings = rulings_of([same("a", "x"), same("x", "y"), different("z", "y"), same("z", "b")])
  expect rulings.first_parting(["a"], ["b"]) == different("y", "z")
  expect rulings.first_parting(["b"], ["a"]) == different("y", "z")
}

test "two groups aren't parted by each being different from a third" {
  rulings = rulings_of([different("a", "x"), different("x", "b")])
  expect rulings.first_parting(["a"], ["b"]) is none
}
