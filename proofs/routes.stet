// Why a neighborhood has nothing in it that its first record doesn't reach.

part of regrouping

// Each item after the first is next to an earlier one.
spec fn is_route<T: Exact>(items: [T], are_next: fn(T, T) -> Bool) -> Bool {
  every later in 1..items.size {
    any at in 0..later { are_next(items[at], items[later]) }
  }
}

// If no step crosses a boundary, the whole route is on one side of it.
proof fn route_stays_on_one_side<T: Exact>(
  items: [T],
  are_next: fn(T, T) -> Bool,
  is_inside: fn(T) -> Bool,
) {
  require is_route(items, are_next)
  require every a in items {
    every b in items {
      if are_next(a, b) { is_inside(a) == is_inside(b) }
    }
  }

  claim every item in items { is_inside(item) == is_inside(items[0]) }

  if not items.is_empty() {
    route_stays_on_one_side(items[..items.size - 1], are_next, is_inside)
  }
}

data Route { nodes: List<Node> }

// Some route has just these nodes.
spec fn hang_together(nodes: [Node], graph: MatchGraph, rulings: Rulings) -> Bool {
  opaque
  any route: Route { route.visits(nodes, graph, rulings) }
}

spec fn Route.visits(self, nodes: [Node], graph: MatchGraph, rulings: Rulings) -> Bool {
  is_route(@nodes, (a, b) => are_neighbors(a, b, graph, rulings))
    and every node: Node { @nodes.has(node) == nodes.has(node) }
}

proof fn route_grows(
  found: Set<Node>,
  before: Set<Node>,
  at: Int,
  graph: MatchGraph,
  rulings: Rulings,
) {
  require 0 <= at < before.size
    and grows_by_neighbors(found, before, before.key_at(at), graph, rulings)
  require is_route(before.keys(), (a, b) => are_neighbors(a, b, graph, rulings))
  claim is_route(found.keys(), (a, b) => are_neighbors(a, b, graph, rulings))
}

proof fn route_holds_together(route: [Node], nodes: [Node], graph: MatchGraph, rulings: Rulings) {
  require Route { nodes: route }.visits(nodes, graph, rulings)
  claim hang_together(nodes, graph, rulings)
}

proof fn are_on_one_side(nodes: [Node], closed: [Node], graph: MatchGraph, rulings: Rulings) {
  require hang_together(nodes, graph, rulings) and are_closed(closed, graph, rulings)
  claim every node in nodes { closed.has(node) == closed.has(nodes[0]) }

  unfold hang_together(nodes, graph, rulings)
  prove every route: Route {
    if route.visits(nodes, graph, rulings) {
      every node in nodes { closed.has(node) == closed.has(nodes[0]) }
    }
  } by {
    route_stays_on_one_side(
      route.nodes,
      (a, b) => are_neighbors(a, b, graph, rulings),
      node => closed.has(node),
    )
  }
}
