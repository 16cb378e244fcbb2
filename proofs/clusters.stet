// Why a saved group that's been remembered stays traceable.

part of clusters

proof fn nodes_follow_ids(ids: [Text], nodes: [Node], graph: MatchGraph) {
  require ids.is_sorted() and ids.all_distinct(id => id)
  require nodes.size == ids.size and every at, id in ids { graph.find(id) == nodes[at] }
  claim regrouping.are_in_order(nodes, graph)
  claim every id: Text { regrouping.is_among(id, nodes, graph) == ids.has(id) }

  prove every at, node in nodes { node < graph.size() and graph.id(node) == ids[at] }
}

proof fn stays_in(
  saved: SavedGroup,
  old_directory: Directory,
  old_graph: MatchGraph,
  directory: Directory,
  graph: MatchGraph,
) {
  require saved.is_in(old_directory, old_graph) and old_directory.is_tidy(old_graph)
  require directory.keeps_history(old_directory) and graph.keeps_ids(old_graph)
  claim saved.is_in(directory, graph)

  groups.ids_keep_their_members(old_directory, directory, saved.id)
}
