// Why what holds of the links that were chosen holds of the evidence that a caller is given.

part of clusters

proof fn derived_evidence_leaves_books_apart(
  derivation: Derivation,
  catalog: Catalog,
  group: Group,
  at: Size,
  a: Text,
  b: Text,
) {
  spec cluster = catalog.directory.cluster_for(group)

  require group.shows(cluster, catalog.graph) and not cluster.members.is_empty()
  require derivation.fits(catalog.graph, catalog.rulings)
    and derivation.gives(cluster, catalog.graph)
  require a < b and catalog.has_two_books(a, b)
  require at < group.evidence.size and linking.is_circumstantial(group.evidence[at].basis)

  claim are_linked(group.evidence[..at + 1], a, b) == are_linked(group.evidence[..at], a, b)

  spec ids = derivation.ids
  unfold derivation.gives(cluster, catalog.graph)
  if ids.find(group.members[0]) is some(root) {
    spec links = derivation.links_around(root)
    regrouping.derived_books_stay_apart(derivation, root, catalog.graph, catalog.rulings)

    // The evidence is the derivation's links around any one member, under other names.
    prove names_links(group.evidence, links, ids)
    linked_by_position(group.evidence[..at], links[..at], ids)
    linked_by_position(group.evidence[..at + 1], links[..at + 1], ids)
    if ids.find(a) is some(first) and ids.find(b) is some(second) {
      linking.link_leaves_books_apart(links, at, first, second, derivation.profiles)
    }
  }
}
