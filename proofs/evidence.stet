// Why what holds of the links that were chosen holds of the evidence that a caller is given.

part of clusters

proof fn derived_evidence_leaves_books_apart(
  derivation: Derivation,
  catalog: Catalog,
  group: Group,
  at: Size,
  a: Text,
  b: Text,
) {
  spec cluster = catalog.directory.cluster_for(group)

  require group.shows(cluster, catalog.graph) and not cluster.members.is_empty()
  require derivation.fits(catalog.graph, catalog.rulings)
    and derivation.gives(cluster, catalog.graph)
  require a < b and catalog.has_two_books(a, b)
  require at < group.evidence.size and linking.is_circumstantial(group.evidence[at].basis)

  claim are_linked(group.evidence[..at + 1], a, b) == are_linked(group.evidence[..at], a, b)

  spec ids = derivation.ids
  unfold derivation.gives(cluster, catalog.graph)
  if ids.find(group.members[0]) is some(root) {
    spec links = derivation.links_around(root)
    regrouping.derived_books_stay_apart(derivation, root, catalog.graph, catalog.rulings)

    // The evidence is the derivation's links around any one member, under other names.
    prove names_links(group.evidence, links, ids)
    linked_by_position(group.evidence[..at], links[..at], ids)
    linked_by_position(group.evidence[..at + 1], links[..at + 1], ids)
    if ids.find(a) is some(first) and ids.find(b) is some(second) {
      linking.link_leaves_books_apart(links, at, first, second, derivation.profiles)
    }
  }
}

spec fn Catalog.mixes_years(self, earlier: [Link], link: Link, x: i32, y: i32) -> Bool {
  @links_to_year(earlier, link.first, x)
    and @links_to_year(earlier, link.second, y)
    and not @links_to_year(earlier, link.first, y)
    and not @links_to_year(earlier, link.second, x)
}

proof fn years_by_position(
  catalog: Catalog,
  earlier: [Link],
  links: [Edge],
  ids: [Text],
  profiles: [Profile?],
  record: Size,
) {
  require names_links(earlier, links, ids) and ids.strictly_sorted((a, b) => a < b)
  require record < ids.size and profiles.size == ids.size
  require every at, id in ids { identical(profiles[at], catalog.profile_of(id)) }
  claim every year: i32 {
    catalog.links_to_year(earlier, ids[record], year)
      == linking.has_year(links, record, year, profiles)
  }

  linked_by_position(earlier, links, ids)
}

proof fn derived_evidence_mixes_no_years(
  derivation: Derivation,
  catalog: Catalog,
  group: Group,
  at: Size,
  x: i32,
  y: i32,
) {
  spec cluster = catalog.directory.cluster_for(group)

  require group.shows(cluster, catalog.graph) and not cluster.members.is_empty()
  require derivation.fits(catalog.graph, catalog.rulings)
    and derivation.gives(cluster, catalog.graph)
  require at < group.evidence.size and linking.is_circumstantial(group.evidence[at].basis)
  require (Int(x) - y).abs() > 1

  claim not catalog.mixes_years(group.evidence[..at], group.evidence[at], x, y)

  spec (ids, profiles) = (derivation.ids, derivation.profiles)
  unfold derivation.gives(cluster, catalog.graph)
  if ids.find(group.members[0]) is some(root) {
    spec links = derivation.links_around(root)
    prove names_links(group.evidence, links, ids)
    linking.chosen_mix_no_years(
      derivation.links, derivation.edges, profiles, derivation.apart, root, at, x, y,
    )
    years_by_position(catalog, group.evidence[..at], links[..at], ids, profiles, links[at].first)
    years_by_position(catalog, group.evidence[..at], links[..at], ids, profiles, links[at].second)
  }
}

proof fn derived_matches_link_no_ties(
  derivation: Derivation,
  catalog: Catalog,
  group: Group,
  a: Text,
  b: Text,
) {
  spec cluster = catalog.directory.cluster_for(group)

  require group.shows(cluster, catalog.graph) and not cluster.members.is_empty()
  require derivation.fits(catalog.graph, catalog.rulings)
    and derivation.gives(cluster, catalog.graph)
  require a != b and are_linked_by_matches(group.evidence, a, b)

  claim not catalog.rulings.imply(a, b, :same)

  spec ids = derivation.ids
  unfold derivation.gives(cluster, catalog.graph)
  if ids.find(group.members[0]) is some(root) {
    spec links = derivation.links_around(root)
    prove names_links(group.evidence, links, ids)
    evidence.matches_keep_their_names(group.evidence, links, ids)
    linked_by_position(
      group.evidence.filter(link => link.basis is :matched(_)),
      linking.matches_among(links),
      ids,
    )
    if ids.find(a) is some(first) and ids.find(b) is some(second) {
      regrouping.matched_are_not_tied(
        derivation, root, first, second, catalog.graph, catalog.rulings,
      )
    }
  }
}

proof fn matches_link_no_ties(catalog: Catalog, group: Group, a: Text, b: Text) {
  require catalog.has_group(group) and a != b and are_linked_by_matches(group.evidence, a, b)
  claim not catalog.rulings.imply(a, b, :same)

  groups.group_is_sound(catalog.directory, group, catalog.graph, catalog.rulings)
  spec cluster = catalog.directory.cluster_for(group)
  prove every derivation: Derivation {
    if derivation.fits(catalog.graph, catalog.rulings)
        and derivation.gives(cluster, catalog.graph) {
      not catalog.rulings.imply(a, b, :same)
    }
  } by {
    derived_matches_link_no_ties(derivation, catalog, group, a, b)
  }
}

proof fn derived_link_is_between_members(
  derivation: Derivation,
  catalog: Catalog,
  group: Group,
  at: Size,
) {
  spec cluster = catalog.directory.cluster_for(group)

  require group.shows(cluster, catalog.graph) and not cluster.members.is_empty()
  require derivation.gives(cluster, catalog.graph) and at < group.evidence.size
  require catalog.has_record(group.evidence[at].first)
    and catalog.has_record(group.evidence[at].second)

  claim group.members.has(group.evidence[at].first) and group.members.has(group.evidence[at].second)

  spec ids = derivation.ids
  if ids.find(group.members[0]) is some(root) {
    spec links = derivation.links_around(root)
    prove names_links(group.evidence, links, ids)
    prove derivation.links.has(links[at])
      and linking.connects(derivation.links, root, links[at].first)
    linking.links_connect_their_ends(derivation.links)
    prove linking.connects(derivation.links, root, links[at].second)
  }
}

proof fn match_is_between_members(catalog: Catalog, group: Group, link: Link) {
  require catalog.has_group(group) and group.evidence.has(link) and link.basis is :matched(_)
  claim link.first != link.second
    and group.members.has(link.first)
    and group.members.has(link.second)

  groups.group_is_sound(catalog.directory, group, catalog.graph, catalog.rulings)
  evidence_is_true(catalog, group, link)
  spec cluster = catalog.directory.cluster_for(group)
  if group.evidence.find(link) is some(at) {
    prove every derivation: Derivation {
      if derivation.gives(cluster, catalog.graph) {
        group.members.has(link.first) and group.members.has(link.second)
      }
    } by {
      derived_link_is_between_members(derivation, catalog, group, at)
    }
  }
}
