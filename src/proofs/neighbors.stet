part of neighbors

proof fn strangers_are_known(network: Network, scheme: Scheme, destination: Router) {
  require scheme.is_for(network), scheme.has_no_direct_links(), destination < network.size()

  nearest = scheme.nearest_to(destination)
  links = network.rows()[destination]
  claim (nearest is none) == (scheme.labels[destination].home is none)
  claim if nearest is some(landmark) {
    distance(network, destination, landmark) == distance(network, landmark, destination)
      and distance(network, landmark, destination) < unreachable
  }

  claim every link in links {
    link.to < network.size()
      and is_stranger(network, scheme.landmarks, link.to, destination)
        == (nearest is not none
          and nearest != destination
          and every entry in scheme.tables[link.to].contents.cluster {
            entry.destination != destination
          })
  } by {
    stranger_is_known(network, scheme, destination, link)
  }

  if nearest is some(landmark) { paths.same_both_ways(network, landmark, destination) }
}

proof fn stranger_is_known(network: Network, scheme: Scheme, destination: Router, link: Link) {
  require scheme.is_for(network), scheme.has_no_direct_links(), destination < network.size()
  require network.rows()[destination].has(link)

  nearest = scheme.nearest_to(destination)
  claim link.to < network.size()
  claim is_stranger(network, scheme.landmarks, link.to, destination)
    == (nearest is not none
      and nearest != destination
      and every entry in scheme.tables[link.to].contents.cluster {
        entry.destination != destination
      })

  paths.link_joins_its_ends(network, destination, link)
  cluster = scheme.tables[link.to].contents.cluster
  unfold definitions.is_label(network, scheme.landmarks, destination, scheme.labels[destination])
  unfold definitions.is_wider_cluster(network, scheme.landmarks, scheme.directs, link.to, cluster)
  paths.only_itself_is_at_zero(network, destination, destination)
}

proof fn clusters_have_no_landmark(network: Network, scheme: Scheme) {
  require scheme.is_for(network)
  claim every router, table in scheme.tables {
    every entry in table.contents.cluster { not scheme.landmarks.has(entry.destination) }
  } by {
    entry_is_no_landmark(network, scheme, Router(router), entry.destination)
  }
}

proof fn entry_is_no_landmark(network: Network, scheme: Scheme, router: Router, to: Router) {
  require scheme.is_for(network), router < network.size()

  cluster = scheme.tables[router].contents.cluster

  require any entry in cluster { entry.destination == to }

  claim not scheme.landmarks.has(to)

  unfold definitions.is_wider_cluster(network, scheme.landmarks, scheme.directs, router, cluster)
  paths.only_itself_is_at_zero(network, to, to)
  paths.same_both_ways(network, router, to)
  if to < network.size() {
    unfold has_only_allowed_links(
      network,
      scheme.landmarks,
      scheme.nearest_to(to),
      scheme.directs[to],
      to,
    )
  }
}
