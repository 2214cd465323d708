part of neighbors

// What the plain tables say

proof fn strangers_are_known(network: Network, scheme: Scheme, destination: Router) {
  require scheme.is_for(network), scheme.is_plain(), destination < network.size()

  nearest = scheme.home_of(destination)
  links = network.rows()[destination]
  claim (nearest is none) == (scheme.labels[destination].home is none)
  claim if nearest is some(landmark) {
    distance(network, destination, landmark) == distance(network, landmark, destination)
      and distance(network, landmark, destination) < unreachable
  }

  claim every link in links {
    link.to < network.size()
      and is_stranger(network, scheme.landmarks, link.to, destination)
        == (nearest is not none
          and nearest != destination
          and every entry in scheme.tables[link.to].contents.cluster {
            entry.destination != destination
          })
  } by {
    stranger_is_known(network, scheme, destination, link)
  }

  if nearest is some(landmark) { paths.same_both_ways(network, landmark, destination) }
}

proof fn stranger_is_known(network: Network, scheme: Scheme, destination: Router, link: Link) {
  require scheme.is_for(network), scheme.is_plain(), destination < network.size()
  require network.rows()[destination].has(link)

  nearest = scheme.home_of(destination)
  claim link.to < network.size()
  claim is_stranger(network, scheme.landmarks, link.to, destination)
    == (nearest is not none
      and nearest != destination
      and every entry in scheme.tables[link.to].contents.cluster {
        entry.destination != destination
      })

  paths.link_joins_its_ends(network, destination, link)
  cluster = scheme.tables[link.to].contents.cluster
  unfold definitions.is_label(network, scheme.landmarks, destination, scheme.labels[destination])
  unfold definitions.is_wider_cluster(network, scheme.landmarks, scheme.directs, link.to, cluster)
  paths.only_itself_is_at_zero(network, destination, destination)
}

proof fn clusters_have_no_landmark(network: Network, scheme: Scheme) {
  require scheme.is_for(network)
  claim every router, table in scheme.tables {
    every entry in table.contents.cluster { not scheme.landmarks.has(entry.destination) }
  } by {
    entry_is_no_landmark(network, scheme, Router(router), entry.destination)
  }
}

proof fn entry_is_no_landmark(network: Network, scheme: Scheme, router: Router, to: Router) {
  require scheme.is_for(network), router < network.size()

  cluster = scheme.tables[router].contents.cluster

  require any entry in cluster { entry.destination == to }

  claim not scheme.landmarks.has(to)

  unfold definitions.is_wider_cluster(network, scheme.landmarks, scheme.directs, router, cluster)
  paths.only_itself_is_at_zero(network, to, to)
  paths.same_both_ways(network, router, to)
  if to < network.size() {
    unfold are_allowed(network, scheme.landmarks, scheme.home_of(to), scheme.directs[to], to)
  }
}

// Offering the links

// Whether each is a real link from a stranger, and no more than `excess` longer than the way
// around.
spec fn are_within(
  network: Network,
  landmarks: [Router],
  landmark: Router,
  direct: Map<Router, Length>,
  destination: Router,
  excess: Int,
) -> Bool {
  every from: Router {
    if direct.get(from) is some(length) {
      network.rows().get(destination) is some(links)
        and links.has(Link { to: from, length })
        and is_stranger(network, landmarks, from, destination)
        and length
          <= distance(network, from, landmark) + distance(network, landmark, destination) + excess
    }
  }
}

// Whether the link is offered, or isn't needed, or is overlong for its own far end.
spec fn is_settled(
  network: Network,
  landmarks: [Router],
  direct: Map<Router, Length>,
  destination: Router,
  link: Link,
) -> Bool {
  direct.has(link.to)
    or not is_stranger(network, landmarks, link.to, destination)
    or link.length > 3 * distance(network, link.to, destination)
}

// Leaving links out

spec fn Area.is_for(self, network: Network, scheme: Scheme) -> Bool {
  destination: Router = @destination
  scheme.landmarks.get(@home.landmark) is some(landmark)
    and @radius == distance(network, landmark, destination)
    and every router: Router {
      match @sources.get(router) {
        some(least) => least == distance(network, router, destination)
          and distance(network, router, landmark) < unreachable
        none => distance(network, router, destination) >= @radius
      }
    }
}

proof fn area_is_right(network: Network, scheme: Scheme, area: Area, limit: Int) {
  require 0 <= area.home.landmark < scheme.landmarks.size

  landmark = scheme.landmarks[area.home.landmark]
  destination = area.destination

  require area.radius == distance(network, landmark, destination), area.radius <= limit <= 1 << 33
  require shortest.are_distances_below(network, destination, limit, area.sources)

  claim area.is_for(network, scheme)

  paths.same_both_ways(network, landmark, destination)
  prove every router: Router {
    distance(network, router, landmark) <= distance(network, router, destination) + area.radius
  } by {
    paths.triangle(network, router, destination, landmark)
  }
}

spec fn is_safe_from(
  network: Network,
  landmark: Router,
  direct: Map<Router, Length>,
  destination: Router,
  source: Router,
) -> Bool {
  every to: Router {
    if direct.get(to) is some(length) {
      not is_overlong_for(network, landmark, direct, destination, Link { to, length }, source)
    }
  }
}

// Whether `kept` is `offered` without some links that are overlong.
spec fn is_thinned(
  network: Network,
  landmark: Router,
  destination: Router,
  offered: Map<Router, Length>,
  kept: Map<Router, Length>,
) -> Bool {
  opaque
  every to: Router {
    kept.get(to) == offered.get(to)
      or (not kept.has(to)
        and offered.get(to) is some(length)
        and is_overlong(network, landmark, kept, destination, Link { to, length }))
  }
}

proof fn passing_takes_a_step(
  network: Network,
  landmark: Router,
  direct: Map<Router, Length>,
  destination: Router,
  at: Router,
) {
  require distance(network, at, landmark) < unreachable

  goes_on = at != landmark
    and not direct.has(at)
    and distance(network, at, destination) >= distance(network, landmark, destination)

  claim every via: Router {
    passes(network, landmark, direct, destination, at, via)
      == (at == via
        or (goes_on
          and passes(
            network,
            landmark,
            direct,
            destination,
            paths.lowest_link(network, at, landmark).to,
            via,
          )))
  }
}

proof fn fewer_links_stop_fewer_packets(
  network: Network,
  landmark: Router,
  destination: Router,
  more: Map<Router, Length>,
  fewer: Map<Router, Length>,
  at: Router,
  via: Router,
) {
  require every router: Router { more.has(router) or not fewer.has(router) }
  require passes(network, landmark, more, destination, at, via)
  claim passes(network, landmark, fewer, destination, at, via)
  decreases distance(network, at, landmark)

  if at != via {
    next = paths.lowest_link(network, at, landmark).to
    fewer_links_stop_fewer_packets(network, landmark, destination, more, fewer, next, via)
  }
}

proof fn link_is_left_out(
  network: Network,
  landmark: Router,
  destination: Router,
  offered: Map<Router, Length>,
  was: Map<Router, Length>,
  kept: Map<Router, Length>,
  to: Router,
  source: Router,
) {
  require is_thinned(network, landmark, destination, offered, was), was.has(to), not kept.has(to)
  require is_overlong_for(network, landmark, was, destination, Link { to, length: was[to] }, source)
  require every other: Router { other == to or kept.get(other) == was.get(other) }
  claim is_thinned(network, landmark, destination, offered, kept)

  prove every at: Router, via: Router {
    if passes(network, landmark, was, destination, at, via) {
      passes(network, landmark, kept, destination, at, via)
    }
  } by {
    fewer_links_stop_fewer_packets(network, landmark, destination, was, kept, at, via)
  }
}

// Why only nearby sources have to be tried.
proof fn far_source_is_safe(
  network: Network,
  landmark: Router,
  direct: Map<Router, Length>,
  destination: Router,
  link: Link,
  source: Router,
  excess: Int,
) {
  radius = distance(network, landmark, destination)
  least = distance(network, source, destination)

  require link.length <= distance(network, link.to, landmark) + radius + excess
  require 2 * least >= 2 * radius + excess or (excess == 0 and source != link.to)

  claim not is_overlong_for(network, landmark, direct, destination, link, source)

  paths.same_both_ways(network, landmark, destination)
  paths.triangle(network, source, destination, landmark)
}

proof fn links_are_right(
  network: Network,
  landmarks: [Router],
  landmark: Router,
  destination: Router,
  offered: Map<Router, Length>,
  kept: Map<Router, Length>,
  excess: Int,
) {
  require destination < network.size(), excess >= 0
  require every other in landmarks {
    distance(network, landmark, destination) <= distance(network, other, destination)
  }

  require are_within(network, landmarks, landmark, offered, destination, excess)
  require every link in network.rows()[destination] {
    is_settled(network, landmarks, offered, destination, link)
  }

  require is_thinned(network, landmark, destination, offered, kept)
  require every source: Router {
    if excess > 0
        and 2 * distance(network, source, destination)
          < 2 * distance(network, landmark, destination) + excess {
      is_safe_from(network, landmark, kept, destination, source)
    }
  }

  claim are_allowed(network, landmarks, landmark, kept, destination)
  claim are_all_allowed(network, landmarks, landmark, kept, destination)

  prove every to: Router, source: Router {
    if kept.get(to) is some(length) {
      not is_overlong_for(network, landmark, kept, destination, Link { to, length }, source)
    }
  } by {
    link = Link { to, length: kept[to] }
    if 2 * distance(network, source, destination)
          >= 2 * distance(network, landmark, destination) + excess
        or (excess == 0 and source != to) {
      far_source_is_safe(network, landmark, kept, destination, link, source, excess)
    }
  }
}
