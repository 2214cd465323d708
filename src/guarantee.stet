// Thorup and Zwick's theorem, for the tables that this program builds and the code that forwards
// its packets. Nothing here is built into the program.
import ./definitions {
  has_only_allowed_links, is_in_cluster, is_label, is_wider_cluster, knows_landmarks, route_length,
}
import ./forwarding
import ./network { Length, Link, Network, Router }
import ./paths { distance, has_path, unreachable }
import ./route { Route, follow }
import ./scheme { Scheme }

// Three times this still fits in an Int. It's over 700 million links of the greatest length.
pub const longest_path = unreachable / 3

// If any path joins two routers, a packet gets from one to the other, by a route that's at most
// three times as long as that path. `Scheme.new` claims that its result `is_for` the network, and
// `neighbors.introduce` that it still is.
pub fn every_packet_arrives(
  network: Network,
  scheme: Scheme,
  source: Router,
  destination: Router,
  _path_length: Int,
) -> Route {
  proved require scheme.is_for(network)
  proved require has_path(network, source, destination, _path_length), _path_length <= longest_path
  claim never panics
  claim terminates
  claim result.has_arrived and result.length <= 3 * _path_length

  proof {
    paths.distance_is_shortest(network, source, destination, _path_length)
    paths.same_both_ways(network, source, destination)
    paths.distance_is_shortest(network, destination, source, _path_length)
  }

  follow(network, scheme, source, destination)
}

// How far a packet still has to travel: straight there from a router that's near the destination or
// has a direct link to it, and from any other by way of the next router toward its landmark.
pub spec fn budget(network: Network, scheme: Scheme, destination: Router, at: Router) -> Int {
  opaque

  claim result >= 0
  decreases distance(network, at, scheme.nearest_to(destination) else 0)

  if at == destination or is_in_cluster(network, scheme.landmarks, at, destination) {
    return distance(network, at, destination)
  }

  if scheme.directs.get(destination)?.get(at) is some(length) { return length }
  landmark = scheme.nearest_to(destination) else return unreachable
  if at == landmark { return distance(network, at, destination) }
  if distance(network, at, landmark) == unreachable { return unreachable }
  link = paths.lowest_link(network, at, landmark)
  link.length + budget(network, scheme, destination, link.to)
}

// If the source is d from the destination and doesn't know it, the landmark is at most d from the
// destination. So it's at most 2d from the source.
pub proof fn budget_starts_within_three(
  network: Network,
  scheme: Scheme,
  source: Router,
  destination: Router,
) {
  require scheme.is_for(network),
    destination < network.size(),
    distance(network, source, destination) <= longest_path
  claim budget(network, scheme, destination, source) <= 3 * distance(network, source, destination)
  claim budget(network, scheme, destination, source)
    <= route_length(network, scheme.nearest_to(destination), source, destination)

  if source == destination or is_in_cluster(network, scheme.landmarks, source, destination) {
    return
  }

  landmark = scheme.nearest_to(destination) else never
  paths.triangle(network, source, destination, landmark)
  paths.same_both_ways(network, destination, landmark)
  route_is_between(network, landmark, source, destination)
  budget_is_within_route(network, scheme, destination, landmark, source)
}

// Without --neighbors, a route is no longer than the way through the landmark.
pub proof fn route_is_between(network: Network, landmark: Router, at: Router, destination: Router) {
  require distance(network, at, landmark) < unreachable
  claim distance(network, at, destination)
    <= route_length(network, landmark, at, destination)
    <= distance(network, at, landmark) + distance(network, landmark, destination)

  decreases distance(network, at, landmark)

  if at == landmark { return }
  link = paths.lowest_link(network, at, landmark)
  paths.link_is_no_shortcut(network, at, link, destination)
  route_is_between(network, landmark, link.to, destination)
}

// A packet keeps to its route without --neighbors until it meets a direct link, which is no longer
// than the rest of that route.
proof fn budget_is_within_route(
  network: Network,
  scheme: Scheme,
  destination: Router,
  landmark: Router,
  at: Router,
) {
  require scheme.is_for(network), destination < network.size()
  require scheme.nearest_to(destination) == landmark, distance(network, at, landmark) < unreachable
  claim budget(network, scheme, destination, at) <= route_length(network, landmark, at, destination)

  decreases distance(network, at, landmark)

  unfold is_label(network, scheme.landmarks, destination, scheme.labels[destination])
  unfold has_only_allowed_links(
    network,
    scheme.landmarks,
    landmark,
    scheme.directs[destination],
    destination,
  )
  unfold budget(network, scheme, destination, at)
  if at == landmark { return }
  link = paths.lowest_link(network, at, landmark)
  budget_is_within_route(network, scheme, destination, landmark, link.to)
}

// Whether the router delivers the packet at its destination, or else sends it over a link that
// lowers the budget by at least its length.
pub spec fn is_progress(
  network: Network,
  scheme: Scheme,
  destination: Router,
  at: Router,
  decision: forwarding.Decision,
) -> Bool {
  match decision {
    :deliver => at == destination
    :drop => false
    :send(port, _) => network.rows().get(at) is some(links)
      and links.get(port) is some(link)
      and link.to < network.size()
      and link.length + budget(network, scheme, destination, link.to)
        <= budget(network, scheme, destination, at)
      and routers_left(network, scheme, destination, link.to)
        < routers_left(network, scheme, destination, at)
  }
}

pub proof fn decision_is_right(
  network: Network,
  scheme: Scheme,
  destination: Router,
  at: Router,
  decision: forwarding.Decision,
) {
  require scheme.is_for(network), destination < network.size(), at < network.size()

  label = scheme.labels[destination]
  lookup = forwarding.look_up(scheme.tables[at], label)

  require forwarding.look_up(scheme.tables[at], label) returns _,
    decision == forwarding.choose(lookup, label)

  claim (decision is :deliver) == (at == destination)
  claim if budget(network, scheme, destination, at) < unreachable {
    is_progress(network, scheme, destination, at, decision)
  }

  if budget(network, scheme, destination, at) < unreachable {
    each_hop_is_progress(network, scheme, destination, at, lookup)
  }
}

proof fn each_hop_is_progress(
  network: Network,
  scheme: Scheme,
  destination: Router,
  at: Router,
  lookup: forwarding.Lookup,
) {
  require scheme.is_for(network), destination < network.size(), at < network.size()

  label = scheme.labels[destination]
  contents = scheme.tables[at].contents

  require budget(network, scheme, destination, at) < unreachable,
    forwarding.is_lookup(contents, label, lookup)

  claim is_progress(network, scheme, destination, at, forwarding.choose(lookup, label))

  unfold knows_landmarks(network, scheme.landmarks, at, contents)
  unfold is_wider_cluster(network, scheme.landmarks, scheme.directs, at, contents.cluster)
  unfold budget(network, scheme, destination, at)
  if at == destination { return }
  prove (lookup.cluster_port is not none)
    == (is_in_cluster(network, scheme.landmarks, at, destination)
      or scheme.directs[destination].has(at))
  unfold is_label(network, scheme.landmarks, destination, label)
  if forwarding.choose(lookup, label) is :send(port, reason) {
    link = network.rows()[at][port]
    paths.link_joins_its_ends(network, at, link)
    if reason is :up and label.home is some(home) {
      paths.first_port_has_lowest_link(network, at, port, scheme.landmarks[home.landmark])
    }

    paths.only_itself_is_at_zero(network, link.to, destination)
    no_router_comes_twice(network, scheme, destination, at, link.to)
  }
}

// Each hop takes just its own length off what `route_length` says is left.
pub proof fn route_length_is_right(
  network: Network,
  scheme: Scheme,
  destination: Router,
  at: Router,
  decision: forwarding.Decision,
) {
  require scheme.is_for(network), destination < network.size(), at < network.size()

  label = scheme.labels[destination]
  lookup = forwarding.look_up(scheme.tables[at], label)
  nearest = scheme.nearest_to(destination)

  require forwarding.look_up(scheme.tables[at], label) returns _,
    decision == forwarding.choose(lookup, label),
    budget(network, scheme, destination, at) < unreachable,
    scheme.has_no_direct_links()

  claim route_length(network, nearest, at, destination) == match decision {
    :send(port, _) => {
      link = network.rows()[at][port]
      link.length + route_length(network, nearest, link.to, destination)
    }
    else => 0
  }

  decision_is_right(network, scheme, destination, at, decision)
  contents = scheme.tables[at].contents
  unfold knows_landmarks(network, scheme.landmarks, at, contents)
  unfold is_wider_cluster(network, scheme.landmarks, scheme.directs, at, contents.cluster)
  unfold is_label(network, scheme.landmarks, destination, label)
  paths.only_itself_is_at_zero(network, at, destination)
  if decision is :send(port, reason) {
    prove (lookup.cluster_port is not none)
      == is_in_cluster(network, scheme.landmarks, at, destination)
  }
}

// How many routers the packet could still visit, given that its budget falls at each hop.
pub spec fn routers_left(network: Network, scheme: Scheme, destination: Router, at: Router) -> Int {
  opaque

  claim 0 <= result <= network.size()

  range_list(0, network.size()).count(
    router => budget(network, scheme, destination, Router(router))
      <= budget(network, scheme, destination, at)
  )
}

proof fn no_router_comes_twice(
  network: Network,
  scheme: Scheme,
  destination: Router,
  at: Router,
  next: Router,
) {
  require at < network.size()
  require budget(network, scheme, destination, next) < budget(network, scheme, destination, at)
  claim routers_left(network, scheme, destination, next)
    < routers_left(network, scheme, destination, at)

  prove range_list(0, network.size())[at] == at
}
