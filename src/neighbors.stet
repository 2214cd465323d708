// Lets routers know the routers that they're linked to.
//
// A link can be longer than the route that a router already has to its other end, and then an entry
// for it would only make routes longer. Just those entries are left out.
part proofs/neighbors

import parallel
import ./definitions { has_every_allowed_link, has_only_allowed_links, is_stranger, route_length }
import ./guarantee { longest_path }
import ./label { Home }
import ./network { Length, Link, Network, Router }
import ./paths { distance, unreachable }
import ./route
import ./routing_table { has_no_repeats }
import ./scheme { Scheme }

pub fn introduce(network: Network, edit scheme: Scheme) {
  proved require scheme.is_for(network) and scheme.has_no_direct_links()
  claim scheme.landmarks == old scheme.landmarks and scheme.labels == old scheme.labels

  // This is all that guarantee.stet needs, so every packet still arrives within three times.
  claim scheme.is_for(network)

  // No route is longer than it was.
  claim every source: Router, destination: Router {
    if route.follow(network, old scheme, source, destination) returns before
        and route.follow(network, scheme, source, destination) returns after
        and distance(network, source, destination) <= longest_path {
      after.length <= before.length
    }
  }

  // A neighbor is only left out if its link is longer than the route that it would replace.
  claim every to in 0..network.size() {
    has_every_allowed_link(
      network,
      scheme.landmarks,
      scheme.nearest_to(to),
      scheme.directs[to],
      Router(to),
    )
  }

  // No table has two entries for one router, both in its cluster or one as a landmark.
  claim every table in scheme.tables { has_no_repeats(table.contents.cluster) }
  claim every table in scheme.tables {
    every entry in table.contents.cluster { not scheme.landmarks.has(entry.destination) }
  }

  directs = parallel.filled_by(network.size(), to => direct_links(network, scheme, Router(to)))
  scheme.add_direct_links(network, directs)
  proof clusters_have_no_landmark(network, scheme)
}

// Returns the neighbors that are to get an entry for the destination, with their links' lengths.
fn direct_links(network: Network, scheme: Scheme, destination: Router) -> Map<Router, Length> {
  proved require scheme.is_for(network)
    and scheme.has_no_direct_links()
    and destination < network.size()
  spec nearest = scheme.nearest_to(destination)
  claim has_only_allowed_links(network, scheme.landmarks, nearest, result, destination)
  claim has_every_allowed_link(network, scheme.landmarks, nearest, result, destination)

  var direct = Map<Router, Length>()
  proof strangers_are_known(network, scheme, destination)

  // Every router already has an entry for a landmark, and for all in a part that has no landmark.
  home = scheme.labels[destination].home else return direct
  landmark = scheme.landmarks[home.landmark]
  if landmark == destination { return direct }

  radius = distance_to_landmark(network, scheme, home, destination)
  for done, link in network.links(destination) {
    invariant every i in 0..done {
      seen = network.rows()[destination][i]
      direct.has(seen.to)
        or not is_stranger(network, scheme.landmarks, seen.to, destination)
        or seen.length > route_length(network, landmark, seen.to, destination)
    }

    if scheme.tables[link.to].cluster_port(destination) is not none { continue }
    if is_within_route(network, scheme, destination, home, radius, link) {
      direct[link.to] = link.length
    }
  }

  direct
}

// Whether the destination's link is no longer than the route from its far end.
fn is_within_route(
  network: Network,
  scheme: Scheme,
  destination: Router,
  home: Home,
  radius: Int,
  link: Link,
) -> Bool {
  proved require scheme.is_for(network)
    and scheme.has_no_direct_links()
    and destination < network.size()
  proved require scheme.labels[destination].home == home
    and 0 <= home.landmark < scheme.landmarks.size
  spec landmark = scheme.landmarks[home.landmark]
  proved require network.rows()[destination].has(link)
  proved require radius == distance(network, landmark, destination)
    and radius <= distance(network, link.to, destination)
  claim result == (link.length <= route_length(network, landmark, link.to, destination))

  proof {
    paths.link_joins_its_ends(network, destination, link)
    paths.same_both_ways(network, landmark, destination)
    paths.triangle(network, link.to, destination, landmark)
    guarantee.route_is_between(network, landmark, link.to, destination)
  }

  // The route is at least the radius, and at most the way through the landmark. Those settle most
  // links, and cost less to find than following a packet does.
  if link.length <= radius { return true }
  if link.length > distance_to_landmark(network, scheme, home, link.to) + radius { return false }
  link.length <= route.follow(network, scheme, link.to, destination).length
}

fn distance_to_landmark(network: Network, scheme: Scheme, home: Home, from: Router) -> Int {
  proved require scheme.is_for(network) and 0 <= home.landmark < scheme.landmarks.size
  spec landmark = scheme.landmarks[home.landmark]
  proved require distance(network, from, landmark) < unreachable
  claim result == distance(network, from, landmark)

  var at = from, length = 0
  loop {
    invariant length >= 0
      and length + distance(network, at, landmark) == distance(network, from, landmark)

    link = link_toward(network, scheme, home, at) else return length
    length += link.length
    at = link.to
  }
}

// Returns none at the landmark itself.
fn link_toward(network: Network, scheme: Scheme, home: Home, at: Router) -> Link? {
  proved require scheme.is_for(network) and 0 <= home.landmark < scheme.landmarks.size
  spec landmark = scheme.landmarks[home.landmark]
  proved require distance(network, at, landmark) < unreachable
  claim if at == landmark {
    result is none
  } else {
    result == paths.lowest_link(network, at, landmark)
  }

  table = scheme.tables[at]
  proof unfold definitions.knows_landmarks(network, scheme.landmarks, at, table.contents)
  port = try table.landmark_port(home.landmark)
  network.links(at)[port]
}
