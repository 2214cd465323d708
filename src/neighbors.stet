// Lets routers know the routers that they're linked to.
//
// A link can be far longer than the shortest path between its ends, so an entry for it can break
// the promise that no route is over three times the shortest. Just those entries are left out.
part proofs/neighbors

import parallel
import ./definitions {
  are_all_allowed, are_allowed, is_overlong, is_overlong_for, is_stranger, passes,
}
import ./guarantee { longest_path }
import ./label { Home }
import ./network { Length, Link, Network, Router }
import ./paths { distance, unreachable }
import ./route
import ./routing_table { has_no_repeats }
import ./scheme { Scheme }
import ./shortest

pub fn introduce(network: Network, edit scheme: Scheme) {
  proved require scheme.is_for(network) and scheme.is_plain()
  claim scheme.landmarks == old scheme.landmarks and scheme.labels == old scheme.labels

  // This is all that guarantee.stet needs, so every packet still arrives within three times.
  claim scheme.is_for(network)

  // No route is longer than it was.
  claim every source: Router, destination: Router {
    if route.follow(network, old scheme, source, destination) returns before
        and route.follow(network, scheme, source, destination) returns after
        and distance(network, source, destination) <= longest_path {
      after.length <= before.length
    }
  }

  // A neighbor is only left out if its link would take some packet over three times.
  claim every to in 0..network.size() {
    are_all_allowed(network, scheme.landmarks, scheme.home_of(to), scheme.directs[to], Router(to))
  }

  // No table has two entries for one router, both in its cluster or one as a landmark.
  claim every table in scheme.tables { has_no_repeats(table.contents.cluster) }
  claim every table in scheme.tables {
    every entry in table.contents.cluster { not scheme.landmarks.has(entry.destination) }
  }

  directs = parallel.filled_by(network.size(), to => direct_links(network, scheme, Router(to)))
  scheme.add_direct_links(network, directs)
  proof clusters_have_no_landmark(network, scheme)
}

// Returns the neighbors that are to get an entry for the destination, with their links' lengths.
fn direct_links(network: Network, scheme: Scheme, destination: Router) -> Map<Router, Length> {
  proved require scheme.is_for(network) and scheme.is_plain() and destination < network.size()
  spec nearest = scheme.home_of(destination)
  claim are_allowed(network, scheme.landmarks, nearest, result, destination)
  claim are_all_allowed(network, scheme.landmarks, nearest, result, destination)

  var direct = Map<Router, Length>()
  proof strangers_are_known(network, scheme, destination)

  // Every router already has an entry for a landmark, and for all in a part that has no landmark.
  home = scheme.labels[destination].home else return direct
  landmark = scheme.landmarks[home.landmark]
  if landmark == destination { return direct }

  // `excess` is the most by which a link is longer than the way around, through the landmark.
  radius = distance_to_home(network, scheme, home, destination)
  var excess = 0
  for done, link in network.links(destination) {
    invariant excess >= 0 and (excess == 0 or radius + excess < 1 << 33)
    invariant are_within(network, scheme.landmarks, landmark, direct, destination, excess)
    invariant every i in 0..done {
      is_settled(network, scheme.landmarks, direct, destination, network.rows()[destination][i])
    }

    proof {
      paths.link_joins_its_ends(network, destination, link)
      paths.triangle(network, link.to, destination, landmark)
      paths.triangle(network, link.to, landmark, destination)
    }

    if scheme.tables[link.to].cluster_port(destination) is not none { continue }
    if link.length > radius {
      around = distance_to_home(network, scheme, home, link.to) + radius

      // The neighbor's own packets rule this one out, which keeps the search below small.
      if link.length > 3 * around { continue }
      excess = max(excess, link.length - around)
    }

    direct[link.to] = link.length
  }

  // From d away, a route is at most d + 2 * radius + excess. So only nearby sources can be over 3d.
  spec offered = direct
  if excess > 0 {
    limit = radius + excess.ceil_div(2)
    sources = shortest.distances_below(network, destination, limit)
    area = Area { destination: proof_only(destination), home, radius, sources }
    proof area_is_right(network, scheme, area, limit)
    leave_out_overlong(network, scheme, area, edit direct)
  }

  proof links_are_right(network, scheme.landmarks, landmark, destination, offered, direct, excess)
  direct
}

fn distance_to_home(network: Network, scheme: Scheme, home: Home, from: Router) -> Int {
  proved require scheme.is_for(network) and 0 <= home.landmark < scheme.landmarks.size
  spec landmark = scheme.landmarks[home.landmark]
  proved require distance(network, from, landmark) < unreachable
  claim result == distance(network, from, landmark)

  var at = from, length = 0
  loop {
    invariant length >= 0
      and length + distance(network, at, landmark) == distance(network, from, landmark)

    link = link_toward(network, scheme, home, at) else return length
    length += link.length
    at = link.to
  }
}

// Returns none at the landmark itself.
fn link_toward(network: Network, scheme: Scheme, home: Home, at: Router) -> Link? {
  proved require scheme.is_for(network) and 0 <= home.landmark < scheme.landmarks.size
  spec landmark = scheme.landmarks[home.landmark]
  proved require distance(network, at, landmark) < unreachable
  claim if at == landmark {
    result is none
  } else {
    result == paths.lowest_link(network, at, landmark)
  }

  table = scheme.tables[at]
  proof unfold definitions.knows_landmarks(network, scheme.landmarks, at, table.contents)
  port = try table.landmark_port(home.landmark)
  network.links(at)[port]
}

// A destination's landmark and its distance from it, and the distance to it from each router
// nearby.
data Area { destination: ProofOnly<Router>, home: Home, radius: Int, sources: Map<Router, Int> }

// Leaving out a link sends its packets on toward the landmark, where they may make another link
// overlong. It never relieves one, so what's left doesn't depend on the order.
fn leave_out_overlong(
  network: Network,
  scheme: Scheme,
  area: Area,
  edit direct: Map<Router, Length>,
) {
  proved require scheme.is_for(network) and area.is_for(network, scheme)
  spec landmark = scheme.landmarks[area.home.landmark]
  spec destination = area.destination
  claim is_thinned(network, landmark, destination, old direct, direct)
  claim every source: Router {
    if area.sources.has(source) { is_safe_from(network, landmark, direct, destination, source) }
  }

  loop {
    invariant is_thinned(network, landmark, destination, old direct, direct)

    count = direct.size
    spec first = direct
    for source, _ in area.sources {
      invariant direct.size < count or identical(direct, first)
      invariant every done: Router {
        if direct.size == count and area.sources.has(done) and not _rest.has(done) {
          is_safe_from(network, landmark, direct, destination, done)
        }
      }

      neighbor = overlong_link(network, scheme, area, direct, source) else continue
      spec was = direct
      direct.swap_remove(neighbor)
      proof link_is_left_out(
        network,
        landmark,
        destination,
        old direct,
        was,
        direct,
        neighbor,
        source,
      )
    }

    if direct.size == count { return }
  }
}

// Returns the neighbor whose direct link the packet from `source` takes, if that's overlong for it.
fn overlong_link(
  network: Network,
  scheme: Scheme,
  area: Area,
  direct: Map<Router, Length>,
  source: Router,
) -> Router? {
  proved require scheme.is_for(network) and area.is_for(network, scheme)
  proved require area.sources.has(source)
  spec landmark = scheme.landmarks[area.home.landmark]
  spec destination = area.destination
  claim match result {
    some(to) => direct.get(to) is some(length)
      and is_overlong_for(network, landmark, direct, destination, Link { to, length }, source)
    none => is_safe_from(network, landmark, direct, destination, source)
  }

  var at = source, length = 0
  loop {
    invariant length >= 0
      and length + distance(network, at, landmark) == distance(network, source, landmark)
    invariant every via: Router {
      if direct.has(via) {
        passes(network, landmark, direct, destination, source, via)
          == passes(network, landmark, direct, destination, at, via)
      }
    }

    proof passing_takes_a_step(network, landmark, direct, destination, at)
    if direct.get(at) is some(last) {
      return if length + last > 3 * area.sources[source] { at } else { none }
    }

    // This says whether the destination is in the cluster, much faster than the table does.
    if area.sources.get(at) is some(least) and least < area.radius { return none }
    link = try link_toward(network, scheme, area.home, at)
    length += link.length
    at = link.to
  }
}
