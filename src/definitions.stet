// Thorup and Zwick's definitions, for claims to name. Nothing here runs. `Scheme.is_for` puts them
// together, as the promise about finished tables and labels.
import ./label { Label }
import ./network { Length, Link, Network, Router }
import ./paths { distance, is_way, leads, leads_first, unreachable }
import ./routing_table { Contents, Entry }

// Whether `member` is closer to the router than to any landmark.
pub spec fn is_in_cluster(network: Network, landmarks: [Router], router: Int, member: Int) -> Bool {
  far = distance(network, router, member)
  member != router
    and far < unreachable
    and every landmark in landmarks { far < distance(network, landmark, member) }
}

// Whether the entries are for all of the router's cluster and nothing else, each by a shortest
// path.
pub spec fn is_cluster(
  network: Network,
  landmarks: [Router],
  router: Int,
  entries: [Entry],
) -> Bool {
  opaque
  (every entry in entries {
    is_in_cluster(network, landmarks, router, entry.destination)
      and leads(network, router, entry.port, entry.destination)
  })
    and every member in 0..network.size() {
      if is_in_cluster(network, landmarks, router, member) {
        any entry in entries { entry.destination == member }
      }
    }
}

// Whether the label names the router, a nearest landmark if it has any, and the way down from
// there.
pub spec fn is_label(network: Network, landmarks: [Router], router: Int, label: Label) -> Bool {
  opaque
  label.router == router and match label.home {
    none => every landmark in landmarks { distance(network, landmark, router) == unreachable }
    some(home) => landmarks.get(home.landmark) is some(nearest)
      and distance(network, nearest, router) < unreachable
      and (every landmark in landmarks {
        distance(network, nearest, router) <= distance(network, landmark, router)
      })
      and is_way(network, nearest, home.port_down, router)
  }
}

// Whether a table knows whose it is, and has the lowest port that starts a shortest path to each
// landmark in reach.
pub spec fn knows_landmarks(
  network: Network,
  landmarks: [Router],
  router: Int,
  contents: Contents,
) -> Bool {
  opaque
  range = contents.header.landmarks
  contents.header.router == router
    and contents.landmark_ports.size == range.count
    and 0 <= range.first
    and range.first + range.count <= landmarks.size
    and every number, landmark in landmarks {
      (contents.header.own_landmark == number) == (landmark == router)
        and if landmark != router and distance(network, router, landmark) < unreachable {
          contents.port_toward(number) is some(port)
            and leads_first(network, router, port, landmark)
        }
    }
}

// The length of the route from `at`, given the destination's nearest landmark. It heads for that
// landmark until it's there or is closer to the destination, and then takes a shortest path.
pub spec fn route_length(network: Network, nearest: Router?, at: Int, destination: Int) -> Int {
  opaque

  decreases distance(network, at, nearest else 0)

  direct = distance(network, at, destination)
  landmark = nearest else return direct
  if at == landmark or distance(network, at, landmark) == unreachable { return direct }
  if direct < distance(network, landmark, destination) { return direct }
  link = paths.lowest_link(network, at, landmark)
  link.length + route_length(network, nearest, link.to, destination)
}

// What --neighbors adds. A destination's `direct` has the neighbors that send its packets straight
// over their links, and the lengths of those links.

// Whether the entries are for all of the router's cluster, each by a shortest path, and for the
// other routers that it has a direct link to, each by that link, and for nothing else.
pub spec fn is_wider_cluster(
  network: Network,
  landmarks: [Router],
  directs: [Map<Router, Length>],
  router: Router,
  entries: [Entry],
) -> Bool {
  opaque
  (every entry in entries {
    if is_in_cluster(network, landmarks, router, entry.destination) {
      leads(network, router, entry.port, entry.destination)
    } else {
      network.rows().get(router)?.get(entry.port) is some(link)
        and link.to == entry.destination
        and directs.get(link.to)?.get(router) == link.length
    }
  })
    and every member in 0..network.size() {
      if is_in_cluster(network, landmarks, router, member)
          or directs.get(member)?.get(router) is not none {
        any entry in entries { entry.destination == member }
      }
    }
}

// Whether the router has no entry for the destination without --neighbors.
pub spec fn is_stranger(
  network: Network,
  landmarks: [Router],
  router: Router,
  destination: Router,
) -> Bool {
  not landmarks.has(destination) and not is_in_cluster(network, landmarks, router, destination)
}

// Whether each in `direct` is a real link from a stranger, and is no longer than the stranger's
// route without it.
pub spec fn has_only_allowed_links(
  network: Network,
  landmarks: [Router],
  nearest: Router?,
  direct: Map<Router, Length>,
  destination: Router,
) -> Bool {
  opaque
  every from: Router {
    if direct.get(from) is some(length) {
      network.rows().get(destination) is some(links)
        and links.has(Link { to: from, length })
        and is_stranger(network, landmarks, from, destination)
        and length <= route_length(network, nearest, from, destination)
    }
  }
}

// Whether each link from a stranger is in `direct`, unless it's longer than that route.
pub spec fn has_every_allowed_link(
  network: Network,
  landmarks: [Router],
  nearest: Router?,
  direct: Map<Router, Length>,
  destination: Router,
) -> Bool {
  opaque
  network.rows().get(destination) is some(links) and every link in links {
    if is_stranger(network, landmarks, link.to, destination) and not direct.has(link.to) {
      link.length > route_length(network, nearest, link.to, destination)
    }
  }
}
