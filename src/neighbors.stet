// Lets routers know the routers that they're linked to.
//
// A link can be far longer than the shortest path between its ends, so an entry for it can break
// the promise that no route is over three times the shortest. Just those entries are left out.
import parallel
import ./label { Home }
import ./network { Length, Network, Router }
import ./scheme { Scheme }
import ./shortest

// The scheme has to be as `Scheme.new` made it.
pub fn introduce(network: Network, edit scheme: Scheme) {
  direct = parallel.filled_by(network.size(), to => direct_links(network, scheme, Router(to)))
  scheme.add_direct_links(network, direct)
}

// Returns the neighbors that are to get an entry for the destination, with their links' lengths.
fn direct_links(network: Network, scheme: Scheme, destination: Router) -> Map<Router, Length> {
  var direct = Map<Router, Length>()

  // Every router already has an entry for a landmark, and for all in a part that has no landmark.
  home = scheme.labels[destination].home else return direct
  if scheme.landmarks[home.landmark] == destination { return direct }

  // `excess` is the most by which a link is longer than the way around, through the landmark.
  radius = distance_to_home(network, scheme, home, destination)
  var excess = 0
  for link in network.links(destination) {
    if scheme.tables[link.to].cluster_port(destination) is not none { continue }
    if link.length > radius {
      around = distance_to_home(network, scheme, home, link.to) + radius

      // The neighbor's own packets rule this one out, which keeps the search below small.
      if link.length > 3 * around { continue }
      excess = max(excess, link.length - around)
    }

    direct[link.to] = link.length
  }

  if excess == 0 { return direct }

  // From d away, a route is at most d + 2 * radius + excess. So only nearby sources can be over 3d.
  sources = shortest.distances_below(network, destination, radius + excess.ceil_div(2))
  leave_out_overlong(network, scheme, Area { home, radius, sources }, edit direct)
  direct
}

fn distance_to_home(network: Network, scheme: Scheme, home: Home, from: Router) -> Int {
  var at = from, length = 0
  while scheme.tables[at].landmark_port(home.landmark) is some(port) {
    link = network.links(at)[port]
    length += link.length
    at = link.to
  }

  length
}

// A destination's landmark and its distance from it, and the distance to it from each router
// nearby.
data Area { home: Home, radius: Int, sources: Map<Router, Int> }

// Leaving out a link sends its packets on toward the landmark, where they may make another link
// overlong. It never relieves one, so what's left doesn't depend on the order.
fn leave_out_overlong(
  network: Network,
  scheme: Scheme,
  area: Area,
  edit direct: Map<Router, Length>,
) {
  loop {
    overlong = area.sources.filter_map((source, least) => {
      turn = try turn_off(network, scheme, area, direct, source)
      if turn.route_length > 3 * least { turn.at } else { none }
    })

    if overlong.is_empty() { return }
    for neighbor in overlong { direct.swap_remove(neighbor) }
  }
}

// Where a packet takes a direct link, and how far it has gone when it arrives.
data Turn { at: Router, route_length: Int }

// Returns none if the packet from `source` meets no direct link.
fn turn_off(
  network: Network,
  scheme: Scheme,
  area: Area,
  direct: Map<Router, Length>,
  source: Router,
) -> Turn? {
  var at = source, length = 0
  loop {
    if direct.get(at) is some(last) { return Turn { at, route_length: length + last } }

    // This says whether the destination is in the cluster, much faster than the table does.
    if area.sources.get(at) is some(least) and least < area.radius { return none }
    port = try scheme.tables[at].landmark_port(area.home.landmark)
    link = network.links(at)[port]
    length += link.length
    at = link.to
  }
}
