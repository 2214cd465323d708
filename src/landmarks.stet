// Chooses which routers are landmarks.
import random { Rng }
import ./clusters { Regions }
import ./network { Network, Router }

pub type Method = balanced | random | hubs

// The square root of the number of routers, which leaves about as many routers in a typical
// cluster.
pub fn usual_count(network: Network) -> Size { network.size().isqrt() }

// These lean above the usual count. A landmark's entry is only a port, where a cluster's needs a
// router's number too, so more landmarks often make for smaller tables.
pub fn counts_to_compare(network: Network) -> List<Size> {
  usual = usual_count(network)
  counts: List<Size> = [usual / 2, usual, 2 * usual, 4 * usual, 8 * usual]
  counts.filter(count => 1 <= count <= network.size())
}

// Returns each of the routers once, in rising order, which is how landmarks are numbered.
pub fn in_order(routers: [Router]) -> List<Router> {
  claim every i in 1..result.size { result[i - 1] < result[i] }
  claim every router: Router { result.has(router) == routers.has(router) }

  Set.of(routers).keys().sorted()
}

// For each landmark, how many routers have it as their nearest.
pub fn nearest_counts(network: Network, landmarks: [Router]) -> List<Int> {
  if landmarks.is_empty() { return [] }

  var counts = List.filled(landmarks.size, 0)
  for label in Regions(network, landmarks).labels {
    if label.home is some(home) { counts[home.landmark] += 1 }
  }

  counts
}

// A router that can't be added because it's in the starting set, or dropped because it isn't.
pub type Misfit = cannot_add(Router) | cannot_drop(Router)

pub fn changed(start: [Router], added: [Router], dropped: [Router]) -> List<Router> fails Misfit {
  claim succeeds
    == (added.all(router => not start.has(router)) and dropped.all(router => start.has(router)))
  claim if succeeds {
    every router: Router {
      result.has(router) == (added.has(router) or (start.has(router) and not dropped.has(router)))
    }
  }

  // `Scheme.new` requires this, and then every packet arrives within three times the shortest.
  claim if succeeds {
    every i in 1..result.size { result[i - 1] < result[i] }
  }

  if added.first_where(router => start.has(router)) is some(router) {
    fail Misfit.cannot_add(router)
  }

  if dropped.first_where(router => not start.has(router)) is some(router) {
    fail Misfit.cannot_drop(router)
  }

  in_order(start.filter(router => not dropped.has(router)) + added)
}

// Returns `count` routers in rising order. The balanced method may return more.
pub fn pick(network: Network, method: Method, count: Size, seed: Int) -> List<Router> {
  require count <= network.size()
  claim method is :balanced or result.size == count

  // No router is passed over for a hub with fewer links.
  claim if method is :hubs {
    every hub in result {
      every other in 0..network.size() {
        result.has(Router(other)) or network.rows()[other].size <= network.rows()[hub].size
      }
    }
  }

  var rng = random.new(seed)
  everyone = List.filled_by(network.size(), number => Router(number))
  picked = match method {
    :balanced => balanced(network, everyone, count, edit rng)
    :random => rng.sample(everyone, count)
    :hubs => hubs(network, everyone, count, edit rng)
  }

  picked.sorted()
}

// The routers with the most links. Those that tie for the last places are drawn as the random
// method draws, because routers with nearby numbers stand close together.
fn hubs(network: Network, everyone: [Router], count: Size, edit rng: Rng) -> List<Router> {
  if count == 0 { return [] }
  ranked = everyone.sorted_by(router => -network.links(router).size)
  cutoff = network.links(ranked[count - 1]).size
  tie_start = ranked.partition_point(router => network.links(router).size > cutoff)
  tie_end = ranked.partition_point(router => network.links(router).size >= cutoff)
  picked = ranked[..tie_start] + rng.sample(ranked[tie_start..tie_end], count - tie_start)
  prove every hub in picked { hub < network.size() and network.rows()[hub].size >= cutoff }
  prove every other in everyone { picked.has(other) or network.rows()[other].size <= cutoff }
  picked
}

// Thorup and Zwick's method. It draws `count` landmarks from the routers whose clusters are too
// large, until there are none. A landmark's own cluster is empty, so each round makes progress, and
// new landmarks only shrink the other clusters, so a router that has passed needn't be looked at
// again.
fn balanced(network: Network, everyone: [Router], count: Size, edit rng: Rng) -> List<Router> {
  if count == 0 { return [] }
  cluster_limit = 4 * network.size() / count
  var picked = List<Router>(), crowded = copy everyone
  while not crowded.is_empty() {
    picked.append(rng.sample(crowded, count))
    crowded = Regions(network, picked).crowded(network, crowded, cluster_limit)
  }

  picked
}
