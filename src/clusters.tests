import ./plain { Atlas }
import ./samples { End, Wire, rising, routers, tangle, wired }

fn check_against_plain(network: Network, landmarks: [Router]) {
  atlas = Atlas(network)
  regions = Regions(network, landmarks)
  everyone = routers(network)
  expect regions.labels
    == everyone.map(router => Label { router, home: atlas.home(network, landmarks, router) })

  clusters = everyone.map(router => atlas.cluster(network, landmarks, router))
  expect regions.map_clusters(network, (_, cluster) => copy cluster) == clusters
  for limit in [0, 1, 2, 5] {
    expect regions.crowded(network, everyone, limit)
      == everyone.filter(router => clusters[router].size > limit)
  }
}

test "small networks match the plain version" (wires: List<Wire>, landmarks: List<End>) {
  check_against_plain(wired(wires), rising(landmarks))
}

// These have more routers than runs, so that a search's scratch space is used again.
test "larger networks match the plain version" (seed: u32) {
  (network, landmarks) = tangle(seed)
  check_against_plain(network, landmarks)
}
