import ./plain { Atlas }
import ./samples { End, Wire, rising, routers, star, tangle, wired }

fn check_against_plain(network: Network, landmarks: [Router]) {
  atlas = Atlas(network)
  regions = Regions(network, landmarks)
  everyone = routers(network)
  expect regions.labels
    == everyone.map(router => Label { router, home: atlas.home(network, landmarks, router) })

  clusters = everyone.map(router => atlas.cluster(network, landmarks, router))
  var search = regions.new_search(network)
  expect everyone.map(router => regions.cluster(network, router, edit search)) == clusters
  for limit in [0, 1, 2, 5] {
    expect regions.crowded(network, everyone, limit)
      == everyone.filter(router => clusters[router].size > limit)
  }
}

test "small networks match the plain version" (wires: List<Wire>, landmarks: List<End>) {
  check_against_plain(wired(wires), rising(landmarks))
}

// These have more routers than runs, so that a search's scratch space is used again.
test "larger networks match the plain version" (seed: u32) {
  (network, landmarks) = tangle(seed)
  check_against_plain(network, landmarks)
}

test "a label holds a port or a landmark's number that takes over 16 bits" {
  network = star(70_000)
  everyone = routers(network)
  expect Regions(network, [0]).labels.map(label => label.home)
    == everyone.map(router => some(Home { landmark: 0, port_down: max(router, 1) - 1 }))
  expect Regions(network, everyone).labels.map(label => label.home)
    == everyone.map(router => some(Home { landmark: router, port_down: 0 }))
}
