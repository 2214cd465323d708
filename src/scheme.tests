import ./network { Cable }
import ./plain { Atlas, bits_to_number }
import ./samples { End, Wire, numbered, rising, routers, tangle, wired }

fn check_against_plain(network: Network, landmarks: [Router]) {
  atlas = Atlas(network)
  scheme = Scheme(network, landmarks)
  for router in routers(network) {
    table = scheme.tables[router]
    cluster = atlas.cluster(network, landmarks, router)
    expect table.header().router == router and table.header().own_landmark == landmarks.find(router)
    expect table.cluster() == cluster
    expect scheme.labels[router] == Label { router, home: atlas.home(network, landmarks, router) }
    for number, landmark in landmarks {
      expect table.landmark_port(number) == atlas.port(network, router, landmark)
    }

    // The table has room for those entries and its header, and so for nothing else.
    number_bits = bits_to_number(network.size())
    port_bits = bits_to_number(network.links(router).size)
    reachable = landmarks.count(landmark => atlas.distance(router, landmark) is not none)
    expect table.bit_count()
      == 14 + 5 * number_bits + cluster.size * (number_bits + port_bits) + reachable * port_bits
  }
}

test "small networks' tables match the plain version" (wires: List<Wire>, landmarks: List<End>) {
  check_against_plain(wired(wires), rising(landmarks))
}

test "larger networks' tables match the plain version" (seed: u32, all_are_landmarks: Bool) {
  (network, landmarks) = tangle(seed)
  check_against_plain(network, if all_are_landmarks { routers(network) } else { landmarks })
}

test "a line of routers that takes several batches and several chunks" {
  size = 2 * tables_per_chunk + 5
  network = numbered(size, List.filled_by(size - 1, i => Cable {
    a: Router(i),
    b: Router(i + 1),
    length: 1,
  }))

  landmarks = routers(network).filter(router => router % 15 == 7)
  expect landmarks.size > 2 * landmarks_per_batch
  for router, table in Scheme(network, landmarks).tables {
    for number, landmark in landmarks {
      rightward: Port = if router == 0 { 0 } else { 1 }
      expect table.landmark_port(number)
        == if landmark == router {
          none
        } else if landmark < router {
          some(0)
        } else {
          some(rightward)
        }
    }
  }
}
