import ./plain { Atlas, bits_to_number }
import ./samples { End, Wire, network_of, rising, routers, tangle, wired }

test "a triangle, worked by hand" {
  network = network_of("from mark 2, from to 1, to mark 1")
  scheme = Scheme(network, [1])

  // Numbers take 2 bits and ports 1. Only "to" has a cluster, which holds "from".
  expect Memory(network, scheme) == Memory {
    all_tables: Footprint { header: 3 * 24, cluster: 3, landmarks: 3 },
    largest_table: 28,
    cluster_entries: 1,
    largest_cluster: 1,
    label_bits: 3,
    all_full_tables: 6,
    largest_full_table: 2,
  }
}

test "the bits that are counted are the bits that are stored" (seed: u32) {
  (network, landmarks) = tangle(seed)
  scheme = Scheme(network, landmarks)
  expect Memory(network, scheme).all_tables.total() == scheme.tables.sum(table => table.bit_count())
}

fn check_memory_against_plain(network: Network, landmarks: [Router]) {
  atlas = Atlas(network)
  number_bits = bits_to_number(network.size())
  var tables = List<Footprint>(), full_tables = List<Int>(), cluster_sizes = List<Int>()
  for router in routers(network) {
    port_bits = bits_to_number(network.links(router).size)
    joined = routers(network).filter(other => atlas.distance(router, other) is not none)
    cluster_size = atlas.cluster(network, landmarks, router).size
    cluster_sizes.push(cluster_size)
    full_tables.push(joined.count(other => other != router) * port_bits)
    tables.push(Footprint {
      header: 14 + 5 * number_bits,
      cluster: cluster_size * (number_bits + port_bits),
      landmarks: joined.count(other => landmarks.has(other)) * port_bits,
    })
  }

  // A label's fields have to tell apart the landmarks and perhaps none, and the ports down.
  homes = routers(network).map(router => atlas.home(network, landmarks, router))
  highest_port = homes.filter_map(home => home?.port_down).max() else 0
  expect Memory(network, Scheme(network, landmarks)) == Memory {
    all_tables: Footprint {
      header: tables.sum(table => table.header),
      cluster: tables.sum(table => table.cluster),
      landmarks: tables.sum(table => table.landmarks),
    },
    largest_table: tables.map(table => table.header + table.cluster + table.landmarks).max() else 0,
    cluster_entries: cluster_sizes.sum(),
    largest_cluster: cluster_sizes.max() else 0,
    label_bits: number_bits
      + bits_to_number(Set.of(homes.map(home => home?.landmark else -1)).size)
      + bits_to_number(Int(highest_port) + 1),
    all_full_tables: full_tables.sum(),
    largest_full_table: full_tables.max() else 0,
  }
}

test "small networks' memory matches the plain version" (wires: List<Wire>, landmarks: List<End>) {
  check_memory_against_plain(wired(wires), rising(landmarks))
}

test "larger networks' memory matches the plain version" (seed: u32) {
  (network, landmarks) = tangle(seed)
  check_memory_against_plain(network, landmarks)
}

test "a full table has a port for each other router of its own part, and no more" {
  network = network_of("a b, a c, a d, x y, y z")
  expect routers(network).map(router => full_table_bits(network, router))
    == [3 * 2, 0, 0, 0, 0, 2, 0]
}
