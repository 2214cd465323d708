test "the layout, worked by hand" {
  header = Header {
    number_width: 3,
    port_width: 2,
    router: 5,
    landmarks: LandmarkRange { first: 1, count: 2 },
    own_landmark: none,
    cluster_size: 1,
  }

  var table = Table(header, [Entry { destination: 6, port: 1 }])
  table.add_landmark_ports(2, i => Port(3 - i))
  expect header.footprint() == Footprint { header: 29, cluster: 5, landmarks: 4 }
  expect table.bit_count() == 38
  expect table.bits.field(0, 38) == 0b10_11_01_110_001_0000_0010_001_101_000010_000011
}

test "a table gives back what was put in it, and nothing else" (
  pairs: List<(u8, u8)>,
  landmark_ports: List<u8>,
  first: u8,
  own: u8,
  is_wide: Bool,
) {
  ports = Map.of_pairs(pairs)
  cluster = ports.keys().sorted().map(key => Entry { destination: key, port: ports[key] })
  header = Header {
    number_width: if is_wide { 32 } else { 13 },
    port_width: if is_wide { 32 } else { 8 },
    router: if is_wide { 4_294_967_295 } else { 300 },
    landmarks: LandmarkRange { first, count: landmark_ports.size },
    own_landmark: if own < landmark_ports.size { Int(first) + own } else { none },
    cluster_size: cluster.size,
  }

  var table = Table(header, cluster)
  for batch in landmark_ports.chunks(3) { table.add_landmark_ports(batch.size, i => batch[i]) }

  expect table.header() == header and table.cluster() == cluster
  expect table.bit_count() == header.footprint().total()
  for number in 0..256 {
    expect table.cluster_port(Router(number)) == ports.get(u8(number)).map(port => Port(port))
    stored = if number - first == own { none } else { landmark_ports.get(number - first) }
    expect table.landmark_port(number) == stored.map(port => Port(port))
  }
}

test "a table with another cluster is what it would have been from the start" (
  clusters: (List<(u8, u8)>, List<(u8, u8)>),
  landmark_ports: List<u8>,
) {
  tables = [clusters.0, clusters.1].map(pairs => {
    ports = Map.of_pairs(pairs)
    cluster = ports.keys().sorted().map(key => Entry { destination: key, port: ports[key] })
    header = Header {
      number_width: 13,
      port_width: 9,
      router: 300,
      landmarks: LandmarkRange { first: 7, count: landmark_ports.size },
      own_landmark: if landmark_ports.is_empty() { none } else { 7 },
      cluster_size: cluster.size,
    }

    var table = Table(header, cluster)
    table.add_landmark_ports(landmark_ports.size, i => landmark_ports[i])
    table
  })

  expect tables[0].with_cluster(tables[1].cluster()).bits == tables[1].bits
}
