import ./plain { Atlas, plain_packets }
import ./samples { network_of, routers, star, tangle }

// Slips in a packet that wasn't drawn, for the tests of the code that sends them.
pub fn plant(edit packets: Packets, place: Int, packet: Packet) {
  packets.first_batch.insert(place, packet)
}

// Every packet, in the order that they're sent.
fn listed(network: Network, count: PacketCount, seed: Int) -> List<Packet> {
  all = Packets(network, count, seed)
  all.first_batch + measure_batch(network, all.later)
}

test "packets join two routers of one part, and know their distance" (seed: u32, wanted: u16) {
  (network, _) = tangle(seed)
  atlas = Atlas(network)
  var pairs = Set<Packet>()
  for source in routers(network) {
    for destination in routers(network) {
      shortest = atlas.distance(source, destination) else continue
      if source != destination { pairs.add(Packet { source, destination, shortest }) }
    }
  }

  count = 1 + Int(wanted) % 8000
  sent = listed(network, count, seed)
  expect sent.size == min(count, pairs.size) and sent.all(packet => pairs.has(packet))
  expect count < pairs.size or Set.of(sent) == pairs
}

test "the packets are the plain version's, in its order" (seed: u32, wanted: u16) {
  (network, _) = tangle(seed)
  count = 1 + Int(wanted) % 8000
  expect listed(network, count, seed) == plain_packets(network, count, seed)
}

test "random packets reach each part in proportion to its pairs" {
  small = List.filled_by(299, i => "a{i} a{i + 1}")
  large = List.filled_by(599, i => "b{i} b{i + 1}")
  network = network_of((small + ["alone alone"] + large).join(","))
  in_small = listed(network, 250_000, 1).count(packet => packet.destination < 300)
  expect 40_000 < in_small < 60_000
}

test "the default number of packets needs no search but those for the first batch" {
  expect Packets(star(500), 10_000, 1).later.is_empty()
}

test "random packets start and end at every router about equally often" {
  network = network_of("a b, b c, x y, y z, z w")
  sent = List.filled_by(2000, seed => listed(network, 1, seed)[0])
  for router in routers(network) {
    // Of the 18 pairs, a router is at each end of one for every other router in its part.
    fair_share = 2000 * (network.part_of(router).size() - 1) / 18
    expect (sent.count(packet => packet.source == router) - fair_share).abs() < fair_share / 5
    expect (sent.count(packet => packet.destination == router) - fair_share).abs() < fair_share / 5
  }
}
