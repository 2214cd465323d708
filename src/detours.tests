import ./packets { packets_per_batch, plant }
import ./panics { panic_message }
import ./plain { plain_packets }
import ./samples { network_of, tangle }

test "a triangle, worked by hand" {
  network = network_of("from mark 2, from to 1, to mark 1")
  scheme = Scheme(network, [1])
  expect Detours(network, scheme, Packets(network, 6, 1)) == Detours {
    packet_count: 6,
    on_shortest_path: 5,
    total_length: 10,
    total_shortest: 8,
    mean_stretch: 8.0 / 6.0,
    worst: Trip { packet: Packet { source: 0, destination: 2, shortest: 1 }, length: 3 },
  }
}

test "the figures for detours are those of every packet's route, in batches of any size" (
  seed: u32,
  wanted: u16,
  size: u8,
) {
  (network, landmarks) = tangle(seed)
  scheme = Scheme(network, landmarks)
  count = each(10_000, 1 + Int(wanted) % 2000)
  sent = plain_packets(network, count, seed)
  if sent.is_empty() { return }

  var direct = 0, lengths = 0, shortest = 0, stretches = 0.0, trips = List<Trip>()
  for packet in sent {
    length = route.follow(network, scheme, packet.source, packet.destination).length
    if length == packet.shortest { direct += 1 }
    lengths += length
    shortest += packet.shortest
    stretches += F64(length) / F64(packet.shortest)
    trips.push(Trip { packet, length })
  }

  batch_size = each(1 + Int(size), packets_per_batch)
  found = Detours(network, scheme, Packets(network, count, seed, batch_size))
  expect found.packet_count == sent.size and found.on_shortest_path == direct
  expect found.worst == trips.max_by(trip => F64(trip.length) / F64(trip.packet.shortest))
  expect found.total_length == lengths and found.total_shortest == shortest
  expect found.mean_stretch == stretches / F64(sent.size)
}

test "one lost packet or long detour, anywhere among the packets, stops the measurement" {
  network = network_of("a b 4, x y")
  scheme = Scheme(network, [0])
  (bad, message) = each(
    (Packet { source: 0, destination: 2, shortest: 1 }, "a packet was lost"),
    (
      Packet { source: 0, destination: 1, shortest: 1 },
      "a route is more than three times as long as the shortest",
    ),
  )

  var sent = Packets(network, 4, 1)
  expect panic_message(() => { _ = Detours(network, scheme, sent) }) is none
  plant(edit sent, each(0..=4), bad)
  expect panic_message(() => { _ = Detours(network, scheme, sent) }) == message
}

// The tables are for a network whose routers have the same numbers, but where y and z aren't
// joined.
test "a lost packet stops the measurement, whichever batch it's in" {
  network = network_of("a b, x y, y z")
  scheme = Scheme(network_of("a b, x y, z z"), [])
  sent = Packets(network, 8, 1, each(1..=8))
  expect panic_message(() => { _ = Detours(network, scheme, sent) }) == "a packet was lost"
}
