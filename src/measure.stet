// Measures what a scheme saves in memory, and what it costs in detours.
import parallel
import random
import ./bits { width_for }
import ./label
import ./network { Network, Router }
import ./paths { distance, unreachable }
import ./route
import ./routing_table { Footprint }
import ./scheme { Scheme }
import ./shortest

pub data Memory {
  all_tables: Footprint,
  largest_table: Int,
  cluster_entries: Int,
  largest_cluster: Int,
  label_bits: Int,
  all_full_tables: Int,
  largest_full_table: Int,
}

// The rival is as small as a table with an entry for every destination can be: an array of packed
// ports, with no header and no destinations' numbers.
pub fn full_table_bits(network: Network, router: Router) -> Int {
  (network.part_of(router).size() - 1) * width_for(network.links(router).size)
}

pub fn memory(network: Network, scheme: Scheme) -> Memory {
  // The bits that are shown are the bits that are stored.
  claim result.all_tables.total() == scheme.tables.sum(table => table.bit_count())
  claim every table in scheme.tables { table.bit_count() <= result.largest_table }
  claim scheme.tables.is_empty()
    or any table in scheme.tables { table.bit_count() == result.largest_table }

  var all_tables = Footprint {}, largest_table = 0, cluster_entries = 0, largest_cluster = 0
  var all_full_tables = 0, largest_full_table = 0
  for done, table in scheme.tables {
    invariant all_tables.header + all_tables.cluster + all_tables.landmarks
      == scheme.tables[..done].sum(each => each.bit_count())
    invariant every i in 0..done { scheme.tables[i].bit_count() <= largest_table }
    invariant if done == 0 {
      largest_table == 0
    } else {
      any i in 0..done { scheme.tables[i].bit_count() == largest_table }
    }

    header = table.header()
    footprint = header.footprint()
    all_tables.header += footprint.header
    all_tables.cluster += footprint.cluster
    all_tables.landmarks += footprint.landmarks
    largest_table = max(largest_table, table.bit_count())
    cluster_entries += header.cluster_size
    largest_cluster = max(largest_cluster, header.cluster_size)

    full_table = full_table_bits(network, header.router)
    all_full_tables += full_table
    largest_full_table = max(largest_full_table, full_table)
  }

  Memory {
    all_tables,
    largest_table,
    cluster_entries,
    largest_cluster,
    label_bits: label.bits_needed(scheme.labels),
    all_full_tables,
    largest_full_table,
  }
}

// Each costs a search of the network.
const routers_in_a_forecast = 64

// A forecast of the size of all the tables' entries, from a sample of routers that's spread evenly
// over the network. It's exact if the network is no larger than the sample.
pub fn expected_bytes(network: Network, landmarks: [Router]) -> F64 {
  count = min(network.size(), routers_in_a_forecast)
  shares = parallel.filled_by(count, i => {
    bits_due_to(network, landmarks, Router((2 * i + 1) * network.size() / (2 * count)))
  })

  F64(shares.sum()) * F64(network.size()) / F64(count) / 8.0
}

// The router's entries for landmarks, and other routers' entries for it. Its own cluster would make
// a worse sample, since one hub's may be larger than all the others together.
fn bits_due_to(network: Network, landmarks: [Router], router: Router) -> Int {
  part = network.part_of(router)
  distances = shortest.distances_to(network, router)
  in_reach = landmarks.filter(landmark => part.first <= landmark < part.end)
  radius = in_reach.map(landmark => distances.from(landmark)).min() else unreachable

  var total = in_reach.size * width_for(network.links(router).size)
  for number in part.first..part.end {
    other = Router(number)
    if 0 < distances.from(other) < radius {
      total += width_for(network.size()) + width_for(network.links(other).size)
    }
  }

  total
}

pub data Packet { source: Router, destination: Router, shortest: Int }

// Whether each packet knows the true length of a shortest path.
pub spec fn are_measured(network: Network, packets: [Packet]) -> Bool {
  every packet in packets {
    packet.shortest == distance(network, packet.source, packet.destination)
  }
}

pub type PacketCount = Int where it >= 1

// The ordered pairs of different routers that a path joins.
pub fn pair_count(network: Network) -> Int {
  network.parts.sum(part => part.size() * (part.size() - 1))
}

// Returns a packet for each pair of routers if `count` allows, or else `count` random ones. Those
// share about √count destinations, because each destination costs a search of the network.
pub fn packets(network: Network, count: PacketCount, seed: Int) -> List<Packet> {
  claim are_measured(network, result)

  groups = if pair_count(network) <= count {
    every_pair(network)
  } else {
    random_pairs(network, count, seed)
  }

  measured = parallel.map(groups, group => measure_group(network, group))
  measured.flat_map(group => group)
}

fn measure_group(network: Network, group: Group) -> List<Packet> {
  claim are_measured(network, result)

  distances = shortest.distances_to(network, group.destination)
  group.sources.map(source => Packet {
    source,
    destination: group.destination,
    shortest: distances.from(source),
  })
}

data Group { destination: Router, sources: List<Router> }

fn every_pair(network: Network) -> List<Group> {
  List.filled_by(network.size(), number => {
    destination = Router(number)
    Group {
      destination,
      sources: List.filled_by(
        network.part_of(destination).size() - 1,
        i => other_router(network, destination, i),
      ),
    }
  })
}

// Each pair is equally likely, so a part is drawn in proportion to its number of pairs.
fn random_pairs(network: Network, count: PacketCount, seed: Int) -> List<Group> {
  var pairs_so_far = List<Int>(), total = 0
  for part in network.parts {
    total += part.size() * (part.size() - 1)
    pairs_so_far.push(total)
  }

  // The landmarks use the seed's main stream, and the packets shouldn't favor them.
  var rng = random.stream(seed, 1), groups = List<Group>()
  group_size = count.isqrt()
  for start in 0..count by group_size {
    ticket = rng.below(total)
    part = network.parts[pairs_so_far.partition_point(pairs => pairs <= ticket)]
    destination = Router(part.first + rng.below(part.size()))
    sources = List.filled_by(
      min(group_size, count - start),
      _ => other_router(network, destination, rng.below(part.size() - 1)),
    )
    groups.push(Group { destination, sources })
  }

  groups
}

// Counts through the routers in this one's part, and skips this one.
fn other_router(network: Network, router: Router, index: Int) -> Router {
  number = network.part_of(router).first + index
  Router(if number < router { number } else { number + 1 })
}

pub data Trip { packet: Packet, length: Int }

// How many times as long as the shortest path the route was.
pub fn Trip.stretch(self) -> F64 { F64(@length) / F64(@packet.shortest) }

pub data Detours {
  packet_count: Int,
  on_shortest_path: Int,
  mean_length: F64,
  mean_shortest: F64,
  mean_stretch: F64,
  worst: Trip,
}

pub fn detours(network: Network, scheme: Scheme, packets: [Packet]) -> Detours {
  require not packets.is_empty()
  proved require scheme.is_for(network) and are_measured(network, packets)

  // These are why a report may say "All arrived."
  claim result.packet_count == packets.size
  claim every packet in packets {
    taken = route.follow(network, scheme, packet.source, packet.destination)
    taken.has_arrived and taken.length <= 3 * packet.shortest
  }

  trips = parallel.map(packets, packet => {
    taken = route.follow(network, scheme, packet.source, packet.destination)
    taken.check_promise(packet.shortest)
    Trip { packet, length: taken.length }
  })

  Detours {
    packet_count: trips.size,
    on_shortest_path: trips.count(trip => trip.length == trip.packet.shortest),
    mean_length: mean(trips, trip => F64(trip.length)),
    mean_shortest: mean(trips, trip => F64(trip.packet.shortest)),
    mean_stretch: mean(trips, trip => trip.stretch()),
    worst: trips.max_by(trip => trip.stretch()) else panic("there's at least one packet"),
  }
}

fn mean(trips: [Trip], value: fn(Trip) -> F64) -> F64 {
  var total = 0.0
  for trip in trips { total += value(trip) }
  total / F64(trips.size)
}
