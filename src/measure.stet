// Measures what a scheme saves in memory, and what it costs in detours.
import parallel
import random { Rng }
import ./bits { width_for }
import ./label
import ./network { Network, Router, is_split }
import ./paths { distance }
import ./route
import ./routing_table { Footprint }
import ./scheme { Scheme }
import ./shortest

pub data Memory {
  all_tables: Footprint,
  largest_table: Int,
  cluster_entries: Int,
  largest_cluster: Int,
  label_bits: Int,
  all_full_tables: Int,
  largest_full_table: Int,
}

// The rival is as small as a table with an entry for every destination can be: an array of packed
// ports, with no header and no destinations' numbers.
pub fn full_table_bits(network: Network, router: Router) -> Int {
  (network.part_of(router).size() - 1) * width_for(network.links(router).size)
}

pub fn memory(network: Network, scheme: Scheme) -> Memory {
  // The bits that are shown are the bits that are stored.
  claim result.all_tables.total() == scheme.tables.sum(table => table.bit_count())
  claim every table in scheme.tables { table.bit_count() <= result.largest_table }
  claim scheme.tables.is_empty()
    or any table in scheme.tables { table.bit_count() == result.largest_table }

  var all_tables = Footprint {}, largest_table = 0, cluster_entries = 0, largest_cluster = 0
  var all_full_tables = 0, largest_full_table = 0
  for done, table in scheme.tables {
    invariant all_tables.header + all_tables.cluster + all_tables.landmarks
      == scheme.tables[..done].sum(each => each.bit_count())
    invariant every i in 0..done { scheme.tables[i].bit_count() <= largest_table }
    invariant if done == 0 {
      largest_table == 0
    } else {
      any i in 0..done { scheme.tables[i].bit_count() == largest_table }
    }

    header = table.header()
    footprint = header.footprint()
    all_tables.header += footprint.header
    all_tables.cluster += footprint.cluster
    all_tables.landmarks += footprint.landmarks
    largest_table = max(largest_table, table.bit_count())
    cluster_entries += header.cluster_size
    largest_cluster = max(largest_cluster, header.cluster_size)

    full_table = full_table_bits(network, header.router)
    all_full_tables += full_table
    largest_full_table = max(largest_full_table, full_table)
  }

  Memory {
    all_tables,
    largest_table,
    cluster_entries,
    largest_cluster,
    label_bits: label.bits_needed(scheme.labels),
    all_full_tables,
    largest_full_table,
  }
}

pub data Packet { source: Router, destination: Router, shortest: Int }

// Whether each packet knows the true length of a shortest path.
pub spec fn are_measured(network: Network, packets: [Packet]) -> Bool {
  every packet in packets {
    packet.shortest == distance(network, packet.source, packet.destination)
  }
}

pub type PacketCount = Int where it >= 1

// The ordered pairs of different routers that a path joins.
pub fn pair_count(network: Network) -> Int {
  network.parts.sum(part => part.size() * (part.size() - 1))
}

// The packets for one destination. It stands for them without holding them.
data Group {
  destination: Router,
  size: Size,
  rng: Rng?,  // draws the sources, or is none if they're all the other routers in the part
}

// Packets are made and sent about this many at a time, so that more of them only cost more time.
const packets_per_batch = 250_000

// The first batch is kept, so that a usual run searches for each destination only once, however
// many schemes it tries. The other batches are made again each time that they're sent.
pub type Packets { first_batch: List<Packet>, later: List<Group>, batch_size: PacketCount }

pub spec fn Packets.count(self) -> Int { @first_batch.size + total_size(@later) }

pub spec fn Packets.are_for(self, network: Network) -> Bool { are_measured(network, @first_batch) }

spec fn total_size(groups: [Group]) -> Int { groups.sum(group => group.size) }

// Returns a packet for each pair of routers if `count` allows, or else `count` random ones. Those
// share about √count destinations, because each destination costs a search of the network.
pub fn packets(
  network: Network,
  count: PacketCount,
  seed: Int,
  batch_size: PacketCount = packets_per_batch,
) -> Packets {
  claim result.are_for(network) and result.count() == min(count, pair_count(network))

  var groups = if pair_count(network) <= count {
    every_pair(network)
  } else {
    random_pairs(network, count, seed)
  }

  later = groups.split_off(groups_in_batch(groups, batch_size))
  Packets { first_batch: measure_batch(network, groups), later, batch_size }
}

// How many of the groups it takes to fill a batch. A group is never split, but it has fewer packets
// than the network has routers.
fn groups_in_batch(groups: [Group], batch_size: PacketCount) -> Size {
  var taken = 0, size = 0
  while taken < groups.size and size < batch_size {
    size += groups[taken].size
    taken += 1
  }

  taken
}

fn measure_batch(network: Network, groups: [Group]) -> List<Packet> {
  claim are_measured(network, result) and result.size == total_size(groups)

  measured = parallel.map(groups, group => measure_group(network, group))
  measured.flat_map(group => group)
}

fn measure_group(network: Network, group: Group) -> List<Packet> {
  claim are_measured(network, result) and result.size == group.size

  distances = shortest.distances_to(network, group.destination)
  sources(network, group).map(source => Packet {
    source,
    destination: group.destination,
    shortest: distances.from(source),
  })
}

fn sources(network: Network, group: Group) -> List<Router> {
  var rng = group.rng
    else return List.filled_by(group.size, i => other_router(network, group.destination, i))

  others = network.part_of(group.destination).size() - 1
  List.filled_by(group.size, _ => other_router(network, group.destination, rng.below(others)))
}

fn every_pair(network: Network) -> List<Group> {
  claim total_size(result) == pair_count(network)

  var groups = List<Group>()
  proof unfold is_split(network.parts, network.size())
  for done, part in network.parts {
    invariant total_size(groups)
      == network.parts[..done].sum(each => each.size() * (each.size() - 1))

    spec before = total_size(groups)
    for number in part.first..part.end {
      invariant total_size(groups) == before + (number - part.first) * (part.size() - 1)

      groups.push(Group { destination: Router(number), size: part.size() - 1, rng: none })
    }
  }

  groups
}

// Each pair is equally likely, so a part is drawn in proportion to its number of pairs.
fn random_pairs(network: Network, count: PacketCount, seed: Int) -> List<Group> {
  claim total_size(result) == count

  var pairs_so_far = List<Int>(), total = 0
  for part in network.parts {
    total += part.size() * (part.size() - 1)
    pairs_so_far.push(total)
  }

  // The landmarks use the seed's main stream, and the packets shouldn't favor them.
  var rng = random.stream(seed, 1), groups = List<Group>(), left: Int = count
  group_size = count.isqrt()
  while left > 0 {
    ticket = rng.below(total)
    part = network.parts[pairs_so_far.partition_point(pairs => pairs <= ticket)]
    destination = Router(part.first + rng.below(part.size()))
    size = min(group_size, left)
    groups.push(Group { destination, size, rng })
    left -= size

    // The next group's draws come after those that `sources` will make for this one.
    for _ in 0..size { _ = rng.below(part.size() - 1) }
  }

  groups
}

// Counts through the routers in this one's part, and skips this one.
fn other_router(network: Network, router: Router, index: Int) -> Router {
  number = network.part_of(router).first + index
  Router(if number < router { number } else { number + 1 })
}

pub data Trip { packet: Packet, length: Int }

// How many times as long as the shortest path the route was.
pub fn Trip.stretch(self) -> F64 { F64(@length) / F64(@packet.shortest) }

pub data Detours {
  packet_count: Int,
  on_shortest_path: Int,
  total_length: i128,
  total_shortest: i128,
  mean_stretch: F64,
  worst: Trip,
}

pub fn detours(network: Network, scheme: Scheme, packets: Packets) -> Detours {
  proved require scheme.is_for(network) and packets.are_for(network)

  // These are why a report may say "All arrived."
  claim result.packet_count == packets.count()
  claim every packet in packets.first_batch {
    taken = route.follow(network, scheme, packet.source, packet.destination)
    taken.has_arrived and taken.length <= 3 * packet.shortest
  }

  claim every group in packets.later {
    every packet in measure_group(network, group) {
      taken = route.follow(network, scheme, packet.source, packet.destination)
      taken.has_arrived and taken.length <= 3 * packet.shortest
    }
  }

  var tally = Tally {}, done = 0
  tally.send(network, scheme, packets.first_batch)
  while done < packets.later.size {
    end = done + groups_in_batch(packets.later[done..], packets.batch_size)
    tally.send(network, scheme, measure_batch(network, packets.later[done..end]))
    done = end
  }

  Detours {
    packet_count: tally.count,
    on_shortest_path: tally.on_shortest_path,
    total_length: tally.lengths,
    total_shortest: tally.shortest_lengths,
    mean_stretch: tally.stretches / F64(tally.count),
    worst: tally.worst else panic("there's at least one packet"),
  }
}

// Running totals for the packets that have been sent.
data Tally {
  count: Int = 0,
  on_shortest_path: Int = 0,
  lengths: i128 = 0,
  shortest_lengths: i128 = 0,
  stretches: F64 = 0.0,
  worst: Trip? = none,
}

fn Tally.send(edit self, network: Network, scheme: Scheme, batch: [Packet]) {
  proved require scheme.is_for(network) and are_measured(network, batch)
  claim @count == old @count + batch.size
  claim every packet in batch {
    taken = route.follow(network, scheme, packet.source, packet.destination)
    taken.has_arrived and taken.length <= 3 * packet.shortest
  }

  trips = parallel.map(batch, packet => {
    taken = route.follow(network, scheme, packet.source, packet.destination)
    taken.check_promise(packet.shortest)
    Trip { packet, length: taken.length }
  })

  // Trips are added one by one, in order, so that where a batch ends can't change how a sum is
  // rounded, or which of several equally bad trips is named.
  for trip in trips { @add(trip) }
}

fn Tally.add(edit self, trip: Trip) {
  @count += 1
  if trip.length == trip.packet.shortest { @on_shortest_path += 1 }
  @lengths += trip.length
  @shortest_lengths += trip.packet.shortest
  @stretches += trip.stretch()
  if @worst is some(worst) and worst.stretch() >= trip.stretch() { return }
  @worst = trip
}
