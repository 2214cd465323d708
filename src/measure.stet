// Measures what a scheme saves in memory, and what it costs in detours.
import parallel
import ./bits { width_for }
import ./label
import ./network { Network, Router }
import ./packets { Packet, Packets, are_measured, groups_in_batch, measure_batch, measure_group }
import ./route
import ./routing_table { Footprint }
import ./scheme { Scheme }

pub data Memory {
  all_tables: Footprint,
  largest_table: Int,
  cluster_entries: Int,
  largest_cluster: Int,
  label_bits: Int,
  all_full_tables: Int,
  largest_full_table: Int,
}

// The rival is as small as a table with an entry for every destination can be: an array of packed
// ports, with no header and no destinations' numbers.
pub fn full_table_bits(network: Network, router: Router) -> Int {
  (network.part_of(router).size() - 1) * width_for(network.links(router).size)
}

pub fn memory(network: Network, scheme: Scheme) -> Memory {
  // The bits that are shown are the bits that are stored.
  claim result.all_tables.total() == scheme.tables.sum(table => table.bit_count())
  claim every table in scheme.tables { table.bit_count() <= result.largest_table }
  claim scheme.tables.is_empty()
    or any table in scheme.tables { table.bit_count() == result.largest_table }

  var all_tables = Footprint {}, largest_table = 0, cluster_entries = 0, largest_cluster = 0
  var all_full_tables = 0, largest_full_table = 0
  for done, table in scheme.tables {
    invariant all_tables.header + all_tables.cluster + all_tables.landmarks
      == scheme.tables[..done].sum(each => each.bit_count())
    invariant every i in 0..done { scheme.tables[i].bit_count() <= largest_table }
    invariant if done == 0 {
      largest_table == 0
    } else {
      any i in 0..done { scheme.tables[i].bit_count() == largest_table }
    }

    header = table.header()
    footprint = header.footprint()
    all_tables.header += footprint.header
    all_tables.cluster += footprint.cluster
    all_tables.landmarks += footprint.landmarks
    largest_table = max(largest_table, table.bit_count())
    cluster_entries += header.cluster_size
    largest_cluster = max(largest_cluster, header.cluster_size)

    full_table = full_table_bits(network, header.router)
    all_full_tables += full_table
    largest_full_table = max(largest_full_table, full_table)
  }

  Memory {
    all_tables,
    largest_table,
    cluster_entries,
    largest_cluster,
    label_bits: label.bits_needed(scheme.labels),
    all_full_tables,
    largest_full_table,
  }
}

pub data Trip { packet: Packet, length: Int }

// How many times as long as the shortest path the route was.
pub fn Trip.stretch(self) -> F64 { F64(@length) / F64(@packet.shortest) }

pub data Detours {
  packet_count: Int,
  on_shortest_path: Int,
  total_length: i128,
  total_shortest: i128,
  mean_stretch: F64,
  worst: Trip,
}

pub fn detours(network: Network, scheme: Scheme, packets: Packets) -> Detours {
  proved require scheme.is_for(network) and packets.are_for(network)

  // These are why a report may say "All arrived."
  claim result.packet_count == packets.count()
  claim every packet in packets.first_batch {
    taken = route.follow(network, scheme, packet.source, packet.destination)
    taken.has_arrived and taken.length <= 3 * packet.shortest
  }

  claim every group in packets.later {
    every packet in measure_group(network, group) {
      taken = route.follow(network, scheme, packet.source, packet.destination)
      taken.has_arrived and taken.length <= 3 * packet.shortest
    }
  }

  var tally = Tally {}, done = 0
  tally.send(network, scheme, packets.first_batch)
  while done < packets.later.size {
    end = done + groups_in_batch(packets.later[done..], packets.batch_size)
    tally.send(network, scheme, measure_batch(network, packets.later[done..end]))
    done = end
  }

  Detours {
    packet_count: tally.count,
    on_shortest_path: tally.on_shortest_path,
    total_length: tally.lengths,
    total_shortest: tally.shortest_lengths,
    mean_stretch: tally.stretches / F64(tally.count),
    worst: tally.worst else panic("there's at least one packet"),
  }
}

// Running totals for the packets that have been sent.
data Tally {
  count: Int = 0,
  on_shortest_path: Int = 0,
  lengths: i128 = 0,
  shortest_lengths: i128 = 0,
  stretches: F64 = 0.0,
  worst: Trip? = none,
}

fn Tally.send(edit self, network: Network, scheme: Scheme, batch: [Packet]) {
  proved require scheme.is_for(network) and are_measured(network, batch)
  claim @count == old @count + batch.size
  claim every packet in batch {
    taken = route.follow(network, scheme, packet.source, packet.destination)
    taken.has_arrived and taken.length <= 3 * packet.shortest
  }

  trips = parallel.map(batch, packet => {
    taken = route.follow(network, scheme, packet.source, packet.destination)
    taken.check_promise(packet.shortest)
    Trip { packet, length: taken.length }
  })

  // Trips are added one by one, in order, so that where a batch ends can't change how a sum is
  // rounded, or which of several equally bad trips is named.
  for trip in trips { @add(trip) }
}

fn Tally.add(edit self, trip: Trip) {
  @count += 1
  if trip.length == trip.packet.shortest { @on_shortest_path += 1 }
  @lengths += trip.length
  @shortest_lengths += trip.packet.shortest
  @stretches += trip.stretch()
  if @worst is some(worst) and worst.stretch() >= trip.stretch() { return }
  @worst = trip
}
