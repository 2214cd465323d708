// Sends packets through a scheme's tables, and tallies how far their routes are from the shortest.
import parallel
import ./network { Network }
import ./packets { Packet, Packets, are_measured, groups_in_batch, measure_batch, measure_group }
import ./route
import ./scheme { Scheme }

pub data Trip { packet: Packet, length: Int }

// How many times as long as the shortest path the route was.
pub fn Trip.stretch(self) -> F64 { F64(@length) / F64(@packet.shortest) }

pub data Detours {
  packet_count: Int,
  on_shortest_path: Int,
  total_length: i128,
  total_shortest: i128,
  mean_stretch: F64,
  worst: Trip,
}

pub fn Detours.new(network: Network, scheme: Scheme, packets: Packets) -> Detours {
  proved require scheme.is_for(network) and packets.are_for(network)

  // These are why a report may say "All arrived."
  claim result.packet_count == packets.count()
  claim every packet in packets.first_batch {
    taken = route.follow(network, scheme, packet.source, packet.destination)
    taken.has_arrived and taken.length <= 3 * packet.shortest
  }

  claim every group in packets.later {
    every packet in measure_group(network, group) {
      taken = route.follow(network, scheme, packet.source, packet.destination)
      taken.has_arrived and taken.length <= 3 * packet.shortest
    }
  }

  var tally = Tally {}, done = 0
  tally.send(network, scheme, packets.first_batch)
  while done < packets.later.size {
    end = done + groups_in_batch(packets.later[done..], packets.batch_size)
    tally.send(network, scheme, measure_batch(network, packets.later[done..end]))
    done = end
  }

  Detours {
    packet_count: tally.count,
    on_shortest_path: tally.on_shortest_path,
    total_length: tally.lengths,
    total_shortest: tally.shortest_lengths,
    mean_stretch: tally.stretches / F64(tally.count),
    worst: tally.worst else panic("there's at least one packet"),
  }
}

// Running totals for the packets that have been sent.
data Tally {
  count: Int = 0,
  on_shortest_path: Int = 0,
  lengths: i128 = 0,
  shortest_lengths: i128 = 0,
  stretches: F64 = 0.0,
  worst: Trip? = none,
}

fn Tally.send(edit self, network: Network, scheme: Scheme, batch: [Packet]) {
  proved require scheme.is_for(network) and are_measured(network, batch)
  claim @count == old @count + batch.size
  claim every packet in batch {
    taken = route.follow(network, scheme, packet.source, packet.destination)
    taken.has_arrived and taken.length <= 3 * packet.shortest
  }

  trips = parallel.map(batch, packet => {
    taken = route.follow(network, scheme, packet.source, packet.destination)
    taken.check_promise(packet.shortest)
    Trip { packet, length: taken.length }
  })

  // Trips are added one by one, in order, so that where a batch ends can't change how a sum is
  // rounded, or which of several equally bad trips is named.
  for trip in trips { @add(trip) }
}

fn Tally.add(edit self, trip: Trip) {
  @count += 1
  if trip.length == trip.packet.shortest { @on_shortest_path += 1 }
  @lengths += trip.length
  @shortest_lengths += trip.packet.shortest
  @stretches += trip.stretch()
  if @worst is some(worst) and worst.stretch() >= trip.stretch() { return }
  @worst = trip
}
