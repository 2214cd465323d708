// Draws the packets that a report sends, and finds the length of a shortest path for each.
import parallel
import random { Rng }
import ./network { Network, Router, is_split }
import ./paths { distance }
import ./shortest

pub data Packet { source: Router, destination: Router, shortest: Int }

// Whether each packet knows the true length of a shortest path.
pub spec fn are_measured(network: Network, packets: [Packet]) -> Bool {
  every packet in packets {
    packet.shortest == distance(network, packet.source, packet.destination)
  }
}

pub type PacketCount = Int where it >= 1

// The packets for one destination. It stands for them without holding them.
pub type Group {
  destination: Router,
  size: Size,
  rng: Rng?,  // draws the sources, or is none if they're all the other routers in the part
}

// Packets are made and sent about this many at a time, so that more of them only cost more time.
pub const packets_per_batch = 250_000

// The first batch is kept, so that a usual run searches for each destination only once, however
// many schemes it tries. The other batches are made again each time that they're sent.
pub type Packets {
  pub readonly first_batch: List<Packet>,
  pub readonly later: List<Group>,
  pub readonly batch_size: PacketCount,
}

pub spec fn Packets.count(self) -> Int { @first_batch.size + total_size(@later) }

pub spec fn Packets.are_for(self, network: Network) -> Bool { are_measured(network, @first_batch) }

spec fn total_size(groups: [Group]) -> Int { groups.sum(group => group.size) }

// Returns a packet for each pair of routers if `count` allows, or else `count` random ones. Those
// share about √count destinations, because each destination costs a search of the network.
pub fn Packets.new(
  network: Network,
  count: PacketCount,
  seed: Int,
  batch_size: PacketCount = packets_per_batch,
) -> Packets {
  claim result.are_for(network) and result.count() == min(count, network.pair_count())

  var groups = if network.pair_count() <= count {
    every_pair(network)
  } else {
    random_pairs(network, count, seed)
  }

  later = groups.split_off(groups_in_batch(groups, batch_size))
  Packets { first_batch: measure_batch(network, groups), later, batch_size }
}

// How many of the groups it takes to fill a batch. A group is never split, but it has fewer packets
// than the network has routers.
pub fn groups_in_batch(groups: [Group], batch_size: PacketCount) -> Size {
  var taken = 0, size = 0
  while taken < groups.size and size < batch_size {
    size += groups[taken].size
    taken += 1
  }

  taken
}

pub fn measure_batch(network: Network, groups: [Group]) -> List<Packet> {
  claim are_measured(network, result) and result.size == total_size(groups)

  measured = parallel.map(groups, group => measure_group(network, group))
  measured.flat_map(group => group)
}

pub fn measure_group(network: Network, group: Group) -> List<Packet> {
  claim are_measured(network, result) and result.size == group.size

  distances = shortest.distances_to(network, group.destination)
  sources(network, group).map(source => Packet {
    source,
    destination: group.destination,
    shortest: distances.from(source),
  })
}

fn sources(network: Network, group: Group) -> List<Router> {
  var rng = group.rng
    else return List.filled_by(group.size, i => other_router(network, group.destination, i))

  others = network.part_of(group.destination).size() - 1
  List.filled_by(group.size, _ => other_router(network, group.destination, rng.below(others)))
}

fn every_pair(network: Network) -> List<Group> {
  claim total_size(result) == network.pair_count()

  var groups = List<Group>()
  proof unfold is_split(network.parts, network.size())
  for done, part in network.parts {
    invariant total_size(groups)
      == network.parts[..done].sum(each => each.size() * (each.size() - 1))

    spec before = total_size(groups)
    for number in part.first..part.end {
      invariant total_size(groups) == before + (number - part.first) * (part.size() - 1)

      groups.push(Group { destination: Router(number), size: part.size() - 1, rng: none })
    }
  }

  groups
}

// Each pair is equally likely, so a part is drawn in proportion to its number of pairs.
fn random_pairs(network: Network, count: PacketCount, seed: Int) -> List<Group> {
  claim total_size(result) == count

  var pairs_so_far = List<Int>(), total = 0
  for part in network.parts {
    total += part.size() * (part.size() - 1)
    pairs_so_far.push(total)
  }

  // The landmarks use the seed's main stream, and the packets shouldn't favor them.
  var rng = random.stream(seed, 1), groups = List<Group>(), left: Int = count
  group_size = count.isqrt()
  while left > 0 {
    ticket = rng.below(total)
    part = network.parts[pairs_so_far.partition_point(pairs => pairs <= ticket)]
    destination = Router(part.first + rng.below(part.size()))
    size = min(group_size, left)
    groups.push(Group { destination, size, rng })
    left -= size

    // The next group's draws come after those that `sources` will make for this one.
    for _ in 0..size { _ = rng.below(part.size() - 1) }
  }

  groups
}

// Counts through the routers in this one's part, and skips this one.
fn other_router(network: Network, router: Router, index: Int) -> Router {
  number = network.part_of(router).first + index
  Router(if number < router { number } else { number + 1 })
}
