// Finds every router's port toward 64 landmarks at once, where all links have the same length.
//
// Each landmark has one bit of a word. In each round, every router takes the bits that its
// neighbors had, so a bit first arrives along a shortest path. A round costs less than one ordinary
// search.
part proofs/flood

import masks
import ./network { Link, Network, Part, Port, Router }
import ./paths { distance, is_first_way, unreachable }
import ./shortest

pub const max_landmarks = 64

const rows_per_chunk = 1024

// A flood takes a round for each hop of the longest path, so it only beats a search for each
// landmark if paths are short. A part's last router is the farthest from its first, and no two of
// its routers are more than twice that far apart.
pub fn is_worthwhile(network: Network, part: Part) -> Bool {
  if not network.has_equal_lengths { return false }
  from_first = shortest.distances_to(network, Router(part.first))
  2 * from_first.path_from(network, Router(part.end - 1)).size <= max_landmarks
}

// A router's lowest port that starts a shortest path to each landmark, or 0 if it's that landmark.
pub type Row { heard: u64 = 0, pub readonly ports: [Port; max_landmarks] = [0; max_landmarks] }

// Returns a row for each router of the part, which has to hold the landmarks.
pub fn ports_toward(network: Network, part: Part, landmarks: [Router]) -> List<Row> {
  require network.has_equal_lengths, 1 <= landmarks.size <= max_landmarks
  proved require network.parts.has(part)
  claim result.size == part.size()
  claim every i in 0..result.size {
    every bit in 0..landmarks.size {
      is_first_way(network, part.first + i, result[i].ports[bit], landmarks[bit])
    }
  }

  var rows = List.filled(part.size(), Row {})
  for bit, landmark in landmarks { rows[landmark - part.first].heard |= u64(1) << bit }

  all_bits = u64.max_value() >> (max_landmarks - landmarks.size)
  spec var reach = 0
  proof flood_starts(network, part, landmarks, rows)
  loop {
    // A router has heard of just the landmarks that are within reach, each by a shortest path.
    invariant has_spread(network, part, landmarks, rows, reach)

    heard_before = rows.map(row => row.heard)
    if heard_before.all(heard => heard == all_bits) { return rows }

    spec before = rows
    run_round(edit rows, network, part, heard_before, all_bits)
    proof flood_spreads(network, part, landmarks, before, heard_before, rows, reach, all_bits)
    spec reach += network.common_length()
  }
}

fn run_round(edit rows: [Row], network: Network, part: Part, heard_before: [u64], all_bits: u64) {
  claim is_next_round(network, part, old rows, heard_before, rows, all_bits)

  rows.parallel_chunks(rows_per_chunk, (start, edit chunk) => {
    invariant every i in 0..min(start, rows.size) {
      is_next_row(network, part.first + i, part, (old rows)[i], heard_before, rows[i], all_bits)
    }

    invariant every i in start..rows.size { rows[i] == (old rows)[i] }

    spec was = chunk
    for i, edit row in chunk {
      invariant every j in 0..i {
        is_next_row(network, part.first + start + j, part, was[j], heard_before, chunk[j], all_bits)
      }

      invariant every j in i..chunk.size { chunk[j] == was[j] }

      if row.heard == all_bits { continue }
      row.listen(network.links(Router(part.first + start + i)), heard_before, part)
    }
  })
}

inline fn Row.listen(edit self, links: [Link], heard_before: [u64], part: Part) {
  claim has_listened(old self, self, links, heard_before, part)

  for port, link in links { @hear(heard_before[link.to - part.first], Port(port)) }
}

inline fn Row.hear(edit self, bits: u64, port: Port) {
  claim has_heard(old self, self, bits, port)

  var fresh = bits & ~@heard
  @heard |= fresh
  while fresh != 0 {
    invariant every bit in 0..64 {
      is_new = has_bit(bits, bit) and not has_bit(old @heard, bit)
      (is_new or not has_bit(fresh, bit))
        and @ports[bit] == if is_new and not has_bit(fresh, bit) { port } else { (old @ports)[bit] }
    }

    @ports[masks.first_set_bit(fresh)] = port
    fresh = masks.clear_first_set_bit(fresh)
  }
}
