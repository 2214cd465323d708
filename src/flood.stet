// Finds every router's port toward 64 landmarks at once, where all links have the same length.
//
// Each landmark has one bit of a word. In each round, every router takes the bits that its
// neighbors had, so a bit first arrives along a shortest path. A round costs less than one ordinary
// search.
import ./network { Network, Part, Port, Router }
import ./shortest

pub const max_landmarks = 64

const rows_per_chunk = 1024

// A flood takes a round for each hop of the longest path, so it only beats a search for each
// landmark if paths are short. A part's last router is the farthest from its first, and no two of
// its routers are more than twice that far apart.
pub fn is_worthwhile(network: Network, part: Part) -> Bool {
  if not network.has_equal_lengths { return false }
  from_first = shortest.distances_to(network, Router(part.first))
  2 * from_first.path_from(network, Router(part.end - 1)).size <= max_landmarks
}

// A router's lowest port that starts a shortest path to each landmark, or 0 if it's that landmark.
pub type Row { heard: u64 = 0, pub readonly ports: [Port; max_landmarks] = [0; max_landmarks] }

// Returns a row for each router of the part, which has to hold the landmarks.
pub fn ports_toward(network: Network, part: Part, landmarks: [Router]) -> List<Row> {
  require network.has_equal_lengths, 1 <= landmarks.size <= max_landmarks

  var rows = List.filled(part.size(), Row {})
  for bit, landmark in landmarks { rows[landmark - part.first].heard = u64(1) << bit }

  all_bits = u64.max_value() >> (max_landmarks - landmarks.size)
  loop {
    heard_before = rows.map(row => row.heard)
    if heard_before.all(heard => heard == all_bits) { return rows }
    rows.parallel_chunks(rows_per_chunk, (start, edit chunk) => {
      for i, edit row in chunk {
        if row.heard == all_bits { continue }
        for port, link in network.links(Router(part.first + start + i)) {
          row.hear(heard_before[link.to - part.first], Port(port))
        }
      }
    })
  }
}

inline fn Row.hear(edit self, bits: u64, port: Port) {
  var fresh = bits & ~@heard
  @heard |= fresh
  while fresh != 0 {
    @ports[fresh.trailing_zeros()] = port
    fresh &= fresh - 1
  }
}
