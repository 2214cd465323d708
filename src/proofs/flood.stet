part of flood

// One row

spec fn has_heard(before: Row, after: Row, bits: u64, port: Port) -> Bool {
  every bit in 0..64 {
    had = has_bit(before.heard, bit)
    has_bit(after.heard, bit) == (had or has_bit(bits, bit))
      and after.ports[bit] == if has_bit(bits, bit) and not had { port } else { before.ports[bit] }
  }
}

spec fn carries(link: Link, heard: [u64], part: Part, bit: Int) -> Bool {
  heard.get(link.to - part.first) is some(bits) and has_bit(bits, bit)
}

// A bit that the row had keeps its port. Any other that a link carries gets the lowest such port.
spec fn has_listened_for(
  before: Row,
  after: Row,
  links: [Link],
  heard: [u64],
  part: Part,
  bit: Int,
) -> Bool {
  require 0 <= bit < 64

  if has_bit(before.heard, bit) {
    has_bit(after.heard, bit) and after.ports[bit] == before.ports[bit]
  } else if has_bit(after.heard, bit) {
    links.get(after.ports[bit]) is some(link)
      and carries(link, heard, part, bit)
      and every lower in 0..Int(after.ports[bit]) { not carries(links[lower], heard, part, bit) }
  } else {
    every link in links { not carries(link, heard, part, bit) }
  }
}

spec fn has_listened(before: Row, after: Row, links: [Link], heard: [u64], part: Part) -> Bool {
  opaque
  every bit in 0..64 { has_listened_for(before, after, links, heard, part, bit) }
}

spec fn is_next_row(
  network: Network,
  router: Int,
  part: Part,
  before: Row,
  heard: [u64],
  after: Row,
  all_bits: u64,
) -> Bool {
  if before.heard == all_bits { return after == before }
  network.rows().get(router) is some(links) and has_listened(before, after, links, heard, part)
}

// The whole flood

spec fn is_next_round(
  network: Network,
  part: Part,
  before: [Row],
  heard: [u64],
  after: [Row],
  all_bits: u64,
) -> Bool {
  after.size == before.size and every i in 0..after.size {
    is_next_row(network, part.first + i, part, before[i], heard, after[i], all_bits)
  }
}

spec fn is_seeded(rows: [Row], part: Part, landmarks: [Router]) -> Bool {
  every i in 0..rows.size {
    every bit in 0..64 {
      has_bit(rows[i].heard, bit) == (bit < landmarks.size and landmarks[bit] == part.first + i)
    }
  }
}

// A router has heard of a landmark that's within reach, and any other is a whole link further.
spec fn is_up_to_date(
  network: Network,
  router: Int,
  row: Row,
  bit: Int,
  landmark: Int,
  reach: Int,
) -> Bool {
  require 0 <= bit < 64

  far = distance(network, router, landmark)
  if far == unreachable { return reach >= unreachable or not has_bit(row.heard, bit) }
  if has_bit(row.heard, bit) {
    far <= reach and is_first_way(network, router, row.ports[bit], landmark)
  } else {
    far >= reach + network.common_length()
  }
}

spec fn has_spread(
  network: Network,
  part: Part,
  landmarks: [Router],
  rows: [Row],
  reach: Int,
) -> Bool {
  opaque
  reach >= 0 and landmarks.size <= 64 and every i in 0..rows.size {
    every bit in 0..landmarks.size {
      is_up_to_date(network, part.first + i, rows[i], bit, landmarks[bit], reach)
    }
  }
}

proof fn flood_starts(network: Network, part: Part, landmarks: [Router], rows: [Row]) {
  require network.has_equal_lengths, network.parts.has(part), rows.size == part.end - part.first
  require landmarks.size <= 64, is_seeded(rows, part, landmarks)
  claim has_spread(network, part, landmarks, rows, 0)

  prove every i in 0..rows.size {
    every bit in 0..landmarks.size {
      is_up_to_date(network, part.first + i, rows[i], bit, landmarks[bit], 0)
    }
  }
}

proof fn row_catches_up(
  network: Network,
  part: Part,
  landmarks: [Router],
  rows: [Row],
  heard: [u64],
  reach: Int,
  i: Int,
  bit: Int,
  after: Row,
) {
  require network.has_equal_lengths,
    paths.is_closed(network, part),
    rows.size == part.end - part.first
  require 0 <= i < rows.size,
    0 <= bit < landmarks.size <= 64,
    has_spread(network, part, landmarks, rows, reach)
  require heard.size == rows.size, every j in 0..rows.size { heard[j] == rows[j].heard }

  router = part.first + i
  landmark = landmarks[bit]

  require has_listened_for(rows[i], after, network.rows()[router], heard, part, bit)

  claim is_up_to_date(network, router, after, bit, landmark, reach + network.common_length())

  unfold has_spread(network, part, landmarks, rows, reach)
  prove is_up_to_date(network, router, rows[i], bit, landmark, reach)
  paths.only_itself_is_at_zero(network, router, landmark)
  if has_bit(rows[i].heard, bit) { return }
  if has_bit(after.heard, bit) {
    link = network.rows()[router][after.ports[bit]]
    network.link_has_common_length(router, link)
    paths.link_is_no_shortcut(network, router, link, landmark)
    prove is_up_to_date(network, link.to, rows[link.to - part.first], bit, landmark, reach)
    prove every lower in 0..Int(after.ports[bit]) {
      other = network.rows()[router][lower]
      other.length + distance(network, other.to, landmark) > distance(network, router, landmark)
    } by {
      other = network.rows()[router][lower]
      network.link_has_common_length(router, other)
      prove not carries(other, heard, part, bit)
      prove is_up_to_date(network, other.to, rows[other.to - part.first], bit, landmark, reach)
    }
  } else if distance(network, router, landmark) < unreachable {
    link = paths.first_link(network, router, landmark)
    network.link_has_common_length(router, link)
    prove not carries(link, heard, part, bit)
    prove is_up_to_date(network, link.to, rows[link.to - part.first], bit, landmark, reach)
  }
}

proof fn flood_spreads(
  network: Network,
  part: Part,
  landmarks: [Router],
  before: [Row],
  heard: [u64],
  after: [Row],
  reach: Int,
  all_bits: u64,
) {
  require network.has_equal_lengths, network.parts.has(part), before.size == part.end - part.first
  require 1 <= landmarks.size <= 64, all_bits == u64.max_value() >> (64 - landmarks.size)
  require heard.size == before.size, every j in 0..before.size { heard[j] == before[j].heard }
  require has_spread(network, part, landmarks, before, reach),
    is_next_round(network, part, before, heard, after, all_bits)

  further = reach + network.common_length()
  claim has_spread(network, part, landmarks, after, further)

  paths.part_is_closed(network, part)
  prove every i in 0..after.size {
    every bit in 0..landmarks.size {
      is_up_to_date(network, part.first + i, after[i], bit, landmarks[bit], further)
    }
  } by {
    row_catches_up(network, part, landmarks, before, heard, reach, i, bit, after[i])
  }
}
