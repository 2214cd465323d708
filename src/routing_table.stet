// One router's table. It's a single string of bits, which is all that the router knows and all that
// the reports count. With N bits for a router's number and P for one of this router's ports:
//
//   6      N
//   6      P
//   N      this router's number
//   N      the number of the first landmark in its part of the network
//   N + 1  how many landmarks that part has
//   N + 1  which of those this router is, counting from 1, or 0 if it isn't a landmark
//   N      how many routers are in its cluster
//   N + P  for each of those, in rising order: its number, and the port that leads toward it
//   P      for each landmark, in order: the port that leads toward it, or 0 for this router itself
import ./bits { Bits, Width }
import ./network { Port, Router }

const bits_for_a_width = 6

pub data Entry { destination: Router, port: Port }

// Landmarks are numbered from 0 across the whole network, in the order of their routers' numbers.
pub data LandmarkRange { first: Int, count: Size }

pub data Header {
  number_width: Width,
  port_width: Width,
  router: Router,
  landmarks: LandmarkRange,
  own_landmark: Int?,  // This router's number as a landmark.
  cluster_size: Size,
}

// A number of bits, by what they're spent on.
pub data Footprint { header: Int = 0, cluster: Int = 0, landmarks: Int = 0 }

pub fn Footprint.total(self) -> Int { @header + @cluster + @landmarks }

pub fn Header.footprint(self) -> Footprint {
  Footprint {
    header: 2 * bits_for_a_width + 5 * @number_width + 2,
    cluster: @cluster_size * (@number_width + @port_width),
    landmarks: @landmarks.count * @port_width,
  }
}

pub type Table { bits: Bits }

// The cluster has to be in rising order. `add_landmark_ports` then completes the table.
pub fn Table.new(header: Header, cluster: [Entry]) -> Table {
  require cluster.size == header.cluster_size

  width = header.number_width
  own_place = if header.own_landmark is some(own) { own - header.landmarks.first + 1 } else { 0 }
  var bits = Bits(header.footprint().total())
  bits.push(width, bits_for_a_width)
  bits.push(header.port_width, bits_for_a_width)
  bits.push(header.router, width)
  bits.push(header.landmarks.first, width)
  bits.push(header.landmarks.count, width + 1)
  bits.push(own_place, width + 1)
  bits.push(cluster.size, width)
  for entry in cluster {
    bits.push(entry.destination, width)
    bits.push(entry.port, header.port_width)
  }

  Table { bits }
}

// Adds the entries for the next `count` landmarks. `port_for` is given each of 0..count.
pub inline fn Table.add_landmark_ports(edit self, count: Size, port_for: fn(Int) -> Port) {
  port_width: Width = @bits.field(bits_for_a_width, bits_for_a_width)
  for i in 0..count { @bits.push(port_for(i), port_width) }
}

pub fn Table.bit_count(self) -> Size { @bits.size }

pub fn Table.header(self) -> Header {
  width: Width = @bits.field(0, bits_for_a_width)
  at = 2 * bits_for_a_width
  first = @bits.field(at + width, width)
  own_place = @bits.field(at + 3 * width + 1, width + 1)
  Header {
    number_width: width,
    port_width: @bits.field(bits_for_a_width, bits_for_a_width),
    router: Router(@bits.field(at, width)),
    landmarks: LandmarkRange { first, count: @bits.field(at + 2 * width, width + 1) },
    own_landmark: if own_place > 0 { first + own_place - 1 } else { none },
    cluster_size: @bits.field(at + 4 * width + 2, width),
  }
}

pub fn Table.cluster(self) -> List<Entry> {
  header = @header()
  List.filled_by(header.cluster_size, index => @entry(header, index))
}

// Returns none if the destination isn't in this router's cluster.
pub fn Table.cluster_port(self, destination: Router) -> Port? {
  header = @header()
  var low = 0, high: Int = header.cluster_size
  while low < high {
    middle = (low + high) / 2
    entry = @entry(header, middle)
    if entry.destination == destination { return entry.port }
    if entry.destination < destination { low = middle + 1 } else { high = middle }
  }

  none
}

// Returns none if the landmark is this router, or is in another part of the network.
pub fn Table.landmark_port(self, landmark: Int) -> Port? {
  header = @header()
  index = landmark - header.landmarks.first
  if not 0 <= index < header.landmarks.count or header.own_landmark == landmark { return none }

  footprint = header.footprint()
  at = footprint.header + footprint.cluster + index * header.port_width
  Port(@bits.field(at, header.port_width))
}

fn Table.entry(self, header: Header, index: Int) -> Entry {
  at = header.footprint().header + index * (header.number_width + header.port_width)
  Entry {
    destination: Router(@bits.field(at, header.number_width)),
    port: Port(@bits.field(at + header.number_width, header.port_width)),
  }
}
