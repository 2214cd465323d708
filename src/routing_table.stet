// One router's table. It's a single string of bits, which is all that the router knows and all that
// the reports count. With N bits for a router's number and P for one of this router's ports:
//
//   6      N
//   6      P
//   N      this router's number
//   N      the number of the first landmark in its part of the network
//   N + 1  how many landmarks that part has
//   N + 1  which of those this router is, counting from 1, or 0 if it isn't a landmark
//   N      how many routers are in its cluster
//   N + P  for each of those, in rising order: its number, and the port that leads toward it
//   P      for each landmark, in order: the port that leads toward it, or 0 for this router itself
part proofs/routing_table

import ./bits { Bits, Width }
import ./network { Port, Router }

const bits_for_a_width = 6

pub data Entry { destination: Router, port: Port }

// Landmarks are numbered from 0 across the whole network, in the order of their routers' numbers.
pub data LandmarkRange { first: Int, count: Size }

pub data Header {
  number_width: Width,
  port_width: Width,
  router: Router,
  landmarks: LandmarkRange,
  own_landmark: Int?,  // This router's number as a landmark.
  cluster_size: Size,
}

// A number of bits, by what they're spent on.
pub data Footprint { header: Int = 0, cluster: Int = 0, landmarks: Int = 0 }

pub fn Footprint.total(self) -> Int { @header + @cluster + @landmarks }

pub fn Header.footprint(self) -> Footprint {
  Footprint {
    header: 2 * bits_for_a_width + 5 * @number_width + 2,
    cluster: @cluster_size * (@number_width + @port_width),
    landmarks: @landmarks.count * @port_width,
  }
}

// What was put in a table, for claims to name. It takes no memory, and no code can read it.
pub spec data Contents { header: Header, cluster: List<Entry>, landmark_ports: List<Port> }

pub spec fn Contents.is_cluster_port(self, destination: Router, found: Port?) -> Bool {
  match found {
    some(port) => @cluster.has(Entry { destination, port })
    none => every entry in @cluster { entry.destination != destination }
  }
}

pub spec fn Contents.port_toward(self, landmark: Int) -> Port? {
  if @header.own_landmark == landmark { return none }
  @landmark_ports.get(landmark - @header.landmarks.first)
}

pub type Table { bits: Bits, pub readonly contents: ProofOnly<Contents> }
  // The bits are the contents, laid out as above, and nothing more.
  claim has_header(@bits, @contents.header)
  claim has_cluster(@bits, @contents.header, @contents.cluster)
  claim has_ports(@bits, @contents.header, @contents.landmark_ports)
  claim @bits.size == port_start(@contents.header, @contents.landmark_ports.size)
  claim @contents.cluster.size == @contents.header.cluster_size
    and is_sorted_by_destination(@contents.cluster)

pub spec fn is_sorted_by_destination(cluster: [Entry]) -> Bool {
  every j in 0..cluster.size {
    every i in 0..j { cluster[i].destination <= cluster[j].destination }
  }
}

pub spec fn has_no_repeats(cluster: [Entry]) -> Bool {
  every j in 0..cluster.size {
    every i in 0..j { cluster[i].destination != cluster[j].destination }
  }
}

// Whether it has a port for each landmark that its header counts.
pub spec fn Table.is_complete(self) -> Bool {
  @contents.landmark_ports.size == @contents.header.landmarks.count
}

// `add_landmark_ports` then completes the table.
pub fn Table.new(header: Header, cluster: [Entry]) -> Table {
  require cluster.size == header.cluster_size
  proved require is_sorted_by_destination(cluster)
  claim result.contents.header == header and result.contents.cluster == cluster
  claim result.contents.landmark_ports.is_empty()

  var bits = Bits(header.footprint().total())
  push_header(edit bits, header)
  for done, entry in cluster {
    spec before = bits
    bits.push(entry.destination, header.number_width)
    bits.push(entry.port, header.port_width)
    proof entry_is_added(before, bits, header, cluster, done)
  }

  Table { bits, contents: proof_only(Contents { header, cluster, landmark_ports: [] }) }
}

fn push_header(edit bits: Bits, header: Header) {
  require (header.own_landmark else header.landmarks.first) >= header.landmarks.first
  proved require bits.size == 0
  claim has_header(bits, header) and bits.size == entry_start(header, 0)

  width = header.number_width
  own_place = if header.own_landmark is some(own) { own - header.landmarks.first + 1 } else { 0 }
  bits.push(width, bits_for_a_width)
  bits.push(header.port_width, bits_for_a_width)
  bits.push(header.router, width)
  bits.push(header.landmarks.first, width)
  bits.push(header.landmarks.count, width + 1)
  bits.push(own_place, width + 1)
  bits.push(header.cluster_size, width)
}

// Adds the entries for the next `count` landmarks. `port_for` is given each of 0..count.
pub inline fn Table.add_landmark_ports(edit self, count: Size, port_for: fn(Int) -> Port) {
  spec had = old @contents.landmark_ports
  claim @contents.header == old @contents.header and @contents.cluster == old @contents.cluster
  claim @contents.landmark_ports.size == had.size + count
  claim every i in 0..had.size { @contents.landmark_ports[i] == had[i] }
  claim every i in 0..count { @contents.landmark_ports[had.size + i] == port_for(i) }

  port_width: Width = @bits.field(bits_for_a_width, bits_for_a_width)
  for i in 0..count {
    invariant @contents.landmark_ports.size == had.size + i
    invariant every j in 0..i { @contents.landmark_ports[had.size + j] == port_for(j) }

    @add_landmark_port(port_for(i), port_width)
  }
}

inline fn Table.add_landmark_port(edit self, port: Port, port_width: Width) {
  proved require port_width == @contents.header.port_width
  claim @contents.header == old @contents.header and @contents.cluster == old @contents.cluster
  claim @contents.landmark_ports == old @contents.landmark_ports + [port]

  @bits.push(port, port_width)
  @contents =
    proof_only(Contents { ..@contents, landmark_ports: @contents.landmark_ports + [port] })
}

// The same table with other cluster entries. They come before the landmarks' ports, so it's all
// packed again.
pub fn Table.with_cluster(self, cluster: [Entry]) -> Table {
  // No router may have two entries.
  require every i in 1..cluster.size { cluster[i - 1].destination < cluster[i].destination }
  proved require @is_complete() and is_sorted_by_destination(cluster)
  claim result.contents.header == Header { ..@contents.header, cluster_size: cluster.size }
  claim result.contents.cluster == cluster and has_no_repeats(cluster)
  claim result.contents.landmark_ports == @contents.landmark_ports

  header = @header()
  var table = Table(Header { ..header, cluster_size: cluster.size }, cluster)
  for index in 0..header.landmarks.count {
    table.add_landmark_port(@stored_port(header, index), header.port_width)
  }

  table
}

pub fn Table.bit_count(self) -> Size {
  // The header accounts for every bit that's stored.
  claim if @is_complete() { result == @contents.header.footprint().total() }

  @bits.size
}

pub fn Table.header(self) -> Header {
  claim result == @contents.header
  claim never panics

  width: Width = @bits.field(0, bits_for_a_width)
  at = 2 * bits_for_a_width
  first = @bits.field(at + width, width)
  own_place = @bits.field(at + 3 * width + 1, width + 1)
  Header {
    number_width: width,
    port_width: @bits.field(bits_for_a_width, bits_for_a_width),
    router: Router(@bits.field(at, width)),
    landmarks: LandmarkRange { first, count: @bits.field(at + 2 * width, width + 1) },
    own_landmark: if own_place > 0 { first + own_place - 1 } else { none },
    cluster_size: @bits.field(at + 4 * width + 2, width),
  }
}

pub fn Table.cluster(self) -> List<Entry> {
  claim result == @contents.cluster

  header = @header()
  List.filled_by(header.cluster_size, index => @entry(header, index))
}

// Returns none if the destination isn't in this router's cluster.
pub fn Table.cluster_port(self, destination: Router) -> Port? {
  claim @contents.is_cluster_port(destination, result)
  claim never panics
  claim terminates

  header = @header()
  var low = 0, high: Int = header.cluster_size
  while low < high {
    invariant 0 <= low <= high <= @contents.cluster.size
    invariant every i in 0..low { @contents.cluster[i].destination < destination }
    invariant every i in high..@contents.cluster.size {
      @contents.cluster[i].destination > destination
    }

    middle = (low + high) / 2
    entry = @entry(header, middle)
    if entry.destination == destination { return entry.port }
    if entry.destination < destination { low = middle + 1 } else { high = middle }
  }

  none
}

// Returns none if the landmark is this router, or is in another part of the network.
pub fn Table.landmark_port(self, landmark: Int) -> Port? {
  claim if @is_complete() { result == @contents.port_toward(landmark) }

  header = @header()
  index = landmark - header.landmarks.first
  if not 0 <= index < header.landmarks.count or header.own_landmark == landmark { return none }
  @stored_port(header, index)
}

inline fn Table.stored_port(self, header: Header, index: Int) -> Port {
  proved require header == @contents.header and 0 <= index < header.landmarks.count
  claim if @is_complete() { result == @contents.landmark_ports[index] }

  proof starts_rise(header, index, header.landmarks.count)
  footprint = header.footprint()
  at = footprint.header + footprint.cluster + index * header.port_width
  Port(@bits.field(at, header.port_width))
}

fn Table.entry(self, header: Header, index: Int) -> Entry {
  proved require header == @contents.header and 0 <= index < header.cluster_size
  claim result == @contents.cluster[index]
  claim never panics

  proof starts_rise(header, index, header.cluster_size)
  at = header.footprint().header + index * (header.number_width + header.port_width)
  Entry {
    destination: Router(@bits.field(at, header.number_width)),
    port: Port(@bits.field(at + header.number_width, header.port_width)),
  }
}
