part of routing_table

spec fn entry_start(header: Header, index: Int) -> Int {
  14 + 5 * header.number_width + index * (header.number_width + header.port_width)
}

spec fn port_start(header: Header, index: Int) -> Int {
  entry_start(header, header.cluster_size) + index * header.port_width
}

spec fn has_header(bits: Bits, header: Header) -> Bool {
  width = header.number_width
  first = header.landmarks.first
  own_place = bits.number(13 + 3 * width, width + 1)
  width < 62
    and first >= 0
    and bits.number(0, 6) == width
    and bits.number(6, 6) == header.port_width
    and bits.number(12, width) == header.router
    and bits.number(12 + width, width) == first
    and bits.number(12 + 2 * width, width + 1) == header.landmarks.count
    and bits.number(14 + 4 * width, width) == header.cluster_size
    and match header.own_landmark {
      some(own) => own >= first and own_place == own - first + 1
      none => own_place == 0
    }
}

spec fn has_entry(bits: Bits, header: Header, index: Int, entry: Entry) -> Bool {
  at = entry_start(header, index)
  bits.number(at, header.number_width) == entry.destination
    and bits.number(at + header.number_width, header.port_width) == entry.port
}

spec fn has_cluster(bits: Bits, header: Header, cluster: [Entry]) -> Bool {
  every i in 0..cluster.size { has_entry(bits, header, i, cluster[i]) }
}

spec fn has_ports(bits: Bits, header: Header, ports: [Port]) -> Bool {
  every i in 0..ports.size {
    bits.number(port_start(header, i), header.port_width) == ports[i]
  }
}

proof fn starts_rise(header: Header, index: Int, later: Int) {
  require 0 <= index < later
  claim entry_start(header, 0) <= entry_start(header, index)
  claim entry_start(header, index) + header.number_width + header.port_width
    <= entry_start(header, later)
  claim entry_start(header, 0) <= port_start(header, 0) <= port_start(header, index)
  claim port_start(header, index) + header.port_width <= port_start(header, later)
}

proof fn entry_is_added(before: Bits, after: Bits, header: Header, cluster: [Entry], done: Int) {
  require 0 <= done < cluster.size, before.size == entry_start(header, done)
  require has_header(before, header), has_cluster(before, header, cluster[..done])
  require after.starts_with(before), has_entry(after, header, done, cluster[done])
  claim has_header(after, header), has_cluster(after, header, cluster[..done + 1])
}
