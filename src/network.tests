import ./samples { Wire, network_of, routers, wired }

test "routers are numbered breadth first, a part at a time" {
  network = network_of("a b, x y, b c, a d")
  expect network.names == ["a", "b", "d", "c", "x", "y"]
  expect network.parts == [Part { first: 0, end: 4 }, Part { first: 4, end: 6 }]
  expect network.links(1) == [Link { to: 0, length: 1 }, Link { to: 3, length: 1 }]
  expect network.find("c") == 3 and network.find("z") is none
}

test "names that differ in case, or start alike, are different routers" {
  network = network_of("r10 R1, R1 r1")
  expect network.names == ["r10", "R1", "r1"]
  expect network.find("r1") == 2 and network.find("r") is none
}

test "a repeated link counts once, and a router's link to itself not at all" {
  network = network_of("a b 7, b a 3, a b 5, c c 9")
  expect network.size() == 3 and network.link_count() == 1 and network.has_equal_lengths
  expect network.links(0) == [Link { to: 1, length: 3 }] and network.links(2).is_empty()
  expect not network_of("a b, b c 2").has_equal_lengths
}

test "two routers are linked by the shortest wire between them" (wires: List<Wire>) {
  network = wired(wires)
  for from in routers(network) {
    for to in routers(network) {
      ends = [network.names[from], network.names[to]]
      between = wires.filter(w => ends == ["r{w.a}", "r{w.b}"] or ends == ["r{w.b}", "r{w.a}"])
      lengths = network.links(from).filter(link => link.to == to).map(link => link.length)
      if from != to and between.map(wire => wire.span.length).min() is some(shortest) {
        expect lengths == [shortest] and network.part_of(from) == network.part_of(to)
      } else {
        expect lengths.is_empty()
      }
    }
  }
}
