import ./samples { named_links, network_of, numbered }

expect link_list(cables(:grid, 5, 1, 1)) == "r0 r1\nr0 r2\nr2 r3\nr1 r3\nr2 r4\n"

test "what's written reads back as a connected network" (
  shape: Shape,
  extra: u8,
  longest: Length,
  seed: Int,
) {
  size = RouterCount(Int(extra) + 2)
  made = cables(shape, size, longest, seed)
  network = network_of(link_list(made), "\n")
  expect network.size() == size and network.link_count() == made.size and network.parts.size == 1
  expect made.all(cable => cable.length <= longest)
  expect named_links(network) == named_links(numbered(size, made))
}

test "every length up to the longest is used" {
  expect Set.of(cables(each(Shape.all), 200, 5, 1).map(cable => Int(cable.length)))
    == Set.of([1, 2, 3, 4, 5])
}

test "most of an internet's routers bring two links" {
  expect cables(:internet, 2000, 1, 1).size > 3900
}

test "an internet has hubs" {
  expect cables(:internet, 2000, 1, 1).count(cable => cable.a < 2) > 50
}
