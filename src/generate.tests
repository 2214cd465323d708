import ./samples { network_of }

expect link_list(cables(:grid, 5, 1, 1)) == "r0 r1\nr0 r2\nr2 r3\nr1 r3\nr2 r4\n"

test "what's written reads back as a connected network" (
  shape: Shape,
  extra: u8,
  longest: Length,
  seed: Int,
) {
  size = RouterCount(Int(extra) + 2)
  made = cables(shape, size, longest, seed)
  network = network_of(link_list(made).replace("\n", ","))
  expect network.size() == size and network.link_count() == made.size and network.parts.size == 1
  expect made.all(cable => cable.length <= longest)
}

test "an internet has hubs" {
  expect cables(:internet, 2000, 1, 1).count(cable => cable.a < 2) > 50
}
