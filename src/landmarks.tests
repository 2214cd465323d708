import ./plain { Atlas }
import ./samples { network_of, routers, star, tangle }

test "each method picks different routers, in order, and as many as it should" (
  seed: u32,
  method: Method,
  wanted: u8,
) {
  (network, _) = tangle(seed)
  count = Int(wanted) % (network.size() + 1)
  picked = pick(network, method, count, seed)
  expect picked == routers(network).filter(router => picked.has(router))
  expect picked.size == count or (method is :balanced and picked.size > count)
  expect picked == pick(network, method, count, seed)
}

test "balanced landmarks leave no cluster larger than 4n / count" (seed: u32, wanted: u8) {
  (network, _) = tangle(seed)
  count = 1 + Int(wanted) % network.size()
  picked = pick(network, :balanced, count, seed)
  atlas = Atlas(network)
  for router in routers(network) {
    expect atlas.cluster(network, picked, router).size * count <= 4 * network.size()
  }
}

test "balanced landmarks are the random ones, if those are enough" (seed: u32, wanted: u8) {
  (network, _) = tangle(seed)
  count = 1 + Int(wanted) % network.size()
  drawn = pick(network, :random, count, seed)
  atlas = Atlas(network)
  are_enough = routers(network)
    .all(router => atlas.cluster(network, drawn, router).size * count <= 4 * network.size())
  expect (pick(network, :balanced, count, seed) == drawn) == are_enough
}

// The middle's cluster is every tip that isn't a landmark: 94 is over 4 * 100 / 5, and 95 isn't
// over 4 * 100 / 4.
test "balancing starts where a cluster passes 4n / count" {
  network = star(100)
  expect not pick(network, :random, 5, 2).has(0)
  expect not pick(network, :balanced, 4, 2).has(0) and pick(network, :balanced, 5, 2).has(0)
}

expect counts_to_compare(star(100)) == [5, 10, 20, 40, 80]

test "the middle of a star is added when chance misses it, and nothing else is" {
  network = network_of(List.filled_by(99, i => "middle tip{i}").join(","))
  seeds = List.filled_by(20, seed => seed)
  expect seeds.any(seed => not pick(network, :random, 10, seed).has(0))
  for seed in seeds {
    tips = pick(network, :random, 10, seed).filter(router => router != 0)
    expect pick(network, :balanced, 10, seed) == [Router(0)] + tips
  }
}

test "hubs are the routers with the most links, and a tie goes to the lower number" {
  network = network_of("a b, b c, c d, c e, e f")
  expect pick(network, :hubs, 2, 1).map(router => network.names[router]) == ["b", "c"]
}
