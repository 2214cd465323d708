import ./plain { Atlas }
import ./samples { network_of, routers, star, tangle }

test "each method picks different routers, in order, and as many as it should" (
  seed: u32,
  method: Method,
  wanted: u8,
) {
  (network, _) = tangle(seed)
  count = Int(wanted) % (network.size() + 1)
  picked = pick(network, method, count, seed)
  expect picked == routers(network).filter(router => picked.has(router))
  expect picked.size == count or (method is :balanced and picked.size > count)
  expect picked == pick(network, method, count, seed)
}

test "balanced landmarks leave no cluster larger than 4n / count" (seed: u32, wanted: u8) {
  (network, _) = tangle(seed)
  count = 1 + Int(wanted) % network.size()
  picked = pick(network, :balanced, count, seed)
  atlas = Atlas(network)
  for router in routers(network) {
    expect atlas.cluster(network, picked, router).size * count <= 4 * network.size()
  }
}

test "balanced landmarks are the random ones, if those are enough" (seed: u32, wanted: u8) {
  (network, _) = tangle(seed)
  count = 1 + Int(wanted) % network.size()
  drawn = pick(network, :random, count, seed)
  atlas = Atlas(network)
  are_enough = routers(network)
    .all(router => atlas.cluster(network, drawn, router).size * count <= 4 * network.size())
  expect (pick(network, :balanced, count, seed) == drawn) == are_enough
}

// The middle's cluster is every tip that isn't a landmark: 94 is over 4 * 100 / 5, and 95 isn't
// over 4 * 100 / 4.
test "balancing starts where a cluster passes 4n / count" {
  network = star(100)
  expect not pick(network, :random, 5, 2).has(0)
  expect not pick(network, :balanced, 4, 2).has(0) and pick(network, :balanced, 5, 2).has(0)
}

expect counts_to_compare(star(100)) == [5, 10, 20, 40, 80]

test "the middle of a star is added when chance misses it, and nothing else is" {
  network = network_of(List.filled_by(99, i => "middle tip{i}").join(","))
  seeds = List.filled_by(20, seed => seed)
  expect seeds.any(seed => not pick(network, :random, 10, seed).has(0))
  for seed in seeds {
    tips = pick(network, :random, 10, seed).filter(router => router != 0)
    expect pick(network, :balanced, 10, seed) == [Router(0)] + tips
  }
}

test "hubs are the routers with the most links, and the seed only matters in a tie" (seed: Int) {
  network = network_of("a b, b c, c d, c e, e f")
  names = [Size(1), 2, 3].map(count => {
    pick(network, :hubs, count, seed).map(router => network.names[router]).join(" ")
  })

  expect names == ["c", "b c", "b c e"] or names == ["c", "c e", "b c e"]
}

test "no router that's left out has more links than a hub" (seed: u32, wanted: u8) {
  (network, _) = tangle(seed)
  count = Int(wanted) % (network.size() + 1)
  picked = pick(network, :hubs, count, seed).map(router => network.links(router).size)
  all = routers(network).map(router => network.links(router).size)
  expect picked.sorted() == all.sorted().last_items(count)
}

// Routers with as many links share their places equally. Over 400 seeds, the count of a fair draw
// has a standard deviation of at most 10, so 60 from its share is no accident.
test "among routers with as many links, none is favored" (seed: u32, wanted: u8) {
  (network, _) = tangle(seed)
  count = Int(wanted) % (network.size() + 1)
  method = each(Method.random, :hubs)
  var times_picked = List.filled(network.size(), 0)
  for draw in 0..400 {
    for router in pick(network, method, count, draw) { times_picked[router] += 1 }
  }

  for router in routers(network) {
    equals =
      routers(network).filter(other => network.links(other).size == network.links(router).size)
    fair_share = equals.sum(other => times_picked[other]) / equals.size
    expect (times_picked[router] - fair_share).abs() < 60
  }
}

test "every tip of a star has the same chance of a place beside the middle" {
  network = star(6)
  drawn = List.filled_by(2000, seed => pick(network, :hubs, 3, seed))
  expect drawn.all(picked => picked.has(0))
  for tip in routers(network)[1..] { expect 700 < drawn.count(picked => picked.has(tip)) < 900 }
}

// Each router of a ring is linked to the next `reach` of them.
test "where all routers have as many links, hubs are the random ones" (
  extra: u8,
  wanted: u8,
  seed: Int,
) {
  size = 2 + Int(extra) % 40
  reach = each(1, 3)
  links = List.filled_by(size * reach, i => "r{i % size} r{(i + 1 + i / size) % size}")
  network = network_of(links.join(","))
  count = Int(wanted) % (size + 1)
  expect pick(network, :hubs, count, seed) == pick(network, :random, count, seed)
}

test "a changed set is in order, and counts a repeat once" {
  expect changed([2, 5, 7], [9, 0, 9], [5, 5]) == [0, 2, 7, 9]
  expect changed([2, 5], [], [5, 2]) == [] and changed([], [3], []) == [3]
}

test "both kinds of change are judged against the starting set" {
  expect changed([2, 5], [1, 5], each(List<Router>(), [5])) fails :cannot_add(5)
  expect changed([2, 5], each(List<Router>(), [3]), [2, 3]) fails :cannot_drop(3)
}
