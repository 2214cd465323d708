import ./generate { Shape }
import ./landmarks
import ./panics { panic_message }
import ./routing_table { Footprint }
import ./samples { network_of, routers, tangle }

fn grid(size: u32) -> Network {
  Network(List.filled_by(size, position => "r{position}"), generate.cables(:grid, size, 1, 1))
}

test "there's a warning when too few or too many landmarks would fill memory" {
  network = grid(160_000)
  expect memory_warning(network, landmarks.pick(network, :random, 1, 1))
    == "with 1 landmark, the tables may need about 32 GB of memory"
  expect memory_warning(network, landmarks.pick(network, :random, 400, 1)) is none
  expect memory_warning(network, routers(network)) is not none
}

test "the forecast behind that warning is near the truth" {
  network = grid(2500)
  count = each(5, 50, 500)
  scheme = Scheme(network, landmarks.pick(network, :random, count, 1))
  bytes = F64(measure.memory(network, scheme).all_tables.total()) / 8.0
  expect bytes / 1.5 < measure.expected_bytes(network, scheme.landmarks) < bytes * 1.5
}

fn check_forecast(network: Network, landmarks: [Router]) {
  stored = measure.memory(network, Scheme(network, landmarks)).all_tables
  bytes = F64(stored.cluster + stored.landmarks) / 8.0
  expect bytes / 2.0 <= measure.expected_bytes(network, landmarks) <= bytes * 2.0
  expect network.size() > 64 or measure.expected_bytes(network, landmarks) == bytes
}

test "the forecast is near the truth in any small network" (seed: u32) {
  (network, landmarks) = tangle(seed)
  check_forecast(network, landmarks)
}

test "the forecast is near the truth wherever the landmarks stand" (
  shape: Shape,
  is_weighted: Bool,
  method: Method?,
  wanted: u8,
  seed: u32,
) {
  cables = generate.cables(shape, 400, if is_weighted { 9 } else { 1 }, seed)
  network = Network(List.filled_by(400, position => "r{position}"), cables)
  count = Int(wanted) % 41

  // With no method, they're all at the network's far edge, as someone might name them.
  check_forecast(network, match method {
    some(chosen) => landmarks.pick(network, chosen, count, seed)
    none => copy routers(network).last_items(count)
  })
}

test "the forecast gives each part its own landmarks" {
  // Numbers take 3 bits and ports 1. The second part has no landmark, so its clusters are full.
  network = network_of("a b, b c, c a, x y, y z, z x")
  expect measure.expected_bytes(network, [0, 1]) == (3.0 * 2.0 * 1.0 + 3.0 * 2.0 * 4.0) / 8.0
}

// With every router a landmark, a grid's tables take two bits for each pair of routers.
test "the warning starts at 4 GB" {
  (size, is_costly) = each((125_000, false), (128_000, true))
  network = grid(u32(size))
  expect (memory_warning(network, routers(network)) is not none) == is_costly
}

fn saving_against(all_full_tables: Int) -> Text? {
  saving(Memory {
    all_tables: Footprint { header: 100, cluster: 20, landmarks: 3 },
    largest_table: 0,
    cluster_entries: 0,
    largest_cluster: 0,
    label_bits: 0,
    all_full_tables,
    largest_full_table: 0,
  })
}

test "a saving counts the header and both kinds of entry" {
  expect saving_against(1000) == "87.7%" and saving_against(124) == "0.8%"
  expect saving_against(each(0, 122, 123)) is none
}

expect [percent(0, 3), percent(2, 3), percent(9999, 10_000), percent(3, 3)]
  == ["0.0%", "66.6%", "99.9%", "100.0%"]

// The tables are for a network whose routers have the same numbers, but other links.
test "a trace stops at a route that's too long, or a packet that's dropped though it has a path" {
  network = network_of("a b 9, b c, a c")
  detouring = Scheme(network_of("a b, b c, a c 9"), [])
  expect panic_message(() => { _ = trace(network, detouring, 0, 2) })
    == "a route is more than three times as long as the shortest"
  dropping = Scheme(network_of("a b, c c"), [])
  expect panic_message(() => { _ = trace(network, dropping, 0, 2) }) == "a packet was lost"
}
