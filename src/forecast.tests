import ./generate { Shape }
import ./landmarks { Method }
import ./memory { Memory }
import ./report
import ./samples { made_up, network_of, routers, tangle }
import ./scheme { Scheme }

test "there's a warning when too few or too many landmarks would fill memory" {
  network = made_up(:grid, 160_000)
  bytes = alarming_bytes(network, landmarks.pick(network, :random, 1, 1)) else panic("no warning")
  expect report.memory_warning(1, bytes)
    == "with 1 landmark, the tables may need about 32 GB of memory"
  expect alarming_bytes(network, landmarks.pick(network, :random, 400, 1)) is none
  expect alarming_bytes(network, routers(network)) is not none
}

test "the forecast behind that warning is near the truth" {
  network = made_up(:grid, 2500)
  count = each(5, 50, 500)
  scheme = Scheme(network, landmarks.pick(network, :random, count, 1))
  bytes = F64(Memory(network, scheme).all_tables.total()) / 8.0
  expect bytes / 1.5 < expected_bytes(network, scheme.landmarks) < bytes * 1.5
}

fn check_forecast(network: Network, landmarks: [Router]) {
  stored = Memory(network, Scheme(network, landmarks)).all_tables
  bytes = F64(stored.cluster + stored.landmarks) / 8.0
  expect bytes / 2.0 <= expected_bytes(network, landmarks) <= bytes * 2.0
  expect network.size() > 64 or expected_bytes(network, landmarks) == bytes
}

test "the forecast is near the truth in any small network" (seed: u32) {
  (network, landmarks) = tangle(seed)
  check_forecast(network, landmarks)
}

test "the forecast is near the truth wherever the landmarks stand" (
  shape: Shape,
  is_weighted: Bool,
  method: Method?,
  wanted: u8,
  seed: u32,
) {
  network = made_up(shape, 400, if is_weighted { 9 } else { 1 }, seed)
  count = Int(wanted) % 41

  // With no method, they're all at the network's far edge, as someone might name them.
  check_forecast(network, match method {
    some(chosen) => landmarks.pick(network, chosen, count, seed)
    none => copy routers(network).last_items(count)
  })
}

test "the forecast gives each part its own landmarks" {
  // Numbers take 3 bits and ports 1. The second part has no landmark, so its clusters are full.
  network = network_of("a b, b c, c a, x y, y z, z x")
  expect expected_bytes(network, [0, 1]) == (3.0 * 2.0 * 1.0 + 3.0 * 2.0 * 4.0) / 8.0
}

// With every router a landmark, a grid's tables take two bits for each pair of routers.
test "the warning starts at 4 GB" {
  (size, is_costly) = each((125_000, false), (128_000, true))
  network = made_up(:grid, u32(size))
  expect (alarming_bytes(network, routers(network)) is not none) == is_costly
}
