import ./generate
import ./landmarks
import ./panics { panic_message }
import ./samples { network_of }

fn grid(size: u32) -> Network {
  Network(List.filled_by(size, position => "r{position}"), generate.cables(:grid, size, 1, 1))
}

test "there's a warning when too few or too many landmarks would fill memory" {
  network = grid(160_000)
  expect memory_warning(network, 1) == "with 1 landmark, the tables may need about 32 GB of memory"
  expect memory_warning(network, 400) is none and memory_warning(network, 160_000) is not none
}

test "the forecast behind that warning is near the truth" {
  network = grid(2500)
  count = each(5, 50, 500)
  scheme = Scheme(network, landmarks.pick(network, :random, count, 1))
  bytes = F64(measure.memory(network, scheme).all_tables.total()) / 8.0
  expect bytes / 1.5 < measure.expected_bytes(network, count) < bytes * 1.5
}

expect [percent(0, 3), percent(2, 3), percent(9999, 10_000), percent(3, 3)]
  == ["0.0%", "66.6%", "99.9%", "100.0%"]

// The tables are for a network whose routers have the same numbers, but other links.
test "a trace stops at a route that's too long, or a packet that's dropped though it has a path" {
  network = network_of("a b 9, b c, a c")
  detouring = Scheme(network_of("a b, b c, a c 9"), [])
  expect panic_message(() => { _ = trace(network, detouring, 0, 2) })
    == "a route is more than three times as long as the shortest"
  dropping = Scheme(network_of("a b, c c"), [])
  expect panic_message(() => { _ = trace(network, dropping, 0, 2) }) == "a packet was lost"
}
