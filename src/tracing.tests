import ./panics { panic_message }
import ./samples { network_of }

// The tables are for a network whose routers have the same numbers, but other links.
test "a trace stops at a route that's too long, or a packet that's dropped though it has a path" {
  network = network_of("a b 9, b c, a c")
  detouring = Scheme(network_of("a b, b c, a c 9"), [])
  expect panic_message(() => { _ = Trace(network, detouring, 0, 2) })
    == "a route is more than three times as long as the shortest"
  dropping = Scheme(network_of("a b, c c"), [])
  expect panic_message(() => { _ = Trace(network, dropping, 0, 2) }) == "a packet was lost"
}
