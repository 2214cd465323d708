import ./route
import ./samples { End, Wire, rising, routers, tangle, wired }
import ./scheme { Scheme }

fn check_against_packets(network: Network, landmarks: [Router]) {
  scheme = Scheme(network, landmarks)
  for destination in routers(network) {
    part = network.part_of(destination)
    climb = Climb(network, scheme.nearest_landmark(destination))
    expect climb.route_lengths(network, part, shortest.distances_to(network, destination))
      == List.filled_by(part.size(), row => {
        route.follow(network, scheme, Router(part.first + row), destination).length
      })
  }
}

test "in small networks the lengths are those of real packets' routes" (
  wires: List<Wire>,
  landmarks: List<End>,
) {
  check_against_packets(wired(wires), rising(landmarks))
}

test "in larger networks the lengths are those of real packets' routes" (seed: u32) {
  (network, landmarks) = tangle(seed)
  check_against_packets(network, landmarks)
}
