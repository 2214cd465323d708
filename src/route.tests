import ./neighbors
import ./network { Cable, Length }
import ./panics { panic_message }
import ./plain { Atlas }
import ./samples { End, Wire, network_of, rising, routers, star, tangle, wired }

pub data Sent { source: Router, destination: Router, length: Int }

// Sends a packet from each router to each router, itself included. They're in the order of their
// destinations, and then of their sources. Other modules' tests use this too.
pub fn every_route(network: Network, scheme: Scheme) -> List<Sent> {
  routers(network).flat_map(destination => {
    routers(network).map(source => Sent {
      source,
      destination,
      length: follow(network, scheme, source, destination).length,
    })
  })
}

fn check_every_packet(network: Network, landmarks: [Router]) {
  atlas = Atlas(network)
  var scheme = Scheme(network, landmarks)
  check_routes(network, atlas, scheme)
  neighbors.introduce(network, edit scheme)
  check_routes(network, atlas, scheme)
}

// Sends a packet between every two routers, and measures its route on the network itself.
fn check_routes(network: Network, atlas: Atlas, scheme: Scheme) {
  for source in routers(network) {
    for destination in routers(network) {
      route = follow(network, scheme, source, destination)
      shortest = atlas.distance(source, destination) else {
        expect route == Route { hops: [], length: 0, has_arrived: false }
        continue
      }

      var at = source, length = 0
      for hop in route.hops {
        expect hop.from == at and hop.link == network.links(at)[hop.port]
        at = hop.link.to
        length += hop.link.length
      }

      expect route.has_arrived and at == destination and route.length == length
      expect length <= 3 * shortest
    }
  }
}

test "in small networks every packet arrives, within the bound" (
  wires: List<Wire>,
  landmarks: List<End>,
) {
  check_every_packet(wired(wires), rising(landmarks))
}

test "in larger networks every packet arrives, within the bound" (seed: u32) {
  (network, landmarks) = tangle(seed)
  check_every_packet(network, landmarks)
}

test "every network of four routers with lengths 1 and 2, and every choice of landmarks" {
  pairs: List<(Router, Router)> = [(0, 1), (0, 2), (0, 3), (1, 2), (1, 3), (2, 3)]
  for code in 0..Int(3).pow(pairs.size) {
    var cables = List<Cable>()
    for i, (a, b) in pairs {
      if Length.of(code / Int(3).pow(i) % 3) is some(length) { cables.push(Cable { a, b, length }) }
    }

    network = Network(["a", "b", "c", "d"], cables)
    for chosen in 0..16 {
      check_every_packet(network, routers(network).filter(router => (chosen >> router) & 1 == 1))
    }
  }
}

test "a route can be exactly three times the shortest" {
  network = network_of("from mark 2, from to 1, to mark 1")
  scheme = Scheme(network, [1])
  route = follow(network, scheme, 0, 2)
  expect route.length == 3 and route.hops.map(hop => hop.reason) == [:up, :down]
}

test "a packet turns off toward its destination as soon as a router knows it" {
  network = network_of("from fork 5, fork mark 5, fork to 1")
  scheme = Scheme(network, [2])
  route = follow(network, scheme, 0, 3)
  expect route.length == 6 and route.hops.map(hop => hop.reason) == [:up, :cluster]
}

test "a route passes the check at three times the shortest, and not at any more" {
  shortest = each(0, 1, 7, 1 << 40)
  longest = Route { hops: [], length: 3 * shortest, has_arrived: true }
  expect panic_message(() => longest.check_promise(shortest)) is none
  expect panic_message(() => Route { ..longest, length: 3 * shortest + 1 }.check_promise(shortest))
    == "a route is more than three times as long as the shortest"
  expect panic_message(() => Route { ..longest, has_arrived: false }.check_promise(shortest))
    == "a packet was lost"
}

// The middle finds the tips by their labels if it's the landmark, and else in its cluster. Its
// port toward a landmark comes from a flood if the lengths are equal, and else from a search.
test "packets cross a router whose ports take over 16 bits" {
  network = star(70_000, each(1, 2))
  scheme = Scheme(network, [each(0, 69_999)])
  for destination in [Router(2), 65_536, 65_537, 65_538, 69_998, 69_999] {
    route = follow(network, scheme, 1, destination)
    expect route.has_arrived and route.hops.map(hop => hop.link.to) == [0, destination]
  }
}
