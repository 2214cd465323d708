// Thorup and Zwick's scheme, written slowly from its definitions, to test the real code against.
import random
import ./label { Home }
import ./network { Network, Port, Router }
import ./packets { Packet }
import ./routing_table { Entry }
import ./samples { routers }

// The distance between every two routers that a path joins.
pub type Atlas { distances: List<List<Int?>> }

// This is Floyd and Warshall's algorithm.
pub fn Atlas.new(network: Network) -> Atlas {
  size = network.size()
  var distances = List.filled(size, List<Int?>.filled(size, none))
  for from in 0..size {
    distances[from][from] = 0
    for link in network.links(Router(from)) { distances[from][link.to] = Int(link.length) }
  }

  for via in 0..size {
    for from in 0..size {
      first = distances[from][via] else continue
      for to in 0..size {
        second = distances[via][to] else continue
        distances[from][to] = min(distances[from][to] else first + second, first + second)
      }
    }
  }

  Atlas { distances }
}

pub fn Atlas.distance(self, from: Router, to: Router) -> Int? { @distances[from][to] }

// The lowest port that starts a shortest path.
pub fn Atlas.port(self, network: Network, from: Router, to: Router) -> Port? {
  whole = try @distance(from, to)
  Port(try network.links(from).find_where(link => @distance(link.to, to) == whole - link.length))
}

pub fn Atlas.home(self, network: Network, landmarks: [Router], router: Router) -> Home? {
  nearest = try landmarks.filter_map(landmark => @distance(landmark, router)).min()
  landmark = try landmarks.find_where(landmark => @distance(landmark, router) == nearest)
  Home { landmark, port_down: @port(network, landmarks[landmark], router) else 0 }
}

// The routers that are closer to this one than to any landmark.
pub fn Atlas.cluster(self, network: Network, landmarks: [Router], router: Router) -> List<Entry> {
  routers(network).filter_map(destination => {
    distance = try @distance(router, destination)
    if landmarks.any(landmark => @distance(landmark, destination) is some(d) and d <= distance) {
      return none
    }

    Entry { destination, port: try @port(network, router, destination) }
  })
}

// The routers that --neighbors would add an entry for the destination to, if no link were too long.
fn Atlas.strangers(
  self,
  network: Network,
  landmarks: [Router],
  destination: Router,
) -> List<Router> {
  routers(network).filter(router => {
    network.links(router).any(link => link.to == destination)
      and not landmarks.has(destination)
      and not @knows(landmarks, router, destination)
  })
}

fn Atlas.knows(self, landmarks: [Router], router: Router, destination: Router) -> Bool {
  distance = @distance(router, destination) else return false
  not landmarks.any(landmark => @distance(landmark, destination) is some(d) and d <= distance)
}

// The length of a packet's route without --neighbors.
fn Atlas.route_length(
  self,
  network: Network,
  landmarks: [Router],
  source: Router,
  destination: Router,
) -> Int? {
  var at = source, length = 0
  while not @knows(landmarks, at, destination) {
    landmark = landmarks[(try @home(network, landmarks, destination)).landmark]
    if at == landmark { break }
    link = network.links(at)[try @port(network, at, landmark)]
    length += link.length
    at = link.to
  }

  length + try @distance(at, destination)
}

// The routers that --neighbors does add an entry for the destination to.
pub fn Atlas.introduced(
  self,
  network: Network,
  landmarks: [Router],
  destination: Router,
) -> List<Router> {
  @strangers(network, landmarks, destination).filter(router => {
    route = @route_length(network, landmarks, router, destination) else panic("they're linked")
    network.links(router).any(link => link.to == destination and link.length <= route)
  })
}

// The packets that a seed stands for, in the order that they're sent. A student's figures would
// change with either.
pub fn plain_packets(network: Network, count: Int, seed: Int) -> List<Packet> {
  atlas = Atlas(network)
  packets_to = routers(network).map(destination => {
    routers(network).filter(source => source != destination).filter_map(source => {
      Packet { source, destination, shortest: try atlas.distance(source, destination) }
    })
  })

  pairs = packets_to.flat_map(group => group)
  if pairs.size <= count { return pairs }

  var rng = random.stream(seed, 1), sent = List<Packet>()
  while sent.size < count {
    part = network.part_of(pairs[rng.below(pairs.size)].destination)
    choices = packets_to[part.first + rng.below(part.size())]
    for _ in 0..min(count.isqrt(), count - sent.size) {
      sent.push(choices[rng.below(choices.size)])
    }
  }

  sent
}

pub fn bits_to_number(choices: Int) -> Int {
  var width = 0
  while 1 << width < choices { width += 1 }
  width
}
