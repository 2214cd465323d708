// Thorup and Zwick's scheme, written slowly from its definitions, to test the real code against.
import ./network { Network, Port, Router }

// The distance between every two routers that a path joins.
pub type Atlas { distances: List<List<Int?>> }

// This is Floyd and Warshall's algorithm.
pub fn Atlas.new(network: Network) -> Atlas {
  size = network.size()
  var distances = List.filled(size, List<Int?>.filled(size, none))
  for from in 0..size {
    distances[from][from] = 0
    for link in network.links(Router(from)) { distances[from][link.to] = Int(link.length) }
  }

  for via in 0..size {
    for from in 0..size {
      first = distances[from][via] else continue
      for to in 0..size {
        second = distances[via][to] else continue
        distances[from][to] = min(distances[from][to] else first + second, first + second)
      }
    }
  }

  Atlas { distances }
}

pub fn Atlas.distance(self, from: Router, to: Router) -> Int? { @distances[from][to] }

// The lowest port that starts a shortest path.
pub fn Atlas.port(self, network: Network, from: Router, to: Router) -> Port? {
  whole = try @distance(from, to)
  Port(try network.links(from).find_where(link => @distance(link.to, to) == whole - link.length))
}
