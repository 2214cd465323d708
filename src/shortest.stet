// Shortest paths between one router and all the others in its part of the network.
import ./frontier { Frontier, Visit }
import ./network { Network, Port, Router }
import ./paths { unreachable }

pub type Distances { first: Int, by_router: List<Int> }

pub fn distances_to(network: Network, target: Router) -> Distances {
  part = network.part_of(target)
  var by_router = List.filled(part.size(), unreachable)
  var frontier = Frontier(network.has_equal_lengths)
  by_router[target - part.first] = 0
  frontier.add(Visit { distance: 0, router: target })
  while frontier.take_nearest() is some(visit) {
    // In a large network the search mostly waits for memory, so it asks ahead, in three stages.
    if frontier.upcoming(12) is some(router) {
      network.prefetch(router)
      by_router.prefetch(router - part.first)
    }

    if frontier.upcoming(8) is some(router) { network.links(router).prefetch(0) }
    if frontier.upcoming(4) is some(router) {
      for link in network.links(router) { by_router.prefetch(link.to - part.first) }
    }

    if visit.distance > by_router[visit.router - part.first] { continue }
    for link in network.links(visit.router) {
      distance = visit.distance + link.length
      edit best = by_router[link.to - part.first]
      if distance < best {
        best = distance
        frontier.add(Visit { distance, router: link.to })
      }
    }
  }

  Distances { first: part.first, by_router }
}

// The router has to be in the target's part.
pub inline fn Distances.from(self, router: Router) -> Int { @by_router[router - @first] }

// The router's lowest port that starts a shortest path to the target, or 0 at the target itself.
pub inline fn Distances.port_from(self, network: Network, router: Router) -> Port {
  distance = @from(router)

  // Which link it is can't be predicted, so looking at them all is faster than stopping at it.
  var lowest = 0
  for port, link in reverse network.links(router) {
    lowest = if @from(link.to) + link.length == distance { port } else { lowest }
  }

  Port(lowest)
}

// The routers on a shortest path, from `source` to the target.
pub fn Distances.path_from(self, network: Network, source: Router) -> List<Router> {
  var path: List<Router> = [source], at = source
  while @from(at) > 0 {
    at = network.links(at)[@port_from(network, at)].to
    path.push(at)
  }

  path
}
