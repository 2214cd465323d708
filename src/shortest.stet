// Shortest paths between one router and all the others in its part of the network.
part proofs/shortest

import ./frontier { Frontier, Visit }
import ./network { Link, Network, Part, Port, Router }
import ./paths { distance, is_relaxed, is_first_way, unreachable }

pub type Distances { first: Int, by_router: List<Int>, pub readonly target: ProofOnly<Router> }

// Whether these are the lengths of the shortest paths to the target.
pub spec fn Distances.are_true(self, network: Network) -> Bool {
  every i in 0..@by_router.size { @by_router[i] == distance(network, @first + i, @target) }
}

pub spec fn Distances.has(self, router: Router) -> Bool { 0 <= router - @first < @by_router.size }

pub fn distances_to(network: Network, target: Router) -> Distances {
  claim result.target == target and result.are_true(network)
  claim every router: Router {
    result.has(router) == (network.part_of(target).first <= router < network.part_of(target).end)
  }

  part = network.part_of(target)
  var by_router = List.filled(part.size(), unreachable)
  var frontier = Frontier(network.has_equal_lengths)
  by_router[target - part.first] = 0
  frontier.add(Visit { distance: 0, router: target })
  proof search_starts(network, part, target, by_router, frontier)
  loop {
    // Each distance is that of a real path, and each router is waiting or has no shortcut to offer.
    invariant is_searching(network, part, target, by_router, frontier, none)

    spec before = frontier
    visit = frontier.take_nearest() else {
      proof search_ends(network, part, target, by_router, before)
      return Distances { first: part.first, by_router, target: proof_only(target) }
    }

    prefetch_ahead(network, part, by_router, frontier)
    if visit.distance > by_router[visit.router - part.first] { continue }
    for done, link in network.links(visit.router) {
      invariant is_searching(network, part, target, by_router, frontier, visit)
      invariant every i in 0..done {
        is_at_most(
          by_router,
          part,
          network.rows()[visit.router][i].to,
          visit.distance + network.rows()[visit.router][i].length,
        )
      }

      next = Visit { distance: visit.distance + link.length, router: link.to }
      spec (was, waited) = (by_router, frontier)
      edit best = by_router[link.to - part.first]
      if next.distance < best {
        best = next.distance
        frontier.add(next)
        proof path_is_shortened(network, part, target, was, waited, frontier, visit, link)
      }
    }
  }
}

// In a large network the search mostly waits for memory, so it asks ahead, in three stages.
inline fn prefetch_ahead(network: Network, part: Part, by_router: [Int], frontier: Frontier) {
  if frontier.upcoming(12) is some(router) {
    network.prefetch(router)
    by_router.prefetch(router - part.first)
  }

  if frontier.upcoming(8) is some(router) { network.links(router).prefetch(0) }
  if frontier.upcoming(4) is some(router) {
    for link in network.links(router) { by_router.prefetch(link.to - part.first) }
  }
}

// The router has to be in the target's part.
pub inline fn Distances.from(self, router: Router) -> Int { @by_router[router - @first] }

// The router's lowest port that starts a shortest path to the target, or 0 at the target itself.
pub inline fn Distances.port_from(self, network: Network, router: Router) -> Port {
  claim if @are_true(network) { is_first_way(network, router, result, @target) }

  whole = @from(router)

  // Which link it is can't be predicted, so looking at them all is faster than stopping at it.
  var lowest = 0
  spec links = network.rows().get(router) else []
  for port, link in reverse network.links(router) {
    invariant every i in port..links.size {
      if @are_true(network) and links[i].length + distance(network, links[i].to, @target) == whole {
        0 <= lowest <= i
          and links[lowest].length + distance(network, links[lowest].to, @target) == whole
      }
    }

    lowest = if @from(link.to) + link.length == whole { port } else { lowest }
  }

  proof if router != @target and distance(network, router, @target) < unreachable {
    prove links.has(paths.first_link(network, router, @target))
  }

  Port(lowest)
}

// The routers on a shortest path, from `source` to the target.
pub fn Distances.path_from(self, network: Network, source: Router) -> List<Router> {
  var path: List<Router> = [source], at = source
  while @from(at) > 0 {
    at = network.links(at)[@port_from(network, at)].to
    path.push(at)
  }

  path
}
