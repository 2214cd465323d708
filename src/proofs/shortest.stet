part of shortest

spec fn is_at_most(distances: [Int], part: Part, router: Int, limit: Int) -> Bool {
  distances.get(router - part.first) is some(known) and known <= limit
}

// Whether the visit is by a real path, and the router knows of one that's as short.
spec fn is_found(
  network: Network,
  part: Part,
  target: Int,
  distances: [Int],
  visit: Visit,
) -> Bool {
  distance(network, visit.router, target) <= visit.distance
    and is_at_most(distances, part, visit.router, visit.distance)
}

// Whether the router's links have been tried at its present distance, or will be.
spec fn is_in_hand(
  network: Network,
  part: Part,
  distances: [Int],
  frontier: Frontier,
  current: Visit?,
  router: Router,
) -> Bool {
  known = distances.get(router - part.first) else return true
  if known > unreachable or known < 0 { return false }
  visit = Visit { distance: known, router }
  current == visit or frontier.has(visit) or is_relaxed(network, distances, part.first, router)
}

// `current` is the visit that has been taken from the frontier, and whose links are being tried.
spec fn is_searching(
  network: Network,
  part: Part,
  target: Int,
  distances: [Int],
  frontier: Frontier,
  current: Visit?,
) -> Bool {
  opaque
  0 <= part.first
    and part.end <= network.size()
    and distances.size == part.end - part.first
    and is_at_most(distances, part, target, 0)
    and (every i in 0..distances.size {
      distance(network, part.first + i, target) <= distances[i] <= unreachable
    })
    and (every visit: Visit {
      if frontier.has(visit) or current == visit {
        is_found(network, part, target, distances, visit)
      }
    })
    and every router: Router {
      is_in_hand(network, part, distances, frontier, current, router)
    }
}

proof fn search_starts(
  network: Network,
  part: Part,
  target: Router,
  distances: [Int],
  frontier: Frontier,
) {
  require network.parts.has(part),
    part.first <= target < part.end,
    distances.size == part.end - part.first
  require every i in 0..distances.size {
    distances[i] == if part.first + i == target { 0 } else { unreachable }
  }

  require every visit: Visit {
    frontier.has(visit) == (visit == Visit { distance: 0, router: target })
  }

  claim is_searching(network, part, target, distances, frontier, none)
}

proof fn path_is_shortened(
  network: Network,
  part: Part,
  target: Int,
  distances: [Int],
  before: Frontier,
  after: Frontier,
  current: Visit,
  link: Link,
) {
  require is_searching(network, part, target, distances, before, current)
  require current.router < network.size(), network.rows()[current.router].has(link)

  length = current.distance + link.length

  require 0 <= link.to - part.first < distances.size, length < distances[link.to - part.first]
  require every visit: Visit {
    after.has(visit)
      == (before.has(visit) or (visit.router == link.to and visit.distance == length))
  }

  shortened = distances.with_item_at(link.to - part.first, length)
  claim is_searching(network, part, target, shortened, after, current)

  paths.link_joins_its_ends(network, current.router, link)
  paths.triangle(network, link.to, current.router, target)
}

proof fn search_ends(
  network: Network,
  part: Part,
  target: Int,
  distances: [Int],
  frontier: Frontier,
) {
  require is_searching(network, part, target, distances, frontier, none), frontier.is_empty()
  claim every i in 0..distances.size { distances[i] == distance(network, part.first + i, target) }

  prove every i in 0..distances.size {
    distances[i] <= distance(network, part.first + i, target)
  } by {
    if distance(network, part.first + i, target) < unreachable {
      paths.relaxed_is_shortest(network, distances, part.first, target, part.first + i)
    }
  }
}
