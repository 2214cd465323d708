part of shortest

spec fn is_at_most(distances: [Int], part: Part, router: Int, limit: Int) -> Bool {
  distances.get(router - part.first) is some(known) and known <= limit
}

// Whether the visit is by a real path, and the router knows of one that's as short.
spec fn is_found(
  network: Network,
  part: Part,
  target: Int,
  distances: [Int],
  visit: Visit,
) -> Bool {
  distance(network, visit.router, target) <= visit.distance
    and is_at_most(distances, part, visit.router, visit.distance)
}

// Whether the router's links have been tried at its present distance, or will be.
spec fn is_in_hand(
  network: Network,
  part: Part,
  distances: [Int],
  frontier: Frontier,
  current: Visit?,
  router: Router,
) -> Bool {
  known = distances.get(router - part.first) else return true
  if known > unreachable or known < 0 { return false }
  visit = Visit { distance: known, router }
  current == visit or frontier.has(visit) or is_relaxed(network, distances, part.first, router)
}

// `current` is the visit that has been taken from the frontier, and whose links are being tried.
spec fn is_searching(
  network: Network,
  part: Part,
  target: Int,
  distances: [Int],
  frontier: Frontier,
  current: Visit?,
) -> Bool {
  opaque
  0 <= part.first
    and part.end <= network.size()
    and distances.size == part.end - part.first
    and is_at_most(distances, part, target, 0)
    and (every i in 0..distances.size {
      distance(network, part.first + i, target) <= distances[i] <= unreachable
    })
    and (every visit: Visit {
      if frontier.has(visit) or current == visit {
        is_found(network, part, target, distances, visit)
      }
    })
    and every router: Router {
      is_in_hand(network, part, distances, frontier, current, router)
    }
}

proof fn search_starts(
  network: Network,
  part: Part,
  target: Router,
  distances: [Int],
  frontier: Frontier,
) {
  require network.parts.has(part),
    part.first <= target < part.end,
    distances.size == part.end - part.first
  require every i in 0..distances.size {
    distances[i] == if part.first + i == target { 0 } else { unreachable }
  }

  require every visit: Visit {
    frontier.has(visit) == (visit == Visit { distance: 0, router: target })
  }

  claim is_searching(network, part, target, distances, frontier, none)

  paths.part_is_closed(network, part)
  paths.only_itself_is_at_zero(network, target, target)
  unfold is_searching(network, part, target, distances, frontier, none)
}

proof fn visit_is_taken(
  network: Network,
  part: Part,
  target: Int,
  distances: [Int],
  before: Frontier,
  after: Frontier,
  taken: Visit,
) {
  require is_searching(network, part, target, distances, before, none)
  require every visit: Visit { before.has(visit) == (visit == taken or after.has(visit)) }
  claim distances.size == part.end - part.first
  claim is_searching(network, part, target, distances, after, taken)
  claim if distances.get(taken.router - part.first) != taken.distance {
    is_searching(network, part, target, distances, after, none)
  }

  unfold is_searching(network, part, target, distances, before, none)
  unfold is_searching(network, part, target, distances, after, taken)
  unfold is_searching(network, part, target, distances, after, none)
}

proof fn path_is_shortened(
  network: Network,
  part: Part,
  target: Int,
  distances: [Int],
  before: Frontier,
  after: Frontier,
  current: Visit,
  link: Link,
) {
  require is_searching(network, part, target, distances, before, current)
  require current.router < network.size(), network.rows()[current.router].has(link)

  length = current.distance + link.length

  require 0 <= link.to - part.first < distances.size, length < distances[link.to - part.first]
  require every visit: Visit {
    after.has(visit)
      == (before.has(visit) or (visit.router == link.to and visit.distance == length))
  }

  shortened = distances.with_item_at(link.to - part.first, length)
  claim is_searching(network, part, target, shortened, after, current)

  unfold is_searching(network, part, target, distances, before, current)
  paths.link_joins_its_ends(network, current.router, link)
  paths.triangle(network, link.to, current.router, target)
  prove is_found(network, part, target, distances, current)
  prove every router: Router { is_in_hand(network, part, shortened, after, current, router) } by {
    prove is_in_hand(network, part, distances, before, current, router)
  }

  unfold is_searching(network, part, target, shortened, after, current)
}

proof fn visit_is_done(
  network: Network,
  part: Part,
  target: Int,
  distances: [Int],
  frontier: Frontier,
  current: Visit,
) {
  require is_searching(network, part, target, distances, frontier, current),
    current.router < network.size()
  require every link in network.rows()[current.router] {
    is_at_most(distances, part, link.to, current.distance + link.length)
  }

  claim is_searching(network, part, target, distances, frontier, none)

  unfold is_searching(network, part, target, distances, frontier, current)
  prove every router: Router { is_in_hand(network, part, distances, frontier, none, router) } by {
    prove is_in_hand(network, part, distances, frontier, current, router)
  }

  unfold is_searching(network, part, target, distances, frontier, none)
}

proof fn search_ends(
  network: Network,
  part: Part,
  target: Int,
  distances: [Int],
  frontier: Frontier,
) {
  require is_searching(network, part, target, distances, frontier, none), frontier.is_empty()
  claim every i in 0..distances.size { distances[i] == distance(network, part.first + i, target) }

  unfold is_searching(network, part, target, distances, frontier, none)
  prove every router in part.first..part.end {
    is_relaxed(network, distances, part.first, router)
  } by {
    prove is_in_hand(network, part, distances, frontier, none, Router(router))
  }

  prove every i in 0..distances.size {
    distances[i] <= distance(network, part.first + i, target)
  } by {
    if distance(network, part.first + i, target) < unreachable {
      paths.relaxed_is_shortest(network, distances, part.first, target, part.first + i)
    }
  }
}
