part of clusters

// What a search keeps true

spec fn source_in(origin: u64) -> Int { origin / (1 << 32) }
spec fn port_in(origin: u64) -> Port { Port(origin % (1 << 32)) }

// Whether a path that's no longer than the mark says leaves its source by its port for the router.
spec fn is_path(network: Network, sources: [Router], router: Int, mark: Mark) -> Bool {
  opaque
  sources.get(source_in(mark.origin)) is some(source)
    and network.rows().get(source) is some(links)
    and links.get(port_in(mark.origin)) is some(link)
    and link.length + distance(network, link.to, router) <= mark.distance
}

spec fn Search.is_at_most(self, router: Int, limit: Int) -> Bool {
  @marks.get(router) is some(mark) and mark.distance <= limit
}

// Whether the search has found a path to the router, which isn't a source.
spec fn Search.has_found(self, router: Int) -> Bool {
  @marks.get(router) is some(mark)
    and @bounds.get(router) is some(bound)
    and 0 < mark.distance < bound
}

spec fn Search.awaits(self, router: Router) -> Bool {
  @marks.get(router) is some(mark) and @frontier.has(Visit { distance: mark.distance, router })
}

spec fn Search.is_idle(self, bounds: [Int]) -> Bool {
  @bounds == bounds and @sources.is_empty() and @has_marked([])
}

// Whether the sources are marked, and nothing else has happened.
spec fn Search.has_marked(self, sources: [Router]) -> Bool {
  @frontier.is_empty()
    and @reached.is_empty()
    and @marks.size == @bounds.size
    and (every source in sources { source < @marks.size and @marks[source].distance == 0 })
    and every router in 0..@marks.size {
      mark = @marks[router]
      mark.distance == @bounds[router]
        or (mark.distance == 0
          and sources.get(source_in(mark.origin)) is some(source)
          and source == router)
    }
}

spec fn Search.is_tracked_at(self, router: Router) -> Bool {
  mark = @marks.get(router) else return true
  bound = @bounds.get(router) else return false
  if not 0 <= mark.distance <= bound { return false }
  if mark.distance == bound { return true }
  if mark.distance == 0 { return @sources.get(source_in(mark.origin)) == router }
  @reached.has(router) or @awaits(router)
}

// Whether the routers that were found are exactly those that are reached or waiting.
spec fn Search.is_tracked(self) -> Bool {
  opaque
  @marks.size == @bounds.size <= 1 << 32
    and (every router: Router { @is_tracked_at(router) })
    and (every source in @sources { @is_at_most(source, 0) })
    and (every router in @reached { @has_found(router) })
    and every visit: Visit {
      if @frontier.has(visit) {
        @has_found(visit.router) and @is_at_most(visit.router, visit.distance)
      }
    }
}

spec fn Search.has_real_paths(self, network: Network) -> Bool {
  opaque
  every router in 0..@marks.size {
    if @has_found(router) { is_path(network, @sources, router, @marks[router]) }
  }
}

spec fn Search.is_sound(self, network: Network) -> Bool {
  @marks.size == network.size() and @is_tracked() and @has_real_paths(network)
}

// Whether no link is a shortcut from a router at this distance.
spec fn Search.has_tried(self, links: [Link], distance: Int) -> Bool {
  every link in links { @is_at_most(link.to, distance + link.length) }
}

// Whether the router's links have been tried at its present distance, or will be.
spec fn Search.has_in_hand(self, network: Network, router: Router) -> Bool {
  mark = @marks.get(router) else return true
  links = network.rows().get(router) else return true
  @awaits(router) or @has_tried(links, mark.distance)
}

spec fn Search.has_in_hand_all_but(self, network: Network, excused: [Router]) -> Bool {
  opaque
  every router: Router { excused.has(router) or @has_in_hand(network, router) }
}

// Whether marks have only fallen since then, and each router whose mark fell is waiting.
spec fn Search.follows(self, earlier: Search) -> Bool {
  @bounds == earlier.bounds
    and @sources == earlier.sources
    and @marks.size == earlier.marks.size
    and @has_only_improved(earlier)
}

spec fn Search.has_only_improved(self, earlier: Search) -> Bool {
  opaque
  every router: Router {
    if earlier.marks.get(router) is some(was) {
      @marks.get(router) is some(mark)
        and mark.distance <= was.distance
        and (@awaits(router) or (mark.distance == was.distance and not earlier.awaits(router)))
    }
  }
}

// Whether no source is closer to the router than its mark says, and any path that was found is
// real.
spec fn Search.is_final_at(self, network: Network, router: Router) -> Bool {
  mark = @marks.get(router) else return false
  bound = @bounds.get(router) else return false
  0 <= mark.distance <= bound
    and (every source in @sources {
      distance(network, source, router) == unreachable
        or mark.distance <= distance(network, source, router)
    })
    and @reached.has(router) == @has_found(router)
    and if mark.distance < bound {
      @sources.get(source_in(mark.origin)) is some(source)
        and (distance(network, source, router) == mark.distance or mark.distance >= unreachable)
        and (mark.distance == 0
          or mark.distance >= unreachable
          or leads(network, source, port_in(mark.origin), router))
    }
}

spec fn Search.is_finished(self, network: Network) -> Bool {
  opaque
  @marks.size == network.size()
    and (every router in @reached { router < network.size() })
    and every router in 0..network.size() { @is_final_at(network, Router(router)) }
}

spec fn Search.knows_changes(self, source: Router) -> Bool {
  @marks.size == @bounds.size <= 1 << 32 and every router in 0..@marks.size {
    @marks[router].distance == @bounds[router]
      or router == source
      or @reached.has(Router(router))
      or @awaits(Router(router))
  }
}

// A search may stop at its bounds only if no link is a shortcut between two of them.
spec fn are_bounds(network: Network, bounds: [Int]) -> Bool {
  opaque
  bounds.size == network.size() and every router in 0..bounds.size {
    bounds[router] >= 0 and is_relaxed(network, bounds, 0, router)
  }
}

spec fn is_radius(network: Network, landmarks: [Router], router: Int, radius: Int) -> Bool {
  (every landmark in landmarks { radius <= distance(network, landmark, router) })
    and (radius == unreachable
      or any landmark in landmarks { radius == distance(network, landmark, router) })
}

spec fn are_radii(network: Network, landmarks: [Router], radii: [Int]) -> Bool {
  opaque
  radii.size == network.size()
    and every router in 0..radii.size { is_radius(network, landmarks, router, radii[router]) }
}

// Starting a search

proof fn radius_grows_by_a_link(
  network: Network,
  landmarks: [Router],
  radii: [Int],
  router: Int,
  link: Link,
) {
  require are_radii(network, landmarks, radii),
    0 <= router < network.size(),
    network.rows()[router].has(link)
  claim link.to < radii.size
    and router < radii.size
    and radii[link.to] <= radii[router] + link.length

  if landmarks.first_where(landmark => distance(network, landmark, router) == radii[router])
      is some(nearest) {
    paths.triangle(network, nearest, router, link.to)
  }
}

proof fn radii_are_bounds(network: Network, landmarks: [Router], radii: [Int]) {
  require are_radii(network, landmarks, radii)
  claim are_bounds(network, radii)

  prove every router in 0..radii.size {
    every link in network.rows()[router] {
      link.to < radii.size and radii[link.to] <= radii[router] + link.length
    }
  } by {
    radius_grows_by_a_link(network, landmarks, radii, router, link)
  }
}

// Offering a path

proof fn path_starts(network: Network, sources: [Router], source: Router, link: Link, path: Mark) {
  require sources.get(source_in(path.origin)) == source, source < network.size()
  require network.rows()[source].get(port_in(path.origin)) == link, path.distance == link.length
  claim is_path(network, sources, link.to, path)
}

proof fn path_goes_on(
  network: Network,
  sources: [Router],
  router: Router,
  mark: Mark,
  link: Link,
  path: Mark,
) {
  require is_path(network, sources, router, mark),
    router < network.size(),
    network.rows()[router].has(link)
  require path.origin == mark.origin, path.distance == mark.distance + link.length
  claim is_path(network, sources, link.to, path)

  first = network.rows()[sources[source_in(mark.origin)]][port_in(mark.origin)]
  paths.triangle(network, first.to, router, link.to)
}

// Ending a search

spec fn Search.has_taken(self, before: Search, taken: Visit?) -> Bool {
  @bounds == before.bounds
    and @sources == before.sources
    and @marks == before.marks
    and every visit: Visit {
      before.frontier.has(visit) == (taken == visit or @frontier.has(visit))
    }
}

proof fn no_source_is_closer(network: Network, search: Search, source: Router, router: Router) {
  require search.marks.size == network.size(),
    search.frontier.is_empty(),
    search.has_in_hand_all_but(network, [])
  require search.is_at_most(source, 0), distance(network, source, router) < unreachable
  claim search.is_at_most(router, distance(network, source, router))

  distances = search.marks.map(mark => mark.distance)

  paths.same_both_ways(network, source, router)
  paths.relaxed_is_shortest(network, distances, 0, source, router)
}

proof fn mark_is_final(network: Network, search: Search, router: Router) {
  require search.is_sound(network),
    search.frontier.is_empty(),
    search.has_in_hand_all_but(network, [])
  require router < network.size()
  claim search.is_final_at(network, router)

  mark = search.marks[router]
  prove every source in search.sources {
    distance(network, source, router) == unreachable
      or mark.distance <= distance(network, source, router)
  } by {
    if distance(network, source, router) < unreachable {
      no_source_is_closer(network, search, source, router)
    }
  }

  if search.has_found(router) {
    source = search.sources[source_in(mark.origin)]
    paths.link_is_no_shortcut(network, source, network.rows()[source][port_in(mark.origin)], router)
  }
}

proof fn search_ends(network: Network, before: Search, after: Search) {
  require before.is_sound(network), before.has_in_hand_all_but(network, [])
  require after.has_taken(before, none), after.reached == before.reached, after.frontier.is_empty()
  claim after.is_tracked(), after.is_finished(network)

  prove every router in 0..network.size() { after.is_final_at(network, Router(router)) } by {
    mark_is_final(network, before, Router(router))
  }
}

// Reading a finished search

proof fn member_is_reached(
  network: Network,
  landmarks: [Router],
  search: Search,
  router: Router,
  member: Router,
) {
  require search.is_finished(network),
    search.sources == [router],
    are_radii(network, landmarks, search.bounds)
  require member < network.size()
  claim search.reached.has(member) == definitions.is_in_cluster(network, landmarks, router, member)
  claim if search.reached.has(member) {
    search.marks.get(member) is some(mark) and leads(network, router, port_in(mark.origin), member)
  }
}

proof fn marks_give_cluster(
  network: Network,
  landmarks: [Router],
  search: Search,
  router: Router,
  unsorted: [Entry],
  entries: [Entry],
) {
  require search.is_finished(network),
    search.sources == [router],
    are_radii(network, landmarks, search.bounds)
  require is_permutation(entries, unsorted), unsorted.size == search.reached.size
  require every i in 0..unsorted.size {
    unsorted[i].destination == search.reached[i]
      and search.marks.get(search.reached[i]) is some(mark)
      and unsorted[i].port == port_in(mark.origin)
  }

  claim is_cluster(network, landmarks, router, entries)

  prove every entry in unsorted {
    definitions.is_in_cluster(network, landmarks, router, entry.destination)
      and leads(network, router, entry.port, entry.destination)
  } by {
    member_is_reached(network, landmarks, search, router, entry.destination)
  }

  prove every member in 0..network.size() {
    if definitions.is_in_cluster(network, landmarks, router, member) {
      any entry in entries { entry.destination == member }
    }
  }
}
