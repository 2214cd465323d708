part of clusters

// What a search keeps true

spec fn source_in(origin: u64) -> Int { origin / (1 << 32) }
spec fn port_in(origin: u64) -> Port { Port(origin % (1 << 32)) }

// Whether a path that's no longer than the mark says leaves its source by its port for the router.
spec fn is_path(network: Network, sources: [Router], router: Int, mark: Mark) -> Bool {
  opaque
  sources.get(source_in(mark.origin)) is some(source)
    and network.rows().get(source) is some(links)
    and links.get(port_in(mark.origin)) is some(link)
    and link.length + distance(network, link.to, router) <= mark.distance
}

spec fn Search.is_at_most(self, router: Int, limit: Int) -> Bool {
  @marks.get(router) is some(mark) and mark.distance <= limit
}

// Whether the search has found a path to the router, which isn't a source.
spec fn Search.has_found(self, router: Int) -> Bool {
  @marks.get(router) is some(mark)
    and @bounds.get(router) is some(bound)
    and 0 < mark.distance < bound
}

spec fn Search.awaits(self, router: Router) -> Bool {
  @marks.get(router) is some(mark) and @frontier.has(Visit { distance: mark.distance, router })
}

spec fn Search.is_idle(self, bounds: [Int]) -> Bool {
  @bounds == bounds and @sources.is_empty() and @has_marked([])
}

// Whether the sources are marked, and nothing else has happened.
spec fn Search.has_marked(self, sources: [Router]) -> Bool {
  @frontier.is_empty()
    and @reached.is_empty()
    and @marks.size == @bounds.size
    and (every source in sources { source < @marks.size and @marks[source].distance == 0 })
    and every router in 0..@marks.size {
      mark = @marks[router]
      mark.distance == @bounds[router]
        or (mark.distance == 0
          and sources.get(source_in(mark.origin)) is some(source)
          and source == router)
    }
}

spec fn Search.is_tracked_at(self, router: Router) -> Bool {
  mark = @marks.get(router) else return true
  bound = @bounds.get(router) else return false
  if not 0 <= mark.distance <= bound { return false }
  if mark.distance == bound { return true }
  if mark.distance == 0 { return @sources.get(source_in(mark.origin)) == router }
  @reached.has(router) or @awaits(router)
}

// Whether the routers that were found are exactly those that are reached or waiting.
spec fn Search.is_tracked(self) -> Bool {
  opaque
  @marks.size == @bounds.size <= 1 << 32
    and (every router: Router { @is_tracked_at(router) })
    and (every source in @sources { @is_at_most(source, 0) })
    and (every router in @reached { @has_found(router) })
    and every visit: Visit {
      if @frontier.has(visit) {
        @has_found(visit.router) and @is_at_most(visit.router, visit.distance)
      }
    }
}

spec fn Search.has_real_paths(self, network: Network) -> Bool {
  opaque
  every router in 0..@marks.size {
    if @has_found(router) { is_path(network, @sources, router, @marks[router]) }
  }
}

spec fn Search.is_sound(self, network: Network) -> Bool {
  @marks.size == network.size() and @is_tracked() and @has_real_paths(network)
}

// Whether no link is a shortcut from a router at this distance.
spec fn Search.has_tried(self, links: [Link], distance: Int) -> Bool {
  every link in links { @is_at_most(link.to, distance + link.length) }
}

// Whether the router's links have been tried at its present distance, or will be.
spec fn Search.has_in_hand(self, network: Network, router: Router) -> Bool {
  mark = @marks.get(router) else return true
  links = network.rows().get(router) else return true
  @awaits(router) or @has_tried(links, mark.distance)
}

spec fn Search.has_in_hand_all_but(self, network: Network, excused: [Router]) -> Bool {
  opaque
  every router: Router { excused.has(router) or @has_in_hand(network, router) }
}

// Whether marks have only fallen since then, and each router whose mark fell is waiting.
spec fn Search.follows(self, earlier: Search) -> Bool {
  @bounds == earlier.bounds
    and @sources == earlier.sources
    and @marks.size == earlier.marks.size
    and @has_only_improved(earlier)
}

spec fn Search.has_only_improved(self, earlier: Search) -> Bool {
  opaque
  every router: Router {
    if earlier.marks.get(router) is some(was) {
      @marks.get(router) is some(mark)
        and mark.distance <= was.distance
        and (@awaits(router) or (mark.distance == was.distance and not earlier.awaits(router)))
    }
  }
}

// Whether no source is closer to the router than its mark says, and any path that was found is
// real.
spec fn Search.is_final_at(self, network: Network, router: Router) -> Bool {
  mark = @marks.get(router) else return false
  bound = @bounds.get(router) else return false
  0 <= mark.distance <= bound
    and (every source in @sources {
      distance(network, source, router) == unreachable
        or mark.distance <= distance(network, source, router)
    })
    and @reached.has(router) == @has_found(router)
    and if mark.distance < bound {
      @sources.get(source_in(mark.origin)) is some(source)
        and (distance(network, source, router) == mark.distance or mark.distance >= unreachable)
        and (mark.distance == 0
          or mark.distance >= unreachable
          or leads(network, source, port_in(mark.origin), router))
    }
}

spec fn Search.is_finished(self, network: Network) -> Bool {
  opaque
  @marks.size == network.size()
    and (every router in @reached { router < network.size() })
    and every router in 0..network.size() { @is_final_at(network, Router(router)) }
}

spec fn Search.knows_changes(self, source: Router) -> Bool {
  @marks.size == @bounds.size <= 1 << 32 and every router in 0..@marks.size {
    @marks[router].distance == @bounds[router]
      or router == source
      or @reached.has(Router(router))
      or @awaits(Router(router))
  }
}

// A search may stop at its bounds only if no link is a shortcut between two of them.
spec fn are_bounds(network: Network, bounds: [Int]) -> Bool {
  opaque
  bounds.size == network.size() and every router in 0..bounds.size {
    bounds[router] >= 0 and is_relaxed(network, bounds, 0, router)
  }
}

spec fn is_radius(network: Network, landmarks: [Router], router: Int, radius: Int) -> Bool {
  (every landmark in landmarks { radius <= distance(network, landmark, router) })
    and (radius == unreachable
      or any landmark in landmarks { radius == distance(network, landmark, router) })
}

spec fn are_radii(network: Network, landmarks: [Router], radii: [Int]) -> Bool {
  opaque
  radii.size == network.size()
    and every router in 0..radii.size { is_radius(network, landmarks, router, radii[router]) }
}

// Starting a search

proof fn radius_grows_by_a_link(
  network: Network,
  landmarks: [Router],
  radii: [Int],
  router: Int,
  link: Link,
) {
  require are_radii(network, landmarks, radii),
    0 <= router < network.size(),
    network.rows()[router].has(link)
  claim link.to < radii.size
    and router < radii.size
    and radii[link.to] <= radii[router] + link.length

  unfold are_radii(network, landmarks, radii)
  paths.link_joins_its_ends(network, router, link)
  prove is_radius(network, landmarks, router, radii[router]),
    is_radius(network, landmarks, link.to, radii[link.to])
  if landmarks.first_where(landmark => distance(network, landmark, router) == radii[router])
      is some(nearest) {
    paths.triangle(network, nearest, router, link.to)
  }
}

proof fn radii_are_bounds(network: Network, landmarks: [Router], radii: [Int]) {
  require are_radii(network, landmarks, radii)
  claim are_bounds(network, radii)

  unfold are_radii(network, landmarks, radii)
  prove every router in 0..radii.size {
    every link in network.rows()[router] {
      link.to < radii.size and radii[link.to] <= radii[router] + link.length
    }
  } by {
    radius_grows_by_a_link(network, landmarks, radii, router, link)
  }

  unfold are_bounds(network, radii)
}

proof fn nothing_is_in_reach(network: Network, bounds: [Int]) {
  require bounds.size == network.size(), every bound in bounds { bound == unreachable }
  claim are_bounds(network, bounds)

  radii_are_bounds(network, [], bounds)
}

proof fn sources_are_marked(network: Network, search: Search) {
  require are_bounds(network, search.bounds), search.has_marked(search.sources)
  claim search.is_sound(network), search.has_in_hand_all_but(network, search.sources)

  unfold are_bounds(network, search.bounds)
  prove every router: Router { search.is_tracked_at(router) }
  prove search.is_tracked()
  prove search.has_real_paths(network)
  prove every router: Router {
    search.sources.has(router) or search.has_in_hand(network, router)
  } by {
    if router < network.size() { prove is_relaxed(network, search.bounds, 0, router) }
  }
}

// Offering a path

proof fn path_starts(network: Network, sources: [Router], source: Router, link: Link, path: Mark) {
  require sources.get(source_in(path.origin)) == source, source < network.size()
  require network.rows()[source].get(port_in(path.origin)) == link, path.distance == link.length
  claim is_path(network, sources, link.to, path)

  paths.link_joins_its_ends(network, source, link)
  paths.only_itself_is_at_zero(network, link.to, link.to)
}

proof fn path_goes_on(
  network: Network,
  sources: [Router],
  router: Router,
  mark: Mark,
  link: Link,
  path: Mark,
) {
  require is_path(network, sources, router, mark),
    router < network.size(),
    network.rows()[router].has(link)
  require path.origin == mark.origin, path.distance == mark.distance + link.length
  claim is_path(network, sources, link.to, path)

  unfold is_path(network, sources, router, mark)
  paths.link_joins_its_ends(network, router, link)
  first = network.rows()[sources[source_in(mark.origin)]][port_in(mark.origin)]
  paths.triangle(network, first.to, router, link.to)
}

spec fn Search.differs_by_mark(self, before: Search, router: Router) -> Bool {
  @bounds == before.bounds
    and @sources == before.sources
    and @reached == before.reached
    and router < @marks.size == before.marks.size
    and every other in 0..@marks.size { other == router or @marks[other] == before.marks[other] }
}

proof fn path_is_shortened(
  network: Network,
  before: Search,
  after: Search,
  router: Router,
  path: Mark,
) {
  require before.is_sound(network), is_path(network, before.sources, router, path)
  require after.differs_by_mark(before, router),
    after.marks[router] == path,
    path.distance < before.marks[router].distance
  require every visit: Visit {
    after.frontier.has(visit)
      == (before.frontier.has(visit) or visit == Visit { distance: path.distance, router })
  }

  claim after.is_sound(network), after.follows(before)

  prove path.distance > 0 by { unfold is_path(network, before.sources, router, path) }

  unfold before.is_tracked()
  prove before.is_tracked_at(router), after.has_found(router), after.awaits(router)
  prove every other: Router { after.is_tracked_at(other) } by { prove before.is_tracked_at(other) }
  prove after.is_tracked()
  prove after.has_real_paths(network) by { unfold before.has_real_paths(network) }
  prove after.has_only_improved(before)
}

proof fn distance_stays(
  network: Network,
  before: Search,
  after: Search,
  router: Router,
  path: Mark,
) {
  require before.is_sound(network), is_path(network, before.sources, router, path)
  require after.differs_by_mark(before, router), after.frontier == before.frontier
  require after.marks[router].distance == before.marks[router].distance
  require after.marks[router] == before.marks[router] or after.marks[router] == path
  claim after.is_sound(network), after.follows(before)

  prove path.distance > 0 by { unfold is_path(network, before.sources, router, path) }

  unfold before.is_tracked()
  prove every other: Router { after.is_tracked_at(other) } by { prove before.is_tracked_at(other) }
  prove after.is_tracked()
  prove after.has_real_paths(network) by { unfold before.has_real_paths(network) }
  prove after.has_only_improved(before)
}

proof fn follows_itself(search: Search) { claim search.follows(search) }

proof fn link_is_tried(
  first: Search,
  before: Search,
  after: Search,
  links: [Link],
  port: Int,
  distance: Int,
) {
  require 0 <= port < links.size, before.follows(first), after.follows(before)
  require before.has_tried(links[..port], distance),
    after.is_at_most(links[port].to, distance + links[port].length)
  claim after.follows(first), after.has_tried(links[..port + 1], distance)

  unfold before.has_only_improved(first)
  unfold after.has_only_improved(before)
  prove after.has_only_improved(first)
}

// Taking a router

proof fn router_is_done(
  network: Network,
  before: Search,
  after: Search,
  done: Router,
  excused: [Router],
  rest: [Router],
) {
  require before.has_in_hand_all_but(network, excused),
    excused == [done] + rest,
    after.follows(before)
  require done < network.size(), done < before.marks.size
  require after.has_tried(network.rows()[done], before.marks[done].distance)
  claim after.has_in_hand_all_but(network, rest)

  unfold after.has_only_improved(before)
  unfold before.has_in_hand_all_but(network, excused)
  prove every router: Router { rest.has(router) or after.has_in_hand(network, router) } by {
    prove excused.has(router) or before.has_in_hand(network, router)
  }
}

proof fn source_is_left(network: Network, before: Search, after: Search, number: Int) {
  sources = before.sources

  require 0 <= number < sources.size, before.is_sound(network), after.follows(before)
  require before.has_in_hand_all_but(network, sources[number..])
  require sources[number] < network.size(), after.has_tried(network.rows()[sources[number]], 0)

  claim after.has_in_hand_all_but(network, sources[number + 1..])

  unfold before.is_tracked()
  prove before.is_at_most(sources[number], 0), before.is_tracked_at(sources[number])
  router_is_done(network, before, after, sources[number], sources[number..], sources[number + 1..])
}

spec fn Search.has_taken(self, before: Search, taken: Visit?) -> Bool {
  @bounds == before.bounds
    and @sources == before.sources
    and @marks == before.marks
    and every visit: Visit {
      before.frontier.has(visit) == (taken == visit or @frontier.has(visit))
    }
}

proof fn stale_visit_is_dropped(network: Network, before: Search, after: Search, visit: Visit) {
  require before.is_sound(network), before.has_in_hand_all_but(network, [])
  require after.has_taken(before, visit), after.reached == before.reached
  require visit.router < before.marks.size, visit.distance > before.marks[visit.router].distance
  claim after.is_sound(network), after.has_in_hand_all_but(network, [])

  unfold before.is_tracked()
  prove every router: Router { after.is_tracked_at(router) } by {
    prove before.is_tracked_at(router)
  }

  prove after.is_tracked()
  prove after.has_real_paths(network) by { unfold before.has_real_paths(network) }
  unfold before.has_in_hand_all_but(network, [])
  prove every router: Router { after.has_in_hand(network, router) } by {
    prove before.has_in_hand(network, router)
  }
}

proof fn router_is_reached(network: Network, before: Search, after: Search, visit: Visit) {
  require before.is_sound(network), before.has_in_hand_all_but(network, [])
  require after.has_taken(before, visit), after.reached == before.reached + [visit.router]
  claim after.is_sound(network), after.has_in_hand_all_but(network, [visit.router])
  claim visit.router < after.marks.size
    and is_path(network, after.sources, visit.router, after.marks[visit.router])

  unfold before.is_tracked()
  prove before.frontier.has(visit), before.has_found(visit.router)
  prove every router: Router { after.is_tracked_at(router) } by {
    prove before.is_tracked_at(router)
  }

  prove after.is_tracked()
  unfold before.has_real_paths(network)
  prove after.has_real_paths(network)
  unfold before.has_in_hand_all_but(network, [])
  prove every router: Router { router == visit.router or after.has_in_hand(network, router) } by {
    prove before.has_in_hand(network, router)
  }
}

// Ending a search

proof fn no_source_is_closer(network: Network, search: Search, source: Router, router: Router) {
  require search.marks.size == network.size(),
    search.frontier.is_empty(),
    search.has_in_hand_all_but(network, [])
  require search.is_at_most(source, 0), distance(network, source, router) < unreachable
  claim search.is_at_most(router, distance(network, source, router))

  distances = search.marks.map(mark => mark.distance)
  unfold search.has_in_hand_all_but(network, [])
  prove every other in 0..distances.size { is_relaxed(network, distances, 0, other) } by {
    prove search.has_in_hand(network, Router(other))
  }

  paths.same_both_ways(network, source, router)
  paths.relaxed_is_shortest(network, distances, 0, source, router)
}

proof fn mark_is_final(network: Network, search: Search, router: Router) {
  require search.is_sound(network),
    search.frontier.is_empty(),
    search.has_in_hand_all_but(network, [])
  require router < network.size()
  claim search.is_final_at(network, router)

  unfold search.is_tracked()
  prove search.is_tracked_at(router)
  mark = search.marks[router]
  prove every source in search.sources {
    distance(network, source, router) == unreachable
      or mark.distance <= distance(network, source, router)
  } by {
    if distance(network, source, router) < unreachable {
      no_source_is_closer(network, search, source, router)
    }
  }

  paths.only_itself_is_at_zero(network, router, router)
  if search.has_found(router) {
    unfold search.has_real_paths(network)
    unfold is_path(network, search.sources, router, mark)
    source = search.sources[source_in(mark.origin)]
    paths.link_is_no_shortcut(network, source, network.rows()[source][port_in(mark.origin)], router)
  }
}

proof fn search_ends(network: Network, before: Search, after: Search) {
  require before.is_sound(network), before.has_in_hand_all_but(network, [])
  require after.has_taken(before, none), after.reached == before.reached, after.frontier.is_empty()
  claim after.is_tracked(), after.is_finished(network)

  unfold before.is_tracked()
  prove every router: Router { after.is_tracked_at(router) } by {
    prove before.is_tracked_at(router)
  }

  prove after.is_tracked()
  prove every router in 0..network.size() { after.is_final_at(network, Router(router)) } by {
    mark_is_final(network, before, Router(router))
  }
}

proof fn changes_are_known(search: Search, source: Router) {
  require search.is_tracked(), search.sources == [source]
  claim search.knows_changes(source)

  unfold search.is_tracked()
  prove every router in 0..search.marks.size { search.is_tracked_at(Router(router)) }
}

// Reading a finished search

proof fn marks_give_regions(network: Network, search: Search, labels: [Label], radii: [Int]) {
  require search.is_finished(network), every bound in search.bounds { bound == unreachable }
  require search.marks.size == network.size(),
    labels.size == network.size(),
    radii.size == network.size()
  require every router in 0..labels.size {
    labels[router] == search.marks[router].label(Router(router))
      and radii[router] == search.marks[router].distance
  }

  claim are_radii(network, search.sources, radii)
  claim every router in 0..labels.size { is_label(network, search.sources, router, labels[router]) }

  unfold search.is_finished(network)
  prove every router in 0..labels.size {
    is_radius(network, search.sources, router, radii[router])
      and is_label(network, search.sources, router, labels[router])
  } by {
    prove search.is_final_at(network, Router(router))
    if search.sources.get(source_in(search.marks[router].origin)) is some(source) {
      paths.only_itself_is_at_zero(network, source, router)
    }

    unfold is_label(network, search.sources, router, labels[router])
  }
}

proof fn member_is_reached(
  network: Network,
  landmarks: [Router],
  search: Search,
  router: Router,
  member: Router,
) {
  require search.is_finished(network),
    search.sources == [router],
    are_radii(network, landmarks, search.bounds)
  require member < network.size()
  claim search.reached.has(member) == definitions.is_in_cluster(network, landmarks, router, member)
  claim if search.reached.has(member) {
    search.marks.get(member) is some(mark) and leads(network, router, port_in(mark.origin), member)
  }

  unfold search.is_finished(network)
  unfold are_radii(network, landmarks, search.bounds)
  prove search.is_final_at(network, member),
    is_radius(network, landmarks, member, search.bounds[member])
  prove search.sources[0] == router
  paths.only_itself_is_at_zero(network, router, member)
}

proof fn marks_give_cluster(
  network: Network,
  landmarks: [Router],
  search: Search,
  router: Router,
  unsorted: [Entry],
  entries: [Entry],
) {
  require search.is_finished(network),
    search.sources == [router],
    are_radii(network, landmarks, search.bounds)
  require is_permutation(entries, unsorted), unsorted.size == search.reached.size
  require every i in 0..unsorted.size {
    unsorted[i].destination == search.reached[i]
      and search.marks.get(search.reached[i]) is some(mark)
      and unsorted[i].port == port_in(mark.origin)
  }

  claim is_cluster(network, landmarks, router, entries)

  prove search.marks.size == network.size() by { unfold search.is_finished(network) }
  prove every entry in unsorted {
    definitions.is_in_cluster(network, landmarks, router, entry.destination)
      and leads(network, router, entry.port, entry.destination)
  } by {
    member_is_reached(network, landmarks, search, router, entry.destination)
  }

  prove every member in 0..network.size() {
    if definitions.is_in_cluster(network, landmarks, router, member) {
      any entry in entries { entry.destination == member }
    }
  } by {
    member_is_reached(network, landmarks, search, router, Router(member))
    place = search.reached.find(Router(member)) else never
    prove entries.has(unsorted[place])
  }

  unfold is_cluster(network, landmarks, router, entries)
}
