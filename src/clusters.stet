// Finds each router's nearest landmark, and each router's cluster.
//
// A router's radius is its distance from its nearest landmark. The cluster of w is every other
// router v that's strictly closer to w than v's radius. Any router on a shortest path from w to v
// is then in that cluster too, so a search from w can stop at the cluster's edge.
part proofs/clusters

import parallel
import ./definitions { is_cluster, is_label }
import ./frontier { Frontier, Visit }
import ./label { Home, Label }
import ./network { Link, Network, Port, Router }
import ./paths { distance, is_relaxed, leads, unreachable }
import ./routing_table { Entry, is_sorted_by_destination }
import ./workload

pub type Regions {
  radii: List<Int>,
  pub readonly labels: List<Label>,
  pub readonly landmarks: ProofOnly<List<Router>>,
}

// Whether these regions were found in this network.
pub spec fn Regions.are_for(self, network: Network) -> Bool {
  are_radii(network, @landmarks, @radii)
}

// A tie goes to the landmark that comes first, and then to its lowest port.
pub fn Regions.new(network: Network, landmarks: [Router]) -> Regions {
  claim result.landmarks == landmarks and result.are_for(network)
  claim result.labels.size == network.size()
  claim every router, label in result.labels { is_label(network, landmarks, router, label) }

  bounds = List.filled(network.size(), unreachable)
  var search = Search(network, bounds)
  if not search.run(network, landmarks, network.size()) { panic("a search reached a router twice") }

  labels = List.filled_by(network.size(), number => search.marks[number].label(Router(number)))
  radii = search.marks.map(mark => mark.distance)
  Regions { radii, labels, landmarks: proof_only(landmarks) }
}

// Scratch space, in which any number of clusters can be found one after another.
pub fn Regions.new_search(self, network: Network) -> Search {
  claim @is_ready(result)

  Search(network, @radii)
}

pub spec fn Regions.is_ready(self, search: Search) -> Bool { search.is_idle(@radii) }

pub fn Regions.cluster(self, network: Network, router: Router, edit search: Search) -> List<Entry> {
  proved require @are_for(network) and @is_ready(search)
  claim is_cluster(network, @landmarks, router, result)
    and is_sorted_by_destination(result)
    and @is_ready(search)

  proof radii_are_bounds(network, @landmarks, @radii)
  if not search.run(network, [router], network.size()) { panic("a search reached a router twice") }
  var entries = search.reached.map(member => {
    Entry { destination: member, port: search.marks[member].home().port_down }
  })

  spec unsorted = entries
  entries.sort_by_int(entry => entry.destination)
  proof marks_give_cluster(network, @landmarks, search, router, unsorted, entries)
  search.forget(router, @radii)
  entries
}

// Returns those of the suspects whose clusters have more than `limit` routers.
pub fn Regions.crowded(self, network: Network, suspects: [Router], limit: Size) -> List<Router> {
  proved require @are_for(network)

  // A cluster is at most the rest of its router's part, so only a larger part needs searching.
  in_doubt = suspects.filter(suspect => network.part_of(suspect).size() - 1 > limit)
  runs = parallel.map(in_doubt.chunks(workload.run_size(in_doubt.size)).list(), run => {
    var search = @new_search(network), crowded = List<Router>()
    proof radii_are_bounds(network, @landmarks, @radii)
    for suspect in run {
      // Each search leaves the scratch space as it found it.
      invariant @is_ready(search)

      if not search.run(network, [suspect], limit) { crowded.push(suspect) }
      search.forget(suspect, @radii)
    }

    crowded
  })

  runs.flat_map(crowded => crowded)
}

// The best path so far to a router. Its origin has the number of its source in the high half and
// the port by which it leaves there in the low half, so that one `min` breaks a tie.
data Mark { distance: Int, origin: u64 = 0 }

fn origin_at(source_number: u32, port: Port) -> u64 {
  claim source_in(result) == source_number and port_in(result) == port

  (u64(source_number) << 32) | u64(port)
}

fn Mark.home(self) -> Home {
  claim result.landmark == source_in(@origin) and result.port_down == port_in(@origin)

  Home { landmark: Int(@origin >> 32), port_down: Port.wrap(@origin) }
}

fn Mark.label(self, router: Router) -> Label {
  Label { router, home: if @distance == unreachable { none } else { @home() } }
}

// Dijkstra's algorithm. A router's mark starts at its bound, so it's only reached by a shorter
// path.
pub type Search {
  marks: List<Mark>,
  frontier: Frontier,
  reached: List<Router> = [],
  bounds: ProofOnly<List<Int>>,
  sources: ProofOnly<List<Router>> = proof_only([]),
}

fn Search.new(network: Network, bounds: [Int]) -> Search {
  claim result.is_idle(bounds)

  Search {
    marks: bounds.map(bound => Mark { distance: bound }),
    frontier: Frontier(network.has_equal_lengths),
    bounds: proof_only(bounds),
  }
}

// Lists in `reached` the other routers that are closer to a source than their bounds. Gives up and
// returns false if there are more than `limit`.
fn Search.run(edit self, network: Network, sources: [Router], limit: Size) -> Bool {
  proved require @is_idle(@bounds) and are_bounds(network, @bounds)
  claim @bounds == old @bounds and @sources == sources and @is_tracked()
  claim if result { @is_finished(network) }

  @mark_sources(sources)
  for number, source in sources {
    invariant @has_in_hand_all_but(network, sources[number..])

    @leave_source(network, source, u32(number))
  }

  @spread(network, limit)
}

fn Search.mark_sources(edit self, sources: [Router]) {
  proved require @is_idle(@bounds)
  claim @bounds == old @bounds and @sources == sources and @has_marked(sources)

  for number, source in sources {
    @marks[source] = Mark { distance: 0, origin: origin_at(u32(number), 0) }
  }

  @sources = proof_only(sources)
}

fn Search.leave_source(edit self, network: Network, source: Router, number: u32) {
  proved require @is_sound(network) and @sources.get(number) == source
  claim @is_sound(network) and @follows(old self)
  claim source < network.size() and @has_tried(network.rows()[source], 0)

  for port, link in network.links(source) {
    path = Mark { distance: link.length, origin: origin_at(number, Port(port)) }
    proof path_starts(network, @sources, source, link, path)
    @offer(network, link.to, path)
  }
}

fn Search.spread(edit self, network: Network, limit: Size) -> Bool {
  proved require @is_sound(network) and @has_in_hand_all_but(network, [])
  claim @bounds == old @bounds and @sources == old @sources and @is_tracked()
  claim if result { @is_finished(network) }

  loop {
    invariant @is_sound(network) and @has_in_hand_all_but(network, [])

    spec before = self
    visit = @frontier.take_nearest() else {
      proof search_ends(network, before, self)
      return true
    }

    mark = @marks[visit.router]
    if visit.distance > mark.distance { continue }
    @reached.push(visit.router)
    if @reached.size > limit { return false }
    @pass_on(network, visit.router, mark)
  }
}

inline fn Search.pass_on(edit self, network: Network, router: Router, mark: Mark) {
  proved require @is_sound(network) and is_path(network, @sources, router, mark)
  claim @is_sound(network) and @follows(old self)
  claim router < network.size() and @has_tried(network.rows()[router], mark.distance)

  for link in network.links(router) {
    path = Mark { ..mark, distance: mark.distance + link.length }
    proof path_goes_on(network, @sources, router, mark, link, path)
    @offer(network, link.to, path)
  }
}

inline fn Search.offer(edit self, _network: Network, router: Router, path: Mark) {
  proved require @is_sound(_network) and is_path(_network, @sources, router, path)
  claim @is_sound(_network) and @follows(old self) and @is_at_most(router, path.distance)

  edit mark = @marks[router]
  if path.distance < mark.distance {
    mark = path
    @frontier.add(Visit { distance: path.distance, router })
  } else if path.distance == mark.distance {
    mark.origin = min(mark.origin, path.origin)
  }
}

// Undoes a search from `source`, in time that depends only on how far it got.
fn Search.forget(edit self, source: Router, bounds: [Int]) {
  proved require @is_tracked() and @sources == [source] and @bounds == bounds
  claim @is_idle(bounds)

  loop {
    invariant @bounds == bounds and @marks.size == bounds.size and @knows_changes(source)

    visit = @frontier.take_nearest() else break
    @reached.push(visit.router)
  }

  @reached.push(source)
  for done, router in @reached {
    invariant every other in 0..bounds.size {
      @marks[other].distance == bounds[other]
        or any i in done..@reached.size { @reached[i] == other }
    }

    @marks[router].distance = bounds[router]
  }

  @reached.clear()
  @frontier.clear()
  @sources = proof_only([])
}
