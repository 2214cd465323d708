// Finds each router's nearest landmark, and each router's cluster.
//
// A router's radius is its distance from its nearest landmark. The cluster of w is every other
// router v that's strictly closer to w than v's radius. Any router on a shortest path from w to v
// is then in that cluster too, so a search from w can stop at the cluster's edge.
import parallel
import ./frontier { Frontier, Visit }
import ./label { Home, Label }
import ./network { Network, Port, Router }
import ./routing_table { Entry }
import ./paths { unreachable }

// Routers are shared out to the cores in this many runs, each with its own scratch space.
const run_count = 32

pub type Regions { radii: List<Int>, pub readonly labels: List<Label> }

// A tie goes to the landmark that comes first, and then to its lowest port.
pub fn Regions.new(network: Network, landmarks: [Router]) -> Regions {
  var search = Search(network, List.filled(network.size(), unreachable))
  for number, landmark in landmarks { search.mark_source(landmark, number) }
  for number, landmark in landmarks { search.leave_source(network, landmark, number) }
  _ = search.spread(network, network.size())

  labels = List.filled_by(network.size(), number => {
    mark = search.marks[number]
    Label {
      router: Router(number),
      home: if mark.distance == unreachable { none } else { mark.home() },
    }
  })

  Regions { radii: search.marks.map(mark => mark.distance), labels }
}

// Calls `f` with each router and its cluster, in rising order, and returns the results by router.
pub fn Regions.map_clusters<T: Owned>(
  self,
  network: Network,
  f: pure fn(Router, [Entry]) -> T,
) -> List<T> {
  @map_with_search(network, network.size(), (number, edit search) => {
    router = Router(number)
    _ = search.explore_cluster(network, router, network.size())
    var cluster = search.reached.map(member => {
      Entry { destination: member, port: search.marks[member].home().port_down }
    })

    cluster.sort_by_int(entry => entry.destination)
    search.forget(router, @radii)
    f(router, cluster)
  })
}

// Returns those of the suspects whose clusters have more than `limit` routers.
pub fn Regions.crowded(self, network: Network, suspects: [Router], limit: Size) -> List<Router> {
  verdicts = @map_with_search(network, suspects.size, (i, edit search) => {
    fits = search.explore_cluster(network, suspects[i], limit)
    search.forget(suspects[i], @radii)
    if fits { none } else { some(suspects[i]) }
  })

  verdicts.filter_map(verdict => verdict)
}

fn Regions.map_with_search<T: Owned>(
  self,
  network: Network,
  count: Size,
  f: pure fn(Int, edit Search) -> T,
) -> List<T> {
  run_size = max(count.ceil_div(run_count), 1)
  runs = parallel.filled_by(count.ceil_div(run_size), run => {
    var search = Search(network, @radii), results = List<T>()
    for i in run * run_size..min((run + 1) * run_size, count) { results.push(f(i, edit search)) }
    results
  })

  var all = List<T>()
  for run in take runs { all.append(run) }
  all
}

// The best path so far to a router. Its origin has the number of its source in the high half and
// the port by which it leaves there in the low half, so that one `min` breaks a tie.
data Mark { distance: Int, origin: u64 = 0 }

fn origin_at(source_number: Int, port: Int) -> u64 { (u64(source_number) << 32) | u64(port) }

fn Mark.home(self) -> Home {
  Home { landmark: Int(@origin >> 32), port_down: Port.wrap(@origin) }
}

// Dijkstra's algorithm. A router's mark starts at its bound, so it's only reached by a shorter
// path.
type Search { marks: List<Mark>, frontier: Frontier, reached: List<Router> = [] }

fn Search.new(network: Network, bounds: [Int]) -> Search {
  Search {
    marks: bounds.map(bound => Mark { distance: bound }),
    frontier: Frontier(network.has_equal_lengths),
  }
}

// Lists the router's cluster in `reached`. Gives up and returns false if it's larger than `limit`.
fn Search.explore_cluster(edit self, network: Network, router: Router, limit: Size) -> Bool {
  @mark_source(router, 0)
  @leave_source(network, router, 0)
  @spread(network, limit)
}

fn Search.mark_source(edit self, source: Router, number: Int) {
  @marks[source] = Mark { distance: 0, origin: origin_at(number, 0) }
}

fn Search.leave_source(edit self, network: Network, source: Router, number: Int) {
  for port, link in network.links(source) {
    @offer(link.to, Mark { distance: link.length, origin: origin_at(number, port) })
  }
}

fn Search.spread(edit self, network: Network, limit: Size) -> Bool {
  while @frontier.take_nearest() is some(visit) {
    mark = @marks[visit.router]
    if visit.distance > mark.distance { continue }
    @reached.push(visit.router)
    if @reached.size > limit { return false }
    for link in network.links(visit.router) {
      @offer(link.to, Mark { ..mark, distance: mark.distance + link.length })
    }
  }

  true
}

inline fn Search.offer(edit self, router: Router, path: Mark) {
  edit mark = @marks[router]
  if path.distance < mark.distance {
    mark = path
    @frontier.add(Visit { distance: path.distance, router })
  } else if path.distance == mark.distance {
    mark.origin = min(mark.origin, path.origin)
  }
}

// Undoes a search from `source`, in time that depends only on how far it got.
fn Search.forget(edit self, source: Router, bounds: [Int]) {
  while @frontier.take_nearest() is some(visit) { @reached.push(visit.router) }
  @reached.push(source)
  for router in @reached { @marks[router].distance = bounds[router] }
  @reached.clear()
  @frontier.clear()
}
