// Finds every route whose length differs between two sets of landmarks.
//
// A route's length depends on no landmark but its destination's nearest, so only the destinations
// that have another one need to be looked at.
import parallel
import ./clusters
import ./lengths { Climb }
import ./measure { Memory }
import ./network { Network, Part, Router }
import ./scheme { Scheme }
import ./shortest

// What's kept of a set of landmarks once its tables are gone.
pub data Snapshot { landmark_count: Size, memory: Memory, nearest: List<Router?> }

pub fn Snapshot.new(network: Network, landmarks: [Router]) -> Snapshot {
  scheme = Scheme(network, landmarks)
  Snapshot {
    landmark_count: landmarks.size,
    memory: measure.memory(network, scheme),
    nearest: List.filled_by(network.size(), number => scheme.nearest_landmark(Router(number))),
  }
}

// A route's length, before and after.
pub data Shift { source: Router, destination: Router, before: Int, after: Int }

fn Shift.difference(self) -> Int { (@after - @before).abs() }

// A tie goes to the lowest destination, and then to the lowest source.
fn Shift.outranks(self, other: Shift) -> Bool {
  if @difference() != other.difference() { return @difference() > other.difference() }
  if @destination != other.destination { return @destination < other.destination }
  @source < other.source
}

// Running totals for the routes that got shorter, or for those that got longer.
pub data Shifts { count: Int = 0, total_difference: i128 = 0, greatest: Shift? = none }

fn Shifts.of_one(shift: Shift) -> Shifts {
  Shifts { count: 1, total_difference: shift.difference(), greatest: shift }
}

inline fn Shifts.add(edit self, more: Shifts) {
  @count += more.count
  @total_difference += more.total_difference
  rival = more.greatest else return
  if @greatest is some(greatest) and greatest.outranks(rival) { return }
  @greatest = rival
}

pub data Effect { shorter: Shifts = Shifts {}, longer: Shifts = Shifts {} }

fn Effect.add(edit self, more: Effect) {
  @shorter.add(more.shorter)
  @longer.add(more.longer)
}

// The routers that have another nearest landmark, or have gained or lost one.
pub fn moved(before: Snapshot, after: Snapshot) -> List<Router> {
  List
    .filled_by(before.nearest.size, number => Router(number))
    .filter(router => before.nearest[router] != after.nearest[router])
}

pub fn effect(network: Network, before: Snapshot, after: Snapshot) -> Effect {
  // Destinations with the same two landmarks come together, so that they can share their climbs.
  destinations = moved(before, after).sorted_by(router => {
    (before.nearest[router] else 0, after.nearest[router] else 0)
  })

  runs = parallel.map(destinations.chunks(clusters.run_size(destinations.size)).list(), run => {
    effect_on_run(network, before, after, run)
  })

  var total = Effect {}
  for run in runs { total.add(run) }
  total
}

fn effect_on_run(network: Network, before: Snapshot, after: Snapshot, run: [Router]) -> Effect {
  var total = Effect {}, old_climb = Climb(network, none), new_climb = Climb(network, none)
  for destination in run {
    old_climb.aim_at(network, before.nearest[destination])
    new_climb.aim_at(network, after.nearest[destination])
    part = network.part_of(destination)
    distances = shortest.distances_to(network, destination)
    total.add(
      effect_on_destination(
        part,
        destination,
        old_climb.route_lengths(network, part, distances),
        new_climb.route_lengths(network, part, distances),
      )
    )
  }

  total
}

// The lengths are those of the routes from each router in the part.
fn effect_on_destination(part: Part, destination: Router, before: [Int], after: [Int]) -> Effect {
  var total = Effect {}
  for row in 0..part.size() {
    shift = Shift {
      source: Router(part.first + row),
      destination,
      before: before[row],
      after: after[row],
    }

    if shift.after < shift.before { total.shorter.add(Shifts.of_one(shift)) }
    if shift.after > shift.before { total.longer.add(Shifts.of_one(shift)) }
  }

  total
}
