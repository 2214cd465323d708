// Finds every route whose length differs between two sets of landmarks.
//
// A route's length depends on no landmark but its destination's nearest, so only the destinations
// that have another one need to be looked at.
part proofs/change

import parallel
import ./definitions { route_length }
import ./guarantee { longest_path }
import ./lengths { Climb }
import ./memory { Memory }
import ./network { Network, Part, Router }
import ./paths { distance, unreachable }
import ./route
import ./scheme { Scheme }
import ./shortest
import ./workload

// What's kept of a set of landmarks once its tables are gone.
pub data Snapshot { landmark_count: Size, memory: Memory, nearest: List<Router?> }

// The length of a route with this set of landmarks.
pub spec fn Snapshot.length(self, network: Network, source: Int, destination: Int) -> Int {
  route_length(network, @nearest.get(destination) else none, source, destination)
}

pub fn Snapshot.new(network: Network, landmarks: [Router]) -> Snapshot {
  claim result.nearest.size == network.size()

  // The lengths that are compared are those that a trace gives.
  claim every source: Router, destination: Router {
    if route.follow(network, Scheme(network, landmarks), source, destination) returns taken {
      if distance(network, source, destination) <= longest_path {
        taken.length == result.length(network, source, destination)
      }
    }
  }

  scheme = Scheme(network, landmarks)
  Snapshot {
    landmark_count: landmarks.size,
    memory: Memory(network, scheme),
    nearest: List.filled_by(network.size(), number => scheme.nearest_landmark(Router(number))),
  }
}

// A route's length, before and after.
pub data Shift { source: Router, destination: Router, before: Int, after: Int }

fn Shift.difference(self) -> Int { (@after - @before).abs() }

// A tie goes to the lowest destination, and then to the lowest source.
fn Shift.outranks(self, other: Shift) -> Bool {
  if @difference() != other.difference() { return @difference() > other.difference() }
  if @destination != other.destination { return @destination < other.destination }
  @source < other.source
}

// Running totals for the routes that got shorter, or for those that got longer.
pub data Shifts { count: Int = 0, total_difference: i128 = 0, greatest: Shift? = none }

fn Shifts.of_one(shift: Shift) -> Shifts {
  Shifts { count: 1, total_difference: shift.difference(), greatest: shift }
}

inline fn Shifts.add(edit self, more: Shifts) {
  claim is_sum(old self, more, self)

  @count += more.count
  @total_difference += more.total_difference
  rival = more.greatest else return
  if @greatest is some(greatest) and greatest.outranks(rival) { return }
  @greatest = rival
}

pub type Way = shorter | longer

pub data Effect { shorter: Shifts = Shifts {}, longer: Shifts = Shifts {} }

fn Effect.add(edit self, more: Effect) {
  claim is_sum(old @shorter, more.shorter, @shorter) and is_sum(old @longer, more.longer, @longer)

  @shorter.add(more.shorter)
  @longer.add(more.longer)
}

// The routers that have another nearest landmark, or have gained or lost one.
pub fn moved(before: Snapshot, after: Snapshot) -> List<Router> {
  claim result
    == everyone(before.nearest.size).filter(to => before.nearest.get(to) != after.nearest.get(to))

  List
    .filled_by(before.nearest.size, number => Router(number))
    .filter(router => before.nearest[router] != after.nearest[router])
}

pub fn effect(network: Network, before: Snapshot, after: Snapshot) -> Effect {
  require before.nearest.size == network.size()

  // The figures are for every source and destination, including those that are never looked at.
  claim is_effect(network, before, after, everyone(network.size()), result)

  // Destinations with the same two landmarks come together, so that they can share their climbs.
  destinations = moved(before, after).sorted_by(router => {
    (before.nearest[router] else 0, after.nearest[router] else 0)
  })

  size = workload.run_size(destinations.size)
  runs = parallel.filled_by(destinations.size.ceil_div(size), run => {
    effect_on_run(
      network,
      before,
      after,
      destinations[run * size..min((run + 1) * size, destinations.size)],
    )
  })

  var total = Effect {}
  for done, run in runs {
    invariant is_effect(
      network,
      before,
      after,
      destinations[..min(done * size, destinations.size)],
      total,
    )

    spec was = total
    total.add(run)
    proof effects_add_up(
      network,
      before,
      after,
      destinations,
      done * size,
      min((done + 1) * size, destinations.size),
      was,
      run,
      total,
    )
  }

  proof {
    the_rest_are_unchanged(network, before, after, :shorter, destinations, total.shorter)
    the_rest_are_unchanged(network, before, after, :longer, destinations, total.longer)
  }

  total
}

fn effect_on_run(network: Network, before: Snapshot, after: Snapshot, run: [Router]) -> Effect {
  claim is_effect(network, before, after, run, result)

  var total = Effect {}, old_climb = Climb(network, none), new_climb = Climb(network, none)
  for done, destination in run {
    old_climb.aim_at(network, before.nearest[destination])
    new_climb.aim_at(network, after.nearest[destination])
    part = network.part_of(destination)
    distances = shortest.distances_to(network, destination)
    old_lengths = old_climb.route_lengths(network, part, distances)
    new_lengths = new_climb.route_lengths(network, part, distances)
    more = Effect {
      shorter: shifts_to(destination, part, :shorter, old_lengths, new_lengths),
      longer: shifts_to(destination, part, :longer, old_lengths, new_lengths),
    }

    spec was = total
    total.add(more)
    proof {
      rows_are_routes(
        network, before, after, :shorter, destination, part, old_lengths, new_lengths, more.shorter,
      )
      rows_are_routes(
        network, before, after, :longer, destination, part, old_lengths, new_lengths, more.longer,
      )
      effects_add_up(network, before, after, run, done, done + 1, was, more, total)
    }
  }

  total
}

// The lengths are those of the routes from each router in the part.
inline fn shifts_to(
  destination: Router,
  part: Part,
  way: Way,
  before: [Int],
  after: [Int],
) -> Shifts {
  claim is_row_tally(destination, part, way, before, after, before.size, result)

  var shifts = Shifts {}
  for row in 0..before.size {
    invariant is_row_tally(destination, part, way, before, after, row, shifts)

    shift = Shift {
      source: Router(part.first + row),
      destination,
      before: before[row],
      after: after[row],
    }

    has_gone = if way is :longer { shift.after > shift.before } else { shift.after < shift.before }
    if has_gone { shifts.add(Shifts.of_one(shift)) }
  }

  shifts
}

// What the figures mean, for claims to name

// By how much the route has gone that way, or 0 if it hasn't.
pub spec fn gain(
  network: Network,
  before: Snapshot,
  after: Snapshot,
  way: Way,
  source: Int,
  destination: Int,
) -> Int {
  growth = after.length(network, source, destination) - before.length(network, source, destination)
  max(if way is :longer { growth } else { -growth }, 0)
}

// Whether the figures are those of just the routes to these destinations that have gone that way.
pub spec fn is_tally(
  network: Network,
  before: Snapshot,
  after: Snapshot,
  way: Way,
  destinations: [Router],
  shifts: Shifts,
) -> Bool {
  opaque
  shifts.count == destinations.sum(to => count_to(network, before, after, way, to))
    and shifts.total_difference == destinations.sum(to => total_to(network, before, after, way, to))
    and (if shifts.greatest is some(most) { is_real(network, before, after, way, most) })
    and every to in destinations {
      every from in 0..network.size() {
        is_covered(shifts.greatest, gain(network, before, after, way, from, to), from, to)
      }
    }
}

spec fn count_to(network: Network, before: Snapshot, after: Snapshot, way: Way, to: Int) -> Int {
  opaque
  range_list(0, network.size()).count(from => gain(network, before, after, way, from, to) > 0)
}

spec fn total_to(network: Network, before: Snapshot, after: Snapshot, way: Way, to: Int) -> Int {
  opaque
  range_list(0, network.size()).sum(from => gain(network, before, after, way, from, to))
}

// Whether the route has these two lengths, and has gone that way.
spec fn is_real(
  network: Network,
  before: Snapshot,
  after: Snapshot,
  way: Way,
  shift: Shift,
) -> Bool {
  shift.before == before.length(network, shift.source, shift.destination)
    and shift.after == after.length(network, shift.source, shift.destination)
    and gain(network, before, after, way, shift.source, shift.destination) > 0
}

// Whether a route with this gain has no better right to be named than the one that is.
spec fn is_covered(named: Shift?, gained: Int, from: Int, to: Int) -> Bool {
  most = named else return gained == 0
  lead = max(most.after - most.before, most.before - most.after) - gained
  lead > 0
    or (lead == 0 and (most.destination < to or (most.destination == to and most.source <= from)))
}

pub spec fn is_effect(
  network: Network,
  before: Snapshot,
  after: Snapshot,
  destinations: [Router],
  effect: Effect,
) -> Bool {
  is_tally(network, before, after, :shorter, destinations, effect.shorter)
    and is_tally(network, before, after, :longer, destinations, effect.longer)
}

pub spec fn everyone(count: Size) -> [Router] { List.filled_by(count, number => Router(number)) }
