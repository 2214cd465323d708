part of change

// Adding up

proof fn tallies_add_up(
  network: Network,
  before: Snapshot,
  after: Snapshot,
  way: Way,
  first: [Router],
  second: [Router],
  a: Shifts,
  b: Shifts,
  sum: Shifts,
) {
  require is_tally(network, before, after, way, first, a)
  require is_tally(network, before, after, way, second, b), is_sum(a, b, sum)
  claim is_tally(network, before, after, way, first + second, sum)
}

spec fn is_sum(a: Shifts, b: Shifts, sum: Shifts) -> Bool {
  sum.count == a.count + b.count
    and sum.total_difference == a.total_difference + b.total_difference
    and (sum.greatest == a.greatest or sum.greatest == b.greatest)
    and covers(sum.greatest, a.greatest)
    and covers(sum.greatest, b.greatest)
}

spec fn covers(named: Shift?, other: Shift?) -> Bool {
  rival = other else return true
  named is not none
    and is_covered(
      named,
      max(rival.after - rival.before, rival.before - rival.after),
      rival.source,
      rival.destination,
    )
}

proof fn effects_add_up(
  network: Network,
  before: Snapshot,
  after: Snapshot,
  destinations: [Router],
  done: Int,
  end: Int,
  a: Effect,
  b: Effect,
  sum: Effect,
) {
  require 0 <= done <= end <= destinations.size
  require is_effect(network, before, after, destinations[..done], a)
  require is_effect(network, before, after, destinations[done..end], b)
  require is_sum(a.shorter, b.shorter, sum.shorter), is_sum(a.longer, b.longer, sum.longer)
  claim is_effect(network, before, after, destinations[..end], sum)

  (first, second) = (destinations[..done], destinations[done..end])
  prove first + second == destinations[..end]

  // The two ways are tallied apart, and each adds up for the same reason.
  tallies_add_up(network, before, after, :shorter, first, second, a.shorter, b.shorter, sum.shorter)
  tallies_add_up(network, before, after, :longer, first, second, a.longer, b.longer, sum.longer)
}

// One destination

spec fn row_gain(way: Way, before: [Int], after: [Int], row: Int) -> Int {
  growth = (after.get(row) else 0) - (before.get(row) else 0)
  max(if way is :longer { growth } else { -growth }, 0)
}

// Whether the figures are those of the first `done` pairs of lengths.
spec fn is_row_tally(
  to: Router,
  part: Part,
  way: Way,
  before: [Int],
  after: [Int],
  done: Int,
  shifts: Shifts,
) -> Bool {
  shifts.count == range_list(0, done).count(row => row_gain(way, before, after, row) > 0)
    and shifts.total_difference == range_list(0, done).sum(row => row_gain(way, before, after, row))
    and (if shifts.greatest is some(most) {
      row = most.source - part.first
      most.destination == to
        and before.get(row) == most.before
        and after.get(row) == most.after
        and row_gain(way, before, after, row) > 0
    })
    and every row in 0..done {
      is_covered(shifts.greatest, row_gain(way, before, after, row), part.first + row, to)
    }
}

spec fn are_lengths(
  network: Network,
  set: Snapshot,
  to: Router,
  part: Part,
  lengths: [Int],
) -> Bool {
  lengths.size == part.end - part.first
    and (every row, length in lengths { length == set.length(network, part.first + row, to) })
    and if set.nearest.get(to) is some(some(landmark)) { part.first <= landmark < part.end }
}

proof fn no_route_from_outside(network: Network, set: Snapshot, to: Router, part: Part, from: Int) {
  require network.parts.has(part), part.first <= to < part.end, not part.first <= from < part.end
  require if set.nearest.get(to) is some(some(landmark)) { part.first <= landmark < part.end }
  claim set.length(network, from, to) == distance(network, from, to)

  nearest = set.nearest.get(to) else none
  if nearest is some(landmark) and distance(network, from, landmark) < unreachable {
    paths.part_is_closed(network, part)
    paths.same_both_ways(network, from, landmark)
    paths.no_path_leaves(network, part, landmark, from)
  }
}

proof fn rows_are_routes(
  network: Network,
  before: Snapshot,
  after: Snapshot,
  way: Way,
  to: Router,
  part: Part,
  old_lengths: [Int],
  new_lengths: [Int],
  shifts: Shifts,
) {
  require network.parts.has(part), part.first <= to < part.end
  require are_lengths(network, before, to, part, old_lengths),
    are_lengths(network, after, to, part, new_lengths)
  require is_row_tally(to, part, way, old_lengths, new_lengths, old_lengths.size, shifts)
  claim is_tally(network, before, after, way, [to], shifts)

  prove every from in 0..network.size() {
    gain(network, before, after, way, from, to)
      == row_gain(way, old_lengths, new_lengths, from - part.first)
  } by {
    // A source in another part has no route with either set, so it gains nothing.
    if not part.first <= from < part.end {
      no_route_from_outside(network, before, to, part, from)
      no_route_from_outside(network, after, to, part, from)
    }
  }

  rows_add_up(network, before, after, way, to, part.first, old_lengths, new_lengths, network.size())
}

proof fn rows_add_up(
  network: Network,
  before: Snapshot,
  after: Snapshot,
  way: Way,
  to: Router,
  first: Int,
  old_lengths: [Int],
  new_lengths: [Int],
  end: Int,
) {
  require first >= 0, end >= 0, old_lengths.size == new_lengths.size
  require every from in 0..end {
    gain(network, before, after, way, from, to)
      == row_gain(way, old_lengths, new_lengths, from - first)
  }

  rows = range_list(0, min(max(end - first, 0), old_lengths.size))
  claim range_list(0, end).count(from => gain(network, before, after, way, from, to) > 0)
    == rows.count(row => row_gain(way, old_lengths, new_lengths, row) > 0)
  claim range_list(0, end).sum(from => gain(network, before, after, way, from, to))
    == rows.sum(row => row_gain(way, old_lengths, new_lengths, row))

  decreases end

  if end > 0 {
    rows_add_up(network, before, after, way, to, first, old_lengths, new_lengths, end - 1)
  }
}

// All destinations

proof fn unmoved_is_unchanged(
  network: Network,
  before: Snapshot,
  after: Snapshot,
  way: Way,
  to: Router,
) {
  require before.nearest.get(to) == after.nearest.get(to)
  claim count_to(network, before, after, way, to) == 0
    and total_to(network, before, after, way, to) == 0
}

proof fn the_rest_are_unchanged(
  network: Network,
  before: Snapshot,
  after: Snapshot,
  way: Way,
  destinations: [Router],
  shifts: Shifts,
) {
  all = everyone(network.size())

  require is_permutation(
    destinations,
    all.filter(to => before.nearest.get(to) != after.nearest.get(to)),
  )
  require is_tally(network, before, after, way, destinations, shifts)

  claim is_tally(network, before, after, way, all, shifts)

  prove every to in all {
    if before.nearest.get(to) == after.nearest.get(to) {
      count_to(network, before, after, way, to) == 0
        and total_to(network, before, after, way, to) == 0
    }
  } by {
    unmoved_is_unchanged(network, before, after, way, to)
  }
}
