// What a path and a distance are, for claims to name. Nothing here runs.
import ./network { Link, Network, Part, Port, is_split, no_link_crosses }

// Whether some path from one router to the other is no longer than `allowance`.
pub spec fn has_path(network: Network, from: Int, to: Int, allowance: Int) -> Bool {
  decreases max(allowance + 1, 0)

  if allowance < 0 or not 0 <= from < network.size() { return false }
  from == to
    or any link in network.rows()[from] { has_path(network, link.to, to, allowance - link.length) }
}

// The distance between two routers that no path joins.
pub const unreachable = Int.max_value()

// The length of a shortest path, as `distance_is_shortest` shows.
pub spec fn distance(network: Network, from: Int, to: Int) -> Int {
  opaque

  claim 0 <= result <= unreachable

  least_allowance(network, from, to, unreachable)
}

// Whether the port starts a shortest path.
pub spec fn leads(network: Network, from: Int, port: Port, to: Int) -> Bool {
  0 <= from < network.size()
    and network.rows()[from].get(port) is some(link)
    and link.length + distance(network, link.to, to) == distance(network, from, to)
}

// The same, except that any port will do if there's nowhere to go or no way to get there.
pub spec fn is_way(network: Network, from: Int, port: Port, to: Int) -> Bool {
  from == to or distance(network, from, to) == unreachable or leads(network, from, port, to)
}

// Whether the port starts a shortest path, and no lower one does.
pub spec fn leads_first(network: Network, from: Int, port: Port, to: Int) -> Bool {
  leads(network, from, port, to) and every lower in 0..Int(port) {
    link = network.rows()[from][lower]
    link.length + distance(network, link.to, to) != distance(network, from, to)
  }
}

// The same, except that any port will do if there's nowhere to go or no way to get there.
pub spec fn is_first_way(network: Network, from: Int, port: Port, to: Int) -> Bool {
  from == to or distance(network, from, to) == unreachable or leads_first(network, from, port, to)
}

// Whether none of the router's links is a shortcut to its neighbor, given a distance for each
// router from `first` on.
pub spec fn is_relaxed(network: Network, distances: [Int], first: Int, router: Int) -> Bool {
  0 <= router < network.size()
    and first <= router < first + distances.size
    and every link in network.rows()[router] {
      first <= link.to < first + distances.size
        and distances[link.to - first] <= distances[router - first] + link.length
    }
}

spec fn least_allowance(network: Network, from: Int, to: Int, most: Int) -> Int {
  decreases max(most, 0)
  claim min(most, 0) <= result <= most
  claim result == most or has_path(network, from, to, result)
  claim not has_path(network, from, to, result - 1)

  if not has_path(network, from, to, most - 1) { return most }
  least_allowance(network, from, to, most - 1)
}

proof fn more_allowance_will_do(network: Network, from: Int, to: Int, allowance: Int, more: Int) {
  require has_path(network, from, to, allowance), allowance <= more
  claim has_path(network, from, to, more)
  decreases max(allowance + 1, 0)

  if network.rows()[from]
        .first_where(link => has_path(network, link.to, to, allowance - link.length))
      is some(link) {
    more_allowance_will_do(network, link.to, to, allowance - link.length, more - link.length)
  }
}

pub proof fn distance_is_shortest(network: Network, from: Int, to: Int, allowance: Int) {
  require allowance < unreachable
  claim has_path(network, from, to, allowance) == (distance(network, from, to) <= allowance)

  least = distance(network, from, to)
  if least <= allowance { more_allowance_will_do(network, from, to, least, allowance) }
}

pub proof fn only_itself_is_at_zero(network: Network, from: Int, to: Int) {
  claim (distance(network, from, to) == 0) == (from == to and 0 <= from < network.size())
}

pub proof fn link_is_no_shortcut(network: Network, from: Int, link: Link, to: Int) {
  require 0 <= from < network.size(), network.rows()[from].has(link)
  claim distance(network, from, to) <= link.length + distance(network, link.to, to)

  rest = distance(network, link.to, to)
  if link.length + rest < unreachable { distance_is_shortest(network, link.to, to, rest) }
}

// A link that starts a shortest path.
pub spec fn first_link(network: Network, from: Int, to: Int) -> Link {
  opaque

  require from != to, distance(network, from, to) < unreachable
  claim 0 <= from < network.size() and network.rows()[from].has(result)
  claim result.length + distance(network, result.to, to) == distance(network, from, to)

  whole = distance(network, from, to)
  proof distance_is_shortest(network, from, to, whole)
  link = network.rows()[from]
      .first_where(link => has_path(network, link.to, to, whole - link.length))
    else never
  proof distance_is_shortest(network, link.to, to, whole - link.length)
  proof link_is_no_shortcut(network, from, link, to)
  link
}

// The link at the lowest port that starts a shortest path.
pub spec fn lowest_link(network: Network, from: Int, to: Int) -> Link {
  opaque

  require from != to, distance(network, from, to) < unreachable
  claim 0 <= from < network.size() and network.rows()[from].has(result)
  claim result.length + distance(network, result.to, to) == distance(network, from, to)

  prove network.rows()[from].has(first_link(network, from, to))

  network.rows()[from].first_where(
    link => link.length + distance(network, link.to, to) == distance(network, from, to)
  ) else never
}

pub proof fn first_port_has_lowest_link(network: Network, from: Int, port: Port, to: Int) {
  require from != to,
    distance(network, from, to) < unreachable,
    leads_first(network, from, port, to)
  claim network.rows()[from][port] == lowest_link(network, from, to)
}

pub proof fn triangle(network: Network, from: Int, via: Int, to: Int) {
  claim distance(network, from, to) <= distance(network, from, via) + distance(network, via, to)
  decreases distance(network, from, via)

  if from != via and distance(network, from, via) < unreachable {
    link = first_link(network, from, via)
    triangle(network, link.to, via, to)
    link_is_no_shortcut(network, from, link, to)
  }
}

pub proof fn link_joins_its_ends(network: Network, from: Int, link: Link) {
  require 0 <= from < network.size(), network.rows()[from].has(link)
  claim link.to < network.size()
  claim distance(network, from, link.to) <= link.length
    and distance(network, link.to, from) <= link.length
}

proof fn way_back_is_no_longer(network: Network, from: Int, to: Int) {
  claim distance(network, to, from) <= distance(network, from, to)
  decreases distance(network, from, to)

  if from != to and distance(network, from, to) < unreachable {
    link = first_link(network, from, to)
    way_back_is_no_longer(network, link.to, to)
    link_joins_its_ends(network, from, link)
    triangle(network, to, link.to, from)
  }
}

pub proof fn same_both_ways(network: Network, from: Int, to: Int) {
  claim distance(network, from, to) == distance(network, to, from)

  way_back_is_no_longer(network, from, to)
}

// Why a search may stop once it has relaxed every router.
pub proof fn relaxed_is_shortest(
  network: Network,
  distances: [Int],
  first: Int,
  source: Int,
  router: Int,
) {
  require first <= source < first + distances.size, distance(network, router, source) < unreachable
  require every other in first..first + distances.size {
    is_relaxed(network, distances, first, other)
  }

  claim first <= router < first + distances.size
  claim distances[router - first] <= distances[source - first] + distance(network, router, source)
  decreases distance(network, router, source)

  if router != source {
    link = first_link(network, router, source)
    relaxed_is_shortest(network, distances, first, source, link.to)
  }
}

// Whether the part is in the network, and no link leaves it.
pub spec fn is_closed(network: Network, part: Part) -> Bool {
  0 <= part.first < part.end <= network.size() and every router in part.first..part.end {
    every link in network.rows()[router] { part.first <= link.to < part.end }
  }
}

pub proof fn part_is_closed(network: Network, part: Part) {
  require network.parts.has(part)
  claim is_closed(network, part)
}

pub proof fn no_path_leaves(network: Network, part: Part, from: Int, to: Int) {
  require is_closed(network, part),
    part.first <= from < part.end,
    distance(network, from, to) < unreachable
  claim part.first <= to < part.end
  decreases distance(network, from, to)

  if from != to {
    no_path_leaves(network, part, first_link(network, from, to).to, to)
  }
}
