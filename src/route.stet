// Carries a packet along the links that the routers choose.
import ./definitions { route_length }
import ./forwarding { Reason }
import ./guarantee { budget, longest_path, routers_left }
import ./network { Link, Network, Port, Router }
import ./paths { distance }
import ./scheme { Scheme }

pub data Hop { from: Router, port: Port, reason: Reason, link: Link }

pub data Route { hops: List<Hop>, length: Int, has_arrived: Bool }

// Called for each route that's reported, so that a fault in the tables can't pass for a result.
pub fn Route.check_promise(self, shortest: Int) {
  claim @has_arrived and @length <= 3 * shortest

  if not @has_arrived { panic("a packet was lost") }
  if @length > 3 * shortest {
    panic("a route is more than three times as long as the shortest")
  }
}

// Where a packet is after the first `count` hops.
spec fn position(source: Router, hops: [Hop], count: Int) -> Router {
  if 0 < count <= hops.size { hops[count - 1].link.to } else { source }
}

// Whether each hop starts where the last one ended, and takes the network's link at its port.
spec fn is_walk(network: Network, source: Router, hops: [Hop]) -> Bool {
  every i, hop in hops {
    hop.from == position(source, hops, i)
      and network.rows().get(hop.from) is some(links)
      and links.get(hop.port) == hop.link
  }
}

// Whether each hop is what its router decides from its own table and the destination's label.
spec fn is_decided_locally(scheme: Scheme, destination: Router, hops: [Hop]) -> Bool {
  every hop in hops {
    scheme.tables.get(hop.from) is some(table)
      and scheme.labels.get(destination) is some(label)
      and forwarding.decide(table, label) == :send(hop.port, hop.reason)
  }
}

pub fn follow(network: Network, scheme: Scheme, source: Router, destination: Router) -> Route {
  spec shortest = distance(network, source, destination)
  spec nearest = scheme.nearest_to(destination)
  proved require scheme.is_for(network)
  claim is_walk(network, source, result.hops)
    and is_decided_locally(scheme, destination, result.hops)
  claim result.length == result.hops.sum(hop => hop.link.length)
  claim result.has_arrived == (position(source, result.hops, result.hops.size) == destination)
  claim if shortest <= longest_path { result.has_arrived and result.length <= 3 * shortest }
  claim if shortest <= longest_path {
    result.length <= route_length(network, nearest, source, destination)
  }

  claim if shortest <= longest_path and scheme.has_no_direct_links() {
    result.length == route_length(network, nearest, source, destination)
  }

  label = scheme.labels[destination]
  var hops = List<Hop>(), length = 0, at = source
  proof if shortest <= longest_path {
    guarantee.budget_starts_within_three(network, scheme, source, destination)
  }

  loop {
    invariant is_walk(network, source, hops) and is_decided_locally(scheme, destination, hops)
    invariant at == position(source, hops, hops.size)
      and length == hops.sum(hop => hop.link.length)
      and length >= 0
    invariant hops.size <= network.size() and (at == source or at < network.size())

    // The budget falls by at least each hop's length, so the route is short and has no loop.
    invariant if shortest <= longest_path {
      length + budget(network, scheme, destination, at)
          <= budget(network, scheme, destination, source)
        and hops.size + routers_left(network, scheme, destination, at) <= network.size()
    }

    invariant if shortest <= longest_path and scheme.has_no_direct_links() {
      length + route_length(network, nearest, at, destination)
        == route_length(network, nearest, source, destination)
    }

    decreases network.size() - hops.size

    decision = forwarding.decide(scheme.tables[at], label)
    proof guarantee.decision_is_right(network, scheme, destination, at, decision)
    proof if shortest <= longest_path and scheme.has_no_direct_links() {
      guarantee.route_length_is_right(network, scheme, destination, at, decision)
    }

    match decision {
      :deliver => return Route { hops, length, has_arrived: true }
      :drop => return Route { hops, length, has_arrived: false }
      :send(port, reason) => {
        if hops.size == network.size() { panic("a packet is going around in a loop") }
        link = network.links(at)[port]
        proof paths.link_joins_its_ends(network, at, link)
        hops.push(Hop { from: at, port, reason, link })
        length += link.length
        at = link.to
      }
    }
  }
}
