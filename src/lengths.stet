// Works out the lengths of all the routes to one destination together, without sending packets.
//
// A packet heads for the destination's landmark until it's there, or is closer to the destination
// than that landmark is. From then on it takes a shortest path. So a route's length depends on that
// one landmark and on no other.
import ./definitions { route_length }
import ./network { Link, Network, Part, Router }
import ./paths { distance, lowest_link, unreachable }
import ./shortest { Distances }

// The link that a router's table gives for a landmark.
data Step { from: Router, link: Link }

// Every other router's step toward a destination's nearest landmark, in order of their distance
// from it. There are none with no landmark.
pub type Climb { pub readonly nearest: Router?, steps: List<Step> }

spec fn can_climb(network: Network, from: Int, landmark: Router) -> Bool {
  from != landmark and distance(network, from, landmark) < unreachable
}

spec fn is_step(network: Network, step: Step, landmark: Router) -> Bool {
  can_climb(network, step.from, landmark) and step.link == lowest_link(network, step.from, landmark)
}

// Whether the steps are the ones that this network's tables give, and are in order.
pub spec fn Climb.is_for(self, network: Network) -> Bool {
  landmark = @nearest else return true
  (every step in @steps { is_step(network, step, landmark) })
    and (every from in 0..network.size() {
      if can_climb(network, from, landmark) {
        any step in @steps { step.from == from }
      }
    })
    and every j in 0..@steps.size {
      every i in 0..j {
        distance(network, @steps[i].from, landmark) <= distance(network, @steps[j].from, landmark)
      }
    }
}

pub fn Climb.new(network: Network, nearest: Router?) -> Climb {
  claim result.nearest == nearest and result.is_for(network)

  landmark = nearest else return Climb { nearest, steps: [] }
  part = network.part_of(landmark)
  distances = shortest.distances_to(network, landmark)
  var steps = List<Step>()
  for number in part.first..part.end {
    invariant every step in steps {
      is_step(network, step, landmark) and distances.has(step.from)
    }

    invariant every from in part.first..number {
      if can_climb(network, from, landmark) {
        any step in steps { step.from == from }
      }
    }

    from = Router(number)
    if from == landmark or distances.from(from) == unreachable { continue }
    port = distances.port_from(network, from)

    // The tables break a tie the same way, which is why they aren't needed here.
    proof paths.first_port_has_lowest_link(network, from, port, landmark)
    steps.push(Step { from, link: network.links(from)[port] })
  }

  prove every from in 0..network.size() {
    if can_climb(network, from, landmark) { part.first <= from < part.end }
  } by {
    paths.part_is_closed(network, part)
    paths.same_both_ways(network, from, landmark)
    paths.no_path_leaves(network, part, landmark, from)
  }

  steps.sort_by_int(step => distances.from(step.from))
  Climb { nearest, steps }
}

// Makes this the climb to another landmark, which costs nothing if it's the same one.
pub fn Climb.aim_at(edit self, network: Network, nearest: Router?) {
  proved require @is_for(network)
  claim @nearest == nearest and @is_for(network)

  if @nearest != nearest { self = Climb(network, nearest) }
}

// Returns the length of the route from each router in the destination's part. The climb has to be
// for the destination's nearest landmark, and the distances have to be to the destination.
pub fn Climb.route_lengths(self, _network: Network, part: Part, distances: Distances) -> List<Int> {
  proved require @is_for(_network) and distances.are_true(_network)
  claim result.size == part.size()
  claim if @nearest is some(landmark) { distances.has(landmark) }
  claim every row, length in result {
    length == route_length(_network, @nearest, part.first + row, distances.target)
  }

  var lengths = List.filled_by(part.size(), row => distances.from(Router(part.first + row)))
  radius = distances.from(@nearest else return lengths)
  for done, step in @steps {
    // A length is right unless its router's step is still to come.
    invariant lengths.size == part.size() and every row, length in lengths {
      length == route_length(_network, @nearest, part.first + row, distances.target)
        or (distance(_network, part.first + row, distances.target) >= radius
          and any i in done..@steps.size { @steps[i].from == part.first + row })
    }

    if distances.from(step.from) >= radius {
      lengths[step.from - part.first] = step.link.length + lengths[step.link.to - part.first]
    }
  }

  lengths
}
