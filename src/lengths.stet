// Works out the lengths of all the routes to one destination together, without sending packets.
//
// A packet heads for the destination's landmark until it's there, or is closer to the destination
// than that landmark is. From then on it takes a shortest path. So a route's length depends on that
// one landmark and on no other.
import ./network { Link, Network, Part, Router }
import ./shortest { Distances }

// The link that a router's table gives for a landmark.
data Step { from: Router, link: Link }

// Every other router's step toward a landmark, the nearest first. There are none with no landmark.
pub type Climb { pub readonly landmark: Router?, steps: List<Step> }

pub fn Climb.new(network: Network, landmark: Router?) -> Climb {
  top = landmark else return Climb { landmark, steps: [] }
  part = network.part_of(top)
  distances = shortest.distances_to(network, top)
  var steps = List<Step>()
  for number in part.first..part.end {
    from = Router(number)
    if from == top { continue }
    steps.push(Step { from, link: network.links(from)[distances.port_from(network, from)] })
  }

  steps.sort_by_int(step => distances.from(step.from))
  Climb { landmark, steps }
}

// Makes this the climb to another landmark, which costs nothing if it's the same one.
pub fn Climb.aim_at(edit self, network: Network, landmark: Router?) {
  if @landmark != landmark { self = Climb(network, landmark) }
}

// Returns the length of the route from each router in the destination's part. The climb has to be
// for the destination's nearest landmark, and the distances have to be to the destination.
pub fn Climb.route_lengths(self, part: Part, distances: Distances) -> List<Int> {
  var lengths = List.filled_by(part.size(), row => distances.from(Router(part.first + row)))
  radius = distances.from(@landmark else return lengths)
  for step in @steps {
    if lengths[step.from - part.first] >= radius {
      lengths[step.from - part.first] = step.link.length + lengths[step.link.to - part.first]
    }
  }

  lengths
}
