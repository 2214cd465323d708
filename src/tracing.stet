// Sends one packet, and finds a shortest path to set beside its route.
import ./network { Network, Router }
import ./route { Route }
import ./scheme { Scheme }
import ./shortest

pub data Trace { source: Router, destination: Router, outcome: Outcome }

pub type Outcome =
  | no_path
  | arrived(taken: Route, shortest_length: Int, shortest_path: List<Router>)

pub fn Trace.new(network: Network, scheme: Scheme, source: Router, destination: Router) -> Trace {
  proved require scheme.is_for(network)

  taken = route.follow(network, scheme, source, destination)
  if not taken.has_arrived and network.part_of(source) != network.part_of(destination) {
    return Trace { source, destination, outcome: :no_path }
  }

  distances = shortest.distances_to(network, destination)
  best = distances.from(source)
  taken.check_promise(best)
  Trace {
    source,
    destination,
    outcome: :arrived(taken, best, distances.path_from(network, source)),
  }
}
