// Forecasts how much memory a set of landmarks' tables will take, before they're built.
import parallel
import ./bits { width_for }
import ./network { Network, Router }
import ./paths { unreachable }
import ./shortest

const bytes_worth_a_warning = 4e9

// Too few landmarks, too many or badly placed ones can fill a student's machine before anything is
// printed. Returns the forecast if it's large enough to warn of.
pub fn alarming_bytes(network: Network, landmarks: [Router]) -> F64? {
  bytes = expected_bytes(network, landmarks)
  if bytes < bytes_worth_a_warning { none } else { bytes }
}

// Each costs a search of the network.
const routers_in_a_forecast = 64

// A forecast of the size of all the tables' entries, from a sample of routers that's spread evenly
// over the network. It's exact if the network is no larger than the sample.
fn expected_bytes(network: Network, landmarks: [Router]) -> F64 {
  count = min(network.size(), routers_in_a_forecast)
  shares = parallel.filled_by(count, i => {
    bits_due_to(network, landmarks, Router((2 * i + 1) * network.size() / (2 * count)))
  })

  F64(shares.sum()) * F64(network.size()) / F64(count) / 8.0
}

// The router's entries for landmarks, and other routers' entries for it. Its own cluster would make
// a worse sample, since one hub's may be larger than all the others together.
fn bits_due_to(network: Network, landmarks: [Router], router: Router) -> Int {
  part = network.part_of(router)
  distances = shortest.distances_to(network, router)
  in_reach = landmarks.filter(landmark => part.first <= landmark < part.end)
  radius = in_reach.map(landmark => distances.from(landmark)).min() else unreachable

  var total = in_reach.size * width_for(network.links(router).size)
  for number in part.first..part.end {
    other = Router(number)
    if 0 < distances.from(other) < radius {
      total += width_for(network.size()) + width_for(network.links(other).size)
    }
  }

  total
}
