import random
import ./plain { Atlas }
import ./route { Sent, every_route }
import ./samples { End, Wire, made_up, network_of, rising, routers, tangle, wired }

fn plain_shifts(routes: [Shift], gain: fn(Shift) -> Int) -> Shifts {
  counted = routes.filter(shift => gain(shift) > 0)
  most = counted.map(shift => gain(shift)).max()
  Shifts {
    count: counted.size,
    total_difference: counted.sum(shift => gain(shift)),
    greatest: counted.first_where(shift => gain(shift) == most),
  }
}

fn check_against_packets(network: Network, start: [Router], changed: [Router]) {
  (before, after) = (Snapshot(network, start), Snapshot(network, changed))
  old_routes = every_route(network, Scheme(network, start))
  new_routes = every_route(network, Scheme(network, changed))
  routes = List.filled_by(old_routes.size, i => {
    Sent { source, destination, length } = old_routes[i]
    Shift { source, destination, before: length, after: new_routes[i].length }
  })

  expect effect(network, before, after) == Effect {
    shorter: plain_shifts(routes, shift => shift.before - shift.after),
    longer: plain_shifts(routes, shift => shift.after - shift.before),
  }

  atlas = Atlas(network)
  expect moved(before, after) == routers(network).filter(router => {
    atlas.home(network, start, router).map(home => start[home.landmark])
      != atlas.home(network, changed, router).map(home => changed[home.landmark])
  })
}

test "in small networks the effect is that on real packets" (
  wires: List<Wire>,
  start: List<End>,
  changed: List<End>,
) {
  check_against_packets(wired(wires), rising(start), rising(changed))
}

test "in larger networks the effect is that on real packets" (seed: u32, flips: u8) {
  (network, start) = tangle(seed)
  var rng = random.stream(seed, 1)
  flipped = rng.sample(routers(network), 1 + flips % 8)
  changed = routers(network).filter(router => start.has(router) != flipped.has(router))
  check_against_packets(network, start, changed)
}

// Nearly every router has two shortest ways to a landmark, and each core gets several destinations.
test "on a grid that's full of ties the effect is that on real packets" {
  network = made_up(:grid, 144, each(1, 2))
  check_against_packets(network, [0, 50, 143], each<List<Router>>([], [50, 143], [20, 90, 100]))
}

test "a landmark that only gets a new number changes nothing" {
  network = network_of("a b, x y, y z, z x")
  (before, after) = (Snapshot(network, [3]), Snapshot(network, [0, 3]))
  expect moved(before, after) == [0, 1] and effect(network, before, after) == Effect {}
}

test "differences add up past what an Int holds" {
  shift = Shift { source: 0, destination: 1, before: 1 << 61, after: 3 << 61 }
  var shifts = Shifts {}
  for _ in 0..4 { shifts.add(Shifts.of_one(shift)) }
  expect shifts == Shifts { count: 4, total_difference: i128(1) << 64, greatest: shift }
}
