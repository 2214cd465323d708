import ./generate { Shape }
import ./samples { made_up, routers }

test "a flood finds the same ports as a search for each landmark" {
  network = made_up(each(Shape.all), 2 * rows_per_chunk + 5, 1)
  landmarks = routers(network).filter(router => router % 31 == 3)[..each(1, 63, 64)]
  rows = ports_toward(network, network.parts[0], landmarks)
  for bit, landmark in landmarks {
    distances = shortest.distances_to(network, landmark)
    expect rows.map(row => row.ports[bit])
      == routers(network).map(router => distances.port_from(network, router))
  }
}

test "it's for networks with short paths and one length" {
  networks = [made_up(:internet, 2000, 1), made_up(:internet, 2000, 2), made_up(:grid, 2000, 1)]
  expect networks.map(network => is_worthwhile(network, network.parts[0])) == [true, false, false]
}
