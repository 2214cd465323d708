import ./plain { Atlas }
import ./samples { Wire, routers, wired }

test "distances and ports match the plain version" (wires: List<Wire>, same_length: Bool) {
  network = wired(wires.map(wire => if same_length { Wire { ..wire, span: :two } } else { wire }))
  atlas = Atlas(network)
  for target in routers(network) {
    distances = distances_to(network, target)
    for router in routers(network) {
      distance = atlas.distance(router, target)
      expect (distance is not none) == (network.part_of(router) == network.part_of(target))
      if distance is none { continue }
      expect distances.from(router) == distance
      expect distances.port_from(network, router) == (atlas.port(network, router, target) else 0)

      path = distances.path_from(network, router)
      var length = 0
      for i in 1..path.size {
        length += network.links(path[i - 1]).first_where(link => link.to == path[i])?.length
          else panic("no link")
      }

      expect path[0] == router and path.last() == target and length == distance
    }
  }
}
