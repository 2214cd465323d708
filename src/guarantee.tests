import ./plain { Atlas }
import ./samples { routers, tangle }
import ./scheme { Scheme }

// The theorem would say nothing if real tables didn't meet its conditions.
test "the packed tables are set up as the theorem requires" (seed: u32) {
  (network, picked) = tangle(seed)
  part = network.parts[0]
  landmarks = picked.filter(landmark => landmark < part.end)
  atlas = Atlas(network)
  scheme = Scheme(network, landmarks)
  label = scheme.labels[Int(seed) % part.end]
  home = if label.home is some(way) { landmarks[way.landmark] } else { label.router }
  sites = routers(network)[..part.end].map(router => Site {
    links: copy network.links(router),
    lookup: forwarding.look_up(scheme.tables[router], label),
    to_destination: atlas.distance(router, label.router) else panic("they share a part"),
    to_home: atlas.distance(router, home) else panic("they share a part"),
  })

  radius = if label.home is none { 1 << 40 } else { sites[home].to_destination }
  for at in 0..sites.size { expect is_set_up(sites, label, home, radius, at) }
}
