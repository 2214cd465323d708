// Thorup and Zwick's theorem, for the rule that this program's routers follow: if the tables and
// the label hold what they should, a packet arrives by a route at most three times the shortest.
//
// Nothing here is built into the program. That the packed tables do hold those things is tested, in
// guarantee.tests.
import ./forwarding { Lookup }
import ./label { Label }
import ./network { Link, Port }

// This is room for a path of a billion links of the greatest length.
pub type Distance = Int where 0 <= it < 1 << 62

// One router of a connected network, as it stands to one destination and that destination's home.
pub data Site { links: List<Link>, lookup: Lookup, to_destination: Distance, to_home: Distance }

// Whether a packet at `at` gets to the label's router without traveling further than `allowance`.
pub spec fn arrives_within(sites: [Site], label: Label, at: Int, allowance: Int) -> Bool {
  decreases max(allowance + 1, 0)

  if allowance < 0 or not 0 <= at < sites.size { return false }
  match forwarding.choose(sites[at].lookup, label) {
    :deliver => at == label.router
    :drop => false
    :send(port, _) => {
      link = sites[at].links.get(port) else return false
      arrives_within(sites, label, link.to, allowance - link.length)
    }
  }
}

pub proof fn detours_are_short(
  sites: [Site],
  label: Label,
  home: Int,
  radius: Distance,
  source: Int,
) {
  require 0 <= source < sites.size
  require every at in 0..sites.size { is_set_up(sites, label, home, radius, at) }
  claim arrives_within(sites, label, source, 3 * sites[source].to_destination)

  budget_is_enough(sites, label, home, radius, source, 3 * sites[source].to_destination)
}

// What's true of each router. The radius is the distance between the destination and its home. If
// there are no landmarks, it's any number that's larger than every distance.
pub fn is_set_up(sites: [Site], label: Label, home: Int, radius: Distance, at: Int) -> Bool {
  site = sites.get(at) else return false

  // Whether the destination is closer to this router than to any landmark.
  is_near = site.to_destination < radius

  cluster_is_right = site.lookup.is_destination == (at == label.router)
    and match site.lookup.cluster_port {
      some(port) => is_near and leads_to_destination(sites, site, port)
      none => not is_near or at == label.router
    }

  landmark_is_right = match label.home {
    none => is_near
    some(way) => site.to_home <= site.to_destination + radius  // the triangle inequality
      and site.to_destination <= site.to_home + radius
      and site.lookup.is_home == (at == home)
      and if at == home {
        site.to_destination == radius
          and (at == label.router or leads_to_destination(sites, site, way.port_down))
      } else {
        site.lookup.home_port is some(port) and leads_to_home(sites, site, port)
      }
  }

  (site.to_destination == 0) == (at == label.router) and cluster_is_right and landmark_is_right
}

// Whether the port starts a shortest path to the destination.
pub fn leads_to_destination(sites: [Site], site: Site, port: Port) -> Bool {
  link = site.links.get(port) else return false
  next = sites.get(link.to) else return false
  link.length + next.to_destination == site.to_destination
}

pub fn leads_to_home(sites: [Site], site: Site, port: Port) -> Bool {
  link = site.links.get(port) else return false
  next = sites.get(link.to) else return false
  link.length + next.to_home == site.to_home
}

// The most that a packet still has to travel: straight there from inside the radius, and by way of
// the home from outside it. Outside, the radius is at most the direct distance d, so this is at
// most (d + radius) + radius, which is at most 3d.
spec fn budget(site: Site, radius: Distance) -> Int {
  if site.to_destination < radius { site.to_destination } else { site.to_home + radius }
}

// Each hop lowers the budget by at least its length.
proof fn budget_is_enough(
  sites: [Site],
  label: Label,
  home: Int,
  radius: Distance,
  at: Int,
  allowance: Int,
) {
  require 0 <= at < sites.size
  require every other in 0..sites.size { is_set_up(sites, label, home, radius, other) }
  require allowance >= budget(sites[at], radius)
  claim arrives_within(sites, label, at, allowance)
  decreases max(allowance + 1, 0)

  if forwarding.choose(sites[at].lookup, label) is :send(port, _) {
    link = sites[at].links[port]
    budget_is_enough(sites, label, home, radius, link.to, allowance - link.length)
  }
}
