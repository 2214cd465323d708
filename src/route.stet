// Carries a packet along the links that the routers choose.
import ./forwarding { Reason }
import ./label { Label }
import ./network { Link, Network, Port, Router }
import ./routing_table { Table }

pub data Hop { from: Router, port: Port, reason: Reason, link: Link }

pub data Route { hops: List<Hop>, length: Int, has_arrived: Bool }

pub fn follow(network: Network, tables: [Table], source: Router, label: Label) -> Route {
  var hops = List<Hop>(), length = 0, at = source
  loop {
    match forwarding.decide(tables[at], label) {
      :deliver => return Route { hops, length, has_arrived: true }
      :drop => return Route { hops, length, has_arrived: false }
      :send(port, reason) => {
        if hops.size == network.size() { panic("a packet is going around in a loop") }
        link = network.links(at)[port]
        hops.push(Hop { from: at, port, reason, link })
        length += link.length
        at = link.to
      }
    }
  }
}
