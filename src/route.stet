// Carries a packet along the links that the routers choose.
import ./forwarding { Reason }
import ./label { Label }
import ./network { Link, Network, Port, Router }
import ./routing_table { Table }

pub data Hop { from: Router, port: Port, reason: Reason, link: Link }

pub data Route { hops: List<Hop>, length: Int, has_arrived: Bool }

// Called for each route that's reported, so that a fault in the tables can't pass for a result.
pub fn Route.check_promise(self, shortest: Int) {
  if not @has_arrived { panic("a packet was lost") }
  if @length > 3 * shortest {
    panic("a route is more than three times as long as the shortest")
  }
}

pub fn follow(network: Network, tables: [Table], source: Router, label: Label) -> Route {
  var hops = List<Hop>(), length = 0, at = source
  loop {
    match forwarding.decide(tables[at], label) {
      :deliver => return Route { hops, length, has_arrived: true }
      :drop => return Route { hops, length, has_arrived: false }
      :send(port, reason) => {
        if hops.size == network.size() { panic("a packet is going around in a loop") }
        link = network.links(at)[port]
        hops.push(Hop { from: at, port, reason, link })
        length += link.length
        at = link.to
      }
    }
  }
}
