// Networks for the other tests.
import ./link_list { LinkList }
import ./network { Cable, Length, Network, Router }

// Reads links that are separated by commas, as in "a b, b c 5".
pub fn network_of(links: Str) -> Network {
  var list = LinkList()
  for line in links.split(',') { list.add_line(line) }
  list.network()
}

// With so few routers and lengths, generated networks are full of ties, repeated links and parts.
pub const router_count = 12

pub type End = u32 where it < router_count

pub table Span | length: Length {
  one          | 1
  two          | 2
  three        | 3
  ten          | 10
  longest      | 4_294_967_295
}

pub data Wire { a: End, b: End, span: Span }

pub fn wired(wires: [Wire]) -> Network {
  Network(
    List.filled_by(router_count, position => "r{position}"),
    wires.map(wire => Cable { a: wire.a, b: wire.b, length: wire.span.length }),
  )
}

pub fn routers(network: Network) -> List<Router> {
  List.filled_by(network.size(), number => Router(number))
}
