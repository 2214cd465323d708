// Networks for the other tests.
import random
import ./generate { RouterCount, Shape }
import ./link_list { LinkList }
import ./network { Cable, Length, Network, Router }

// Reads links that are separated by commas, as in "a b, b c 5", or by another character.
pub fn network_of(links: Str, separator: Str = ",") -> Network {
  var list = LinkList()
  for line in links.split_text(separator) { list.add_line(line) }
  list.network()
}

// Its routers are named r0, r1 and so on, by the positions that the cables give.
pub fn numbered(size: Size, cables: [Cable]) -> Network {
  Network(List.filled_by(size, position => "r{position}"), cables)
}

// The network that `detours generate` prints.
pub fn made_up(shape: Shape, size: RouterCount, longest: Length = 1, seed: Int = 1) -> Network {
  numbered(size, generate.cables(shape, size, longest, seed))
}

// With so few routers and lengths, generated networks are full of ties, repeated links and parts.
pub const router_count = 12

pub type End = u32 where it < router_count

pub table Span | length: Length {
  one          | 1
  two          | 2
  three        | 3
  ten          | 10
  longest      | 4_294_967_295
}

pub data Wire { a: End, b: End, span: Span }

pub fn wired(wires: [Wire]) -> Network {
  numbered(router_count, wires.map(wire => Cable {
    a: wire.a,
    b: wire.b,
    length: wire.span.length,
  }))
}

// Router 0 is the middle, and its port p leads to router p + 1. Only its first link's length
// varies.
pub fn star(size: Size, first_length: Length = 1) -> Network {
  numbered(size, List.filled_by(size - 1, i => Cable {
    a: 0,
    b: Router(i + 1),
    length: if i == 0 { first_length } else { 1 },
  }))
}

pub fn routers(network: Network) -> List<Router> {
  List.filled_by(network.size(), number => Router(number))
}

// Each link from both its ends, whatever numbers the routers were given.
pub fn named_links(network: Network) -> Set<(Text, Text, Length)> {
  var links = Set<(Text, Text, Length)>()
  for router in routers(network) {
    for link in network.links(router) {
      links.add((network.names[router], network.names[link.to], link.length))
    }
  }

  links
}

// A tangle of up to 80 routers that's the same for the same seed, with about one landmark in eight.
// It's larger and better connected than most generated lists of wires.
pub fn tangle(seed: u32) -> (Network, List<Router>) {
  var rng = random.new(seed)
  size = 2 + rng.below(79)
  longest = [1, 3, 1000][rng.below(3)]
  reach = [3, size][rng.below(2)]
  var cables = List<Cable>()
  for _ in 0..size * (1 + rng.below(4)) {
    a = rng.below(size)
    b = (a + 1 + rng.below(reach)) % size
    cables.push(Cable { a: Router(a), b: Router(b), length: Length(1 + rng.below(longest)) })
  }

  network = numbered(size, cables)
  (network, rng.sample(routers(network), rng.below(size / 4 + 2)).sorted())
}

pub fn rising(ends: [End]) -> List<Router> { Set.of(ends.map(end => Router(end))).keys().sorted() }
