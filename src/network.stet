// A network of routers and two-way links, laid out for fast searches.
//
// Routers are numbered in breadth-first order. That keeps neighbors close together in memory, and
// gives each connected part of the network one unbroken range of numbers.

pub type Router = u32

// A router numbers its own links from 0, in the order of its neighbors' numbers.
pub type Port = u32

// A length can't be 0: a packet leaves a landmark by getting strictly closer to its destination.
pub type Length = u32 where it >= 1

// A link, as the routers at its two ends.
pub data Cable { a: Router, b: Router, length: Length }

// A link, as seen from one end.
pub data Link { to: Router, length: Length }

// The routers from `first` up to `end` are joined to each other, and to no others.
pub data Part { first: Int, end: Int }

pub fn Part.size(self) -> Int { @end - @first }

pub type Network {
  pub readonly names: List<Text>,
  pub readonly parts: List<Part>,
  pub readonly has_equal_lengths: Bool,
  adjacency: Adjacency,
}

// The cables' ends are positions in `names`. A cable from a router to itself is left out, and of
// several between the same two routers only the shortest is kept.
pub fn Network.new(names: [Text], cables: [Cable]) -> Network {
  (order, parts) = Adjacency(names.size, cables).breadth_first_order()
  var numbers = List.filled(names.size, Router(0))
  for number, position in order { numbers[position] = Router(number) }

  renumbered = cables.map(cable => Cable { ..cable, a: numbers[cable.a], b: numbers[cable.b] })
  adjacency = Adjacency(names.size, renumbered)
  Network {
    names: order.map(position => names[position]),
    parts,
    has_equal_lengths: adjacency.links.all(link => link.length == adjacency.links[0].length),
    adjacency,
  }
}

pub fn Network.size(self) -> Size { @names.size }

pub fn Network.link_count(self) -> Int { @adjacency.links.size / 2 }

// The router's links, by port.
pub fn Network.links(self, router: Router) -> [Link] { @adjacency.of_router(router) }

// A hint that `links` will soon be called for this router.
pub inline fn Network.prefetch(self, router: Router) { @adjacency.starts.prefetch(router) }

pub fn Network.find(self, name: Str) -> Router? { Router(try @names.find_where(it => it == name)) }

pub fn Network.part_of(self, router: Router) -> Part {
  @parts[@parts.partition_point(part => part.end <= router)]
}

// All routers' links in one list. Those of router r are from starts[r] up to starts[r + 1].
type Adjacency { starts: List<Size>, links: List<Link> }

fn Adjacency.new(router_count: Size, cables: [Cable]) -> Adjacency {
  var ends = List<Cable>()
  for cable in cables {
    if cable.a == cable.b { continue }
    ends.push(cable)
    ends.push(Cable { ..cable, a: cable.b, b: cable.a })
  }

  ends.sort_by_int(end => (Int(end.a) - (1 << 31)) * (1 << 32) + end.b)

  var starts: List<Size> = [0], links = List<Link>(), at = 0
  for router in 0..router_count {
    while at < ends.size and ends[at].a == router {
      end = ends[at]
      if links.size > starts[router] and links[links.size - 1].to == end.b {
        edit repeated = links[links.size - 1]
        repeated.length = min(repeated.length, end.length)
      } else {
        links.push(Link { to: end.b, length: end.length })
      }

      at += 1
    }

    starts.push(links.size)
  }

  Adjacency { starts, links }
}

fn Adjacency.of_router(self, router: Router) -> [Link] {
  @links[@starts[router]..@starts[Int(router) + 1]]
}

// Returns every router once, and the range of that list that each connected part takes.
fn Adjacency.breadth_first_order(self) -> (List<Router>, List<Part>) {
  router_count = @starts.size - 1
  var order = List<Router>(), parts = List<Part>(), is_listed = List.filled(router_count, false)
  for root in 0..router_count {
    if is_listed[root] { continue }
    first = order.size
    is_listed[root] = true
    order.push(Router(root))

    var next = first
    while next < order.size {
      for link in @of_router(order[next]) {
        if is_listed[link.to] { continue }
        is_listed[link.to] = true
        order.push(link.to)
      }

      next += 1
    }

    parts.push(Part { first, end: order.size })
  }

  (order, parts)
}
