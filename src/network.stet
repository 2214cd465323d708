// A network of routers and two-way links, laid out for fast searches.
//
// Routers are numbered in breadth-first order. That keeps neighbors close together in memory, and
// gives each connected part of the network one unbroken range of numbers.
part proofs/network

pub type Router = u32

// A router numbers its own links from 0, in the order of its neighbors' numbers.
pub type Port = u32

// A length can't be 0: a packet leaves a landmark by getting strictly closer to its destination.
pub type Length = u32 where it >= 1

// A link, as the routers at its two ends.
pub data Cable { a: Router, b: Router, length: Length }

// A link, as seen from one end.
pub data Link { to: Router, length: Length }

// The routers from `first` up to `end` are joined to each other, and to no others.
pub data Part { first: Int, end: Int }

pub fn Part.size(self) -> Int { @end - @first }

pub type Network {
  pub readonly names: List<Text>,
  pub readonly parts: List<Part>,
  pub readonly has_equal_lengths: Bool,
  adjacency: Adjacency,
}
  claim @adjacency.rows.size == @names.size <= 1 << 32
  claim is_two_way(@adjacency.rows) and is_simple(@adjacency.rows)
  claim is_split(@parts, @names.size)
  claim every part in @parts { no_link_crosses(@adjacency.rows, part.end) }
  claim if @has_equal_lengths { has_one_length(@adjacency.rows, @adjacency.first_length()) }

// Each router's links, for claims to name.
pub spec fn Network.rows(self) -> [List<Link>] { @adjacency.rows }

// Whether one of these links goes to `to`, and is no longer than `length`.
pub spec fn has_link(links: [Link], to: Int, length: Int) -> Bool {
  any link in links { link.to == to and link.length <= length }
}

pub spec fn is_two_way(rows: [List<Link>]) -> Bool {
  opaque
  every from in 0..rows.size {
    every link in rows[from] {
      link.to < rows.size and has_link(rows[link.to], from, link.length)
    }
  }
}

// Whether no router has a link to itself, or two to the same neighbor.
pub spec fn is_simple(rows: [List<Link>]) -> Bool {
  opaque
  every from in 0..rows.size {
    is_by_neighbor(rows[from]) and every link in rows[from] { link.to != from }
  }
}

// Whether the parts take up 0..size, in order.
pub spec fn is_split(parts: [Part], size: Int) -> Bool {
  opaque
  end_of(parts, parts.size) == size
    and (every i in 0..parts.size {
      parts[i].first == end_of(parts, i) and 0 <= parts[i].first < parts[i].end <= size
    })
    and every j in 0..parts.size {
      every i in 0..j { parts[i].end <= parts[j].first }
    }
}

// Where the first `count` parts end.
pub spec fn end_of(parts: [Part], count: Int) -> Int {
  if 0 < count <= parts.size { parts[count - 1].end } else { 0 }
}

pub spec fn no_link_crosses(rows: [List<Link>], border: Int) -> Bool {
  opaque
  every from in 0..rows.size {
    every link in rows[from] { (from < border) == (link.to < border) }
  }
}

spec fn has_one_length(rows: [List<Link>], length: Length) -> Bool {
  opaque
  every from in 0..rows.size {
    every link in rows[from] { link.length == length }
  }
}

// The length of every link, if they're equal.
pub spec fn Network.common_length(self) -> Length { @adjacency.first_length() }

pub proof fn Network.link_has_common_length(self, from: Int, link: Link) {
  require @has_equal_lengths, 0 <= from < @size(), @rows()[from].has(link)
  claim link.length == @common_length()
}

pub proof fn Network.link_is_mirrored(self, from: Router, link: Link) {
  require from < @size(), @rows()[from].has(link)
  claim link.to != from
  claim link.to < @size() and @rows()[link.to].has(Link { to: from, length: link.length })
  claim every other in @rows()[from] { other.to != link.to or other == link }
}

// The cables' ends are positions in `names`. A cable from a router to itself is left out, and of
// several between the same two routers only the shortest is kept.
pub fn Network.new(names: [Text], cables: [Cable]) -> Network {
  claim any numbers: List<Router> { is_numbered(result, names, cables, numbers) }

  as_given = Adjacency(names.size, cables)
  (order, parts) = as_given.breadth_first_order()
  numbers = inverse(order)
  renumbered = cables.map(cable => Cable { ..cable, a: numbers[cable.a], b: numbers[cable.b] })
  adjacency = Adjacency(names.size, renumbered)
  prove every part in parts { no_link_crosses(adjacency.rows, part.end) } by {
    border_is_kept(as_given.rows, cables, order, numbers, adjacency.rows, renumbered, part.end)
  }

  network = Network {
    names: order.map(position => names[position]),
    parts,
    has_equal_lengths: adjacency.has_equal_lengths(),
    adjacency,
  }

  prove renumbered == cables.map(cable => renumber(cable, numbers))
  network
}

// Whether the network has just these routers and cables, once each position is given its number.
spec fn is_numbered(network: Network, names: [Text], cables: [Cable], numbers: [Router]) -> Bool {
  network.size() == names.size
    and numbers.size == names.size
    and has_no_repeats(numbers)
    and (every position, number in numbers { network.names.get(number) == names[position] })
    and is_wired(network.rows(), cables.map(cable => renumber(cable, numbers)))
}

spec fn renumber(cable: Cable, numbers: [Router]) -> Cable {
  Cable { ..cable, a: numbers.get(cable.a) else 0, b: numbers.get(cable.b) else 0 }
}

// Returns each router's place in the order.
fn inverse(order: [Router]) -> List<Router> {
  proved require lists_each_once(order)
  claim is_inverse(order, result)

  var numbers = List.filled(order.size, Router(0))
  for number, position in order { numbers[position] = Router(number) }
  numbers
}

pub fn Network.size(self) -> Size { @names.size }

pub fn Network.link_count(self) -> Int { @adjacency.links.size / 2 }

// The ordered pairs of different routers that a path joins.
pub fn Network.pair_count(self) -> Int { @parts.sum(part => part.size() * (part.size() - 1)) }

// The router's links, by port.
pub fn Network.links(self, router: Router) -> [Link] {
  claim router < @size() and result == @rows()[router]

  @adjacency.of_router(router)
}

// A hint that `links` will soon be called for this router.
pub inline fn Network.prefetch(self, router: Router) { @adjacency.starts.prefetch(router) }

pub fn Network.find(self, name: Str) -> Router? {
  claim match result {
    some(router) => router < @size() and @names[router] == name
    none => every other in @names { other != name }
  }

  Router(try @names.find_where(it => it == name))
}

pub fn Network.part_of(self, router: Router) -> Part {
  claim @parts.has(result) and result.first <= router < result.end

  @parts[@parts.partition_point(part => part.end <= router)]
}

// All routers' links in one list. Those of router r are from starts[r] up to starts[r + 1].
type Adjacency { starts: List<Size>, links: List<Link>, rows: ProofOnly<List<List<Link>>> }
  claim @starts.size == @rows.size + 1
  claim is_laid_out(@starts, @links, @rows)

fn Adjacency.new(router_count: Size, cables: [Cable]) -> Adjacency {
  claim result.rows.size == router_count and is_wired(result.rows, cables)
  claim is_simple(result.rows)

  ends = sorted_ends(cables)
  var starts: List<Size> = [0], links = List<Link>(), at = 0
  spec var rows = List<List<Link>>()
  for router in 0..router_count {
    invariant rows.size == router and starts.size == router + 1 and starts[router] == links.size

    spec before = links
    at = add_row(edit links, ends, router, at)
    spec rows = rows + [links[before.size..]]
    starts.push(links.size)
  }

  proof rows_are_wired(rows, ends, cables)
  Adjacency { starts, links, rows: proof_only(rows) }
}

// Each cable in both directions, in the order of where it starts and then of where it goes.
fn sorted_ends(cables: [Cable]) -> List<Cable> {
  claim are_ends_of(result, cables) and is_grouped(result)

  var ends = List<Cable>()
  for cable in cables {
    if cable.a == cable.b { continue }
    ends.push(cable)
    ends.push(Cable { ..cable, a: cable.b, b: cable.a })
  }

  ends.sort_by_int(end => (Int(end.a) - (1 << 31)) * (1 << 32) + end.b)
  ends
}

// Adds the links for the router's ends, which start at `from`. Returns where the next router's do.
fn add_row(edit links: List<Link>, ends: [Cable], router: Int, from: Int) -> Int {
  proved require is_grouped(ends) and is_first_end(ends, router, from)
  claim (old links).is_prefix_of(links) and is_first_end(ends, router + 1, result)
  claim is_row(ends, ends.size, router, links[old links.size..])
  claim is_by_neighbor(links[old links.size..])

  start = links.size
  var at = from
  while at < ends.size and ends[at].a == router {
    invariant links.size == start or (at > from and links[links.size - 1].to == ends[at - 1].b)

    end = ends[at]
    if links.size > start and links[links.size - 1].to == end.b {
      edit repeated = links[links.size - 1]
      repeated.length = min(repeated.length, end.length)
    } else {
      links.push(Link { to: end.b, length: end.length })
    }

    at += 1
  }

  at
}

fn Adjacency.of_router(self, router: Router) -> [Link] {
  claim router < @rows.size and result == @rows[router]

  proof unfold is_laid_out(@starts, @links, @rows)
  @links[@starts[router]..@starts[Int(router) + 1]]
}

fn Adjacency.has_equal_lengths(self) -> Bool {
  claim if result { has_one_length(@rows, @first_length()) }

  @links.all(link => link.length == @links[0].length)
}

// Returns every router once, and the range of that list that each connected part takes.
fn Adjacency.breadth_first_order(self) -> (List<Router>, List<Part>) {
  claim result.0.size == @rows.size and lists_each_once(result.0)
  claim is_split(result.1, @rows.size)
  claim every part in result.1 { is_closed(@rows, result.0, part.end) }

  router_count = @starts.size - 1
  var order = List<Router>(), parts = List<Part>(), is_listed = List.filled(router_count, false)
  for root in 0..router_count {
    invariant every router in 0..root { is_listed[router] }

    if is_listed[root] { continue }
    first = order.size
    spec before = order
    @list_part(Router(root), edit order, edit is_listed)
    proof part_is_added(@rows, parts, before, order)
    parts.push(Part { first, end: order.size })
  }

  (order, parts)
}

// Lists the root, and then all that it's joined to.
fn Adjacency.list_part(self, root: Router, edit order: List<Router>, edit is_listed: List<Bool>) {
  proved require root < is_listed.size == @rows.size and not is_listed[root]
  proved require marks_each_once(is_listed, order) and is_closed(@rows, order, order.size)
  claim is_listed.size == @rows.size and is_listed[root]
  claim every router in 0..@rows.size {
    if (old is_listed)[router] { is_listed[router] }
  }

  claim (old order).is_prefix_of(order) and order.size > old order.size
  claim marks_each_once(is_listed, order) and is_closed(@rows, order, order.size)

  var next = order.size
  list_once(root, edit order, edit is_listed)
  while next < order.size {
    invariant neighbors_are_in(@rows, order[..next], order)

    list_ends(@of_router(order[next]), edit order, edit is_listed)
    next += 1
  }
}

inline fn list_ends(links: [Link], edit order: List<Router>, edit is_listed: List<Bool>) {
  proved require marks_each_once(is_listed, order)
  claim marks_each_once(is_listed, order) and is_listed.size == old is_listed.size
  claim every router in 0..is_listed.size {
    if (old is_listed)[router] { is_listed[router] }
  }

  claim (old order).is_prefix_of(order)
  claim every link in links { order.has(link.to) }

  for link in links { list_once(link.to, edit order, edit is_listed) }
}

inline fn list_once(router: Router, edit order: List<Router>, edit is_listed: List<Bool>) {
  proved require marks_each_once(is_listed, order)
  claim marks_each_once(is_listed, order) and order.has(router)
  claim router < is_listed.size and is_listed == (old is_listed).with_item_at(router, true)
  claim order == if (old is_listed)[router] { old order } else { old order + [router] }

  if is_listed[router] { return }
  is_listed[router] = true
  order.push(router)
}
