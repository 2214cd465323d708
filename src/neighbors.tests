import random
import ./landmarks
import ./network { Cable, Port }
import ./plain { Atlas }
import ./route { every_route }
import ./routing_table { Entry }
import ./samples { End, Wire, made_up, network_of, numbered, rising, routers, tangle, wired }

fn with_neighbors(network: Network, landmarks: [Router]) -> Scheme {
  var scheme = Scheme(network, landmarks)
  introduce(network, edit scheme)
  scheme
}

// By how much the option lengthens the route between each two routers.
fn route_growths(network: Network, landmarks: [Router]) -> List<Int> {
  before = every_route(network, Scheme(network, landmarks))
  after = every_route(network, with_neighbors(network, landmarks))
  List.filled_by(before.size, i => after[i].length - before[i].length)
}

fn check_against_plain(network: Network, landmarks: [Router]) {
  atlas = Atlas(network)
  before = Scheme(network, landmarks)
  after = with_neighbors(network, landmarks)
  expect after.landmarks == landmarks and after.labels == before.labels
  expect route_growths(network, landmarks).all(growth => growth <= 0)

  introduced = routers(network).map(to => atlas.introduced(network, landmarks, to))
  for router in routers(network) {
    var cluster = atlas.cluster(network, landmarks, router)
    for port, link in network.links(router) {
      if introduced[link.to].has(router) {
        cluster.push(Entry { destination: link.to, port: Port(port) })
      }
    }

    table = after.tables[router]
    expect table.cluster() == cluster.sorted_by(entry => entry.destination)
    expect table.bit_count() == table.header().footprint().total()
    for number in 0..landmarks.size {
      expect table.landmark_port(number) == before.tables[router].landmark_port(number)
    }

    // No router has two entries.
    listed = table.cluster().map(entry => entry.destination) + landmarks
    expect Set.of(listed).size == listed.size
  }
}

test "small networks' tables match the plain version" (wires: List<Wire>, landmarks: List<End>) {
  check_against_plain(wired(wires), rising(landmarks))
}

test "larger networks' tables match the plain version" (seed: u32) {
  (network, landmarks) = tangle(seed)
  check_against_plain(network, landmarks)
}

// A tree of short links with longer ones across it has many links that are about as long as a
// route.
test "networks with links that are nearly too long match the plain version" (seed: u32) {
  var rng = random.new(seed), cables = List<Cable>()
  size = 5 + rng.below(12)
  for b in 1..size {
    cables.push(Cable { a: Router(rng.below(b)), b: Router(b), length: Length(1 + rng.below(2)) })
    cables.push(Cable { a: Router(rng.below(b)), b: Router(b), length: Length(1 + rng.below(14)) })
  }

  network = numbered(size, cables)
  check_against_plain(network, rng.sample(routers(network), 1 + rng.below(3)).sorted())
}

test "on a generated internet, every route between linked routers takes one hop" {
  network = made_up(:internet, 2000)
  picked = landmarks.pick(network, :balanced, landmarks.usual_count(network), 1)
  expect count_by_hops(network, Scheme(network, picked)) == [0, 7708, 63, 199]
  expect count_by_hops(network, with_neighbors(network, picked)) == [0, 7970, 0, 0]
}

// How many routes between linked routers take each number of hops.
fn count_by_hops(network: Network, scheme: Scheme) -> List<Int> {
  var counts = List.filled(4, 0)
  for from in routers(network) {
    for link in network.links(from) {
      counts[route.follow(network, scheme, from, link.to).hops.size] += 1
    }
  }

  counts
}

test "on a generated internet with lengths, thousands of routes get shorter and none longer" {
  network = made_up(:internet, 600, 100)
  picked = landmarks.pick(network, :balanced, landmarks.usual_count(network), 1)
  growths = route_growths(network, picked)
  expect (growths.count(growth => growth < 0), growths.count(growth => growth > 0)) == (6342, 0)
}

// The routers that a packet visits, when the only landmark is top.
fn visits(links: Str, from: Str, to: Str) -> Text {
  network = network_of(links)
  [top, source, destination] =
    ["top", from, to].filter_map(name => network.find(name)) else panic("no such router")
  taken = route.follow(network, with_neighbors(network, [top]), source, destination)
  taken.hops.map(hop => network.names[hop.link.to]).join(" ")
}

test "a link is taken if it's no longer than the route that it replaces" {
  expect visits("a b {each(1, 2)}, a top, top b", "a", "b") == "b"
  expect visits("a b {each(3, 6, 7, 4_294_967_295)}, a top, top b", "a", "b") == "top b"
}

test "a neighbor that's in the cluster keeps its shortest path" {
  expect visits("a b 3, a c, c b, b top 9", "a", "b") == "c b"
}

test "a landmark takes its link in place of the label's port, if it's as short" {
  expect visits("top c, top b 2, c b, a top", "a", "b") == "top b"
  expect visits("top c, top b {each(3, 6, 7)}, c b, a top", "a", "b") == "top c b"
}

// From mid the route is 6, by way of top, though a shortest path is 4.
test "a link is judged against the route, and not against the shortest path" {
  rest = "s mid, mid top 3, top b 3, mid c 3, c b"
  expect visits("mid b {each(5, 6)}, {rest}", "s", "b") == "mid b"
  expect visits("mid b 7, {rest}", "s", "b") == "mid top b"
}

// From a the route is 4, since it turns off at fork. By way of top it would be 8.
test "a route that turns off before the landmark is judged by its own length" {
  rest = "a fork 3, fork top 2, fork b"
  expect visits("a b 4, {rest}", "a", "b") == "b"
  expect visits("a b {each(5, 8)}, {rest}", "a", "b") == "fork b"
}

// From a to b the route is 7, by way of top. From b to a it's 4, since a is in b's cluster.
test "each direction of a link is judged by itself" {
  links = "a b 5, a c 3, c b, a top 5, top b 2"
  expect visits(links, "a", "b") == "b" and visits(links, "b", "a") == "c a"
}

// From mid the route is 4. The way to top from s goes through mid, and s's route is 5.
test "a packet that's passing through takes a link just when the router's own packets do" {
  rest = "s mid, mid top 2, top b 2, s c 2, c b"
  expect visits("mid b 4, {rest}", "s", "b") == "mid b"
  expect visits("mid b {each(5, 8, 9)}, {rest}", "s", "b") == "mid top b"
}

// Without the option the route from s is 7, though mid's new entry would make it 5.
test "a link is judged against the route without any of the new entries" {
  rest = "s mid, mid top 3, top b 3, mid b 4"
  expect visits("s b {each(6, 7)}, {rest}", "s", "b") == "b"
  expect visits("s b 8, {rest}", "s", "b") == "mid b"
}
