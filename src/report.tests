import ./landmark_list { LandmarkList }
import ./landmarks { nearest_counts }
import ./packets { Packets }
import ./plain { Atlas, bits_to_number }
import ./routing_table { Footprint }
import ./samples { made_up, network_of, routers, tangle }

fn saving_against(all_full_tables: Int) -> Text? {
  saving(Memory {
    all_tables: Footprint { header: 100, cluster: 20, landmarks: 3 },
    largest_table: 0,
    cluster_entries: 0,
    largest_cluster: 0,
    label_bits: 0,
    all_full_tables,
    largest_full_table: 0,
  })
}

test "a saving counts the header and both kinds of entry" {
  expect saving_against(1000) == "87.7%" and saving_against(124) == "0.8%"
  expect saving_against(each(0, 122, 123)) is none
}

expect [percent(0, 3), percent(2, 3), percent(9999, 10_000), percent(3, 3)]
  == ["0.0%", "66.6%", "99.9%", "100.0%"]

test "an average length rounds a half up, and may be of more than an Int holds" {
  expect [200, 201, 209, 1999, 199_999].map(total => average_length(total, 200))
    == ["1.00", "1.01", "1.05", "10.00", "1,000.00"]
  expect average_length(1_004_999, 1_000_000) == "1.00"
  expect average_length(i128(Int.max_value()) * 3 - 1, 3) == "9,223,372,036,854,775,806.67"
}

// The words of each line that starts with `start`.
fn rows_of(report: Str, start: Str) -> List<List<Str>> {
  report.lines().filter(line => line.starts_with(start)).map(line => line.words().list())
}

test "a printed table has the plain version's entries, and their bits" (seed: u32, pick: u8) {
  (network, landmarks) = tangle(seed)
  atlas = Atlas(network)
  router = Router(Int(pick) % network.size())
  links = network.links(router)
  port_width = bits_to_number(links.size)

  var expected = List<Text>()
  for number, landmark in landmarks {
    if atlas.distance(router, landmark) is none { continue }
    port = atlas.port(network, router, landmark)
    way = if port is some(out) { "{out} {network.names[links[out].to]}" } else { "- (here)" }
    bits = digits(port else 0, port_width)
    expected.push("landmark {number} {network.names[landmark]} {way} {bits}".trim())
  }

  for entry in atlas.cluster(network, landmarks, router) {
    way = "{entry.port} {network.names[links[entry.port].to]}"
    number_bits = digits(entry.destination, bits_to_number(network.size()))
    bits = "{number_bits} {digits(entry.port, port_width)}"
    expected.push(
      "router {entry.destination} {network.names[entry.destination]} {way} {bits}".trim()
    )
  }

  printed = router_table(network, Scheme(network, landmarks), router)
  expect (rows_of(printed, "landmark ") + rows_of(printed, "router ")).map(row => row.join(" "))
    == expected
}

fn digits(value: Int, width: Int) -> Text {
  List.filled_by(width, i => "{(value >> (width - 1 - i)) & 1}").join("")
}

test "the shortest path that a trace names is one" (seed: u32, from: u8, to: u8) {
  (network, landmarks) = tangle(seed)
  (source, destination) = (Router(Int(from) % network.size()), Router(Int(to) % network.size()))
  best = Atlas(network).distance(source, destination) else return
  if source == destination { return }

  scheme = Scheme(network, landmarks)
  printed = trace(network, scheme, Trace(network, scheme, source, destination))
  words = rows_of(printed, "A shortest path has length {best.with_commas()}:")[0]
  path = words[6..].map(name => network.find(name) else panic("it names a router"))
  var length = 0
  for i in 1..path.size {
    link = network.links(path[i - 1]).first_where(link => link.to == path[i])
    length += link?.length else panic("a link joins each router to the next")
  }

  expect path.first() == source and path.last() == destination and length == best
}

test "each row of a comparison has its own trial's figures" {
  network = made_up(:grid, 900)
  packets = Packets(network, 50, 1)
  trials = [Size(20), 60].map(count => {
    scheme = Scheme(network, landmarks.pick(network, :random, count, 1))
    Trial {
      name: "random",
      asked_for: count,
      landmark_count: count,
      memory: Memory(network, scheme),
      detours: Detours(network, scheme, packets),
    }
  })

  together = comparison(network, trials)
  expect saving(trials[0].memory) != saving(trials[1].memory)
  for i, trial in trials {
    alone = comparison(network, [trial])
    expect rows_of(together, "random")[i] == rows_of(alone, "random")[0]
    expect rows_of(together, "full table") == rows_of(alone, "full table")
  }
}

test "up to eight landmarks are named" {
  network = network_of("a b, b c, c d, d e, e f, f g, g h, h i")
  expect landmarks_line(network, routers(network)[..8]) == "Landmarks: 8 (a, b, c, d, e, f, g, h)\n"
  expect landmarks_line(network, routers(network)) == "Landmarks: 9\n"
  expect landmarks_line(network, []) == "Landmarks: 0\n"
}

test "a list of landmarks has the plain version's counts, and reads back" (seed: u32) {
  (network, landmarks) = tangle(seed)
  atlas = Atlas(network)
  homes = routers(network).filter_map(router => atlas.home(network, landmarks, router))
  printed = landmark_list(network, landmarks, nearest_counts(network, landmarks))
  for number, line in printed.lines().first_items(landmarks.size) {
    expect line.words().get(4) == "{homes.count(home => home.landmark == number)}"
  }

  var list = LandmarkList(network)
  for line in printed.lines() { list.add_line(line) }
  expect list.routers == landmarks
}
