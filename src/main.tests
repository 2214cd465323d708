// These tests run the real main on a simulated machine.
import random
import tasks
import server/scenarios { CommandResult, run_command, start_command, write_file }
import ./end_to_end/tool { hub_and_spokes, printed, refused, three, with_tool }
import ./network { Cable }
import ./route
import ./samples { network_of, routers, star }

// Checks a word of the line that starts with `start`. It has to be within half a hundredth of the
// lengths' average, and not a whole half below it.
fn check_average(printed: Str, start: Str, place: Int, lengths: [Int]) {
  line = printed.lines().first_where(line => line.starts_with(start)) else panic("no such line")
  word = line.words().list()[place].replace(",", "")
  expect word.cut('.').1?.size == 2

  hundredths = i128(word.replace(".", "").to_int() else panic("it's a number"))
  total = lengths.sum(length => i128(length))
  expect (2 * hundredths - 1) * lengths.size <= 200 * total < (2 * hundredths + 1) * lengths.size
}

fn route_lengths(network: Network, chosen: [Router]) -> List<Int> {
  scheme = Scheme(network, chosen)
  routers(network).flat_map(from => {
    others = routers(network).filter(to => to != from)
    others.map(to => route.follow(network, scheme, from, to).length)
  })
}

// A ring has long routes, and many detours. With no landmarks, each route is a shortest path.
fn check_averages_on_a_ring(size: Size, longest: Length, seed: u32) {
  var rng = random.new(seed)
  network = Network(
    List.filled_by(size, i => "r{i}"),
    List.filled_by(size, i => Cable {
      a: Router(i),
      b: Router((i + 1) % size),
      length: Length(longest - rng.below(min(longest, 1000))),
    }),
  )

  [first, second] = rng.sample(routers(network), 2) else panic("there are two routers")
  (shortest, before) = (route_lengths(network, []), route_lengths(network, [first]))
  traffic = Traffic { packets: size * size }
  choice = Choice { landmarks: none, pick: none, at: [network.names[first]] }
  summed_up = summary(network, choice, traffic, Extras {})
  check_average(summed_up, "Average length:", 2, before)
  check_average(summed_up, "Average length:", 4, shortest)

  sweep = Sweep { landmarks: [1], pick: [:random], seed }
  compared = comparison(network, sweep, traffic, Extras {})
  picked = landmarks.pick(network, :random, 1, seed)
  check_average(compared, "random", 7, route_lengths(network, picked))
  check_average(compared, "full table", 5, shortest)

  changed =
    change_report(network, Choice { ..choice, add: [network.names[second]], drop: choice.at })
  after = route_lengths(network, [second])
  for (start, sign) in [("Shorter:", -1), ("Longer:", 1)] {
    gains = List.filled_by(after.size, i => sign * (after[i] - before[i])).filter(gain => gain > 0)
    if not gains.is_empty() { check_average(changed, start, 3, gains) }
  }
}

// The 600 routes of 25 routers often average an exact half, such as 1.005, that no float holds.
test "every average of lengths is the true one, rounded half up" (extra: u8, seed: u32) {
  check_averages_on_a_ring(each(2 + Int(extra) % 24, 25), each(9, 4_294_967_295), seed)
}

test "averages are true where the lengths add up to more than a float holds exactly" {
  set_time_limit(120s)
  check_averages_on_a_ring(256, 4_294_967_295, 2)
}

test "a packet for every pair doesn't fill memory" {
  set_time_limit(120s)
  network = star(1500)
  text = tasks.isolated(limits: tasks.Limits { memory: 32 << 20 }, () => {
    summary(
      network,
      Choice { landmarks: none, pick: none, at: ["r0"] },
      Traffic { packets: 1_000_000_000 },
      Extras {},
    )
  })

  expect text.contains("Packets: 2,248,500, one each way")
}

// Memory has to stay level whether the packets are random or for every pair, and whether each
// destination has many of them or few. Even 16 bytes kept for each would be too much.
test "no command's memory grows with its packets" {
  set_time_limit(120s)
  (part_count, part_size, packets) = each((1, 2000, 2_500_000), (250, 101, 2_525_000))
  is_comparison = each(false, true)
  links = List.filled_by(part_count, part => {
    List.filled_by(part_size - 1, tip => "middle{part} tip{part}.{tip}").join(",")
  })

  network = network_of(links.join(","))
  text = tasks.isolated(limits: tasks.Limits { memory: 32 << 20 }, () => {
    if is_comparison {
      comparison(
        network,
        Sweep { landmarks: [Size(part_count)], pick: [:hubs] },
        Traffic { packets },
        Extras {},
      )
    } else {
      summary(
        network,
        Choice { landmarks: Size(part_count), pick: :hubs, at: [] },
        Traffic { packets },
        Extras {},
      )
    }
  })

  expect text.contains("Packets: {packets.with_commas()}, ")
}

test "landmarks" with scenarios {
  with_tool(() => {
    expect run_command("landmarks campus --at south --at north --at east")
      == CommandResult { stdout: three }
    expect run_command("landmarks split --at b --at a")
      == printed("a # nearest to 1 router\nb # nearest to 2 routers")
    expect run_command("landmarks campus {each("-k 0", "--at gym --drop gym")}")
      == printed("# no landmarks")
  })
}

test "a list of landmarks, read back, gives the same tables and routes" with scenarios {
  choice = each(
    "",
    "-k 0",
    "-k 9",
    "-k 9 --pick random",
    "-k 9 --pick hubs",
    "--at a3",
    "--at a3 --drop a3",
  )
  with_tool(() => {
    write_file("net", hub_and_spokes())
    list = run_command("landmarks net --seed 3 {choice}").stdout
    for command in ["summary net", "trace net b1 b7", "table net a2", "landmarks net"] {
      first = run_command("{command} --seed 3 {choice}")
      expect first.exit_code == 0
      expect run_command("{command} --seed 3 --at-file -", input: list) == first
    }
  })
}

test "any router's name reads back from a list" with scenarios {
  with_tool(() => {
    write_file("odd", "- r#2\nr#2 東京\n東京 cafe\u{301}\ncafe\u{301} caf\u{e9}\n\u{200d} -\n")
    list = run_command("landmarks odd -k 6").stdout
    expect list.count("# nearest to 1 router\n") == 6
    expect run_command("landmarks odd --at-file -", input: list) == CommandResult { stdout: list }
  })
}

test "change" with scenarios {
  with_tool(() => {
    expect run_command("change campus --at-file - --add chem", input: three) == printed("""
      Network: 18 routers and 23 links
      Routers with another nearest landmark: 3

                          before  after
      Landmarks                3      4
      Average table bits    51.1   49.7
      Largest table bits      60     61
      Label bits               9      9

      Routes: 306, one each way for every joined pair of routers
      Same length: 290
      Shorter: 15, by 3.73 on average, and most from east to clinic (14 before, 6 after)
      Longer: 1, by 1.00 on average, and most from physics to biology (3 before, 4 after)
      """)
  })
}

test "a change in a network of two parts, one of which loses its landmark" with scenarios {
  links = "a b 2\nb c 2\nc d 2\nd e 2\ne a 3\nx y\ny z\nz x\n"
  with_tool(() => {
    expect run_command("change - --at a --at x --drop x --add c --add c", input: links)
      == printed("""
        Network: 8 routers and 8 links, in 2 separate parts
        Routers with another nearest landmark: 5

                            before  after
        Landmarks                2      2
        Average table bits    33.0   33.8
        Largest table bits      38     37
        Label bits               5      6

        Routes: 26, one each way for every joined pair of routers
        Same length: 22
        Shorter: 3, by 1.67 on average, and most from e to c (7 before, 4 after)
        Longer: 1, by 1.00 on average, and most from a to d (5 before, 6 after)
        """)
  })
}

test "a change that leaves every route's length alone" with scenarios {
  with_tool(() => {
    expect run_command("change - --pick hubs -k 1 --drop b", input: "a b\nb c\nb d\n")
      == printed("""
        Network: 4 routers and 3 links
        Routers with another nearest landmark: 4

                            before  after
        Landmarks                1      0
        Average table bits    24.5   31.5
        Largest table bits      26     36
        Label bits               4      2

        Routes: 12, one each way for every joined pair of routers
        Same length: 12
        Shorter: 0
        Longer: 0
        """)
  })
}

test "change shows large numbers with commas" with scenarios {
  with_tool(() => {
    links = "from mark 4000000000\nfrom to 2000000000\nto mark 2000000000\n"
    expect run_command("change - --at mark --drop mark", input: links).stdout.ends_with(
      "Shorter: 1, by 4,000,000,000.00 on average, and most from from to to (6,000,000,000 before, 2,000,000,000 after)\nLonger: 0\n"
    )
  })
}

test "change needs a change that fits, and sends no packets" with scenarios {
  with_tool(() => {
    expect run_command("change campus --at law") == refused("change needs an --add or a --drop")
    expect run_command("change - --at b --drop c", input: "a b\nb c\nb d\n")
      == refused("can't drop c, which isn't a landmark")
    expect run_command("change campus --at law --add gym --packets 5")
      == refused("unknown option --packets (see --help)")
    expect run_command("change - --at-file - --add a", input: "a b")
      == refused("only one input can be -, for standard input")
  })
}

// The warning relies on this. The grid has no landmark, so each set of tables takes 22 MB.
test "change holds one set of tables at a time" {
  set_time_limit(120s)
  grid = generate.link_list(generate.cables(:grid, 3600, 1, 1))
  network = network_of(grid.replace("\n", ",") + "x y")
  text = tasks.isolated(limits: tasks.Limits { memory: 36 << 20 }, () => {
    change_report(network, Choice { landmarks: none, pick: none, at: ["x"], add: ["y"] })
  })

  expect text.contains("Routers with another nearest landmark: 1\n")
}
