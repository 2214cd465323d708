// These tests run the real main on a simulated machine.
import random
import tasks
import server/scenarios { CommandResult, run_command, start_command, write_file }
import ./end_to_end/tool { hub_and_spokes, printed, refused, three, with_tool }
import ./network { Cable }
import ./route
import ./samples { network_of, routers, star }

// Checks a word of the line that starts with `start`. It has to be within half a hundredth of the
// lengths' average, and not a whole half below it.
fn check_average(printed: Str, start: Str, place: Int, lengths: [Int]) {
  line = printed.lines().first_where(line => line.starts_with(start)) else panic("no such line")
  word = line.words().list()[place].replace(",", "")
  expect word.cut('.').1?.size == 2

  hundredths = i128(word.replace(".", "").to_int() else panic("it's a number"))
  total = lengths.sum(length => i128(length))
  expect (2 * hundredths - 1) * lengths.size <= 200 * total < (2 * hundredths + 1) * lengths.size
}

fn route_lengths(network: Network, chosen: [Router]) -> List<Int> {
  scheme = Scheme(network, chosen)
  routers(network).flat_map(from => {
    others = routers(network).filter(to => to != from)
    others.map(to => route.follow(network, scheme, from, to).length)
  })
}

// A ring has long routes, and many detours. With no landmarks, each route is a shortest path.
fn check_averages_on_a_ring(size: Size, longest: Length, seed: u32) {
  var rng = random.new(seed)
  network = Network(
    List.filled_by(size, i => "r{i}"),
    List.filled_by(size, i => Cable {
      a: Router(i),
      b: Router((i + 1) % size),
      length: Length(longest - rng.below(min(longest, 1000))),
    }),
  )

  [first, second] = rng.sample(routers(network), 2) else panic("there are two routers")
  (shortest, before) = (route_lengths(network, []), route_lengths(network, [first]))
  traffic = Traffic { packets: size * size }
  choice = Choice { landmarks: none, pick: none, at: [network.names[first]] }
  summed_up = summary(network, choice, traffic, Extras {})
  check_average(summed_up, "Average length:", 2, before)
  check_average(summed_up, "Average length:", 4, shortest)

  sweep = Sweep { landmarks: [1], pick: [:random], seed }
  compared = comparison(network, sweep, traffic, Extras {})
  picked = landmarks.pick(network, :random, 1, seed)
  check_average(compared, "random", 7, route_lengths(network, picked))
  check_average(compared, "full table", 5, shortest)

  changed =
    change_report(network, Choice { ..choice, add: [network.names[second]], drop: choice.at })
  after = route_lengths(network, [second])
  for (start, sign) in [("Shorter:", -1), ("Longer:", 1)] {
    gains = List.filled_by(after.size, i => sign * (after[i] - before[i])).filter(gain => gain > 0)
    if not gains.is_empty() { check_average(changed, start, 3, gains) }
  }
}

// The 600 routes of 25 routers often average an exact half, such as 1.005, that no float holds.
test "every average of lengths is the true one, rounded half up" (extra: u8, seed: u32) {
  check_averages_on_a_ring(each(2 + Int(extra) % 24, 25), each(9, 4_294_967_295), seed)
}

test "averages are true where the lengths add up to more than a float holds exactly" {
  set_time_limit(120s)
  check_averages_on_a_ring(256, 4_294_967_295, 2)
}

test "a packet for every pair doesn't fill memory" {
  set_time_limit(120s)
  network = star(1500)
  text = tasks.isolated(limits: tasks.Limits { memory: 32 << 20 }, () => {
    summary(
      network,
      Choice { landmarks: none, pick: none, at: ["r0"] },
      Traffic { packets: 1_000_000_000 },
      Extras {},
    )
  })

  expect text.contains("Packets: 2,248,500, one each way")
}

// Memory has to stay level whether the packets are random or for every pair, and whether each
// destination has many of them or few. Even 16 bytes kept for each would be too much.
test "no command's memory grows with its packets" {
  set_time_limit(120s)
  (part_count, part_size, packets) = each((1, 2000, 2_500_000), (250, 101, 2_525_000))
  is_comparison = each(false, true)
  links = List.filled_by(part_count, part => {
    List.filled_by(part_size - 1, tip => "middle{part} tip{part}.{tip}").join(",")
  })

  network = network_of(links.join(","))
  text = tasks.isolated(limits: tasks.Limits { memory: 32 << 20 }, () => {
    if is_comparison {
      comparison(
        network,
        Sweep { landmarks: [Size(part_count)], pick: [:hubs] },
        Traffic { packets },
        Extras {},
      )
    } else {
      summary(
        network,
        Choice { landmarks: Size(part_count), pick: :hubs, at: [] },
        Traffic { packets },
        Extras {},
      )
    }
  })

  expect text.contains("Packets: {packets.with_commas()}, ")
}

test "trace" with scenarios {
  with_tool(() => {
    expect run_command("trace campus chem math --at north --at south --at east") == printed("""
      Landmarks: 3 (north, east, south)
      Label of math: router 15, landmark 2 (south), down port 1

      Hop  At       Port  To       So far  Why
        1  chem        0  biology       1  not in its cluster, so head for the label's landmark
        2  biology     0  south         3  not in its cluster, so head for the label's landmark
        3  south       1  physics       4  it's the label's landmark, so take the label's port
        4  physics     1  math          5  the destination is in its cluster

      Arrived after 4 hops, with length 5.
      A shortest path has length 2: chem math
      Stretch: 2.500
      """)
  })
}

test "a packet that has nowhere to go, or can't get there" with scenarios {
  with_tool(() => {
    expect run_command("trace split b b --at b") == printed("""
      Landmarks: 1 (b)
      Label of b: router 1, landmark 0 (itself)

      The packet is already there.
      """)

    dropped = run_command("trace split a y --at {each("b", "x")}")
    expect dropped.exit_code == 1
      and dropped.stdout.ends_with("Dropped at a, which has no path to y.\n")
    expect run_command("trace split a z") == refused("the network has no router named z")
  })
}

test "table" with scenarios {
  with_tool(() => {
    expect run_command("table campus library --at north --at south --at east") == printed("""
      Label of library: router 3, landmark 0 (north), down port 2

      Entry       Name     Port  Next   Bits
      landmark 0  north       0  north  0
      landmark 1  east        0  north  0
      landmark 2  south       0  north  0
      router 8    arts        1  arts   01000 1
      router 14   music       1  arts   01110 1
      router 17   theater     1  arts   10001 1

      Header: 39 bits
      Landmarks: 3 x 1 = 3 bits
      Cluster: 3 x (5 + 1) = 18 bits
      In all: 60 bits, against 17 for a full table
      """)
  })
}

test "a landmark has no cluster, and a router with one link needs no bits for a port"
    with scenarios {
  with_tool(() => {
    expect run_command("table campus east --at north --at east") == printed("""
      Label of east: router 2, landmark 1 (itself)

      Entry       Name   Port  Next    Bits
      landmark 0  north     0  north   00
      landmark 1  east      -  (here)  00

      Header: 39 bits
      Landmarks: 2 x 2 = 4 bits
      Cluster: 0 x (5 + 2) = 0 bits
      In all: 43 bits, against 34 for a full table
      """)

    expect run_command("table split x --at b") == printed("""
      Label of x: router 3, with no landmark in reach

      Entry     Name  Port  Next  Bits
      router 4  y        0  y     100

      Header: 29 bits
      Landmarks: 0 x 0 = 0 bits
      Cluster: 1 x (3 + 0) = 3 bits
      In all: 32 bits, against 0 for a full table
      """)
  })
}

test "a table names the landmarks of its own part" with scenarios {
  with_tool(() => {
    expect run_command("table split x --at b --at y") == printed("""
      Label of x: router 3, landmark 1 (y), down port 0

      Entry       Name  Port  Next  Bits
      landmark 1  y        0  y

      Header: 29 bits
      Landmarks: 1 x 0 = 0 bits
      Cluster: 0 x (3 + 0) = 0 bits
      In all: 29 bits, against 0 for a full table
      """)
  })
}

test "landmarks" with scenarios {
  with_tool(() => {
    expect run_command("landmarks campus --at south --at north --at east")
      == CommandResult { stdout: three }
    expect run_command("landmarks split --at b --at a")
      == printed("a # nearest to 1 router\nb # nearest to 2 routers")
    expect run_command("landmarks campus {each("-k 0", "--at gym --drop gym")}")
      == printed("# no landmarks")
  })
}

test "a list of landmarks, read back, gives the same tables and routes" with scenarios {
  choice = each(
    "",
    "-k 0",
    "-k 9",
    "-k 9 --pick random",
    "-k 9 --pick hubs",
    "--at a3",
    "--at a3 --drop a3",
  )
  with_tool(() => {
    write_file("net", hub_and_spokes())
    list = run_command("landmarks net --seed 3 {choice}").stdout
    for command in ["summary net", "trace net b1 b7", "table net a2", "landmarks net"] {
      first = run_command("{command} --seed 3 {choice}")
      expect first.exit_code == 0
      expect run_command("{command} --seed 3 --at-file -", input: list) == first
    }
  })
}

test "any router's name reads back from a list" with scenarios {
  with_tool(() => {
    write_file("odd", "- r#2\nr#2 東京\n東京 cafe\u{301}\ncafe\u{301} caf\u{e9}\n\u{200d} -\n")
    list = run_command("landmarks odd -k 6").stdout
    expect list.count("# nearest to 1 router\n") == 6
    expect run_command("landmarks odd --at-file -", input: list) == CommandResult { stdout: list }
  })
}

test "change" with scenarios {
  with_tool(() => {
    expect run_command("change campus --at-file - --add chem", input: three) == printed("""
      Network: 18 routers and 23 links
      Routers with another nearest landmark: 3

                          before  after
      Landmarks                3      4
      Average table bits    51.1   49.7
      Largest table bits      60     61
      Label bits               9      9

      Routes: 306, one each way for every joined pair of routers
      Same length: 290
      Shorter: 15, by 3.73 on average, and most from east to clinic (14 before, 6 after)
      Longer: 1, by 1.00 on average, and most from physics to biology (3 before, 4 after)
      """)
  })
}

test "a change in a network of two parts, one of which loses its landmark" with scenarios {
  links = "a b 2\nb c 2\nc d 2\nd e 2\ne a 3\nx y\ny z\nz x\n"
  with_tool(() => {
    expect run_command("change - --at a --at x --drop x --add c --add c", input: links)
      == printed("""
        Network: 8 routers and 8 links, in 2 separate parts
        Routers with another nearest landmark: 5

                            before  after
        Landmarks                2      2
        Average table bits    33.0   33.8
        Largest table bits      38     37
        Label bits               5      6

        Routes: 26, one each way for every joined pair of routers
        Same length: 22
        Shorter: 3, by 1.67 on average, and most from e to c (7 before, 4 after)
        Longer: 1, by 1.00 on average, and most from a to d (5 before, 6 after)
        """)
  })
}

test "a change that leaves every route's length alone" with scenarios {
  with_tool(() => {
    expect run_command("change - --pick hubs -k 1 --drop b", input: "a b\nb c\nb d\n")
      == printed("""
        Network: 4 routers and 3 links
        Routers with another nearest landmark: 4

                            before  after
        Landmarks                1      0
        Average table bits    24.5   31.5
        Largest table bits      26     36
        Label bits               4      2

        Routes: 12, one each way for every joined pair of routers
        Same length: 12
        Shorter: 0
        Longer: 0
        """)
  })
}

test "change shows large numbers with commas" with scenarios {
  with_tool(() => {
    links = "from mark 4000000000\nfrom to 2000000000\nto mark 2000000000\n"
    expect run_command("change - --at mark --drop mark", input: links).stdout.ends_with(
      "Shorter: 1, by 4,000,000,000.00 on average, and most from from to to (6,000,000,000 before, 2,000,000,000 after)\nLonger: 0\n"
    )
  })
}

test "change needs a change that fits, and sends no packets" with scenarios {
  with_tool(() => {
    expect run_command("change campus --at law") == refused("change needs an --add or a --drop")
    expect run_command("change - --at b --drop c", input: "a b\nb c\nb d\n")
      == refused("can't drop c, which isn't a landmark")
    expect run_command("change campus --at law --add gym --packets 5")
      == refused("unknown option --packets (see --help)")
    expect run_command("change - --at-file - --add a", input: "a b")
      == refused("only one input can be -, for standard input")
  })
}

// The warning relies on this. The grid has no landmark, so each set of tables takes 22 MB.
test "change holds one set of tables at a time" {
  set_time_limit(120s)
  grid = generate.link_list(generate.cables(:grid, 3600, 1, 1))
  network = network_of(grid.replace("\n", ",") + "x y")
  text = tasks.isolated(limits: tasks.Limits { memory: 36 << 20 }, () => {
    change_report(network, Choice { landmarks: none, pick: none, at: ["x"], add: ["y"] })
  })

  expect text.contains("Routers with another nearest landmark: 1\n")
}

test "with --neighbors a packet goes straight over a link, even if it's passing through"
    with scenarios {
  with_tool(() => {
    expect run_command("trace campus chem math --neighbors --at north --at south --at east")
      == printed("""
        Landmarks: 3 (north, east, south)
        Label of math: router 15, landmark 2 (south), down port 1

        Hop  At    Port  To    So far  Why
          1  chem     2  math       2  the destination is in its cluster

        Arrived after 1 hop, with length 2.
        A shortest path has length 2: chem math
        Stretch: 1.000
        """)

    expect run_command("trace campus clinic math --neighbors --at north --at south --at east")
      == printed("""
        Landmarks: 3 (north, east, south)
        Label of math: router 15, landmark 2 (south), down port 1

        Hop  At      Port  To    So far  Why
          1  clinic     1  chem       2  not in its cluster, so head for the label's landmark
          2  chem       2  math       4  the destination is in its cluster

        Arrived after 2 hops, with length 4.
        A shortest path has length 4: clinic chem math
        Stretch: 1.000
        """)
  })
}

test "neighbors are cluster entries like any other, in a landmark's table too" with scenarios {
  with_tool(() => {
    expect run_command("table campus chem --neighbors --at north --at south --at east")
      == printed("""
        Label of chem: router 16, landmark 2 (south), down port 2

        Entry       Name     Port  Next     Bits
        landmark 0  north       0  biology  00
        landmark 1  east        1  clinic   01
        landmark 2  south       0  biology  00
        router 10   biology     0  biology  01010 00
        router 12   clinic      1  clinic   01100 01
        router 15   math        2  math     01111 10

        Header: 39 bits
        Landmarks: 3 x 2 = 6 bits
        Cluster: 3 x (5 + 2) = 21 bits
        In all: 66 bits, against 34 for a full table
        """)

    expect run_command("table campus north --neighbors --at north --at south --at east")
      == printed("""
        Label of north: router 0, landmark 0 (itself)

        Entry       Name     Port  Next     Bits
        landmark 0  north       -  (here)   00
        landmark 1  east        1  east     01
        landmark 2  south       0  core     00
        router 1    core        0  core     00001 00
        router 3    library     2  library  00011 10
        router 4    law         3  law      00100 11

        Header: 39 bits
        Landmarks: 3 x 2 = 6 bits
        Cluster: 3 x (5 + 2) = 21 bits
        In all: 66 bits, against 34 for a full table
        """)
  })
}

test "a neighbor's entry has its link's port, though a lower one is as short" with scenarios {
  with_tool(() => {
    links = "a b 1\na c 2\nb c 1\nc top 1\ntop d 3\nd a 3\n"
    expect run_command("table - a --neighbors --at top", input: links) == printed("""
      Label of a: router 0, landmark 0 (top), down port 0

      Entry       Name  Port  Next  Bits
      landmark 0  top      0  b     00
      router 1    b        0  b     001 00
      router 2    c        1  c     010 01
      router 3    d        2  d     011 10

      Header: 29 bits
      Landmarks: 1 x 2 = 2 bits
      Cluster: 3 x (3 + 2) = 15 bits
      In all: 46 bits, against 8 for a full table
      """)
  })
}

test "--neighbors leaves the picked landmarks, the packets and the full table alone"
    with scenarios {
  options = "- -k 9 --pick {each(Method.all).name} --packets 40"
  with_tool(() => {
    links = run_command("generate internet 200 --longest 9").stdout
    [before, after] = ["", " --neighbors"].map(flag => {
      run_command("summary {options}{flag}", input: links).stdout
        + run_command("compare {options}{flag}", input: links).stdout
    }) else panic("there are two runs")

    expect before != after
    for start in ["Landmarks:", "Labels:", "Full table", "Packets:", "full table"] {
      line = before.lines().first_where(line => line.starts_with(start)) else panic("no such line")
      expect after.lines().has(line)
    }
  })
}

test "a link that would make a route longer is left out" with scenarios {
  with_tool(() => {
    links = "a b {each(5, 7)}\na top\ntop b\n"
    expect run_command("trace - a b --at top --neighbors", input: links) == printed("""
      Landmarks: 1 (top)
      Label of b: router 1, landmark 0 (top), down port 1

      Hop  At   Port  To   So far  Why
        1  a       1  top       1  not in its cluster, so head for the label's landmark
        2  top     1  b         2  the destination is in its cluster

      Arrived after 2 hops, with length 2.
      A shortest path has length 2: a top b
      Stretch: 1.000
      """)

    // Only top's two entries are new.
    text = run_command("summary - --at top --neighbors", input: links).stdout
    expect text.contains("Clusters: 0.7 routers on average, and 2 at most\n")
    expect text.contains("On a shortest path: 100.0%\n")
  })
}

test "a link that's as long as the route gets an entry, and a longer one doesn't" with scenarios {
  with_tool(() => {
    links = "a b 1\na c 4\na d 3\na f 6\nb d 2\nb f 3\nd e 3\nd f 6\n"
    expect run_command("table - f --at a --neighbors", input: links) == printed("""
      Label of f: router 4, landmark 0 (a), down port 0

      Entry       Name  Port  Next  Bits
      landmark 0  a        1  b     01
      router 1    b        1  b     001 01

      Header: 29 bits
      Landmarks: 1 x 2 = 2 bits
      Cluster: 1 x (3 + 2) = 5 bits
      In all: 36 bits, against 10 for a full table
      """)

    expect run_command("trace - e f --at a --neighbors", input: links) == printed("""
      Landmarks: 1 (a)
      Label of f: router 4, landmark 0 (a), down port 0

      Hop  At  Port  To  So far  Why
        1  e      0  d        3  not in its cluster, so head for the label's landmark
        2  d      2  f        9  the destination is in its cluster

      Arrived after 2 hops, with length 9.
      A shortest path has length 8: e d b f
      Stretch: 1.125
      """)

    expect run_command("summary - --at a --neighbors", input: links) == printed("""
      Network: 6 routers and 8 links
      Landmarks: 1 (a)
      Clusters: 1.8 routers on average, and 3 at most
      Labels: 4 bits

      Bits in a table     average  largest  all routers
      Thorup-Zwick           39.2       46          235
        header               29.0                   174
        landmark entries      1.3                     8
        cluster entries       8.8                    53
      Full table              6.7       10           40
      That saves nothing. It takes a larger network, or other landmarks, to come out ahead.

      Packets: 30, one each way for every joined pair of routers. All arrived.
      On a shortest path: 93.3%
      Average length: 5.00, against 4.93 for shortest paths
      Average stretch: 1.011
      Worst stretch seen: 1.200, from d to f (6 against 5)
      """)
  })
}

test "change and landmarks refuse --neighbors" with scenarios {
  with_tool(() => {
    for command in ["change - --neighbors --at top --add a", "landmarks - --neighbors"] {
      expect run_command(command, input: "a b 1\na c 2\nb c 1\nc top 1\ntop d 3\nd a 3\n")
        == refused("unknown option --neighbors (see --help)")
    }
  })
}
