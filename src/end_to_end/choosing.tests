// The options that choose landmarks, which several commands share.
import server/scenarios { CommandResult, run_command, write_file }
import ../detours { Detours }
import ../landmarks { Method }
import ../memory { Memory }
import ../packets { Packets }
import ../report { Trial }
import ../samples { network_of }
import ../scheme { Scheme }
import ../tracing { Trace }
import ./tool { hub_and_spokes, printed, refused, with_tool }

test "each command passes each option on to the landmarks and to the packets" with scenarios {
  method = each(Method.all)
  seed = each(2, 3)
  network = network_of(hub_and_spokes(), "\n")
  picked = landmarks.pick(network, method, 9, seed)
  expect (picked.size > 9) == (method is :balanced)

  scheme = Scheme(network, picked)
  memory = Memory(network, scheme)
  detours = Detours(network, scheme, Packets(network, 40, seed))
  trial = Trial { name: method.name, asked_for: 9, landmark_count: picked.size, memory, detours }
  choice = "-k 9 --pick {method.name} --seed {seed}"
  options = "{choice} --packets 40"
  with_tool(() => {
    expect run_command("summary - {options}", input: hub_and_spokes())
      == CommandResult { stdout: report.summary(network, scheme, memory, detours) }
    expect run_command("compare - {options}", input: hub_and_spokes())
      == CommandResult { stdout: report.comparison(network, [trial]) }
    expect run_command("trace - hub a1 {choice}", input: hub_and_spokes())
      == CommandResult { stdout: report.trace(network, scheme, Trace(network, scheme, 0, 2)) }
    expect run_command("table - a1 {choice}", input: hub_and_spokes())
      == CommandResult { stdout: report.router_table(network, scheme, 2) }
  })
}

test "balancing adds the middle of a star, and it can then be dropped" with scenarios {
  star = List.filled_by(30, i => "middle tip{i}\n").join("")
  with_tool(() => {
    expect run_command("summary - -k 6 --seed 2", input: star) == printed("""
      Network: 31 routers and 30 links
      Landmarks: 7 (middle, tip0, tip2, tip6, tip10, tip21, tip22)
      Clusters: 0.0 routers on average, and 0 at most
      Labels: 13 bits

      Bits in a table     average  largest  all routers
      Thorup-Zwick           40.1       74        1,244
        header               39.0                 1,209
        landmark entries      1.1                    35
        cluster entries       0.0                     0
      Full table              4.8      150          150
      That saves nothing. It takes a larger network, or other landmarks, to come out ahead.

      Packets: 930, one each way for every joined pair of routers. All arrived.
      On a shortest path: 100.0%
      Average length: 1.94, against 1.94 for shortest paths
      Average stretch: 1.000
      Worst stretch seen: 1.000, from tip0 to middle (1 against 1)
      """)

    expect run_command("landmarks - -k 6 --seed 2 --drop middle", input: star) == printed("""
      tip0 # nearest to 26 routers
      tip2 # nearest to 1 router
      tip6 # nearest to 1 router
      tip10 # nearest to 1 router
      tip21 # nearest to 1 router
      tip22 # nearest to 1 router
      """)
  })
}

test "where all routers tie as hubs, the seed draws among them" with scenarios {
  ring = List.filled_by(12, i => "r{i} r{(i + 1) % 12} {1 + i % 3}").join("\n")
  with_tool(() => {
    expect run_command("summary - --pick hubs -k 3 --seed 2", input: ring) == printed("""
      Network: 12 routers and 12 links
      Landmarks: 3 (r1, r2, r8)
      Clusters: 1.3 routers on average, and 2 at most
      Labels: 7 bits

      Bits in a table     average  largest  all routers
      Thorup-Zwick           43.3       47          519
        header               34.0                   408
        landmark entries      3.0                    36
        cluster entries       6.3                    75
      Full table             11.0       11          132
      That saves nothing. It takes a larger network, or other landmarks, to come out ahead.

      Packets: 132, one each way for every joined pair of routers. All arrived.
      On a shortest path: 91.6%
      Average length: 6.98, against 6.55 for shortest paths
      Average stretch: 1.053
      Worst stretch seen: 3.000, from r8 to r5 (18 against 6)
      """)

    expect run_command("table - r6 --pick hubs -k 3 --seed 5", input: ring) == printed("""
      Label of r6: router 11, landmark 2 (r8), down port 1

      Entry       Name  Port  Next  Bits
      landmark 0  r2       0  r5    0
      landmark 1  r4       0  r5    0
      landmark 2  r8       1  r7    1
      router 10   r7       1  r7    1010 1

      Header: 34 bits
      Landmarks: 3 x 1 = 3 bits
      Cluster: 1 x (4 + 1) = 5 bits
      In all: 42 bits, against 11 for a full table
      """)
  })
}

test "a tie that changes nothing, or no tie, leaves the seed no say" with scenarios {
  tree = "a b\nb c 2\nb d\nd e 3\ne f\ne g\ne h 2\na h 4\n"
  star = List.filled_by(7, i => "tip{i} middle").join("\n")
  with_tool(() => {
    expect run_command("trace - a h --pick hubs -k 2 --seed 77", input: tree) == printed("""
      Landmarks: 2 (b, e)
      Label of h: router 2, landmark 1 (e), down port 0

      Hop  At  Port  To  So far  Why
        1  a      0  b        1  not in its cluster, so head for the label's landmark
        2  b      2  d        2  not in its cluster, so head for the label's landmark
        3  d      1  e        5  not in its cluster, so head for the label's landmark
        4  e      0  h        7  it's the label's landmark, so take the label's port

      Arrived after 4 hops, with length 7.
      A shortest path has length 4: a h
      Stretch: 1.750
      """)

    expect run_command("compare - --pick hubs -k 2 --seed 9", input: star) == printed("""
      Network: 8 routers and 7 links
      Packets: 56, one each way for every joined pair of routers. All arrived.

                  Landmarks  Landmarks     Average     Largest  Memory  Label  Average  Average    Worst
      Pick        asked for     picked  table bits  table bits   saved   bits   length  stretch  stretch
      hubs                2          2        29.8          35    none      7     1.75    1.000    1.000
      full table                               2.6          21              3     1.75    1.000    1.000
      """)
  })
}

test "landmarks that can't be had are refused" with scenarios {
  with_tool(() => {
    expect run_command("summary campus -k 19")
      == refused("--landmarks can't be more than the 18 routers")
    expect run_command("summary campus --at moon")
      == refused("the network has no router named moon")
    expect run_command("summary campus --at core {each("-k 2", "--pick hubs")}")
      == refused("--at can't go with --landmarks or --pick (see --help)")
    expect run_command("summary campus --packets 0").exit_code == 2
  })
}

test "landmarks are added to and dropped from a file's and the named ones" with scenarios {
  with_tool(() => {
    write_file("set.txt", "# my set\r\nsouth # nearest to 7 routers\r\n\r\n  north\r\nsouth\r\n")
    expect run_command("landmarks campus --at-file set.txt --at east --add math --drop south")
      == printed("""
        north # nearest to 7 routers
        east # nearest to 5 routers
        math # nearest to 6 routers
        """)

    expect run_command("trace campus chem math --at-file three.txt --drop south --add physics")
      == printed("""
        Landmarks: 3 (north, east, physics)
        Label of math: router 15, landmark 2 (physics), down port 1

        Hop  At    Port  To    So far  Why
          1  chem     2  math       2  not in its cluster, so head for the label's landmark

        Arrived after 1 hop, with length 2.
        A shortest path has length 2: chem math
        Stretch: 1.000
        """)
  })
}

// Dropping the hub leaves its cluster too large, so balancing again would put it back.
test "a set is changed once it's fully picked, and isn't balanced again" with scenarios {
  with_tool(() => {
    write_file("net", hub_and_spokes())
    picked =
      run_command("landmarks net -k 9 --seed 2").stdout.lines().map(line => "{line.cut(' ').0}")
    expect picked.size > 9 and picked.has("hub") and not picked.has("b0")

    list = (picked.filter(name => name != "hub") + ["b0"]).join("\n")
    for command in ["summary net", "trace net b1 b7", "table net a2", "landmarks net"] {
      changed = run_command("{command} -k 9 --seed 2 --drop hub --add b0 --add b0 --drop hub")
      expect changed.exit_code == 0
      expect changed == run_command("{command} --seed 2 --at-file -", input: list)
    }
  })
}

test "every landmark may be dropped" with scenarios {
  with_tool(() => {
    expect run_command("summary campus --at gym --at law --drop law --drop gym")
      == run_command("summary campus -k 0")
  })
}

test "a change that doesn't fit the starting set is refused, by name" with scenarios {
  command = each("summary campus", "trace campus chem math", "table campus gym", "landmarks campus")
  with_tool(() => {
    expect run_command("{command} --at law --add law{each("", " --drop law")}")
      == refused("can't add law, which is already a landmark")
    expect run_command("{command} --at law --drop gym{each("", " --add gym")}")
      == refused("can't drop gym, which isn't a landmark")
    expect run_command("{command} {each("--add", "--drop")} moon")
      == refused("the network has no router named moon")
  })
}

test "an unknown name is refused before a count that's too large" with scenarios {
  with_tool(() => {
    expect run_command("summary - -k 99 --add moon", input: "a b\nb c\n")
      == refused("the network has no router named moon")
  })
}
