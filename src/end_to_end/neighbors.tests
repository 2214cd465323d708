// What --neighbors does across several commands.
import server/scenarios { run_command }
import ../landmarks { Method }
import ./tool { printed, refused, with_tool }

test "--neighbors leaves the picked landmarks, the packets and the full table alone"
    with scenarios {
  options = "- -k 9 --pick {each(Method.all).name} --packets 40"
  with_tool(() => {
    links = run_command("generate internet 200 --longest 9").stdout
    [before, after] = ["", " --neighbors"].map(flag => {
      run_command("summary {options}{flag}", input: links).stdout
        + run_command("compare {options}{flag}", input: links).stdout
    }) else panic("there are two runs")

    expect before != after
    for start in ["Landmarks:", "Labels:", "Full table", "Packets:", "full table"] {
      line = before.lines().first_where(line => line.starts_with(start)) else panic("no such line")
      expect after.lines().has(line)
    }
  })
}

test "a link that would make a route longer is left out" with scenarios {
  with_tool(() => {
    links = "a b {each(5, 7)}\na top\ntop b\n"
    expect run_command("trace - a b --at top --neighbors", input: links) == printed("""
      Landmarks: 1 (top)
      Label of b: router 1, landmark 0 (top), down port 1

      Hop  At   Port  To   So far  Why
        1  a       1  top       1  not in its cluster, so head for the label's landmark
        2  top     1  b         2  the destination is in its cluster

      Arrived after 2 hops, with length 2.
      A shortest path has length 2: a top b
      Stretch: 1.000
      """)

    // Only top's two entries are new.
    text = run_command("summary - --at top --neighbors", input: links).stdout
    expect text.contains("Clusters: 0.7 routers on average, and 2 at most\n")
    expect text.contains("On a shortest path: 100.0%\n")
  })
}

test "a link that's as long as the route gets an entry, and a longer one doesn't" with scenarios {
  with_tool(() => {
    links = "a b 1\na c 4\na d 3\na f 6\nb d 2\nb f 3\nd e 3\nd f 6\n"
    expect run_command("table - f --at a --neighbors", input: links) == printed("""
      Label of f: router 4, landmark 0 (a), down port 0

      Entry       Name  Port  Next  Bits
      landmark 0  a        1  b     01
      router 1    b        1  b     001 01

      Header: 29 bits
      Landmarks: 1 x 2 = 2 bits
      Cluster: 1 x (3 + 2) = 5 bits
      In all: 36 bits, against 10 for a full table
      """)

    expect run_command("trace - e f --at a --neighbors", input: links) == printed("""
      Landmarks: 1 (a)
      Label of f: router 4, landmark 0 (a), down port 0

      Hop  At  Port  To  So far  Why
        1  e      0  d        3  not in its cluster, so head for the label's landmark
        2  d      2  f        9  the destination is in its cluster

      Arrived after 2 hops, with length 9.
      A shortest path has length 8: e d b f
      Stretch: 1.125
      """)

    expect run_command("summary - --at a --neighbors", input: links) == printed("""
      Network: 6 routers and 8 links
      Landmarks: 1 (a)
      Clusters: 1.8 routers on average, and 3 at most
      Labels: 4 bits

      Bits in a table     average  largest  all routers
      Thorup-Zwick           39.2       46          235
        header               29.0                   174
        landmark entries      1.3                     8
        cluster entries       8.8                    53
      Full table              6.7       10           40
      That saves nothing. It takes a larger network, or other landmarks, to come out ahead.

      Packets: 30, one each way for every joined pair of routers. All arrived.
      On a shortest path: 93.3%
      Average length: 5.00, against 4.93 for shortest paths
      Average stretch: 1.011
      Worst stretch seen: 1.200, from d to f (6 against 5)
      """)
  })
}

test "change and landmarks refuse --neighbors" with scenarios {
  with_tool(() => {
    for command in ["change - --neighbors --at top --add a", "landmarks - --neighbors"] {
      expect run_command(command, input: "a b 1\na c 2\nb c 1\nc top 1\ntop d 3\nd a 3\n")
        == refused("unknown option --neighbors (see --help)")
    }
  })
}
