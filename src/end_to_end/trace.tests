// `detours trace`.
import server/scenarios { CommandResult, run_command }
import ./tool { printed, refused, with_tool }

test "trace" with scenarios {
  with_tool(() => {
    expect run_command("trace campus chem math --at north --at south --at east") == printed("""
      Landmarks: 3 (north, east, south)
      Label of math: router 15, landmark 2 (south), down port 1

      Hop  At       Port  To       So far  Why
        1  chem        0  biology       1  not in its cluster, so head for the label's landmark
        2  biology     0  south         3  not in its cluster, so head for the label's landmark
        3  south       1  physics       4  it's the label's landmark, so take the label's port
        4  physics     1  math          5  the destination is in its cluster

      Arrived after 4 hops, with length 5.
      A shortest path has length 2: chem math
      Stretch: 2.500
      """)
  })
}

test "a packet that has nowhere to go, or can't get there" with scenarios {
  with_tool(() => {
    expect run_command("trace split b b --at b") == printed("""
      Landmarks: 1 (b)
      Label of b: router 1, landmark 0 (itself)

      The packet is already there.
      """)

    dropped = run_command("trace split a y --at {each("b", "x")}")
    expect dropped.exit_code == 1
      and dropped.stdout.ends_with("Dropped at a, which has no path to y.\n")
    expect run_command("trace split a z") == refused("the network has no router named z")
  })
}

test "with --neighbors a packet goes straight over a link, even if it's passing through"
    with scenarios {
  with_tool(() => {
    expect run_command("trace campus chem math --neighbors --at north --at south --at east")
      == printed("""
        Landmarks: 3 (north, east, south)
        Label of math: router 15, landmark 2 (south), down port 1

        Hop  At    Port  To    So far  Why
          1  chem     2  math       2  the destination is in its cluster

        Arrived after 1 hop, with length 2.
        A shortest path has length 2: chem math
        Stretch: 1.000
        """)

    expect run_command("trace campus clinic math --neighbors --at north --at south --at east")
      == printed("""
        Landmarks: 3 (north, east, south)
        Label of math: router 15, landmark 2 (south), down port 1

        Hop  At      Port  To    So far  Why
          1  clinic     1  chem       2  not in its cluster, so head for the label's landmark
          2  chem       2  math       4  the destination is in its cluster

        Arrived after 2 hops, with length 4.
        A shortest path has length 4: clinic chem math
        Stretch: 1.000
        """)
  })
}

test "with --neighbors a packet for another part is still dropped" with scenarios {
  with_tool(() => {
    expect run_command("trace - a y --at b --neighbors", input: "a b\nb c\nx y 4\n")
      == CommandResult {
        ..printed("""
          Landmarks: 1 (b)
          Label of y: router 4, with no landmark in reach

          Dropped at a, which has no path to y.
          """),
        exit_code: 1,
      }
  })
}
