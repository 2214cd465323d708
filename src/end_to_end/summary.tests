// `detours summary`.
import server/scenarios { run_command, start_command }
import ./tool { printed, with_tool }

test "summary" with scenarios {
  with_tool(() => {
    expect run_command("summary campus --at north --at south --at east --at north") == printed("""
      Network: 18 routers and 23 links
      Landmarks: 3 (north, east, south)
      Clusters: 1.2 routers on average, and 3 at most
      Labels: 9 bits

      Bits in a table     average  largest  all routers
      Thorup-Zwick           51.1       60          919
        header               39.0                   702
        landmark entries      4.3                    78
        cluster entries       7.7                   139
      Full table             24.6       34          442
      That saves nothing. It takes a larger network, or other landmarks, to come out ahead.

      Packets: 306, one each way for every joined pair of routers. All arrived.
      On a shortest path: 75.8%
      Average length: 8.08, against 7.37 for shortest paths
      Average stretch: 1.113
      Worst stretch seen: 2.500, from chem to math (5 against 2)
      """)
  })
}

test "a larger network saves memory, and the same seed repeats a run" with scenarios {
  with_tool(() => {
    grid = run_command("generate grid 900").stdout
    first = run_command("summary - --packets 50", input: grid)
    expect first.stdout.contains("% of the memory.\n\nPackets: 50, between random routers.")
    expect run_command("summary - --packets 50 -k 30 --pick balanced --seed 1", input: grid)
      == first
    expect run_command("summary - --packets 50 --seed 2", input: grid) != first
  })
}

test "with no landmarks, or nothing but landmarks, there are no detours" with scenarios {
  with_tool(() => {
    expect run_command("summary campus -k {each(0, 18)}").stdout.contains("shortest path: 100.0%")
  })
}

test "the figures for every pair, and for random packets" with scenarios {
  with_tool(() => {
    grid = run_command("generate grid 36 --longest 5").stdout
    expect run_command("summary - --at r7 --at r28 --packets 1000000000000", input: grid)
      == printed("""
        Network: 36 routers and 60 links
        Landmarks: 2 (r7, r28)
        Clusters: 5.8 routers on average, and 17 at most
        Labels: 9 bits

        Bits in a table     average  largest  all routers
        Thorup-Zwick           94.2      184        3,392
          header               44.0                 1,584
          landmark entries      3.8                   136
          cluster entries      46.4                 1,672
        Full table             66.1       70        2,380
        That saves nothing. It takes a larger network, or other landmarks, to come out ahead.

        Packets: 1,260, one each way for every joined pair of routers. All arrived.
        On a shortest path: 73.2%
        Average length: 10.92, against 9.88 for shortest paths
        Average stretch: 1.094
        Worst stretch seen: 2.571, from r13 to r26 (18 against 7)
        """)

    expect run_command("summary - --at r7 --at r28 --packets 1000 --seed 3", input: grid)
      == printed("""
        Network: 36 routers and 60 links
        Landmarks: 2 (r7, r28)
        Clusters: 5.8 routers on average, and 17 at most
        Labels: 9 bits

        Bits in a table     average  largest  all routers
        Thorup-Zwick           94.2      184        3,392
          header               44.0                 1,584
          landmark entries      3.8                   136
          cluster entries      46.4                 1,672
        Full table             66.1       70        2,380
        That saves nothing. It takes a larger network, or other landmarks, to come out ahead.

        Packets: 1,000, between random routers. All arrived.
        On a shortest path: 71.5%
        Average length: 10.67, against 9.52 for shortest paths
        Average stretch: 1.110
        Worst stretch seen: 2.571, from r13 to r26 (18 against 7)
        """)
  })
}

test "the average length is exact with the longest links" with scenarios {
  line = List.filled_by(199, i => "{i} {i + 1} 4294967295").join("\n")
  with_tool(() => {
    expect run_command("summary - --at 0 --packets 100000", input: line) == printed("""
      Network: 200 routers and 199 links
      Landmarks: 1 (0)
      Clusters: 147.5 routers on average, and 198 at most
      Labels: 8 bits

      Bits in a table     average  largest  all routers
      Thorup-Zwick        1,382.1    1,837      276,417
        header               54.0                10,800
        landmark entries      1.0                   198
        cluster entries   1,327.1               265,419
      Full table            197.0      199       39,402
      That saves nothing. It takes a larger network, or other landmarks, to come out ahead.

      Packets: 39,800, one each way for every joined pair of routers. All arrived.
      On a shortest path: 100.0%
      Average length: 287,762,808,765.00, against 287,762,808,765.00 for shortest paths
      Average stretch: 1.000
      Worst stretch seen: 1.000, from 1 to 0 (4,294,967,295 against 4,294,967,295)
      """)
  })
}

test "summary counts the neighbors, with a changed set of landmarks" with scenarios {
  with_tool(() => {
    expect run_command(
      "summary campus --neighbors --at north --at south --at core --drop core --add east"
    )
      == printed("""
        Network: 18 routers and 23 links
        Landmarks: 3 (north, east, south)
        Clusters: 2.3 routers on average, and 4 at most
        Labels: 9 bits

        Bits in a table     average  largest  all routers
        Thorup-Zwick           58.2       73        1,047
          header               39.0                   702
          landmark entries      4.3                    78
          cluster entries      14.8                   267
        Full table             24.6       34          442
        That saves nothing. It takes a larger network, or other landmarks, to come out ahead.

        Packets: 306, one each way for every joined pair of routers. All arrived.
        On a shortest path: 81.3%
        Average length: 7.89, against 7.37 for shortest paths
        Average stretch: 1.072
        Worst stretch seen: 2.333, from east to clinic (14 against 6)
        """)
  })
}

test "a reader that goes away ends the tool with 141" with scenarios {
  with_tool(() => {
    process = start_command("summary campus")
    process.close_output()
    expect process.wait_for_exit(1m) == 141
  })
}
