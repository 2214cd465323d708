// `detours change`.
import server/scenarios { run_command }
import ./tool { printed, refused, three, with_tool }

test "change" with scenarios {
  with_tool(() => {
    expect run_command("change campus --at-file - --add chem", input: three) == printed("""
      Network: 18 routers and 23 links
      Routers with another nearest landmark: 3

                          before  after
      Landmarks                3      4
      Average table bits    51.1   49.7
      Largest table bits      60     61
      Label bits               9      9

      Routes: 306, one each way for every joined pair of routers
      Same length: 290
      Shorter: 15, by 3.73 on average, and most from east to clinic (14 before, 6 after)
      Longer: 1, by 1.00 on average, and most from physics to biology (3 before, 4 after)
      """)
  })
}

test "a change in a network of two parts, one of which loses its landmark" with scenarios {
  links = "a b 2\nb c 2\nc d 2\nd e 2\ne a 3\nx y\ny z\nz x\n"
  with_tool(() => {
    expect run_command("change - --at a --at x --drop x --add c --add c", input: links)
      == printed("""
        Network: 8 routers and 8 links, in 2 separate parts
        Routers with another nearest landmark: 5

                            before  after
        Landmarks                2      2
        Average table bits    33.0   33.8
        Largest table bits      38     37
        Label bits               5      6

        Routes: 26, one each way for every joined pair of routers
        Same length: 22
        Shorter: 3, by 1.67 on average, and most from e to c (7 before, 4 after)
        Longer: 1, by 1.00 on average, and most from a to d (5 before, 6 after)
        """)
  })
}

test "a change that leaves every route's length alone" with scenarios {
  with_tool(() => {
    expect run_command("change - --pick hubs -k 1 --drop b", input: "a b\nb c\nb d\n")
      == printed("""
        Network: 4 routers and 3 links
        Routers with another nearest landmark: 4

                            before  after
        Landmarks                1      0
        Average table bits    24.5   31.5
        Largest table bits      26     36
        Label bits               4      2

        Routes: 12, one each way for every joined pair of routers
        Same length: 12
        Shorter: 0
        Longer: 0
        """)
  })
}

test "change shows large numbers with commas" with scenarios {
  with_tool(() => {
    links = "from mark 4000000000\nfrom to 2000000000\nto mark 2000000000\n"
    expect run_command("change - --at mark --drop mark", input: links).stdout.ends_with(
      "Shorter: 1, by 4,000,000,000.00 on average, and most from from to to (6,000,000,000 before, 2,000,000,000 after)\nLonger: 0\n"
    )
  })
}

test "change needs a change that fits, and sends no packets" with scenarios {
  with_tool(() => {
    expect run_command("change campus --at law") == refused("change needs an --add or a --drop")
    expect run_command("change - --at b --drop c", input: "a b\nb c\nb d\n")
      == refused("can't drop c, which isn't a landmark")
    expect run_command("change campus --at law --add gym --packets 5")
      == refused("unknown option --packets (see --help)")
    expect run_command("change - --at-file - --add a", input: "a b")
      == refused("only one input can be -, for standard input")
  })
}
