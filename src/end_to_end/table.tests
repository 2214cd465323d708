// `detours table`.
import server/scenarios { run_command }
import ./tool { printed, with_tool }

test "table" with scenarios {
  with_tool(() => {
    expect run_command("table campus library --at north --at south --at east") == printed("""
      Label of library: router 3, landmark 0 (north), down port 2

      Entry       Name     Port  Next   Bits
      landmark 0  north       0  north  0
      landmark 1  east        0  north  0
      landmark 2  south       0  north  0
      router 8    arts        1  arts   01000 1
      router 14   music       1  arts   01110 1
      router 17   theater     1  arts   10001 1

      Header: 39 bits
      Landmarks: 3 x 1 = 3 bits
      Cluster: 3 x (5 + 1) = 18 bits
      In all: 60 bits, against 17 for a full table
      """)
  })
}

test "a landmark has no cluster, and a router with one link needs no bits for a port"
    with scenarios {
  with_tool(() => {
    expect run_command("table campus east --at north --at east") == printed("""
      Label of east: router 2, landmark 1 (itself)

      Entry       Name   Port  Next    Bits
      landmark 0  north     0  north   00
      landmark 1  east      -  (here)  00

      Header: 39 bits
      Landmarks: 2 x 2 = 4 bits
      Cluster: 0 x (5 + 2) = 0 bits
      In all: 43 bits, against 34 for a full table
      """)

    expect run_command("table split x --at b") == printed("""
      Label of x: router 3, with no landmark in reach

      Entry     Name  Port  Next  Bits
      router 4  y        0  y     100

      Header: 29 bits
      Landmarks: 0 x 0 = 0 bits
      Cluster: 1 x (3 + 0) = 3 bits
      In all: 32 bits, against 0 for a full table
      """)
  })
}

test "a table names the landmarks of its own part" with scenarios {
  with_tool(() => {
    expect run_command("table split x --at b --at y") == printed("""
      Label of x: router 3, landmark 1 (y), down port 0

      Entry       Name  Port  Next  Bits
      landmark 1  y        0  y

      Header: 29 bits
      Landmarks: 1 x 0 = 0 bits
      Cluster: 0 x (3 + 0) = 0 bits
      In all: 29 bits, against 0 for a full table
      """)
  })
}

test "neighbors are cluster entries like any other, in a landmark's table too" with scenarios {
  with_tool(() => {
    expect run_command("table campus chem --neighbors --at north --at south --at east")
      == printed("""
        Label of chem: router 16, landmark 2 (south), down port 2

        Entry       Name     Port  Next     Bits
        landmark 0  north       0  biology  00
        landmark 1  east        1  clinic   01
        landmark 2  south       0  biology  00
        router 10   biology     0  biology  01010 00
        router 12   clinic      1  clinic   01100 01
        router 15   math        2  math     01111 10

        Header: 39 bits
        Landmarks: 3 x 2 = 6 bits
        Cluster: 3 x (5 + 2) = 21 bits
        In all: 66 bits, against 34 for a full table
        """)

    expect run_command("table campus north --neighbors --at north --at south --at east")
      == printed("""
        Label of north: router 0, landmark 0 (itself)

        Entry       Name     Port  Next     Bits
        landmark 0  north       -  (here)   00
        landmark 1  east        1  east     01
        landmark 2  south       0  core     00
        router 1    core        0  core     00001 00
        router 3    library     2  library  00011 10
        router 4    law         3  law      00100 11

        Header: 39 bits
        Landmarks: 3 x 2 = 6 bits
        Cluster: 3 x (5 + 2) = 21 bits
        In all: 66 bits, against 34 for a full table
        """)
  })
}

test "a neighbor's entry has its link's port, though a lower one is as short" with scenarios {
  with_tool(() => {
    links = "a b 1\na c 2\nb c 1\nc top 1\ntop d 3\nd a 3\n"
    expect run_command("table - a --neighbors --at top", input: links) == printed("""
      Label of a: router 0, landmark 0 (top), down port 0

      Entry       Name  Port  Next  Bits
      landmark 0  top      0  b     00
      router 1    b        0  b     001 00
      router 2    c        1  c     010 01
      router 3    d        2  d     011 10

      Header: 29 bits
      Landmarks: 1 x 2 = 2 bits
      Cluster: 3 x (3 + 2) = 15 bits
      In all: 46 bits, against 8 for a full table
      """)
  })
}
