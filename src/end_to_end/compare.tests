// `detours compare`.
import server/scenarios { run_command, write_file }
import ./tool { printed, refused, with_tool }

test "compare" with scenarios {
  with_tool(() => {
    expect run_command("compare campus --pick hubs --pick balanced -k 1 -k 4") == printed("""
      Network: 18 routers and 23 links
      Packets: 306, one each way for every joined pair of routers. All arrived.

                  Landmarks  Landmarks     Average     Largest  Memory  Label  Average  Average    Worst
      Pick        asked for     picked  table bits  table bits   saved   bits   length  stretch  stretch
      hubs                1          1        72.4         104    none      7     8.18    1.092    2.600
      hubs                4          4        61.2          82    none      9     8.04    1.081    2.200
      balanced            1          1        93.8         118    none      6     8.02    1.064    2.125
      balanced            4          4        49.1          61    none      9     7.79    1.058    2.200
      full table                              24.6          34              5     7.37    1.000    1.000
      """)

    expect run_command("compare campus -k 4 -k 19")
      == refused("--landmarks can't be more than the 18 routers")
  })
}

test "compare has counts to try in even the smallest network" with scenarios {
  with_tool(() => {
    expect run_command("compare -", input: "a b").stdout.count("balanced") == 2
    expect run_command("compare campus").stdout.count("balanced") == 4
  })
}

test "compare gives each file a row, after the picked ones" with scenarios {
  with_tool(() => {
    expect run_command("compare campus --at-file three.txt --at-file none.txt --pick hubs -k 18")
      == printed("""
        Network: 18 routers and 23 links
        Packets: 306, one each way for every joined pair of routers. All arrived.

                    Landmarks  Landmarks     Average     Largest  Memory  Label  Average  Average    Worst
        Pick        asked for     picked  table bits  table bits   saved   bits   length  stretch  stretch
        hubs               18         18        65.0          75    none     10     7.37    1.000    1.000
        three.txt           3          3        51.1          60    none      9     8.08    1.113    2.500
        none.txt            0          0       148.6         158    none      5     7.37    1.000    1.000
        full table                              24.6          34              5     7.37    1.000    1.000
        """)
  })
}

test "compare takes the network from standard input, beside a file" with scenarios {
  lengths = [5, 1, 3, 1, 3, 1, 2, 5, 1, 4, 2, 4, 4, 4, 2, 3]
  ring = List.filled_by(16, i => "r{i} r{(i + 1) % 16} {lengths[i]}\n").join("")
  with_tool(() => {
    write_file("one.txt", "r0\n")
    expect run_command("compare - --at-file one.txt", input: ring) == printed("""
      Network: 16 routers and 16 links
      Packets: 240, one each way for every joined pair of routers. All arrived.

                  Landmarks  Landmarks     Average     Largest  Memory  Label  Average  Average    Worst
      Pick        asked for     picked  table bits  table bits   saved   bits   length  stretch  stretch
      one.txt             1          1        68.4          80    none      5    12.83    1.064    2.462
      full table                              15.0          15              4    11.76    1.000    1.000
      """)
  })
}

// The words of each row of a comparison, apart from the full table's.
fn compared(options: Str, input: Str = "") -> List<List<Text>> {
  output = run_command("compare campus {options}", input: input).stdout
  lines = output.lines()
  lines[5..lines.size - 1].map(line => line.words().map(word => "{word}"))
}

test "with files, compare only picks landmarks if an option asks it to" with scenarios {
  with_tool(() => {
    from_files = compared("--at-file ./three.txt --at-file - --at-file ./three.txt", "gym\ngym")
    expect from_files.map(row => row[..3].join(" "))
      == ["./three.txt 3 3", "- 1 1", "./three.txt 3 3"]
    picking = each("-k 2", "--pick hubs", "--pick balanced")
    expect compared("--at-file ./three.txt {picking}") == compared(picking) + [from_files[0]]
  })
}

test "a file's row has the same random packets as the others" with scenarios {
  with_tool(() => {
    list = run_command("landmarks campus -k 3 --pick random --seed 4").stdout
    rows = compared("-k 3 --pick random --seed 4 --packets 20 --at-file -", list)
    expect rows.size == 2 and rows[0][1..] == rows[1][1..]
  })
}

test "compare refuses a fault in any file, and a second standard input" with scenarios {
  with_tool(() => {
    expect run_command("compare split --at-file none.txt --at-file three.txt")
      == refused("three.txt: line 1: the network has no router named north")
    expect run_command("compare {each("-", "split --at-file -")} --at-file -", input: "a b")
      == refused("only one input can be -, for standard input")
  })
}

test "compare gives the neighbors to every row but the full table's" with scenarios {
  with_tool(() => {
    expect run_command("compare campus --neighbors --at-file one.txt --at-file three.txt")
      == printed("""
        Network: 18 routers and 23 links
        Packets: 306, one each way for every joined pair of routers. All arrived.

                    Landmarks  Landmarks     Average     Largest  Memory  Label  Average  Average    Worst
        Pick        asked for     picked  table bits  table bits   saved   bits   length  stretch  stretch
        one.txt             1          1        77.8          90    none      7     8.44    1.129    2.333
        three.txt           3          3        58.2          73    none      9     7.89    1.072    2.333
        full table                              24.6          34              5     7.37    1.000    1.000
        """)
  })
}
