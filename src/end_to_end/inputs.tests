// How the commands read a network and a file of landmarks.
import server/scenarios { run_command, write_file }
import ./tool { printed, refused, with_tool }

test "a network comes from a file or from standard input" with scenarios {
  with_tool(() => {
    expect run_command("summary split").stdout
      .starts_with("Network: 5 routers and 3 links, in 2 separate parts\n")
    expect run_command("summary -", input: "a b\r\nb a").stdout
      .starts_with("Network: 2 routers and 1 link\n")
  })
}

test "a network that can't be read is refused" with scenarios {
  with_tool(() => {
    expect run_command("summary x") == refused("\"x\": no such file or folder")
    expect run_command("summary -", input: "# nothing\n") == refused("the network has no links")
    expect run_command("summary -", input: "a b\nc\n")
      == refused("line 2: expected two routers, and perhaps a length")
  })
}

test "lines that end in a bare CR aren't taken for one line" with scenarios {
  with_tool(() => {
    expect run_command("summary -", input: each("a b # first\rb c\rc d\r", "1 2\r3\r"))
      == refused("line 1: it has a line break that isn't LF or CR LF")
  })
}

test "two Unicode spellings of a name are two routers" with scenarios {
  with_tool(() => {
    expect run_command("summary - --at hall", input: "caf\u{e9} hall\nhall cafe\u{301}\n")
      == printed("""
        Network: 3 routers and 2 links
        Landmarks: 1 (hall)
        Clusters: 0.0 routers on average, and 0 at most
        Labels: 3 bits

        Bits in a table     average  largest  all routers
        Thorup-Zwick           24.3       25           73
          header               24.0                    72
          landmark entries      0.3                     1
          cluster entries       0.0                     0
        Full table              0.7        2            2
        That saves nothing. It takes a larger network, or other landmarks, to come out ahead.

        Packets: 6, one each way for every joined pair of routers. All arrived.
        On a shortest path: 100.0%
        Average length: 1.33, against 1.33 for shortest paths
        Average stretch: 1.000
        Worst stretch seen: 1.000, from hall to café (1 against 1)
        """)
  })
}

test "a heading is read as a link, and a # inside a word is part of a name" with scenarios {
  links = "source target\r\na b#slow 3\r\nb c 7 #slow\r\nc b 2\r\nc d\r\nd b 4\r\ne e\r\n"
  with_tool(() => {
    expect run_command("summary - --at d", input: links) == printed("""
      Network: 8 routers and 5 links, in 4 separate parts
      Landmarks: 1 (d)
      Clusters: 0.6 routers on average, and 1 at most
      Labels: 5 bits

      Bits in a table     average  largest  all routers
      Thorup-Zwick           31.4       34          251
        header               29.0                   232
        landmark entries      0.4                     3
        cluster entries       2.0                    16
      Full table              0.8        2            6
      That saves nothing. It takes a larger network, or other landmarks, to come out ahead.

      Packets: 10, one each way for every joined pair of routers. All arrived.
      On a shortest path: 100.0%
      Average length: 2.00, against 2.00 for shortest paths
      Average stretch: 1.000
      Worst stretch seen: 1.000, from target to source (1 against 1)
      """)
  })
}

test "a file names landmarks as --at does, and combines with it" with scenarios {
  command = each("summary campus", "trace campus chem math", "table campus library")
  with_tool(() => {
    named = run_command("{command} --at north --at south --at east")
    expect named.exit_code == 0 and run_command("{command} --at-file three.txt") == named
    expect run_command(
      "{command} --at-file - --at east --at south",
      input: "\u{feff}south\r\nnorth\nsouth",
    ) == named
  })
}

test "a file with no names adds no landmarks" with scenarios {
  with_tool(() => {
    expect run_command("summary campus --at-file none.txt") == run_command("summary campus -k 0")
    expect run_command("summary campus --at-file none.txt --at gym")
      == run_command("summary campus --at gym")
  })
}

test "a list that was lost doesn't pass for no landmarks" with scenarios {
  links = "a b\nb c\nb d\n"
  with_tool(() => {
    write_file("mine.txt", "")
    write_file("net.txt", links)
    expect run_command("landmarks - --at-file mine.txt --add c", input: links)
      == refused("mine.txt: the list of landmarks is empty")
    expect run_command("summary net.txt --at-file -", input: "")
      == refused("-: the list of landmarks is empty")

    write_file("blank.txt", "\n")
    expect run_command("landmarks - --at-file blank.txt", input: links) == printed("# no landmarks")
  })
}

// Every command that takes a list, with each of the things that can stand beside one.
const list_readers: List<Text> = [
  "summary campus",
  "summary campus --at gym",
  "summary campus --at gym --drop gym",
  "trace campus chem math --neighbors",
  "table campus gym --add gym",
  "landmarks campus",
  "landmarks campus --at gym --add law",
  "change campus --add gym",
  "compare campus",
  "compare campus -k 2",
  "compare campus --at-file three.txt",
]

test "a list is refused as empty just when it has no bytes" with scenarios {
  command = each(list_readers)
  with_tool(() => {
    for name in ["./list", "-"] {
      write_file("list", "")
      expect run_command("{command} --at-file {name}", input: "")
        == refused("{name}: the list of landmarks is empty")

      for list in ["\n", "\r\n", " ", "#", "\u{feff}", "\n# a\n\n", "core"] {
        write_file("list", list)
        outcome = run_command("{command} --at-file {name}", input: list)
        expect outcome.exit_code == 0 and outcome.stderr == ""
      }
    }
  })
}

test "a fault in a landmark file is refused, with the file's name and the line" with scenarios {
  with_tool(() => {
    write_file("set.txt", "a\n\nnowhere\n")
    expect run_command("summary - --at-file set.txt", input: "a b\nb c\nb d\n")
      == refused("set.txt: line 3: the network has no router named nowhere")
    expect run_command("summary split --at-file -", input: "a\nb c\n")
      == refused("-: line 2: expected one router's name")
    write_file("set.txt", "# mine\na\nb c\n")
    expect run_command("landmarks - --at-file set.txt", input: "a b\nb c\n")
      == refused("set.txt: line 3: expected one router's name")
    expect run_command("summary split --at-file x") == refused("\"x\": no such file or folder")
  })
}

test "a landmark file is given once, and not with a way of picking" with scenarios {
  command = each("summary campus", "trace campus chem math", "table campus gym", "landmarks campus")
  with_tool(() => {
    expect run_command("{command} --at-file none.txt {each("-k 2", "--pick hubs")}")
      == refused("--at-file can't go with --landmarks or --pick (see --help)")
    expect run_command("{command} --at-file three.txt --at-file{each(" ", "=")}none.txt")
      == refused("--at-file can only be given once, except to compare")
  })
}

test "a second landmark file is refused, though both are sound" with scenarios {
  with_tool(() => {
    write_file("one.txt", "a\n")
    write_file("two.txt", "b\n")
    expect run_command("table - a --at-file one.txt --at-file two.txt", input: "a b\nb c\n")
      == refused("--at-file can only be given once, except to compare")
  })
}

test "only one input can be standard input" with scenarios {
  with_tool(() => {
    command = each("summary -", "trace - a b", "table - a", "landmarks -")
    expect run_command("{command} --at-file -", input: "a b")
      == refused("only one input can be -, for standard input")
  })
}

test "a router may be named like the option" with scenarios {
  with_tool(() => {
    write_file("odd", "--at-file b\n")
    expect run_command("table odd --at-file none.txt --at=--at-file -- --at-file").stdout
      .starts_with("Label of --at-file: router 0, landmark 0 (itself)")
  })
}
