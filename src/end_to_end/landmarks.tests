// `detours landmarks`.
import server/scenarios { CommandResult, run_command, write_file }
import ./tool { hub_and_spokes, printed, three, with_tool }

test "landmarks" with scenarios {
  with_tool(() => {
    expect run_command("landmarks campus --at south --at north --at east")
      == CommandResult { stdout: three }
    expect run_command("landmarks split --at b --at a")
      == printed("a # nearest to 1 router\nb # nearest to 2 routers")
    expect run_command("landmarks campus {each("-k 0", "--at gym --drop gym")}")
      == printed("# no landmarks")
  })
}

test "a list of landmarks, read back, gives the same tables and routes" with scenarios {
  choice = each(
    "",
    "-k 0",
    "-k 9",
    "-k 9 --pick random",
    "-k 9 --pick hubs",
    "--at a3",
    "--at a3 --drop a3",
  )
  with_tool(() => {
    write_file("net", hub_and_spokes())
    list = run_command("landmarks net --seed 3 {choice}").stdout
    for command in ["summary net", "trace net b1 b7", "table net a2", "landmarks net"] {
      first = run_command("{command} --seed 3 {choice}")
      expect first.exit_code == 0
      expect run_command("{command} --seed 3 --at-file -", input: list) == first
    }
  })
}

test "any router's name reads back from a list" with scenarios {
  with_tool(() => {
    write_file("odd", "- r#2\nr#2 東京\n東京 cafe\u{301}\ncafe\u{301} caf\u{e9}\n\u{200d} -\n")
    list = run_command("landmarks odd -k 6").stdout
    expect list.count("# nearest to 1 router\n") == 6
    expect run_command("landmarks odd --at-file -", input: list) == CommandResult { stdout: list }
  })
}
