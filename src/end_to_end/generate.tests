// `detours generate`.
import server/scenarios { CommandResult, run_command }
import ../generate
import ./tool { with_tool }

test "generate" with scenarios {
  with_tool(() => {
    expect run_command("generate grid 4")
      == CommandResult { stdout: "r0 r1\nr0 r2\nr2 r3\nr1 r3\n" }
    first = run_command("generate internet 50 --longest 9")
    expect first.stdout == generate.link_list(generate.cables(:internet, 50, 9, 1))
    expect run_command("generate internet 50 --longest 9 --seed 1") == first
    expect run_command("generate internet 50 --longest 9 --seed 2") != first
    expect run_command("generate grid 1").exit_code == 2
  })
}
