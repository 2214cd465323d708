// These tests run the real main on a simulated machine.
import server/scenarios { CommandResult, run_command }

const files: [(Str, [u8])] = [("split", "a b\nb c\nx y\n")]

fn with_tool(scene: fn()) { scenarios.run(main, autostart: false, files: files, scene) }

fn refused(message: Str) -> CommandResult {
  CommandResult { exit_code: 2, stderr: "detours: {message}\n" }
}

test "a network comes from a file or from standard input" with scenarios {
  with_tool(() => {
    expect run_command("summary split").stdout
      .starts_with("Network: 5 routers and 3 links, in 2 separate parts\n")
    expect run_command("summary -", input: "a b\r\nb a").stdout
      .starts_with("Network: 2 routers and 1 link\n")
  })
}

test "a network that can't be read is refused" with scenarios {
  with_tool(() => {
    expect run_command("summary x") == refused("\"x\": no such file or folder")
    expect run_command("summary -", input: "# nothing\n") == refused("the network has no links")
    expect run_command("summary -", input: "a b\nc\n")
      == refused("line 2: expected two routers, and perhaps a length")
  })
}

test "generate" with scenarios {
  with_tool(() => {
    expect run_command("generate grid 4")
      == CommandResult { stdout: "r0 r1\nr0 r2\nr2 r3\nr1 r3\n" }
    first = run_command("generate internet 50 --longest 9")
    expect run_command("generate internet 50 --longest 9 --seed 1") == first
    expect run_command("generate internet 50 --longest 9 --seed 2") != first
    expect run_command("generate grid 1").exit_code == 2
  })
}
