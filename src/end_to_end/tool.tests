// The tests in this folder run the real main on a simulated machine, with these files on its disk.
import server/scenarios { CommandResult }
import ../main

const campus: [u8] = embed "../../networks/campus.txt"

pub const three =
  "north # nearest to 7 routers\neast # nearest to 5 routers\nsouth # nearest to 6 routers\n"

const files: [(Str, [u8])] = [
  ("split", "a b\nb c\nx y\n"),
  ("campus", campus),
  ("three.txt", three),
  ("one.txt", "core\n"),
  ("none.txt", "# no landmarks\n"),
]

pub fn with_tool(scene: fn()) {
  scenarios.run(main.main, autostart: false, files: files, scene)
}

pub fn printed(lines: Str) -> CommandResult { CommandResult { stdout: "{lines}\n" } }

pub fn refused(message: Str) -> CommandResult {
  CommandResult { exit_code: 2, stderr: "detours: {message}\n" }
}

// In this network the methods all pick differently, and the balanced one adds landmarks.
pub fn hub_and_spokes() -> Text {
  List.filled_by(60, i => "hub a{i}\na{i} b{i} {1 + i % 3}").join("\n")
}
