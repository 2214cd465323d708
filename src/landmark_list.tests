// Reads lines that are separated by commas.
fn routers_in(lines: [u8]) -> List<Router> {
  var list = LandmarkList(Network(["a", "b", "café", "r#2"], []))
  for line in lines.split(',') { list.add_line(line) }
  list.routers
}

fn fault(problem: Problem) -> BadLine { BadLine { number: 3, problem } }

fn fault_in(line: [u8]) -> BadLine? {
  _ = routers_in(concat(["a,# b,", line])) catch bad { return bad }
  none
}

test "comments, blank lines, tabs and any printable names" {
  expect routers_in("# a set,, \t,\tr#2 # a b\r,café,a #b") == [3, 2, 0]
  expect routers_in(each("", "# none")) == []
}

test "a line that isn't one router's name is refused, by its number" {
  expect fault_in(each("a b", "a a", "a b 1")) == fault(:not_one_name)
  expect fault_in("A") == fault(:no_such_router("A"))
  expect fault_in("a#b") == fault(:no_such_router("a#b"))
}

test "what a network can't have on a line, a set can't either" {
  expect fault_in(each("a\rb", "a # note\u{2028}b")) == fault(:bad_line_break)
  expect fault_in(each("a\u{200b}", "\u{1b}a")) == fault(:bad_name)
  expect fault_in(['a', 0xff]) == fault(:not_utf8)
}

test "no bytes make the reader panic" (lines: List<u8>) {
  routers = routers_in(lines) catch _ { return }
  expect routers.all(router => router < 4)
}
