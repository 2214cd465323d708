import ./samples { Wire, named_links, network_of, wired }

test "comments, blank lines, tabs and any printable names" {
  network = network_of("# a map,, \t, café\tr#2  4294967295 # far")
  expect network.names == ["café", "r#2"] and network.links(0)[0].length == 4_294_967_295
}

test "a line that isn't a link is refused, by its number" {
  expect network_of("a b, # c, {each("a", "a # b", "a b 1 2")}") fails BadLine {
    number: 3,
    problem: :not_a_link,
  }
}

test "a length is a whole number that fits" {
  length = each("0", "-1", "+1", "1.5", "c", "4294967296", "99999999999999999999")
  expect network_of("a b {length}") fails BadLine { number: 1, problem: :bad_length }
}

// Unicode's line breaks. `network_of` takes a comma for LF.
table Ending          | chars: Str {
  lf                  | ","
  cr_lf               | "\r,"
  cr                  | "\r"
  vertical_tab        | "\u{b}"
  form_feed           | "\u{c}"
  next_line           | "\u{85}"
  line_separator      | "\u{2028}"
  paragraph_separator | "\u{2029}"
}

test "whatever ends its lines, a file is read in full or refused" (
  lines: List<(Wire, Bool)>,
  ending: Ending,
) {
  written = lines.map(((wire, has_comment)) => {
    "r{wire.a} r{wire.b} {wire.span.length}{if has_comment { " # a note" } else { "" }}"
  })

  network = network_of(written.join(ending.chars)) catch _ {
    expect ending is not :lf | :cr_lf
    return
  }

  expect named_links(network) == named_links(wired(lines.map(line => line.0)))
}

test "a name has to be safe to print" {
  var list = LinkList()
  expect list.add_line(['a', ' ', 0x1b]) fails BadLine { number: 1, problem: :bad_name }
  expect list.add_line(['a', ' ', 0xff]) fails BadLine { number: 2, problem: :not_utf8 }
}

test "a space or a mark that can't be seen doesn't make a new router" {
  line = each("b\u{a0}c 3", "\u{feff}b c", "b\u{200b} c")
  expect network_of("a b, {line}") fails BadLine { number: 2, problem: :bad_name }
}

test "a name may have accents, joiners and any script" {
  name = each("cafe\u{301}", "کتاب\u{200c}خانه", "👩\u{200d}💻", "東京")
  expect network_of("{name} b").names == [name, "b"]
}

test "no bytes make the reader panic" (lines: List<List<u8>>) {
  var list = LinkList()
  for line in lines {
    list.add_line(line) catch _ {}
  }

  expect list.network().link_count() <= lines.size
}
