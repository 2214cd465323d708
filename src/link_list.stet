// Reads a network from text. Each line has two routers' names and perhaps the length of the link
// between them, as in `library gym 3`. A word that starts with # begins a comment.
import unicode
import ./network { Cable, Length, Network, Router }

pub table Problem | message: Str {
  not_utf8        | "it isn't UTF-8"
  bad_line_break  | "it has a line break that isn't LF or CR LF"
  not_a_link      | "expected two routers, and perhaps a length"
  not_one_name    | "expected one router's name"
  bad_name        | "a router's name has a character that isn't printable"
  bad_length      | "a length has to be a whole number from 1 to 4,294,967,295"
}

pub data BadLine { number: Int, problem: Problem }

pub type LinkList {
  positions: Map<Text, Router> = Map(),
  cables: List<Cable> = [],
  line_count: Int = 0,
}

pub fn LinkList.new() -> LinkList { LinkList {} }

pub fn LinkList.add_line(edit self, line: [u8]) fails BadLine {
  @line_count += 1
  @add_link(line) catch problem { fail BadLine { number: @line_count, problem } }
}

pub fn LinkList.network(self) -> Network { Network(@positions.keys(), @cables) }

// An editor may start a new line at any of these, so a comment that ran past one would hide links.
const other_line_breaks: [Str] = ["\r", "\u{b}", "\u{c}", "\u{85}", "\u{2028}", "\u{2029}"]

// The words before any comment.
pub fn words_on(line: [u8]) -> List<Str> fails Problem {
  if other_line_breaks.any(mark => line.trim().contains(mark)) { fail Problem.bad_line_break }

  var words = List<Str>()
  for word in line.words() {
    if word.starts_with("#") { break }
    words.push(word.utf8() else fail Problem.not_utf8)
  }

  words
}

fn LinkList.add_link(edit self, line: [u8]) fails Problem {
  words = words_on(line)
  length = match words {
    [] => return
    [_, _] => Length(1)
    [_, _, digits] => parse_length(digits) else fail Problem.bad_length
    else => fail Problem.not_a_link
  }

  a = @position(words[0])
  b = @position(words[1])
  @cables.push(Cable { a, b, length })
}

fn parse_length(digits: Str) -> Length? { Length.of(try digits.parse_digits(10)) }

// Adds the router if it's new.
fn LinkList.position(edit self, name: Str) -> Router fails Problem {
  if @positions.get(name) is some(known) { return known }
  check_name(name)
  position = Router(@positions.size)
  @positions[name] = position
  position
}

pub fn check_name(name: Str) fails Problem {
  for char in name.chars {
    if not is_fit_for_a_name(char) { fail Problem.bad_name }
  }
}

// This keeps out a terminal's commands, and spaces and marks that would make a different router of
// what looks like the same name. The two joiners are needed to spell Persian words and emoji.
fn is_fit_for_a_name(char: Char) -> Bool {
  unicode.is_printable(char) or char is '\u{200c}' | '\u{200d}'
}
