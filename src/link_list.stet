// Reads a network from text. Each line has two routers' names and perhaps the length of the link
// between them, as in `library gym 3`.
import ./lines { BadLine, Problem, check_name, words_on }
import ./network { Cable, Length, Network, Router }

pub type LinkList {
  positions: Map<Text, Router> = Map(),
  cables: List<Cable> = [],
  line_count: Int = 0,
}

pub fn LinkList.new() -> LinkList { LinkList {} }

pub fn LinkList.add_line(edit self, line: [u8]) fails BadLine {
  @line_count += 1
  @add_link(line) catch problem { fail BadLine { number: @line_count, problem } }
}

pub fn LinkList.network(self) -> Network { Network(@positions.keys(), @cables) }

fn LinkList.add_link(edit self, line: [u8]) fails Problem {
  words = words_on(line)
  length = match words {
    [] => return
    [_, _] => Length(1)
    [_, _, digits] => parse_length(digits) else fail Problem.bad_length
    else => fail Problem.not_a_link
  }

  a = @position(words[0])
  b = @position(words[1])
  @cables.push(Cable { a, b, length })
}

fn parse_length(digits: Str) -> Length? { Length.of(try digits.parse_digits(10)) }

// Adds the router if it's new.
fn LinkList.position(edit self, name: Str) -> Router fails Problem {
  if @positions.get(name) is some(known) { return known }
  check_name(name)
  position = Router(@positions.size)
  @positions[name] = position
  position
}
