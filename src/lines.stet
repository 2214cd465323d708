// The rules for lines and names that a network and a list of landmarks share, and the faults that
// their readers report. A word that starts with # begins a comment.
import unicode

pub type Problem =
  // In either kind of file
  | not_utf8
  | bad_line_break
  | bad_name
  // In a network
  | not_a_link
  | bad_length
  // Where a landmark or another router is named
  | not_one_name
  | no_such_router(name: Text)

pub fn Problem.message(self) -> Text {
  match self {
    :not_utf8 => "it isn't UTF-8"
    :bad_line_break => "it has a line break that isn't LF or CR LF"
    :bad_name => "a router's name has a character that isn't printable"
    :not_a_link => "expected two routers, and perhaps a length"
    :bad_length => "a length has to be a whole number from 1 to 4,294,967,295"
    :not_one_name => "expected one router's name"
    :no_such_router(name) => "the network has no router named {name}"
  }
}

pub data BadLine { number: Int, problem: Problem }

pub fn BadLine.message(self) -> Text { "line {@number}: {@problem.message()}" }

// An editor may start a new line at any of these, so a comment that ran past one would hide links.
const other_line_breaks: [Str] = ["\r", "\u{b}", "\u{c}", "\u{85}", "\u{2028}", "\u{2029}"]

// The words before any comment.
pub fn words_on(line: [u8]) -> List<Str> fails Problem {
  if other_line_breaks.any(mark => line.trim().contains(mark)) { fail Problem.bad_line_break }

  var words = List<Str>()
  for word in line.words() {
    if word.starts_with("#") { break }
    words.push(word.utf8() else fail Problem.not_utf8)
  }

  words
}

pub fn check_name(name: Str) fails Problem {
  for char in name.chars {
    if not is_fit_for_a_name(char) { fail Problem.bad_name }
  }
}

// This keeps out a terminal's commands, and spaces and marks that would make a different router of
// what looks like the same name. The two joiners are needed to spell Persian words and emoji.
fn is_fit_for_a_name(char: Char) -> Bool {
  unicode.is_printable(char) or char is '\u{200c}' | '\u{200d}'
}
