// Reads a set of landmarks from text. Each line has one router's name, and is otherwise written as
// in a network.
import ./lines { BadLine, Problem, check_name, words_on }
import ./network { Network, Router }

pub type LandmarkList {
  numbers: Map<Text, Router>,  // A file may name every router, so `Network.find` is too slow.
  pub readonly routers: List<Router> = [],  // In the file's order, with its repeats.
  line_count: Int = 0,
}

pub fn LandmarkList.new(network: Network) -> LandmarkList {
  var numbers = Map<Text, Router>()
  for number, name in network.names { numbers[name] = Router(number) }
  LandmarkList { numbers }
}

pub fn LandmarkList.add_line(edit self, line: [u8]) fails BadLine {
  @line_count += 1
  @add_landmark(line) catch problem { fail BadLine { number: @line_count, problem } }
}

fn LandmarkList.add_landmark(edit self, line: [u8]) fails Problem {
  words = words_on(line)
  if words.size > 1 { fail Problem.not_one_name }
  name = words.first() else return
  check_name(name)
  router = @numbers.get(name) else fail Problem.no_such_router(name)
  @routers.push(router)
}
