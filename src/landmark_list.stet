// Reads a set of landmarks from text. Each line has one router's name, and is otherwise written as
// in a network.
import ./link_list { Problem }
import ./network { Network, Router }

pub data BadLandmark { line_number: Int, message: Text }

pub type LandmarkList {
  numbers: Map<Text, Router>,  // A file may name every router, so `Network.find` is too slow.
  pub readonly routers: List<Router> = [],  // In the file's order, with its repeats.
  line_count: Int = 0,
}

pub fn LandmarkList.new(network: Network) -> LandmarkList {
  var numbers = Map<Text, Router>()
  for number, name in network.names { numbers[name] = Router(number) }
  LandmarkList { numbers }
}

pub fn LandmarkList.add_line(edit self, line: [u8]) fails BadLandmark {
  @line_count += 1
  found = name_on(line) catch problem {
    fail BadLandmark { line_number: @line_count, message: problem.message }
  }

  name = found else return
  router = @numbers.get(name) else fail BadLandmark {
    line_number: @line_count,
    message: "the network has no router named {name}",
  }

  @routers.push(router)
}

fn name_on(line: [u8]) -> Str? fails Problem {
  words = link_list.words_on(line)
  if words.size > 1 { fail Problem.not_one_name }
  name = try words.first()
  link_list.check_name(name)
  name
}
