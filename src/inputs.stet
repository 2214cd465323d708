// Reads the files and the routers that the command line names, and refuses what's wrong with them.
import cli
import io
import ./landmark_list { LandmarkList }
import ./lines { BadLine, Problem }
import ./link_list { LinkList }
import ./network { Network, Router }
import ./options { Choice, Sweep }

// Input that the user has to mend.
pub data Refusal { message: Text }

// Whichever input came second would find standard input empty.
fn check_inputs(files: [cli.FileOrDash]) fails Refusal {
  if files.count(file => file.file() is none) > 1 {
    fail Refusal { message: "only one input can be -, for standard input" }
  }
}

// cli keeps only the last of several files, which would silently lose the others' landmarks. A List
// would show them all, but the help would then say that the option can be repeated.
fn check_one_landmark_file() fails Refusal {
  args = Env.args()
  options = args[..args.find_where(arg => arg == "--") else args.size]
  if options.count(arg => arg.cut('=').0 == "--at-file") > 1 {
    fail Refusal { message: "--at-file can only be given once, except to compare" }
  }
}

pub fn read_network_for(choice: Choice, file: cli.FileOrDash) -> Network fails Refusal {
  if choice.at_file is some(landmark_file) {
    check_one_landmark_file()
    check_inputs([file, landmark_file])
  }

  read_network(file)
}

pub fn read_network_to_compare(sweep: Sweep, file: cli.FileOrDash) -> Network fails Refusal {
  check_inputs([file] + sweep.at_file)
  read_network(file)
}

fn read_network(file: cli.FileOrDash) -> Network fails Refusal {
  var list = LinkList()
  io.reader_or_stdin(file.path()).each_line(line => list.add_line(line)) catch e {
    message = match e {
      BadLine(bad) => bad.message()
      io.Error(reason) => "{reason}"
    }

    fail Refusal { message }
  }

  network = list.network()
  if network.link_count() == 0 { fail Refusal { message: "the network has no links" } }
  network
}

pub fn read_landmarks(network: Network, file: cli.FileOrDash) -> List<Router> fails Refusal {
  listed = routers_listed_in(network, file) catch e {
    message = match e {
      BadLine(bad) => "{file.text()}: {bad.message()}"
      io.Error(reason) => "{reason}"
    }

    fail Refusal { message }
  }

  // No bytes at all is what's left of a file that the shell has emptied, or of a pipe's failure.
  listed else fail Refusal { message: "{file.text()}: the list of landmarks is empty" }
}

// Returns none if the file has no bytes.
fn routers_listed_in(network: Network, file: cli.FileOrDash) -> List<Router>? {
  var input = io.reader_or_stdin(file.path())
  if input.fill(1) == 0 { return none }

  var list = LandmarkList(network)
  input.each_line(line => list.add_line(line))
  list.routers
}

pub fn find_router(network: Network, name: Str) -> Router fails Refusal {
  network.find(name) else fail Refusal { message: Problem.no_such_router(name).message() }
}
