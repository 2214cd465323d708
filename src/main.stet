// The command line. Only this module reads or prints.
import cli
import io
import system
import ./generate { RouterCount, Shape }
import ./link_list { BadLine, LinkList }
import ./network { Length, Network }
import ./report

// Builds Thorup-Zwick routing tables, and shows how much memory a bounded detour saves.
// A NETWORK is a file, or - for standard input, with a line for each link: ROUTER ROUTER [LENGTH].
type Command =
  | summary(network: cli.FileOrDash)  // describe the network
  | generate(Blueprint)               // print a made-up network, whose SHAPE is grid or internet

data Blueprint {
  shape: Shape,
  routers: RouterCount,
  longest: Length = 1,  // give the links random lengths from 1 to N
  seed: Int = 1,        // another seed gives another network
}

Command is cli.Cli
Blueprint is cli.Cli { shape as "SHAPE", routers as "ROUTERS" }

// Input that the user has to mend.
type Refusal { message: Text }

fn read_network(file: cli.FileOrDash) -> Network fails Refusal {
  var list = LinkList()
  io.reader_or_stdin(file.path()).each_line(line => list.add_line(line)) catch e {
    message = match e {
      BadLine(bad) => "line {bad.number}: {bad.problem.message}"
      io.Error(reason) => "{reason}"
    }

    fail Refusal { message }
  }

  network = list.network()
  if network.link_count() == 0 { fail Refusal { message: "the network has no links" } }
  network
}

fn run(command: Command) {
  match command {
    :summary(file) => io.write_stdout(report.overview(read_network(file)))
    :generate(plan) => {
      cables = generate.cables(plan.shape, plan.routers, plan.longest, plan.seed)
      io.write_stdout(generate.link_list(cables))
    }
  }
}

fn main() -> u8 {
  command = cli.read<Command>("detours") catch e { return cli.report(e) }
  run(command) catch e {
    return match e {
      Refusal(refusal) => io.report(2, "detours: {system.unquoted_line(refusal.message)}")
      io.Error(reason) => io.report(3, "detours: the output is incomplete: {reason}")
    }
  }

  0
}
