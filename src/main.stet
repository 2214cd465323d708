// The command line. Only this module reads or prints.
import cli
import io
import system
import ./change { Snapshot }
import ./detours { Detours }
import ./forecast
import ./generate { RouterCount, Shape }
import ./landmark_list { LandmarkList }
import ./landmarks { Method }
import ./lines { BadLine, Problem }
import ./link_list { LinkList }
import ./memory { Memory }
import ./neighbors
import ./network { Length, Network, Router }
import ./packets { PacketCount, Packets }
import ./report { Trial }
import ./scheme { Scheme }
import ./tracing { Trace }

// A run has to repeat, so its only source of chance is the seed.
claim never uses Random
claim never uses Clock

// Builds Thorup-Zwick routing tables, and shows how much memory a bounded detour saves.
// A NETWORK is a file, or - for standard input, with a line for each link: ROUTER ROUTER [LENGTH].
type Command =
  // weigh the memory saved against the detours
  | summary(network: cli.FileOrDash, Choice, Traffic, Extras)
  // do that for several choices of landmarks
  | compare(network: cli.FileOrDash, Sweep, Traffic, Extras)
  // follow one packet, hop by hop
  | trace(network: cli.FileOrDash, from: Text, to: Text, Choice, Extras)
  // print one router's label and table
  | table(network: cli.FileOrDash, router: Text, Choice, Extras)
  | landmarks(network: cli.FileOrDash, Choice)  // list the landmarks, as --at-file reads them
  | change(network: cli.FileOrDash, Choice)  // show what --add and --drop do to tables and routes
  | generate(Blueprint)  // print a made-up network, whose SHAPE is grid or internet

data Choice {
  landmarks: Size?,  // how many landmarks to pick, by default the root of the router count
  // how to pick them, by default balanced, which may add more
  pick: Method?,
  at: List<Text>,                   // make this router a landmark, in place of picking any
  at_file: cli.FileOrDash? = none,  // do that for each router in this file, one on each line
  add: List<Text> = [],             // add this router to the landmarks that the other options give
  drop: List<Text> = [],            // drop this router from them
  seed: Int = 1,                    // another seed makes other random choices
}
  where at.is_empty() or (landmarks is none and pick is none),
    "--at can't go with --landmarks or --pick",
    at_file is none or (landmarks is none and pick is none),
    "--at-file can't go with --landmarks or --pick"

fn Choice.is_named(self) -> Bool { not @at.is_empty() or @at_file is not none }

fn Choice.has_changes(self) -> Bool { not @add.is_empty() or not @drop.is_empty() }

fn Choice.method(self) -> Method { @pick else :balanced }

data Sweep {
  landmarks: List<Size>,               // a number of landmarks to try, by default a range of them
  pick: List<Method>,                  // a way of picking them to try, by default balanced
  at_file: List<cli.FileOrDash> = [],  // a file of landmarks to try, with a name on each line
  seed: Int = 1,                       // another seed makes other random choices
}

// Files take the place of the usual rows, unless an option asks for picked ones too.
fn Sweep.methods(self) -> List<Method> {
  if not @pick.is_empty() { return @pick }
  if @landmarks.is_empty() and not @at_file.is_empty() { [] } else { [:balanced] }
}

data Traffic {
  packets: PacketCount = 10_000,  // how many packets to send, at most
}

data Extras {
  neighbors: Bool = false,  // add each router's neighbors to its cluster
}

data Blueprint {
  shape: Shape,
  routers: RouterCount,
  longest: Length = 1,  // give the links random lengths from 1 to N
  seed: Int = 1,        // another seed gives another network
}

Command is cli.Cli

Choice is cli.Cli {
  landmarks as "-k --landmarks",
  pick as "--pick",
  at as "--at ROUTER",
  at_file as "--at-file FILE",
  add as "--add ROUTER",
  drop as "--drop ROUTER"
}

Sweep is cli.Cli {
  landmarks as "-k --landmarks", pick as "--pick", at_file as "--at-file FILE"
}

Traffic is cli.Cli
Extras is cli.Cli
Blueprint is cli.Cli { shape as "SHAPE", routers as "ROUTERS" }

// Input that the user has to mend.
type Refusal { message: Text }

// Whichever input came second would find standard input empty.
fn check_inputs(files: [cli.FileOrDash]) fails Refusal {
  if files.count(file => file.file() is none) > 1 {
    fail Refusal { message: "only one input can be -, for standard input" }
  }
}

// cli keeps only the last of several files, which would silently lose the others' landmarks. A List
// would show them all, but the help would then say that the option can be repeated.
fn check_one_landmark_file() fails Refusal {
  args = Env.args()
  options = args[..args.find_where(arg => arg == "--") else args.size]
  if options.count(arg => arg.cut('=').0 == "--at-file") > 1 {
    fail Refusal { message: "--at-file can only be given once, except to compare" }
  }
}

fn read_network_for(choice: Choice, file: cli.FileOrDash) -> Network fails Refusal {
  if choice.at_file is some(landmark_file) {
    check_one_landmark_file()
    check_inputs([file, landmark_file])
  }

  read_network(file)
}

fn read_network(file: cli.FileOrDash) -> Network fails Refusal {
  var list = LinkList()
  io.reader_or_stdin(file.path()).each_line(line => list.add_line(line)) catch e {
    message = match e {
      BadLine(bad) => bad.message()
      io.Error(reason) => "{reason}"
    }

    fail Refusal { message }
  }

  network = list.network()
  if network.link_count() == 0 { fail Refusal { message: "the network has no links" } }
  network
}

fn read_landmarks(network: Network, file: cli.FileOrDash) -> List<Router> fails Refusal {
  listed = routers_listed_in(network, file) catch e {
    message = match e {
      BadLine(bad) => "{file.text()}: {bad.message()}"
      io.Error(reason) => "{reason}"
    }

    fail Refusal { message }
  }

  // No bytes at all is what's left of a file that the shell has emptied, or of a pipe's failure.
  listed else fail Refusal { message: "{file.text()}: the list of landmarks is empty" }
}

// Returns none if the file has no bytes.
fn routers_listed_in(network: Network, file: cli.FileOrDash) -> List<Router>? {
  var input = io.reader_or_stdin(file.path())
  if input.fill(1) == 0 { return none }

  var list = LandmarkList(network)
  input.each_line(line => list.add_line(line))
  list.routers
}

fn find_router(network: Network, name: Str) -> Router fails Refusal {
  network.find(name) else fail Refusal { message: Problem.no_such_router(name).message() }
}

fn check_landmark_count(network: Network, count: Size) fails Refusal {
  if count > network.size() {
    fail Refusal { message: "--landmarks can't be more than the {network.size()} routers" }
  }
}

fn warn_if_costly(network: Network, picked: [Router]) {
  bytes = forecast.alarming_bytes(network, picked) else return
  Log.line("detours: {system.unquoted_line(report.memory_warning(picked.size, bytes))}")
}

// Balancing can take as long as building the tables, so the random landmarks that it starts from
// get a warning of their own, before that wait.
fn pick_and_warn(network: Network, method: Method, count: Size, seed: Int) -> List<Router> {
  drawn = landmarks.pick(network, if method is :balanced { :random } else { method }, count, seed)
  warn_if_costly(network, drawn)
  if method is not :balanced { return drawn }

  picked = landmarks.pick(network, method, count, seed)
  if picked != drawn { warn_if_costly(network, picked) }
  picked
}

fn count_to_pick(network: Network, choice: Choice) -> Size fails Refusal {
  count = choice.landmarks else landmarks.usual_count(network)
  check_landmark_count(network, count)
  count
}

fn starting_set(network: Network, choice: Choice) -> List<Router> fails Refusal {
  if not choice.is_named() {
    return landmarks.pick(network, choice.method(), count_to_pick(network, choice), choice.seed)
  }

  var named = choice.at.map(name => find_router(network, name))
  if choice.at_file is some(file) { named.append(read_landmarks(network, file)) }
  landmarks.in_order(named)
}

// The landmarks before and after --add and --drop.
data Sets { start: List<Router>, changed: List<Router> }

fn landmark_sets(network: Network, choice: Choice) -> Sets fails Refusal {
  // An unknown name is refused before the wait for picking.
  added = choice.add.map(name => find_router(network, name))
  dropped = choice.drop.map(name => find_router(network, name))
  start = starting_set(network, choice)
  changed = landmarks.changed(start, added, dropped) catch misfit {
    message = match misfit {
      :cannot_add(router) => "can't add {network.names[router]}, which is already a landmark"
      :cannot_drop(router) => "can't drop {network.names[router]}, which isn't a landmark"
    }

    fail Refusal { message }
  }

  Sets { start, changed }
}

fn build_tables(network: Network, chosen: [Router], extras: Extras) -> Scheme {
  claim result.is_for(network)

  var scheme = Scheme(network, chosen)
  if extras.neighbors { neighbors.introduce(network, edit scheme) }
  scheme
}

fn build_scheme(network: Network, choice: Choice, extras: Extras) -> Scheme fails Refusal {
  claim if succeeds { result.is_for(network) }

  if not choice.is_named() and not choice.has_changes() {
    count = count_to_pick(network, choice)
    return build_tables(
      network,
      pick_and_warn(network, choice.method(), count, choice.seed),
      extras,
    )
  }

  chosen = landmark_sets(network, choice).changed
  warn_if_costly(network, chosen)
  build_tables(network, chosen, extras)
}

fn summary(network: Network, choice: Choice, traffic: Traffic, extras: Extras) -> Text {
  scheme = build_scheme(network, choice, extras)
  packets = Packets(network, traffic.packets, choice.seed)
  report.summary(network, scheme, Memory(network, scheme), Detours(network, scheme, packets))
}

// A set of landmarks, and what its row of a comparison says about where it came from.
data Candidate { name: Text, asked_for: Size, landmarks: List<Router> }

// All the refusals come before any landmarks are picked.
fn candidates(network: Network, sweep: Sweep) -> List<Candidate> fails Refusal {
  counts = if sweep.landmarks.is_empty() {
    landmarks.counts_to_compare(network)
  } else {
    sweep.landmarks
  }

  for count in counts { check_landmark_count(network, count) }
  from_files = sweep.at_file.map(file => {
    listed = landmarks.in_order(read_landmarks(network, file))
    Candidate { name: file.text(), asked_for: listed.size, landmarks: listed }
  })

  picked = sweep.methods().flat_map(method => {
    counts.map(count => Candidate {
      name: method.name,
      asked_for: count,
      landmarks: pick_and_warn(network, method, count, sweep.seed),
    })
  })

  for candidate in from_files { warn_if_costly(network, candidate.landmarks) }
  picked + from_files
}

// Only one set of tables is in memory at a time.
fn comparison(network: Network, sweep: Sweep, traffic: Traffic, extras: Extras) -> Text {
  // All the warnings come before any tables are built.
  choices = candidates(network, sweep)
  packets = Packets(network, traffic.packets, sweep.seed)
  var trials = List<Trial>()
  for choice in choices {
    scheme = build_tables(network, choice.landmarks, extras)
    trials.push(Trial {
      name: choice.name,
      asked_for: choice.asked_for,
      landmark_count: choice.landmarks.size,
      memory: Memory(network, scheme),
      detours: Detours(network, scheme, packets),
    })
  }

  report.comparison(network, trials)
}

// As in a comparison, only one set of tables is in memory at a time, so each has its own warning.
fn change_report(network: Network, choice: Choice) -> Text {
  sets = landmark_sets(network, choice)
  warn_if_costly(network, sets.start)
  warn_if_costly(network, sets.changed)
  before = Snapshot(network, sets.start)
  after = Snapshot(network, sets.changed)
  report.before_and_after(network, before, after, change.effect(network, before, after))
}

fn router_table(network: Network, name: Str, choice: Choice, extras: Extras) -> Text {
  router = find_router(network, name)
  report.router_table(network, build_scheme(network, choice, extras), router)
}

// The code is 1 if the packet can't be delivered.
fn print_trace(network: Network, from: Str, to: Str, choice: Choice, extras: Extras) -> u8 {
  source = find_router(network, from)
  destination = find_router(network, to)
  scheme = build_scheme(network, choice, extras)
  traced = Trace(network, scheme, source, destination)
  io.write_stdout(report.trace(network, scheme, traced))
  if traced.outcome is :no_path { 1 } else { 0 }
}

fn run(command: Command) -> u8 {
  match command {
    :summary(file, choice, traffic, extras) =>
      io.write_stdout(summary(read_network_for(choice, file), choice, traffic, extras))
    :compare(file, sweep, traffic, extras) => {
      check_inputs([file] + sweep.at_file)
      io.write_stdout(comparison(read_network(file), sweep, traffic, extras))
    }
    :trace(file, from, to, choice, extras) =>
      return print_trace(read_network_for(choice, file), from, to, choice, extras)
    :table(file, name, choice, extras) =>
      io.write_stdout(router_table(read_network_for(choice, file), name, choice, extras))
    :landmarks(file, choice) => {
      network = read_network_for(choice, file)
      chosen = landmark_sets(network, choice).changed
      io.write_stdout(
        report.landmark_file(network, chosen, landmarks.nearest_counts(network, chosen))
      )
    }
    :change(file, choice) => {
      if not choice.has_changes() {
        fail Refusal { message: "change needs an --add or a --drop" }
      }

      io.write_stdout(change_report(read_network_for(choice, file), choice))
    }
    :generate(plan) => {
      cables = generate.cables(plan.shape, plan.routers, plan.longest, plan.seed)
      io.write_stdout(generate.link_list(cables))
    }
  }

  0
}

fn main() -> u8 {
  command = cli.read<Command>("detours") catch e { return cli.report(e) }
  run(command) catch e {
    match e {
      Refusal(refusal) => io.report(2, "detours: {system.unquoted_line(refusal.message)}")
      io.Error(error) if error.reason is :closed => 141  // as after `| head`
      io.Error(reason) => io.report(3, "detours: the output is incomplete: {reason}")
    }
  }
}
