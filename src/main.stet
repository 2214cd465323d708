// Runs the commands.
import cli
import io
import system
import ./change { Snapshot }
import ./detours { Detours }
import ./forecast
import ./generate
import ./inputs { Refusal, find_router, read_landmarks, read_network_for, read_network_to_compare }
import ./landmarks { Method }
import ./memory { Memory }
import ./neighbors
import ./network { Network, Router }
import ./options { Choice, Command, Extras, Sweep, Traffic }
import ./packets { Packets }
import ./report { Trial }
import ./scheme { Scheme }
import ./tracing { Trace }

// A run has to repeat, so its only source of chance is the seed.
claim never uses Random
claim never uses Clock

fn check_landmark_count(network: Network, count: Size) fails Refusal {
  if count > network.size() {
    fail Refusal { message: "--landmarks can't be more than the {network.size()} routers" }
  }
}

fn warn_if_costly(network: Network, picked: [Router]) {
  bytes = forecast.alarming_bytes(network, picked) else return
  Log.line("detours: {system.unquoted_line(report.memory_warning(picked.size, bytes))}")
}

// Balancing can take as long as building the tables, so the random landmarks that it starts from
// get a warning of their own, before that wait.
fn pick_and_warn(network: Network, method: Method, count: Size, seed: Int) -> List<Router> {
  drawn = landmarks.pick(network, if method is :balanced { :random } else { method }, count, seed)
  warn_if_costly(network, drawn)
  if method is not :balanced { return drawn }

  picked = landmarks.pick(network, method, count, seed)
  if picked != drawn { warn_if_costly(network, picked) }
  picked
}

fn count_to_pick(network: Network, choice: Choice) -> Size fails Refusal {
  count = choice.landmarks else landmarks.usual_count(network)
  check_landmark_count(network, count)
  count
}

fn starting_set(network: Network, choice: Choice) -> List<Router> fails Refusal {
  if not choice.is_named() {
    return landmarks.pick(network, choice.method(), count_to_pick(network, choice), choice.seed)
  }

  var named = choice.at.map(name => find_router(network, name))
  if choice.at_file is some(file) { named.append(read_landmarks(network, file)) }
  landmarks.in_order(named)
}

// The landmarks before and after --add and --drop.
data Sets { start: List<Router>, changed: List<Router> }

fn landmark_sets(network: Network, choice: Choice) -> Sets fails Refusal {
  // An unknown name is refused before the wait for picking.
  added = choice.add.map(name => find_router(network, name))
  dropped = choice.drop.map(name => find_router(network, name))
  start = starting_set(network, choice)
  changed = landmarks.changed(start, added, dropped) catch misfit {
    message = match misfit {
      :cannot_add(router) => "can't add {network.names[router]}, which is already a landmark"
      :cannot_drop(router) => "can't drop {network.names[router]}, which isn't a landmark"
    }

    fail Refusal { message }
  }

  Sets { start, changed }
}

fn build_tables(network: Network, chosen: [Router], extras: Extras) -> Scheme {
  claim result.is_for(network)

  var scheme = Scheme(network, chosen)
  if extras.neighbors { neighbors.introduce(network, edit scheme) }
  scheme
}

fn build_scheme(network: Network, choice: Choice, extras: Extras) -> Scheme fails Refusal {
  claim if succeeds { result.is_for(network) }

  if not choice.is_named() and not choice.has_changes() {
    count = count_to_pick(network, choice)
    return build_tables(
      network,
      pick_and_warn(network, choice.method(), count, choice.seed),
      extras,
    )
  }

  chosen = landmark_sets(network, choice).changed
  warn_if_costly(network, chosen)
  build_tables(network, chosen, extras)
}

fn summary(network: Network, choice: Choice, traffic: Traffic, extras: Extras) -> Text {
  scheme = build_scheme(network, choice, extras)
  packets = Packets(network, traffic.packets, choice.seed)
  report.summary(network, scheme, Memory(network, scheme), Detours(network, scheme, packets))
}

// A set of landmarks, and what its row of a comparison says about where it came from.
data Candidate { name: Text, asked_for: Size, landmarks: List<Router> }

// All the refusals come before any landmarks are picked.
fn candidates(network: Network, sweep: Sweep) -> List<Candidate> fails Refusal {
  counts = if sweep.landmarks.is_empty() {
    landmarks.counts_to_compare(network)
  } else {
    sweep.landmarks
  }

  for count in counts { check_landmark_count(network, count) }
  from_files = sweep.at_file.map(file => {
    listed = landmarks.in_order(read_landmarks(network, file))
    Candidate { name: file.text(), asked_for: listed.size, landmarks: listed }
  })

  picked = sweep.methods().flat_map(method => {
    counts.map(count => Candidate {
      name: method.name,
      asked_for: count,
      landmarks: pick_and_warn(network, method, count, sweep.seed),
    })
  })

  for candidate in from_files { warn_if_costly(network, candidate.landmarks) }
  picked + from_files
}

// Only one set of tables is in memory at a time.
fn comparison(network: Network, sweep: Sweep, traffic: Traffic, extras: Extras) -> Text {
  // All the warnings come before any tables are built.
  choices = candidates(network, sweep)
  packets = Packets(network, traffic.packets, sweep.seed)
  var trials = List<Trial>()
  for choice in choices {
    scheme = build_tables(network, choice.landmarks, extras)
    trials.push(Trial {
      name: choice.name,
      asked_for: choice.asked_for,
      landmark_count: choice.landmarks.size,
      memory: Memory(network, scheme),
      detours: Detours(network, scheme, packets),
    })
  }

  report.comparison(network, trials)
}

// As in a comparison, only one set of tables is in memory at a time, so each has its own warning.
fn change_report(network: Network, choice: Choice) -> Text {
  sets = landmark_sets(network, choice)
  warn_if_costly(network, sets.start)
  warn_if_costly(network, sets.changed)
  before = Snapshot(network, sets.start)
  after = Snapshot(network, sets.changed)
  report.before_and_after(network, before, after, change.effect(network, before, after))
}

fn router_table(network: Network, name: Str, choice: Choice, extras: Extras) -> Text {
  router = find_router(network, name)
  report.router_table(network, build_scheme(network, choice, extras), router)
}

// The code is 1 if the packet can't be delivered.
fn print_trace(network: Network, from: Str, to: Str, choice: Choice, extras: Extras) -> u8 {
  source = find_router(network, from)
  destination = find_router(network, to)
  scheme = build_scheme(network, choice, extras)
  traced = Trace(network, scheme, source, destination)
  io.write_stdout(report.trace(network, scheme, traced))
  if traced.outcome is :no_path { 1 } else { 0 }
}

fn run(command: Command) -> u8 {
  match command {
    :summary(file, choice, traffic, extras) =>
      io.write_stdout(summary(read_network_for(choice, file), choice, traffic, extras))
    :compare(file, sweep, traffic, extras) =>
      io.write_stdout(comparison(read_network_to_compare(sweep, file), sweep, traffic, extras))
    :trace(file, from, to, choice, extras) =>
      return print_trace(read_network_for(choice, file), from, to, choice, extras)
    :table(file, name, choice, extras) =>
      io.write_stdout(router_table(read_network_for(choice, file), name, choice, extras))
    :landmarks(file, choice) => {
      network = read_network_for(choice, file)
      chosen = landmark_sets(network, choice).changed
      io.write_stdout(
        report.landmark_file(network, chosen, landmarks.nearest_counts(network, chosen))
      )
    }
    :change(file, choice) => {
      if not choice.has_changes() {
        fail Refusal { message: "change needs an --add or a --drop" }
      }

      io.write_stdout(change_report(read_network_for(choice, file), choice))
    }
    :generate(plan) => {
      cables = generate.cables(plan.shape, plan.routers, plan.longest, plan.seed)
      io.write_stdout(generate.link_list(cables))
    }
  }

  0
}

fn main() -> u8 {
  command = cli.read<Command>("detours") catch e { return cli.report(e) }
  run(command) catch e {
    match e {
      Refusal(refusal) => io.report(2, "detours: {system.unquoted_line(refusal.message)}")
      io.Error(error) if error.reason is :closed => 141  // as after `| head`
      io.Error(reason) => io.report(3, "detours: the output is incomplete: {reason}")
    }
  }
}
