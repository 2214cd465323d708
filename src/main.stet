// Runs the commands.
import cli
import io
import system
import ./change { Snapshot }
import ./detours { Detours }
import ./generate
import ./inputs { Refusal, find_router, read_network_for, read_network_to_compare }
import ./landmarks
import ./memory { Memory }
import ./neighbors
import ./network { Network, Router }
import ./options { Choice, Command, Extras, Sweep, Traffic }
import ./packets { Packets }
import ./report { Trial }
import ./scheme { Scheme }
import ./selection { Plan }
import ./tracing { Trace }

// A run has to repeat, so its only source of chance is the seed.
claim never uses Random
claim never uses Clock

fn build_tables(network: Network, chosen: [Router], extras: Extras) -> Scheme {
  claim result.is_for(network)

  var scheme = Scheme(network, chosen)
  if extras.neighbors { neighbors.introduce(network, edit scheme) }
  scheme
}

fn build_scheme(network: Network, choice: Choice, extras: Extras) -> Scheme fails Refusal {
  claim if succeeds { result.is_for(network) }

  build_tables(network, Plan(network, choice).choose_and_warn(network), extras)
}

fn summary(network: Network, choice: Choice, traffic: Traffic, extras: Extras) -> Text {
  scheme = build_scheme(network, choice, extras)
  packets = Packets(network, traffic.packets, choice.seed)
  report.summary(network, scheme, Memory(network, scheme), Detours(network, scheme, packets))
}

// Only one set of tables is in memory at a time.
fn comparison(network: Network, sweep: Sweep, traffic: Traffic, extras: Extras) -> Text {
  // All the warnings come before any tables are built.
  candidates = selection.candidates(network, sweep)
  sets = candidates.map(candidate => candidate.plan.choose_and_warn(network))
  packets = Packets(network, traffic.packets, sweep.seed)
  var trials = List<Trial>()
  for i, candidate in candidates {
    scheme = build_tables(network, sets[i], extras)
    trials.push(Trial {
      name: candidate.name,
      asked_for: candidate.asked_for,
      landmark_count: sets[i].size,
      memory: Memory(network, scheme),
      detours: Detours(network, scheme, packets),
    })
  }

  report.comparison(network, trials)
}

// As in a comparison, only one set of tables is in memory at a time.
fn change_report(network: Network, choice: Choice) -> Text {
  sets = Plan(network, choice).choose_both_and_warn(network)
  before = Snapshot(network, sets.start)
  after = Snapshot(network, sets.changed)
  report.before_and_after(network, before, after, change.effect(network, before, after))
}

fn list_landmarks(network: Network, choice: Choice) -> Text {
  chosen = Plan(network, choice).sets(network).changed
  report.landmark_list(network, chosen, landmarks.nearest_counts(network, chosen))
}

fn router_table(network: Network, name: Str, choice: Choice, extras: Extras) -> Text {
  router = find_router(network, name)
  report.router_table(network, build_scheme(network, choice, extras), router)
}

// The code is 1 if the packet can't be delivered.
fn print_trace(network: Network, from: Str, to: Str, choice: Choice, extras: Extras) -> u8 {
  source = find_router(network, from)
  destination = find_router(network, to)
  scheme = build_scheme(network, choice, extras)
  traced = Trace(network, scheme, source, destination)
  io.write_stdout(report.trace(network, scheme, traced))
  if traced.outcome is :no_path { 1 } else { 0 }
}

fn run(command: Command) -> u8 {
  match command {
    :summary(file, choice, traffic, extras) =>
      io.write_stdout(summary(read_network_for(choice, file), choice, traffic, extras))
    :compare(file, sweep, traffic, extras) =>
      io.write_stdout(comparison(read_network_to_compare(sweep, file), sweep, traffic, extras))
    :trace(file, from, to, choice, extras) =>
      return print_trace(read_network_for(choice, file), from, to, choice, extras)
    :table(file, name, choice, extras) =>
      io.write_stdout(router_table(read_network_for(choice, file), name, choice, extras))
    :landmarks(file, choice) =>
      io.write_stdout(list_landmarks(read_network_for(choice, file), choice))
    :change(file, choice) => {
      if not choice.has_changes() {
        fail Refusal { message: "change needs an --add or a --drop" }
      }

      io.write_stdout(change_report(read_network_for(choice, file), choice))
    }
    :generate(blueprint) => {
      cables =
        generate.cables(blueprint.shape, blueprint.routers, blueprint.longest, blueprint.seed)
      io.write_stdout(generate.link_list(cables))
    }
  }

  0
}

fn main() -> u8 {
  command = cli.read<Command>("detours") catch e { return cli.report(e) }
  run(command) catch e {
    match e {
      Refusal(refusal) => io.report(2, "detours: {system.unquoted_line(refusal.message)}")
      io.Error(error) if error.reason is :closed => 141  // as after `| head`
      io.Error(reason) => io.report(3, "detours: the output is incomplete: {reason}")
    }
  }
}
