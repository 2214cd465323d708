// Decides which landmarks a run uses, and warns if their tables may fill memory.
//
// Every command takes the same steps. Its options become a `Plan`, so that a bad name, count or
// file is refused before the wait for picking. `Plan.sets` then gives the landmarks. A command that
// builds tables gets them through `choose_and_warn` or `choose_both_and_warn`, which add the
// warnings.
import system
import ./forecast
import ./inputs { Refusal, find_router, read_landmarks }
import ./landmarks { Method }
import ./network { Network, Router }
import ./options { Choice, Sweep }
import ./report

// Where the starting set comes from.
type Source = picked(method: Method, count: Size, seed: Int) | named(routers: List<Router>)

pub type Plan { source: Source, added: List<Router> = [], dropped: List<Router> = [] }

pub fn Plan.new(network: Network, choice: Choice) -> Plan fails Refusal {
  added = choice.add.map(name => find_router(network, name))
  dropped = choice.drop.map(name => find_router(network, name))
  if not choice.is_named() {
    count = choice.landmarks else landmarks.usual_count(network)
    check_landmark_count(network, count)
    return Plan { source: :picked(choice.method(), count, choice.seed), added, dropped }
  }

  var named = choice.at.map(name => find_router(network, name))
  if choice.at_file is some(file) { named.append(read_landmarks(network, file)) }
  Plan { source: :named(landmarks.in_order(named)), added, dropped }
}

// A plan, and what its row of a comparison says about where it came from.
pub data Candidate { name: Text, asked_for: Size, plan: Plan }

// The rows of a comparison: each method with each count, and then each file.
pub fn candidates(network: Network, sweep: Sweep) -> List<Candidate> fails Refusal {
  counts = if sweep.landmarks.is_empty() {
    landmarks.counts_to_compare(network)
  } else {
    sweep.landmarks
  }

  for count in counts { check_landmark_count(network, count) }
  picked = sweep.methods().flat_map(method => {
    counts.map(count => Candidate {
      name: method.name,
      asked_for: count,
      plan: Plan { source: :picked(method, count, sweep.seed) },
    })
  })

  from_files = sweep.at_file.map(file => {
    listed = landmarks.in_order(read_landmarks(network, file))
    Candidate { name: file.text(), asked_for: listed.size, plan: Plan { source: :named(listed) } }
  })

  picked + from_files
}

fn check_landmark_count(network: Network, count: Size) fails Refusal {
  if count > network.size() {
    fail Refusal { message: "--landmarks can't be more than the {network.size()} routers" }
  }
}

// The landmarks before and after --add and --drop.
pub data Sets { start: List<Router>, changed: List<Router> }

pub fn Plan.sets(self, network: Network) -> Sets fails Refusal {
  start = match @source {
    :picked(method, count, seed) => landmarks.pick(network, method, count, seed)
    :named(routers) => routers
  }

  changed = landmarks.changed(start, @added, @dropped) catch misfit {
    message = match misfit {
      :cannot_add(router) => "can't add {network.names[router]}, which is already a landmark"
      :cannot_drop(router) => "can't drop {network.names[router]}, which isn't a landmark"
    }

    fail Refusal { message }
  }

  Sets { start, changed }
}

// Returns the set that tables are to be built for.
pub fn Plan.choose_and_warn(self, network: Network) -> List<Router> fails Refusal {
  preview = @preview(network)
  if preview is some(drawn) { warn_if_costly(network, drawn) }
  chosen = @sets(network).changed
  if preview != chosen { warn_if_costly(network, chosen) }
  chosen
}

// `change` builds tables for both sets. It holds one at a time, so each has its own warning.
pub fn Plan.choose_both_and_warn(self, network: Network) -> Sets fails Refusal {
  sets = @sets(network)
  warn_if_costly(network, sets.start)
  warn_if_costly(network, sets.changed)
  sets
}

// Balancing can take as long as building the tables, so the random landmarks that it starts from
// get a warning of their own, before that wait. They say too little about a set that will be
// changed.
fn Plan.preview(self, network: Network) -> List<Router>? {
  if not @added.is_empty() or not @dropped.is_empty() { return none }
  :picked(:balanced, count, seed) = @source else return none
  landmarks.pick(network, :random, count, seed)
}

fn warn_if_costly(network: Network, chosen: [Router]) {
  bytes = forecast.alarming_bytes(network, chosen) else return
  Log.line("detours: {system.unquoted_line(report.memory_warning(chosen.size, bytes))}")
}
