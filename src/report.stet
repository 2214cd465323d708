// Words the results for a student.
import unicode { Align }
import ./bits { Width }
import ./change { Effect, Shifts, Snapshot }
import ./detours { Detours }
import ./forwarding { Reason }
import ./memory { Memory, full_table_bits }
import ./network { Network, Port, Router }
import ./route { Hop }
import ./scheme { Scheme }
import ./tracing { Trace }

pub fn overview(network: Network) -> Text {
  var text =
    "Network: {counted(network.size(), "router")} and {counted(network.link_count(), "link")}"
  if network.parts.size > 1 {
    text.add(", in {counted(network.parts.size, "separate part")}")
  }

  text + "\n"
}

pub fn memory_warning(landmark_count: Size, bytes: F64) -> Text {
  "with {counted(landmark_count, "landmark")}, the tables may need about {decimal(bytes / 1e9, 0)} GB of memory"
}

pub fn summary(network: Network, scheme: Scheme, memory: Memory, detours: Detours) -> Text {
  overview(network)
    + landmarks_line(network, scheme.landmarks)
    + "Clusters: {per_router(network, memory.cluster_entries)} routers on average, and {memory.largest_cluster.with_commas()} at most\n"
    + "Labels: {counted(memory.label_bits, "bit")}\n\n"
    + memory_section(network, memory)
    + "\n"
    + detour_section(network, detours)
}

// Lists the landmarks as LandmarkList reads them, each with how many routers it's nearest to.
pub fn landmark_list(network: Network, landmarks: [Router], counts: [Int]) -> Text {
  // An empty list is taken for one that was lost.
  claim not result.is_empty()

  if landmarks.is_empty() { return "# no landmarks\n" }

  var text = ""
  for number, landmark in landmarks {
    text.add("{network.names[landmark]} # nearest to {counted(counts[number], "router")}\n")
  }

  text
}

// How one choice of landmarks did.
pub data Trial {
  name: Text,  // The way that they were picked, or the file that they came from.
  asked_for: Size,
  landmark_count: Size,
  memory: Memory,
  detours: Detours,
}

// The trials have to share their packets.
pub fn comparison(network: Network, trials: [Trial]) -> Text {
  require not trials.is_empty()

  var rows: List<List<Text>> = [
    [
      "", "Landmarks", "Landmarks", "Average", "Largest", "Memory", "Label", "Average", "Average",
      "Worst",
    ],
    [
      "Pick", "asked for", "picked", "table bits", "table bits", "saved", "bits", "length",
      "stretch", "stretch",
    ],
  ]

  for Trial { name, asked_for, landmark_count, memory, detours } in trials {
    rows.push([
      name,
      asked_for.with_commas(),
      landmark_count.with_commas(),
      per_router(network, memory.all_tables.total()),
      memory.largest_table.with_commas(),
      saving(memory) else "none",
      "{memory.label_bits}",
      average_length(detours.total_length, detours.packet_count),
      decimal(detours.mean_stretch, 3),
      decimal(detours.worst.stretch(), 3),
    ])
  }

  Trial { memory, detours, .. } = trials[0]
  rows.push([
    "full table",
    "",
    "",
    per_router(network, memory.all_full_tables),
    memory.largest_full_table.with_commas(),
    "",
    "{bits.width_for(network.size())}",
    average_length(detours.total_shortest, detours.packet_count),
    "1.000",
    "1.000",
  ])

  overview(network)
    + "{packets_sent(network, detours.packet_count)}\n\n"
    + unicode.format_table(rows, [Align.left] + List.filled(9, Align.right))
}

pub fn before_and_after(
  network: Network,
  before: Snapshot,
  after: Snapshot,
  effect: Effect,
) -> Text {
  both = [before, after]
  rows: List<List<Text>> = [
    ["", "before", "after"],
    ["Landmarks"] + both.map(set => set.landmark_count.with_commas()),
    ["Average table bits"] + both.map(set => per_router(network, set.memory.all_tables.total())),
    ["Largest table bits"] + both.map(set => set.memory.largest_table.with_commas()),
    ["Label bits"] + both.map(set => "{set.memory.label_bits}"),
  ]

  route_count = network.pair_count()
  overview(network)
    + "Routers with another nearest landmark: {change.moved(before, after).size.with_commas()}\n\n"
    + unicode.format_table(rows, [:left, :right, :right])
    + "\nRoutes: {route_count.with_commas()}, one each way for every joined pair of routers\n"
    + "Same length: {(route_count - effect.shorter.count - effect.longer.count).with_commas()}\n"
    + "Shorter: {shift_figures(network, effect.shorter)}\n"
    + "Longer: {shift_figures(network, effect.longer)}\n"
}

fn shift_figures(network: Network, shifts: Shifts) -> Text {
  count = shifts.count.with_commas()
  most = shifts.greatest else return count
  average = average_length(shifts.total_difference, shifts.count)
  "{count}, by {average} on average, and most from {network.names[most.source]} to {network.names[most.destination]} ({most.before.with_commas()} before, {most.after.with_commas()} after)"
}

pub fn trace(network: Network, scheme: Scheme, traced: Trace) -> Text {
  heading = landmarks_line(network, scheme.landmarks)
    + label_line(network, scheme, traced.destination)
    + "\n"
  :arrived(taken, best, best_path) = traced.outcome
    else return heading
      + "Dropped at {network.names[traced.source]}, which has no path to {network.names[traced.destination]}.\n"

  if taken.hops.is_empty() { return heading + "The packet is already there.\n" }

  names = best_path.map(router => network.names[router])
  heading
    + hop_table(network, taken.hops)
    + "\nArrived after {counted(taken.hops.size, "hop")}, with length {taken.length.with_commas()}.\n"
    + "A shortest path has length {best.with_commas()}: {names.join(" ")}\n"
    + "Stretch: {decimal(F64(taken.length) / F64(best), 3)}\n"
}

fn label_line(network: Network, scheme: Scheme, router: Router) -> Text {
  way = match scheme.labels[router].home {
    none => "with no landmark in reach"
    some(home) if scheme.landmarks[home.landmark] == router => "landmark {home.landmark} (itself)"
    some(home) => "landmark {home.landmark} ({network.names[scheme.landmarks[home.landmark]]}), down port {home.port_down}"
  }

  "Label of {network.names[router]}: router {router}, {way}\n"
}

table explanation(reason: Reason) -> Str {
  :cluster => "the destination is in its cluster"
  :up      => "not in its cluster, so head for the label's landmark"
  :down    => "it's the label's landmark, so take the label's port"
}

fn hop_table(network: Network, hops: [Hop]) -> Text {
  var rows: List<List<Text>> = [["Hop", "At", "Port", "To", "So far", "Why"]], length = 0
  for i, hop in hops {
    length += hop.link.length
    rows.push([
      "{i + 1}",
      network.names[hop.from],
      "{hop.port}",
      network.names[hop.link.to],
      length.with_commas(),
      explanation(hop.reason),
    ])
  }

  unicode.format_table(rows, [:right, :left, :right, :left, :right])
}

// Reads every entry back from the router's packed bits.
pub fn router_table(network: Network, scheme: Scheme, router: Router) -> Text {
  table = scheme.tables[router]
  header = table.header()
  var rows: List<List<Text>> = [["Entry", "Name", "Port", "Next", "Bits"]]
  for landmark in header.landmarks.first..header.landmarks.first + header.landmarks.count {
    port = table.landmark_port(landmark)
    way = if port is some(out) { way_out(network, router, out) } else { ["-", "(here)"] }
    rows.push(
      ["landmark {landmark}", network.names[scheme.landmarks[landmark]]]
        + way
        + [binary(port else 0, header.port_width)]
    )
  }

  for entry in table.cluster() {
    bits =
      "{binary(entry.destination, header.number_width)} {binary(entry.port, header.port_width)}"
    rows.push(
      ["router {entry.destination}", network.names[entry.destination]]
        + way_out(network, router, entry.port)
        + [bits.trim()]
    )
  }

  footprint = header.footprint()
  label_line(network, scheme, router)
    + "\n"
    + unicode.format_table(rows, [:left, :left, :right])
    + "\nHeader: {counted(footprint.header, "bit")}\n"
    + "Landmarks: {header.landmarks.count.with_commas()} x {header.port_width} = {counted(footprint.landmarks, "bit")}\n"
    + "Cluster: {header.cluster_size.with_commas()} x ({header.number_width} + {header.port_width}) = {counted(footprint.cluster, "bit")}\n"
    + "In all: {counted(table.bit_count(), "bit")}, against {full_table_bits(network, router).with_commas()} for a full table\n"
}

fn way_out(network: Network, router: Router, port: Port) -> List<Text> {
  ["{port}", network.names[network.links(router)[port].to]]
}

fn binary(value: Int, width: Width) -> Text {
  if width == 0 { "" } else { value.to_radix(2, width) }
}

const landmarks_worth_naming = 8

fn landmarks_line(network: Network, landmarks: [Router]) -> Text {
  count = landmarks.size.with_commas()
  if not 1 <= landmarks.size <= landmarks_worth_naming { return "Landmarks: {count}\n" }
  "Landmarks: {count} ({landmarks.map(landmark => network.names[landmark]).join(", ")})\n"
}

fn memory_section(network: Network, memory: Memory) -> Text {
  all = memory.all_tables
  rows: List<List<Text>> = [
    ["Bits in a table", "average", "largest", "all routers"],
    [
      "Thorup-Zwick",
      per_router(network, all.total()),
      memory.largest_table.with_commas(),
      all.total().with_commas(),
    ],
    ["  header", per_router(network, all.header), "", all.header.with_commas()],
    ["  landmark entries", per_router(network, all.landmarks), "", all.landmarks.with_commas()],
    ["  cluster entries", per_router(network, all.cluster), "", all.cluster.with_commas()],
    [
      "Full table",
      per_router(network, memory.all_full_tables),
      memory.largest_full_table.with_commas(),
      memory.all_full_tables.with_commas(),
    ],
  ]

  verdict = if saving(memory) is some(share) {
    "That saves {share} of the memory."
  } else {
    "That saves nothing. It takes a larger network, or other landmarks, to come out ahead."
  }

  unicode.format_table(rows, [:left, :right, :right, :right]) + verdict + "\n"
}

fn detour_section(network: Network, detours: Detours) -> Text {
  worst = detours.worst
  length = average_length(detours.total_length, detours.packet_count)
  shortest = average_length(detours.total_shortest, detours.packet_count)
  "{packets_sent(network, detours.packet_count)}\n"
    + "On a shortest path: {percent(detours.on_shortest_path, detours.packet_count)}\n"
    + "Average length: {length}, against {shortest} for shortest paths\n"
    + "Average stretch: {decimal(detours.mean_stretch, 3)}\n"
    + "Worst stretch seen: {decimal(worst.stretch(), 3)}, from {network.names[worst.packet.source]} to {network.names[worst.packet.destination]} ({worst.length.with_commas()} against {worst.packet.shortest.with_commas()})\n"
}

fn packets_sent(network: Network, count: Int) -> Text {
  which = if count == network.pair_count() {
    "one each way for every joined pair of routers"
  } else {
    "between random routers"
  }

  "Packets: {count.with_commas()}, {which}. All arrived."
}

fn saving(memory: Memory) -> Text? {
  saved = memory.all_full_tables - memory.all_tables.total()
  if saved > 0 { percent(saved, memory.all_full_tables) } else { none }
}

// Rounds down, so that 100.0% means all.
fn percent(share: Int, whole: Int) -> Text {
  tenths = i128(share) * 1000 / whole
  "{tenths / 10}.{tenths % 10}%"
}

// Lengths can add up to more digits than a float holds, so this keeps to whole numbers.
fn average_length(total: i128, count: Int) -> Text {
  hundredths = average_in_hundredths(total, count)
  "{Int(hundredths / 100).with_commas()}.{Int(hundredths % 100).zero_pad(2)}"
}

fn average_in_hundredths(total: i128, count: Int) -> i128 {
  require total >= 0 and count >= 1

  // It's the nearest to the true average, and an exact half rounds up.
  claim (2 * result - 1) * count <= 200 * total < (2 * result + 1) * count

  total.mul_div(100, count, :half_up) else panic("an average is no longer than the longest route")
}

fn per_router(network: Network, total: Int) -> Text { decimal(F64(total) / F64(network.size()), 1) }

fn decimal(number: F64, places: Int) -> Text { number.to_fixed(places).with_commas() }

fn counted(count: Int, noun: Str) -> Text {
  "{count.with_commas()} {noun}{if count == 1 { "" } else { "s" }}"
}
