// Builds every router's table and label for a set of landmarks.
part proofs/scheme

import parallel
import ./bits { width_for }
import ./clusters { Regions }
import ./definitions {
  has_only_allowed_links, is_cluster, is_label, is_wider_cluster, knows_landmarks,
}
import ./flood
import ./label { Label }
import ./network { Length, Link, Network, Part, Port, Router, end_of, is_split }
import ./paths { distance, is_first_way, unreachable }
import ./routing_table { Contents, Entry, Header, LandmarkRange, Table, has_no_repeats }
import ./shortest
import ./workload

// A search gives one landmark's entry in every table. Doing this many searches before writing means
// that each table is fetched from memory once for all of them.
const landmarks_per_batch = flood.max_landmarks
const tables_per_chunk = 1024

pub type Scheme {
  pub readonly landmarks: List<Router>,
  pub readonly tables: List<Table>,
  pub readonly labels: List<Label>,
  pub readonly directs: ProofOnly<List<Map<Router, Length>>>,  // as given to `add_direct_links`
}
  claim every table in @tables { table.is_complete() }

// Whether every router of the network has the table and the label that it should.
pub spec fn Scheme.is_for(self, network: Network) -> Bool {
  @tables.size == network.size()
    and @labels.size == network.size()
    and @directs.size == network.size()
    and every router in 0..network.size() {
      contents = @tables[router].contents
      is_wider_cluster(network, @landmarks, @directs, Router(router), contents.cluster)
        and knows_landmarks(network, @landmarks, router, contents)
        and is_label(network, @landmarks, router, @labels[router])
        and has_only_allowed_links(
          network,
          @landmarks,
          @nearest_to(router),
          @directs[router],
          Router(router),
        )
    }
}

// Whether it has only Thorup and Zwick's own entries, and none that --neighbors adds.
pub spec fn Scheme.has_no_direct_links(self) -> Bool {
  every direct in @directs { direct.is_empty() }
}

// The landmarks have to be in rising order.
pub fn Scheme.new(network: Network, landmarks: [Router]) -> Scheme {
  require every i in 1..landmarks.size { landmarks[i - 1] < landmarks[i] }
  claim result.landmarks == landmarks and result.is_for(network) and result.has_no_direct_links()

  regions = Regions(network, landmarks)
  var tables = begin_tables(network, landmarks, regions)
  proof unfold is_split(network.parts, network.size())
  for done, part in network.parts {
    invariant are_done_up_to(network, landmarks, tables, end_of(network.parts, done))

    range = landmarks_in(part, landmarks)
    spec before = tables
    add_landmark_entries(
      edit tables[part.first..part.end],
      network,
      part,
      landmarks[range.first..range.first + range.count],
    )
    proof part_is_done(network, landmarks, part, range, before, tables)
  }

  proof tables_are_complete(network, landmarks, tables)
  scheme = Scheme {
    landmarks: copy landmarks,
    tables,
    labels: regions.labels,
    directs: proof_only(range_list(0, network.size()).map(_ => Map<Router, Length>())),
  }

  proof new_scheme_is_for(network, scheme)
  scheme
}

// The router's nearest landmark, as a router. Its label's `Home` has that landmark's number.
pub spec fn Scheme.nearest_to(self, router: Int) -> Router? {
  home = try @labels.get(router)?.home
  @landmarks.get(home.landmark)
}

pub fn Scheme.nearest_landmark(self, router: Router) -> Router? {
  claim result == @nearest_to(router)

  home = try @labels[router].home
  @landmarks[home.landmark]
}

// `directs` has, for each destination, the neighbors that get an entry with the port of their link
// to it. Each table is replaced as soon as it's packed again, so that there's never a second set.
pub fn Scheme.add_direct_links(edit self, network: Network, directs: [Map<Router, Length>]) {
  proved require @is_for(network) and @has_no_direct_links() and @allows(network, directs)
  claim @landmarks == old @landmarks and @labels == old @labels and identical(@directs, directs)
  claim @is_for(network)
  claim every table in @tables { has_no_repeats(table.contents.cluster) }

  spec before = self
  @tables.parallel_each((router, edit table) => {
    invariant every i in 0..router { is_widened(network, before, directs, Router(i), @tables[i]) }

    table = with_direct_links(table, network, Router(router), directs)
    proof table_is_widened(network, before, directs, Router(router), table)
  })

  @directs = proof_only(directs)
}

pub spec fn Scheme.allows(self, network: Network, directs: [Map<Router, Length>]) -> Bool {
  directs.size == network.size() and every to in 0..network.size() {
    has_only_allowed_links(network, @landmarks, @nearest_to(to), directs[to], Router(to))
  }
}

fn with_direct_links(
  table: Table,
  network: Network,
  router: Router,
  directs: [Map<Router, Length>],
) -> Table {
  proved require table.is_complete()
  claim is_repacked(network, directs, router, table.contents, result.contents)

  var entries = table.cluster()
  for port, link in network.links(router) {
    invariant has_added(network, directs, router, port, table.contents.cluster, entries)

    if directs[link.to].has(router) {
      entries.push(Entry { destination: link.to, port: Port(port) })
    }
  }

  entries.sort_by_int(entry => entry.destination)
  table.with_cluster(entries)
}

// Returns each router's table, with its header and its cluster.
fn begin_tables(network: Network, landmarks: [Router], regions: Regions) -> List<Table> {
  proved require regions.are_for(network)
    and regions.landmarks == landmarks
    and are_strictly_rising(landmarks)
  claim result.size == network.size() and are_begun(network, landmarks, 0, result)

  size = workload.run_size(network.size())
  runs = parallel.filled_by(network.size().ceil_div(size), run => {
    begin_run(network, landmarks, regions, run * size, min((run + 1) * size, network.size()))
  })

  var tables = List<Table>()
  for done, run in take runs {
    invariant tables.size == min(done * size, network.size())
      and are_begun(network, landmarks, 0, tables)

    tables.append(run)
  }

  tables
}

fn begin_run(
  network: Network,
  landmarks: [Router],
  regions: Regions,
  first: Int,
  end: Int,
) -> List<Table> {
  require first <= end
  proved require regions.are_for(network)
    and regions.landmarks == landmarks
    and are_strictly_rising(landmarks)
  claim result.size == end - first and are_begun(network, landmarks, first, result)

  var search = regions.new_search(network), tables = List<Table>()
  for number in first..end {
    router = Router(number)
    cluster = regions.cluster(network, router, edit search)
    tables.push(Table(header_for(network, landmarks, router, cluster.size), cluster))
  }

  tables
}

fn landmarks_in(part: Part, landmarks: [Router]) -> LandmarkRange {
  claim if are_strictly_rising(landmarks) { is_range(landmarks, part, result) }

  first = landmarks.partition_point(landmark => landmark < part.first)
  end = landmarks.partition_point(landmark => landmark < part.end)
  LandmarkRange { first, count: end - first }
}

fn header_for(network: Network, landmarks: [Router], router: Router, cluster_size: Size) -> Header {
  claim if are_strictly_rising(landmarks) { is_header(network, landmarks, router, result) }

  place = landmarks.partition_point(landmark => landmark < router)
  Header {
    number_width: width_for(network.size()),
    port_width: width_for(network.links(router).size),
    router,
    landmarks: landmarks_in(network.part_of(router), landmarks),
    own_landmark: if landmarks.get(place) == router { place } else { none },
    cluster_size,
  }
}

fn add_landmark_entries(edit tables: [Table], network: Network, part: Part, landmarks: [Router]) {
  proved require network.parts.has(part) and tables.size == part.size()
  proved require every table in tables { table.contents.landmark_ports.is_empty() }
  claim have_ways(network, part, old tables, tables, landmarks)

  if landmarks.is_empty() { return }
  should_flood = flood.is_worthwhile(network, part)
  var done = 0
  while done < landmarks.size {
    batch = landmarks[done..].first_items(landmarks_per_batch)
    spec before = tables
    if should_flood {
      rows = flood.ports_toward(network, part, batch)
      add_batch(edit tables, batch.size, (row, column) => rows[row].ports[column])
    } else {
      columns = parallel.map(batch, landmark => ports_toward(network, part, landmark))
      add_batch(edit tables, batch.size, (row, column) => columns[column][row])
    }

    proof ways_add_up(network, part, old tables, before, tables, landmarks, done, batch.size)
    done += batch.size
  }
}

inline fn add_batch(edit tables: [Table], batch_size: Size, port_at: pure fn(Int, Int) -> Port) {
  claim every row in 0..tables.size {
    is_filled((old tables)[row], tables[row], row, batch_size, port_at)
  }

  tables.parallel_chunks(tables_per_chunk, (start, edit chunk) => {
    invariant tables.size == old tables.size
    invariant every row in 0..min(start, tables.size) {
      is_filled((old tables)[row], tables[row], row, batch_size, port_at)
    }

    invariant every row in start..tables.size { tables[row] == (old tables)[row] }

    spec was = chunk
    for i, edit table in chunk {
      invariant every j in 0..i { is_filled(was[j], chunk[j], start + j, batch_size, port_at) }
      invariant every j in i..chunk.size { chunk[j] == was[j] }

      table.add_landmark_ports(batch_size, column => port_at(start + i, column))
    }
  })
}

fn ports_toward(network: Network, part: Part, landmark: Router) -> List<Port> {
  claim result.size == part.size()
  claim every row, port in result { is_first_way(network, part.first + row, port, landmark) }

  distances = shortest.distances_to(network, landmark)
  List.filled_by(part.size(), row => distances.port_from(network, Router(part.first + row)))
}
