// Builds every router's table and label for a set of landmarks.
import parallel
import ./bits { width_for }
import ./clusters { Regions }
import ./flood
import ./label { Label }
import ./network { Network, Part, Port, Router }
import ./routing_table { Header, LandmarkRange, Table }
import ./shortest

// A search gives one landmark's entry in every table. Doing this many searches before writing means
// that each table is fetched from memory once for all of them.
const landmarks_per_batch = flood.max_landmarks
const tables_per_chunk = 1024

pub type Scheme {
  pub readonly landmarks: List<Router>,
  pub readonly tables: List<Table>,
  pub readonly labels: List<Label>,
}

// The landmarks have to be in rising order.
pub fn Scheme.new(network: Network, landmarks: [Router]) -> Scheme {
  require every i in 1..landmarks.size { landmarks[i - 1] < landmarks[i] }

  regions = Regions(network, landmarks)
  var tables = regions.map_clusters(network, (router, cluster) => {
    Table(header_for(network, landmarks, router, cluster.entries.size), cluster.entries)
  })

  for part in network.parts {
    range = landmarks_in(part, landmarks)
    add_landmark_entries(
      edit tables[part.first..part.end],
      network,
      part,
      landmarks[range.first..range.first + range.count],
    )
  }

  Scheme { landmarks: copy landmarks, tables, labels: regions.labels }
}

fn landmarks_in(part: Part, landmarks: [Router]) -> LandmarkRange {
  first = landmarks.partition_point(landmark => landmark < part.first)
  end = landmarks.partition_point(landmark => landmark < part.end)
  LandmarkRange { first, count: end - first }
}

fn header_for(network: Network, landmarks: [Router], router: Router, cluster_size: Size) -> Header {
  place = landmarks.partition_point(landmark => landmark < router)
  Header {
    number_width: width_for(network.size()),
    port_width: width_for(network.links(router).size),
    router,
    landmarks: landmarks_in(network.part_of(router), landmarks),
    own_landmark: if landmarks.get(place) == router { place } else { none },
    cluster_size,
  }
}

fn add_landmark_entries(edit tables: [Table], network: Network, part: Part, landmarks: [Router]) {
  proved require network.parts.has(part)

  if landmarks.is_empty() { return }
  should_flood = flood.is_worthwhile(network, part)
  for batch in landmarks.chunks(landmarks_per_batch) {
    if should_flood {
      rows = flood.ports_toward(network, part, batch)
      add_batch(edit tables, batch.size, (row, column) => rows[row].ports[column])
    } else {
      columns = parallel.map(batch, landmark => ports_toward(network, part, landmark))
      add_batch(edit tables, batch.size, (row, column) => columns[column][row])
    }
  }
}

inline fn add_batch(edit tables: [Table], batch_size: Size, port_at: pure fn(Int, Int) -> Port) {
  tables.parallel_chunks(tables_per_chunk, (start, edit chunk) => {
    for i, edit table in chunk {
      table.add_landmark_ports(batch_size, column => port_at(start + i, column))
    }
  })
}

fn ports_toward(network: Network, part: Part, landmark: Router) -> List<Port> {
  distances = shortest.distances_to(network, landmark)
  List.filled_by(part.size(), row => distances.port_from(network, Router(part.first + row)))
}
