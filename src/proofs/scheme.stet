part of scheme

// Headers

spec fn are_rising(landmarks: [Router]) -> Bool {
  every j in 0..landmarks.size {
    every i in 0..j { landmarks[i] < landmarks[j] }
  }
}

// Whether exactly the first `count` landmarks come before the border.
spec fn is_count_before(landmarks: [Router], border: Int, count: Int) -> Bool {
  0 <= count <= landmarks.size
    and every i in 0..landmarks.size { (i < count) == (landmarks[i] < border) }
}

spec fn is_range(landmarks: [Router], part: Part, range: LandmarkRange) -> Bool {
  is_count_before(landmarks, part.first, range.first)
    and is_count_before(landmarks, part.end, range.first + range.count)
}

spec fn is_header(network: Network, landmarks: [Router], router: Int, header: Header) -> Bool {
  header.router == router
    and (every number, landmark in landmarks {
      (header.own_landmark == number) == (landmark == router)
    })
    and any part in network.parts {
      part.first <= router < part.end and is_range(landmarks, part, header.landmarks)
    }
}

proof fn count_is_unique(landmarks: [Router], border: Int, a: Int, b: Int) {
  require is_count_before(landmarks, border, a), is_count_before(landmarks, border, b)
  claim a == b
}

// Landmarks' ports

// Whether `count` ports were added, and nothing else changed.
spec fn is_extended(before: Contents, after: Contents, count: Int) -> Bool {
  after.header == before.header
    and after.cluster == before.cluster
    and count >= 0
    and after.landmark_ports.size == before.landmark_ports.size + count
    and every i in 0..before.landmark_ports.size {
      after.landmark_ports[i] == before.landmark_ports[i]
    }
}

spec fn is_filled(
  before: Table,
  after: Table,
  row: Int,
  count: Size,
  port_at: pure fn(Int, Int) -> Port,
) -> Bool {
  is_extended(before.contents, after.contents, count)
    and 0 <= row <= Int.max_value()
    and every column in 0..count {
      after.contents.landmark_ports[before.contents.landmark_ports.size + column]
        == port_at(row, column)
    }
}

spec fn has_ways(
  network: Network,
  router: Int,
  before: Contents,
  after: Contents,
  landmarks: [Router],
) -> Bool {
  is_extended(before, after, landmarks.size) and every column in 0..landmarks.size {
    is_first_way(
      network,
      router,
      after.landmark_ports[before.landmark_ports.size + column],
      landmarks[column],
    )
  }
}

// Whether each of the part's tables has gained a port toward each of these landmarks.
spec fn have_ways(
  network: Network,
  part: Part,
  before: [Table],
  after: [Table],
  landmarks: [Router],
) -> Bool {
  after.size == before.size and every row in 0..after.size {
    has_ways(network, part.first + row, before[row].contents, after[row].contents, landmarks)
  }
}

proof fn ways_add_up(
  network: Network,
  part: Part,
  first: [Table],
  before: [Table],
  after: [Table],
  landmarks: [Router],
  done: Int,
  count: Int,
) {
  require 0 <= done, 0 <= count, done + count <= landmarks.size
  require have_ways(network, part, first, before, landmarks[..done])
  require have_ways(network, part, before, after, landmarks[done..done + count])
  claim have_ways(network, part, first, after, landmarks[..done + count])

  prove every row in 0..after.size {
    has_ways(
      network,
      part.first + row,
      first[row].contents,
      after[row].contents,
      landmarks[..done + count],
    )
  } by {
    router_ways_add_up(
      network,
      part.first + row,
      first[row].contents,
      before[row].contents,
      after[row].contents,
      landmarks,
      done,
      count,
    )
  }
}

proof fn router_ways_add_up(
  network: Network,
  router: Int,
  first: Contents,
  before: Contents,
  after: Contents,
  landmarks: [Router],
  done: Int,
  count: Int,
) {
  require 0 <= done, 0 <= count, done + count <= landmarks.size
  require has_ways(network, router, first, before, landmarks[..done])
  require has_ways(network, router, before, after, landmarks[done..done + count])
  claim has_ways(network, router, first, after, landmarks[..done + count])
}

// Whole tables

spec fn is_begun(network: Network, landmarks: [Router], router: Int, contents: Contents) -> Bool {
  opaque
  is_header(network, landmarks, router, contents.header)
    and is_cluster(network, landmarks, router, contents.cluster)
    and contents.landmark_ports.is_empty()
}

spec fn are_begun(network: Network, landmarks: [Router], first: Int, tables: [Table]) -> Bool {
  every i in 0..tables.size { is_begun(network, landmarks, first + i, tables[i].contents) }
}

spec fn are_done_up_to(network: Network, landmarks: [Router], tables: [Table], end: Int) -> Bool {
  tables.size == network.size() and every router in 0..tables.size {
    if router < end {
      is_table(network, landmarks, router, tables[router].contents)
    } else {
      is_begun(network, landmarks, router, tables[router].contents)
    }
  }
}

proof fn table_is_done(
  network: Network,
  landmarks: [Router],
  part: Part,
  range: LandmarkRange,
  router: Int,
  before: Contents,
  after: Contents,
) {
  require network.parts.has(part), part.first <= router < part.end, is_range(landmarks, part, range)
  require is_begun(network, landmarks, router, before)
  require has_ways(
    network,
    router,
    before,
    after,
    landmarks[range.first..range.first + range.count],
  )
  claim is_table(network, landmarks, router, after)

  own = before.header.landmarks
  count_is_unique(landmarks, part.first, own.first, range.first)
  count_is_unique(landmarks, part.end, own.first + own.count, range.first + range.count)
  paths.part_is_closed(network, part)
  prove every number, landmark in landmarks {
    if landmark != router and distance(network, router, landmark) < unreachable {
      after.port_toward(number) is some(port) and paths.leads_first(network, router, port, landmark)
    }
  } by {
    paths.no_path_leaves(network, part, router, landmark)
  }
}

proof fn part_is_done(
  network: Network,
  landmarks: [Router],
  part: Part,
  range: LandmarkRange,
  before: [Table],
  after: [Table],
) {
  require network.parts.has(part),
    is_range(landmarks, part, range),
    0 <= part.first <= part.end <= before.size
  require are_done_up_to(network, landmarks, before, part.first), after.size == before.size
  require every router in 0..after.size {
    part.first <= router < part.end or after[router] == before[router]
  }

  require have_ways(
    network,
    part,
    before[part.first..part.end],
    after[part.first..part.end],
    landmarks[range.first..range.first + range.count],
  )
  claim are_done_up_to(network, landmarks, after, part.end)

  prove every router in part.first..part.end {
    is_table(network, landmarks, router, after[router].contents)
  } by {
    table_is_done(
      network,
      landmarks,
      part,
      range,
      router,
      before[router].contents,
      after[router].contents,
    )
  }
}

proof fn tables_are_complete(network: Network, landmarks: [Router], tables: [Table]) {
  require are_done_up_to(network, landmarks, tables, tables.size)
  claim every router in 0..tables.size { tables[router].is_complete() }
}
