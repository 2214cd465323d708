part of scheme

// Headers

spec fn are_strictly_rising(landmarks: [Router]) -> Bool {
  every j in 0..landmarks.size {
    every i in 0..j { landmarks[i] < landmarks[j] }
  }
}

// Whether exactly the first `count` landmarks come before the border.
spec fn is_count_before(landmarks: [Router], border: Int, count: Int) -> Bool {
  0 <= count <= landmarks.size
    and every i in 0..landmarks.size { (i < count) == (landmarks[i] < border) }
}

spec fn is_range(landmarks: [Router], part: Part, range: LandmarkRange) -> Bool {
  is_count_before(landmarks, part.first, range.first)
    and is_count_before(landmarks, part.end, range.first + range.count)
}

spec fn is_header(network: Network, landmarks: [Router], router: Int, header: Header) -> Bool {
  header.router == router
    and (every number, landmark in landmarks {
      (header.own_landmark == number) == (landmark == router)
    })
    and any part in network.parts {
      part.first <= router < part.end and is_range(landmarks, part, header.landmarks)
    }
}

proof fn count_is_unique(landmarks: [Router], border: Int, a: Int, b: Int) {
  require is_count_before(landmarks, border, a), is_count_before(landmarks, border, b)
  claim a == b
}

// Landmarks' ports

// Whether `count` ports were added, and nothing else changed.
spec fn is_extended(before: Contents, after: Contents, count: Int) -> Bool {
  after.header == before.header
    and after.cluster == before.cluster
    and count >= 0
    and after.landmark_ports.size == before.landmark_ports.size + count
    and every i in 0..before.landmark_ports.size {
      after.landmark_ports[i] == before.landmark_ports[i]
    }
}

spec fn is_filled(
  before: Table,
  after: Table,
  row: Int,
  count: Size,
  port_at: pure fn(Int, Int) -> Port,
) -> Bool {
  is_extended(before.contents, after.contents, count)
    and 0 <= row <= Int.max_value()
    and every column in 0..count {
      after.contents.landmark_ports[before.contents.landmark_ports.size + column]
        == port_at(row, column)
    }
}

spec fn has_ways(
  network: Network,
  router: Int,
  before: Contents,
  after: Contents,
  landmarks: [Router],
) -> Bool {
  is_extended(before, after, landmarks.size) and every column in 0..landmarks.size {
    is_first_way(
      network,
      router,
      after.landmark_ports[before.landmark_ports.size + column],
      landmarks[column],
    )
  }
}

// Whether each of the part's tables has gained a port toward each of these landmarks.
spec fn have_ways(
  network: Network,
  part: Part,
  before: [Table],
  after: [Table],
  landmarks: [Router],
) -> Bool {
  after.size == before.size and every row in 0..after.size {
    has_ways(network, part.first + row, before[row].contents, after[row].contents, landmarks)
  }
}

proof fn ways_add_up(
  network: Network,
  part: Part,
  first: [Table],
  before: [Table],
  after: [Table],
  landmarks: [Router],
  done: Int,
  count: Int,
) {
  require 0 <= done, 0 <= count, done + count <= landmarks.size
  require have_ways(network, part, first, before, landmarks[..done])
  require have_ways(network, part, before, after, landmarks[done..done + count])
  claim have_ways(network, part, first, after, landmarks[..done + count])

  prove every row in 0..after.size {
    has_ways(
      network,
      part.first + row,
      first[row].contents,
      after[row].contents,
      landmarks[..done + count],
    )
  } by {
    router_ways_add_up(
      network,
      part.first + row,
      first[row].contents,
      before[row].contents,
      after[row].contents,
      landmarks,
      done,
      count,
    )
  }
}

proof fn router_ways_add_up(
  network: Network,
  router: Int,
  first: Contents,
  before: Contents,
  after: Contents,
  landmarks: [Router],
  done: Int,
  count: Int,
) {
  require 0 <= done, 0 <= count, done + count <= landmarks.size
  require has_ways(network, router, first, before, landmarks[..done])
  require has_ways(network, router, before, after, landmarks[done..done + count])
  claim has_ways(network, router, first, after, landmarks[..done + count])
}

// Whole tables

spec fn is_begun(network: Network, landmarks: [Router], router: Int, contents: Contents) -> Bool {
  opaque
  is_header(network, landmarks, router, contents.header)
    and is_cluster(network, landmarks, router, contents.cluster)
    and contents.landmark_ports.is_empty()
}

spec fn are_begun(network: Network, landmarks: [Router], first: Int, tables: [Table]) -> Bool {
  every i in 0..tables.size { is_begun(network, landmarks, first + i, tables[i].contents) }
}

// Whether `Scheme.new` has finished with this table.
spec fn is_done(network: Network, landmarks: [Router], router: Int, contents: Contents) -> Bool {
  opaque
  is_cluster(network, landmarks, router, contents.cluster)
    and knows_landmarks(network, landmarks, router, contents)
}

spec fn are_done_up_to(network: Network, landmarks: [Router], tables: [Table], end: Int) -> Bool {
  tables.size == network.size() and every router in 0..tables.size {
    if router < end {
      is_done(network, landmarks, router, tables[router].contents)
    } else {
      is_begun(network, landmarks, router, tables[router].contents)
    }
  }
}

proof fn table_is_done(
  network: Network,
  landmarks: [Router],
  part: Part,
  range: LandmarkRange,
  router: Int,
  before: Contents,
  after: Contents,
) {
  require network.parts.has(part), part.first <= router < part.end, is_range(landmarks, part, range)
  require is_begun(network, landmarks, router, before)
  require has_ways(
    network,
    router,
    before,
    after,
    landmarks[range.first..range.first + range.count],
  )
  claim is_done(network, landmarks, router, after)

  own = before.header.landmarks
  count_is_unique(landmarks, part.first, own.first, range.first)
  count_is_unique(landmarks, part.end, own.first + own.count, range.first + range.count)
  paths.part_is_closed(network, part)
  prove every number, landmark in landmarks {
    if landmark != router and distance(network, router, landmark) < unreachable {
      after.port_toward(number) is some(port) and paths.leads_first(network, router, port, landmark)
    }
  } by {
    paths.no_path_leaves(network, part, router, landmark)
  }
}

proof fn part_is_done(
  network: Network,
  landmarks: [Router],
  part: Part,
  range: LandmarkRange,
  before: [Table],
  after: [Table],
) {
  require network.parts.has(part),
    is_range(landmarks, part, range),
    0 <= part.first <= part.end <= before.size
  require are_done_up_to(network, landmarks, before, part.first), after.size == before.size
  require every router in 0..after.size {
    part.first <= router < part.end or after[router] == before[router]
  }

  require have_ways(
    network,
    part,
    before[part.first..part.end],
    after[part.first..part.end],
    landmarks[range.first..range.first + range.count],
  )
  claim are_done_up_to(network, landmarks, after, part.end)

  prove every router in part.first..part.end {
    is_done(network, landmarks, router, after[router].contents)
  } by {
    table_is_done(
      network,
      landmarks,
      part,
      range,
      router,
      before[router].contents,
      after[router].contents,
    )
  }
}

proof fn tables_are_complete(network: Network, landmarks: [Router], tables: [Table]) {
  require are_done_up_to(network, landmarks, tables, tables.size)
  claim every router in 0..tables.size { tables[router].is_complete() }
}

proof fn new_scheme_is_for(network: Network, scheme: Scheme) {
  require are_done_up_to(network, scheme.landmarks, scheme.tables, network.size())
  require scheme.has_no_direct_links(), scheme.directs.size == network.size()
  require scheme.labels.size == network.size()
  require every router, label in scheme.labels {
    is_label(network, scheme.landmarks, router, label)
  }

  claim scheme.is_for(network)

  prove every router in 0..network.size() {
    contents = scheme.tables[router].contents
    is_wider_cluster(network, scheme.landmarks, scheme.directs, Router(router), contents.cluster)
      and knows_landmarks(network, scheme.landmarks, router, contents)
  } by {
    unfold is_done(network, scheme.landmarks, router, scheme.tables[router].contents)
  }
}

// Direct links

// Whether `after` has the entries in `before`, and one for each direct link at the first `count`
// ports, and no others.
spec fn has_added(
  network: Network,
  directs: [Map<Router, Length>],
  router: Router,
  count: Int,
  before: [Entry],
  after: [Entry],
) -> Bool {
  network.rows().get(router) is some(links)
    and (every entry in before { after.has(entry) })
    and (every port in 0..min(count, links.size) {
      if directs.get(links[port].to)?.get(router) is not none {
        any entry in after { entry.destination == links[port].to }
      }
    })
    and every entry in after {
      before.has(entry)
        or (links.get(entry.port) is some(link)
          and link.to == entry.destination
          and directs.get(link.to)?.get(router) is not none)
    }
}

spec fn is_repacked(
  network: Network,
  directs: [Map<Router, Length>],
  router: Router,
  before: Contents,
  after: Contents,
) -> Bool {
  opaque
  after.header == Header { ..before.header, cluster_size: after.header.cluster_size }
    and after.landmark_ports == before.landmark_ports
    and has_no_repeats(after.cluster)
    and network.rows().get(router) is some(links)
    and has_added(network, directs, router, links.size, before.cluster, after.cluster)
}

spec fn is_widened(
  network: Network,
  before: Scheme,
  directs: [Map<Router, Length>],
  router: Router,
  table: Table,
) -> Bool {
  table.is_complete()
    and has_no_repeats(table.contents.cluster)
    and knows_landmarks(network, before.landmarks, router, table.contents)
    and is_wider_cluster(network, before.landmarks, directs, router, table.contents.cluster)
}

proof fn direct_link_is_own(
  network: Network,
  scheme: Scheme,
  directs: [Map<Router, Length>],
  router: Router,
  to: Router,
) {
  require scheme.allows(network, directs), directs.get(to)?.get(router) is not none

  link = Link { to, length: directs[to][router] }
  claim router < network.size() and network.rows()[router].has(link)
  claim every other in network.rows()[router] { other.to != to or other == link }
  claim not definitions.is_in_cluster(network, scheme.landmarks, router, to)

  unfold has_only_allowed_links(network, scheme.landmarks, scheme.nearest_to(to), directs[to], to)

  // The link was judged from the destination's end, and it's the same link from the router's.
  network.link_is_mirrored(to, Link { to: router, length: link.length })
}

proof fn table_is_widened(
  network: Network,
  scheme: Scheme,
  directs: [Map<Router, Length>],
  router: Router,
  table: Table,
) {
  require scheme.is_for(network), scheme.has_no_direct_links(), scheme.allows(network, directs)
  require router < network.size()

  before = scheme.tables[router].contents

  require is_repacked(network, directs, router, before, table.contents)

  claim is_widened(network, scheme, directs, router, table)

  unfold is_repacked(network, directs, router, before, table.contents)
  prove knows_landmarks(network, scheme.landmarks, router, table.contents)
  unfold is_wider_cluster(network, scheme.landmarks, scheme.directs, router, before.cluster)
  prove every to: Router {
    if directs.get(to)?.get(router) is some(length) {
      network.rows()[router].has(Link { to, length })
        and (every other in network.rows()[router] { other.to != to or other.length == length })
        and not definitions.is_in_cluster(network, scheme.landmarks, router, to)
    }
  } by {
    direct_link_is_own(network, scheme, directs, router, to)
  }
}
