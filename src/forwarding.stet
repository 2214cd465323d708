// What a router does with a packet. It sees its own table and the packet's label, and nothing else.
import ./label { Label }
import ./network { Port }
import ./routing_table { Contents, Table }

// Why a port was chosen: the destination is in this router's cluster, or the packet is on its way
// up to the destination's landmark, or this router is that landmark.
pub type Reason = cluster | up | down

pub type Decision = deliver | send(port: Port, reason: Reason) | drop

// What a table has to say about one label. The landmark is the one that the label names.
pub data Lookup {
  is_destination: Bool,
  cluster_port: Port?,
  is_landmark: Bool,
  landmark_port: Port?,
}

pub fn decide(table: Table, label: Label) -> Decision uses nothing {
  choose(look_up(table, label), label)
}

pub fn choose(lookup: Lookup, label: Label) -> Decision {
  if lookup.is_destination { return :deliver }
  if lookup.cluster_port is some(port) { return :send(port, :cluster) }
  home = label.home else return :drop
  if lookup.is_landmark { return :send(home.port_down, :down) }
  port = lookup.landmark_port else return :drop
  :send(port, :up)
}

// Whether the lookup is what was put in the table for this label.
pub spec fn is_lookup(contents: Contents, label: Label, lookup: Lookup) -> Bool {
  lookup.is_destination == (contents.header.router == label.router)
    and contents.is_cluster_port(label.router, lookup.cluster_port)
    and if label.home is some(home) {
      lookup.is_landmark == (contents.header.own_landmark == home.landmark)
        and lookup.landmark_port == contents.port_toward(home.landmark)
    }
}

pub fn look_up(table: Table, label: Label) -> Lookup {
  claim if table.is_complete() { is_lookup(table.contents, label, result) }

  header = table.header()
  Lookup {
    is_destination: header.router == label.router,
    cluster_port: table.cluster_port(label.router),
    is_landmark: label.home is some(home) and header.own_landmark == home.landmark,
    landmark_port: if label.home is some(home) { table.landmark_port(home.landmark) } else { none },
  }
}
