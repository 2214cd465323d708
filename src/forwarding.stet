// What a router does with a packet. It sees its own table and the packet's label, and nothing else.
import ./label { Label }
import ./network { Port }
import ./routing_table { Table }

// Why a port was chosen: the destination is in this router's cluster, or the packet is on its way
// up to the destination's landmark, or this router is that landmark.
pub type Reason = cluster | up | down

pub type Decision = deliver | send(port: Port, reason: Reason) | drop

pub fn decide(table: Table, label: Label) -> Decision uses nothing {
  header = table.header()
  if header.router == label.router { return :deliver }
  if table.cluster_port(label.router) is some(port) { return :send(port, :cluster) }
  home = label.home else return :drop
  if header.own_landmark == home.landmark { return :send(home.port_down, :down) }
  port = table.landmark_port(home.landmark) else return :drop
  :send(port, :up)
}
