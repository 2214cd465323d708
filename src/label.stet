// What a packet carries to say where it's going.
import ./bits { width_for }
import ./network { Port, Router }

// A router's nearest landmark, and the landmark's port that leads down to it. The port is 0 if the
// router is that landmark.
pub data Home { landmark: Int, port_down: Port }

// A router has no home if there's no landmark in its part of the network.
pub data Label { router: Router, home: Home? }

// The size of a label, if all of a network's labels have the same three fields.
pub fn bits_needed(labels: [Label]) -> Int {
  var landmark_count = 0, port_count = 0
  for label in labels {
    home = label.home else continue
    landmark_count = max(landmark_count, home.landmark + 1)
    port_count = max(port_count, Int(home.port_down) + 1)
  }

  homeless = Int(labels.any(label => label.home is none))
  width_for(labels.size) + width_for(landmark_count + homeless) + width_for(port_count)
}

test "a label has room for the router, any landmark or none, and the highest port" {
  homes = [(0, 0), (1, 0), (1, 4), (0, 1)].map(((landmark, port)) => Home {
    landmark,
    port_down: Port(port),
  })

  labels = List.filled_by(4, i => Label { router: Router(i), home: homes[i] })
  expect bits_needed(labels) == 2 + 1 + 3
  expect bits_needed(labels + [Label { router: 4, home: none }]) == 3 + 2 + 3
  expect bits_needed([Label { router: 0, home: none }, Label { router: 1, home: none }]) == 1
}
