import ./approach { Approach }
import ./face { Reading }
import ./geometry { Peg }

const hub = 1

// Node 2 is on the first bearing from the hub, node 3 on the second, and so on.
fn star(bearings: [Bearing]) -> Network {
  var network = Network()
  _ = network.add_node(Peg { x: 0, y: 0 })
  for bearing in bearings {
    end = network.add_node(network.spot(hub).moved(bearing, 500.0).peg())
    network.join(hub, end, :level)
  }

  network
}

fn read_heading(headings: [Bearing]) -> Face {
  readings = headings.map(heading => Reading {
    approach: Approach { from: none, at: hub },
    headings: [heading],
    spots: [],
  })

  Face { sign: 1, side: :front, fork: hub, readings }
}

test "the path east is on the right going north, and on the left going south" {
  network = star([90, 0, 180, 270])
  expect arrow_toward(network, read_heading([0]), 2) == :right
  expect arrow_toward(network, read_heading([180]), 2) == :left
  expect arrow_toward(network, read_heading([90]), 2) == :ahead
  expect arrow_toward(network, read_heading([270]), 2) == :back
  expect arrow_toward(network, read_heading([315]), 2) == :sharp_right
  expect arrow_toward(network, read_heading([225]), 2) == :sharp_left
}

test "neither side of a narrow fork is called straight on" {
  network = star([350, 12, 180])
  expect follow(network, hub, 0, :ahead) is none
  expect arrow_toward(network, read_heading([0]), 2) == :bear_left
  expect arrow_toward(network, read_heading([0]), 3) == :bear_right
}

test "no arrow picks out the middle of three close paths" {
  expect arrow_toward(star([0, 350, 10, 180]), read_heading([0]), 2) is none
}

test "a face gets no arrow that two of its readers would take differently" {
  expect arrow_toward(star([0, 90, 180, 270]), read_heading([0, 90]), 2) is none
}
