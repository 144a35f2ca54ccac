import ./edits { with_signs }
import ./sites { buses, cafe, falls, middle, three_ways }

test "a path that starts beside another forks from it" {
  var network = three_ways()
  start = snap(network, Spot { x: 1.6, y: 20.2 }, 2.0)
  draw_path(edit network, start, Peg { x: 30, y: 20 }, :level)
  expect network.forks().map(fork => network.nodes[fork].y) == [0, 20]
}

test "a new place gets a name that's free, and an old one keeps its own" {
  var network = three_ways()
  _ = network.set_place(falls, Place { name: "Place 4" })
  node = make_place(edit network, Peg { x: 20, y: 0 })
  expect network.places[node].name == "Place 5" and network.neighbors(node).size == 2
  expect make_place(edit network, Peg { x: 0, y: 40 }) == buses
  expect network.places[buses].name == "Buses"
}

test "a new sign faces the walkers who need it" {
  (plan, at) = (with_signs(three_ways(), []), Peg { x: -3, y: 0 })
  expect aimed_sign(plan, [Approach { from: buses, at: middle }], at).facing == 180
  expect aimed_sign(plan, [Approach { from: falls, at: middle }], at).facing == 0
}

test "a building fills the box that was dragged" {
  area = dragged_area(:building, Peg { x: 0, y: 0 }, Peg { x: 6, y: 20 })
  expect area.corners().map(corner => (corner.peg().x, corner.peg().y)).sorted()
    == [(0, 0), (0, 20), (6, 0), (6, 20)]
}

test "a press on a path's edge means that path, however far the map is zoomed in" {
  expect snap(three_ways(), Spot { x: 1.1, y: 20.2 }, 0.3) == Peg { x: 0, y: 20 }
}

test "a path that's drawn past the end of another, and touches it, joins it" {
  var network = three_ways()
  draw_path(edit network, Peg { x: 42, y: -20 }, Peg { x: 42, y: 20 }, :level)
  expect network.nodes[cafe] == Peg { x: 42, y: 0 } and network.neighbors(cafe).size == 3
}
