import ./random_sites { Sketch }
import ./sites { buses, cafe, middle, three_ways }

test "crossing paths get a fork, and each keeps its surface" {
  var network = three_ways()
  west = network.add_node(Peg { x: -10, y: 20 })
  east = network.add_node(Peg { x: 10, y: 20 })
  network.join(west, east, :stairs)
  knit(edit network)
  crossing = network.node_at(Peg { x: 0, y: 20 }) else panic("no junction")
  expect network.neighbors(crossing).size == 4 and network.surface(middle, buses) is none
  expect network.surface(crossing, east) == :stairs and network.surface(crossing, buses) == :level
}

test "stairs that are drawn along part of a path replace that part" {
  var network = three_ways()
  foot = network.add_node(Peg { x: 10, y: 0 })
  head = network.add_node(Peg { x: 20, y: 0 })
  network.join(foot, head, :stairs)
  knit(edit network)
  expect network.paths.size == 5 and network.surface(foot, head) == :stairs
}

test "a place merges into a fork, but not into another place" {
  var network = three_ways()
  expect not merge(edit network, cafe, buses) and merge(edit network, cafe, middle)
  expect network.place_named("Café") == middle and network.paths.size == 2
}

test "no crossing is left without a junction" (sketch: Sketch) {
  set_time_limit(120s)
  var network = sketch.network()
  knit(edit network)
  paths = network.paths.keys().map(link => network.line_of(link))
  expect paths.all(path => paths.all(other => path.crossing(other) is none))
}
