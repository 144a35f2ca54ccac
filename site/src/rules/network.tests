import ./random_sites { Sketch }
import ./sites { buses, cafe, falls, middle, three_ways }

test "a fork is where three paths meet, or a place with two" {
  var network = three_ways()
  expect network.forks() == [middle]
  network.join(falls, cafe, :stairs)
  expect network.forks() == [middle, falls, cafe]
  network.remove_place(cafe)
  expect network.forks() == [middle, falls]
}

test "joining two nodes again changes their one path" {
  var network = three_ways()
  network.join(cafe, middle, :stairs)
  network.join(cafe, cafe, :level)
  expect network.paths.size == 3 and network.surface(middle, cafe) == :stairs
}

test "a node takes its paths and its place with it" {
  var network = three_ways()
  network.remove_node(buses)
  expect network.neighbors(middle) == [falls, cafe] and network.place_named("Buses") is none
  expect network.add_node(Peg { x: 9, y: 9 }) == 5
}

test "two nodes never share a peg" {
  var network = three_ways()
  expect network.add_node(Peg { x: 40, y: 0 }) == cafe
  network.move_node(buses, Peg { x: 40, y: 0 })
  expect network == three_ways()
}

test "a place can keep its own name, but can't take another's" {
  var network = three_ways()
  expect not network.set_place(buses, Place { name: "CAFÉ" })
  expect network.set_place(cafe, Place { name: "CAFÉ" })
}

test "a network reads back from JSON" (sketch: Sketch) {
  expect json.decode<Network>(json.encode(sketch.network())) == sketch.network()
}

test "a path to a missing node can't be read from JSON" {
  text = json.encode(three_ways()).replace(`"high":4`, `"high":9`)
  expect json.try_decode<Network>(text) is none
}

test "two places with one name, or a point that's off the site, can't be read from JSON" {
  text = json.encode(three_ways())
  expect json.try_decode<Network>(text.replace("Falls", "Foss")) is not none
  expect json.try_decode<Network>(text.replace("Falls", "BUSES")) is none
  expect json.try_decode<Network>(text.replace("-40", "-2001")) is none
}
