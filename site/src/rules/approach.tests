import ./geometry { Peg }
import ./sites { buses, middle, three_ways }

test "an approach goes back round a gentle bend, but not a sharp one" {
  for (x, expected) in [(3, 8), (20, 3)] {
    var network = three_ways()
    network.move_node(buses, Peg { x: 0, y: 3 })
    end = network.add_node(Peg { x, y: 7 })
    network.remove_place(buses)
    network.join(end, buses, :level)
    expect paces_before(network, buses, middle, :last_choice).size == expected
  }
}
