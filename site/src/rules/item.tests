import ./drawing { draw_path }
import ./geometry { Peg }
import ./sites { buses, cafe, middle, post, three_ways, with_signs }

test "the nearer of a sign and a node is picked, and either comes before a path" {
  plan = with_signs(three_ways(), [post(-3, 0, 180)])
  expect item_at(plan, Spot { x: -2.0, y: 0.0 }, 3.0) == :sign(1)
  expect item_at(plan, Spot { x: -1.0, y: 0.0 }, 3.0) == :node(middle)
  expect item_at(plan, Spot { x: 1.0, y: 20.0 }, 3.0) == :path(Link(middle, buses))
  expect item_at(plan, Spot { x: 20.0, y: 20.0 }, 3.0) is none
}

test "removing a path removes a bare end, but not a place" {
  var plan = with_signs(three_ways(), [])
  plan.network.remove_place(cafe)
  for end in [buses, cafe] { Item.path(Link(middle, end)).remove_from(edit plan) }
  expect Item.node(buses).is_in(plan) and not Item.node(cafe).is_in(plan)
}

test "a node that's moved onto a path or a node joins it" {
  var plan = with_signs(three_ways(), [])
  Item.node(buses).shift(edit plan, 20, -40)
  expect plan.network.neighbors(buses).sorted() == [middle, cafe]
  Item.node(buses).shift(edit plan, -19, 0)
  expect plan.network.place_named("Buses") == middle
}

// The way from the fork to the café has a flight of stairs, which starts 20 m along it.
fn with_flight(meters: Int) -> Plan {
  var network = three_ways()
  draw_path(edit network, Peg { x: 20, y: 0 }, Peg { x: 20 + meters, y: 0 }, :stairs)
  with_signs(network, [])
}

test "a flight of 3 m that's shortened by a meter is still stairs" {
  var plan = with_flight(3)
  top = plan.network.node_at(Peg { x: 23, y: 0 }) else panic("it was drawn")
  Item.node(top).shift(edit plan, -1, 0)
  expect plan.network == with_flight(2).network
}

type Flight = Int where 1 <= it <= 6
type Nudge = Int where -4 <= it <= 4

test "moving points never does away with stairs" (meters: Flight, moves: List<(u8, Nudge, Nudge)>) {
  var plan = with_flight(meters)
  for (pick, east, south) in moves {
    nodes = plan.network.nodes.keys()
    Item.node(nodes[pick % nodes.size]).shift(edit plan, east, south)
    expect plan.network.paths.values().has(:stairs)
  }
}

test "an end or a bend that's dropped on the edge of a path joins it" {
  for is_bend in [false, true] {
    var plan = with_signs(three_ways(), [])
    draw_path(edit plan.network, Peg { x: 40, y: 0 }, Peg { x: 20, y: 25 }, :level)
    if is_bend {
      draw_path(edit plan.network, Peg { x: 20, y: 25 }, Peg { x: 40, y: 40 }, :level)
    }

    node = plan.network.node_at(Peg { x: 20, y: 25 }) else panic("it was drawn")
    Item.node(node).shift(edit plan, -18, 0)
    expect plan.network.nodes[node] == Peg { x: 0, y: 25 }
    expect plan.network.neighbors(node).has(buses) and plan.network.neighbors(node).has(middle)
  }
}
