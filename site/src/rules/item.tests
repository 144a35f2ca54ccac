import ./drawing { draw_path, make_place }
import ./edits { node_on, post, with_signs }
import ./geometry { Peg }
import ./network { Network }
import ./random_sites { Step }
import ./routes { routes_to }
import ./sites { buses, cafe, middle, three_ways }

test "the nearer of a sign and a node is picked, and either comes before a path" {
  plan = with_signs(three_ways(), [post(-3, 0, 180)])
  expect item_at(plan, Spot { x: -2.0, y: 0.0 }, 3.0) == :sign(1)
  expect item_at(plan, Spot { x: -1.0, y: 0.0 }, 3.0) == :node(middle)
  expect item_at(plan, Spot { x: 1.0, y: 20.0 }, 3.0) == :path(Link(middle, buses))
  expect item_at(plan, Spot { x: 20.0, y: 20.0 }, 3.0) is none
}

test "removing a path removes a bare end, but not a place" {
  var plan = with_signs(three_ways(), [])
  plan.network.remove_place(cafe)
  for end in [buses, cafe] { Item.path(Link(middle, end)).remove_from(edit plan) }
  expect Item.node(buses).is_in(plan) and not Item.node(cafe).is_in(plan)
}

test "a node that's moved onto a path or a node joins it" {
  var plan = with_signs(three_ways(), [])
  Item.node(buses).shift(edit plan, 20, -40)
  expect plan.network.neighbors(buses).sorted() == [middle, cafe]
  Item.node(buses).shift(edit plan, -19, 0)
  expect plan.network.place_named("Buses") == middle
}

// The way from the fork to the café has a flight of stairs, which starts 20 m along it.
fn with_flight(meters: Int) -> Plan {
  var network = three_ways()
  draw_path(edit network, Peg { x: 20, y: 0 }, Peg { x: 20 + meters, y: 0 }, :stairs)
  with_signs(network, [])
}

test "a flight of 3 m that's shortened by a meter is still stairs" {
  var plan = with_flight(3)
  top = node_on(plan.network, 23, 0)
  Item.node(top).shift(edit plan, -1, 0)
  expect plan.network == with_flight(2).network
}

type Flight = Int where 1 <= it <= 6
type Nudge = Int where -4 <= it <= 4

test "moving points never does away with stairs" (meters: Flight, moves: List<(u8, Nudge, Nudge)>) {
  var plan = with_flight(meters)
  for (pick, east, south) in moves {
    nodes = plan.network.nodes.keys()
    Item.node(nodes[pick % nodes.size]).shift(edit plan, east, south)
    expect plan.network.paths.values().has(:stairs)
  }
}

// Flights are drawn in any order along one path, and a side path's end is dropped among them.
test "an end that's dropped within 2 m of a point joins the nearest" (
  flights: [(Nudge, Nudge); 2],
  x: Nudge,
  y: Nudge,
) {
  var plan = Plan { network: Network() }
  draw_path(edit plan.network, Peg { x: 0, y: 20 }, Peg { x: 0, y: -20 }, :level)
  for (foot, top) in flights {
    draw_path(edit plan.network, Peg { x: 0, y: foot }, Peg { x: 0, y: top }, :stairs)
  }

  square = plan.network.nodes.values().map(peg => (peg.x - x).pow(2) + (peg.y - y).pow(2)).min()
  if (square else 0) > 4 { return }
  draw_path(edit plan.network, Peg { x: 30, y: 0 }, Peg { x: 15, y: 0 }, :level)
  (far, end) = (node_on(plan.network, 30, 0), node_on(plan.network, 15, 0))
  Item.node(end).shift(edit plan, x - 15, y)
  [joined] =
    plan.network.neighbors(far).map(node => plan.network.nodes[node]) else panic("one path")
  expect joined.x == 0 and x.pow(2) + (joined.y - y).pow(2) == square
}

test "an end or a bend that's dropped on the edge of a path joins it" {
  for is_bend in [false, true] {
    var plan = with_signs(three_ways(), [])
    draw_path(edit plan.network, Peg { x: 40, y: 0 }, Peg { x: 20, y: 25 }, :level)
    if is_bend {
      draw_path(edit plan.network, Peg { x: 20, y: 25 }, Peg { x: 40, y: 40 }, :level)
    }

    node = node_on(plan.network, 20, 25)
    Item.node(node).shift(edit plan, -18, 0)
    expect plan.network.nodes[node] == Peg { x: 0, y: 25 }
    expect plan.network.neighbors(node).has(buses) and plan.network.neighbors(node).has(middle)
  }
}

// The ends whose gravel overlaps a path that they don't lead to, either directly or within that
// overlap. Paths are drawn 2.4 m wide.
fn unjoined_ends(network: Network) -> List<NodeId> {
  network.nodes.keys().filter(end => {
    [next] = network.neighbors(end) else return false
    var patch = copy network
    for node in network.nodes.keys() {
      if network.segment(end, node).length() >= 2.4 { patch.remove_node(node) }
    }

    near = routes_to(patch, end, false).hops.keys() + [next]
    network.paths.any((link, _) => {
      not near.any(node => link.touches(node))
        and network.line_of(link).distance_to(network.spot(end)) < 2.4
    })
  })
}

// The ground is only 30 m across, so that paths often touch.
test "no end of a path is left touching another without joining it" (steps: List<Step>) {
  set_time_limit(120s)
  var plan = Plan { network: Network() }
  for step in steps[..min(steps.size, 12)] {
    step.apply(edit plan, 0, 30)
    expect unjoined_ends(plan.network).is_empty()
  }
}

test "a short flight to a place isn't folded into the path that it leaves" {
  var network = three_ways()
  draw_path(edit network, Peg { x: 20, y: 0 }, Peg { x: 20, y: 1 }, :stairs)
  draw_path(edit network, Peg { x: 20, y: 1 }, Peg { x: 20, y: 2 }, :stairs)
  expect network.neighbors(make_place(edit network, Peg { x: 20, y: 2 })).size == 1
  expect network.paths.values().count(surface => surface == :stairs) == 2
}
