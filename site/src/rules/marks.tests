// What becomes of a path's mark as the plan is edited and saved.
import json
import ./drawing { draw_path }
import ./edits { drag_node, link_at, with_marks }
import ./geometry { Peg }
import ./item { Item }
import ./network { Surface }
import ./plan { Plan, read_plan }
import ./random_sites { Step, partly_marked }
import ./sites {
  direct_path, east_leg, gate_path, marked_site, north_leg, two_ways_to_falls, west_leg,
}

// Each marked path, as in "0,-40 0,0".
fn marks(plan: Plan) -> List<Text> {
  plan.network.marked
    .map(link => {
      pegs = [link.low, link.high].map(node => plan.network.nodes[node])
      pegs.sorted_by(peg => (peg.x, peg.y)).map(peg => "{peg.x},{peg.y}").join(" ")
    })
    .sorted()
}

test "both halves of a split path are marked, and the new path isn't, in a saved copy too" {
  var plan = marked_site([direct_path])
  draw_path(edit plan.network, Peg { x: 0, y: -20 }, Peg { x: -10, y: -20 }, :level)
  expect marks(plan) == ["0,-20 0,0", "0,-40 0,-20"] and plan.network.paths.size == 7
  expect read_plan(json.encode(plan)) == plan
}

test "a mark stays when its path is moved, given stairs or drawn over" {
  var plan = marked_site([north_leg])
  link = link_at(plan.network, north_leg)
  for surface in [Surface.stairs, Surface.level] {
    plan.network.join(link.low, link.high, surface)
    expect marks(plan) == ["30,-40 30,0"]
  }

  drag_node(edit plan, north_leg.0, Peg { x: 30, y: 10 })
  expect marks(plan) == ["30,-40 30,10"]
  draw_path(edit plan.network, Peg { x: 30, y: -20 }, Peg { x: 30, y: 30 }, :stairs)
  expect marks(plan) == ["30,-20 30,10", "30,-40 30,-20"]
}

// The second way is folded onto the direct path, a corner at a time.
test "two paths that become one are marked if either was" {
  for marked in [direct_path, north_leg, east_leg, west_leg] {
    var plan = marked_site([marked])
    drag_node(edit plan, north_leg.0, direct_path.0)
    drag_node(edit plan, north_leg.1, direct_path.1)
    expect plan.network.paths.size == 2 and marks(plan) == ["0,-40 0,0"]
  }
}

test "a fork that's merged with a bend keeps that way marked, and no other" {
  var plan = marked_site([east_leg])
  drag_node(edit plan, east_leg.0, east_leg.1)
  expect plan.network.paths.size == 4 and marks(plan) == ["30,-40 30,0"]
}

test "a path that's merged away between two forks, or at a dead end, takes its mark with it" {
  spur = (east_leg.1, Peg { x: 50, y: 0 })
  var plan = two_ways_to_falls()
  draw_path(edit plan.network, spur.0, spur.1, :level)
  var between_forks = with_marks(plan, [east_leg])
  drag_node(edit between_forks, east_leg.0, east_leg.1)
  expect between_forks.network.paths.size == 5 and marks(between_forks).is_empty()

  tip = (spur.1, Peg { x: 70, y: 0 })
  draw_path(edit plan.network, tip.0, tip.1, :level)
  var dead_end = with_marks(plan, [tip])
  drag_node(edit dead_end, tip.1, tip.0)
  expect dead_end.network.paths.size == 6 and marks(dead_end).is_empty()
}

test "a path that's deleted and drawn again isn't marked" {
  for deletes_the_end in [false, true] {
    var plan = marked_site([gate_path, west_leg])
    link = link_at(plan.network, west_leg)
    item: Item = if deletes_the_end { :node(link.high) } else { :path(link) }
    item.remove_from(edit plan)
    draw_path(edit plan.network, west_leg.0, west_leg.1, :level)
    expect marks(plan) == ["0,0 0,40"]
  }
}

test "a saved plan that lists no marks opens, and one that marks a missing path is refused" {
  text = json.encode(marked_site([gate_path]))
  field = `,"marked":[{"low":1,"high":2}]`
  expect text.contains(field)
  expect read_plan(text.replace(field, "")) == two_ways_to_falls()
  expect read_plan(text.replace(field, `,"marked":[{"low":1,"high":3}]`)) is none
}

test "marks don't change how paths are joined, and no edit makes one" (
  steps: List<Step>,
  seed: u32,
) {
  var plain = two_ways_to_falls(), marked = partly_marked(two_ways_to_falls(), seed)
  for step in steps[..min(steps.size, 6)] {
    step.apply(edit plain, -40, 40)
    step.apply(edit marked, -40, 40)
    expect marks(plain).is_empty()
    expect marked.network.nodes == plain.network.nodes
      and marked.network.paths == plain.network.paths
  }
}

test "where every path is marked, no move, crossing or merge leaves one unmarked" (
  steps: List<Step>,
) {
  var plan = marked_site([gate_path, direct_path, east_leg, north_leg, west_leg])
  for step in steps[..min(steps.size, 6)] {
    if step is not :draw(_, _, _, _, _) { step.apply(edit plan, -40, 40) }
    expect plan.network.marked.size == plan.network.paths.size
  }
}
