// The promises are proved. This tries them another way, with a visitor who shares none of the
// angles or the routes, and shows that they aren't kept just by leaving the signs blank.
import ./face { Reading }
import ./plan { Plan }
import ./remedy { close_all_gaps }
import ./signage { Board, Line }
import ./sites { Sketch, two_forks, with_signs }

// The neighbor that lies most nearly where the arrow points, for someone who has come from `from`.
fn obey(plan: Plan, board: Board, line: Line, from: NodeId?) -> NodeId {
  (network, fork) = (plan.network, plan.network.spot(board.face.fork))
  (tail, head) = if from is some(node) {
    (network.spot(node), fork)
  } else {
    (fork, plan.signs[board.face.sign].at.spot())
  }

  (x, y, turn) = (head.x - tail.x, head.y - tail.y, F64(line.arrow.turn).to_radians())
  (aim_x, aim_y) = (x * turn.cos() - y * turn.sin(), x * turn.sin() + y * turn.cos())
  best = network.neighbors(board.face.fork).max_by(node => {
    end = network.spot(node)
    ((end.x - fork.x) * aim_x + (end.y - fork.y) * aim_y) / fork.distance_to(end)
  })

  best else panic("a fork has paths")
}

fn next_node(plan: Plan, signage: Signage, place: NodeId, from: NodeId, at: NodeId) -> NodeId? {
  for board in signage.boards {
    line = board.lines.first_where(each => each.place == place) else continue
    if board.face.is_read_on(Approach { from, at }) { return obey(plan, board, line, from) }
  }

  [only] = plan.network.neighbors(at).filter(node => node != from) else return none
  only
}

fn arrives(plan: Plan, signage: Signage, board: Board, line: Line, reading: Reading) -> Bool {
  var from = board.face.fork, at = obey(plan, board, line, reading.from)
  for _ in 0..plan.network.nodes.size {
    if plan.network.places[line.place].is_step_free and plan.network.surface(from, at) == :stairs {
      return false
    }

    if at == line.place { return true }
    (from, at) = (at, next_node(plan, signage, line.place, from, at) else return false)
  }

  false
}

// Whether each reader of each line arrives, once the site is signed and one sign has blown down.
fn arrivals(take plan: Plan, fallen: Int) -> List<Bool> {
  close_all_gaps(edit plan)
  plan.signs.retain((id, _) => id != fallen)
  signage = Signage(plan)
  signage.boards.flat_map(board => board.lines.flat_map(line => {
    board.face.readings.map(reading => arrives(plan, signage, board, line, reading))
  }))
}

test "a signed site has arrows to follow" {
  results = arrivals(with_signs(two_forks(), []), 0)
  expect results.size >= 16 and not results.has(false)
}

test "whoever follows an arrow arrives" (sketch: Sketch, fallen: u8) {
  set_time_limit(120s)
  expect not arrivals(with_signs(sketch.network(), []), fallen % 8).has(false)
}
