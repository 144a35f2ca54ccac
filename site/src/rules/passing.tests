// A place with two paths is a fork for those who set out from it, but not for those who pass it.
import ./answers { good_trips, lines_on }
import ./area { Area }
import ./edits { add_place, bend, node_on, post, with_signs }
import ./eyes
import ./face { all_faces }
import ./geometry { Bearing, Peg }
import ./plan { Plan }
import ./random_sites { with_benches }
import ./remedy { close_all_gaps }
import ./sign { Sign }
import ./signage { Signage }
import ./sites { buses, middle, signed_example, stairs_straight_on, three_ways }
import ./survey { Survey }

// The lines that are read on the way into a fork, by someone who passes the place before it.
fn read_by_passers(plan: Plan, place: Peg, fork: Peg) -> List<Text> {
  (from, at) = (node_on(plan.network, place.x, place.y), node_on(plan.network, fork.x, fork.y))
  var bare = copy plan
  bare.network.remove_place(from)
  signage = Signage(plan)
  signage.boards
    .filter(board => {
      sign = plan.signs[board.face.sign]
      not eyes.read_from(bare, sign, board.face.side, from, at, :perhaps).is_empty()
    })
    .flat_map(board => lines_on(signage, board, :in_full))
}

test "a bench before a fork doesn't make a sign point the café up the stairs" {
  var plan = with_signs(stairs_straight_on(), [post(-3, 4, 180)])
  add_place(edit plan.network, "Bench", 0, 6)
  close_all_gaps(edit plan)
  expect good_trips(plan) == 12
  lines = read_by_passers(plan, Peg { x: 0, y: 6 }, Peg { x: 0, y: 0 })
  expect lines.filter(line => line.contains("Café")) == ["right: Café 40 m"]
}

test "a place before the example's first fork doesn't send people from the buses to the car park" {
  var plan = signed_example()
  add_place(edit plan.network, "Bench", 45, 104)
  close_all_gaps(edit plan)
  lines = read_by_passers(plan, Peg { x: 45, y: 104 }, Peg { x: 52, y: 104 })
  expect lines.has("bear left: Waterfall 93 m")
  for name in ["Waterfall", "Café", "Toilets", "Campsite", "Clifftop"] {
    expect not lines.any(line => line.starts_with("straight on: {name}"))
  }
}

// How each face is read on the way into the middle fork, whichever fork it serves.
fn readings_at_middle(plan: Plan) -> List<Text> {
  all_faces(plan).flat_map(face => {
    (face.readings + face.stray_readings).filter(each => each.approach.at == middle).map(each => {
      headings = each.headings.map(heading => "{heading}").join(" ")
      "Sign {face.sign} from {each.approach.from else 0}: {each.spots.size} m, {headings}, {each.has_stairs_past_sign}"
    })
  })
}

type Across = Int where -3 <= it <= 3
type Stride = Int where 1 <= it <= 6
type Offset = Int where -8 <= it <= 8

// The way from the buses wanders, and may jog in its last meters.
test "a face is read on the way into a fork just as if the places that are passed weren't there" (
  legs: [(Across, Stride, Bool); 3],
  posts: [(Offset, Offset, Bearing); 6],
  benches: u32,
) {
  var network = three_ways(), last = middle, y = 0
  for (x, stride, has_stairs) in legs {
    y += stride
    bend(edit network, last, buses, Peg { x, y })
    next = node_on(network, x, y)
    if has_stairs { network.join(last, next, :stairs) }
    last = next
  }

  bare =
    with_signs(network, posts.map(((east, south, facing)) => post(east, south, 135 + facing / 4)))
  expect readings_at_middle(with_benches(bare, benches)) == readings_at_middle(bare)
}

// The sign serves the fork, but a hut hides it from the last 6 m of the path.
test "a face that's read only before a place has the right arrows, but doesn't sign the fork" {
  var plan = with_signs(stairs_straight_on(), [Sign { ..post(-4, 0, 180), letter_mm: 100 }])
  plan.areas.push(Area {
    ground: :building,
    from: Peg { x: -2, y: 0 },
    to: Peg { x: -2, y: 2 },
    width: 2,
  })

  add_place(edit plan.network, "Bench", 0, 6)
  expect read_by_passers(plan, Peg { x: 0, y: 6 }, Peg { x: 0, y: 0 }).has("right: Café 40 m")
  bench = plan.network.place_named("Bench")
  from_bench = Survey(plan).trips.filter(trip => trip.from == bench and trip.decisions.size == 2)
  expect from_bench.map(trip => trip.decisions[1].verdict) == [:nothing_to_read, :nothing_to_read]
}

test "a place that's 7 m from another doesn't keep Fix all from signing either" {
  var plan = Plan { ..signed_example(), line_limit: :unlimited }
  add_place(edit plan.network, "Bench", 39, 70)
  close_all_gaps(edit plan)
  expect good_trips(plan) == 8 * 7
}
