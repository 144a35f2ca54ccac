// Where the signs and the trips go once paths are marked.
import ./answers { good_trips, lines_on }
import ./edits { Ends, give_range, link_at, node_named, with_marks }
import ./geometry { Peg }
import ./place { Place }
import ./plan { Plan }
import ./signage { Signage }
import ./sites {
  direct_path, east_leg, gate_path, marked_site, north_leg, signed_example, two_ways_to_falls,
  west_leg,
}
import ./survey { Survey }
import ./trip { Trip }
import ./words { approach_name, place_names }

// Every line on every face, such as "1 right: Falls 100 m".
fn wording(plan: Plan) -> List<Text> {
  signage = Signage(plan)
  signage.boards.flat_map(board => {
    lines_on(signage, board, :in_full).map(line => "{board.face.sign} {line}")
  })
}

fn trips_along(plan: Plan, path: Ends) -> Int {
  Survey(plan).trips_along(link_at(plan.network, path))
}

fn trip_to_falls(plan: Plan) -> Trip {
  falls = node_named(plan.network, "Falls")
  Survey(plan).trips.first_where(trip => trip.to == falls) else panic("every trip is walked")
}

fn gaps(plan: Plan) -> List<Text> {
  Survey(plan).gaps.map(gap => {
    "{approach_name(plan.network, gap.approach)}: {place_names(plan.network, gap.places)}"
  })
}

test "marking the example's stairs sends one trip round, and changes one line" {
  stairs = (Peg { x: 56, y: 42 }, Peg { x: 74, y: 36 })
  (before, after) = (signed_example(), with_marks(signed_example(), [stairs]))
  expect trips_along(before, stairs) == 1 and trips_along(after, stairs) == 0
  (was, now) = (wording(before), wording(after))
  expect was.filter(line => not now.has(line)) == ["13 bear right: Café 87 m"]
  expect now.filter(line => not was.has(line)) == ["13 bear left: Café 96 m"]
  expect good_trips(after) == 42
}

test "marking a path that can't be avoided changes no line and no trip" {
  a_to_b = (Peg { x: 52, y: 104 }, Peg { x: 64, y: 76 })
  plan = with_marks(signed_example(), [a_to_b])
  expect wording(plan) == wording(signed_example())
  expect good_trips(plan) == 42 and trips_along(plan, a_to_b) == 20
}

test "the sign, the trips and the unsigned decision all go round a marked path" {
  (before, after) = (two_ways_to_falls(), marked_site([direct_path]))
  expect wording(before) == ["1 straight on: Falls 40 m"]
  expect wording(after) == ["1 right: Falls 100 m"]
  expect trip_to_falls(after).meters == 140.0 and trips_along(after, direct_path) == 0
  expect gaps(before) == ["Falls, setting out: Gate", "Fork A, from the north: Gate"]
  expect gaps(after) == ["Falls, setting out: Gate", "Fork A, from the east: Gate"]
}

test "the way with the fewest marked meters is taken" {
  expect wording(marked_site([direct_path, east_leg])) == ["1 right: Falls 100 m"]
  expect wording(marked_site([direct_path, east_leg, west_leg])) == ["1 straight on: Falls 40 m"]
}

test "when the marked meters tie, the shorter way is taken" {
  plan = marked_site([direct_path, north_leg])
  expect wording(plan) == ["1 straight on: Falls 40 m"] and trips_along(plan, direct_path) == 2
}

test "a range goes by the meters of the way round a marked path" {
  var plan = two_ways_to_falls()
  give_range(edit plan, "Falls", 60)
  expect wording(plan) == ["1 straight on: Falls 40 m"]
  plan = with_marks(plan, [direct_path])
  expect wording(plan).is_empty() and trip_to_falls(plan).is_signed_only_near_the_end()
}

test "which place gets a line goes by the meters of the way round a marked path" {
  var plan = Plan { ..two_ways_to_falls(), line_limit: :at_most(1) }
  corner = plan.network.add_node(west_leg.0)
  _ = plan.network.set_place(corner, Place { name: "Hut" })
  expect wording(plan) == ["1 straight on: Falls 40 m"]
  expect wording(with_marks(plan, [direct_path])) == ["1 right: Hut 70 m"]
}

test "people who come along a marked path read signs as on any other" {
  expect wording(marked_site([gate_path, direct_path])) == ["1 right: Falls 100 m"]
}

fn with_stairs_to_step_free_falls(take plan: Plan, path: Ends) -> Plan {
  (link, falls) = (link_at(plan.network, path), plan.network.add_node(direct_path.1))
  plan.network.join(link.low, link.high, :stairs)
  _ = plan.network.set_place(falls, Place { name: "Falls", is_step_free: true })
  plan
}

test "a step-free place is signed along a marked path sooner than by stairs" {
  plan = with_stairs_to_step_free_falls(marked_site([direct_path]), north_leg)
  expect wording(plan) == ["1 straight on: Falls 40 m"] and trip_to_falls(plan).meters == 80.0
}

test "someone with no step-free way keeps off a marked path too" {
  plan = with_stairs_to_step_free_falls(
    with_stairs_to_step_free_falls(marked_site([direct_path]), direct_path),
    north_leg,
  )

  expect trip_to_falls(plan).lacks_step_free_way and trip_to_falls(plan).meters == 140.0
}
