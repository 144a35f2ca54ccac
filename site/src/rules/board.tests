// What's left on the faces once they have limits, and places have ranges.
import ./answers { good_trips, lines_on }
import ./cause { left_off }
import ./edits { give_range, make_main, node_named }
import ./geometry { Peg }
import ./line_limit { LineCount }
import ./place { Name, Place }
import ./plan { Plan, SignId }
import ./signage { Signage }
import ./sites { gate_and_two_ways, signed_example }
import ./survey { Survey }
import ./words { approach_name, explain, place_names }

// The places on each face of a sign, as they're painted.
fn names(plan: Plan, sign: SignId) -> List<Text> {
  signage = Signage(plan)
  boards = signage.boards.filter(board => board.face.sign == sign)
  boards.map(board => lines_on(signage, board, :name_only).join(", "))
}

fn no_room_for(plan: Plan, sign: SignId) -> List<Text> {
  signage = Signage(plan)
  boards = signage.boards.filter(board => board.face.sign == sign)
  boards.map(
    board => place_names(plan.network, left_off(signage, board).get(:no_room(sign)) else [])
  )
}

fn signs_naming(plan: Plan, name: Str) -> List<SignId> {
  place = node_named(plan.network, name)
  Signage(plan).boards.filter(board => board.names(place)).map(board => board.face.sign)
}

fn gaps_for(plan: Plan, name: Str) -> List<Text> {
  place = node_named(plan.network, name)
  Survey(plan).gaps.filter(gap => gap.places.has(place)).map(gap => {
    "{approach_name(plan.network, gap.approach)} ({gap.trips}): {explain(plan.network, gap.fault)}"
  })
}

fn example_at(lines: LineCount) -> Plan { Plan { ..signed_example(), line_limit: :at_most(lines) } }

test "six lines are enough for the example" {
  plan = signed_example()
  expect plan.line_limit == :at_most(6) and plan.signs.size == 14 and good_trips(plan) == 42
  unlimited = Plan { ..plan, line_limit: :unlimited }
  for id in 1..=14 { expect names(plan, id) == names(unlimited, id) }
}

test "a place that finds no room at a fork is left off the signs before it" {
  plan = example_at(4)
  gaps = Survey(plan).gaps
  expect good_trips(plan) == 28 and gaps.size == 9 and gaps.all(gap => gap.has_no_room())
  expect names(plan, 8) == ["Toilets, Café, Car park, Waterfall"]
    and no_room_for(plan, 8) == ["Buses"]
  expect not signs_naming(plan, "Buses").any(sign => sign is 10 | 11)
  expect gaps_for(plan, "Buses")
    == ["Fork C, from the east (2): Sign 8 has no room for more lines."]
}

test "a main place gets its line before nearer ones" {
  var plan = example_at(4)
  make_main(edit plan, "Buses")
  expect names(plan, 8) == ["Toilets, Café, Buses, Waterfall"]
    and no_room_for(plan, 8) == ["Car park"]
  expect names(plan, 10) == ["Campsite, Waterfall, Toilets, Buses"]
  expect gaps_for(plan, "Buses").is_empty() and good_trips(plan) == 28
}

test "a sign's own limit can be lower than the site's" {
  var plan = signed_example()
  plan.signs[14].own_limit = :at_most(1)
  expect names(plan, 14) == ["Car park"] and signs_naming(plan, "Buses") == [2]
  expect gaps_for(plan, "Buses")
    == ["Fork A, from the northeast (5): Sign 14 has no room for more lines."]
  expect Survey(plan).gaps.size == 1 and good_trips(plan) == 37
}

test "a sign's own limit can be higher than the site's, or none at all" {
  var plan = gate_and_two_ways()
  plan.line_limit = :at_most(1)
  for limit in [LineLimit.at_most(2), LineLimit.unlimited] {
    plan.signs[1].own_limit = limit
    expect names(plan, 1) == ["West, East"]
  }
}

test "a place that's waiting for a later fork takes up no room" {
  var plan = signed_example()
  plan.signs[3].own_limit = :at_most(1)
  plan.signs[8].own_limit = :at_most(2)
  expect names(plan, 3) == ["Toilets", "Toilets"] and names(plan, 8) == ["Toilets, Waterfall"]
  make_main(edit plan, "Buses")
  expect names(plan, 3)[1] == "Buses" and names(plan, 8) == ["Buses, Waterfall"]
  expect not no_room_for(plan, 8)[0].contains("Toilets")
}

fn with_names(east: Name, west: Name) -> Plan {
  var plan = gate_and_two_ways()
  plan.signs[1].own_limit = :at_most(1)
  for (x, name) in [(30, east), (-30, west)] {
    node = plan.network.add_node(Peg { x, y: 0 })
    _ = plan.network.set_place(node, Place { name })
  }

  plan
}

test "of two places that are as near, the first in the alphabet gets the line" {
  expect names(with_names("East", "West"), 1) == ["East"]
  expect names(with_names("Yard", "West"), 1) == ["West"]
  for (first, second) in [("café", "Dock"), ("Álftavatn", "Buses"), ("Hut 2", "Hut 10")] {
    expect names(with_names(first, second), 1) == [first]
    expect names(with_names(second, first), 1) == [first]
  }
}

// East is 30.4 m away and West 30 m, but both lines would say 30 m.
test "the meters that a line shows decide, and not the exact distance" {
  var plan = with_names("East", "West")
  plan.network.move_node(plan.network.add_node(Peg { x: 30, y: 0 }), Peg { x: 30, y: -5 })
  expect names(plan, 1) == ["East"]
  plan.network.move_node(plan.network.add_node(Peg { x: 30, y: -5 }), Peg { x: 30, y: -6 })
  expect names(plan, 1) == ["West"]
}

fn sides_naming(plan: Plan, name: Str) -> List<Text> {
  place = node_named(plan.network, name)
  boards = Signage(plan).boards.filter(board => board.names(place))
  boards.map(board => "{board.face.sign} {board.face.side.name}")
}

test "a place with a range is named only where its line shows that many meters or fewer" {
  var plan = signed_example()
  everywhere = sides_naming(plan, "Toilets")
  give_range(edit plan, "Toilets", 64)
  within_64 = sides_naming(plan, "Toilets")
  expect everywhere.filter(side => not within_64.has(side)) == ["10 front", "11 front", "13 front"]

  survey = Survey(plan)
  near_the_end = survey.trips.filter(trip => trip.is_signed_only_near_the_end())
  expect survey.gaps.is_empty() and good_trips(plan) == 42
  expect place_names(plan.network, near_the_end.map(trip => trip.from))
    == "Waterfall, Clifftop, Campsite"

  give_range(edit plan, "Toilets", 63)
  within_63 = sides_naming(plan, "Toilets")
  expect within_64.filter(side => not within_63.has(side)) == ["6 back", "8 front"]
  expect within_63.has("12 front")
}

test "a place that's out of range leaves its line to the next" {
  var plan = with_names("East", "West")
  give_range(edit plan, "East", 29)
  expect names(plan, 1) == ["West"] and no_room_for(plan, 1) == [""]
}
