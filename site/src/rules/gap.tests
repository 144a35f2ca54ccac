import ./edits { post, with_signs }
import ./eyes { Vector, pointing }
import ./geometry { Bearing }
import ./sign { Sign }
import ./sites { buses, cafe, falls, middle, three_ways }
import ./trip { all_trips }

const from_buses = Approach { from: buses, at: middle }

fn gaps_with(signs: [Sign]) -> List<Gap> {
  plan = with_signs(three_ways(), signs)
  all_gaps(plan, Signage(plan), all_trips(Signage(plan)))
}

fn fault_with(sign: Sign) -> Fault? {
  gaps_with([sign]).first_where(gap => gap.approach == from_buses)?.fault
}

test "each way into a bare fork is one gap, whatever the destination" {
  gaps = gaps_with([])
  expect gaps.size == 3
  expect gaps.has(Gap { approach: from_buses, fault: :no_sign, places: [falls, cafe], trips: 2 })
}

test "a gap says what's wrong with the sign that's there" {
  expect fault_with(post(-3, 0, 180)) is none
  expect fault_with(post(-3, 0, 0)) == :unread(1, :behind)
  expect fault_with(post(-3, -3, 90)) == :unread(1, :slanted)
  expect fault_with(Sign { ..post(-3, -8, 180), letter_mm: 20 }) == :unread(1, :too_small)
  expect fault_with(Sign { ..post(0, -4, 180), letter_mm: 20 }) == :unread(1, :readable)
}

test "a sign that shows its back until it's been passed is seen from behind" {
  for (x, y) in [(-3, 8), (0, 5), (-3, 2)] {
    expect fault_with(post(x, y, 0)) == :unread(1, :behind)
  }
}

type Offset = Int where -8 <= it <= 8

// Bearings are rounded, so a walker who's within a degree of edge on may count either way.
test "a sign is seen from behind just when nobody coming up to it sees its front" (
  x: Offset,
  y: Offset,
  facing: Bearing,
) {
  coming = List.filled_by(40, i => i + 1).filter(south => south > y)
  slants = coming.map(south => pointing(F64(facing))
    .degrees_from(Vector { x: F64(-x), y: F64(south - y) }))
  is_from_behind = fault_with(post(x, y, facing)) == :unread(1, :behind)
  if slants.all(slant => slant > 91.0) { expect is_from_behind }
  if slants.any(slant => slant < 89.0) { expect not is_from_behind }
}
