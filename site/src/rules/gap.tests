import ./sign { Sign }
import ./sites { buses, cafe, falls, middle, post, three_ways, with_signs }
import ./trip { all_trips }

const from_buses = Approach { from: buses, at: middle }

fn gaps_with(signs: [Sign]) -> List<Gap> {
  plan = with_signs(three_ways(), signs)
  all_gaps(plan, Signage(plan), all_trips(Signage(plan)))
}

fn fault_with(sign: Sign) -> Fault? {
  gaps_with([sign]).first_where(gap => gap.approach == from_buses)?.fault
}

test "each way into a bare fork is one gap, whatever the destination" {
  gaps = gaps_with([])
  expect gaps.size == 3
  expect gaps.has(Gap { approach: from_buses, fault: :no_sign, places: [falls, cafe], trips: 2 })
}

test "a gap says what's wrong with the sign that's there" {
  expect fault_with(post(-3, 0, 180)) is none
  expect fault_with(post(-3, 0, 0)) == :unread(1, :behind)
  expect fault_with(post(-3, -3, 90)) == :unread(1, :slanted)
  expect fault_with(Sign { ..post(-3, -8, 180), letter_mm: 20 }) == :unread(1, :too_small)
  expect fault_with(Sign { ..post(0, -4, 180), letter_mm: 20 }) == :unread(1, :readable)
}

test "a sign that shows its back until it's been passed is seen from behind" {
  for (x, y) in [(-3, 8), (0, 5), (-3, 2)] {
    expect fault_with(post(x, y, 0)) == :unread(1, :behind)
  }
}
