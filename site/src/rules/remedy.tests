import ./answers { good_trips }
import ./area { Area }
import ./edits { give_range, post, with_signs }
import ./example { huldufoss }
import ./random_sites { Sketch, crowded_site, partly_marked, shortened }
import ./sites { buses, falls, middle, signed_example, three_ways, two_forks }

fn remedy_from(from: Int, signs: [Sign]) -> Remedy? {
  plan = with_signs(three_ways(), signs)
  survey = Survey(plan)
  remedy_for(
    plan,
    survey.signage,
    try survey.gaps.first_where(gap => gap.approach == Approach { from, at: middle }),
  )
}

test "the cheapest remedy is chosen" {
  expect remedy_from(falls, [post(-3, 0, 180)]) == :write_on_back(1)
  expect remedy_from(buses, [post(-3, 0, 270)]) == :alter(1, post(-3, 0, 180))

  // The right-hand side would be on the path to the café.
  expect remedy_from(buses, []) == :add(post(-4, 0, 180))
}

test "closing every gap signs every trip" {
  var plan = with_signs(two_forks(), [])
  close_all_gaps(edit plan)
  expect good_trips(plan) == 12
}

fn check_remedies(take plan: Plan) {
  for _ in 0..3 {
    before = Survey(plan)
    remedy = remedy_for(plan, before.signage, before.gaps.first() else return) else return
    _ = remedy.apply(edit plan)
    after = Survey(plan)
    expect after.gaps.sum(gap => gap.trips) < before.gaps.sum(gap => gap.trips)
    for i, trip in after.trips { expect trip.guesses() <= before.trips[i].guesses() }
  }
}

test "a remedy always helps, and makes no trip worse" (sketch: Sketch, seed: u32) {
  check_remedies(with_signs(sketch.network(), []))
  check_remedies(crowded_site(seed))
}

test "Fix all adds no sign where a face has no room" {
  var plan = signed_example()
  plan.signs[14].own_limit = :at_most(1)
  before = copy plan
  close_all_gaps(edit plan)
  expect plan == before and Survey(plan).gaps.size == 1
}

test "short faces don't change what Fix all does to the example" {
  var plan = Plan { ..huldufoss(), line_limit: :at_most(2) }
  expect good_trips(plan) == 13
  close_all_gaps(edit plan)
  expect plan == Plan { ..signed_example(), line_limit: :at_most(2) }
  gaps = Survey(plan).gaps
  expect not gaps.is_empty() and gaps.all(gap => gap.has_no_room())
}

test "a sign that Fix turns or moves keeps its own limit" {
  short = Sign { ..post(-6, 0, 270), own_limit: :at_most(1) }
  expect remedy_from(buses, [short]) == :alter(1, Sign { ..short, facing: 180 })

  // Among trees, no facing would help.
  var plan = with_signs(three_ways(), [short])
  plan.areas.push(Area { ground: :trees, from: short.at, to: short.at.shifted(0, 30), width: 6 })
  close_all_gaps(edit plan)
  expect plan.signs[1].at != short.at and plan.signs[1].own_limit == :at_most(1)
  expect plan.signs.all((id, sign) => id == 1 or sign.own_limit is none)
}

test "Fix all adds no sign at a fork that's out of range" {
  var plan = with_signs(three_ways(), [])
  for name in ["Buses", "Falls", "Café"] { give_range(edit plan, name, 39) }
  close_all_gaps(edit plan)
  expect plan.signs.size == 0 and Survey(plan).gaps.is_empty()
}

test "Fix all changes no setting, and does just what it would without limits" (
  seed: u32,
  settings: u32,
) {
  set_time_limit(120s)
  before = shortened(crowded_site(seed), settings)
  var limited = copy before, unlimited = Plan { ..before, line_limit: :unlimited }
  for id in unlimited.signs.keys() { unlimited.signs[id].own_limit = none }
  close_all_gaps(edit limited)
  close_all_gaps(edit unlimited)
  expect limited.line_limit == before.line_limit and limited.network == before.network
  expect limited.signs.all((id, sign) => sign.own_limit == before.signs.get(id)?.own_limit)
  expect limited.signs.values().map(sign => Sign { ..sign, own_limit: none })
    == unlimited.signs.values()
}

test "Fix helps where paths are marked, and Fix all changes no mark" (seed: u32, marks: u32) {
  set_time_limit(120s)
  before = partly_marked(crowded_site(seed), marks)
  check_remedies(before)
  var after = copy before
  close_all_gaps(edit after)
  expect after.network == before.network
}
