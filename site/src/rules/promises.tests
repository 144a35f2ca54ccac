// The promises are proved. This tries them another way, with a visitor who shares none of the
// angles or the routes, and shows that they aren't kept just by leaving the signs blank.
import ./plan { Plan }
import ./remedy { close_all_gaps }
import ./sites { Sketch, close_forks, crowded_site, post, two_forks, with_signs }
import ./visitor { Visitor }

// Whether each reader of each line arrives, once the site is signed and one sign has blown down.
fn arrivals(take plan: Plan, fallen: Int) -> List<Bool> {
  close_all_gaps(edit plan)
  plan.signs.retain((id, _) => id != fallen)
  visitor = Visitor(plan)
  visitor.sightings.map(sighting => visitor.arrives_after(sighting))
}

test "a signed site has arrows to follow" {
  results = arrivals(with_signs(two_forks(), []), 0)
  expect results.size >= 16 and not results.has(false)
}

test "whoever follows an arrow arrives" (sketch: Sketch, fallen: u8) {
  set_time_limit(120s)
  expect not arrivals(with_signs(sketch.network(), []), fallen % 8).has(false)
}

test "whoever follows an arrow arrives, where forks and signs are crowded" (seed: u32, fallen: u8) {
  set_time_limit(120s)
  expect not arrivals(crowded_site(seed), fallen % 16).has(false)
}

test "nobody takes the stairs at one fork for an arrow that was meant for the next" {
  results = arrivals(with_signs(close_forks(), [post(3, -5, 180)]), 0)
  expect not results.is_empty() and not results.has(false)
}

test "the crowded sites have arrows that are read at forks they weren't meant for" {
  var strays = 0
  for seed in 0..20 {
    var plan = crowded_site(u32(seed))
    close_all_gaps(edit plan)
    strays += Visitor(plan).sightings.count(sighting => not sighting.is_for_this_fork)
  }

  expect strays >= 10
}
