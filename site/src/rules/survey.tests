// The trips and the gaps, against a visitor who finds their own way.
import ./approach { Approach }
import ./eyes { exits }
import ./network { NodeId }
import ./random_sites { crowded_site, winding_site, with_benches }
import ./remedy { close_all_gaps }
import ./visitor { Visitor }

// Each way into a fork on a trip, and whether everyone reads an arrow that was meant for it.
fn choices(visitor: Visitor, trip: Trip) -> List<(Approach, Bool)> {
  var found = List<(Approach, Bool)>()
  for step, at in trip.nodes {
    from = trip.nodes[..step].last()
    if at == trip.to or exits(visitor.plan, at).count(exit => exit != from) < 2 { continue }
    has_arrow = visitor.sightings.any(each => {
      each.is_for_this_fork
        and each.is_read_by_everyone
        and (each.place, each.from, each.at) == (trip.to, from, at)
    })

    found.push((Approach { from, at }, has_arrow))
  }

  found
}

fn takes_stairs(plan: Plan, nodes: [NodeId]) -> Bool {
  for i in 1..nodes.size {
    if plan.network.surface(nodes[i - 1], nodes[i]) == :stairs { return true }
  }

  false
}

fn check_trips(plan: Plan) {
  (survey, visitor) = (Survey(plan), Visitor(plan))
  expect survey.trips.size == plan.network.places.size * (plan.network.places.size - 1)
  for trip in survey.trips {
    expect trip.decisions.map(each => (each.approach, each.verdict is :signed(_, _)))
      == choices(visitor, trip)
    is_step_free = plan.network.places[trip.to].is_step_free
    expect trip.lacks_step_free_way == (is_step_free and takes_stairs(plan, trip.nodes))
    if trip.is_signed() and not trip.lacks_step_free_way {
      expect visitor.arrives(trip.to, [trip.from])
    }

    expect (trip.guesses() > 0) == survey.gaps.any(gap => gap.is_met_on(trip))
  }

  for gap in survey.gaps {
    expect gap.trips == survey.trips.count(trip => gap.is_met_on(trip))
  }
}

test "a trip is signed where the visitor finds arrows, and otherwise meets a gap" (seed: u32) {
  set_time_limit(120s)
  var plan = crowded_site(seed)
  check_trips(plan)
  close_all_gaps(edit plan)
  check_trips(plan)
}

test "trips and gaps match the visitor's where some set out from a place that others pass" (
  seed: u32,
  benches: u32,
) {
  set_time_limit(120s)
  var plan = with_benches(winding_site(seed), benches)
  close_all_gaps(edit plan)
  check_trips(plan)
}
