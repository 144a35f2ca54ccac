// The unsigned decisions: each way into a fork at which someone would be left guessing, and why.
import ./face { Approach, chances_to_look }
import ./network { NodeId }
import ./plan { Plan, SignId }
import ./sign { Sight }
import ./signage { Signage }
import ./trip { Trip, Verdict }

pub type Fault =
  | no_sign
  // The best sight that anyone gets of any sign here. If that's `readable`, it was too brief.
  | unread(SignId, Sight)
  | no_clear_arrow(SignId)
  | misleading(sign: SignId, fork: NodeId)
  | only_by_stairs

pub data Gap { approach: Approach, fault: Fault, places: List<NodeId> = [], trips: Int = 0 }

pub fn Gap.is_met_on(self, trip: Trip) -> Bool {
  @places.has(trip.to) and trip.decisions.any(decision => decision.approach == @approach)
}

// The gaps that the most trips meet come first. An arrow that's only held back isn't a gap of its
// own, since it appears once the later fork is signed.
pub fn all_gaps(plan: Plan, signage: Signage, trips: [Trip]) -> List<Gap> {
  var gaps = Map<(Approach, Verdict), Gap>()
  for trip in trips {
    for decision in trip.decisions {
      (approach, verdict) = (decision.approach, decision.verdict)
      if not gaps.has((approach, verdict)) {
        fault = fault_of(plan, signage, approach, verdict) else continue
        gaps[(approach, verdict)] = Gap { approach, fault }
      }

      edit gap = gaps[(approach, verdict)]
      gap.trips += 1
      if not gap.places.has(trip.to) { gap.places.push(trip.to) }
    }
  }

  gaps.values().sorted_by(gap => -gap.trips)
}

fn fault_of(plan: Plan, signage: Signage, approach: Approach, verdict: Verdict) -> Fault? {
  match verdict {
    :signed(_, _) | :held(_) => none
    :nothing_to_read => nearest_miss(plan, signage, approach)
    :no_clear_arrow(sign) => :no_clear_arrow(sign)
    :misleading(sign, fork) => :misleading(sign, fork)
    :only_by_stairs => :only_by_stairs
  }
}

fn nearest_miss(plan: Plan, signage: Signage, approach: Approach) -> Fault {
  var sights = List<(SignId, Sight)>()
  for face in signage.faces {
    if face.fork != approach.at { continue }
    sign = plan.signs[face.sign]
    for walker in chances_to_look(plan.network, approach, sign) {
      sights.push((face.sign, sign.sight(face.side, walker, plan.areas)))
    }
  }

  (id, best) = sights.max_by(((_, sight)) => Int(sight)) else return :no_sign
  :unread(id, best)
}
