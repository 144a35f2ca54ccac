// The unsigned decisions: each way into a fork at which someone would be left guessing, and why.
import ./approach { Approach, chances_to_look }
import ./cause { Cause }
import ./network { NodeId }
import ./plan { Plan, SignId }
import ./sign { Sight }
import ./signage { Signage }
import ./trip { Decision, Trip, Verdict, has_fault }

pub type Fault =
  | no_sign
  // The best sight that anyone gets of any sign here. If that's `readable`, it was too brief.
  | unread(SignId, Sight)
  | left_off(Cause)

// The sign that's to blame, if one is.
pub fn Fault.sign(self) -> SignId? {
  match self {
    :no_sign => none
    :unread(id, _) => id
    :left_off(cause) => cause.sign()
  }
}

pub data Gap { approach: Approach, fault: Fault, places: List<NodeId> = [], trips: Int = 0 }

pub fn Gap.has_no_room(self) -> Bool { @fault is :left_off(:no_room(_)) }

pub fn Gap.is_met_on(self, trip: Trip) -> Bool {
  @places.has(trip.to) and trip.decisions.any(decision => decision.approach == @approach)
}

pub spec fn is_reported(gaps: [Gap], approach: Approach, place: NodeId) -> Bool {
  any gap in gaps { gap.approach == approach and gap.places.has(place) }
}

spec fn is_noted(gaps: Map<(Approach, Verdict), Gap>, decision: Decision, place: NodeId) -> Bool {
  not decision.verdict.is_fault()
    or (gaps.get((decision.approach, decision.verdict)) is some(gap)
      and gap.approach == decision.approach
      and gap.places.has(place))
}

// The gaps that the most trips meet come first. An arrow that's only held back isn't a gap of its
// own, since it appears once the later fork is signed.
pub fn all_gaps(plan: Plan, signage: Signage, trips: [Trip]) -> List<Gap> {
  claim every trip in trips {
    every decision in trip.decisions {
      if decision.verdict.is_fault() { is_reported(result, decision.approach, trip.to) }
    }
  }

  claim result.is_empty() or any trip in trips { has_fault(trip.decisions) }

  var gaps = Map<(Approach, Verdict), Gap>()
  for i, trip in trips {
    invariant every key, gap in gaps { gap.approach == key.0 }
    invariant gaps.size == 0 or any each in trips { has_fault(each.decisions) }
    invariant every done in trips[..i] {
      every decision in done.decisions { is_noted(gaps, decision, done.to) }
    }

    for j, decision in trip.decisions {
      invariant every key, gap in gaps { gap.approach == key.0 }
      invariant gaps.size == 0 or any each in trips { has_fault(each.decisions) }
      invariant every done in trips[..i] {
        every each in done.decisions { is_noted(gaps, each, done.to) }
      }

      invariant every each in trip.decisions[..j] { is_noted(gaps, each, trip.to) }

      (approach, verdict) = (decision.approach, decision.verdict)
      if not gaps.has((approach, verdict)) {
        fault = fault_of(plan, signage, approach, verdict) else continue
        gaps[(approach, verdict)] = Gap { approach, fault }
      }

      edit gap = gaps[(approach, verdict)]
      gap.trips += 1
      if not gap.places.has(trip.to) { gap.places.push(trip.to) }
    }
  }

  gaps.values().sorted_by(gap => -gap.trips)
}

fn fault_of(plan: Plan, signage: Signage, approach: Approach, verdict: Verdict) -> Fault? {
  claim (result is not none) == verdict.is_fault()

  match verdict {
    :signed(_, _) | :left_off(:held(_)) | :out_of_range => none
    :left_off(cause) => :left_off(cause)
    :nothing_to_read => nearest_miss(plan, signage, approach)
  }
}

// What someone sees as they come up to a sign says more than what they would see by looking back.
fn nearest_miss(plan: Plan, signage: Signage, approach: Approach) -> Fault {
  var sights = List<(SignId, Bool, Sight)>()
  for board in signage.boards {
    face = board.face
    if face.fork != approach.at { continue }
    sign = plan.signs[face.sign]
    for walker in chances_to_look(plan.network, approach, sign, :last_place) {
      is_ahead = walker.has_ahead(sign.at.spot())
      sights.push((face.sign, is_ahead, sign.sight(face.side, walker, plan.areas)))
    }
  }

  (id, _, best) =
    sights.max_by(((_, is_ahead, sight)) => (is_ahead, Int(sight))) else return :no_sign
  :unread(id, best)
}
