// All that's worked out from a plan.
import ./gap { Gap, all_gaps }
import ./plan { Plan }
import ./signage { Signage }
import ./trip { Trip, all_trips }

pub data Survey { signage: Signage, trips: List<Trip>, gaps: List<Gap> }

pub fn Survey.new(plan: Plan) -> Survey {
  signage = Signage(plan)
  trips = all_trips(signage)
  gaps = all_gaps(plan, signage, trips)
  Survey { signage, trips, gaps }
}
