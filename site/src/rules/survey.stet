// All that's worked out from a plan.
import ./gap { Gap, all_gaps }
import ./plan { Plan, SignId }
import ./signage { Signage }
import ./trip { Trip, all_trips }

pub data Survey { signage: Signage, trips: List<Trip>, gaps: List<Gap> }

pub fn Survey.new(plan: Plan) -> Survey {
  signage = Signage(plan)
  trips = all_trips(signage)
  gaps = all_gaps(plan, signage, trips)
  Survey { signage, trips, gaps }
}

// Whether anyone can read either side of a sign before its fork.
pub fn Survey.is_read(self, sign: SignId) -> Bool {
  @signage.faces.any(face => face.sign == sign and not face.readings.is_empty())
}
