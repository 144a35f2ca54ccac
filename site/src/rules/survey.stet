// All that's worked out from a plan.
import ./gap { Gap, all_gaps }
import ./network { Link }
import ./plan { Plan, SignId }
import ./signage { Signage, is_signage_of }
import ./trip { Trip, all_trips, has_trip, is_true_trip }

pub data Survey { signage: Signage, trips: List<Trip>, gaps: List<Gap> }

// There's a trip from every place to every other, and there are no gaps just when none has a guess.
pub spec fn is_survey_of(plan: Plan, survey: Survey) -> Bool {
  is_signage_of(plan, survey.signage)
    and (every to, _ in plan.network.places {
      every from, _ in plan.network.places { from == to or has_trip(survey.trips, from, to) }
    })
    and (every trip in survey.trips { is_true_trip(survey.signage, trip) })
    and survey.gaps.is_empty() == (every trip in survey.trips { trip.guesses() == 0 })
}

pub fn Survey.new(plan: Plan) -> Survey {
  claim is_survey_of(plan, result)

  signage = Signage(plan)
  trips = all_trips(signage)
  gaps = all_gaps(plan, signage, trips)
  Survey { signage, trips, gaps }
}

// Whether anyone can read either side of a sign before its fork.
pub fn Survey.has_readers(self, sign: SignId) -> Bool {
  @signage.boards.any(board => board.face.sign == sign and board.face.has_readers())
}

pub fn Survey.trips_along(self, link: Link) -> Int { @trips.count(trip => trip.goes_along(link)) }
