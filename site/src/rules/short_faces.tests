// A slow model of README.md's rules for short faces. It starts from the wording that a site has
// with no limits or ranges, and has every face choose again and again until none changes.
import ./approach { Approach }
import ./board { Board }
import ./cause { left_off }
import ./edits { with_signs }
import ./eyes { exits }
import ./network { NodeId }
import ./place { Place }
import ./plan { Plan }
import ./random_sites { crowded_site, partly_marked, shortened }
import ./remedy { close_all_gaps }
import ./signage { Signage }
import ./sites { large_park }
import ./survey { Survey }
import ./trip { Verdict }

// `chosen` has the places that each of the boards in `full` keeps.
data Model { plan: Plan, full: Signage, chosen: List<List<NodeId>> }

fn Model.new(plan: Plan) -> Model {
  var bare = Plan { ..plan, line_limit: :unlimited }
  for id in plan.signs.keys() { bare.signs[id].own_limit = none }
  for node, place in plan.network.places {
    _ = bare.network.set_place(node, Place { ..place, is_main: false, range: none })
  }

  full = Signage(bare)
  var model = Model { plan, full, chosen: List.filled(full.boards.size, List<NodeId>()) }
  loop {
    chosen = full.boards.map(board => model.choose(board))
    if chosen == model.chosen { return model }
    model.chosen = chosen
  }
}

fn Model.meters(self, place: NodeId, fork: NodeId) -> F64? {
  @full.routes[place].hops.get(fork)?.meters.round()
}

fn Model.is_in_range(self, place: NodeId, fork: NodeId) -> Bool {
  range = @plan.network.places[place].range else return true
  @meters(place, fork) is some(meters) and meters <= F64(range)
}

fn Model.is_named(self, place: NodeId, approach: Approach) -> Bool {
  for i, board in @full.boards {
    if board.face.signs_way_in(approach) and @chosen[i].has(place) { return true }
  }

  false
}

fn Model.is_signed_beyond(self, place: NodeId, from: NodeId) -> Bool {
  at = @full.routes[place].next(from) else panic("it's on a face, so it has a route")
  if at == place { return true }
  (exits(@plan, at).size < 3 or @is_named(place, Approach { from, at }))
    and @is_signed_beyond(place, at)
}

// The places that could go on a face.
fn Model.candidates(self, board: Board) -> List<NodeId> {
  board.lines.map(line => line.place).filter(place => {
    @is_in_range(place, board.face.fork) and @is_signed_beyond(place, board.face.fork)
  })
}

// The generated places are named "Place 1", "Place 2" and so on, by their nodes.
fn Model.choose(self, board: Board) -> List<NodeId> {
  nearest = @candidates(board).sorted().sorted_by(place => @meters(place, board.face.fork) else 0.0)
  var places = nearest.filter(place => @plan.network.places[place].is_main)
    + nearest.filter(place => not @plan.network.places[place].is_main)
  limit = @plan.signs[board.face.sign].own_limit else @plan.line_limit
  if limit is :at_most(count) { places.truncate(count) }
  places
}

// Returns every verdict that it checked.
fn check(plan: Plan) -> List<Verdict> {
  (model, survey) = (Model(plan), Survey(plan))
  for i, board in model.full.boards {
    short = survey.signage.boards[i]
    expect short.lines == board.lines.filter(line => model.chosen[i].has(line.place))
    expect (left_off(survey.signage, short).get(:no_room(short.face.sign)) else []).sorted()
      == model.candidates(board).filter(place => not model.chosen[i].has(place)).sorted()
  }

  for trip in survey.trips {
    for decision in trip.decisions {
      (approach, verdict) = (decision.approach, decision.verdict)
      wanting = model.full.boards.filter(board => {
        board.face.signs_way_in(approach) and model.candidates(board).has(trip.to)
      })

      expect (verdict == :out_of_range) == not model.is_in_range(trip.to, approach.at)
      expect (verdict is :signed(_, _)) == model.is_named(trip.to, approach)
      expect (verdict is :left_off(:no_room(_)))
        == (wanting.size > 0 and verdict is not :signed(_, _))
      if verdict is :left_off(:no_room(sign)) {
        expect wanting.any(board => board.face.sign == sign)
      }

      if verdict is :left_off(:held(until)) {
        later = trip.decisions.filter(each => each.step > decision.step)
        expect later.first_where(each => each.verdict is not :left_off(:held(_)))?.approach.at
          == until
      }
    }
  }

  survey.trips.flat_map(trip => trip.decisions.map(decision => decision.verdict))
}

test "short faces and their verdicts match the model on crowded sites" (seed: u32, settings: u32) {
  set_time_limit(120s)
  var plan = crowded_site(seed)
  close_all_gaps(edit plan)
  _ = check(shortened(plan, settings))
}

test "short faces match the model where paths are marked" (seed: u32, marks: u32, settings: u32) {
  set_time_limit(120s)
  var plan = partly_marked(crowded_site(seed), marks)
  close_all_gaps(edit plan)
  _ = check(shortened(plan, settings))
}

// Many of a grid's places are as near as each other.
test "short faces match the model on a large park, with arrows out of range, out of room and held" {
  set_time_limit(120s)
  var plan = with_signs(large_park(), [])
  close_all_gaps(edit plan)
  verdicts = [1, 2, 3].flat_map(settings => check(shortened(plan, u32(settings))))
  expect verdicts.has(:out_of_range) and verdicts.any(verdict => verdict is :left_off(:no_room(_)))
  expect verdicts.any(verdict => verdict is :left_off(:held(_)))
}
