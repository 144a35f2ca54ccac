// The promises are proved. This tries them another way, with a visitor who shares none of the
// angles or the routes, and shows that they aren't kept just by leaving the signs blank.
import ./edits { bend, post, with_signs }
import ./eyes { along }
import ./geometry { Peg, turned }
import ./place { Place }
import ./plan { Plan }
import ./random_sites { Sketch, crowded_site, partly_marked, shortened, winding_site, with_benches }
import ./remedy { close_all_gaps }
import ./sites { close_forks, two_forks }
import ./trip { Decision }
import ./visitor { Visitor }

// Whether each reader of each line arrives, once the site is signed and one sign has blown down.
fn arrivals(take plan: Plan, fallen: Int) -> List<Bool> {
  close_all_gaps(edit plan)
  plan.signs.retain((id, _) => id != fallen)
  visitor = Visitor(plan)
  visitor.sightings.map(sighting => visitor.arrives_after(sighting))
}

test "a signed site has arrows to follow" {
  results = arrivals(with_signs(two_forks(), []), 0)
  expect results.size >= 16 and not results.has(false)
}

test "whoever follows an arrow arrives" (sketch: Sketch, fallen: u8) {
  set_time_limit(120s)
  expect not arrivals(with_signs(sketch.network(), []), fallen % 8).has(false)
}

test "whoever follows an arrow arrives, where forks and signs are crowded" (seed: u32, fallen: u8) {
  set_time_limit(120s)
  expect not arrivals(crowded_site(seed), fallen % 16).has(false)
}

test "whoever follows an arrow arrives, where paths bend near the fork" (seed: u32) {
  set_time_limit(120s)
  results = arrivals(winding_site(seed), 0)
  expect not results.has(false)
}

test "whoever follows an arrow arrives, where places are passed near the fork" (
  seed: u32,
  benches: u32,
) {
  set_time_limit(120s)
  expect not arrivals(with_benches(winding_site(seed), benches), 0).has(false)
}

test "whoever follows an arrow arrives, whatever the limits and ranges" (seed: u32, settings: u32) {
  set_time_limit(120s)
  expect not arrivals(shortened(crowded_site(seed), settings), 0).has(false)
}

// The nodes from which a place may be signed by a way with no marked path.
fn clear_of_marks(network: Network, place: NodeId) -> Set<NodeId> {
  var reached = Set.of([place])
  for _ in 0..network.nodes.size {
    for link, surface in network.paths {
      is_barred = surface == :stairs and network.places[place].is_step_free
      if is_barred or network.marked.has(link) { continue }
      if reached.has(link.low) or reached.has(link.high) { reached.extend([link.low, link.high]) }
    }
  }

  reached
}

// Returns how many arrows lead along a marked path.
fn check_marks(seed: u32, marks: u32) -> Int {
  var plan = partly_marked(crowded_site(seed), marks), unavoidable = 0
  close_all_gaps(edit plan)
  visitor = Visitor(plan)
  for sighting in visitor.sightings {
    (place, at) = (sighting.place, sighting.at)
    expect visitor.arrives_after(sighting)
    meets_a_mark = sighting.exits.any(exit => visitor.meets_a_mark(place, at, exit))
    expect meets_a_mark == not clear_of_marks(plan.network, place).has(at)
    if meets_a_mark { unavoidable += 1 }
  }

  unavoidable
}

test "whoever follows an arrow arrives, and by a marked path only if they must" (
  seed: u32,
  marks: u32,
) {
  set_time_limit(120s)
  _ = check_marks(seed, marks)
}

test "the crowded sites have arrows along marked paths" {
  expect [1, 2, 3, 4, 5].sum(seed => check_marks(u32(seed), 1)) >= 10
}

test "nobody takes the stairs at one fork for an arrow that was meant for the next" {
  results = arrivals(with_signs(close_forks(), [post(3, -5, 180)]), 0)
  expect not results.is_empty() and not results.has(false)
}

test "the crowded sites have arrows that are read at forks they weren't meant for" {
  var strays = 0
  for seed in 0..20 {
    var plan = crowded_site(u32(seed))
    close_all_gaps(edit plan)
    strays += Visitor(plan).sightings.count(sighting => not sighting.is_for_this_fork)
  }

  expect strays >= 10
}

// One arm of a fork: how far it's turned from its usual bearing, and where it jogs on the way in.
data Arm { turn: Turn, east: Offset, south: Offset }
type Turn = Int where -30 <= it <= 30
type Offset = Int where -2 <= it <= 2

// A path is wider than these jogs, so the walker here sees each arm as a straight line.
test "an arrow points to its place, however the paths jog at the fork" (arms: [Arm; 4]) {
  var network = Network()
  fork = network.add_node(Peg { x: 0, y: 0 })
  for i, arm in arms {
    end = network.add_node(network.spot(fork).moved(turned(i * 90, arm.turn), 40.0).peg())
    network.join(fork, end, :level)
    _ = network.set_place(end, Place { name: "Place {i}" })
    jog = Peg { x: arm.east, y: arm.south }
    if network.node_at(jog) is none { bend(edit network, fork, end, jog) }
  }

  var plan = with_signs(network, [])
  close_all_gaps(edit plan)
  survey = Survey(plan)
  expect survey.trips.any(trip => trip.is_signed())
  for trip in survey.trips {
    [Decision { verdict: :signed(_, arrow), .. }] = trip.decisions else continue
    aim = along(plan, trip.from, fork).turned_right(F64(arrow.turn))
    expect network.places.keys().min_by(end => along(plan, fork, end).degrees_from(aim)) == trip.to
  }
}
