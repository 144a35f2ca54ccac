import ./edits { node_named, node_on, post, with_signs }
import ./geometry { Peg }
import ./network { Network }
import ./place { Place }
import ./sign { Sign }
import ./sites { two_forks }

const lower_fork = node_on(two_forks(), 0, 0)
const upper_fork = node_on(two_forks(), 0, -40)
const buses = node_named(two_forks(), "Buses")
const cafe = node_named(two_forks(), "Café")
const top = node_named(two_forks(), "Top")

fn trip_on(network: Network, signs: [Sign], from: NodeId, to: NodeId) -> Trip {
  trips = all_trips(Signage(with_signs(network, signs)))
  trips.first_where(trip => trip.from == from and trip.to == to) else panic("every trip is walked")
}

fn verdicts(trip: Trip) -> List<Verdict> { trip.decisions.map(decision => decision.verdict) }

test "a trip is signed once each of its forks is" {
  unfinished = trip_on(two_forks(), [post(-3, 0, 180)], buses, top)
  expect unfinished.nodes == [buses, lower_fork, upper_fork, top] and unfinished.meters == 110.0
  expect verdicts(unfinished) == [:left_off(:held(upper_fork)), :nothing_to_read]
    and unfinished.guesses() == 2
  finished = trip_on(two_forks(), [post(-3, 0, 180), post(0, -43, 180)], buses, top)
  expect verdicts(finished) == [:signed(0, :ahead), :signed(1, :left)] and finished.is_signed()
}

test "leaving a place that has two paths is a decision" {
  var network = two_forks()
  network.join(buses, cafe, :level)
  expect trip_on(network, [], buses, cafe).decisions.map(it => it.approach)
    == [Approach { from: none, at: buses }]
}

test "forks below the only stairs are still checked on the way to a step-free place" {
  var network = two_forks()
  network.join(lower_fork, upper_fork, :stairs)
  _ = network.set_place(buses, Place { name: "Buses", is_step_free: true })
  trip = trip_on(network, [post(3, -40, 270), post(-3, 0, 0)], top, buses)
  expect trip.lacks_step_free_way
    and verdicts(trip) == [:left_off(:only_by_stairs), :signed(1, :ahead)]
}

// The top is 70 m from the first fork, and 30 m from the second.
test "the forks in range are judged, wherever the trip began" {
  var network = two_forks()
  _ = network.set_place(top, Place { name: "Top", range: 69 })
  unsigned = trip_on(network, [], buses, top)
  expect verdicts(unsigned) == [:out_of_range, :nothing_to_read] and unsigned.guesses() == 1
  expect not unsigned.is_signed_only_near_the_end()
  signed = trip_on(network, [post(0, -43, 180)], buses, top)
  expect verdicts(signed) == [:out_of_range, :signed(0, :left)]
  expect signed.is_signed() and signed.is_signed_only_near_the_end()
}

test "a fork with no step-free way is out of a step-free place's range, however near" {
  var network = two_forks()
  network.join(lower_fork, upper_fork, :stairs)
  _ = network.set_place(buses, Place { name: "Buses", is_step_free: true, range: 2000 })
  trip = trip_on(network, [post(3, -40, 270), post(-3, 0, 0)], top, buses)
  expect trip.lacks_step_free_way and verdicts(trip) == [:out_of_range, :signed(1, :ahead)]
  expect trip.is_signed_only_near_the_end()
}

test "a trip to a place with no path isn't signed" {
  var network = two_forks()
  island = network.add_node(Peg { x: 99, y: 99 })
  _ = network.set_place(island, Place { name: "Island" })
  expect not trip_on(network, [], buses, island).is_signed()
}
