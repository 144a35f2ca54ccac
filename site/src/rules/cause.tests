import ./edits { node_named, node_on, post, with_signs }
import ./sites { close_forks }
import ./words { notes_under }

// The sign serves the far fork, and stands beside the stairs that lead there from the near one.
test "a face gives every cause that keeps a place off it, and a walker is given the weightiest" {
  var network = close_forks()
  (near, far) = (node_on(network, 0, 0), node_on(network, 0, -8))
  network.join(near, far, :stairs)
  signage = Signage(with_signs(network, [post(3, -5, 180)]))
  expect notes_under(signage, signage.boards[0]) == [
    "Left off because it could mislead at Fork A: Buses",
    "Left off because there are stairs before the fork: Buses",
  ]
  to_buses = signage.routes[node_named(network, "Buses")]
  expect cause_at(signage, to_buses, Approach { from: near, at: far }) == :before_stairs(1)
}
