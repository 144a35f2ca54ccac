import ./sites { Sketch, buses, cafe, falls, middle, three_ways }

test "stairs are a shortcut, unless they're being avoided" {
  var network = three_ways()
  network.join(falls, cafe, :stairs)
  expect routes_to(network, cafe, false).next(falls) == cafe
  step_free = routes_to(network, cafe, true)
  expect step_free.hops[falls] == Hop { to: middle, steps: 2, meters: 80.0 }
}

test "there's no step-free route from beyond the only stairs" {
  var network = three_ways()
  network.join(middle, falls, :stairs)
  expect routes_to(network, buses, true).hops.keys() == [middle, cafe]
}

// A slow search, which shortens every distance over and over.
fn slow_distances(network: Network, goal: NodeId, avoids_stairs: Bool) -> Map<NodeId, F64> {
  var distances = Map<NodeId, F64>()
  distances[goal] = 0.0
  for _ in 0..network.nodes.size {
    for link, surface in network.paths {
      if avoids_stairs and surface == :stairs { continue }
      for (from, to) in [(link.low, link.high), (link.high, link.low)] {
        through = (distances.get(to) else continue) + network.segment(from, to).length()
        distances[from] = min(through, distances.get(from) else through)
      }
    }
  }

  distances
}

test "every route that exists is found, and is the shortest" (sketch: Sketch, avoids_stairs: Bool) {
  network = sketch.network()
  for goal, _ in network.nodes {
    routes = routes_to(network, goal, avoids_stairs)
    expected = slow_distances(network, goal, avoids_stairs)
    expect routes.hops.size == expected.size - 1
    for from, hop in routes.hops {
      expect hop.meters.is_near(expected[from], 0.000001)
      expect hop.meters.is_near(expected[hop.to] + network.segment(from, hop.to).length(), 0.000001)
    }
  }
}
