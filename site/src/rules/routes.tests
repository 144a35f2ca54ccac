import ./geometry { Peg }
import ./junctions { knit }
import ./network { Link }
import ./random_sites { Sketch, crowded_site, partly_marked }
import ./sites { buses, cafe, falls, large_park, middle, three_ways }

test "stairs are a shortcut, unless they're being avoided" {
  var network = three_ways()
  network.join(falls, cafe, :stairs)
  expect routes_to(network, cafe, false).next(falls) == cafe
  step_free = routes_to(network, cafe, true)
  expect step_free.hops[falls] == Hop { to: middle, steps: 2, meters: 80.0 }
}

test "there's no step-free route from beyond the only stairs" {
  var network = three_ways()
  network.join(middle, falls, :stairs)
  expect routes_to(network, buses, true).hops.keys() == [middle, cafe]
}

// A slow search, which shortens every distance over and over.
fn slow_distances(network: Network, goal: NodeId, avoids_stairs: Bool) -> Map<NodeId, F64> {
  var distances = Map<NodeId, F64>()
  distances[goal] = 0.0
  for _ in 0..network.nodes.size {
    for link, surface in network.paths {
      if avoids_stairs and surface == :stairs { continue }
      for (from, to) in [(link.low, link.high), (link.high, link.low)] {
        through = (distances.get(to) else continue) + network.segment(from, to).length()
        distances[from] = min(through, distances.get(from) else through)
      }
    }
  }

  distances
}

test "every route that exists is found, and is the shortest" (sketch: Sketch, avoids_stairs: Bool) {
  network = sketch.network()
  for goal, _ in network.nodes {
    routes = routes_to(network, goal, avoids_stairs)
    expected = slow_distances(network, goal, avoids_stairs)
    expect routes.hops.size == expected.size - 1
    for from, hop in routes.hops {
      expect hop.meters.is_near(expected[from], 0.000001)
      expect hop.meters.is_near(expected[hop.to] + network.segment(from, hop.to).length(), 0.000001)
    }
  }
}

// The meters of marked path, and then all the meters, of each way on from `walk` to the goal that
// passes no node twice.
fn every_way(
  network: Network,
  goal: NodeId,
  avoids_stairs: Bool,
  walk: [NodeId],
) -> List<(F64, F64)> {
  at = walk[walk.size - 1]
  if at == goal { return [measure(network, walk)] }
  onward = network.neighbors(at).filter(next => {
    not walk.has(next) and not (avoids_stairs and network.surface(at, next) == :stairs)
  })

  onward.flat_map(next => every_way(network, goal, avoids_stairs, walk + [next]))
}

fn measure(network: Network, walk: [NodeId]) -> (F64, F64) {
  var marked = 0.0, meters = 0.0
  for i in 1..walk.size {
    length = network.segment(walk[i - 1], walk[i]).length()
    meters += length
    if network.marked.has(Link(walk[i], walk[i - 1])) { marked += length }
  }

  (marked, meters)
}

test "of all the ways, a route has the fewest marked meters, and then the fewest meters" (
  seed: u32,
  marks: u32,
  avoids_stairs: Bool,
) {
  set_time_limit(120s)
  network = partly_marked(crowded_site(seed), marks).network
  for goal, _ in network.places {
    routes = routes_to(network, goal, avoids_stairs)
    for from in network.nodes.keys().filter(node => node != goal) {
      ways = every_way(network, goal, avoids_stairs, [from])
      expect routes.hops.has(from) == not ways.is_empty()
      fewest = ways.map(way => way.0).min() else continue
      shortest = ways.filter(way => way.0.is_near(fewest, 1e-9)).map(way => way.1).min()
        else panic("one has the fewest")
      var walk: List<NodeId> = [from]
      while routes.next(walk[walk.size - 1]) is some(next) { walk.push(next) }
      (marked, meters) = measure(network, walk)
      expect marked.is_near(fewest, 1e-9) and meters.is_near(shortest, 1e-9)
      expect routes.hops[from].meters.is_near(meters, 1e-9)
    }
  }
}

// Each way from the fork to the falls has one marked diagonal, and the western way is the shorter.
fn with_two_diagonals(west: Peg, east: Peg) -> Network {
  var network = three_ways()
  network.remove_path(Link(middle, falls))
  network.move_node(falls, Peg { x: -20, y: -60 })
  for peg in [west, east] {
    end = network.add_node(peg)
    network.join(middle, end, :level)
    network.join(end, falls, :level)
    network.set_marked(Link(middle, end), true)
  }

  network
}

fn goes_west(network: Network) -> Bool {
  next = routes_to(network, falls, false).next(middle) else panic("it has a route")
  network.nodes[next].x < 0
}

test "equal marked meters tie, wherever either path is split" {
  for side in [-1, 1] {
    for meters in 1..20 {
      var network = with_two_diagonals(Peg { x: -20, y: -20 }, Peg { x: 20, y: -20 })
      _ = network.add_node(Peg { x: meters * side, y: -meters })
      knit(edit network)
      expect network.marked.size == 3 and goes_west(network)
    }
  }
}

test "a few centimeters less of marked path are worth a longer way" {
  expect not goes_west(with_two_diagonals(Peg { x: -19, y: -21 }, Peg { x: 20, y: -20 }))
}

// A search that knows nothing of marks. Of two equal ways, it takes the one that it finds first.
fn hops_by_meters(network: Network, goal: NodeId, avoids_stairs: Bool) -> Map<NodeId, Hop> {
  var hops = Map<NodeId, Hop>(), offers = List<(NodeId, Hop)>(), to = goal
  loop {
    (steps, meters) = (hops.get(to)?.steps else 0, hops.get(to)?.meters else 0.0)
    for from in network.neighbors(to) {
      if avoids_stairs and network.surface(from, to) == :stairs { continue }
      length = network.segment(from, to).length()
      offers.push((from, Hop { to, steps: steps + 1, meters: meters + length }))
    }

    offers.retain(((from, _)) => from != goal and not hops.has(from))
    (nearest, hop) = offers.min_by(offer => offer.1.meters) else return hops
    hops[nearest] = hop
    to = nearest
  }
}

fn goes_by_meters_alone(network: Network, avoids_stairs: Bool) -> Bool {
  network.nodes.all((goal, _) => {
    routes_to(network, goal, avoids_stairs).hops == hops_by_meters(network, goal, avoids_stairs)
  })
}

test "with no marks, routes go by meters alone on crowded sites" (seed: u32, avoids_stairs: Bool) {
  expect goes_by_meters_alone(crowded_site(seed).network, avoids_stairs)
}

test "with no marks, routes go by meters alone on a grid, where many ways tie" {
  expect goes_by_meters_alone(large_park(), false)
}
