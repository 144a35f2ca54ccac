// Paths that are drawn along others, at any slant.
import ./drawing { draw_path, make_place, snap }
import ./example { huldufoss }
import ./geometry { Bearing, Peg, Segment, Spot, turned }
import ./network { Network, Surface }

type Percent = Int where 0 <= it <= 100
type Length = Int where 5 <= it <= 60

// How near a press has to be, in meters: zoomed right in, a little, and not at all.
table Zoom | slack: F64 {
  closest  | 0.3
  close    | 1.0
  usual    | 2.6
}

fn spot_on(line: Segment, percent: Percent) -> Spot { line.at(F64(percent) / 100.0) }

// Returns the line between the pegs that the two presses mean.
fn drag(edit network: Network, from: Spot, to: Spot, surface: Surface, zoom: Zoom) -> Segment {
  (start, end) = (snap(network, from, zoom.slack), snap(network, to, zoom.slack))
  draw_path(edit network, start, end, surface)
  Segment { from: start.spot(), to: end.spot() }
}

fn junctions(network: Network) -> List<Peg> {
  network.nodes.filter((node, _) => network.neighbors(node).size > 2).map((_, peg) => peg)
}

fn meters_of(network: Network, surface: Surface) -> F64 {
  links = network.paths.keys().filter(link => network.paths[link] == surface)
  links.sum(link => network.line_of(link).length())
}

// The path that's nearest to each part of a flight is stairs, apart from its very ends.
fn is_all_stairs(network: Network, flight: Segment) -> Bool {
  if flight.length() > 0.0 and meters_of(network, :stairs) == 0.0 { return false }
  List.filled_by(21, i => flight.at(F64(i) / 20.0)).all(spot => {
    nearest = network.paths.keys().min_by(link => network.line_of(link).distance_to(spot))
    min(spot.distance_to(flight.from), spot.distance_to(flight.to)) < 1.5
      or (nearest is some(link) and network.paths[link] == :stairs)
  })
}

fn straight_path(edit network: Network, bearing: Bearing, meters: Int) -> Segment {
  (start, end) = (Peg { x: 0, y: 0 }, Spot { x: 0.0, y: 0.0 }.moved(bearing, F64(meters)).peg())
  draw_path(edit network, start, end, :level)
  Segment { from: start.spot(), to: end.spot() }
}

// Each place and each earlier drag bends the path a little, so the later ones span several parts.
test "stairs and paths that are dragged along a path leave one path, and the stairs stay" (
  meters: Length,
  benches: [Percent; 2],
  drags: [(Percent, Percent, Zoom); 3],
  has_level_drag: Bool,
) {
  set_time_limit(120s)
  for bearing in 0..360 by 7 {
    var network = Network()
    path = straight_path(edit network, bearing, meters)
    for bench in benches {
      _ = make_place(edit network, snap(network, spot_on(path, bench), 2.6))
    }

    for i, (from, to, zoom) in drags {
      surface: Surface = if has_level_drag and i == 1 { :level } else { :stairs }
      before = meters_of(network, :stairs)
      line = drag(edit network, spot_on(path, from), spot_on(path, to), surface, zoom)
      expect junctions(network).is_empty() and network.paths.size == network.nodes.size - 1
      if surface == :stairs { expect is_all_stairs(network, line) }
      expect meters_of(network, :stairs) <= before + line.length() * 1.2 + 3.0
    }
  }
}

test "stairs that run on past the end of a path take in the part that they cover" (
  meters: Length,
  from: Percent,
  bench: Percent,
  beyond: Length,
  is_drawn_inward: Bool,
  zoom: Zoom,
) {
  set_time_limit(120s)
  for bearing in 0..360 by 7 {
    var network = Network()
    path = straight_path(edit network, bearing, meters)
    _ = make_place(edit network, snap(network, spot_on(path, bench), 2.6))
    (on, off) = (spot_on(path, from), path.at(1.0 + F64(beyond) / path.length()))
    (start, end) = if is_drawn_inward { (off, on) } else { (on, off) }
    flight = drag(edit network, start, end, :stairs, zoom)
    expect junctions(network).is_empty() and is_all_stairs(network, flight)
  }
}

type Spread = Int where 20 <= it <= 110

// Near the fork, a peg can be on two of its paths at once.
test "stairs along one of a fork's paths don't move the fork or make another" (
  bearing: Bearing,
  spreads: [Spread; 3],
  from: Percent,
  to: Percent,
  zoom: Zoom,
) {
  var network = Network(), heading = bearing
  path = straight_path(edit network, bearing, 12)
  for spread in spreads {
    heading = turned(heading, spread)
    _ = straight_path(edit network, heading, 30)
  }

  before = junctions(network)
  flight = drag(edit network, spot_on(path, from), spot_on(path, to), :stairs, zoom)
  expect junctions(network) == before and network.paths.size == network.nodes.size - 1
  expect flight.length() == 0.0 or meters_of(network, :stairs) > 0.0
}

test "no flight along the example's paths makes a fork" (
  pick: u8,
  from: Percent,
  to: Percent,
  zoom: Zoom,
) {
  var network = huldufoss().network
  link = network.paths.keys()[pick % network.paths.size]
  (path, before) = (network.line_of(link), junctions(network))
  flight = drag(edit network, spot_on(path, from), spot_on(path, to), :stairs, zoom)
  expect junctions(network) == before and is_all_stairs(network, flight)
}

test "a level path replaces a flight only if it's drawn over just that" {
  var network = Network()
  (foot, top) = (Peg { x: 7, y: 2 }, Peg { x: 13, y: 5 })
  draw_path(edit network, Peg { x: 0, y: 0 }, Peg { x: 40, y: 14 }, :level)
  draw_path(edit network, foot, top, :stairs)
  with_flight = copy network
  draw_path(edit network, Peg { x: 0, y: 0 }, Peg { x: 40, y: 14 }, :level)
  expect network == with_flight and network.nodes.values()[2..] == [foot, top]
  draw_path(edit network, top, foot, :level)
  expect network.paths.values() == [:level, :level, :level]
}

test "stairs follow a slight bend, and cut across a wide one" {
  for (bulge, forks) in [(2, 0), (3, 2)] {
    var network = Network()
    pegs = [(-20, 0), (-10, 0), (0, bulge), (10, 0), (20, 0)].map(((x, y)) => Peg { x, y })
    for i in 1..pegs.size { draw_path(edit network, pegs[i - 1], pegs[i], :level) }
    draw_path(edit network, pegs[1], pegs[3], :stairs)
    expect junctions(network).size == forks
    expect network.paths.values().count(surface => surface == :level) == 2 + forks
  }
}
