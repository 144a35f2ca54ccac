const origin = Spot { x: 0.0, y: 0.0 }

fn segment(x1: F64, y1: F64, x2: F64, y2: F64) -> Segment {
  Segment { from: Spot { x: x1, y: y1 }, to: Spot { x: x2, y: y2 } }
}

test "bearings run clockwise from north, which is up the page" {
  expect origin.bearing_to(Spot { x: 0.0, y: -5.0 }) == 0
  expect origin.bearing_to(Spot { x: 5.0, y: 0.0 }) == 90
  expect origin.bearing_to(Spot { x: 0.0, y: 5.0 }) == 180
  expect origin.bearing_to(Spot { x: -5.0, y: -5.0 }) == 315
}

test "a move ends on its bearing, at its distance" (start: Peg, bearing: Bearing) {
  end = start.spot().moved(bearing, 25.0)
  expect start.spot().bearing_to(end) == bearing
  expect start.spot().distance_to(end).is_near(25.0, 0.000001)
}

expect angle_between(350, 10) == 20
expect Spot { x: 9000.0, y: -2.6 }.peg() == Peg { x: 2000, y: -3 }

test "segments cross only where each passes through the other" {
  road = segment(0.0, 0.0, 8.0, 0.0)
  expect road.crossing(segment(2.0, -1.0, 2.0, 3.0)) == Spot { x: 2.0, y: 0.0 }
  expect road.crossing(segment(2.0, 0.0, 2.0, 3.0)) is none
  expect road.crossing(segment(9.0, -1.0, 9.0, 3.0)) is none
  expect road.crossing(road) is none
}

test "distances are measured to the nearest part of a segment" {
  road = segment(0.0, 0.0, 8.0, 0.0)
  expect road.distance_to(Spot { x: 4.0, y: 2.0 }) == 2.0
  expect road.distance_to(Spot { x: 11.0, y: 4.0 }) == 5.0
  expect segment(3.0, 4.0, 3.0, 4.0).distance_to(origin) == 5.0
  expect road.gap_to(segment(4.0, 3.0, 4.0, 9.0)) == 3.0
  expect road.gap_to(segment(4.0, -3.0, 4.0, 9.0)) == 0.0
}

test "nanometers measure the real distance" (a: Peg, b: Peg) {
  expect (F64(a.nanometers_to(b)) / 1e9).is_near(a.spot().distance_to(b.spot()), 0.00001)
}

type Stride = Int where 1 <= it <= 40

test "the parts of a straight path add up to it exactly" (east: Stride, south: Stride, k: Stride) {
  (start, cut, end) =
    (Peg { x: 0, y: 0 }, Peg { x: east * k, y: south * k }, Peg { x: east * 41, y: south * 41 })
  expect start.nanometers_to(cut) + end.nanometers_to(cut) == start.nanometers_to(end)
}
