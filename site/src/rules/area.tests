fn strip(ground: Ground) -> Area {
  Area { ground, from: Peg { x: 0, y: 0 }, to: Peg { x: 20, y: 0 }, width: 10 }
}

fn line(x1: F64, y1: F64, x2: F64, y2: F64) -> Segment {
  Segment { from: Spot { x: x1, y: y1 }, to: Spot { x: x2, y: y2 } }
}

test "everything but water blocks a view across it" {
  for ground in Ground.all {
    expect strip(ground).hides(line(10.0, -9.0, 10.0, 9.0)) == (ground != :water)
    expect not strip(ground).hides(line(-9.0, 5.5, 30.0, 5.5))
  }
}

test "a building ends square, and trees end round" {
  past_the_end = line(22.0, -9.0, 22.0, 9.0)
  expect strip(:trees).hides(past_the_end) and not strip(:building).hides(past_the_end)
  expect strip(:building).covers(Spot { x: 19.5, y: 4.5 })
  expect not strip(:building).covers(Spot { x: 20.5, y: 0.0 })
}

test "a building hides what's inside it, and what's beyond its opposite corner" {
  expect strip(:building).hides(line(2.0, 1.0, 8.0, 1.0))
  expect strip(:building).hides(line(-20.0, -15.0, 40.0, 15.0))
}
