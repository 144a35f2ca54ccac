// It faces south, and its 50 mm letters carry 15 m.
const post = Sign { at: Peg { x: 0, y: 0 }, facing: 180 }

fn walker(x: F64, y: F64, heading: Bearing) -> Walker { Walker { at: Spot { x, y }, heading } }

test "letters carry 300 times their height" {
  expect post.sight(:front, walker(0.0, 15.0, 0), []) == :readable
  expect post.sight(:front, walker(0.0, 15.1, 0), []) == :too_small
  expect Sign { ..post, letter_mm: 100 }.sight(:front, walker(0.0, 30.0, 0), []) == :readable
}

test "a face can't be read from behind, however close" {
  expect post.sight(:front, walker(0.0, -2.0, 180), []) == :behind
  expect post.sight(:back, walker(0.0, -2.0, 180), []) == :readable
  expect post.sight(:back, walker(0.0, 2.0, 0), []) == :behind
}

test "a face has to be turned toward the walker, and the walker toward it" {
  expect post.sight(:front, walker(5.0, 5.0, 0), []) == :readable
  expect post.sight(:front, walker(6.0, 5.0, 315), []) == :slanted
  expect post.sight(:front, walker(0.0, 5.0, 46), []) == :aside
}

test "a hut in the way hides a face" {
  hut = Area { ground: :building, from: Peg { x: -2, y: 5 }, to: Peg { x: 2, y: 5 }, width: 2 }
  expect post.sight(:front, walker(0.0, 10.0, 0), [hut]) == :hidden
  expect post.sight(:front, walker(0.0, 3.0, 0), [hut]) == :readable
}

test "the readable ground stops at a wall, and elsewhere at the letters' reach" {
  hut = Area { ground: :building, from: Peg { x: -2, y: 5 }, to: Peg { x: 2, y: 5 }, width: 2 }
  outline = post.readable_ground(:front, [hut]).map(spot => spot.peg())
  expect [outline[1], outline[46], outline[91]]
    == [Peg { x: 11, y: 11 }, Peg { x: 0, y: 4 }, Peg { x: -11, y: 11 }]
}
