import ./area { Area }
import ./geometry { Peg }
import ./place { Place }
import ./sites { buses, falls, middle, post, three_ways, with_signs }

// For each face, where its readers come from.
fn readers(plan: Plan) -> List<List<NodeId?>> {
  all_faces(plan).map(face => face.readings.map(reading => reading.from))
}

test "a sign is read on the path that it faces, from as far as its letters carry" {
  [face] = all_faces(with_signs(three_ways(), [post(-3, -3, 180)])) else panic("one face")
  [reading] = face.readings else panic("one reading")
  expect face.fork == middle and reading.from == buses and reading.heading == 0

  // From 11 m before the fork it's 14.3 m away, and from 12 m it's 15.3 m away.
  expect reading.spots.map(spot => spot.peg().y) == [1, 2, 3, 4, 5, 6, 7, 8, 9, 10, 11]
}

test "the back counts only if it's written on" {
  sign = post(-3, 0, 180)
  expect readers(with_signs(three_ways(), [sign])) == [[buses]]
  expect readers(with_signs(three_ways(), [Sign { ..sign, is_two_sided: true }]))
    == [[buses], [falls]]
}

test "a sign that's more than 12 m from a fork serves none" {
  expect readers(with_signs(three_ways(), [post(0, 12, 180)])) == [[buses]]
  expect readers(with_signs(three_ways(), [post(0, 13, 180)])).is_empty()
}

test "two paces in reach aren't enough" {
  expect readers(with_signs(three_ways(), [Sign { ..post(0, -3, 180), letter_mm: 20 }]))
    == [[buses]]
  expect readers(with_signs(three_ways(), [Sign { ..post(0, -4, 180), letter_mm: 20 }])) == [[]]
}

test "a sign behind a hut isn't read" {
  var plan = with_signs(three_ways(), [post(-6, -4, 180)])
  plan.areas.push(Area {
    ground: :building,
    from: Peg { x: -9, y: 0 },
    to: Peg { x: -1, y: 0 },
    width: 4,
  })

  expect readers(plan) == [[]]
}

test "an approach goes back round a gentle bend, but not a sharp one" {
  for (x, expected) in [(3, 7), (20, 2)] {
    var network = three_ways()
    network.move_node(buses, Peg { x: 0, y: 2 })
    end = network.add_node(Peg { x, y: 6 })
    network.remove_place(buses)
    network.join(end, buses, :level)
    expect paces_before(network, buses, middle).size == expected
  }
}

test "someone who sets out from a fork reads its sign where they stand" {
  var network = three_ways()
  _ = network.set_place(middle, Place { name: "Kiosk" })
  [face] = all_faces(with_signs(network, [post(-3, 0, 90)])) else panic("one face")
  expect face.readings.any(reading => reading.from is none and reading.heading == 270)
}
