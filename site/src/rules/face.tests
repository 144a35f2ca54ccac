import ./area { Area }
import ./edits { post, with_signs }
import ./eyes { Certainty, Vector, ways_in }
import ./geometry { Peg }
import ./place { Place }
import ./random_sites { crowded_site }
import ./sites { buses, falls, middle, three_ways }

// For each face, where its readers come from.
fn readers(plan: Plan) -> List<List<NodeId?>> {
  all_faces(plan).map(face => face.readings.map(reading => reading.approach.from))
}

test "a sign is read on the path that it faces, from as far as its letters carry" {
  [face] = all_faces(with_signs(three_ways(), [post(-3, -3, 180)])) else panic("one face")
  [reading] = face.readings else panic("one reading")
  expect face.fork == middle and reading.approach.from == buses and reading.headings == [0]

  // From 11 m before the fork it's 14.3 m away, and from 12 m it's 15.3 m away.
  expect reading.spots.map(spot => spot.peg().y) == [1, 2, 3, 4, 5, 6, 7, 8, 9, 10, 11]
}

test "the back of a sign counts only if it's written on" {
  sign = post(-3, 0, 180)
  expect readers(with_signs(three_ways(), [sign])) == [[buses]]
  expect readers(with_signs(three_ways(), [Sign { ..sign, is_two_sided: true }]))
    == [[buses], [falls]]
}

test "a sign that's more than 12 m from a fork serves none" {
  expect readers(with_signs(three_ways(), [post(0, 12, 180)])) == [[buses]]
  expect readers(with_signs(three_ways(), [post(0, 13, 180)])).is_empty()
}

test "two paces in reach aren't enough to read a sign" {
  expect readers(with_signs(three_ways(), [Sign { ..post(0, -3, 180), letter_mm: 20 }]))
    == [[buses]]
  expect readers(with_signs(three_ways(), [Sign { ..post(0, -4, 180), letter_mm: 20 }])) == [[]]
}

test "a sign behind a hut isn't read" {
  var plan = with_signs(three_ways(), [post(-6, -4, 180)])
  plan.areas.push(Area {
    ground: :building,
    from: Peg { x: -9, y: 0 },
    to: Peg { x: -1, y: 0 },
    width: 4,
  })

  expect readers(plan) == [[]]
}

test "someone who sets out from a fork reads its sign where they stand" {
  var network = three_ways()
  _ = network.set_place(middle, Place { name: "Kiosk" })
  [face] = all_faces(with_signs(network, [post(-3, 0, 90)])) else panic("one face")
  expect face.readings.any(reading => reading.approach.from is none and reading.headings == [270])
}

fn are_among(headings: [Vector], others: [Vector]) -> Bool {
  headings.all(heading => others.any(other => heading.degrees_from(other) < 0.51))
}

// Checks a face's readings at one fork against a visitor's own eyes.
fn check_readers(plan: Plan, face: Face, fork: NodeId, readings: [Reading]) {
  sign = plan.signs[face.sign]
  for from in ways_in(plan, fork) {
    surely = eyes.read_from(plan, sign, face.side, from, fork, :surely)
    perhaps = eyes.read_from(plan, sign, face.side, from, fork, :perhaps)
    listed = readings.filter(reading => reading.approach == Approach { from, at: fork })
    expect listed.size <= 1
    spots = listed.flat_map(reading => reading.spots)
    expect surely.all(spot => spots.any(other => spot.distance_to(other) < 0.001))
    expect spots.all(spot => perhaps.any(other => spot.distance_to(other) < 0.001))
    for reading in listed {
      certainty: Certainty = if reading.is_read_by_everyone { :perhaps } else { :surely }
      after_setting_out =
        eyes.read_from(plan, sign, face.side, from, fork, certainty, sets_out: true)
      expect after_setting_out.is_empty() != reading.is_read_by_everyone
      headings = reading.headings.map(heading => eyes.pointing(F64(heading)))
      expect are_among(eyes.headings(plan, sign, face.side, from, fork, :surely), headings)
      expect are_among(headings, eyes.headings(plan, sign, face.side, from, fork, :perhaps))
    }
  }
}

test "a face lists just those who can read it, where they read it, and their headings" (seed: u32) {
  plan = crowded_site(seed)
  for face in all_faces(plan) {
    check_readers(plan, face, face.fork, face.readings)
    sign = plan.signs[face.sign]
    for fork in plan.network.forks() {
      meters = plan.network.spot(fork).distance_to(sign.at.spot())
      if fork != face.fork and meters <= max(12.0, F64(sign.letter_mm * 3) / 10.0) {
        check_readers(plan, face, fork, face.stray_readings)
      } else {
        expect face.stray_readings.all(stray => stray.approach.at != fork)
      }
    }
  }
}

test "each written side of a sign is a face, for the nearest fork within 12 m" (seed: u32) {
  plan = crowded_site(seed)
  faces = all_faces(plan)
  for id, sign in plan.signs {
    distance = plan.network.nodes.keys()
        .filter(node => eyes.is_fork(plan, node))
        .map(fork => plan.network.spot(fork).distance_to(sign.at.spot()))
        .min()
      else 99.0
    own = faces.filter(face => face.sign == id)
    sides: List<Side> = if sign.is_two_sided { [:front, :back] } else { [:front] }
    expect own.map(face => face.side) == if distance <= 12.0 { sides } else { [] }
    for face in own {
      expect eyes.is_fork(plan, face.fork)
      expect plan.network.spot(face.fork).distance_to(sign.at.spot()) == distance
    }
  }
}
