import ./answers { lines_on }
import ./drawing { draw_path }
import ./edits { add_arms, bend, node_named, node_on, post, with_signs }
import ./geometry { Peg, turned }
import ./network { Link }
import ./place { Place }
import ./sign { Sign }
import ./sites {
  buses, cafe, close_forks, falls, middle, stairs_at_the_fork, three_ways, two_forks,
}

fn words(network: Network, signs: [Sign]) -> List<Text> {
  signage = Signage(with_signs(network, signs))
  signage.boards.map(board => lines_on(signage, board, :with_glyph).join(", "))
}

test "each side of a sign is worded for those who walk toward it" {
  sign = Sign { ..post(-3, 0, 180), is_two_sided: true }
  expect words(three_ways(), [sign]) == ["↑ Falls, → Café", "↑ Buses, ← Café"]
}

test "a face that nobody reads is blank" { expect words(three_ways(), [post(-3, 0, 270)]) == [""] }

test "a step-free place is signed the long way round" {
  var network = three_ways()
  network.join(middle, cafe, :stairs)
  network.join(falls, cafe, :level)
  expect words(network, [post(-3, 0, 180)]) == ["↑ Falls, → Café"]
  _ = network.set_place(cafe, Place { name: "Café", is_step_free: true })
  expect words(network, [post(-3, 0, 180)]) == ["↑ Falls, ↑ Café"]
  network.join(falls, cafe, :stairs)
  expect words(network, [post(-3, 0, 180)]) == ["↑ Falls"]
}

test "a place is left off until every later fork on the way is signed" {
  expect words(two_forks(), [post(-3, 0, 180)]) == ["→ Café"]
  expect words(two_forks(), [post(-3, 0, 180), post(0, -43, 0)]) == ["→ Café", ""]
  expect words(two_forks(), [post(-3, 0, 180), post(0, -43, 180)])
    == ["↑ Pool, ↑ Top, → Café", "← Top, → Pool"]
}

const near_fork = node_on(close_forks(), 0, 0)
const far_fork = node_on(close_forks(), 0, -8)
const cave = node_named(close_forks(), "Cave")

// The sign serves the far fork, but it's read from 9 m before the near one.
test "an arrow is left off if it would mislead at an earlier fork" {
  expect words(close_forks(), [post(3, -5, 180)]) == ["↑ Falls"]

  // From 9 m further on, it can't be read until the near fork has been passed.
  expect words(close_forks(), [post(3, -14, 180)]) == ["↑ Falls, ← Buses"]

  // Taller letters bring the near fork back into reach.
  expect words(close_forks(), [Sign { ..post(3, -14, 180), letter_mm: 100 }]) == ["↑ Falls"]
}

test "an arrow stays if the earlier fork has no path that way" {
  var network = close_forks()
  network.move_node(cave, Peg { x: 30, y: 0 })
  expect words(network, [post(3, -5, 180)]) == ["↑ Falls, ← Buses"]
}

test "an arrow that's right at the earlier fork too stays only if it leaves no guess from there" {
  var network = close_forks()
  network.remove_path(Link(near_fork, cave))
  corner = network.add_node(Peg { x: -25, y: 0 })
  network.join(near_fork, corner, :level)
  bus_stop = node_named(network, "Buses")
  network.join(corner, bus_stop, :level)
  expect words(network, [post(3, -5, 180)]) == ["↑ Falls, ← Buses"]

  // Now whoever turns left early comes to an unsigned fork.
  network.join(corner, cave, :level)
  expect words(network, [post(3, -5, 180)]) == ["↑ Falls"]
}

// This sign serves the near fork, and is still in view for 3 m of the way on to the far one.
test "an arrow is left off if it would mislead at a later fork" {
  var network = close_forks()
  network.move_node(far_fork, Peg { x: 0, y: -9 })
  expect words(network, [post(0, -4, 180), post(3, -15, 180)]) == ["↑ Falls", "↑ Falls, ← Buses"]
  expect words(network, [post(0, -2, 180), post(3, -15, 180)])
    == ["↑ Buses, ↑ Falls, ← Cave", "↑ Falls, ← Buses"]
}

test "an arrow stays if the later fork is its place, or it's right there too" {
  var network = close_forks()
  network.move_node(far_fork, Peg { x: 0, y: -9 })
  _ = network.set_place(far_fork, Place { name: "Kiosk" })
  expect words(network, [post(0, -4, 180)]) == ["↑ Kiosk"]

  // The way to the pool goes straight on at both forks, and then turns at a third.
  third_fork = node_named(network, "Falls")
  network.remove_place(third_fork)
  add_arms(edit network, third_fork, [("Top", -30, -50), ("Pool", 20, -50)])
  signs = [post(0, -4, 180), post(3, -15, 180), post(0, -53, 180)]
  expect words(network, signs)[0] == "↑ Kiosk, ↑ Pool, ↑ Top"
}

// Such a jog is left when one path is drawn across another, just short of a bend.
test "a jog of a meter before a fork doesn't turn the arrows, or cut the approach short" {
  for x in [-1, 0] {
    var network = three_ways()
    network.move_node(buses, Peg { x, y: 40 })
    network.move_node(cafe, Peg { x: 30, y: -30 })
    bend(edit network, middle, buses, Peg { x: -1, y: 1 })
    expect words(network, [post(-4, 0, 180)]) == ["↑ Falls, ↗ Café"]
  }
}

test "an arrow points the way that a path goes, and not along a jog at its start" {
  var network = three_ways()
  network.move_node(cafe, Peg { x: 40, y: -7 })
  bend(edit network, middle, falls, Peg { x: 1, y: -1 })
  expect words(network, [post(-4, 0, 180)]) == ["↑ Falls, → Café"]
}

// The sign is read only by someone who's heading north, before the path veers for its last 4 m.
test "an arrow that's read before a bend is right from there too" {
  var network = three_ways()
  network.move_node(buses, Peg { x: -3, y: 40 })
  network.move_node(cafe, Peg { x: 30, y: -30 })
  bend(edit network, middle, buses, Peg { x: -3, y: 3 })
  expect words(network, [post(-7, 0, 180)]) == ["↖ Falls, ↗ Café"]
}

test "a sign names a step-free place only once the stairs before its fork are behind it" {
  expect words(stairs_at_the_fork(), [post(-3, 10, 180)]) == ["↑ Falls"]
  expect words(stairs_at_the_fork(), [post(-3, 4, 180)]) == ["↑ Falls"]
  expect words(stairs_at_the_fork(), [post(-3, 2, 180)]) == ["↑ Falls, → Café"]
  expect words(stairs_at_the_fork(), [post(-3, -3, 180)]) == ["↑ Falls, → Café"]
}

test "a sign at the foot of a flight of 1 m leaves a step-free place off" {
  var network = three_ways()
  network.remove_place(falls)
  _ = network.set_place(cafe, Place { name: "Café", is_step_free: true })
  draw_path(edit network, Peg { x: 0, y: 6 }, Peg { x: 0, y: 5 }, :stairs)
  expect words(network, [post(-2, 6, 180)]) == [""]
  expect words(network, [post(-2, 5, 180)]) == ["→ Café"]
  top = node_on(network, 0, 5)
  network.move_node(top, Peg { x: 0, y: 4 })
  expect words(network, [post(-2, 5, 180)]) == [""]
}

type Stride = Int where -3 <= it <= 3
type Strides = Int where 0 <= it <= 4
type Offset = Int where -8 <= it <= 8

// The way in is straight, at any slant, and has a flight of any length. The post is anywhere near.
test "a step-free place is left off just when some of a flight is between the sign and its fork" (
  east: Stride,
  south: Stride,
  landing: Strides,
  flight: Strides,
  posts: [(Offset, Offset); 12],
) {
  if (east, south) == (0, 0) { return }
  var network = three_ways()
  _ = network.set_place(cafe, Place { name: "Café", is_step_free: true })
  network.move_node(buses, Peg { x: east * 50, y: south * 50 })
  way_in = network.segment(middle, buses).bearing()
  network.move_node(cafe, network.spot(middle).moved(turned(way_in, 270), 35.0).peg())
  network.move_node(falls, network.spot(middle).moved(turned(way_in, 180), 30.0).peg())
  top = Peg { x: east * landing, y: south * landing }
  foot = top.shifted(east * (flight + 1), south * (flight + 1))
  draw_path(edit network, foot, top, :stairs)
  for (x, y) in posts {
    plan = with_signs(network, [post(x, y, way_in)])
    [board] = Signage(plan).boards else panic("it's within 12 m of the fork")
    if not board.face.has_readers() { continue }
    is_before_the_top = (x - top.x) * east + (y - top.y) * south > 0
    expect board.names(falls) and board.names(cafe) == not is_before_the_top
  }
}
