import ./place { Place }
import ./sign { Sign }
import ./sites { cafe, falls, middle, post, three_ways, two_forks, with_signs }

fn words(network: Network, signs: [Sign]) -> List<Text> {
  Signage(with_signs(network, signs)).boards.map(board => {
    board.lines.map(line => "{line.arrow.glyph} {network.places[line.place].name}").join(", ")
  })
}

test "each side of a sign is worded for those who walk toward it" {
  sign = Sign { ..post(-3, 0, 180), is_two_sided: true }
  expect words(three_ways(), [sign]) == ["↑ Falls, → Café", "↑ Buses, ← Café"]
}

test "a face that nobody reads is blank" { expect words(three_ways(), [post(-3, 0, 270)]) == [""] }

test "a step-free place is signed the long way round" {
  var network = three_ways()
  network.join(middle, cafe, :stairs)
  network.join(falls, cafe, :level)
  expect words(network, [post(-3, 0, 180)]) == ["↑ Falls, → Café"]
  _ = network.set_place(cafe, Place { name: "Café", is_step_free: true })
  expect words(network, [post(-3, 0, 180)]) == ["↑ Falls, ↑ Café"]
  network.join(falls, cafe, :stairs)
  expect words(network, [post(-3, 0, 180)]) == ["↑ Falls"]
}

test "a place is left off until every later fork on the way is signed" {
  expect words(two_forks(), [post(-3, 0, 180)]) == ["→ Café"]
  expect words(two_forks(), [post(-3, 0, 180), post(0, -43, 0)]) == ["→ Café", ""]
  expect words(two_forks(), [post(-3, 0, 180), post(0, -43, 180)])
    == ["↑ Pool, ↑ Top, → Café", "← Top, → Pool"]
}
