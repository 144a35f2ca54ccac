import ./edits { post, with_signs }
import ./geometry { Peg }
import ./place { Place }
import ./random_sites { Sketch, corner_peg }
import ./sites { cafe, three_ways }
import ./example { huldufoss }

test "a plan that the page saved is read back as it was" {
  expect read_plan(json.encode(huldufoss())) == huldufoss()
}

// This is how another program might write a site: every path has two ends of its own.
fn as_separate_lines(sketch: Sketch) -> Text {
  var nodes = Map<Int, Peg>(), paths = List<Text>()
  for (a, b, surface) in sketch.paths {
    if a == b { continue }
    (low, high) = (nodes.size + 1, nodes.size + 2)
    nodes[low] = corner_peg(a)
    nodes[high] = corner_peg(b)
    paths.push("[\{\"low\":{low},\"high\":{high}},\"{surface.name}\"]")
  }

  `{"network":{"nodes":` + json.encode(nodes) + `,"paths":[` + paths.join(",") + "]}}"
}

test "paths that meet in a file meet in the plan that's read from it" (sketch: Sketch) {
  set_time_limit(120s)
  network = (read_plan(as_separate_lines(sketch)) else panic("it's a plan")).network
  expect Set.of(network.nodes.values()).size == network.nodes.size
  paths = network.paths.keys().map(link => network.line_of(link))
  expect paths.all(path => paths.all(other => path.crossing(other) is none))
  expect paths.is_empty() == sketch.paths.all(((a, b, _)) => a == b)
}

test "a file with two places on one spot is refused" {
  text = json.encode(with_signs(three_ways(), []))
  expect read_plan(text) is not none
  expect read_plan(text.replace(`"y":-40`, `"y":40`)) is none
}

fn with_every_setting() -> Plan {
  var plan = with_signs(three_ways(), [
    post(-3, 0, 180),
    Sign { ..post(3, 3, 0), own_limit: :at_most(2) },
    Sign { ..post(3, -3, 90), own_limit: :unlimited },
  ])

  plan.line_limit = :at_most(4)
  _ = plan.network.set_place(cafe, Place { name: "Café", is_main: true, range: 64 })
  plan
}

test "limits, main places and ranges are read back as they were" {
  expect read_plan(json.encode(with_every_setting())) == with_every_setting()
}

fn opens_with(field: Str, was: Str, number: Str) -> Bool {
  text = json.encode(with_every_setting())
  expect text.contains(`"` + field + `":` + was)
  read_plan(text.replace(`"` + field + `":` + was, `"` + field + `":` + number)) is not none
}

test "a file with a limit or a range that's out of bounds is refused" {
  for was in ["4", "2"] {
    expect ["1", "12"].all(lines => opens_with("at_most", was, lines))
    expect not ["0", "13", "-1", "2.5", "null"].any(lines => opens_with("at_most", was, lines))
  }

  expect ["10", "2000"].all(meters => opens_with("range", "64", meters))
  expect not ["9", "2001", "0", "64.5", `"64"`].any(meters => opens_with("range", "64", meters))
}
