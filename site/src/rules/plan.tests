import ./geometry { Peg }
import ./sites { Sketch, corner_peg, three_ways, with_signs }
import ./example { huldufoss }

test "a plan that the page saved is read back as it was" {
  expect read_plan(json.encode(huldufoss())) == huldufoss()
}

// This is how another program might write a site: every path has two ends of its own.
fn as_separate_lines(sketch: Sketch) -> Text {
  var nodes = Map<Int, Peg>(), paths = List<Text>()
  for (a, b, surface) in sketch.paths {
    if a == b { continue }
    (low, high) = (nodes.size + 1, nodes.size + 2)
    nodes[low] = corner_peg(a)
    nodes[high] = corner_peg(b)
    paths.push("[\{\"low\":{low},\"high\":{high}},\"{surface.name}\"]")
  }

  `{"network":{"nodes":` + json.encode(nodes) + `,"paths":[` + paths.join(",") + "]}}"
}

test "paths that meet in a file meet in the plan that's read from it" (sketch: Sketch) {
  set_time_limit(120s)
  network = (read_plan(as_separate_lines(sketch)) else panic("it's a plan")).network
  expect Set.of(network.nodes.values()).size == network.nodes.size
  paths = network.paths.keys().map(link => network.segment(link.low, link.high))
  expect paths.all(path => paths.all(other => path.crossing(other) is none))
  expect paths.is_empty() == sketch.paths.all(((a, b, _)) => a == b)
}

test "a file with two places on one spot is refused" {
  text = json.encode(with_signs(three_ways(), []))
  expect read_plan(text) is not none
  expect read_plan(text.replace(`"y":-40`, `"y":40`)) is none
}
