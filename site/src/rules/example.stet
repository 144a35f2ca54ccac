// Huldufoss is a made-up waterfall. Its signs get people to the falls, but three of them fail on
// the way back: one is seen from behind, one is hidden by birches and one has tiny letters.
import ./area { Area, Ground, Width }
import ./geometry { Bearing, Coordinate, Peg }
import ./network { Network, Surface }
import ./place { Name, Place, Symbol }
import ./plan { Plan, empty_site }
import ./sign { LetterHeight, Sign }

pub fn huldufoss() -> Plan {
  var plan = Plan { ..empty_site(), title: "Huldufoss", areas: scenery() }
  lay_paths(edit plan.network)
  name_places(edit plan.network)
  for sign in signs() { _ = plan.add_sign(sign) }
  plan
}

fn peg(x: Coordinate, y: Coordinate) -> Peg { Peg { x, y } }

fn lay_paths(edit network: Network) {
  lay(edit network, :level, [peg(18, 104), peg(52, 104), peg(64, 76), peg(94, 60)])
  lay(edit network, :level, [peg(94, 60), peg(97, 46), peg(105, 34)])
  lay(edit network, :level, [peg(52, 104), peg(72, 122)])
  lay(edit network, :level, [peg(32, 68), peg(64, 76), peg(88, 94)])
  lay(edit network, :level, [peg(94, 60), peg(116, 68), peg(156, 66), peg(168, 86), peg(178, 100)])
  lay(edit network, :level, [peg(156, 66), peg(164, 46), peg(162, 32)])
  lay(edit network, :stairs, [peg(162, 32), peg(156, 2)])
  lay(edit network, :level, [peg(156, 2), peg(140, -3)])
  lay(edit network, :level, [peg(32, 68), peg(42, 50), peg(56, 42)])
  lay(edit network, :stairs, [peg(56, 42), peg(74, 36)])
  lay(edit network, :level, [peg(74, 36), peg(105, 34)])
}

fn lay(edit network: Network, surface: Surface, pegs: [Peg]) {
  for i in 1..pegs.size {
    from = network.add_node(pegs[i - 1])
    to = network.add_node(pegs[i])
    network.join(from, to, surface)
  }
}

fn name_places(edit network: Network) {
  put_place(edit network, peg(18, 104), "Buses", :bus)
  put_place(edit network, peg(105, 34), "Waterfall", :waterfall, is_step_free: true)
  put_place(edit network, peg(32, 68), "Café", :cafe)
  put_place(edit network, peg(88, 94), "Toilets", :toilets, is_step_free: true)
  put_place(edit network, peg(72, 122), "Car park", :car)
  put_place(edit network, peg(140, -3), "Clifftop", :viewpoint)
  put_place(edit network, peg(178, 100), "Campsite", :camp)
}

fn put_place(
  edit network: Network,
  at: Peg,
  name: Name,
  symbol: Symbol,
  is_step_free: Bool = false,
) {
  node = network.add_node(at)
  _ = network.set_place(node, Place { name, symbol, is_step_free })
}

fn signs() -> List<Sign> {
  [
    post(peg(47, 108), 270),
    post(peg(54, 112), 130),
    post(peg(58, 79), 200),
    post(peg(60, 69), 60),
    post(peg(66, 83), 125, is_two_sided: true),
    post(peg(89, 57), 240),
    post(peg(93, 67), 10, letter_mm: 25),
    post(peg(99, 57), 110),
    post(peg(161, 66), 265),
    post(peg(153, 71), 20),
    post(peg(153, 61), 150),
    post(peg(39, 65), 245),
    post(peg(97, 39), 60),
  ]
}

fn post(
  at: Peg,
  facing: Bearing,
  letter_mm: LetterHeight = 50,
  is_two_sided: Bool = false,
) -> Sign {
  Sign { at, facing, letter_mm, is_two_sided }
}

fn scenery() -> List<Area> {
  [
    strip(:rock, peg(-40, 30), peg(50, 17), 20),
    strip(:rock, peg(50, 17), peg(132, 12), 16),
    strip(:rock, peg(132, 12), peg(240, 30), 18),
    strip(:water, peg(104, -60), peg(119, -8), 10),
    strip(:water, peg(119, -8), peg(121, 30), 11),
    strip(:water, peg(122, 32), peg(125, 35), 24),
    strip(:water, peg(124, 36), peg(135, 66), 11),
    strip(:water, peg(135, 66), peg(132, 98), 12),
    strip(:water, peg(132, 98), peg(146, 130), 13),
    strip(:water, peg(146, 130), peg(140, 190), 14),
    strip(:building, peg(8, 64), peg(27, 56), 11),
    strip(:building, peg(95, 92), peg(105, 99), 7),
    strip(:trees, peg(67, 66), peg(74, 52), 10),
    strip(:trees, peg(24, 87), peg(40, 88), 10),
    strip(:trees, peg(178, 60), peg(188, 80), 14),
    strip(:trees, peg(100, 120), peg(116, 112), 12),
  ]
}

fn strip(ground: Ground, from: Peg, to: Peg, width: Width) -> Area {
  Area { ground, from, to, width }
}
