// A visitor to a site whose signs were made from the sign maker's spreadsheet. They know nothing of
// routes, and work out for themselves what they can read and where an arrow points. They can't tell
// which fork a sign was meant for, so they obey it at any fork near it that has a path that way.
import csv
import ./approach { Approach }
import ./eyes { Certainty, Vector, along, exits, is_within_45 }
import ./network { NodeId }
import ./plan { Plan, SignId }
import ./schedule { wording_csv }
import ./sign { Side }
import ./signage { Signage }
import ./words { node_name }

// One row of the spreadsheet, as someone on one way into a fork reads it.
pub data Sighting {
  place: NodeId,
  from: NodeId?,
  at: NodeId,
  exits: List<NodeId>,
  is_for_this_fork: Bool,
  // Someone who sets out from the last place on the way in reads it too.
  is_read_by_everyone: Bool,
  meets_stairs_first: Bool,
}

pub data Visitor { plan: Plan, sightings: List<Sighting> }

fn degrees_right(glyph: Str) -> F64 {
  clockwise: List<Text> = ["↑", "↗", "→", "↘", "↓", "↙", "←", "↖"]
  45.0 * F64(clockwise.find(glyph) else panic("it's an arrow"))
}

pub fn Visitor.new(plan: Plan) -> Visitor {
  signage = Signage(plan)
  sheet = csv.rows(wording_csv(plan, signage), ',') catch _ { panic("it's a spreadsheet") }
  var sightings = List<Sighting>()
  for row in sheet[1..] {
    id = row[0].to_int() else panic("it's a sign's number")
    side = Side.from_name(row[1]) else panic("it's a side")
    place = plan.network.place_named(row[7]) else panic("it's a place")
    for at in plan.network.nodes.keys().filter(node => eyes.is_fork(plan, node)) {
      meters = plan.network.spot(at).distance_to(plan.signs[id].at.spot())
      if at == place or meters > max(12.0, F64(plan.signs[id].letter_mm * 3) / 10.0) { continue }
      is_for_this_fork = node_name(plan.network, at) == row[2]
      for from in eyes.ways_in(plan, at) {
        if not reads(plan, signage, id, side, Approach { from, at }) { continue }
        meets_stairs_first = eyes.meets_stairs_after(plan, plan.signs[id], from, at)
        is_read_by_everyone = reads(plan, signage, id, side, Approach { from, at }, sets_out: true)
        for heading in eyes.headings(plan, plan.signs[id], side, from, at, :surely) {
          aim = heading.turned_right(degrees_right(row[5]))
          ways = exits_toward(plan, at, aim, if is_for_this_fork { :perhaps } else { :surely })
          if ways.is_empty() and not is_for_this_fork { continue }
          sightings.push(Sighting {
            place,
            from,
            at,
            exits: ways,
            is_for_this_fork,
            is_read_by_everyone,
            meets_stairs_first,
          })
        }
      }
    }
  }

  Visitor { plan, sightings }
}

// The program is asked only about a case that's too close to call.
fn reads(
  plan: Plan,
  signage: Signage,
  id: SignId,
  side: Side,
  approach: Approach,
  sets_out: Bool = false,
) -> Bool {
  (sign, from, at) = (plan.signs[id], approach.from, approach.at)
  if eyes.read_from(plan, sign, side, from, at, :perhaps, sets_out: sets_out).is_empty() {
    return false
  }

  not eyes.read_from(plan, sign, side, from, at, :surely, sets_out: sets_out).is_empty()
    or signage.boards.any(
      board => board.face.sign == id
        and board.face.side == side
        and (board.face.readings + board.face.stray_readings).any(
          each => each.approach == approach and (each.is_read_by_everyone or not sets_out)
        )
    )
}

// The paths that someone might take on seeing an arrow: the nearest, and any that's nearly as near.
fn exits_toward(plan: Plan, at: NodeId, aim: Vector, certainty: Certainty) -> List<NodeId> {
  least = exits(plan, at).map(exit => along(plan, at, exit).degrees_from(aim)).min() else return []
  if not is_within_45(least, certainty) { return [] }
  exits(plan, at).filter(exit => along(plan, at, exit).degrees_from(aim) < least + 10.0)
}

// Every path that they might take next, looking for a place. It's empty if they have to guess.
fn Visitor.ways_on(self, place: NodeId, from: NodeId?, at: NodeId) -> List<NodeId> {
  seen = @sightings.filter(each => each.place == place and each.from == from and each.at == at)
  pointed = seen.flat_map(each => each.exits)
  others = exits(@plan, at).filter(exit => exit != from)
  if others.size > 1 and not seen.any(each => each.is_read_by_everyone) { return [] }
  exits(@plan, at).filter(exit => pointed.has(exit) or others == [exit])
}

// Whether they get to a place with no guess, no circle, and no stairs if it's step-free, after
// passing the nodes in `walk`.
pub fn Visitor.arrives(self, place: NodeId, walk: [NodeId]) -> Bool {
  (at, earlier) = (walk[walk.size - 1], walk[..walk.size - 1])
  from = earlier.last()
  if earlier.has(at) { return false }
  if from is some(node) and @plan.network.surface(node, at) == :stairs {
    if @plan.network.places[place].is_step_free { return false }
  }

  if at == place { return true }
  ways = @ways_on(place, from, at)
  not ways.is_empty() and ways.all(next => @arrives(place, walk + [next]))
}

// Whether an arrow points to a path, and they get from its sign to its place by taking it.
pub fn Visitor.arrives_after(self, sighting: Sighting) -> Bool {
  if sighting.meets_stairs_first and @plan.network.places[sighting.place].is_step_free {
    return false
  }

  not sighting.exits.is_empty()
    and sighting.exits.all(exit => @arrives(sighting.place, [sighting.at, exit]))
}

// Whether the arrows for a place could take them along a marked path, from this step on.
pub fn Visitor.meets_a_mark(self, place: NodeId, from: NodeId, at: NodeId) -> Bool {
  @plan.network.is_marked(from, at)
    or (at != place and @ways_on(place, from, at).any(next => @meets_a_mark(place, at, next)))
}
