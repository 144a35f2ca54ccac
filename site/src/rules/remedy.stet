// Finds a sign that closes a gap. A face that already signs a way in is never moved or turned, so
// closing one gap opens another only where the places that it lets through compete for room.
import ./approach { Approach }
import ./face { faces_of }
import ./gap { Gap }
import ./geometry { Peg, turned }
import ./network { NodeId }
import ./plan { Plan, SignId }
import ./sign { LetterHeight, Sign }
import ./signage { Signage }
import ./survey { Survey }
import ./trail { is_drafted_on }

const stock_letters: List<LetterHeight> = [50, 75, 100]

// Where to try a new post, best first, in meters beyond the fork and to the walker's right.
const offsets = [
  (0.0, 4.0), (0.0, -4.0), (4.0, 0.0), (3.0, 4.0), (3.0, -4.0), (-3.0, 3.0), (-3.0, -3.0),
  (6.0, 3.0), (6.0, -3.0), (-6.0, 3.0), (-6.0, -3.0), (2.0, 2.0), (2.0, -2.0), (8.0, 0.0),
]

// How far a new post keeps from the middle of a path, and from other posts, in meters.
const path_clearance = 2.0
const post_clearance = 4.0

pub type Remedy = write_on_back(SignId) | alter(SignId, Sign) | add(Sign)

// Returns the sign that was changed or added.
pub fn Remedy.apply(self, edit plan: Plan) -> SignId {
  match self {
    :write_on_back(id) => {
      plan.signs[id].is_two_sided = true
      id
    }
    :alter(id, sign) => {
      plan.signs[id] = sign
      id
    }
    :add(sign) => plan.add_sign(sign)
  }
}

// No sign helps where every way has stairs, and what to leave off a full face is up to the officer.
pub fn has_fix(gap: Gap) -> Bool {
  gap.fault != :left_off(:only_by_stairs) and not gap.has_no_room()
}

// The cheapest of the remedies that give arrows to the most of the gap's places.
pub fn remedy_for(plan: Plan, signage: Signage, gap: Gap) -> Remedy? {
  if not has_fix(gap) { return none }
  var best: Remedy? = none, most = 0
  for remedy in candidates(plan, signage, gap.approach) {
    var mended = copy plan
    id = remedy.apply(edit mended)
    faces = faces_of(mended, id, mended.signs[id])
    count = gap.places.count(place => {
      faces.any(face => is_drafted_on(plan.network, signage.routes[place], face, gap.approach))
    })

    if count == gap.places.size { return remedy }
    if count > most { (best, most) = (remedy, count) }
  }

  best
}

// Closes every gap that has a remedy. Each round takes one gap at each fork, since a new sign may
// close the others there too.
pub fn close_all_gaps(edit plan: Plan) {
  loop {
    survey = Survey(plan)
    var mended_forks = Set<NodeId>()
    for gap in survey.gaps {
      if mended_forks.has(gap.approach.at) { continue }
      remedy = remedy_for(plan, survey.signage, gap) else continue
      _ = remedy.apply(edit plan)
      mended_forks.add(gap.approach.at)
    }

    if mended_forks.is_empty() { return }
  }
}

fn candidates(plan: Plan, signage: Signage, approach: Approach) -> List<Remedy> {
  faces = signage.boards.filter_map(board => if board.face.fork == approach.at {
    board.face
  } else {
    none
  })

  here = faces.filter(face => face.side == :front).map(face => face.sign)
  posts = new_posts(plan, approach).filter(sign => is_clear(plan, sign.at))
  var remedies = List<Remedy>()
  for id in here {
    if faces.any(face => face.sign == id and face.signs_any_way_in()) {
      if not plan.signs[id].is_two_sided { remedies.push(:write_on_back(id)) }
    } else {
      for sign in refitted(plan, plan.signs[id], approach) + copy posts {
        remedies.push(:alter(id, Sign { ..sign, own_limit: plan.signs[id].own_limit }))
      }
    }
  }

  remedies + posts.map(sign => Remedy.add(sign))
}

// The same post, turned to face an approach, with each size of letter that's no smaller.
fn refitted(plan: Plan, sign: Sign, approach: Approach) -> List<Sign> {
  facing = match approach.from {
    some(from) => plan.network.heading_out(approach.at, from)
    none => sign.at.spot().bearing_to(plan.network.spot(approach.at))
  }

  stock_letters.map(height => Sign { ..sign, facing, letter_mm: max(height, sign.letter_mm) })
}

// At a crossroads, a post that faces the center is read from two paths that need different arrows.
// So those that face down one path are tried for someone who's setting out, too.
fn new_posts(plan: Plan, approach: Approach) -> List<Sign> {
  if approach.from is some(from) { return posts_facing(plan, from, approach.at) }
  center = plan.network.spot(approach.at)
  ring = List.filled_by(12, i => Sign {
    at: center.moved(i * 30, 6.0).peg(),
    facing: turned(i * 30, 180),
  })

  ring + plan.network.neighbors(approach.at).flat_map(from => posts_facing(plan, from, approach.at))
}

fn posts_facing(plan: Plan, from: NodeId, node: NodeId) -> List<Sign> {
  (fork, heading) = (plan.network.spot(node), plan.network.heading_in(from, node))
  offsets.map(((beyond, right)) => {
    at = fork.moved(heading, beyond).moved(turned(heading, 90), right).peg()
    Sign { at, facing: turned(heading, 180) }
  })
}

fn is_clear(plan: Plan, peg: Peg) -> Bool {
  (spot, network) = (peg.spot(), plan.network)
  not plan.areas.any(area => area.covers(spot))
    and plan.signs.all((_, sign) => sign.at.spot().distance_to(spot) >= post_clearance)
    and network.paths.all((link, _) => network.line_of(link).distance_to(spot) >= path_clearance)
}
