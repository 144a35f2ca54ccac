// How the page talks about forks, signs and gaps.
import ./approach { Approach }
import ./board { Board }
import ./cause { Cause, left_off }
import ./gap { Fault }
import ./geometry { Bearing }
import ./network { Network, NodeId }
import ./plan { Plan }
import ./remedy { Remedy }
import ./sign { Sight }
import ./signage { Signage }
import ./trip { Verdict }

const winds: List<Text> = [
  "north", "northeast", "east", "southeast", "south", "southwest", "west", "northwest",
]

pub fn compass(bearing: Bearing) -> Text { winds[(bearing + 22) / 45 % 8] }

// A to Z, and then AA, AB and so on.
fn letters(position: Size) -> Text {
  last = "{Char(u8(65 + position % 26))}"
  if position < 26 { last } else { letters(position / 26 - 1) + last }
}

// A fork that's a place goes by its name, and the others have letters.
pub fn fork_letters(network: Network) -> Map<NodeId, Text> {
  var lettered = Map<NodeId, Text>()
  for fork in network.forks() {
    if not network.places.has(fork) { lettered[fork] = letters(lettered.size) }
  }

  lettered
}

pub fn site_name(plan: Plan) -> Text {
  if plan.title.is_blank() { "Site" } else { plan.title }
}

pub fn node_name(network: Network, node: NodeId) -> Text {
  if network.places.get(node) is some(place) { return place.name }
  if fork_letters(network).get(node) is some(letter) { return "Fork {letter}" }
  if network.neighbors(node).size == 2 { "Bend" } else { "Path end" }
}

pub fn approach_name(network: Network, approach: Approach) -> Text {
  fork = node_name(network, approach.at)
  from = approach.from else return "{fork}, setting out"
  "{fork}, from the {compass(network.heading_out(approach.at, from))}"
}

pub fn place_names(network: Network, places: [NodeId]) -> Text {
  places.map(place => node_name(network, place)).join(", ")
}

table complaint(sight: Sight) -> Str {
  :behind    => "is seen from behind"
  :slanted   => "is turned too far away to read"
  :aside     => "is too far to one side to notice"
  :too_small => "has letters too small to read in time"
  :hidden    => "is hidden from view"
  :readable  => "can be read for less than 3 m"
}

pub fn explain(network: Network, fault: Fault) -> Text {
  match fault {
    :no_sign => "There's no sign here."
    :unread(sign, sight) => "Sign {sign} {complaint(sight)}."
    :left_off(cause) => explain_cause(network, cause)
  }
}

fn explain_cause(network: Network, cause: Cause) -> Text {
  match cause {
    :no_room(sign) => "Sign {sign} has no room for more lines."
    :held(fork) => "The arrow is left off until {node_name(network, fork)} is signed."
    :misleading(sign, fork) =>
      "Sign {sign} is also read at {node_name(network, fork)}, where its arrow could mislead."
    :before_stairs(sign) => "Sign {sign} stands before stairs, so it can't name a step-free place."
    :no_clear_arrow(sign) => "No arrow on sign {sign} would mean the same path to everyone."
    :only_by_stairs => "Every way on has stairs, so a step-free place can't be signed."
  }
}

// Where a cause comes among the notes under a face, and how it's put there.
fn heading_of(network: Network, cause: Cause) -> (Int, Text) {
  match cause {
    :no_room(_) => (1, "for want of room")
    :held(fork) => (2, "until {node_name(network, fork)} is signed")
    :misleading(_, fork) => (3, "because it could mislead at {node_name(network, fork)}")
    :before_stairs(_) => (4, "because there are stairs before the fork")
    :no_clear_arrow(_) | :only_by_stairs => panic("only a walker is given these")
  }
}

// What a face leaves off, and why.
pub fn notes_under(signage: Signage, board: Board) -> List<Text> {
  notes = left_off(signage, board).map((cause, places) => {
    (position, heading) = heading_of(signage.network, cause)
    (position, "Left off {heading}: {place_names(signage.network, places)}")
  })

  notes.sorted_by(note => note.0).map(note => note.1)
}

expect [0, 25, 26, 27].map(position => letters(position)) == ["A", "Z", "AA", "AB"]

expect [22, 23, 180, 337, 338].map(bearing => compass(bearing))
  == ["north", "northeast", "south", "northwest", "north"]

// What a remedy does to a plan, as a report once it's done.
pub fn report(plan: Plan, remedy: Remedy) -> Text {
  match remedy {
    :add(_) => "Added a sign."
    :write_on_back(id) => "Sign {id} now has writing on both sides."
    :alter(id, sign) if sign.at != plan.signs[id].at => "Moved sign {id} to where it can be read."
    :alter(id, sign) =>
      "Sign {id} now faces {compass(sign.facing)}, with {sign.letter_mm} mm letters."
  }
}

// What a walker to `place` finds at a fork.
pub fn narrate(signage: Signage, place: NodeId, verdict: Verdict) -> Text {
  match verdict {
    :signed(board, arrow) => "Sign {signage.boards[board].face.sign} says {arrow.label}."
    :left_off(cause) => explain_cause(signage.network, cause)
    :nothing_to_read => "No sign can be read, so they have to guess."
    :out_of_range => "{node_name(signage.network, place)} is signed only near the end. This fork is out of its range."
  }
}
