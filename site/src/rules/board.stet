// Which places get a line on each face. A place can have one only if its trail goes on unbroken
// from there, and that depends on the room on later faces, so all the faces are filled together.
import extra/text_order
import ./arrow { Arrow }
import ./face { Approach, Face }
import ./line_limit { LineLimit }
import ./network { Network, NodeId }
import ./routes { Routes }
import ./trail { draft_arrow, next_stop }

// One line on a face.
pub data Line { place: NodeId, arrow: Arrow }

// A face, with what's written on it.
pub data Board { face: Face, limit: LineLimit, lines: List<Line> = [] }

pub fn Board.names(self, place: NodeId) -> Bool { @lines.any(line => line.place == place) }

fn Board.is_full(self) -> Bool { @limit is :at_most(count) and @lines.size >= count }

// A face that is read on an approach to its own fork names the place.
pub fn is_named_on(boards: [Board], place: NodeId, approach: Approach) -> Bool {
  boards.any(board => board.face.is_read_on(approach) and board.names(place))
}

// Whether someone who leaves `from` for the goal arrives, or finds an arrow at their next choice.
// That arrow is there only if the same holds beyond it, and so on to the goal.
pub fn is_unbroken(network: Network, routes: Routes, boards: [Board], from: NodeId) -> Bool {
  stop = next_stop(network, routes, from) else return false
  stop.at == routes.goal or is_named_on(boards, routes.goal, stop)
}

// The arrow that a face has for the goal, if it has the room.
pub fn wanted_arrow(network: Network, routes: Routes, boards: [Board], face: Face) -> Arrow? {
  arrow = try draft_arrow(network, routes, face)
  if is_unbroken(network, routes, boards, face.fork) { arrow } else { none }
}

// The lowest gets a line first: main places, then the nearest, then the first in the alphabet. The
// name itself settles a tie between two that differ only by an accent.
pub type Rank = (Bool, Int, Text, Text)

pub fn rank(network: Network, routes: Routes, fork: NodeId) -> Rank {
  place = network.places[routes.goal]
  (not place.is_main, routes.meters_from(fork), text_order.sort_key(place.name), place.name)
}

// The lines are the wanted arrows, once each, apart from those that come after a full face's.
pub spec fn is_wording(
  network: Network,
  routes: Map<NodeId, Routes>,
  boards: [Board],
  board: Board,
) -> Bool {
  (every line in board.lines {
    routes.has(line.place)
      and wanted_arrow(network, routes[line.place], boards, board.face) == line.arrow
  })
    and (every place, toward in routes {
      if wanted_arrow(network, toward, boards, board.face) is not none {
        board.names(place) or has_no_room(network, routes, board, place)
      }
    })
    and (every place: NodeId { board.lines.count(line => line.place == place) <= 1 })
    and (if board.limit is :at_most(count) { board.lines.size <= count })
}

pub spec fn has_no_room(
  network: Network,
  routes: Map<NodeId, Routes>,
  board: Board,
  place: NodeId,
) -> Bool {
  board.is_full() and every line in board.lines {
    rank(network, routes[line.place], board.face.fork)
      <= rank(network, routes[place], board.face.fork)
  }
}

// A drafted arrow's request for a line on the board at position `board`.
data Bid { rank: Rank, steps: Int, board: Size, line: Line }

// A place ranks no worse at each later fork on its route. So when the bids are taken by rank, the
// rest of each one's trail has been settled, and so has every better bid for its face.
pub fn write_lines(network: Network, routes: Map<NodeId, Routes>, edit boards: List<Board>) {
  places = routes.keys()
  for bid in all_bids(network, routes, boards).sorted_by(each => (each.rank, each.steps)) {
    fork = boards[bid.board].face.fork
    if boards[bid.board].is_full()
        or not is_unbroken(network, routes[bid.line.place], boards, fork) {
      continue
    }

    edit lines = boards[bid.board].lines
    lines.push(bid.line)

    // Lines that share an arrow stay together, with the nearest place first.
    lines.sort_by(line => {
      position = places.find(line.place) else panic("it has a route")
      (Int(line.arrow), routes[line.place].meters_from(fork), position)
    })
  }
}

fn all_bids(network: Network, routes: Map<NodeId, Routes>, boards: [Board]) -> List<Bid> {
  var bids = List<Bid>()
  for i, board in boards {
    for place, toward in routes {
      arrow = draft_arrow(network, toward, board.face) else continue
      bids.push(Bid {
        rank: rank(network, toward, board.face.fork),
        steps: toward.hops[board.face.fork].steps,
        board: i,
        line: Line { place, arrow },
      })
    }
  }

  bids
}
