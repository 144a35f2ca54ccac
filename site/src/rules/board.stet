// Which places get a line on each face. A place can have one only if its trail goes on unbroken
// from there, and that depends on the room on later faces, so all the faces are filled together.
import extra/text_order
import ./approach { Approach }
import ./arrow { Arrow }
import ./face { Face }
import ./line_limit { LineLimit }
import ./network { Network, NodeId }
import ./place { Place }
import ./routes { Routes }
import ./trail { draft_arrow, next_stop }

part proofs/board

// One line on a face.
pub data Line { place: NodeId, arrow: Arrow }

// A face, with what's written on it.
pub data Board { face: Face, limit: LineLimit, lines: List<Line> = [] }

pub fn Board.names(self, place: NodeId) -> Bool { @lines.any(line => line.place == place) }

fn Board.is_full(self) -> Bool { @limit is :at_most(count) and @lines.size >= count }

// A face that signs the way in names the place.
pub fn is_named_on(boards: [Board], place: NodeId, approach: Approach) -> Bool {
  claim result == any board in boards {
    board.face.signs_way_in(approach) and any line in board.lines { line.place == place }
  }

  boards.any(board => board.face.signs_way_in(approach) and board.names(place))
}

// Whether someone who leaves `from` for the goal arrives, or finds an arrow at their next choice.
// That arrow is there only if the same holds beyond it, and so on to the goal.
pub fn is_unbroken(network: Network, routes: Routes, boards: [Board], from: NodeId) -> Bool {
  stop = next_stop(network, routes, from) else return false
  stop.at == routes.goal or is_named_on(boards, routes.goal, stop)
}

// The arrow that a face has for the goal, if it has the room.
pub fn wanted_arrow(network: Network, routes: Routes, boards: [Board], face: Face) -> Arrow? {
  arrow = try draft_arrow(network, routes, face)
  if is_unbroken(network, routes, boards, face.fork) { arrow } else { none }
}

// The lowest gets a line first: main places, then the nearest, then the first in the alphabet. The
// name itself settles a tie between two that differ only by an accent.
pub type Rank = (Bool, Int, Text, Text)

fn rank(place: Place, meters: Int) -> Rank {
  (not place.is_main, meters, text_order.sort_key(place.name), place.name)
}

// This is none for a place that has no route from the fork.
pub spec fn rank_at(
  network: Network,
  routes: Map<NodeId, Routes>,
  fork: NodeId,
  place: NodeId,
) -> Rank? {
  toward = try routes.get(place)
  if not toward.hops.has(fork) { return none }
  goal = try network.places.get(place)
  (not goal.is_main, toward.meters_from(fork), text_order.sort_key(goal.name), goal.name)
}

// The lines are the wanted arrows, once each, apart from those that come after a full face's.
pub spec fn is_wording(
  network: Network,
  routes: Map<NodeId, Routes>,
  boards: [Board],
  board: Board,
) -> Bool {
  has_only_wanted_lines(network, routes, boards, board) and every place, toward in routes {
    if wanted_arrow(network, toward, boards, board.face) is not none {
      board.names(place) or has_no_room(network, routes, board, place)
    }
  }
}

pub spec fn has_only_wanted_lines(
  network: Network,
  routes: Map<NodeId, Routes>,
  boards: [Board],
  board: Board,
) -> Bool {
  (every line in board.lines {
    routes.has(line.place)
      and wanted_arrow(network, routes[line.place], boards, board.face) == line.arrow
  })
    and (every place: NodeId { board.lines.count(line => line.place == place) <= 1 })
    and (if board.limit is :at_most(count) { board.lines.size <= count })
}

pub spec fn has_no_room(
  network: Network,
  routes: Map<NodeId, Routes>,
  board: Board,
  place: NodeId,
) -> Bool {
  board.is_full()
    and rank_at(network, routes, board.face.fork, place) is some(left_off)
    and every line in board.lines {
      rank_at(network, routes, board.face.fork, line.place) is some(named) and named <= left_off
    }
}

// A drafted arrow's request for a line on the board at position `board`.
data Bid { rank: Rank, steps: Int, board: Size, line: Line }

// A place ranks no worse at each later fork on its route. So when the bids are taken by rank, the
// rest of each one's trail has been settled, and so has every better bid for its face.
pub fn write_lines(network: Network, routes: Map<NodeId, Routes>, edit boards: List<Board>) {
  proved require every place, toward in routes {
    toward.goal == place and network.places.has(place)
  }

  proved require every board in boards { board.lines.is_empty() }
  claim has_same_faces(boards, old boards)
  claim every board in boards { is_wording(network, routes, boards, board) }

  spec blank = boards
  bids = all_bids(network, routes, boards).sorted_by(bid => (bid.rank, bid.steps))
  prove are_bids_for(network, routes, blank, bids)
  proof blank_boards_are_settled(network, routes, blank, bids)
  for done, bid in bids {
    invariant has_same_faces(boards, blank) and is_settled(network, routes, boards, bids, done)

    spec before = boards
    (board, toward) = (boards[bid.board], routes[bid.line.place])
    if not board.is_full() and is_unbroken(network, toward, boards, board.face.fork) {
      boards[bid.board].add(routes, bid.line)
      proof granting_settles(network, routes, blank, before, boards, bids, done)
    } else {
      proof refusing_settles(network, routes, blank, boards, bids, done)
    }
  }

  prove every i, board in boards { is_wording(network, routes, boards, board) } by {
    settled_board_is_worded(network, routes, blank, boards, bids, i)
  }
}

// Lines that share an arrow stay together, with the nearest place first, and then the oldest.
fn Board.add(edit self, routes: Map<NodeId, Routes>, line: Line) {
  claim has_line_added(old self, self, line)

  (places, fork) = (routes.keys(), @face.fork)
  @lines.push(line)
  @lines.sort_by(each => {
    position = places.find(each.place) else panic("it has a route")
    (Int(each.arrow), routes[each.place].meters_from(fork), position)
  })
}

fn all_bids(network: Network, routes: Map<NodeId, Routes>, boards: [Board]) -> List<Bid> {
  claim are_bids_for(network, routes, boards, result)

  var bids = List<Bid>()
  for i, board in boards {
    invariant every bid in bids { bid.board < i and is_true_bid(network, routes, boards, bid) }
    invariant are_distinct(bids)
    invariant every done in 0..i {
      every place, toward in routes {
        draft_arrow(network, toward, boards[done].face) is none or has_bid(bids, done, place)
      }
    }

    for place, toward in routes {
      invariant every bid in bids {
        is_true_bid(network, routes, boards, bid)
          and (bid.board < i or (bid.board == i and not _rest.has(bid.line.place)))
      }

      invariant are_distinct(bids)
      invariant every done in 0..=i {
        every other, way in routes {
          draft_arrow(network, way, boards[done].face) is none
            or has_bid(bids, done, other)
            or (done == i and _rest.has(other))
        }
      }

      arrow = draft_arrow(network, toward, board.face) else continue
      bids.push(Bid {
        rank: rank(network.places[place], toward.meters_from(board.face.fork)),
        steps: toward.hops[board.face.fork].steps,
        board: i,
        line: Line { place, arrow },
      })
    }
  }

  bids
}
