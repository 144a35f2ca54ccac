// The proof that taking the bids in order fills every face by the rule. Granting one bid only ever
// lengthens its own place's trail, and backward, so it can't reopen a bid that was taken earlier.
part of board

spec fn has_same_faces(boards: [Board], blank: [Board]) -> Bool {
  boards.size == blank.size and every i in 0..boards.size {
    identical(boards[i].face, blank[i].face) and boards[i].limit == blank[i].limit
  }
}

spec fn is_true_bid(
  network: Network,
  routes: Map<NodeId, Routes>,
  boards: [Board],
  bid: Bid,
) -> Bool {
  bid.board < boards.size
    and routes.get(bid.line.place) is some(toward)
    and draft_arrow(network, toward, boards[bid.board].face) == bid.line.arrow
    and rank_at(network, routes, boards[bid.board].face.fork, bid.line.place) == bid.rank
    and bid.steps == toward.hops[boards[bid.board].face.fork].steps
}

spec fn has_bid(bids: [Bid], board: Int, place: NodeId) -> Bool {
  any bid in bids { bid.board == board and bid.line.place == place }
}

spec fn are_distinct(bids: [Bid]) -> Bool {
  every later in 0..bids.size {
    every earlier in 0..later {
      bids[earlier].board != bids[later].board or bids[earlier].line.place != bids[later].line.place
    }
  }
}

// There's one bid for each drafted arrow.
spec fn are_bids_for(
  network: Network,
  routes: Map<NodeId, Routes>,
  boards: [Board],
  bids: [Bid],
) -> Bool {
  (every bid in bids { is_true_bid(network, routes, boards, bid) })
    and are_distinct(bids)
    and every i in 0..boards.size {
      every place, toward in routes {
        draft_arrow(network, toward, boards[i].face) is none or has_bid(bids, i, place)
      }
    }
}

spec fn are_in_order(bids: [Bid]) -> Bool {
  every later in 0..bids.size {
    every earlier in 0..later {
      (bids[earlier].rank, bids[earlier].steps) <= (bids[later].rank, bids[later].steps)
    }
  }
}

// The bid has its line, or its trail is broken, or its face is full of better bids.
spec fn is_answered(
  network: Network,
  routes: Map<NodeId, Routes>,
  boards: [Board],
  bid: Bid,
) -> Bool {
  opaque

  (board, place) = (boards[bid.board], bid.line.place)
  board.names(place)
    or not is_unbroken(network, routes[place], boards, board.face.fork)
    or has_no_room(network, routes, board, place)
}

// The bid's face has only places that rank no worse, and not its own.
spec fn is_still_to_come(
  network: Network,
  routes: Map<NodeId, Routes>,
  board: Board,
  bid: Bid,
) -> Bool {
  opaque

  every line in board.lines {
    line.place != bid.line.place
      and rank_at(network, routes, board.face.fork, line.place) is some(named)
      and named <= bid.rank
  }
}

spec fn is_settled(
  network: Network,
  routes: Map<NodeId, Routes>,
  boards: [Board],
  bids: [Bid],
  done: Int,
) -> Bool {
  opaque

  (every board in boards { has_only_wanted_lines(network, routes, boards, board) })
    and (every i in 0..done { is_answered(network, routes, boards, bids[i]) })
    and (every i in done..bids.size {
      is_still_to_come(network, routes, boards[bids[i].board], bids[i])
    })
}

spec fn has_line_added(before: Board, after: Board, line: Line) -> Bool {
  identical(after.face, before.face)
    and after.limit == before.limit
    and is_permutation(after.lines, before.lines + [line])
}

// `after` is `before` with the bid's line, for which there was both room and a trail.
spec fn is_granted(
  network: Network,
  routes: Map<NodeId, Routes>,
  before: [Board],
  after: [Board],
  bid: Bid,
) -> Bool {
  is_true_bid(network, routes, before, bid)
    and not before[bid.board].is_full()
    and is_unbroken(network, routes[bid.line.place], before, before[bid.board].face.fork)
    and after.size == before.size
    and has_line_added(before[bid.board], after[bid.board], bid.line)
    and every i in 0..after.size { i == bid.board or identical(after[i], before[i]) }
}

proof fn blank_boards_are_settled(
  network: Network,
  routes: Map<NodeId, Routes>,
  blank: [Board],
  bids: [Bid],
) {
  require every board in blank { board.lines.is_empty() }
  require every bid in bids { bid.board < blank.size }
  claim is_settled(network, routes, blank, bids, 0)
}

proof fn granting_names_one_place(
  network: Network,
  routes: Map<NodeId, Routes>,
  before: [Board],
  after: [Board],
  bid: Bid,
  place: NodeId,
  approach: Approach,
) {
  require is_granted(network, routes, before, after, bid)
  claim is_named_on(after, place, approach)
    == (is_named_on(before, place, approach)
      or (place == bid.line.place and before[bid.board].face.signs_way_in(approach)))

  prove after[bid.board].names(place) == (before[bid.board].names(place) or place == bid.line.place)
}

proof fn granting_breaks_no_trail(
  network: Network,
  routes: Map<NodeId, Routes>,
  before: [Board],
  after: [Board],
  bid: Bid,
  toward: Routes,
  from: NodeId,
) {
  require is_granted(network, routes, before, after, bid)
  require is_unbroken(network, toward, before, from)
  claim is_unbroken(network, toward, after, from)
}

proof fn added_line_is_named_once(before: Board, after: Board, line: Line) {
  require has_line_added(before, after, line) and not before.names(line.place)
  claim after.lines.size == before.lines.size + 1
  claim every place: NodeId {
    after.lines.count(each => each.place == place)
      == if place == line.place { 1 } else { before.lines.count(each => each.place == place) }
  }
}

proof fn granting_adds_a_wanted_line(
  network: Network,
  routes: Map<NodeId, Routes>,
  before: [Board],
  after: [Board],
  bid: Bid,
  i: Int,
) {
  require is_granted(network, routes, before, after, bid) and 0 <= i < after.size
  require is_still_to_come(network, routes, before[bid.board], bid)
  require has_only_wanted_lines(network, routes, before, before[i])
  claim has_only_wanted_lines(network, routes, after, after[i])

  added_line_is_named_once(before[bid.board], after[bid.board], bid.line)

  prove every line in after[i].lines {
    routes.has(line.place)
      and wanted_arrow(network, routes[line.place], after, after[i].face) == line.arrow
  } by {
    prove before[i].lines.has(line) or (i == bid.board and line == bid.line)
    granting_breaks_no_trail(
      network,
      routes,
      before,
      after,
      bid,
      routes[line.place],
      after[i].face.fork,
    )
  }
}

// A trail that the bid completes starts further from the place, so that bid comes later.
proof fn granting_reopens_no_bid(
  network: Network,
  routes: Map<NodeId, Routes>,
  before: [Board],
  after: [Board],
  bid: Bid,
  earlier: Bid,
) {
  require every place, toward in routes { toward.goal == place and network.places.has(place) }
  require is_granted(network, routes, before, after, bid)
  require is_true_bid(network, routes, before, earlier)
  require (earlier.rank, earlier.steps) <= (bid.rank, bid.steps)
  require is_answered(network, routes, before, earlier)
  claim is_answered(network, routes, after, earlier)

  (toward, fork) = (routes[earlier.line.place], before[earlier.board].face.fork)
  if next_stop(network, toward, fork) is some(stop) {
    granting_names_one_place(network, routes, before, after, bid, toward.goal, stop)
  }

  prove is_unbroken(network, toward, after, fork) == is_unbroken(network, toward, before, fork)
}

proof fn granting_settles(
  network: Network,
  routes: Map<NodeId, Routes>,
  blank: [Board],
  before: [Board],
  after: [Board],
  bids: [Bid],
  done: Int,
) {
  require every place, toward in routes { toward.goal == place and network.places.has(place) }
  require are_bids_for(network, routes, blank, bids)
    and are_in_order(bids)
    and 0 <= done < bids.size
  require has_same_faces(before, blank) and is_settled(network, routes, before, bids, done)
  require is_granted(network, routes, before, after, bids[done])
  claim has_same_faces(after, blank) and is_settled(network, routes, after, bids, done + 1)

  prove every i in 0..after.size { has_only_wanted_lines(network, routes, after, after[i]) } by {
    granting_adds_a_wanted_line(network, routes, before, after, bids[done], i)
  }

  prove every i in 0..done { is_answered(network, routes, after, bids[i]) } by {
    granting_reopens_no_bid(network, routes, before, after, bids[done], bids[i])
  }

  prove is_answered(network, routes, after, bids[done])
  prove every i in done + 1..bids.size {
    is_still_to_come(network, routes, after[bids[i].board], bids[i])
  } by {
    prove is_still_to_come(network, routes, before[bids[i].board], bids[i])
    prove bids[done].rank <= bids[i].rank
  }
}

proof fn refusing_settles(
  network: Network,
  routes: Map<NodeId, Routes>,
  blank: [Board],
  boards: [Board],
  bids: [Bid],
  done: Int,
) {
  require are_bids_for(network, routes, blank, bids) and 0 <= done < bids.size
  require has_same_faces(boards, blank) and is_settled(network, routes, boards, bids, done)

  spec board = boards[bids[done].board]

  require board.is_full()
    or not is_unbroken(network, routes[bids[done].line.place], boards, board.face.fork)

  claim is_settled(network, routes, boards, bids, done + 1)
}

proof fn settled_board_is_worded(
  network: Network,
  routes: Map<NodeId, Routes>,
  blank: [Board],
  boards: [Board],
  bids: [Bid],
  i: Int,
) {
  require are_bids_for(network, routes, blank, bids) and 0 <= i < boards.size
  require has_same_faces(boards, blank) and is_settled(network, routes, boards, bids, bids.size)
  claim is_wording(network, routes, boards, boards[i])

  prove every place, toward in routes {
    if wanted_arrow(network, toward, boards, boards[i].face) is not none {
      boards[i].names(place) or has_no_room(network, routes, boards[i], place)
    }
  } by {
    prove has_bid(bids, i, place)
    if bids.find_where(bid => bid.board == i and bid.line.place == place) is some(position) {
      prove is_answered(network, routes, boards, bids[position])
    }
  }
}
