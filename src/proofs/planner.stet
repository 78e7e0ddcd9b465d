// Why the planner gives each applicant at most one turn, and only one that they asked for.
part of planner

// Whether this asks for nothing that the other didn't.
spec fn Applicant.narrows(self, other: Applicant) -> Bool {
  @request_id == other.request_id
    and @artist == other.artist
    and @region == other.region
    and every run in @runs { other.runs.has(run) }
}

spec fn narrows_each(queue: [Waiting], earlier: [Waiting]) -> Bool {
  queue.size == earlier.size
    and every place in 0..queue.size { queue[place].applicant.narrows(earlier[place].applicant) }
}

spec fn is_within_reach(queue: [Waiting], board: Board) -> Bool {
  every waiting in queue {
    every run in waiting.applicant.runs {
      run.first - board.today <= max(booking_window, board.layout.turn_days)
    }
  }
}

// No run is too distant to book, and the survey is of this board.
spec fn Round.suits(self, board: Board) -> Bool {
  is_within_reach(@queue, board) and every tile: Tile {
    if @survey.may_claim(tile) {
      holes.encloses_nothing(board.layout.grid, board.turns.keys(), tile)
    }
  }
}

spec fn Applicant.fits(self, board: Board, tile: Tile, days: Days) -> Bool {
  @region.has(tile) and @runs.has(days) and board.has_room_for(tile, @artist, days)
}

// Everyone in the queue is one of the applicants, is there once, and has no new turn yet.
spec fn is_left_over(
  queue: [Waiting],
  board: Board,
  earlier: Board,
  applicants: [Applicant],
) -> Bool {
  every waiting in queue {
    any applicant in applicants { waiting.applicant.narrows(applicant) }
  }
    and every i, one in queue {
      every j, other in queue {
        i == j or one.applicant.request_id != other.applicant.request_id
      }
    }
    and every waiting in queue {
      every tile, turn in board.turns {
        earlier.turns.has(tile) or turn.request_id != waiting.applicant.request_id
      }
    }
}

// The applicant at `place` has been booked on `tile` and has left the queue.
spec fn is_one_booking(
  board: Board,
  queue: [Waiting],
  next_board: Board,
  next_queue: [Waiting],
  place: Int,
  tile: Tile,
) -> Bool {
  0 <= place < queue.size
    and narrows_each(next_queue, queue.without(place))
    and not board.turns.has(tile)
    and next_board.turns.get(tile) is some(turn)
    and turn.stage is :booked
    and queue[place].applicant.accepts(tile, turn)
    and every other: Tile {
      other == tile or next_board.turns.get(other) == board.turns.get(other)
    }
}

proof fn one_more_booking(
  first: Board,
  applicants: [Applicant],
  board: Board,
  queue: [Waiting],
  next_board: Board,
  next_queue: [Waiting],
  place: Int,
  tile: Tile,
) {
  require is_one_booking(board, queue, next_board, next_queue, place, tile)
  require is_booked_for(board, first, applicants), is_left_over(queue, board, first, applicants)

  claim is_booked_for(next_board, first, applicants)
  claim is_left_over(next_queue, next_board, first, applicants)

  prove every at in 0..next_queue.size {
    next_queue[at].applicant.narrows(queue[if at < place { at } else { at + 1 }].applicant)
  }
}

spec fn is_on_track(board: Board, queue: [Waiting], first: Board, applicants: [Applicant]) -> Bool {
  opaque
  is_booked_for(board, first, applicants) and is_left_over(queue, board, first, applicants)
}

// Nothing has happened but bookings from the queue, however many.
spec fn advances(board: Board, queue: [Waiting], next_board: Board, next_queue: [Waiting]) -> Bool {
  next_board.layout == board.layout
    and next_board.today == board.today
    and every tile, turn in board.turns { next_board.turns.get(tile) == turn }
    and every first: Board {
      every applicants: List<Applicant> {
        if is_on_track(board, queue, first, applicants) {
          is_on_track(next_board, next_queue, first, applicants)
        }
      }
    }
}

proof fn narrowing_advances(board: Board, queue: [Waiting], next_queue: [Waiting]) {
  require narrows_each(next_queue, queue)
  claim advances(board, queue, board, next_queue)
}

proof fn one_booking_advances(
  board: Board,
  queue: [Waiting],
  next_board: Board,
  next_queue: [Waiting],
  place: Int,
  tile: Tile,
) {
  require is_one_booking(board, queue, next_board, next_queue, place, tile)
  require next_board.layout == board.layout and next_board.today == board.today
  claim advances(board, queue, next_board, next_queue)

  prove every first: Board {
    every applicants: List<Applicant> {
      if is_on_track(board, queue, first, applicants) {
        is_on_track(next_board, next_queue, first, applicants)
      }
    }
  } by {
    one_more_booking(first, applicants, board, queue, next_board, next_queue, place, tile)
  }
}
