// The new plan that follows each change to a schedule. This file has the steps in their order:
//
// 1. The change takes some turns off the board, and says which in a `Change`.
// 2. That may strand the turns that depended on them. `replan` searches for a `Rescue`, which says
//    which of those may stay, and shifts the rest.
// 3. `book_waiting` books the shifted requests again, along with any others that can be booked.
part of schedule

// What a change has done, which the new plan has to follow up.
data Change {
  // The tile that each shifted request's turn had, by the request's id.
  shifted: Map<Text, Tile> = Map(),

  // The tiles that were missed, rejected or withdrawn.
  released: List<Tile> = [],

  // The request that the change makes or gives new free days.
  asking: Text? = none,
}

// Takes these booked turns' days away. Their artists aren't told, so their next turns mustn't begin
// sooner.
fn Schedule.shift(edit self, tiles: Set<Tile>, edit change: Change) {
  proved require every tile in tiles { @board.turns.get(tile)?.stage == :booked }
  claim @is_release_from(old self)
  claim every tile in tiles { not @board.turns.has(tile) }
  claim every tile, turn in old @board.turns { tiles.has(tile) or @board.turns.get(tile) == turn }

  for tile in tiles {
    invariant @is_release_from(old self)
    invariant every other in tiles { _rest.has(other) or not @board.turns.has(other) }
    invariant every other, turn in old @board.turns {
      if _rest.has(other) or not tiles.has(other) { @board.turns.get(other) == turn }
    }

    Turn { request_id, days, .. } = copy @board.turns[tile]
    @requests[@place_of(request_id)].not_before = days.first
    @board.release(tile)
    change.shifted[request_id] = tile
  }
}

// The tiles whose booked turns would keep this artist from drawing this tile on these days.
fn tiles_in_the_way(board: Board, tile: Tile, artist: Str, days: Days) -> Set<Tile> {
  claim every other in result { board.turns.get(other)?.stage == :booked }
  claim every other, turn in board.turns {
    if turn.stage is :booked and other.distance_to(tile) == 1 {
      result.has(other) == turn.is_in_the_way(days, board.layout.review_days)
    }
  }

  var found = Set<Tile>()
  for other, turn in board.turns {
    is_in_the_way = if other.distance_to(tile) == 1 {
      turn.is_in_the_way(days, board.layout.review_days)
    } else {
      turn.artist == artist and turn.days.overlaps(days)
    }

    if turn.stage is :booked and is_in_the_way { found.add(other) }
  }

  found
}

// Whether a stranded turn can stay isn't known until the new bookings are. So a first plan shifts
// them all, and each later one keeps those that the last had a neighbor for.
fn Schedule.replan(edit self, change: Change = Change {}) {
  claim @asks_the_same_as(old self)

  stranded = stranded_tiles(@board)
  if stranded.is_empty() { return @book_waiting(change) }

  var rescue = Rescue {}, tried = List<Rescue>()
  loop {
    var plan = copy self, planned = copy change
    plan.shift(stranded.difference(rescue.kept), edit planned)
    plan.book_support(rescue, planned)
    plan.book_waiting(planned)
    failed = stranded_tiles(plan.board)
    if not failed.is_empty() {
      rescue.give_up(failed)
      continue
    }

    // A turn that can't be kept comes up again and again, so no rescue is tried twice.
    next = Rescue(@board, stranded, plan.board)
    if rescue.kept.has_all(next.kept) or tried.has(next) {
      self = plan
      return
    }

    tried.push(next)
    rescue = next
  }
}

// The neighbors that are finished, or due before these days. A turn needs one for its support,
// unless it's on a starting tile.
fn supporters(board: Board, tile: Tile, days: Days) -> List<Tile> {
  Side.all.filter_map(side => tile.neighbor(side)).filter(neighbor => {
    turn = board.turns.get(neighbor) else return false
    turn.is_finished() or board.layout.review_until(turn.days) < days.first
  })
}

// The tiles whose booked turns have no support, or only each other's, earliest first. A turn
// depends only on earlier ones, so one pass in order of time follows every chain to its end.
fn stranded_tiles(board: Board) -> Set<Tile> {
  claim every tile in result { board.turns.get(tile)?.stage == :booked }

  booked = board.turns.keys().filter(tile => board.turns[tile].stage is :booked)
  var found = Set<Tile>()
  for tile in booked.sorted_by(tile => board.turns[tile].days.first) {
    if board.layout.starts.has(tile) { continue }
    if supporters(board, tile, board.turns[tile].days).all(it => found.has(it)) { found.add(tile) }
  }

  found
}

// The stranded turns to keep, and the new bookings that are to `support` them, by request. Those
// that are `unsure` have no support yet, or are beside another turn of their artist's that would
// have to go.
data Rescue {
  kept: Set<Tile> = Set(),
  unsure: Set<Tile> = Set(),
  support: Map<Text, (Tile, Days)> = Map(),
}

// Keeps each of the turns that are stranded on `board` if `plan` has a neighbor in time for it.
fn Rescue.new(board: Board, stranded: Set<Tile>, plan: Board) -> Rescue {
  grid = board.layout.grid
  survey = Survey(grid, board.turns.keys())
  var rescue = Rescue {}
  for tile in stranded {
    Turn { artist, days, .. } = board.turns[tile]
    is_in_time = not supporters(plan, tile, days).is_empty()
      or supporters(board, tile, days).any(it => rescue.kept.has(it) and not rescue.unsure.has(it))

    // With this turn gone, a hole beside it was open, and its support may have been refused for
    // enclosing that hole again.
    is_beside_hole = Side.all.any(side => {
      grid.neighbor(tile, side) is some(next) and survey.is_hole(next) and not plan.turns.has(next)
    })

    if not is_in_time and not is_beside_hole { continue }
    rescue.kept.add(tile)
    if not is_in_time or plan.adjoins_tile_of(tile, artist) { rescue.unsure.add(tile) }
    rescue.add_support(board, plan, tile, days)
  }

  rescue
}

fn Rescue.add_support(edit self, board: Board, plan: Board, tile: Tile, days: Days) {
  for neighbor in supporters(plan, tile, days) {
    turn = plan.turns[neighbor]
    is_old = board.turns.get(neighbor) is some(was) and turn.is_same_as(was)
    if is_old or @support.has(turn.request_id) { continue }
    @support[turn.request_id] = (neighbor, turn.days)

    // allow(may-not-terminate): each call is for an earlier turn
    @add_support(board, plan, neighbor, turn.days)
  }
}

// Lets go of turns that were left with no support. The unsure ones go first, since the others may
// have failed only because of them.
fn Rescue.give_up(edit self, failed: Set<Tile>) {
  dropped = if failed.has_any(@unsure) { failed.intersection(@unsure) } else { failed }
  @kept = @kept.difference(dropped)
  @unsure = @unsure.difference(dropped)
}

// The bookings that the kept turns rest on are made first, or they could be put off until they
// rested on the kept turns instead.
fn Schedule.book_support(edit self, rescue: Rescue, change: Change) {
  claim @requests == old @requests

  if rescue.support.is_empty() { return }
  applicants = @waiting().map(request => @applicant(request, change.asking))
  prove if @is_sound() { @may_book(applicants) }
  planner.book_exactly(edit @board, rescue.support, applicants, change.shifted)
}

// Books whoever can be booked, and opens the turns that are due to. The released tiles are passed
// on first. The shifted requests are then first in line for the tiles that they had, and only look
// elsewhere if that comes to nothing.
fn Schedule.book_waiting(edit self, change: Change) {
  claim @requests == old @requests

  if not change.released.is_empty() { @pass_on(change) }

  var first_in_line = List<Applicant>(), others = List<Applicant>()
  waiting = @waiting()
  for done, request in waiting {
    invariant if @is_sound() { @may_book(first_in_line + others) }
    invariant if @is_sound() {
      every applicant in first_in_line + others {
        every later in done..waiting.size { waiting[later].id != applicant.request_id }
      }
    }

    applicant = @applicant(request, change.asking)
    if change.shifted.get(request.id) is some(tile) {
      first_in_line.push(applicant.only_on(tile))
    } else {
      others.push(applicant)
    }
  }

  @book(first_in_line + others, change)
  if not first_in_line.is_empty() {
    @book(@waiting().map(request => @applicant(request, change.asking)), change)
  }

  for tile in @board.turns.keys() {
    invariant if (old self).is_sound() { @is_sound() }

    _ = @board.open(tile)
  }
}

// On a tie, a request that was already waiting wins, and then the oldest.
fn Schedule.pass_on(edit self, change: Change) {
  claim @requests == old @requests

  in_line = @waiting().sorted_by(request => change.shifted.has(request.id))
  applicants = in_line.map(request => @applicant(request, asking: none))
  prove if @is_sound() { @may_book(applicants) }
  planner.pass_on(edit @board, change.released, applicants, change.shifted)
}

fn Schedule.book(edit self, applicants: [Applicant], change: Change) {
  claim if (old self).is_sound() and (old self).may_book(applicants) { @is_sound() }

  planner.book_all(edit @board, applicants, change.shifted)
}
