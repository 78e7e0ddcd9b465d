// The new plan that follows each change to a schedule.
//
// A booked turn has support if it's on a starting tile, or a neighbor is finished or due in time.
// One that has none is stranded, but the bookings that follow may yet give it some.
part of schedule

// `displaced` has the tiles of the requests that have just lost their days, and `released` has
// those that were missed, rejected or withdrawn.
//
// Whether the turns that depended on those can stay isn't known until the new bookings are. So a
// first plan shifts them all, and each later one keeps those that the last had a neighbor for.
fn Schedule.replan(
  edit self,
  displaced: Map<Text, Tile> = Map(),
  released: [Tile] = [],
  asking: Str? = none,
) {
  claim @asks_the_same_as(old self)

  if stranded_turns(@board).is_empty() { return @fill(displaced, released, asking) }

  var rescue = Rescue {}, tried = List<Rescue>()
  loop {
    var plan = copy self
    plan.carry_out(rescue, displaced, released, asking)
    failed = stranded_turns(plan.board).keys()
    if not failed.is_empty() {
      rescue.give_up(failed)
      continue
    }

    // A turn that can't be kept comes up again and again, so no rescue is tried twice.
    next = Rescue(@board, plan.board)
    if rescue.kept.has_all(next.kept) or tried.has(next) {
      self = plan
      return
    }

    tried.push(next)
    rescue = next
  }
}

// Shifts the stranded turns that aren't kept. The bookings that the kept ones rest on are made
// first, or they could be put off until they rested on the kept turns instead.
fn Schedule.carry_out(
  edit self,
  rescue: Rescue,
  displaced: Map<Text, Tile>,
  released: [Tile],
  asking: Str?,
) {
  claim @asks_the_same_as(old self)

  stranded = stranded_turns(@board)
  var lost = copy displaced
  for tile, turn in stranded {
    invariant @is_release_from(old self)
    invariant if (old self).is_sound() { @is_sound() }
    invariant every at, earlier in old @board.turns {
      if earlier.stage is not :booked or _rest.has(at) { @board.turns.get(at) == earlier }
    }

    if rescue.kept.has(tile) { continue }
    @shift(tile)
    lost[turn.request_id] = tile
  }

  if not rescue.bookings.is_empty() { @book_exactly(rescue.bookings, lost, asking) }
  @fill(lost, released, asking)
}

// Makes those of these bookings that are allowed.
fn Schedule.book_exactly(
  edit self,
  bookings: Map<Text, (Tile, Days)>,
  displaced: Map<Text, Tile>,
  asking: Str?,
) {
  claim @requests == old @requests

  applicants = @waiting().map(request => {
    applicant = @applicant(request, asking)
    (tile, days) = bookings.get(request.id) else return Applicant { ..applicant, is_reserve: true }
    Applicant { ..applicant.only_on(tile), runs: applicant.runs.filter(run => run == days) }
  })

  @book(applicants, displaced)
}

// Books whoever can be booked, and opens the turns that are due to. The `released` tiles are passed
// on first. The `displaced` requests then come first in line for the same tiles, and only look
// elsewhere if that comes to nothing.
fn Schedule.fill(edit self, displaced: Map<Text, Tile>, released: [Tile], asking: Str?) {
  claim @requests == old @requests

  if not released.is_empty() { @pass_on(released, displaced) }

  var shifted = List<Applicant>(), others = List<Applicant>()
  waiting = @waiting()
  for done, request in waiting {
    invariant if @is_sound() { @may_book(shifted + others) }
    invariant if @is_sound() {
      every applicant in shifted + others {
        every later in done..waiting.size { waiting[later].id != applicant.request_id }
      }
    }

    applicant = @applicant(request, asking)
    if displaced.get(request.id) is some(tile) {
      shifted.push(applicant.only_on(tile))
    } else {
      others.push(applicant)
    }
  }

  @book(shifted + others, displaced)
  if not shifted.is_empty() {
    @book(@waiting().map(request => @applicant(request, asking)), displaced)
  }

  for tile in @board.turns.keys() {
    invariant if (old self).is_sound() { @is_sound() }

    _ = @board.open(tile)
  }
}

// On a tie, a request that was already waiting wins, and then the oldest.
fn Schedule.pass_on(edit self, released: [Tile], displaced: Map<Text, Tile>) {
  claim @requests == old @requests

  in_line = @waiting().sorted_by(request => displaced.has(request.id))
  applicants = in_line.map(request => @applicant(request, asking: none))
  prove if @is_sound() { @may_book(applicants) }
  planner.pass_on(edit @board, released, applicants, displaced)
}

fn Schedule.book(edit self, applicants: [Applicant], displaced: Map<Text, Tile>) {
  claim if (old self).is_sound() and (old self).may_book(applicants) { @is_sound() }

  planner.book_all(edit @board, applicants, displaced)
}

// Takes a booked turn's days away. Its artist isn't told, so their next turn mustn't begin sooner.
fn Schedule.shift(edit self, tile: Tile) {
  proved require @board.turns.get(tile)?.stage == :booked
  claim @is_release_from(old self) and not @board.turns.has(tile)
  claim every other: Tile {
    other == tile or @board.turns.get(other) == (old @board).turns.get(other)
  }

  Turn { request_id, days, .. } = copy @board.turns[tile]
  @requests[@place_of(request_id)].not_before = days.first
  @board.release(tile)
}

// Releases each booked turn that would keep this artist from drawing this tile on these days, and
// returns their tiles.
fn Schedule.make_way(edit self, tile: Tile, artist: Str, days: Days) -> Map<Text, Tile> {
  claim @is_release_from(old self)
  claim every other, turn in old @board.turns {
    turn.stage is :booked or @board.turns.get(other) == turn
  }

  claim every other, turn in @board.turns {
    if turn.stage is :booked and other.distance_to(tile) == 1 {
      not turn.is_in_the_way(days, @board.layout.review_days)
    }
  }

  turns = copy @board.turns
  var displaced = Map<Text, Tile>()
  for other, turn in turns {
    invariant @is_release_from(old self)
    invariant every at, earlier in old @board.turns {
      if earlier.stage is not :booked or _rest.has(at) { @board.turns.get(at) == earlier }
    }

    invariant every at, kept in @board.turns {
      if kept.stage is :booked and at.distance_to(tile) == 1 and not _rest.has(at) {
        not kept.is_in_the_way(days, @board.layout.review_days)
      }
    }

    is_in_the_way = if other.distance_to(tile) == 1 {
      turn.is_in_the_way(days, @board.layout.review_days)
    } else {
      turn.artist == artist and turn.days.overlaps(days)
    }

    if turn.stage is :booked and is_in_the_way {
      @shift(other)
      displaced[turn.request_id] = other
    }
  }

  displaced
}

// The neighbors that are finished, or due before these days.
fn supporters(board: Board, tile: Tile, days: Days) -> List<Tile> {
  Side.all.filter_map(side => tile.neighbor(side)).filter(neighbor => {
    turn = board.turns.get(neighbor) else return false
    turn.is_finished() or board.layout.review_until(turn.days) < days.first
  })
}

// The booked turns that have no support, or only each other's, earliest first. A turn depends only
// on earlier ones, so one pass in order of time follows every chain to its end.
fn stranded_turns(board: Board) -> Map<Tile, Turn> {
  claim every tile, turn in result { board.turns.get(tile) == turn and turn.stage is :booked }

  booked = board.turns.keys().filter(tile => board.turns[tile].stage is :booked)
  var found = Map<Tile, Turn>()
  for tile in booked.sorted_by(tile => board.turns[tile].days.first) {
    if board.layout.starts.has(tile) { continue }
    turn = board.turns[tile]
    if supporters(board, tile, turn.days).all(it => found.has(it)) { found[tile] = turn }
  }

  found
}

// Stranded turns to keep, and the new `bookings` that they rest on, by request. Those that are
// `unsure` have no support yet, or are beside another turn of their artist's that would have to go.
data Rescue {
  kept: Set<Tile> = Set(),
  unsure: Set<Tile> = Set(),
  bookings: Map<Text, (Tile, Days)> = Map(),
}

// Keeps each turn that's stranded on `board`, and that `plan` would have a neighbor in time for.
fn Rescue.new(board: Board, plan: Board) -> Rescue {
  grid = board.layout.grid
  survey = Survey(grid, board.turns.keys())
  var rescue = Rescue {}
  for tile, Turn { artist, days, .. } in stranded_turns(board) {
    is_in_time = not supporters(plan, tile, days).is_empty()
      or supporters(board, tile, days).any(it => rescue.kept.has(it) and not rescue.unsure.has(it))

    // With this turn gone, a hole beside it was open, and its support may have been refused for
    // enclosing that hole again.
    is_beside_hole = Side.all.any(side => {
      grid.neighbor(tile, side) is some(next) and survey.is_hole(next) and not plan.turns.has(next)
    })

    if not is_in_time and not is_beside_hole { continue }
    rescue.kept.add(tile)
    if not is_in_time or plan.adjoins_tile_of(tile, artist) { rescue.unsure.add(tile) }
    rescue.add_support(board, plan, tile, days)
  }

  rescue
}

fn Rescue.add_support(edit self, board: Board, plan: Board, tile: Tile, days: Days) {
  for neighbor in supporters(plan, tile, days) {
    turn = plan.turns[neighbor]
    is_old = board.turns.get(neighbor) is some(was) and turn.continues(was)
    if is_old or @bookings.has(turn.request_id) { continue }
    @bookings[turn.request_id] = (neighbor, turn.days)

    // allow(may-not-terminate): each call is for an earlier turn
    @add_support(board, plan, neighbor, turn.days)
  }
}

// Lets go of turns that were left with no support. The unsure ones go first, since the others may
// have failed only because of them.
fn Rescue.give_up(edit self, failed: [Tile]) {
  unsure = failed.filter(tile => @unsure.has(tile))
  dropped = Set.of(if unsure.is_empty() { failed } else { unsure })
  @kept = @kept.difference(dropped)
  @unsure = @unsure.difference(dropped)
}
