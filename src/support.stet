// A booked turn has support if it's on a starting tile, or a neighbor is finished or due in time.
// One that has none is stranded, but the bookings that follow may yet give it some.
import ./board { Board, Turn }
import ./calendar { Days }
import ./grid { Side, Tile }
import ./holes { Survey }

// The neighbors that are finished, or due before these days.
fn supporters(board: Board, tile: Tile, days: Days) -> List<Tile> {
  Side.all.filter_map(side => tile.neighbor(side)).filter(neighbor => {
    turn = board.turns.get(neighbor) else return false
    turn.is_finished() or board.layout.review_until(turn.days) < days.first
  })
}

// The booked turns that have no support, or only each other's, earliest first. A turn depends only
// on earlier ones, so one pass in order of time follows every chain to its end.
pub fn stranded(board: Board) -> Map<Tile, Turn> {
  claim every tile, turn in result { board.turns.get(tile) == turn and turn.stage is :booked }

  booked = board.turns.keys().filter(tile => board.turns[tile].stage is :booked)
  var found = Map<Tile, Turn>()
  for tile in booked.sorted_by(tile => board.turns[tile].days.first) {
    if board.layout.starts.has(tile) { continue }
    turn = board.turns[tile]
    if supporters(board, tile, turn.days).all(it => found.has(it)) { found[tile] = turn }
  }

  found
}

// Stranded turns to keep, and the new `bookings` that they rest on, by request. Those that are
// `unsure` have no support yet, or are beside another turn of their artist's that would have to go.
pub data Rescue {
  kept: Set<Tile> = Set(),
  unsure: Set<Tile> = Set(),
  bookings: Map<Text, (Tile, Days)> = Map(),
}

// Keeps each turn that's stranded on `board`, and that `plan` would have a neighbor in time for.
pub fn Rescue.new(board: Board, plan: Board) -> Rescue {
  grid = board.layout.grid
  survey = Survey(grid, board.turns.keys())
  var rescue = Rescue {}
  for tile, Turn { artist, days, .. } in stranded(board) {
    is_in_time = not supporters(plan, tile, days).is_empty()
      or supporters(board, tile, days).any(it => rescue.kept.has(it) and not rescue.unsure.has(it))

    // With this turn gone, a hole beside it was open, and its support may have been refused for
    // enclosing that hole again.
    is_beside_hole = Side.all.any(side => {
      grid.neighbor(tile, side) is some(next) and survey.is_hole(next) and not plan.turns.has(next)
    })

    if not is_in_time and not is_beside_hole { continue }
    rescue.kept.add(tile)
    if not is_in_time or plan.adjoins_tile_of(tile, artist) { rescue.unsure.add(tile) }
    rescue.add_support(board, plan, tile, days)
  }

  rescue
}

fn Rescue.add_support(edit self, board: Board, plan: Board, tile: Tile, days: Days) {
  for neighbor in supporters(plan, tile, days) {
    turn = plan.turns[neighbor]
    is_old = board.turns.get(neighbor) is some(was) and turn.continues(was)
    if is_old or @bookings.has(turn.request_id) { continue }
    @bookings[turn.request_id] = (neighbor, turn.days)

    // allow(may-not-terminate): each call is for an earlier turn
    @add_support(board, plan, neighbor, turn.days)
  }
}

// Lets go of turns that were left with no support. The unsure ones go first, since the others may
// have failed only because of them.
pub fn Rescue.give_up(edit self, failed: [Tile]) {
  unsure = failed.filter(tile => @unsure.has(tile))
  dropped = Set.of(if unsure.is_empty() { failed } else { unsure })
  @kept = @kept.difference(dropped)
  @unsure = @unsure.difference(dropped)
}
