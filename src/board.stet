// Who has each tile of a quilt, and when. Only this module can change a Board, and it's proved to
// keep the rules about neighbors, whatever the planner asks of it.
import server/store
import ./calendar { Day, Days }
import ./grid { Grid, Side, Tile }
import ./holes

pub type TurnDays = Int where 1 <= it <= 60
pub type ReviewDays = Int where 0 <= it <= 14

// A turn may be given this many days in all, beyond those that it was booked for.
pub const max_added_days = 14

// The settings of a quilt that its schedule depends on.
pub data Layout { grid: Grid, starts: List<Tile>, turn_days: TurnDays, review_days: ReviewDays = 0 }

// The last review day of a turn on these days, or its own last day if the quilt has no reviews.
pub fn Layout.review_until(self, days: Days) -> Day { days.last + @review_days }

// The last day that a turn on these days was booked with, before it was given any more.
pub fn Layout.booked_until(self, days: Days) -> Day { days.first + @turn_days - 1 }

// A tile is being drawn while its turn is open. Only a quilt that has reviews uses `handed_in`.
pub type Stage = booked | open | handed_in | finished(Day)

pub data Turn { request_id: Text, artist: Text, days: Days, stage: Stage = :booked }

pub fn Turn.is_finished(self) -> Bool { @stage is :finished(_) }

pub fn Turn.is_open_or_handed_in(self) -> Bool { @stage is :open | :handed_in }

pub fn Turn.has_pixels(self) -> Bool { @stage is :handed_in | :finished(_) }

// Whether this is the same turn on the same days, at any stage.
pub fn Turn.is_same_as(self, earlier: Turn) -> Bool {
  @request_id == earlier.request_id and @artist == earlier.artist and @days == earlier.days
}

// Whether this is what that turn becomes when it's given more days.
pub fn Turn.is_extension_of(self, earlier: Turn) -> Bool {
  @days.last > earlier.days.last
    and @is_same_as(Turn { ..earlier, days: Days { ..earlier.days, last: @days.last } })
}

// Whether this keeps a neighbor from being drawn on these days. Both turns' review days count, but
// one that's finished early no longer needs the rest of its days.
pub fn Turn.is_in_the_way(self, days: Days, review_days: ReviewDays) -> Bool {
  not @is_finished() and @days.overlaps_if_extended(days, review_days)
}

// Whether its time has run out: for the curator if it's handed in, and otherwise for its artist.
pub fn Turn.is_overdue(self, layout: Layout, today: Day) -> Bool {
  match @stage {
    :booked | :open => @days.last < today
    :handed_in => layout.review_until(@days) < today
    :finished(_) => false
  }
}

type Turns = Map<Tile, Turn>

// A tile with no turn is unclaimed.
pub type Board { pub readonly layout: Layout, pub readonly today: Day, pub readonly turns: Turns }
  // allow(slow-guard): the inner loop only compares two artists' ids
  claim every tile, turn in @turns { suits_neighbors(@turns, tile, turn, @layout.review_days) }
  claim every _, turn in @turns { turn.stage is not :open or turn.days.has(@today) }
  claim every _, turn in @turns {
    turn.stage is not :handed_in
      or turn.days.first <= @today <= turn.days.last + @layout.review_days
  }
  // allow(slow-guard): a quilt has at most 64 starting tiles
  claim every tile, turn in @turns {
    turn.stage is :booked or @layout.starts.has(tile) or has_finished_neighbor(@turns, tile)
  }
  claim every method { @follows(old self) }
  claim every method except [extend, hand_in, finish, release] { @keeps_open_turns_of(old self) }
  claim every method except [reopen, finish, release] { @keeps_reviews_of(old self) }
  claim every method except [book] {
    every tile, _ in @turns { (old @turns).has(tile) }
  }

pub Board is store.Row

fn turn_beside(turns: Turns, tile: Tile, side: Side) -> read Turn? {
  turns.get(try tile.neighbor(side))
}

fn any_neighbor(turns: Turns, tile: Tile, test: fn(Turn) -> Bool) -> Bool {
  (turn_beside(turns, tile, :north) is some(north) and test(north))
    or (turn_beside(turns, tile, :east) is some(east) and test(east))
    or (turn_beside(turns, tile, :south) is some(south) and test(south))
    or (turn_beside(turns, tile, :west) is some(west) and test(west))
}

fn clash(a: Turn, b: Turn, review_days: ReviewDays) -> Bool {
  a.artist == b.artist or (not a.is_finished() and b.is_in_the_way(a.days, review_days))
}

fn suits_neighbors(turns: Turns, tile: Tile, turn: Turn, review_days: ReviewDays) -> Bool {
  not any_neighbor(turns, tile, other => clash(turn, other, review_days))
}

fn has_finished_neighbor(turns: Turns, tile: Tile) -> Bool {
  any_neighbor(turns, tile, other => other.is_finished())
}

pub fn Board.new(take layout: Layout, today: Day) -> Board { Board { layout, today, turns: Map() } }

pub fn Board.beside(self, tile: Tile, side: Side) -> read Turn? { turn_beside(@turns, tile, side) }

pub fn Board.tiles_in_review(self) -> List<Tile> {
  @turns.filter_map((tile, turn) => if turn.stage is :handed_in { some(tile) } else { none })
}

pub fn Board.adjoins_tile_of(self, tile: Tile, artist: Str) -> Bool {
  any_neighbor(@turns, tile, other => other.artist == artist)
}

pub fn Board.has_room_for(self, tile: Tile, artist: Str, days: Days) -> Bool {
  not @turns.has(tile)
    and not any_neighbor(
      @turns,
      tile,
      other => other.is_in_the_way(days, @layout.review_days) or other.artist == artist,
    )
}

// The last day, counting its review, of any neighboring turn that's in the way of these days.
pub fn Board.neighbors_busy_until(self, tile: Tile, days: Days) -> Day? {
  last_days = Side.all.filter_map(side => {
    turn = try @beside(tile, side)
    if not turn.is_in_the_way(days, @layout.review_days) { return none }
    @layout.review_until(turn.days)
  })

  last_days.max()
}

// Whether this can be a later state of that board: the same quilt, no earlier day, and with each
// turn that was finished still as it was.
pub fn Board.follows(self, earlier: Board) -> Bool {
  @layout == earlier.layout and @today >= earlier.today and every tile, turn in earlier.turns {
    turn.stage is not :finished(_) or @turns.get(tile) == turn
  }
}

// Nobody who was drawing has lost their turn, unless its last day is over.
pub spec fn Board.keeps_open_turns_of(self, earlier: Board) -> Bool {
  every tile, turn in earlier.turns {
    if turn.stage is :open and @today <= turn.days.last { @turns.get(tile) == turn }
  }
}

// Each tile that was handed in still is, unless its review is over, and then it was approved as of
// the review's last day.
pub spec fn Board.keeps_reviews_of(self, earlier: Board) -> Bool {
  every tile, turn in earlier.turns {
    if turn.stage is :handed_in {
      @turns.get(tile) is some(later)
        and later.is_same_as(turn)
        and if @today <= turn.days.last + @layout.review_days {
          later.stage is :handed_in
        } else {
          later.stage is :finished(day) and day == turn.days.last + @layout.review_days
        }
    }
  }
}

pub spec fn Board.adds_no_hole_to(self, earlier: Board) -> Bool {
  holes.adds_no_hole(@layout.grid, earlier.turns.keys(), @turns.keys())
}

// The turn on this tile is at this stage now, and no turn has changed in any other way.
pub spec fn Board.has_only_moved(self, earlier: Board, tile: Tile, stage: Stage) -> Bool {
  earlier.turns.get(tile) is some(turn)
    and @turns.get(tile) == Turn { ..turn, stage }
    and every other: Tile {
      other == tile or @turns.get(other) == earlier.turns.get(other)
    }
}

// The turn on this tile has this last day now, and is otherwise as it was.
pub spec fn Board.has_extended(self, earlier: Board, tile: Tile, last_day: Day) -> Bool {
  earlier.turns.get(tile) is some(turn)
    and @turns.get(tile) == Turn { ..turn, days: Days { first: turn.days.first, last: last_day } }
}

pub fn Board.book(edit self, tile: Tile, take turn: Turn) {
  proved require turn.stage is :booked and @has_room_for(tile, turn.artist, turn.days)
  proved require turn.days.first - @today <= max(28, @layout.turn_days)
  claim @turns.get(tile) == turn
  claim every other: Tile {
    other == tile or @turns.get(other) == (old @turns).get(other)
  }

  @turns[tile] = turn
}

// Opens a booked turn, if this is one of its days and it has something to grow from.
pub fn Board.open(edit self, tile: Tile) -> Bool {
  turn = @turns.get(tile) else return false
  if turn.stage is not :booked or not turn.days.has(@today) { return false }
  if not @layout.starts.has(tile) and not has_finished_neighbor(@turns, tile) { return false }
  @turns[tile] = Turn { ..turn, stage: :open }
  true
}

// Gives an open turn a later last day. Any neighbor that's in the way has to be released first.
pub fn Board.extend(edit self, tile: Tile, last_day: Day) {
  require @turns.get(tile) is some(open) and open.stage is :open and open.days.last < last_day
  proved require @turns.get(tile) is some(turn)
    and not any_neighbor(
      @turns,
      tile,
      other => other.is_in_the_way(Days { ..turn.days, last: last_day }, @layout.review_days),
    )
  claim @has_extended(old self, tile, last_day)
  claim every other: Tile {
    other == tile or @turns.get(other) == (old @turns).get(other)
  }

  @turns[tile].days.last = last_day
}

// Holds an open turn's tile for review.
pub fn Board.hand_in(edit self, tile: Tile) {
  require @layout.review_days > 0, @turns.get(tile)?.stage == :open
  claim @has_only_moved(old self, tile, :handed_in)

  @turns[tile] = Turn { ..@turns[tile], stage: :handed_in }
}

// Opens a turn that was handed in again. Returns false if its deadline has passed.
pub fn Board.reopen(edit self, tile: Tile) -> Bool {
  require @turns.get(tile)?.stage == :handed_in

  turn = @turns[tile]
  if turn.days.last < @today { return false }
  @turns[tile] = Turn { ..turn, stage: :open }
  true
}

// Returns false unless the tile's turn was handed in, or was open in a quilt that has no reviews.
pub fn Board.finish(edit self, tile: Tile) -> Bool {
  spec stage = (old @turns).get(tile)?.stage
  claim result == if @layout.review_days > 0 { stage == :handed_in } else { stage == :open }

  turn = @turns.get(tile) else return false
  last_stage: Stage = if @layout.review_days > 0 { :handed_in } else { :open }
  if turn.stage != last_stage { return false }
  @turns[tile] = Turn { ..turn, stage: :finished(@today) }
  true
}

// Makes an unfinished tile unclaimed again.
pub fn Board.release(edit self, tile: Tile) {
  require @turns.get(tile) is some(turn) and not turn.is_finished()
  proved require @turns.get(tile)?.stage is not some(:finished(_))
  claim not @turns.has(tile)

  _ = @turns.swap_remove(tile)
}

// Moves on to `today`. Each tile whose review has ended is approved as of the review's last day,
// and each that wasn't handed in by its deadline is released.
pub fn Board.begin_day(edit self, today: Day) {
  require today > @today
  claim every _, turn in @turns {
    turn.stage is :finished(_)
      or today <= turn.days.last
      or (turn.stage is :handed_in and today <= turn.days.last + @layout.review_days)
  }

  for _, edit turn in @turns {
    if turn.stage is :handed_in and turn.is_overdue(@layout, today) {
      turn.stage = :finished(@layout.review_until(turn.days))
    }
  }

  prove every tile, turn in old @turns {
    if turn.is_finished() { @turns.get(tile) == turn }
  }

  spec approved = @turns
  @turns.retain((_, turn) => not turn.is_overdue(@layout, today))
  prove every tile, turn in approved {
    if turn.is_finished() { @turns.get(tile) == turn }
  }

  prove every tile: Tile {
    if has_finished_neighbor(old @turns, tile) { has_finished_neighbor(@turns, tile) }
  }

  @today = today
}

// The spec's rules in its own terms, with none of the helpers that the code uses.
pub proof fn neighbors_are_kept_apart(board: Board, a: Tile, b: Tile) {
  require (a.x - b.x).abs() + (a.y - b.y).abs() == 1
  claim if board.turns.get(a) is some(one) and board.turns.get(b) is some(other) {
    one.artist != other.artist and not (one.stage is :open and other.stage is :open)
  }
}

pub proof fn nobody_draws_beside_a_review(board: Board, a: Tile, b: Tile) {
  require (a.x - b.x).abs() + (a.y - b.y).abs() == 1
  claim not (board.turns.get(a)?.stage == :open and board.turns.get(b)?.stage == :handed_in)
}

pub proof fn neighbors_share_no_review_day(board: Board, a: Tile, b: Tile) {
  require (a.x - b.x).abs() + (a.y - b.y).abs() == 1
  claim if board.turns.get(a) is some(one) and board.turns.get(b) is some(other) {
    one.stage is :finished(_)
      or other.stage is :finished(_)
      or one.days.last + board.layout.review_days < other.days.first
      or other.days.last + board.layout.review_days < one.days.first
  }
}

pub proof fn turns_open_beside_finished_tiles(board: Board, a: Tile) {
  require board.turns.get(a)?.stage == :open and not board.layout.starts.has(a)
  claim any b, turn in board.turns {
    (a.x - b.x).abs() + (a.y - b.y).abs() == 1 and turn.stage is :finished(_)
  }
}
