// A quilt's requests, from when they're made until they end. Every change that could affect a
// booking ends with `replan`, which is in shifting.stet.
part shifting, proofs/schedule

import server/store
import ./board { Board, Layout, max_added_days, Turn }
import ./calendar { Day, Days }
import ./grid { Region, Side, Tile }
import ./holes { Survey }
import ./planner { Applicant }

pub type Note = Text where 1 <= it.char_count() <= 500

// An artist's request for one tile, anywhere in `region`. `note` says why it was last sent back.
pub data TileRequest {
  id: Text,
  artist: Text,
  region: Region,
  free_days: List<Day>,
  note: Note? = none,

  // The first day of the last turn that it lost, until its artist sends free days again.
  not_before: Day? = none,
}

pub type Outcome =
  | finished(Tile, Days)
  | missed(Tile, Days)
  | unfilled
  | withdrawn(Tile, Days)
  | rejected(Tile, Days)

pub data Ended { request: TileRequest, outcome: Outcome }

pub type Refusal = too_few_days | no_tile_left | turn_is_open | bad_last_day

// The requests are oldest first. One that has no turn on the board is waiting.
pub type Schedule { pub readonly board: Board, pub readonly requests: List<TileRequest> }
  claim every method { @board.follows(old @board) }
  claim every method except [begin_day] { @board.today == old @board.today }
  claim every method except [withdraw, extend, hand_in, finish] {
    @board.keeps_open_turns_of(old @board)
  }
  claim every method except [withdraw, finish, send_back] { @board.keeps_reviews_of(old @board) }
  claim every method except [end, book] {
    if (old self).is_sound() { @is_sound() }
  }
  claim every method except [add] {
    every artist: Text {
      if @has_request_from(artist) { (old self).has_request_from(artist) }
    }
  }

pub Schedule is store.Row

// A turn is booked on free days. Once it has opened, it may have up to 14 more of any kind.
spec fn TileRequest.allows(self, tile: Tile, turn: Turn, turn_days: Int) -> Bool {
  added_days = turn.days.last - turn.days.first + 1 - turn_days
  turn.request_id == @id
    and turn.artist == @artist
    and 0 <= tile.x - @region.x < @region.columns
    and 0 <= tile.y - @region.y < @region.rows
    and turn.days.begins_with_run_of(@free_days, turn_days)
    and 0 <= added_days <= if turn.stage is :booked { 0 } else { 14 }
}

// Each unfinished turn is what a live request asked for, and is that request's only turn. This
// isn't a claim of the type, which would be tested, at some cost, of each row that's loaded.
pub spec fn Schedule.is_sound(self) -> Bool {
  every tile, turn in @board.turns {
    turn.stage is :finished(_)
      or any request in @requests { request.allows(tile, turn, @board.layout.turn_days) }
  }
    and every a, one in @board.turns {
      every b, other in @board.turns {
        a == b
          or one.stage is :finished(_)
          or other.stage is :finished(_)
          or one.request_id != other.request_id
      }
    }
    and every i, one in @requests {
      every j, other in @requests { i == j or one.id != other.id }
    }
}

// Only the day that it mustn't begin before may differ.
pub spec fn TileRequest.asks_the_same_as(self, other: TileRequest) -> Bool {
  self == TileRequest { ..other, not_before: @not_before }
}

pub spec fn Schedule.asks_the_same_as(self, other: Schedule) -> Bool {
  @requests.size == other.requests.size and every place in 0..@requests.size {
    @requests[place].asks_the_same_as(other.requests[place])
  }
}

pub spec fn Schedule.has_request_from(self, artist: Str) -> Bool {
  opaque
  any request in @requests { request.artist == artist }
}

pub fn Schedule.new(take layout: Layout, today: Day) -> Schedule {
  claim result.is_sound()

  Schedule { board: Board(layout, today), requests: [] }
}

pub fn Schedule.request(self, id: Str) -> read TileRequest? {
  @requests.first_where(request => request.id == id)
}

// The turns that aren't finished, by their requests' ids.
pub fn Schedule.bookings(self) -> Map<Text, (Tile, Turn)> {
  claim every id, (tile, turn) in result {
    @board.turns.get(tile) == turn and turn.request_id == id and not turn.is_finished()
  }

  claim every _, turn in @board.turns { turn.is_finished() or result.has(turn.request_id) }

  var bookings = Map<Text, (Tile, Turn)>()
  for tile, turn in @board.turns {
    if not turn.is_finished() { bookings[turn.request_id] = (tile, turn) }
  }

  bookings
}

pub fn Schedule.add(edit self, request: TileRequest) {
  claim every artist: Text {
    if @has_request_from(artist) {
      artist == request.artist or (old self).has_request_from(artist)
    }
  }

  if @obstacle(request, asking: request.id) is some(refusal) { fail refusal }
  if @request(request.id) is not none { panic("each request has an id of its own") }
  @requests.push(request)
  @replan(Change { asking: request.id })
}

// A booked turn stays where it is if its artist is still free then. Otherwise it may begin sooner.
pub fn Schedule.change_free_days(edit self, id: Str, free_days: [Day]) {
  place = @place_of(id)
  booking = @bookings().swap_remove(id)
  if booking is some((_, turn)) and turn.is_open_or_handed_in() { fail Refusal.turn_is_open }
  changed = TileRequest { ..@requests[place], free_days, not_before: none }
  runs = @applicant(changed, asking: id).runs
  if runs.is_empty() { fail Refusal.too_few_days }

  @requests[place] = changed
  var change = Change { asking: id }
  if booking is some((tile, turn)) and not runs.has(turn.days) {
    @board.release(tile)
    change.shifted[id] = tile
  }

  @replan(change)
}

// Drops these requests, and releases their tiles. Returns those whose turns had opened.
pub fn Schedule.withdraw(edit self, ids: [Text]) -> List<Ended> {
  claim every request in @requests {
    not ids.has(request.id) and any earlier in old @requests { request.asks_the_same_as(earlier) }
  }

  claim every tile, turn in old @board.turns {
    if turn.stage is :open | :handed_in and not ids.has(turn.request_id) {
      @board.turns.get(tile) == turn
    }
  }

  bookings = @bookings()
  var released = List<Tile>(), ended = List<Ended>()
  for id, (tile, Turn { stage, days, .. }) in bookings {
    invariant @is_release_from(old self)
    invariant every other, turn in old @board.turns {
      ids.has(turn.request_id) or @board.turns.get(other) == turn
    }

    invariant if (old self).is_sound() {
      every _, turn in @board.turns {
        turn.is_finished() or not ids.has(turn.request_id) or _rest.has(turn.request_id)
      }
    }

    if not ids.has(id) { continue }
    @board.release(tile)
    released.push(tile)
    if stage is :open | :handed_in {
      ended.push(Ended { request: @requests[@place_of(id)], outcome: :withdrawn(tile, days) })
    }
  }

  @requests.retain(request => not ids.has(request.id))
  prove if (old self).is_sound() { @is_sound() }
  @replan(Change { released })
  ended
}

// Gives the open turn on this tile more days. The booked turns that are then in its way shift, on
// neighboring tiles or its artist's others.
pub fn Schedule.extend(edit self, tile: Tile, last_day: Day) {
  require @board.turns.get(tile)?.stage == :open
  claim succeeds
    == ((old @board).turns.get(tile) is some(turn)
      and turn.days.last <= last_day < turn.days.first + @board.layout.turn_days + 14)
  claim if succeeds { @board.has_extended(old @board, tile, last_day) }
  claim if fails or (old @board).turns.get(tile)?.days.last == last_day {
    identical(self, old self)
  }

  claim @asks_the_same_as(old self)
  claim every other, turn in old @board.turns {
    if turn.stage is :open | :handed_in and other != tile { @board.turns.get(other) == turn }
  }

  Turn { artist, days, .. } = copy @board.turns[tile]
  latest = @board.layout.booked_until(days) + max_added_days
  if not days.last <= last_day <= latest { fail Refusal.bad_last_day }
  if last_day == days.last { return }

  var change = Change {}
  @shift(tiles_in_the_way(@board, tile, artist, Days { ..days, last: last_day }), edit change)
  @board.extend(tile, last_day)
  prove if (old self).is_sound() { @is_sound() }
  @replan(change)
}

// The turn keeps its tile and all its days, so nothing else moves.
pub fn Schedule.hand_in(edit self, tile: Tile) {
  claim @board.has_only_moved(old @board, tile, :handed_in)

  @board.hand_in(tile)
}

// Returns none unless the tile's turn was handed in, or was open in a quilt that has no reviews.
pub fn Schedule.finish(edit self, tile: Tile) -> Ended? {
  claim every other, turn in old @board.turns {
    if turn.stage is :open | :handed_in and other != tile { @board.turns.get(other) == turn }
  }

  if not @board.finish(tile) { return none }
  turn = @board.turns[tile]
  ended = @end(turn.request_id, :finished(tile, turn.days))
  @replan()
  ended
}

// Gives a tile that was handed in back to its artist. After the deadline, that ends the request.
pub fn Schedule.send_back(edit self, tile: Tile, note: Note) -> Ended? {
  claim (result is none)
    == ((old @board).turns.get(tile) is some(turn) and @board.today <= turn.days.last)
  claim if result is none { @board.has_only_moved(old @board, tile, :open) }
  claim every other, turn in old @board.turns {
    if turn.stage is :handed_in and other != tile { @board.turns.get(other) == turn }
  }

  Turn { request_id, days, .. } = copy @board.turns[tile]
  @requests[@place_of(request_id)].note = note
  if @board.reopen(tile) { return none }

  @board.release(tile)
  ended = @end(request_id, :rejected(tile, days))
  @replan(Change { released: [tile] })
  ended
}

// Returns the requests that have ended since the schedule's last day.
pub fn Schedule.begin_day(edit self, today: Day) -> List<Ended> {
  claim @board.today == max(today, old @board.today)

  if today <= @board.today { return [] }
  overdue = @bookings().values().filter(((_, turn)) => turn.is_overdue(@board.layout, today))
  @board.begin_day(today)

  var ended = List<Ended>(), change = Change {}
  prove if (old self).is_sound() {
    every (_, turn) in overdue { @has_no_turn_for(turn.request_id) }
  }

  spec released = @board
  for (tile, turn) in overdue {
    invariant identical(@board, released)
    invariant if (old self).is_sound() { @is_sound() }

    if turn.stage is :open {
      ended.push(@end(turn.request_id, :missed(tile, turn.days)))
      change.released.push(tile)
    } else if turn.stage is :handed_in {
      ended.push(@end(turn.request_id, :finished(tile, turn.days)))
    } else {
      // It never opened, because the server was down for all of its days. Any new ones are later.
      change.shifted[turn.request_id] = tile
    }
  }

  @replan(change)
  spec planned = @board
  for request in @waiting() {
    invariant identical(@board, planned)
    invariant if (old self).is_sound() { @is_sound() }

    if @obstacle(request, asking: none) is not none { ended.push(@end(request.id, :unfilled)) }
  }

  ended
}

fn Schedule.place_of(self, id: Str) -> Size {
  @requests.find_where(request => request.id == id) else panic("the request hasn't ended")
}

fn Schedule.end(edit self, id: Str, outcome: Outcome) -> Ended {
  claim identical(@board, old @board)
  claim if (old self).is_sound() and @has_no_turn_for(id) { @is_sound() }

  Ended { request: @requests.remove(@place_of(id)), outcome }
}

// Why there would be no point in this request's waiting.
fn Schedule.obstacle(self, request: TileRequest, asking: Str?) -> Refusal? {
  if @applicant(request, asking).runs.is_empty() { return :too_few_days }
  has_tile = request.region.tiles().any(tile => @could_go_to(tile, request.artist))
  if has_tile { none } else { :no_tile_left }
}

// A tile that someone else has claimed counts, since they may yet lose it.
fn Schedule.could_go_to(self, tile: Tile, artist: Str) -> Bool {
  if @board.turns.get(tile) is some(turn) and (turn.is_finished() or turn.artist == artist) {
    return false
  }

  not @board.adjoins_tile_of(tile, artist)
}

fn Schedule.waiting(self) -> List<TileRequest> {
  claim every request in result { @requests.has(request) and @has_no_turn_for(request.id) }
  claim if @is_sound() {
    every i, one in result {
      every j, other in result { i == j or one.id != other.id }
    }
  }

  bookings = @bookings()
  @requests.filter(request => not bookings.has(request.id))
}

// A turn can begin today only for the request that's `asking`, whose artist will see the reply.
// Anyone else could lose the day before they knew of it.
fn Schedule.applicant(self, request: TileRequest, asking: Str?) -> Applicant {
  claim result.request_id == request.id
    and result.artist == request.artist
    and result.region == request.region
  claim every run in result.runs { run.is_run_of(request.free_days, @board.layout.turn_days) }

  var earliest = if asking == request.id { @board.today } else { @board.today + 1 }
  if request.not_before is some(day) { earliest = max(earliest, day) }
  runs = calendar.runs(request.free_days.filter(day => day >= earliest), @board.layout.turn_days)
  Applicant { request_id: request.id, artist: request.artist, region: request.region, runs }
}
