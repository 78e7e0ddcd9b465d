// A quilt's requests, from when they're made until they end. Every change is followed by a new
// plan, in which the turns that can still go ahead keep their tiles and days.
import server/store
import ./board { Board, Layout, Turn }
import ./calendar { Day, Days }
import ./grid { Region, Tile }
import ./planner { Applicant }

// An artist's request for one tile, anywhere in `region`.
pub data TileRequest { id: Text, artist: Text, region: Region, free_days: List<Day> }

pub type Outcome = finished(Tile, Days) | missed(Tile, Days) | unfilled

pub data Ended { request: TileRequest, outcome: Outcome }

// The requests are oldest first. One that has no turn on the board is waiting.
pub type Schedule { pub readonly board: Board, pub readonly requests: List<TileRequest> }
pub Schedule is store.Row

pub fn Schedule.new(take layout: Layout, today: Day) -> Schedule {
  Schedule { board: Board(layout, today), requests: [] }
}

pub fn Schedule.request(self, id: Str) -> read TileRequest? {
  @requests.first_where(request => request.id == id)
}

// The turns that are booked or open, by their requests' ids.
pub fn Schedule.bookings(self) -> Map<Text, (Tile, Turn)> {
  var bookings = Map<Text, (Tile, Turn)>()
  for tile, turn in @board.turns {
    if not turn.is_finished() { bookings[turn.request_id] = (tile, turn) }
  }

  bookings
}

pub fn Schedule.add(edit self, request: TileRequest) {
  @requests.push(request)
  @replan(asking: request.id)
}

// Returns none unless the tile's turn was open.
pub fn Schedule.finish(edit self, tile: Tile) -> Ended? {
  if not @board.finish(tile) { return none }
  turn = @board.turns[tile]
  ended = @end(turn.request_id, :finished(tile, turn.days))
  @replan()
  ended
}

// Returns the requests that have ended since the schedule's last day.
pub fn Schedule.begin_day(edit self, today: Day) -> List<Ended> {
  if today <= @board.today { return [] }
  overdue = @bookings().values().filter(((_, turn)) => turn.is_overdue(today))
  @board.begin_day(today)

  var ended = List<Ended>()
  for (tile, turn) in overdue {
    if turn.stage is :open { ended.push(@end(turn.request_id, :missed(tile, turn.days))) }
  }

  @replan()
  ended
}

fn Schedule.end(edit self, id: Str, outcome: Outcome) -> Ended {
  place =
    @requests.find_where(request => request.id == id) else panic("an unfinished turn has a request")
  Ended { request: @requests.remove(place), outcome }
}

fn Schedule.waiting(self) -> List<TileRequest> {
  bookings = @bookings()
  @requests.filter(request => not bookings.has(request.id))
}

// A turn can begin today only for the request that's `asking`, whose artist will see the reply.
// Anyone else could lose the day before they knew of it.
fn Schedule.applicant(self, request: TileRequest, asking: Str?) -> Applicant {
  earliest = if asking == request.id { @board.today } else { @board.today + 1 }
  runs = calendar.runs(request.free_days.filter(day => day >= earliest), @board.layout.turn_days)
  Applicant { request_id: request.id, artist: request.artist, region: request.region, runs }
}

fn Schedule.replan(edit self, asking: Str? = none) {
  applicants = @waiting().map(request => @applicant(request, asking))
  planner.book_all(edit @board, applicants)
  for tile in @board.turns.keys() { _ = @board.open(tile) }
}
