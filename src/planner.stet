// Chooses a tile and days for each request that's waiting.
import ./board { Board, Turn }
import ./calendar { Day, Days }
import ./grid { Region, Side, Tile }
import ./holes { Survey }

// A waiting request. `runs` are the days that its turn could take, earliest first.
pub data Applicant { request_id: Text, artist: Text, region: Region, runs: List<Days> }

// An unclaimed tile that the picture can grow into from the day `ready`.
data Offer { tile: Tile, ready: Day, distance_from_start: Int }

// The first day on which a turn could open here, if the turns that are booked keep their deadlines.
pub fn ready_day(board: Board, tile: Tile) -> Day? {
  if board.layout.starts.has(tile) { return board.today }
  days = Side.all.filter_map(side => {
    turn = try board.beside(tile, side)
    if turn.is_finished() { board.today } else { turn.days.last + 1 }
  })

  days.min()
}

fn offer_of(board: Board, tile: Tile) -> Offer? {
  if board.turns.has(tile) { return none }
  ready = try ready_day(board, tile)
  distance_from_start = board.layout.starts.map(start => start.distance_to(tile)).min()
    else panic("a quilt has a starting tile")
  Offer { tile, ready, distance_from_start }
}

fn earliest_run(board: Board, applicant: Applicant, offer: Offer) -> Days? {
  claim if result is some(days) { board.has_room_for(offer.tile, applicant.artist, days) }

  runs = applicant.runs[applicant.runs.partition_point(run => run.first < offer.ready)..]
  if runs.is_empty() or board.adjoins_tile_of(offer.tile, applicant.artist) { return none }
  runs.first_where(days => board.has_room_for(offer.tile, applicant.artist, days))
}

data Choice { offer: Offer, days: Days, fills_hole: Bool }

// The lowest is best.
fn Choice.rank(self) -> (Day, Bool, Int, Int, Int) {
  (@days.first, not @fills_hole, @offer.distance_from_start, @offer.tile.y, @offer.tile.x)
}

fn best_choice(board: Board, survey: Survey, applicant: Applicant, offers: [Offer]) -> Choice? {
  claim if result is some(choice) {
    board.has_room_for(choice.offer.tile, applicant.artist, choice.days)
  }

  choices = offers.filter_map(offer => {
    if not applicant.region.has(offer.tile) or survey.would_enclose(offer.tile) { return none }
    days = try earliest_run(board, applicant, offer)
    Choice { offer, days, fills_hole: survey.is_hole(offer.tile) }
  })

  choices.min_by(choice => choice.rank())
}

// An applicant, who has no use for the first `offers_seen` offers.
data Waiting { applicant: Applicant, offers_seen: Size = 0 }

// An artist draws one tile at a time.
fn keep_clear_of(edit queue: List<Waiting>, turn: Turn) {
  for edit waiting in queue {
    if waiting.applicant.artist == turn.artist {
      waiting.applicant.runs.retain(run => not run.overlaps(turn.days))
    }
  }
}

// Books the first applicant who can be booked, again and again, until nobody can.
//
// A booking can only make things easier on the four tiles beside it. So those are offered again,
// and an applicant who was passed over looks at just the offers that are new.
pub fn book_all(edit board: Board, applicants: [Applicant]) {
  grid = board.layout.grid
  var queue = applicants.map(applicant => Waiting { applicant })
  for _, turn in board.turns {
    if not turn.is_finished() { keep_clear_of(edit queue, turn) }
  }

  var offers = grid.tiles().filter_map(tile => offer_of(board, tile))
  while book_first(edit board, edit queue, offers) is some(tile) {
    offers.append(Side.all.filter_map(side => offer_of(board, try grid.neighbor(tile, side))))
  }
}

// Returns the tile that it booked.
fn book_first(edit board: Board, edit queue: List<Waiting>, offers: [Offer]) -> Tile? {
  survey = Survey(board.layout.grid, board.turns.keys())
  for place in 0..queue.size {
    Waiting { applicant, offers_seen } = queue[place]
    if best_choice(board, survey, applicant, offers[offers_seen..]) is some(choice) {
      turn = Turn { request_id: applicant.request_id, artist: applicant.artist, days: choice.days }
      _ = queue.remove(place)
      keep_clear_of(edit queue, turn)
      board.book(choice.offer.tile, turn)
      return choice.offer.tile
    }

    queue[place].offers_seen = offers.size
  }

  none
}
