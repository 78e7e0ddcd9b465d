// Estimates when a quilt will be complete.
import ./board { Board, Layout, Turn }
import ./calendar { Day, Days }
import ./grid { Side, Tile }
import ./planner

// The pace is measured over this many days on each side of today, or over a turn if that's longer.
const pace_window = 28

// How many tiles were finished, or are due, within `days`.
pub data Pace { tiles: Size, days: Days }

pub type Basis = complete | bookings | pace | stalled

pub data Forecast {
  basis: Basis,
  complete_on: Day?,  // It's none if the work has stalled.
  pace: Pace?,
}

// To a forecast, a turn's review days are part of it.
fn turn_length(layout: Layout) -> Int { layout.turn_days + layout.review_days }

fn end_day(turn: Turn, layout: Layout) -> Day {
  if turn.stage is :finished(day) { day } else { layout.review_until(turn.days) }
}

pub fn Forecast.of(board: Board) -> Forecast {
  turns = board.turns.values()
  ends = turns.map(turn => end_day(turn, board.layout))
  (last_end, pace) = (ends.max(), pace_of(turns, board.today, board.layout))
  unclaimed = board.layout.grid.size() - turns.size
  if unclaimed == 0 {
    basis: Basis = if turns.all(turn => turn.is_finished()) { :complete } else { :bookings }
    return Forecast { basis, complete_on: last_end, pace }
  }

  (some(booked_until), some(recent)) = (last_end, pace)
    else return Forecast { basis: :stalled, complete_on: none, pace }
  remaining = unclaimed + ends.count(day => day > recent.days.last)
  at_this_pace = recent.days.last + (remaining * recent.days.count()).ceil_div(recent.tiles)
  complete_on = max(max(booked_until, at_this_pace), fastest_growth(board))
  Forecast { basis: :pace, complete_on, pace }
}

// Idle days count against the pace, except those before the first turn or beyond the last booking.
fn pace_of(turns: [Turn], today: Day, layout: Layout) -> Pace? {
  (ends, reach) = (turns.map(turn => end_day(turn, layout)), max(pace_window, turn_length(layout)))
  window = Days { first: today - reach, last: today + reach }

  // A turn that was given more days may be due beyond the window.
  under_way = turns.filter(turn => turn.is_open_or_handed_in()).map(turn => end_day(turn, layout))
  last = max(today, try (ends.filter(day => window.has(day)) + under_way).max())

  // It looks back by whole turns, or a tile would count with only some of the days that it took.
  length = (last - window.first + 1).round_up(turn_length(layout))
  work_began = try turns.map(turn => turn.days.first).min()
  days = Days { first: max(last - length + 1, work_began), last }
  Pace { tiles: ends.count(day => days.has(day)), days }
}

// The day that the last unclaimed tile would be due if there were always an artist for it. Each
// still has to wait for a neighbor, so this is a search for shortest paths.
fn fastest_growth(board: Board) -> Day {
  grid = board.layout.grid
  var reached = Set.of(board.turns.keys()), frontier = Heap<(Day, Tile)>(), last = board.today
  for tile in grid.tiles() {
    if planner.ready_day(board, tile) is some(day) { frontier.push((day, tile), is_sooner) }
  }

  while frontier.pop(is_sooner) is some((ready, tile)) {
    if reached.has(tile) { continue }
    reached.add(tile)
    last = ready + turn_length(board.layout) - 1
    for side in Side.all {
      if grid.neighbor(tile, side) is some(next) { frontier.push((last + 1, next), is_sooner) }
    }
  }

  last
}

fn is_sooner(a: (Day, Tile), b: (Day, Tile)) -> Bool { a.0 < b.0 }

// The unclaimed tiles that none of these artists may take, since each has a tile beside it.
pub fn needing_new_artist(board: Board, artists: [Text]) -> List<Tile> {
  board.layout.grid.tiles().filter(tile => {
    not board.turns.has(tile)
      and planner.ready_day(board, tile) is not none
      and artists.all(artist => board.adjoins_tile_of(tile, artist))
  })
}
