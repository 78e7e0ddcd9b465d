import random
import ./board { ReviewDays, TurnDays }
import ./grid { Grid, Length }

// A quilt whose turns are booked along its top row from these first days.
fn booked(
  columns: Length,
  rows: Length,
  first_days: [Day],
  turn_days: TurnDays = 2,
  review_days: ReviewDays = 0,
) -> Board {
  starts: List<Tile> = [Tile { x: 0, y: 0 }]
  var board = Board(Layout { grid: Grid { columns, rows }, starts, turn_days, review_days }, 0)
  for x, first in first_days {
    days = Days { first, last: first + turn_days - 1 }
    board.book(Tile { x, y: 0 }, Turn { request_id: "{x}", artist: "{x}", days })
  }

  board
}

fn draw(edit board: Board, x: Int) {
  expect board.open(Tile { x, y: 0 }) and board.finish(Tile { x, y: 0 })
}

fn outlook(board: Board) -> (Basis, Day?) {
  Forecast { basis, complete_on, .. } = Forecast.of(board)
  (basis, complete_on)
}

test "with no recent or coming work there's no date" {
  expect outlook(booked(3, 3, [])) == (:stalled, none)
  expect outlook(booked(3, 3, [300])) == (:stalled, none)
}

test "a fully booked quilt is due with its last turn, and complete when that's handed in" {
  var board = booked(2, 1, [0, 50])
  expect outlook(board) == (:bookings, 51)
  draw(edit board, 0)
  board.begin_day(50)
  draw(edit board, 1)
  board.begin_day(200)
  expect outlook(board) == (:complete, 50)
}

test "unclaimed tiles are expected at the current pace" {
  // Two tiles take days 0 to 5, so the other seven take 21 more.
  expect outlook(booked(3, 3, [0, 4])) == (:pace, 26)
}

test "a quilt with long turns has a date while they're being drawn" {
  var board = booked(3, 3, [0], turn_days: 30)
  expect board.open(Tile { x: 0, y: 0 })
  expect outlook(board) == (:pace, 269)
}

test "if tiles are drawn one straight after another, the forecast is right on every day" {
  (turn_days, booked_ahead) = (each(1..=60), each(1, 2, 7, 15))
  var board = booked(5, 4, [], turn_days)
  tiles = board.layout.grid.tiles()
  last_day = tiles.size * turn_days - 1
  for place, tile in tiles {
    for next in board.turns.size..min(place + booked_ahead, tiles.size) {
      days = Days { first: next * turn_days, last: (next + 1) * turn_days - 1 }
      board.book(tiles[next], Turn { request_id: "{next}", artist: "{next}", days })
    }

    expect board.open(tile)
    for day in 1..=turn_days {
      if day == turn_days { expect board.finish(tile) }
      expect Forecast.of(board).complete_on == last_day
      board.begin_day(board.today + 1)
    }
  }
}

test "if each review takes all its days, the forecast is right on every day" {
  (turn_days, review_days, booked_ahead) = (each(1, 2, 20, 28, 60), each(1, 9, 14), each(1, 2, 7))
  var board = booked(5, 4, [], turn_days, review_days)
  (tiles, length) = (board.layout.grid.tiles(), turn_days + review_days)
  for place, tile in tiles {
    for next in board.turns.size..min(place + booked_ahead, tiles.size) {
      days = Days { first: next * length, last: next * length + turn_days - 1 }
      board.book(tiles[next], Turn { request_id: "{next}", artist: "{next}", days })
    }

    expect board.open(tile)
    for day in 1..=length {
      if day == turn_days { board.hand_in(tile) }
      expect Forecast.of(board).complete_on == tiles.size * length - 1
      board.begin_day(board.today + 1)
    }
  }
}

test "a tile is due when its review ends, and complete on the day that it's approved" {
  var board = booked(1, 1, [0], review_days: 5)
  tile = Tile { x: 0, y: 0 }
  expect board.open(tile)
  board.hand_in(tile)
  board.begin_day(3)
  expect outlook(board) == (:bookings, 6)
  is_approved = each(true, false)
  if is_approved { expect board.finish(tile) }
  board.begin_day(200)
  expect outlook(board) == (:complete, if is_approved { 3 } else { 6 })
}

test "however fast the curator is, a row is expected to grow one turn and review at a time" {
  var board = booked(10, 1, [0], review_days: 3)
  expect board.open(Tile { x: 0, y: 0 })
  board.hand_in(Tile { x: 0, y: 0 })
  expect board.finish(Tile { x: 0, y: 0 })
  expect outlook(board) == (:pace, 44)
}

test "a turn that's given more days still sets the pace, however far off it's due" {
  var board = booked(3, 1, [0], turn_days: 16)
  expect board.open(Tile { x: 0, y: 0 })
  board.extend(Tile { x: 0, y: 0 }, 29)
  pace = Pace { tiles: 1, days: Days { first: 0, last: 29 } }
  expect Forecast.of(board) == Forecast { basis: :pace, complete_on: 89, pace }
}

test "more days for one artist don't make the picture a year earlier" {
  var board = booked(8, 8, [0], turn_days: 20)
  draw(edit board, 0)
  next = Tile { x: 1, y: 0 }
  board.book(next, Turn { request_id: "bia", artist: "bia", days: Days { first: 0, last: 19 } })
  expect board.open(next) and outlook(board) == (:pace, 639)
  board.extend(next, 29)
  pace = Pace { tiles: 2, days: Days { first: 0, last: 29 } }
  expect Forecast.of(board) == Forecast { basis: :pace, complete_on: 959, pace }
}

test "the pace counts each turn that's under way, and all that's due by then" (
  turn_days: TurnDays,
  review_days: ReviewDays,
  seed: u64,
) {
  var rng = random.new(seed)
  starts = List.filled_by(8, n => Tile { x: 2 * n, y: 0 })
  grid = Grid { columns: 16, rows: 1 }
  var board = Board(Layout { grid, starts, turn_days, review_days }, 0)
  for tile in starts {
    first = board.today + rng.below(2) * rng.below(29)
    days = Days { first, last: first + turn_days - 1 }
    board.book(tile, Turn { request_id: "{tile.x}", artist: "{tile.x}", days })
    if board.open(tile) {
      if rng.below(2) == 0 { board.extend(tile, days.last + 1 + rng.below(14)) }
      if review_days > 0 and rng.below(2) == 0 { board.hand_in(tile) }
      if rng.below(3) == 0 { _ = board.finish(tile) }
    }

    if rng.below(2) == 0 { board.begin_day(board.today + 1 + rng.below(20)) }
    expect_pace_of_work_under_way(board)
  }
}

fn expect_pace_of_work_under_way(board: Board) {
  (turns, layout) = (board.turns.values(), board.layout)
  under_way = turns.filter(turn => turn.stage is :open | :handed_in)
  if under_way.is_empty() { return }
  Pace { tiles, days } = Forecast.of(board).pace else panic("work is under way, with no pace")
  expect under_way.all(turn => days.has(turn.days.last + layout.review_days))
  expect tiles == turns.count(turn => {
    days.has(if turn.stage is :finished(day) { day } else { turn.days.last + layout.review_days })
  })

  // It looks back 28 days or one turn, rounded up to whole turns, but not past the first turn.
  length = layout.turn_days + layout.review_days
  back_to = board.today - max(28, length)
  expect back_to - length < days.first
  expect days.first <= back_to or turns.all(turn => days.first <= turn.days.first)
}

test "turns that are booked far ahead still take their time" {
  expect outlook(booked(6, 2, [0, 10], turn_days: 10)) == (:pace, 119)
  expect outlook(booked(6, 2, [0, 10, 20, 30, 40, 50], turn_days: 10)) == (:pace, 119)
}

test "a distant booking sets the date, but doesn't slow the pace" {
  expect outlook(booked(3, 3, [0, 4, 300])) == (:pace, 301)
}

test "idle days push the date back" {
  var board = booked(3, 3, [0])
  draw(edit board, 0)
  board.begin_day(9)
  expect outlook(board) == (:pace, 89)
  board.begin_day(29)
  expect outlook(board) == (:stalled, none)
}

test "however fast the artists are, a row grows one turn at a time" {
  var board = booked(10, 1, [0])
  draw(edit board, 0)
  expect outlook(board) == (:pace, 17)
}

test "a tile beside every artist needs a new one" {
  board = booked(3, 1, [0])
  expect needing_new_artist(board, ["0"]) == [Tile { x: 1, y: 0 }]
  expect needing_new_artist(board, ["0", "ana"]) == []
}
