const corner = Tile { x: 0, y: 0 }
const next_door = Tile { x: 1, y: 0 }

fn turn_of(artist: Str, first: Day, last: Day) -> Turn {
  Turn { request_id: artist, artist, days: Days { first, last } }
}

// Ana is drawing the starting tile on days 0 and 1, and Bia has the next tile on days 2 and 3.
fn started_board() -> Board {
  var board =
    Board(Layout { grid: Grid { columns: 3, rows: 3 }, starts: [corner], turn_days: 2 }, 0)
  board.book(corner, turn_of("ana", 0, 1))
  board.book(next_door, turn_of("bia", 2, 3))
  expect board.open(corner)
  board
}

test "neighbors share neither an artist nor a day, but diagonal tiles may" {
  board = started_board()
  below = Tile { x: 0, y: 1 }
  expect not board.has_room_for(corner, "caio", Days { first: 8, last: 9 })
  expect not board.has_room_for(below, "ana", Days { first: 8, last: 9 })
  expect not board.has_room_for(below, "caio", Days { first: 1, last: 2 })
  expect board.has_room_for(below, "bia", Days { first: 2, last: 3 })
}

test "a turn opens on its first day, beside a finished tile" {
  var board = started_board()
  expect not board.finish(next_door)
  expect board.finish(corner)
  expect not board.open(next_door)
  board.begin_day(2)
  expect board.open(next_door)
}

test "a missed deadline releases the tile, and its neighbor can't open" {
  var board = started_board()
  board.begin_day(1)
  expect board.turns.has(corner)
  board.begin_day(2)
  expect not board.turns.has(corner)
  expect not board.open(next_door)
}
