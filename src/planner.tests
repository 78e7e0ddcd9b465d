import random
import ./board { Layout }
import ./grid { Grid }
import ./model

const anywhere = Region { x: 0, y: 0, columns: 5, rows: 5 }
const center = Tile { x: 2, y: 2 }

fn empty_board() -> Board {
  Board(Layout { grid: Grid { columns: 5, rows: 5 }, starts: [center], turn_days: 2 }, 0)
}

fn asks(artist: Str, region: Region, first: Day = 0, last: Day = 99) -> Applicant {
  runs = calendar.runs(List.filled_by(last - first + 1, n => first + n), 2)
  Applicant { request_id: artist, artist, region, runs }
}

// Each turn's artist, x, y and first day, in the order that they were booked.
fn plan(applicants: [Applicant]) -> List<(Text, Int, Int, Day)> {
  var board = empty_board()
  book_all(edit board, applicants)
  board.turns.map((tile, turn) => (turn.artist, Int(tile.x), Int(tile.y), turn.days.first))
}

test "turns grow outward from the starting tile" {
  expect plan(["ana", "bia", "caio"].map(name => asks(name, anywhere)))
    == [("ana", 2, 2, 0), ("bia", 2, 1, 2), ("caio", 1, 2, 2)]
}

test "a request waits until the picture reaches it, and keeps its place in line" {
  east = Region { x: 3, y: 2 }
  expect plan([asks("ana", east)]) == []
  expect plan([asks("ana", east), asks("bia", anywhere), asks("caio", east)])
    == [("bia", 2, 2, 0), ("ana", 3, 2, 2)]
}

test "an artist draws one tile at a time, and none beside their own" {
  expect plan(["ana", "ana", "bia", "bia"].map(name => asks(name, anywhere)))
    == [("ana", 2, 2, 0), ("bia", 2, 1, 2), ("ana", 2, 0, 4), ("bia", 1, 2, 4)]
}

test "a ring isn't closed until the tile inside it is claimed" {
  ring = [(2, 2), (2, 1), (2, 0), (1, 0), (0, 0), (0, 1), (1, 2)].map(
    ((x, y)) => asks("{x}{y}", Region { x, y })
  )
  expect plan(ring).size == 6
  expect plan(ring + [asks("ana", Region { x: 1, y: 1 })]).size == 8
}

test "enough artists fill the whole quilt" {
  expect plan(List.filled_by(30, n => asks("{n}", anywhere))).size == 25
}

test "the planner agrees with trying everything" (seed: u64) {
  var rng = random.new(seed), board = empty_board()
  for round in 0..4 {
    applicants = List.filled_by(8, _ => {
      first = board.today + rng.below(4)
      part = Region { x: rng.below(4), y: rng.below(4), columns: 2, rows: 1 + rng.below(2) }
      region = if rng.below(4) == 0 { anywhere } else { part }
      asks("{rng.below(6)}", region, first, first + rng.below(16))
    })

    expected = model.book_all(board.layout, board.turns, applicants)
    book_all(edit board, applicants)
    expect board.turns == expected

    // Most turns are finished, and the others leave gaps.
    for _ in 0..2 + round {
      for tile in board.turns.keys() {
        if board.open(tile) and rng.below(6) > 0 { expect board.finish(tile) }
      }

      board.begin_day(board.today + 1)
    }
  }
}
