// Slow, plain versions of the rules, written from the words in NOTES.md and README.md. They call
// nothing of the code that they check.
import ./board { Board, Turn }
import ./calendar { Days }
import ./grid { Grid, Region, Tile }
import ./planner { Applicant }

pub fn steps_between(a: Tile, b: Tile) -> Int { (a.x - b.x).abs() + (a.y - b.y).abs() }

pub fn unclaimed(grid: Grid, claimed: [Tile]) -> List<Tile> {
  var tiles = List<Tile>()
  for y in 0..grid.rows {
    for x in 0..grid.columns {
      if not claimed.has(Tile { x, y }) { tiles.push(Tile { x, y }) }
    }
  }

  tiles
}

// Floods the quilt from its rim, and returns the unclaimed tiles that stay dry.
pub fn holes(grid: Grid, claimed: [Tile]) -> List<Tile> {
  var dry = unclaimed(grid, claimed)
  var wave = dry.filter(tile => not (0 < tile.x < grid.columns - 1 and 0 < tile.y < grid.rows - 1))
  while not wave.is_empty() {
    dry.retain(tile => not wave.has(tile))
    wave = dry.filter(tile => wave.any(wet => steps_between(tile, wet) == 1))
  }

  dry
}

pub fn encloses(grid: Grid, claimed: [Tile], tile: Tile) -> Bool {
  before = holes(grid, claimed)
  holes(grid, claimed + [tile]).any(hole => not before.has(hole))
}

pub fn is_inside(tile: Tile, region: Region) -> Bool {
  0 <= tile.x - region.x < region.columns and 0 <= tile.y - region.y < region.rows
}

// Whether a tile beside this one is finished, or is due before these days.
pub fn has_support(turns: Map<Tile, Turn>, tile: Tile, days: Days) -> Bool {
  turns.any((other, turn) => {
    steps_between(tile, other) == 1 and (turn.stage is :finished(_) or turn.days.last < days.first)
  })
}

// Whether a turn on any other tile rules this one out.
pub fn has_conflict(turns: Map<Tile, Turn>, tile: Tile, artist: Str, days: Days) -> Bool {
  turns.any((other, turn) => {
    is_apart =
      turn.stage is :finished(_) or turn.days.last < days.first or days.last < turn.days.first
    match steps_between(tile, other) {
      0 => false
      1 => turn.artist == artist or not is_apart
      else => turn.artist == artist and not is_apart
    }
  })
}

fn best_turn(board: Board, turns: Map<Tile, Turn>, applicant: Applicant) -> (Tile, Turn)? {
  Applicant { request_id, artist, region, runs } = applicant
  (grid, starts, claimed) = (board.layout.grid, board.layout.starts, turns.keys())
  wanted = unclaimed(grid, claimed).filter(tile => is_inside(tile, region))
  for days in runs {
    allowed = wanted.filter(tile => {
      (starts.has(tile) or has_support(turns, tile, days))
        and not has_conflict(turns, tile, artist, days)
        and not encloses(grid, claimed, tile)
    })

    best = allowed.min_by(tile => {
      distances = starts.map(start => steps_between(start, tile)).sorted()
      (not holes(grid, claimed).has(tile), distances[0])
    })

    if best is some(tile) { return (tile, Turn { request_id, artist, days }) }
  }

  none
}

// The turns that the board should have once these applicants are booked.
pub fn book_all(board: Board, applicants: [Applicant]) -> Map<Tile, Turn> {
  var turns = board.turns, queue = copy applicants, place = 0
  while place < queue.size {
    if best_turn(board, turns, queue[place]) is some((tile, turn)) {
      turns[tile] = turn
      _ = queue.remove(place)
      place = 0
    } else {
      place += 1
    }
  }

  turns
}
