// Slow, plain versions of the rules, written from the words in NOTES.md and README.md. They call
// nothing of the code that they check.
import ./grid { Grid, Tile }

pub fn steps_between(a: Tile, b: Tile) -> Int { (a.x - b.x).abs() + (a.y - b.y).abs() }

pub fn unclaimed(grid: Grid, claimed: [Tile]) -> List<Tile> {
  var tiles = List<Tile>()
  for y in 0..grid.rows {
    for x in 0..grid.columns {
      if not claimed.has(Tile { x, y }) { tiles.push(Tile { x, y }) }
    }
  }

  tiles
}

// Floods the quilt from its rim, and returns the unclaimed tiles that stay dry.
pub fn holes(grid: Grid, claimed: [Tile]) -> List<Tile> {
  var dry = unclaimed(grid, claimed)
  var wave = dry.filter(tile => not (0 < tile.x < grid.columns - 1 and 0 < tile.y < grid.rows - 1))
  while not wave.is_empty() {
    dry.retain(tile => not wave.has(tile))
    wave = dry.filter(tile => wave.any(wet => steps_between(tile, wet) == 1))
  }

  dry
}

pub fn encloses(grid: Grid, claimed: [Tile], tile: Tile) -> Bool {
  before = holes(grid, claimed)
  holes(grid, claimed + [tile]).any(hole => not before.has(hole))
}
