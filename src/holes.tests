import random
import ./model

test "the fourth tile around a gap would enclose it" {
  grid = Grid { columns: 3, rows: 3 }
  (center, last) = (Tile { x: 1, y: 1 }, Tile { x: 1, y: 2 })
  three: List<Tile> = [Tile { x: 1, y: 0 }, Tile { x: 0, y: 1 }, Tile { x: 2, y: 1 }]
  expect grid.tiles().filter(tile => Survey(grid, three).would_enclose(tile)) == [last]
  expect grid.tiles().filter(tile => Survey(grid, three + [last]).is_hole(tile)) == [center]
}

type Short = Int where 1 <= it <= 7

test "a survey agrees with flooding the quilt" (columns: Short, rows: Short, seed: u64) {
  var rng = random.new(seed)
  grid = Grid { columns, rows }
  claimed = grid.tiles().filter(_ => rng.below(2) == 0)
  survey = Survey(grid, claimed)
  expect grid.tiles().filter(tile => survey.is_hole(tile)) == model.holes(grid, claimed)
  for tile in model.unclaimed(grid, claimed) {
    expect survey.would_enclose(tile) == model.encloses(grid, claimed, tile)
  }
}
