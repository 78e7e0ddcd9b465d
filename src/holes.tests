import random
import ./model

test "the fourth tile around a gap would enclose it" {
  grid = Grid { columns: 3, rows: 3 }
  (center, last) = (Tile { x: 1, y: 1 }, Tile { x: 1, y: 2 })
  three: List<Tile> = [Tile { x: 1, y: 0 }, Tile { x: 0, y: 1 }, Tile { x: 2, y: 1 }]
  expect grid.tiles().filter(tile => Survey(grid, three).would_enclose(tile)) == [last]
  expect grid.tiles().filter(tile => Survey(grid, three + [last]).is_hole(tile)) == [center]
}

type Short = Int where 1 <= it <= 7

test "a survey agrees with flooding the quilt" (columns: Short, rows: Short, seed: u64) {
  var rng = random.new(seed)
  grid = Grid { columns, rows }
  claimed = grid.tiles().filter(_ => rng.below(2) == 0)
  survey = Survey(grid, claimed)
  expect grid.tiles().filter(tile => survey.is_hole(tile)) == model.holes(grid, claimed)
  some_tiles = Set.of(grid.tiles().filter(_ => rng.below(4) > 0))
  gates = survey.gates_to(some_tiles)
  for tile in model.unclaimed(grid, claimed) {
    enclosed = Set.of(model.enclosed_by(grid, claimed, tile))
    expect survey.would_enclose(tile) == not enclosed.is_empty()
    expect has_new_hole(grid, claimed, claimed + [tile]) == not enclosed.is_empty()
    is_gate = not enclosed.is_empty() and some_tiles.has_all(enclosed)
    expect gates.get(tile) == if is_gate { some(enclosed) } else { none }
  }
}
