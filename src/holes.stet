// A hole is an unclaimed tile with no path of unclaimed tiles to the quilt's rim.
//
// Take the unclaimed tiles as a graph, with one more node for the outside. A tile that would
// enclose a hole is then a cut vertex, and one depth-first search finds them all (Hopcroft and
// Tarjan's method).
import ./grid { Grid, Side, Tile }

// The search starts outside, which is at depth 0. Any tile that it doesn't reach is a hole.
type Cell = claimed | unreached | reached(depth: Int)

pub type Survey { grid: Grid, cells: List<Cell>, is_cut: List<Bool> }

pub fn Survey.new(grid: Grid, claimed: [Tile]) -> Survey {
  var cells = List.filled(grid.size(), Cell.unreached)
  for tile in claimed { cells[grid.index_of(tile)] = :claimed }

  var survey = Survey { grid, cells, is_cut: List.filled(grid.size(), false) }
  for tile in grid.tiles() {
    if grid.is_on_rim(tile) and survey.is_hole(tile) { _ = survey.visit(tile, 1) }
  }

  survey
}

// Returns the least depth that this tile touches, or any tile that's first reached through it.
fn Survey.visit(edit self, tile: Tile, depth: Int) -> Int {
  @cells[@grid.index_of(tile)] = :reached(depth)
  var least = if @grid.is_on_rim(tile) { 0 } else { depth }
  for side in Side.all {
    neighbor = @grid.neighbor(tile, side) else continue
    match @cells[@grid.index_of(neighbor)] {
      :claimed => {}
      :reached(earlier) => least = min(least, earlier)
      :unreached => {
        // allow(may-not-terminate): each call marks one more of at most 4,096 tiles as reached
        beyond = @visit(neighbor, depth + 1)
        if beyond >= depth { @is_cut[@grid.index_of(tile)] = true }
        least = min(least, beyond)
      }
    }
  }

  least
}

pub fn Survey.is_hole(self, tile: Tile) -> Bool { @cells[@grid.index_of(tile)] is :unreached }

// Whether claiming this tile would turn another into a hole.
fn Survey.would_enclose(self, tile: Tile) -> Bool { @is_cut[@grid.index_of(tile)] }

pub fn Survey.may_claim(self, tile: Tile) -> Bool {
  @cells[@grid.index_of(tile)] is not :claimed and not @would_enclose(tile)
}
