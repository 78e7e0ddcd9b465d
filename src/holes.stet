// A hole is an unclaimed tile with no path of unclaimed tiles to the quilt's rim.
//
// Take the unclaimed tiles as a graph, with one more node for the outside. A tile that would
// enclose a hole is then a cut vertex, and one depth-first search finds them all (Hopcroft and
// Tarjan's method).
part proofs/holes

import ./grid { Grid, Side, Tile }

spec fn adjoin(a: Tile, b: Tile) -> Bool { (a.x - b.x).abs() + (a.y - b.y).abs() == 1 }

spec fn is_inland(grid: Grid, tile: Tile) -> Bool {
  0 < tile.x < grid.columns - 1 and 0 < tile.y < grid.rows - 1
}

// A pocket is a group of unclaimed tiles, away from the rim, that no step leads out of.
spec fn is_pocket(grid: Grid, claimed: [Tile], pocket: [Tile]) -> Bool {
  every tile in pocket {
    is_inland(grid, tile) and not claimed.has(tile) and every next: Tile {
      if adjoin(tile, next) { claimed.has(next) or pocket.has(next) }
    }
  }
}

spec fn is_enclosed(grid: Grid, claimed: [Tile], tile: Tile) -> Bool {
  opaque
  any pocket: List<Tile> { is_pocket(grid, claimed, pocket) and pocket.has(tile) }
}

// Each tile that would be a hole once `tile` is claimed is a hole already.
pub spec fn encloses_nothing(grid: Grid, claimed: [Tile], tile: Tile) -> Bool {
  opaque
  every other: Tile {
    if is_enclosed(grid, claimed + [tile], other) { is_enclosed(grid, claimed, other) }
  }
}

// Each tile that's a hole among `claimed` was a hole among `earlier`.
pub spec fn adds_no_hole(grid: Grid, earlier: [Tile], claimed: [Tile]) -> Bool {
  every tile: Tile {
    if is_enclosed(grid, claimed, tile) { is_enclosed(grid, earlier, tile) }
  }
}

// The search starts outside, which is at depth 0. Any tile that it doesn't reach is a hole.
type Cell = claimed | unreached | reached(depth: Int)

// Tiles whose only way out is through `gate`. They're those in `from..to` of a survey's `reached`.
data DeadEnd { gate: Tile, from: Size, to: Size }

pub type Survey {
  grid: Grid,
  cells: List<Cell>,
  is_cut: List<Bool>,
  reached: List<Tile> = [],  // in the order of the search
  dead_ends: List<DeadEnd> = [],
}
  claim @cells.size == @grid.size() and @is_cut.size == @grid.size()

pub fn Survey.new(grid: Grid, claimed: [Tile]) -> Survey {
  claim every tile: Tile {
    if result.may_claim(tile) { encloses_nothing(grid, claimed, tile) }
  }

  claim every tile: Tile {
    is_enclosed(grid, claimed, tile) == (grid.has(tile) and result.is_hole(tile))
  }

  size = grid.size()
  var survey = Survey {
    grid,
    cells: List.filled(size, Cell.unreached),
    is_cut: List.filled(size, false),
  }

  for done, tile in claimed {
    // Just the claimed tiles so far are marked, and the search hasn't begun.
    invariant survey.grid == grid and survey.is_fresh(claimed[..done])

    survey.mark(tile, :claimed)
  }

  spec fresh = survey
  tiles = grid.tiles()
  for done, tile in tiles {
    // The search only adds to the survey, and each visit is complete before the next begins.
    invariant survey.extends(fresh) and survey.has_explored_since(fresh)

    // No pocket is entered without its gate being marked.
    invariant survey.keeps_guards_of(fresh)
    invariant every earlier in tiles[..done] {
      is_inland(grid, earlier) or survey.at(earlier) is not :unreached
    }

    if grid.is_on_rim(tile) and survey.is_hole(tile) { _ = survey.visit(tile, 1) }
  }

  proof finds_every_cut(fresh, survey, claimed)
  proof finds_every_hole(fresh, survey, claimed)

  survey
}

fn Survey.mark(edit self, tile: Tile, cell: Cell) {
  require @grid.has(tile)
  claim @grid == old @grid
  claim every other: Tile {
    @at(other) == if other == tile { cell } else { (old self).at(other) }
  }

  claim every other: Tile { @cuts(other) == (old self).cuts(other) }

  @cells[@grid.index_of(tile)] = cell
}

fn Survey.mark_cut(edit self, dead_end: DeadEnd) {
  require @grid.has(dead_end.gate)
  claim @grid == old @grid
  claim every other: Tile { @at(other) == (old self).at(other) }
  claim every other: Tile {
    @cuts(other) == (other == dead_end.gate or (old self).cuts(other))
  }

  @is_cut[@grid.index_of(dead_end.gate)] = true
  @dead_ends.push(dead_end)
}

// Returns the least depth that this tile touches, or any tile that's first reached through it.
fn Survey.visit(edit self, tile: Tile, depth: Int) -> Int {
  proved require @at(tile) is :unreached
  claim @extends(old self) and @at(tile) is :reached(_)
  claim @has_explored_since(old self)
  claim @stays_fenced(old self, tile, depth, result)
  claim @stays_guarded(old self, tile)

  @mark(tile, :reached(depth))
  @reached.push(tile)
  var least = if @grid.is_on_rim(tile) { 0 } else { depth }
  for done, side in Side.all {
    // This tile keeps its depth, and each that has been reached from it is fully explored.
    invariant @extends(old self) and @at(tile) == :reached(depth)
    invariant every other: Tile {
      if other != tile and (old self).at(other) is :unreached and @at(other) is :reached(_) {
        @is_explored(other)
      }
    }

    invariant every earlier in Side.all[..done] {
      if tile.neighbor(earlier) is some(next) { @at(next) is not :unreached }
    }

    // One half of the argument is for a visit inside a pocket.
    invariant @stays_fenced(old self, tile, depth, least)

    // The other is for a visit outside.
    invariant @stays_guarded(old self, tile)

    neighbor = @grid.neighbor(tile, side) else continue
    match @cells[@grid.index_of(neighbor)] {
      :claimed => {}
      :reached(earlier) => least = min(least, earlier)
      :unreached => {
        from = @reached.size
        spec before = self

        // allow(may-not-terminate): each call marks one more of at most 4,096 tiles as reached
        beyond = @visit(neighbor, depth + 1)
        spec after = self
        if beyond >= depth { @mark_cut(DeadEnd { gate: tile, from, to: @reached.size }) }
        proof descent_keeps_guards(before, after, self, tile, neighbor, depth, beyond)
        least = min(least, beyond)
      }
    }
  }

  least
}

pub fn Survey.is_hole(self, tile: Tile) -> Bool { @cells[@grid.index_of(tile)] is :unreached }

// Whether claiming this tile would turn another into a hole.
fn Survey.would_enclose(self, tile: Tile) -> Bool { @is_cut[@grid.index_of(tile)] }

pub fn Survey.may_claim(self, tile: Tile) -> Bool {
  @grid.has(tile) and @cells[@grid.index_of(tile)] is not :claimed and not @would_enclose(tile)
}

// Each tile that would enclose some of these and no others, with the ones that it would enclose.
pub fn Survey.gates_to(self, tiles: Set<Tile>) -> Map<Tile, Set<Tile>> {
  var gates = Map<Tile, Set<Tile>>(), ruled_out = Set<Tile>()
  for DeadEnd { gate, from, to } in @dead_ends {
    if @reached[from..to].all(tile => tiles.has(tile)) {
      gates.get_or_insert(gate, Set()).extend(@reached[from..to])
    } else {
      ruled_out.add(gate)
    }
  }

  gates.retain((gate, _) => not ruled_out.has(gate))
  gates
}

pub fn has_new_hole(grid: Grid, earlier: [Tile], claimed: [Tile]) -> Bool {
  claim result or adds_no_hole(grid, earlier, claimed)

  (before, after) = (Survey(grid, earlier), Survey(grid, claimed))
  grid.tiles().any(tile => after.is_hole(tile) and not before.is_hole(tile))
}
