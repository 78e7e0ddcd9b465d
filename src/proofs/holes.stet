// Why the search in holes.stet finds every tile that would enclose a hole. Such a tile is the gate
// of a pocket: the only way into it. Once the search steps through, it touches nothing shallower
// than the gate until it comes back, and so it marks the gate as a cut.
part of holes

// Whatever is outside the quilt counts as claimed.
spec fn Survey.at(self, tile: Tile) -> Cell {
  opaque
  if @grid.has(tile) { @cells.get(@grid.index_of(tile)) else :claimed } else { :claimed }
}

spec fn Survey.cuts(self, tile: Tile) -> Bool {
  opaque
  @grid.has(tile) and (@is_cut.get(@grid.index_of(tile)) else false)
}

// The search only ever reaches more tiles, and finds more cuts.
spec fn Survey.extends(self, earlier: Survey) -> Bool {
  @grid == earlier.grid
    and every tile: Tile {
      if earlier.at(tile) is :unreached {
        @at(tile) is not :claimed
      } else {
        @at(tile) == earlier.at(tile)
      }
    }
    and every tile: Tile {
      if earlier.cuts(tile) { @cuts(tile) }
    }
}

spec fn Survey.is_explored(self, tile: Tile) -> Bool {
  every next: Tile {
    if adjoin(tile, next) { @at(next) is not :unreached }
  }
}

spec fn Survey.has_explored_since(self, earlier: Survey) -> Bool {
  every tile: Tile {
    if earlier.at(tile) is :unreached and @at(tile) is :reached(_) { @is_explored(tile) }
  }
}

// A search that's inside the pocket can't leave it, or touch anything shallower than `floor`.
spec fn Survey.is_fenced(self, pocket: [Tile], floor: Int) -> Bool {
  every tile in pocket {
    is_inland(@grid, tile) and every next: Tile {
      if adjoin(tile, next) {
        match @at(next) {
          :claimed => true
          :unreached => pocket.has(next)
          :reached(depth) => depth >= floor
        }
      }
    }
  }
}

spec fn Survey.cuts_at(self, gate: Tile?) -> Bool { gate is some(tile) and @cuts(tile) }

// The only way into the pocket is its gate, if it has one. That's marked as a cut if the search has
// gone in.
spec fn Survey.is_guarded(self, pocket: [Tile], gate: Tile?) -> Bool {
  every tile in pocket {
    is_inland(@grid, tile) and (@cuts_at(gate) or @at(tile) is :unreached) and every next: Tile {
      if adjoin(tile, next) { next == gate or pocket.has(next) or @at(next) is :claimed }
    }
  }
}

// A visit that starts inside a fence stays there. `least` is the least depth that it has touched.
spec fn Survey.stays_fenced(self, earlier: Survey, start: Tile, depth: Int, least: Int) -> Bool {
  every pocket: List<Tile> {
    every floor: Int {
      if earlier.is_fenced(pocket, floor) and pocket.has(start) and floor <= depth {
        least >= floor and @is_fenced(pocket, floor)
      }
    }
  }
}

// A visit that starts outside a pocket leaves it guarded.
spec fn Survey.stays_guarded(self, earlier: Survey, start: Tile) -> Bool {
  every pocket: List<Tile> {
    every gate: Tile? {
      if earlier.is_guarded(pocket, gate) and not pocket.has(start) { @is_guarded(pocket, gate) }
    }
  }
}

spec fn Survey.keeps_guards_of(self, earlier: Survey) -> Bool {
  every pocket: List<Tile> {
    every gate: Tile? {
      if earlier.is_guarded(pocket, gate) { @is_guarded(pocket, gate) }
    }
  }
}

spec fn Survey.is_fresh(self, claimed: [Tile]) -> Bool {
  every tile: Tile {
    @at(tile) == if @grid.has(tile) and not claimed.has(tile) { Cell.unreached } else { :claimed }
  }
}

// The three surveys are from before the visit to `next`, after it, and after any cut is marked.
proof fn descent_keeps_guards(
  before: Survey,
  after: Survey,
  marked: Survey,
  tile: Tile,
  next: Tile,
  depth: Int,
  beyond: Int,
) {
  require adjoin(tile, next), before.at(tile) == :reached(depth), after.extends(before)
  require after.stays_fenced(before, next, depth + 1, beyond), after.stays_guarded(before, next)
  require marked.extends(after), every other: Tile { marked.at(other) == after.at(other) }
  require beyond < depth or marked.cuts(tile)
  claim marked.stays_guarded(before, tile)

  prove every pocket: List<Tile> {
    every gate: Tile? {
      if before.is_guarded(pocket, gate) and not pocket.has(tile) {
        marked.is_guarded(pocket, gate)
      }
    }
  } by {
    if pocket.has(next) {
      prove before.cuts_at(gate) or before.is_fenced(pocket, depth)
    }
  }
}

// The tiles that are never reached make up one pocket, which holds every pocket that has no cut for
// its gate.
proof fn finds_every_cut(fresh: Survey, done: Survey, claimed: [Tile]) {
  require fresh.is_fresh(claimed), done.extends(fresh)
  require done.has_explored_since(fresh), done.keeps_guards_of(fresh)
  require every tile: Tile {
    is_inland(done.grid, tile) or done.at(tile) is not :unreached
  }

  claim every tile: Tile {
    done.cuts(tile) or encloses_nothing(done.grid, claimed, tile)
  }

  grid = done.grid
  unreached = grid.tiles().filter(tile => done.at(tile) is :unreached)
  prove every tile: Tile { unreached.has(tile) == (done.at(tile) is :unreached) }
  prove is_pocket(grid, claimed, unreached)
  prove every gate: Tile {
    every pocket: List<Tile> {
      if is_pocket(grid, claimed + [gate], pocket) and not done.cuts(gate) {
        every tile in pocket { unreached.has(tile) }
      }
    }
  } by {
    prove fresh.is_guarded(pocket, gate)
  }
}

// The search never gets into a pocket that has no gate, and reaches all other unclaimed tiles.
proof fn finds_every_hole(fresh: Survey, done: Survey, claimed: [Tile]) {
  require fresh.is_fresh(claimed), done.extends(fresh)
  require done.has_explored_since(fresh), done.keeps_guards_of(fresh)
  require every tile: Tile {
    is_inland(done.grid, tile) or done.at(tile) is not :unreached
  }

  claim every tile: Tile {
    is_enclosed(done.grid, claimed, tile) == (done.at(tile) is :unreached)
  }

  grid = done.grid
  unreached = grid.tiles().filter(tile => done.at(tile) is :unreached)
  prove every tile: Tile { unreached.has(tile) == (done.at(tile) is :unreached) }
  prove is_pocket(grid, claimed, unreached)
  prove every pocket: List<Tile> {
    if is_pocket(grid, claimed, pocket) {
      every tile in pocket { unreached.has(tile) }
    }
  } by {
    prove fresh.is_guarded(pocket, none)
  }
}

pub proof fn one_more_claimed(grid: Grid, earlier: [Tile], claimed: [Tile], tile: Tile) {
  require encloses_nothing(grid, earlier, tile)
  require every other: Tile { claimed.has(other) == (other == tile or earlier.has(other)) }
  claim adds_no_hole(grid, earlier, claimed)
}

spec data Walk { tiles: List<Tile> }

spec fn leads_to_rim(grid: Grid, claimed: [Tile], path: [Tile]) -> Bool {
  path.size > 0
    and not is_inland(grid, path[path.size - 1])
    and every tile in path { grid.has(tile) and not claimed.has(tile) }
    and every step in 1..path.size { adjoin(path[step - 1], path[step]) }
}

spec fn has_way_out(grid: Grid, claimed: [Tile], tile: Tile) -> Bool {
  any path: Walk {
    leads_to_rim(grid, claimed, path.tiles) and path.tiles[0] == tile
  }
}

proof fn no_path_leaves_pocket(grid: Grid, claimed: [Tile], pocket: [Tile], path: [Tile]) {
  require is_pocket(grid, claimed, pocket), leads_to_rim(grid, claimed, path)
  claim not pocket.has(path[0])

  if path.size > 1 { no_path_leaves_pocket(grid, claimed, pocket, path[1..]) }
}

proof fn one_step_more(grid: Grid, claimed: [Tile], tile: Tile, path: Walk) {
  require grid.has(tile),
    not claimed.has(tile),
    leads_to_rim(grid, claimed, path.tiles),
    adjoin(tile, path.tiles[0])
  claim has_way_out(grid, claimed, tile)

  longer = Walk { tiles: [tile] + path.tiles }
  prove leads_to_rim(grid, claimed, longer.tiles)
}

// To lie in a pocket is just what NOTES.md calls being a hole.
pub proof fn pockets_are_holes(grid: Grid, claimed: [Tile], tile: Tile) {
  require grid.has(tile), not claimed.has(tile)
  claim is_enclosed(grid, claimed, tile) == not has_way_out(grid, claimed, tile)

  prove every pocket: List<Tile> {
    every path: Walk {
      if is_pocket(grid, claimed, pocket) and leads_to_rim(grid, claimed, path.tiles) {
        not pocket.has(path.tiles[0])
      }
    }
  } by {
    no_path_leaves_pocket(grid, claimed, pocket, path.tiles)
  }

  stuck = grid.tiles().filter(it => not claimed.has(it) and not has_way_out(grid, claimed, it))
  prove every it: Tile {
    stuck.has(it) == (grid.has(it) and not claimed.has(it) and not has_way_out(grid, claimed, it))
  }

  prove every it in stuck { is_inland(grid, it) } by {
    short = Walk { tiles: [it] }
    prove is_inland(grid, it) or leads_to_rim(grid, claimed, short.tiles)
  }

  prove every it in stuck {
    every path: Walk {
      if leads_to_rim(grid, claimed, path.tiles) { not adjoin(it, path.tiles[0]) }
    }
  } by {
    if adjoin(it, path.tiles[0]) { one_step_more(grid, claimed, it, path) }
  }
}
