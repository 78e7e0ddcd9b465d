// Positions in a quilt. Tile (0, 0) is at the top left.
import json { Json }

pub const max_side = 256

pub type Length = Int where 1 <= it <= max_side
pub type Coordinate = Int where 0 <= it < max_side

pub data Tile is Json { x: Coordinate, y: Coordinate }

pub type Side = north | east | south | west

pub fn Side.opposite(self) -> Side {
  match self {
    :north => :south
    :east => :west
    :south => :north
    :west => :east
  }
}

// The tile across this side. To the east or the south, it may be outside the quilt.
pub fn Tile.neighbor(self, side: Side) -> Tile? {
  match side {
    :north => Tile { x: @x, y: try Coordinate.of(@y - 1) }
    :east => Tile { x: try Coordinate.of(@x + 1), y: @y }
    :south => Tile { x: @x, y: try Coordinate.of(@y + 1) }
    :west => Tile { x: try Coordinate.of(@x - 1), y: @y }
  }
}

// The number of edges to cross, so it's 1 for tiles that share an edge.
pub fn Tile.distance_to(self, other: Tile) -> Int { (@x - other.x).abs() + (@y - other.y).abs() }

// A quilt's size in tiles.
pub data Grid { columns: Length, rows: Length }

pub fn Grid.size(self) -> Size { @columns * @rows }

pub fn Grid.has(self, tile: Tile) -> Bool { 0 <= tile.x < @columns and 0 <= tile.y < @rows }

// The tile's place in `tiles()`.
pub fn Grid.index_of(self, tile: Tile) -> Size { tile.y * @columns + tile.x }

// Every tile, row by row.
pub fn Grid.tiles(self) -> List<Tile> {
  claim every tile: Tile { result.has(tile) == @has(tile) } by {
    prove if @has(tile) { result[@index_of(tile)] == tile }
  }

  List.filled_by(@size(), index => Tile { x: index % @columns, y: index / @columns })
}

// Returns none if that side of the tile is on the rim.
pub fn Grid.neighbor(self, tile: Tile, side: Side) -> Tile? {
  neighbor = try tile.neighbor(side)
  if @has(neighbor) { neighbor } else { none }
}

pub fn Grid.is_on_rim(self, tile: Tile) -> Bool {
  tile.x == 0 or tile.y == 0 or tile.x == @columns - 1 or tile.y == @rows - 1
}

// A rectangle of tiles, given by its top left one.
pub data Region is Json { x: Coordinate, y: Coordinate, columns: Length = 1, rows: Length = 1 }

pub fn Region.has(self, tile: Tile) -> Bool {
  @x <= tile.x < @x + @columns and @y <= tile.y < @y + @rows
}

pub fn Region.fits(self, grid: Grid) -> Bool {
  @x + @columns <= grid.columns and @y + @rows <= grid.rows
}

// Every tile, row by row, of a region that fits in a quilt.
pub fn Region.tiles(self) -> List<Tile> {
  Grid { columns: @columns, rows: @rows }.tiles()
    .map(tile => Tile { x: @x + tile.x, y: @y + tile.y })
}
