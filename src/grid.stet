// Positions in a quilt. Tile (0, 0) is at the top left.
import json { Json }

pub const max_side = 256

pub type Length = Int where 1 <= it <= max_side

// The position may be outside the quilt, as a neighbor of a tile on the rim is.
pub data Tile is Json { x: Int, y: Int }

// A quilt's size in tiles.
pub data Grid { columns: Length, rows: Length }

pub fn Grid.size(self) -> Size { @columns * @rows }

pub fn Grid.has(self, tile: Tile) -> Bool { 0 <= tile.x < @columns and 0 <= tile.y < @rows }
