// Who may do what. Handlers don't test the caller themselves.
import error
import server/http
import server/private_rows
import ./bitmap { Bitmap }
import ./board { Board }
import ./grid { Side, Tile }
import ./state { Quilt, State }

// The curator of a quilt, or one of its artists.
pub check Viewer { pub readonly quilt_id: Text, pub readonly quilt: Quilt, id: Text }

// To an outsider, the quilt doesn't exist.
pub fn viewer_for(state: State, caller: http.SignedIn<Text>, quilt_id: Str) -> Viewer {
  claim if succeeds {
    result.id == caller.id
      and result.quilt_id == quilt_id
      and state.quilts.row(quilt_id) == result.quilt
      and (caller.id == result.quilt.curator
        or state.artists.row((quilt_id, caller.id)) is not none)
  }

  viewer = Viewer { quilt_id, quilt: error.found(state.quilts.get(quilt_id)), id: caller.id }
  if not viewer.is_curator() and not state.artists.has((quilt_id, caller.id)) {
    fail error.not_found()
  }

  viewer
}

fn Viewer.is_curator(self) -> Bool { @id == @quilt.curator }

pub fn Viewer.must_curate(self) {
  if not @is_curator() {
    fail error.forbidden("only the curator may do that", code: "curator_only")
  }
}

// Returns the viewer's id.
pub fn Viewer.as_artist(self) -> Text {
  if @is_curator() {
    fail error.forbidden("only an artist may do that", code: "artist_only")
  }

  @id
}

// An artist's affairs are their own and the curator's.
pub fn Viewer.may_manage(self, artist: Str) -> Bool { @is_curator() or @id == artist }

pub fn Viewer.must_be_drawing(self, board: Board, tile: Tile) {
  if board.turns.get(tile) is some(turn) and turn.artist == @id and turn.stage is :open { return }
  fail error.forbidden("you have no open turn on that tile", code: "not_your_turn")
}

fn pixels_of(state: State, quilt_id: Str, tile: Tile) -> Bitmap? {
  stored = try state.artwork.get((quilt_id, tile.y, tile.x))
  stored.read(private_rows.read_as(quilt_id)) else panic("a tile belongs to its quilt")
}

// All that an artist ever sees: on each side of their tile, the facing strip of a finished
// neighbor.
pub fn strips_around(
  state: State,
  viewer: Viewer,
  board: Board,
  tile: Tile,
) -> List<(Side, Bitmap)> {
  claim if succeeds {
    board.turns.get(tile) is some(turn) and turn.artist == viewer.id and turn.stage is :open
  }

  viewer.must_be_drawing(board, tile)
  Side.all.filter_map(side => {
    neighbor = try pixels_of(state, viewer.quilt_id, try tile.neighbor(side))
    (side, neighbor.strip(side.opposite(), viewer.quilt.strip_width))
  })
}

// Returns none if the tile isn't finished.
pub fn whole_tile(state: State, viewer: Viewer, tile: Tile) -> Bitmap? {
  claim if succeeds { viewer.id == viewer.quilt.curator }

  viewer.must_curate()
  pixels_of(state, viewer.quilt_id, tile)
}
