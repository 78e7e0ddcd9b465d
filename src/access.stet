// Who may do what. Handlers don't test the caller themselves.
import error
import settings
import server/http
import server/members { Members }
import server/private_rows
import ./bitmap { Bitmap }
import ./board { Board }
import ./grid { Coordinate, Side, Tile }
import ./state { Quilt, State }
import ./timekeeper

// Who may create quilts.
pub type Curators = anyone | only(names: List<Text>)

pub fn Curators.from_settings() -> Curators {
  // `settings` takes an empty variable as unset, which would let anyone in.
  if Env.get("CURATORS") is none { return :anyone }
  names = settings.list("CURATORS") else []
  if names.is_empty() {
    fail settings.invalid("CURATORS", "has to name an account, or be unset")
  }

  :only(names)
}

pub fn may_create_quilts(people: Members, member: Str) -> Bool {
  match settings.Given<Curators>.get() {
    :anyone => true
    // Like a login, this finds an older account whose name is an email address.
    :only(names) => names.any(name => people.any_by_name(name)?.id == member)
  }
}

pub fn must_be_a_curator(people: Members, caller: http.SignedIn<Text>) {
  if not may_create_quilts(people, caller.id) {
    fail error.forbidden("only this server's curators may create quilts", code: "not_a_curator")
  }
}

// The curator of a quilt, or one of its artists.
pub check Viewer { pub readonly quilt_id: Text, pub readonly quilt: Quilt, id: Text }

// To an outsider, the quilt doesn't exist.
pub fn viewer_for(state: State, caller: http.SignedIn<Text>, quilt_id: Str) -> Viewer {
  claim if succeeds {
    result.id == caller.id
      and result.quilt_id == quilt_id
      and state.quilts.row(quilt_id) == result.quilt
      and (caller.id == result.quilt.curator
        or state.artists.row((quilt_id, caller.id)) is not none)
  }

  viewer = Viewer { quilt_id, quilt: error.found(state.quilts.get(quilt_id)), id: caller.id }
  if not viewer.is_curator() and not state.artists.has((quilt_id, caller.id)) {
    fail error.not_found()
  }

  viewer
}

fn Viewer.is_curator(self) -> Bool { @id == @quilt.curator }

pub fn Viewer.must_curate(self) {
  if not @is_curator() {
    fail error.forbidden("only the curator may do that", code: "curator_only")
  }
}

// Returns the viewer's id.
pub fn Viewer.as_artist(self) -> Text {
  if @is_curator() {
    fail error.forbidden("only an artist may do that", code: "artist_only")
  }

  @id
}

// An artist's affairs are their own and the curator's.
pub fn Viewer.may_manage(self, artist: Str) -> Bool { @is_curator() or @id == artist }

pub fn Viewer.must_be_drawing(self, board: Board, tile: Tile) {
  if board.turns.get(tile) is some(turn) and turn.artist == @id and turn.stage is :open { return }
  fail error.forbidden("you have no open turn on that tile", code: "not_your_turn")
}

fn pixels_of(state: State, quilt_id: Str, tile: Tile) -> Bitmap? {
  claim result == stored_pixels(state, quilt_id, tile.x, tile.y)

  stored = try state.pixels(quilt_id, tile)
  stored.read(private_rows.read_as(quilt_id)) else panic("a tile belongs to its quilt")
}

spec fn stored_pixels(state: State, quilt_id: Str, x: Coordinate, y: Coordinate) -> Bitmap? {
  stored = try state.artwork.row((quilt_id, y, x))
  stored.read(private_rows.read_as(quilt_id))
}

// Whether `other` is the tile across this side of `tile`.
spec fn lies_across(other: Tile, tile: Tile, side: Side) -> Bool {
  (other.x - tile.x, other.y - tile.y) == match side {
    :north => (0, -1)
    :east => (1, 0)
    :south => (0, 1)
    :west => (-1, 0)
  }
}

// Whether this is the strip along the near edge of the neighbor on this side, and nothing more.
spec fn is_facing_strip(strip: Bitmap, neighbor: Bitmap, side: Side, depth: Int) -> Bool {
  (width, height) = (neighbor.width, neighbor.height)
  match side {
    :north => strip.width == width
      and strip.height == depth
      and strip.is_part_of(neighbor, 0, height - depth)
    :east => strip.width == depth and strip.height == height and strip.is_part_of(neighbor, 0, 0)
    :south => strip.width == width and strip.height == depth and strip.is_part_of(neighbor, 0, 0)
    :west => strip.width == depth
      and strip.height == height
      and strip.is_part_of(neighbor, width - depth, 0)
  }
}

// All that an artist ever sees: on each side of their tile, the facing strip of a finished
// neighbor.
pub fn strips_around(
  state: State,
  viewer: Viewer,
  tile: Tile,
  now: Moment,
) -> List<(Side, Bitmap)> {
  spec turns = timekeeper.as_of(state, viewer.quilt_id, now).0.board.turns
  claim succeeds
    == (turns.get(tile) is some(turn) and turn.artist == viewer.id and turn.stage is :open)
  claim if succeeds {
    every (side, strip) in result {
      any other, turn in turns {
        lies_across(other, tile, side)
          and turn.stage is :finished(_)
          and stored_pixels(state, viewer.quilt_id, other.x, other.y) is some(neighbor)
          and is_facing_strip(strip, neighbor, side, viewer.quilt.strip_width)
      }
    }
  }

  // So a refusal can't give any pixels away.
  claim if fails { private_rows.read_as never called }

  (schedule, _) = timekeeper.as_of(state, viewer.quilt_id, now)
  viewer.must_be_drawing(schedule.board, tile)
  Side.all.filter_map(side => {
    if not (try schedule.board.beside(tile, side)).is_finished() { return none }
    neighbor = pixels_of(state, viewer.quilt_id, try tile.neighbor(side))
      else panic("a finished tile has pixels")
    (side, neighbor.strip(side.opposite(), viewer.quilt.strip_width))
  })
}

// Returns none unless the tile is handed in or finished.
pub fn whole_tile(state: State, viewer: Viewer, tile: Tile) -> Bitmap? {
  claim succeeds == (viewer.id == viewer.quilt.curator)
  claim if succeeds {
    result == stored_pixels(state, viewer.quilt_id, tile.x, tile.y)
  }

  claim if fails { private_rows.read_as never called }

  viewer.must_curate()
  pixels_of(state, viewer.quilt_id, tile)
}
