// The routes that create and describe quilts.
import error
import json { Json }
import tzdata
import server/http { Created, Reply, Request, Response, SignedIn }
import server/verbs { Verbs }
import ./access
import ./board { Layout, ReviewDays, TurnDays }
import ./calendar
import ./grid { Grid, Length, Tile }
import ./schedule { Schedule }
import ./state { database, Quilt, StoredSchedule, StripWidth, TileSize, Title }

const max_tiles = 4_096

pub fn add_routes(edit router: http.Router<Text>) {
  router.write("POST /quilts", create)
  router.read("GET /quilts", list)
  router.read("GET /quilts/:quilt_id", show)
}

type Starts = List<Tile> where 1 <= it.size <= 64

data NewQuilt is Json {
  title: Title,
  columns: Length,
  rows: Length,
  starts: Starts,
  turn_days: TurnDays = 3,
  review_days: ReviewDays = 0,
  time_zone: Text = "America/Sao_Paulo",
  tile_size: TileSize = 64,
  strip_width: StripWidth = 4,
}

data QuiltReply is Json {
  id: Text,
  title: Text,
  columns: Int,
  rows: Int,
  starts: List<Tile>,
  turn_days: Int,
  review_days: Int,
  time_zone: Text,
  tile_size: Int,
  strip_width: Int,
}

fn describe(id: Str, quilt: Quilt) -> QuiltReply {
  Quilt { title, layout, time_zone, tile_size, strip_width, .. } = quilt
  Layout { grid: Grid { columns, rows }, starts, turn_days, review_days } = layout
  QuiltReply {
    id,
    title,
    columns,
    rows,
    starts,
    turn_days,
    review_days,
    time_zone,
    tile_size,
    strip_width,
  }
}

fn create(caller: SignedIn<Text>, request: Request, body: http.Later<NewQuilt>) -> Response {
  access.must_be_a_curator(database.members(), caller)
  new = body.read()
  NewQuilt { title, columns, rows, starts, time_zone, tile_size, strip_width, .. } = new
  grid = Grid { columns, rows }
  error.check(grid.size() <= max_tiles, "a quilt has at most {max_tiles} tiles")
  error.check(starts.all(tile => grid.has(tile)), "a starting tile is outside the quilt")
  error.check(2 * strip_width < tile_size, "strip_width has to be under half of tile_size")
  error.check(tzdata.load(time_zone) is not none, "time_zone has to be an IANA name")
  layout = Layout { grid, starts, turn_days: new.turn_days, review_days: new.review_days }

  database.write(request, caller, (state, tx) => {
    id = tx.new_id()
    quilt = Quilt { curator: tx.user_id, title, layout, time_zone, tile_size, strip_width }
    state.quilts.insert(id, quilt)
    schedule = Schedule(layout, calendar.day_at(quilt.zone(), tx.now))
    state.schedules.insert(id, StoredSchedule { schedule, midnight: none })
    Created(describe(id, quilt)).respond()
  })
}

fn show(caller: SignedIn<Text>, request: Request, quilt_id: Str) -> QuiltReply {
  database.read(
    request,
    state => describe(quilt_id, access.viewer_for(state, caller, quilt_id).quilt),
  )
}

data Listed is Json { id: Text, title: Text }

// `next` is the cursor for more of `drawing`.
data QuiltList is Json { curating: List<Listed>, drawing: List<Listed>, next: Text? }

pub data Cursor is http.Query { from: Text = "" }

fn list(caller: SignedIn<Text>, request: Request, cursor: Cursor) -> QuiltList {
  database.read(request, state => {
    curated = state.quilts.all_with_key(it => it.curator, caller.id).to_list()
    joined = state.artists.all_with_key(it => it.member, caller.id)
    page =
      joined.page(cursor.from, 100, ((id, _), _) => Listed { id, title: state.quilt(id).title })
    curating = curated.map(((id, quilt)) => Listed { id, title: quilt.title })
    QuiltList { curating, drawing: page.items, next: page.next }
  })
}
