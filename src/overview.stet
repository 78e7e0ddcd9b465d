// The routes that show how far a quilt has got.
import json { Json }
import time { Date }
import server/http { Request, SignedIn }
import server/verbs { Verbs }
import ./access
import ./accounts
import ./calendar
import ./forecast { Basis, Forecast }
import ./grid { Tile }
import ./holes { Survey }
import ./progress { Status }
import ./state { database }
import ./timekeeper

pub fn add_routes(edit router: http.Router<Text>) {
  router.read("GET /quilts/:quilt_id/tiles", list_tiles)
  router.read("GET /quilts/:quilt_id/forecast", show_forecast)
}

data ClaimedTile is Json {
  tile: Tile,
  status: Status,
  first_day: Date,
  last_day: Date,
  artist: Text?,
}

data TileList is Json { tiles: List<ClaimedTile> }

fn list_tiles(caller: SignedIn<Text>, request: Request, quilt_id: Str) -> TileList {
  turns = database.read(request, state => {
    viewer = access.viewer_for(state, caller, quilt_id)
    state.schedule(quilt_id).board.turns
      .map((tile, turn) => (tile, turn, viewer.may_manage(turn.artist)))
  })

  people = database.members()
  tiles = turns.map(((tile, turn, shows_artist)) => ClaimedTile {
    tile,
    status: progress.status_of(turn.stage),
    first_day: calendar.date_of(turn.days.first),
    last_day: calendar.date_of(turn.days.last),
    artist: if shows_artist { accounts.name_of(people, turn.artist) } else { none },
  })

  TileList { tiles: tiles.sorted_by(claimed => (claimed.tile.y, claimed.tile.x)) }
}

data PaceReply is Json { tiles: Int, days: Int }

data ForecastReply {
  basis: Basis,
  complete_on: Date?,
  pace: PaceReply?,
  finished: Int,
  handed_in: Int,
  open: Int,
  booked: Int,
  unclaimed: Int,
  holes: List<Tile>,
  needs_new_artist: List<Tile>,
}

ForecastReply is Json { writes_null = true }

fn show_forecast(caller: SignedIn<Text>, request: Request, quilt_id: Str) -> ForecastReply {
  now = Clock.now()
  database.read(request, state => {
    access.viewer_for(state, caller, quilt_id).must_curate()
    (schedule, _) = timekeeper.as_of(state, quilt_id, now)
    board = schedule.board
    (grid, turns) = (board.layout.grid, board.turns.values())
    Forecast { basis, complete_on, pace } = Forecast.of(board)
    survey = Survey(grid, board.turns.keys())
    artists = state.artists.all().under(quilt_id).keys().map(((_, member)) => member)
    ForecastReply {
      basis,
      complete_on: complete_on.map(calendar.date_of),
      pace: pace.map(it => PaceReply { tiles: it.tiles, days: it.days.count() }),
      finished: turns.count(turn => turn.is_finished()),
      handed_in: turns.count(turn => turn.stage is :handed_in),
      open: turns.count(turn => turn.stage is :open),
      booked: turns.count(turn => turn.stage is :booked),
      unclaimed: grid.size() - turns.size,
      holes: grid.tiles().filter(tile => survey.is_hole(tile)),
      needs_new_artist: forecast.needing_new_artist(board, artists),
    }
  })
}
