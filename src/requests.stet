// The routes by which artists ask for tiles and follow their turns, and the curator reviews them.
import error
import json { Json }
import time { Date }
import zone { Zone }
import server/http { Created, Reply, Request, Response, SignedIn }
import server/members { Members }
import server/saved_state { Tx }
import server/verbs { Verbs }
import ./access { Viewer }
import ./accounts
import ./board { Layout, max_added_days, Turn }
import ./calendar { Day, Days }
import ./grid { Region, Tile }
import ./progress { Progress, Status }
import ./quilts { Cursor }
import ./schedule { Ended, Note, Refusal, Schedule, TileRequest }
import ./state { database, Quilt, State }
import ./timekeeper

const days_ahead = 366

pub fn add_routes(edit router: http.Router<Text>) {
  router.write("POST /quilts/:quilt_id/requests", create)
  router.read("GET /quilts/:quilt_id/requests", list_live)
  router.read("GET /quilts/:quilt_id/requests/:id", show)
  router.write("PUT /quilts/:quilt_id/requests/:id/free-days", change_free_days)
  router.write("PUT /quilts/:quilt_id/requests/:id/last-day", change_last_day)
  router.write("DELETE /quilts/:quilt_id/requests/:id", withdraw)
  router.write("POST /quilts/:quilt_id/requests/:id/approve", approve)
  router.write("POST /quilts/:quilt_id/requests/:id/send-back", send_back)
  router.read("GET /quilts/:quilt_id/history", list_ended)
}

data TurnReply is Json {
  tile: Tile,
  first_day: Date,
  last_day: Date,
  deadline: Moment,
  review_until: Date?,
}

data RequestReply is Json {
  id: Text,
  artist: Text,
  status: Status,
  turn: TurnReply?,
  region: Region,
  free_days: List<Date>,
  note: Note?,
}

fn describe(progress: Progress, layout: Layout, local: Zone, people: Members) -> RequestReply {
  TileRequest { id, artist, region, free_days, note, not_before: _ } = progress.request
  turn = progress.turn.map(((tile, days)) => TurnReply {
    tile,
    first_day: calendar.date_of(days.first),
    last_day: calendar.date_of(days.last),
    deadline: calendar.end_of(local, days.last),
    review_until: if layout.review_days > 0 {
      calendar.date_of(layout.review_until(days))
    } else {
      none
    },
  })

  RequestReply {
    id,
    artist: accounts.name_of(people, artist),
    status: progress.status,
    turn,
    region,
    free_days: free_days.map(calendar.date_of),
    note,
  }
}

fn describe_one(progress: Progress, quilt: Quilt, people: Members) -> RequestReply {
  describe(progress, quilt.layout, quilt.zone(), people)
}

fn describe_all(found: [Progress], quilt: Quilt, people: Members) -> List<RequestReply> {
  local = quilt.zone()
  found.map(progress => describe(progress, quilt.layout, local, people))
}

// Makes a change to the schedule, and describes one request as it then stands.
inline fn change_and_describe(
  edit state: State,
  tx: Tx,
  viewer: Viewer,
  id: Str,
  make: fn(edit State, edit Schedule) -> List<Ended> fails error.Error,
) -> RequestReply {
  timekeeper.change(edit state, viewer.quilt_id, tx.now, make)
  progress = Progress.find(state, viewer, state.schedule(viewer.quilt_id), id)
  describe_one(progress, viewer.quilt, tx.members)
}

fn explain(refusal: Refusal) -> error.Error {
  match refusal {
    :too_few_days => error.bad_request(
      "a whole turn has to fit in consecutive free days, from today on",
      code: "too_few_days",
    )
    :no_tile_left => error.conflict(
      "every tile there is finished, is yours or adjoins one of yours",
      code: "no_tile_left",
    )
    :turn_is_open => error.conflict("the turn has already opened", code: "turn_is_open")
    :bad_last_day => error.bad_request(
      "a last day only moves later, and by at most {max_added_days} days in all",
      code: "bad_last_day",
    )
  }
}

// Days that are past are dropped, so that a client can send an old list again.
fn coming_days(dates: [Date], today: Day) -> List<Day> {
  var days: List<Day> = dates.map(date => Int(date.day_number())).filter(day => day >= today)
  error.check(
    days.all(day => day <= today + days_ahead),
    "a free day is at most {days_ahead} days ahead",
  )
  days.sort()
  days.dedup()
  days
}

data NewRequest is Json { tile: Tile?, region: Region?, free_days: List<Date> }

fn NewRequest.wanted_region(self) -> Region {
  match (@tile, @region) {
    (some(tile), none) => Region { x: tile.x, y: tile.y }
    (none, some(region)) => region
    else => fail error.bad_request("give either a tile or a region")
  }
}

fn create(caller: SignedIn<Text>, request: Request, quilt_id: Str, new: NewRequest) -> Response {
  database.write(request, caller, (state, tx) => {
    viewer = access.viewer_for(state, caller, quilt_id)
    artist = viewer.as_artist()
    region = new.wanted_region()
    error.check(region.fits(viewer.quilt.layout.grid), "that reaches outside the quilt")

    id = tx.new_id()
    reply = change_and_describe(edit state, tx, viewer, id, (current, schedule) => {
      free_days = coming_days(new.free_days, schedule.board.today)
      if current.is_history_full(quilt_id, artist) {
        fail error.conflict(
          "you have too many unfinished requests in this quilt's history",
          code: "history_full",
        )
      }

      schedule.add(TileRequest { id, artist, region, free_days }) catch refusal {
        fail explain(refusal)
      }

      []
    })

    Created(reply).respond()
  })
}

fn show(caller: SignedIn<Text>, request: Request, quilt_id: Str, id: Str) -> RequestReply {
  (progress, quilt) = database.read(request, state => {
    viewer = access.viewer_for(state, caller, quilt_id)
    (Progress.find(state, viewer, state.schedule(quilt_id), id), viewer.quilt)
  })

  describe_one(progress, quilt, database.members())
}

// `next` is the cursor for the next page, if there is one.
data RequestList is Json { requests: List<RequestReply>, next: Text? = none }

fn list_live(caller: SignedIn<Text>, request: Request, quilt_id: Str) -> RequestList {
  (found, quilt) = database.read(request, state => {
    viewer = access.viewer_for(state, caller, quilt_id)
    schedule = state.schedule(quilt_id)
    bookings = schedule.bookings()
    visible = schedule.requests.filter(live => viewer.may_manage(live.artist))
    (visible.map(live => Progress.of_live(live, bookings)), viewer.quilt)
  })

  RequestList { requests: describe_all(found, quilt, database.members()) }
}

fn list_ended(
  caller: SignedIn<Text>,
  request: Request,
  quilt_id: Str,
  cursor: Cursor,
) -> RequestList {
  (page, quilt) = database.read(request, state => {
    viewer = access.viewer_for(state, caller, quilt_id)
    visible = state.history.all().under(quilt_id).reversed().page(cursor.from, 100, (_, ended) => {
      if viewer.may_manage(ended.request.artist) { some(Progress.of_ended(ended)) } else { none }
    })

    (visible, viewer.quilt)
  })

  RequestList { requests: describe_all(page.items, quilt, database.members()), next: page.next }
}

data NewFreeDays is Json { free_days: List<Date> }

fn change_free_days(
  caller: SignedIn<Text>,
  request: Request,
  quilt_id: Str,
  id: Str,
  new: NewFreeDays,
) -> Response {
  database.write(request, caller, (state, tx) => {
    viewer = access.viewer_for(state, caller, quilt_id)
    _ = viewer.as_artist()
    reply = change_and_describe(edit state, tx, viewer, id, (current, schedule) => {
      Progress.find(current, viewer, schedule, id).must_be_live()
      free_days = coming_days(new.free_days, schedule.board.today)
      schedule.change_free_days(id, free_days) catch refusal { fail explain(refusal) }
      []
    })

    http.json_of(200, reply)
  })
}

data NewLastDay is Json { last_day: Date }

fn change_last_day(
  caller: SignedIn<Text>,
  request: Request,
  quilt_id: Str,
  id: Str,
  body: http.Later<NewLastDay>,
) -> Response {
  database.write(request, caller, (state, tx) => {
    viewer = access.viewer_for(state, caller, quilt_id)
    viewer.must_curate()
    reply = change_and_describe(edit state, tx, viewer, id, (current, schedule) => {
      tile = Progress.find(current, viewer, schedule, id).tile_if(:open)
      last_day = body.read().last_day.day_number()
      schedule.extend(tile, last_day) catch refusal { fail explain(refusal) }
      []
    })

    http.json_of(200, reply)
  })
}

fn withdraw(caller: SignedIn<Text>, request: Request, quilt_id: Str, id: Str) -> Response {
  database.write(request, caller, (state, tx) => {
    viewer = access.viewer_for(state, caller, quilt_id)
    timekeeper.change(edit state, quilt_id, tx.now, (current, schedule) => {
      Progress.find(current, viewer, schedule, id).must_be_live()
      schedule.withdraw([id])
    })

    http.empty(204)
  })
}

fn approve(caller: SignedIn<Text>, request: Request, quilt_id: Str, id: Str) -> Response {
  database.write(request, caller, (state, tx) => {
    viewer = access.viewer_for(state, caller, quilt_id)
    viewer.must_curate()
    reply = change_and_describe(edit state, tx, viewer, id, (current, schedule) => {
      tile = Progress.find(current, viewer, schedule, id).tile_if(:handed_in)
      [schedule.finish(tile) else panic("the tile is handed in")]
    })

    http.json_of(200, reply)
  })
}

data SendBack is Json { note: Note }

fn send_back(
  caller: SignedIn<Text>,
  request: Request,
  quilt_id: Str,
  id: Str,
  body: http.Later<SendBack>,
) -> Response {
  database.write(request, caller, (state, tx) => {
    viewer = access.viewer_for(state, caller, quilt_id)
    viewer.must_curate()
    reply = change_and_describe(edit state, tx, viewer, id, (current, schedule) => {
      tile = Progress.find(current, viewer, schedule, id).tile_if(:handed_in)
      if schedule.send_back(tile, body.read().note) is some(rejected) { [rejected] } else { [] }
    })

    http.json_of(200, reply)
  })
}
