// The stored data, and the rules that every change to it has to pass.
import tzdata
import zone { Zone }
import server/private_rows { Private }
import server/saved_state { Tx }
import server/store
import ./access
import ./bitmap { Bitmap }
import ./board { Board, Layout, Turn }
import ./calendar
import ./grid { Tile }
import ./schedule { Ended, Schedule }

pub type Title = Text where 1 <= it.char_count() <= 200

// These two are in pixels.
pub type TileSize = Int where 3 <= it <= 256
pub type StripWidth = Int where 1 <= it <= 127

// What a curator settles when they create a quilt. The four strips never cover a whole tile.
pub data Quilt {
  curator: Text,
  title: Title,
  layout: Layout,
  time_zone: Text,
  tile_size: TileSize,
  strip_width: StripWidth,
} where 2 * strip_width < tile_size

pub fn Quilt.zone(self) -> Zone {
  tzdata.load(@time_zone) else panic("a time zone is checked before it's stored")
}

pub data QuiltIndexes { curator: store.Index<Text> }

pub QuiltIndexes is store.Indexes<Text, Quilt> {
  fn add_keys(edit self, _id: Text, quilt: Quilt) { @curator.add(quilt.curator) }
}

pub data Artist { name: Text }

pub data ArtistIndexes { member: store.Index<Text> }

pub ArtistIndexes is store.Indexes<(Text, Text), Artist> {
  fn add_keys(edit self, key: (Text, Text), _artist: Artist) { @member.add(key.1) }
}

// `midnight` is when the schedule's day ends, or none if it has no requests to look after.
pub data StoredSchedule { schedule: Schedule, midnight: Moment? }

pub data ScheduleIndexes { midnight: store.Due }

pub ScheduleIndexes is store.Indexes<Text, StoredSchedule> {
  fn add_keys(edit self, _id: Text, stored: StoredSchedule) { @midnight.add(stored.midnight) }
}

// `unfinished` is by quilt and artist.
pub data HistoryIndexes { unfinished: store.Index<(Text, Text)> }

pub HistoryIndexes is store.Indexes<(Text, Text), Ended> {
  fn add_keys(edit self, key: (Text, Text), ended: Ended) {
    if ended.outcome is not :finished(_, _) { @unfinished.add((key.0, ended.request.artist)) }
  }
}

// Every key begins with a quilt's id.
pub type State {
  pub quilts: store.Table<Text, Quilt, store.InMemory, QuiltIndexes> = store.Table(),

  // By quilt and member.
  pub artists: store.Table<(Text, Text), Artist, store.InMemory, ArtistIndexes> = store.Table(),

  // A schedule is one row, so that what's proved of a Board holds of what's stored.
  pub schedules: store.Table<Text, StoredSchedule, store.InMemory, ScheduleIndexes> = store.Table(),

  // By quilt and request.
  pub history: store.Table<(Text, Text), Ended, store.InMemory, HistoryIndexes> = store.Table(),

  // The tiles that are handed in or finished, by quilt, y and x. Only access.stet can look inside
  // them.
  pub artwork: store.Table<(Text, Int, Int), Private<Bitmap>, store.OnDisk> = store.Table(),
}

pub State is store.Tables

pub const database = saved_state.Database<State>.new()

pub fn State.quilt(self, id: Str) -> Quilt {
  @quilts.get(id) else panic("quilts are never removed")
}

pub fn State.schedule(self, quilt_id: Str) -> Schedule {
  @schedules.get(quilt_id)?.schedule else panic("every quilt has a schedule")
}

pub fn State.add_to_history(edit self, quilt_id: Str, ended: [Ended]) {
  claim identical(self, State { ..old self, history: @history })

  for entry in ended { @history.insert((quilt_id, entry.request.id), entry) }
}

// Finished requests don't count, since a quilt has only so many tiles.
pub fn State.is_history_full(self, quilt_id: Str, artist: Str) -> Bool {
  @history.count_by(it => it.unfinished, (quilt_id, artist)) >= 1_000
}

pub fn State.discard_pixels(edit self, quilt_id: Str, tile: Tile) {
  @artwork.remove((quilt_id, tile.y, tile.x))
}

// Puts these requests in the history, and discards any tiles that they had handed in.
pub fn State.record_withdrawals(edit self, quilt_id: Str, ended: [Ended]) {
  claim identical(self, State { ..old self, history: @history, artwork: @artwork })

  @add_to_history(quilt_id, ended)
  for entry in ended {
    if entry.outcome is :withdrawn(tile, _) { @discard_pixels(quilt_id, tile) }
  }
}

fn State.is_curator(self, quilt_id: Str, member: Str) -> Bool {
  @quilts.get(quilt_id) is some(quilt) and quilt.curator == member
}

fn State.has_in_history(self, quilt_id: Str, tile: Tile, turn: Turn) -> Bool {
  ended = @history.get((quilt_id, turn.request_id)) else return false
  match ended.outcome {
    :finished(at, days) | :missed(at, days) | :withdrawn(at, days) | :rejected(at, days) =>
      at == tile and days == turn.days
    :unfilled => false
  }
}

// Whether each tile that has been handed in or finished since `earlier` has pixels.
fn State.has_pixels_for(self, quilt_id: Str, board: Board, earlier: StoredSchedule?) -> Bool {
  board.turns.all((tile, turn) => {
    not turn.has_pixels()
      or earlier?.schedule.board.turns.get(tile)?.stage == turn.stage
      or @artwork.has((quilt_id, tile.y, tile.x))
  })
}

// Whether each tile that was handed in still is, or is finished, or has no pixels.
fn State.has_discarded_pixels(self, quilt_id: Str, board: Board, earlier: StoredSchedule?) -> Bool {
  turns = earlier?.schedule.board.turns else return true
  turns.all((tile, turn) => {
    turn.stage is not :handed_in
      or (board.turns.get(tile) is some(later) and later.has_pixels() and later.continues(turn))
      or not @artwork.has((quilt_id, tile.y, tile.x))
  })
}

// Whether each tile that has been finished since `earlier` had any approval that it needs.
fn has_approvals(board: Board, earlier: StoredSchedule?, is_by_curator: Bool) -> Bool {
  board.layout.review_days == 0 or board.turns.all((tile, turn) => {
    :finished(day) = turn.stage else return true
    was = earlier?.schedule.board.turns.get(tile) else return false
    has_lapsed = day == board.layout.review_until(turn.days) and day < board.today
    was.is_finished() or (was.stage is :handed_in and (has_lapsed or is_by_curator))
  })
}

// Whether each turn that has more days than it was booked for had them all in `earlier`.
fn adds_no_days(board: Board, earlier: StoredSchedule?) -> Bool {
  board.turns.all((tile, turn) => {
    turn.days.last <= board.layout.booked_until(turn.days)
      or (earlier?.schedule.board.turns.get(tile) is some(was) and turn.continues(was))
  })
}

// Whether each request of this artist's was already under way in `earlier`.
fn adds_no_request(schedule: Schedule, earlier: StoredSchedule?, artist: Str) -> Bool {
  schedule.requests.all(request => {
    request.artist != artist
      or (earlier is some(was) and was.schedule.request(request.id) is not none)
  })
}

// Each turn suits its request, and each request's artist is in the quilt.
spec fn State.is_valid(self) -> Bool {
  every quilt_id: Text {
    if @schedules.row(quilt_id) is some(stored) {
      stored.schedule.is_sound() and every member: Text {
        if stored.schedule.has_request_from(member) { @artists.row((quilt_id, member)) is not none }
      }
    }
  }
}

pub proof fn new_state_is_valid() { claim State {}.is_valid() }

pub State is saved_state.Stored {
  keeps_members = true

  fn rules(before: State, after: State, edit tx: Tx) {
    // A new table won't compile until it's listed here.
    State { quilts, artists, schedules, history, artwork } = after

    tx.guard_rule("a quilt's settings never change", quilts.all_old_rows(before.quilts, _ => false))

    is_creator =
      quilts.all_new_values(before.quilts, quilt => quilt.curator, id => id == tx.user_id)
    tx.guard_rule("a quilt's curator is the member who created it", is_creator)

    is_named = quilts.all_new_values(
      before.quilts,
      quilt => quilt.curator,
      id => access.may_create_quilts(tx.members, id),
    )
    tx.guard_rule("with CURATORS set, nobody else creates a quilt", is_named)

    tx.guard_rule(
      "a curator has at most 100 quilts",
      quilts.count_by(it => it.curator, tx.user_id) <= 100,
      message: "You have too many quilts.",
    )

    is_picked = artists.all_changes(before.artists, ((quilt_id, member), _, artist) => {
      after.is_curator(quilt_id, tx.user_id) or (artist is none and member == tx.user_id)
    })

    tx.guard_rule("only the curator picks the artists, though any of them may leave", is_picked)

    tx.guard_rule(
      "a curator doesn't draw",
      artists.all_changes(
        before.artists,
        ((quilt_id, member), _, _) => not after.is_curator(quilt_id, member),
      ),
      message: "The curator sees the whole picture, and so can't be one of its artists.",
    )

    tx.guard_rule(
      "a quilt has at most 1,000 live requests, and an artist 20 of them",
      schedules.all_changes(before.schedules, (_, _, stored) => {
        requests = stored?.schedule.requests else return true
        requests.size <= 1_000 and requests.count(request => request.artist == tx.user_id) <= 20
      }),
      message: "A quilt can have 1,000 requests under way, and each artist 20 of them.",
    )

    only_goes_forward = schedules.all_changes(before.schedules, (_, earlier, stored) => {
      board = stored?.schedule.board else return false
      board.follows(earlier?.schedule.board else return true)
    })

    kept_work = tx.keeps_rule(
      "a schedule never loses finished work, changes its layout or goes back a day",
      only_goes_forward,
    )
    proved require kept_work

    begins_as_quilt = schedules.all_changes(before.schedules, (id, earlier, stored) => {
      earlier is not none or quilts.get(id)?.layout == stored?.schedule.board.layout
    })

    kept_layout = tx.keeps_rule("a new schedule has its quilt's layout", begins_as_quilt)
    proved require kept_layout

    // It takes two tests, since a change could add the request or remove the artist.
    asks_as_artist = schedules.all_changes(before.schedules, (quilt_id, _, stored) => {
      requests = stored?.schedule.requests else return true
      requests.all(request => artists.has((quilt_id, request.artist)))
    })

    leaves_no_request = artists.all_changes(before.artists, ((quilt_id, member), _, artist) => {
      requests = schedules.get(quilt_id)?.schedule.requests else return true
      artist is not none or requests.all(request => request.artist != member)
    })

    tx.guard_rule("a live request's artist is in the quilt", asks_as_artist and leaves_no_request)

    is_watched = schedules.all_changes(before.schedules, (quilt_id, _, stored) => {
      StoredSchedule { schedule, midnight } = stored else return true
      schedule.requests.is_empty()
        or midnight == calendar.end_of(after.quilt(quilt_id).zone(), schedule.board.today)
    })

    tx.guard_rule("a schedule that has requests is due at its quilt's midnight", is_watched)

    leaves_trace = schedules.all_changes(before.schedules, (quilt_id, earlier, stored) => {
      turns = earlier?.schedule.board.turns else return true
      turns.all((tile, turn) => {
        not turn.is_open_or_handed_in()
          or (stored?.schedule.board.turns.get(tile) is some(later)
            and later.is_open_or_handed_in()
            and (later.continues(turn) or (turn.stage is :open and later.extends(turn))))
          or after.has_in_history(quilt_id, tile, turn)
      })
    })

    tx.guard_rule("a turn that has opened is open, handed in or in the history", leaves_trace)

    tx.guard_rule("history is never rewritten", history.all_old_rows(before.history, _ => false))

    keeps_pixels = artwork.all_changes(before.artwork, ((quilt_id, y, x), earlier, pixels) => {
      if earlier is none { return true }
      pixels is none
        and after.schedule(quilt_id).board.turns.get(Tile { x, y })?.has_pixels() != true
    })

    tx.guard_rule("a tile that's handed in or finished never changes", keeps_pixels)

    is_own_work = artwork.all_changes(before.artwork, ((quilt_id, y, x), _, pixels) => {
      if pixels is none { return true }
      after.schedule(quilt_id).board.turns.get(Tile { x, y }) is some(turn)
        and turn.artist == tx.user_id
        and turn.has_pixels()
    })

    tx.guard_rule("a tile's pixels come from the artist who handed it in", is_own_work)

    // These share one pass, since each pass copies the schedules that have changed.
    var has_pixels = true, leaves_no_pixels = true, is_approved = true, keeps_days = true
    var may_ask = true
    _ = schedules.all_changes(before.schedules, (quilt_id, earlier, stored) => {
      schedule = stored?.schedule else return true
      board = schedule.board
      if not after.has_pixels_for(quilt_id, board, earlier) { has_pixels = false }
      if not after.has_discarded_pixels(quilt_id, board, earlier) { leaves_no_pixels = false }
      is_by_curator = after.is_curator(quilt_id, tx.user_id)
      if not has_approvals(board, earlier, is_by_curator) { is_approved = false }
      if not is_by_curator and not adds_no_days(board, earlier) { keeps_days = false }
      is_full = after.is_history_full(quilt_id, tx.user_id)
      if is_full and not adds_no_request(schedule, earlier, tx.user_id) { may_ask = false }
      true
    })

    tx.guard_rule("a turn is handed in or finished only with its tile's pixels", has_pixels)
    tx.guard_rule("a tile that's sent back or withdrawn loses its pixels", leaves_no_pixels)
    tx.guard_rule("only the curator or the end of its review approves a tile", is_approved)
    tx.guard_rule("only the curator gives a turn more days", keeps_days)
    tx.guard_rule("an artist whose history is full makes no new request", may_ask)

    tx.guard_rule(
      "a quilt has at most 5,000 artists",
      artists.all_changes(
        before.artists,
        ((quilt_id, _), _, _) => artists.count_under(quilt_id) <= 5_000,
      ),
      message: "This quilt has too many artists.",
    )

    if not tx.skips_proof {
      proved require if before.is_valid() { after.is_valid() }
    }
  }
}
