// The rules that every change to the stored data has to pass, table by table. A route refuses a bad
// request itself, except where a rule has a message for the client.
part of state

const max_quilts_per_curator = 100
const max_artists_per_quilt = 5_000
const max_live_requests_per_quilt = 1_000
const max_live_requests_per_artist = 20

pub State is saved_state.Stored {
  keeps_members = true

  fn rules(before: State, after: State, edit tx: Tx) {
    // A new table won't compile until it's listed here.
    State { quilts: _, artists: _, schedules: _, history: _, artwork: _ } = after

    guard_quilts(before, after, edit tx)
    guard_artists(before, after, edit tx)
    guard_schedules(before, after, edit tx)
    guard_history(before, after, edit tx)
    guard_artwork(before, after, edit tx)
    if not tx.skips_proof {
      proved require if before.is_valid() { after.is_valid() }
    }
  }
}

// Each turn suits its request, and each request's artist is in the quilt.
spec fn State.is_valid(self) -> Bool {
  every quilt_id: Text {
    if @schedules.row(quilt_id) is some(stored) {
      stored.schedule.is_sound() and every member: Text {
        if stored.schedule.has_request_from(member) { @artists.row((quilt_id, member)) is not none }
      }
    }
  }
}

pub proof fn new_state_is_valid() { claim State {}.is_valid() }

fn guard_quilts(before: State, after: State, edit tx: Tx) {
  quilts = after.quilts
  tx.guard_rule("a quilt's settings never change", quilts.all_old_rows(before.quilts, _ => false))

  is_creator = quilts.all_new_values(before.quilts, quilt => quilt.curator, id => id == tx.user_id)
  tx.guard_rule("a quilt's curator is the member who created it", is_creator)

  is_named = quilts.all_new_values(
    before.quilts,
    quilt => quilt.curator,
    id => access.may_create_quilts(tx.members, id),
  )
  tx.guard_rule("with CURATORS set, nobody else creates a quilt", is_named)

  tx.guard_rule(
    "a curator has at most 100 quilts",
    quilts.count_by(it => it.curator, tx.user_id) <= max_quilts_per_curator,
    message: "You have too many quilts.",
  )
}

fn guard_artists(before: State, after: State, edit tx: Tx) {
  artists = after.artists
  is_picked = artists.all_changes(before.artists, ((quilt_id, member), _, artist) => {
    after.is_curator(quilt_id, tx.user_id) or (artist is none and member == tx.user_id)
  })

  tx.guard_rule("only the curator picks the artists, though any of them may leave", is_picked)

  tx.guard_rule(
    "a curator doesn't draw",
    artists.all_changes(
      before.artists,
      ((quilt_id, member), _, _) => not after.is_curator(quilt_id, member),
    ),
    message: "The curator sees the whole picture, and so can't be one of its artists.",
  )

  tx.guard_rule(
    "a quilt has at most 5,000 artists",
    artists.all_changes(
      before.artists,
      ((quilt_id, _), _, _) => artists.count_under(quilt_id) <= max_artists_per_quilt,
    ),
    message: "This quilt has too many artists.",
  )

  // It takes two tests, since a change could add the request or remove the artist.
  asks_as_artist = after.schedules.all_changes(before.schedules, (quilt_id, _, stored) => {
    requests = stored?.schedule.requests else return true
    requests.all(request => artists.has((quilt_id, request.artist)))
  })

  leaves_no_request = artists.all_changes(before.artists, ((quilt_id, member), _, artist) => {
    requests = after.schedules.get(quilt_id)?.schedule.requests else return true
    artist is not none or requests.all(request => request.artist != member)
  })

  tx.guard_rule("a live request's artist is in the quilt", asks_as_artist and leaves_no_request)
}

inline fn guard_schedules(before: State, after: State, edit tx: Tx) {
  schedules = after.schedules
  only_goes_forward = schedules.all_changes(before.schedules, (_, earlier, stored) => {
    board = stored?.schedule.board else return false
    board.follows(earlier?.schedule.board else return true)
  })

  kept_work = tx.keeps_rule(
    "a schedule never loses finished work, changes its layout or goes back a day",
    only_goes_forward,
  )
  proved require kept_work

  begins_as_quilt = schedules.all_changes(before.schedules, (id, earlier, stored) => {
    earlier is not none or after.quilts.get(id)?.layout == stored?.schedule.board.layout
  })

  kept_layout = tx.keeps_rule("a new schedule has its quilt's layout", begins_as_quilt)
  proved require kept_layout

  // The other rules share one pass, since each pass copies the schedules that have changed.
  _ = schedules.all_changes(before.schedules, (quilt_id, was, stored) => {
    // The first rule above refuses to remove a schedule. A new one is compared with an empty one.
    StoredSchedule { schedule, midnight } = stored else return true
    empty = Schedule(schedule.board.layout, schedule.board.today)
    change = ScheduleChange { quilt_id, earlier: was?.schedule else empty, schedule, midnight }
    change.guard_requests(after, edit tx)
    change.guard_turns(after, edit tx)
    true
  })
}

// One quilt's schedule before and after a change, and when it's now due.
data ScheduleChange {
  quilt_id: Str,
  earlier: read Schedule,
  schedule: read Schedule,
  midnight: Moment?,
}

fn ScheduleChange.guard_requests(self, after: State, edit tx: Tx) {
  requests = @schedule.requests
  tx.guard_rule(
    "a quilt has at most 1,000 live requests, and an artist 20 of them",
    requests.size <= max_live_requests_per_quilt
      and requests.count(request => request.artist == tx.user_id) <= max_live_requests_per_artist,
    message: "A quilt can have 1,000 requests under way, and each artist 20 of them.",
  )

  may_ask = not after.is_history_full(@quilt_id, tx.user_id)
    or requests.all(it => it.artist != tx.user_id or @earlier.request(it.id) is not none)
  tx.guard_rule("an artist whose history is full makes no new request", may_ask)

  is_watched = requests.is_empty()
    or @midnight == calendar.end_of(after.quilt(@quilt_id).zone(), @schedule.board.today)
  tx.guard_rule("a schedule that has requests is due at its quilt's midnight", is_watched)
}

fn ScheduleChange.guard_turns(self, after: State, edit tx: Tx) {
  is_by_curator = after.is_curator(@quilt_id, tx.user_id)
  tx.guard_rule("a turn that has opened is open, handed in or in the history", @leaves_trace(after))
  tx.guard_rule("a turn is handed in or finished only with its tile's pixels", @has_pixels(after))
  tx.guard_rule("a tile that's sent back or withdrawn loses its pixels", @discards_pixels(after))
  tx.guard_rule(
    "only the curator or the end of its review approves a tile",
    @has_approvals(is_by_curator),
  )
  tx.guard_rule("only the curator gives a turn more days", is_by_curator or @adds_no_days())
}

// Whether each turn that was open or handed in still is, or is in the history.
fn ScheduleChange.leaves_trace(self, after: State) -> Bool {
  @earlier.board.turns.all((tile, was) => {
    not was.is_open_or_handed_in()
      or (@schedule.board.turns.get(tile) is some(turn)
        and turn.is_open_or_handed_in()
        and (turn.is_same_as(was) or (was.stage is :open and turn.is_extension_of(was))))
      or after.has_in_history(@quilt_id, tile, was)
  })
}

// Whether each tile that has just been handed in or finished has pixels.
fn ScheduleChange.has_pixels(self, after: State) -> Bool {
  @schedule.board.turns.all((tile, turn) => {
    not turn.has_pixels()
      or @earlier.board.turns.get(tile)?.stage == turn.stage
      or after.artwork.has(artwork_key(@quilt_id, tile))
  })
}

// Whether each tile that was handed in still is, or is finished, or has no pixels.
fn ScheduleChange.discards_pixels(self, after: State) -> Bool {
  @earlier.board.turns.all((tile, was) => {
    was.stage is not :handed_in
      or (@schedule.board.turns.get(tile) is some(turn)
        and turn.has_pixels()
        and turn.is_same_as(was))
      or not after.artwork.has(artwork_key(@quilt_id, tile))
  })
}

// Whether each tile that has just been finished had any approval that it needs.
fn ScheduleChange.has_approvals(self, is_by_curator: Bool) -> Bool {
  board = @schedule.board
  board.layout.review_days == 0 or board.turns.all((tile, turn) => {
    :finished(day) = turn.stage else return true
    was = @earlier.board.turns.get(tile) else return false
    has_lapsed = day == board.layout.review_until(turn.days) and day < board.today
    was.is_finished() or (was.stage is :handed_in and (has_lapsed or is_by_curator))
  })
}

// Whether each turn that has more days than it was booked for had them all before.
fn ScheduleChange.adds_no_days(self) -> Bool {
  board = @schedule.board
  board.turns.all((tile, turn) => {
    turn.days.last <= board.layout.booked_until(turn.days)
      or (@earlier.board.turns.get(tile) is some(was) and turn.is_same_as(was))
  })
}

fn guard_history(before: State, after: State, edit tx: Tx) {
  is_unchanged = after.history.all_old_rows(before.history, _ => false)
  tx.guard_rule("history is never rewritten", is_unchanged)
}

fn guard_artwork(before: State, after: State, edit tx: Tx) {
  keeps_pixels = after.artwork.all_changes(before.artwork, ((quilt_id, y, x), earlier, pixels) => {
    if earlier is none { return true }
    pixels is none and after.schedule(quilt_id).board.turns.get(Tile { x, y })?.has_pixels() != true
  })

  tx.guard_rule("a tile that's handed in or finished never changes", keeps_pixels)

  is_own_work = after.artwork.all_changes(before.artwork, ((quilt_id, y, x), _, pixels) => {
    if pixels is none { return true }
    after.schedule(quilt_id).board.turns.get(Tile { x, y }) is some(turn)
      and turn.artist == tx.user_id
      and turn.has_pixels()
  })

  tx.guard_rule("a tile's pixels come from the artist who handed it in", is_own_work)
}

fn State.is_curator(self, quilt_id: Str, member: Str) -> Bool {
  @quilts.get(quilt_id) is some(quilt) and quilt.curator == member
}

fn State.has_in_history(self, quilt_id: Str, tile: Tile, turn: Turn) -> Bool {
  ended = @history.get((quilt_id, turn.request_id)) else return false
  match ended.outcome {
    :finished(at, days) | :missed(at, days) | :withdrawn(at, days) | :rejected(at, days) =>
      at == tile and days == turn.days
    :unfilled => false
  }
}
