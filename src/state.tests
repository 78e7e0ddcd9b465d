// These tests break each rule in `State.rules` on purpose. The routes never do, so nothing else
// would notice if a rule were weakened.
import settings
import ./access { Curators }
import ./calendar { Days }
import ./grid { Grid, Region, Tile }
import ./schedule { Outcome, TileRequest }

with settings.Given = settings.give(Curators.anyone)

const corner = Tile { x: 0, y: 0 }
const small = Layout { grid: Grid { columns: 3, rows: 3 }, starts: [corner], turn_days: 1 }
const reviewed = Layout { ..small, review_days: 2 }

fn quilt_of(curator: Str) -> Quilt {
  Quilt { curator, title: "Rio", layout: small, time_zone: "UTC", tile_size: 4, strip_width: 1 }
}

fn add_artist(edit state: State, name: Str) { state.artists.put(("q", name), Artist { name }) }

// A schedule in which this artist's turn on the corner is open.
fn open_corner(artist: Str, layout: Layout = small) -> Schedule {
  var schedule = Schedule(layout, 0)
  request = TileRequest { ..request_of(artist, 0), region: Region { x: 0, y: 0 } }
  schedule.add(request) catch _ { panic("refused") }
  schedule
}

fn finish_corner(edit state: State, quilt_id: Str, artist: Str = "ana") {
  var schedule = open_corner(artist)
  _ = schedule.finish(corner)
  save(edit state, quilt_id, schedule)
}

fn hand_in_corner(edit state: State, quilt_id: Str) {
  var schedule = open_corner("ana", reviewed)
  schedule.hand_in(corner)
  save(edit state, quilt_id, schedule)
}

fn paint_corner(edit state: State, quilt_id: Str, size: Size) {
  state.artwork.put((quilt_id, 0, 0), Private(quilt_id, Bitmap.blank(size, size)))
}

fn save(edit state: State, quilt_id: Str, schedule: Schedule) {
  midnight = Moment.epoch() + 24h * (schedule.board.today + 1)
  state.schedules.put(quilt_id, StoredSchedule { schedule, midnight })
}

// Returns the rule that stops `user_id` from making this edit, when Cora curates seven quilts. Ana
// has finished the first tile of "q", is drawing that of "open", has until day 3 for that of
// "extended", has a request in "busy", and has done nothing in "blank". Two have reviews: she's
// drawing in "drawing", and done in "handed_in".
fn broken_rule(user_id: Str, make_edit: fn(edit State)) -> Text? {
  var before = State {}
  for id in ["q", "open", "extended", "busy", "blank"] {
    before.quilts.put(id, quilt_of("cora"))
    save(edit before, id, Schedule(small, 0))
    before.artists.put((id, "ana"), Artist { name: "ana" })
  }

  for id in ["drawing", "handed_in"] {
    before.quilts.put(id, Quilt { ..quilt_of("cora"), layout: reviewed })
    before.artists.put((id, "ana"), Artist { name: "ana" })
    save(edit before, id, open_corner("ana", reviewed))
  }

  hand_in_corner(edit before, "handed_in")
  paint_corner(edit before, "handed_in", 4)
  before.add_to_history("q", [Ended { request: request_of("ana", 0), outcome: :unfilled }])
  queue_up(edit before, "busy", ["ana"])
  save(edit before, "open", open_corner("ana"))
  extend_corner(edit before, "extended", 3)
  finish_corner(edit before, "q")
  paint_corner(edit before, "q", 4)
  var after = copy before, tx = saved_state.fake_tx(user_id, Moment.epoch())
  make_edit(edit after)
  saved_state.run_rules(before, after, edit tx)
  tx.broken_rule.map(rule => "{rule}")
}

fn is_allowed(user_id: Str, make_edit: fn(edit State)) -> Bool {
  broken_rule(user_id, make_edit) is none
}

test "a quilt's settings never change" {
  expect not is_allowed("cora", state => state.quilts.remove("q"))
  expect not is_allowed("ana", state => state.quilts.put("q", quilt_of("ana")))
}

test "a quilt's curator is the member who created it" {
  expect is_allowed("ana", state => state.quilts.put("new", quilt_of("ana")))
  expect not is_allowed("ana", state => state.quilts.put("new", quilt_of("cora")))
}

test "with CURATORS set, nobody else creates a quilt" {
  with settings.Given = settings.give(Curators.only(["cora"])) {
    expect broken_rule("eva", state => state.quilts.put("new", quilt_of("eva")))
      == "with CURATORS set, nobody else creates a quilt"
  }
}

test "a curator has at most 100 quilts" {
  expect is_allowed("ana", state => for i in 0..100 { state.quilts.put("{i}", quilt_of("ana")) })
  expect not is_allowed(
    "ana",
    state => for i in 0..101 { state.quilts.put("{i}", quilt_of("ana")) },
  )
}

test "only the curator picks the artists, though any of them may leave" {
  expect is_allowed("cora", state => add_artist(edit state, "bia"))
  expect not is_allowed(each("ana", "bia"), state => add_artist(edit state, "bia"))
  expect is_allowed(each("ana", "cora"), state => state.artists.remove(("q", "ana")))
  expect not is_allowed("bia", state => state.artists.remove(("q", "ana")))
}

test "a curator doesn't draw" {
  expect not is_allowed("cora", state => add_artist(edit state, "cora"))
}

test "a quilt has at most 5,000 artists" {
  expect is_allowed("cora", state => for i in 1..5_000 { add_artist(edit state, "{i}") })
  expect not is_allowed("cora", state => for i in 1..5_001 { add_artist(edit state, "{i}") })
}

fn request_of(artist: Str, id: Int) -> TileRequest {
  TileRequest { id: "{id}", artist, region: Region { x: 2, y: 2 }, free_days: [0] }
}

// Saves a schedule that has a request from each of these artists.
fn queue_up(edit state: State, quilt_id: Str, artists: [Text]) {
  var schedule = Schedule(small, 0)
  for id, artist in artists {
    schedule.add(request_of(artist, id)) catch _ { panic("refused") }
  }

  save(edit state, quilt_id, schedule)
}

test "a quilt has at most 1,000 live requests, and an artist 20 of them" {
  expect is_allowed("ana", state => queue_up(edit state, "blank", List.filled(20, "ana")))
  expect not is_allowed("ana", state => queue_up(edit state, "blank", List.filled(21, "ana")))
  crowd = List.filled_by(1_001, n => "{n}")
  count = each(1_000, 1_001)
  is_saved = is_allowed("cora", state => {
    for name in crowd { state.artists.put(("blank", name), Artist { name }) }
    queue_up(edit state, "blank", crowd[..count])
  })

  expect is_saved == (count == 1_000)
}

test "an artist whose history is full makes no new request" {
  days = Days { first: 0, last: 0 }
  last: Outcome = each(
    :finished(corner, days),
    :missed(corner, days),
    :withdrawn(corner, days),
    :rejected(corner, days),
    :unfilled,
  )
  (artist, quilt_id) = each(("ana", "busy"), ("bia", "busy"), ("ana", "blank"))

  // Ana already has one request under way, so only a second is new.
  under_way = each(1, 2)
  rule = broken_rule("ana", state => {
    state.add_to_history("busy", List.filled_by(999, n => {
      Ended { request: request_of("ana", 3 + n), outcome: :withdrawn(corner, days) }
    }))

    state.add_to_history(quilt_id, [Ended { request: request_of(artist, 2), outcome: last }])
    queue_up(edit state, "busy", List.filled(under_way, "ana"))
  })

  if (artist, quilt_id) == ("ana", "busy") and last is not :finished(_, _) and under_way == 2 {
    expect rule == "an artist whose history is full makes no new request"
  } else {
    expect rule is none
  }
}

test "a schedule never loses finished work, changes its layout or goes back a day" {
  expect is_allowed("", state => {
    var schedule = state.schedule("q")
    _ = schedule.begin_day(5)
    save(edit state, "q", schedule)
  })

  rule = "a schedule never loses finished work, changes its layout or goes back a day"
  longer_turns = Layout { ..small, turn_days: 2 }
  expect broken_rule("cora", state => state.schedules.remove("q")) == rule
  expect broken_rule("cora", state => save(edit state, "q", Schedule(small, 0))) == rule
  expect broken_rule("bia", state => finish_corner(edit state, "q", "bia")) == rule
  expect broken_rule("cora", state => save(edit state, "blank", Schedule(small, -1))) == rule
  expect broken_rule("cora", state => save(edit state, "blank", Schedule(longer_turns, 0))) == rule
}

fn add_quilt(edit state: State, layout: Layout) {
  state.quilts.put("new", quilt_of("cora"))
  save(edit state, "new", Schedule(layout, 0))
}

test "a new schedule has its quilt's layout" {
  rule = "a new schedule has its quilt's layout"
  more_starts = Layout { ..small, starts: [corner, Tile { x: 2, y: 2 }] }
  expect is_allowed("cora", state => add_quilt(edit state, small))
  expect broken_rule("cora", state => add_quilt(edit state, more_starts)) == rule
  expect broken_rule("cora", state => save(edit state, "nowhere", Schedule(small, 0))) == rule
}

test "a live request's artist is in the quilt" {
  rule = "a live request's artist is in the quilt"
  expect broken_rule("bia", state => queue_up(edit state, "blank", ["ana", "bia"])) == rule
  expect broken_rule("cora", state => state.artists.remove(("busy", "ana"))) == rule
  expect is_allowed("cora", state => {
    state.artists.remove(("busy", "ana"))
    save(edit state, "busy", Schedule(small, 0))
  })
}

test "a schedule that has requests is due at its quilt's midnight" {
  midnight = each(none, some(Moment.epoch() + 25h))
  rule = broken_rule("cora", state => {
    state.schedules.put("busy", StoredSchedule { schedule: state.schedule("busy"), midnight })
  })

  expect rule == "a schedule that has requests is due at its quilt's midnight"
}

test "a turn is handed in or finished only with its tile's pixels" {
  rule = "a turn is handed in or finished only with its tile's pixels"
  expect broken_rule("ana", state => finish_corner(edit state, "blank")) == rule
  expect broken_rule("ana", state => hand_in_corner(edit state, "drawing")) == rule
}

test "a turn that has opened is open, handed in or in the history" {
  days = Days { first: 0, last: 0 }
  right = Outcome.withdrawn(corner, days)
  recorded: Outcome? = each(
    right,
    none,
    :unfilled,
    :withdrawn(Tile { x: 1, y: 0 }, days),
    :withdrawn(corner, Days { first: 1, last: 1 }),
  )
  (quilt_id, layout) = each(("open", small), ("handed_in", reviewed))
  rule = broken_rule("ana", state => {
    save(edit state, quilt_id, Schedule(layout, 0))
    state.discard_pixels(quilt_id, [corner])
    if recorded is some(outcome) {
      state.add_to_history(quilt_id, [Ended { request: request_of("ana", 0), outcome }])
    }
  })

  if recorded == right {
    expect rule is none
  } else {
    expect rule == "a turn that has opened is open, handed in or in the history"
  }
}

test "history is never rewritten" {
  expect not is_allowed("cora", state => state.history.remove(("q", "0")))
}

test "a tile that's handed in or finished never changes" {
  (quilt_id, rule) = (each("q", "handed_in"), "a tile that's handed in or finished never changes")
  expect broken_rule("ana", state => paint_corner(edit state, quilt_id, 5)) == rule
  expect broken_rule("ana", state => state.artwork.remove((quilt_id, 0, 0))) == rule
}

test "a tile that's sent back or withdrawn loses its pixels" {
  rule = "a tile that's sent back or withdrawn loses its pixels"
  reopened = open_corner("ana", reviewed)
  expect broken_rule("cora", state => save(edit state, "handed_in", reopened)) == rule
  expect rule == broken_rule("ana", state => {
    var schedule = state.schedule("handed_in")
    state.add_to_history("handed_in", schedule.withdraw(["0"]))
    save(edit state, "handed_in", schedule)
  })
}

test "a tile's pixels come from the artist who handed it in" {
  sender = each("ana", "bia")
  is_saved = is_allowed(sender, state => {
    finish_corner(edit state, "blank")
    paint_corner(edit state, "blank", 4)
  })

  expect is_saved == (sender == "ana")
  expect (sender == "ana") == is_allowed(sender, state => {
    hand_in_corner(edit state, "drawing")
    paint_corner(edit state, "drawing", 4)
  })

  expect not is_allowed(sender, state => paint_corner(edit state, "drawing", 4))
}

fn approve_corner(edit state: State, quilt_id: Str) {
  var schedule = open_corner("ana", reviewed)
  schedule.hand_in(corner)
  state.add_to_history(quilt_id, [schedule.finish(corner) else panic("it's handed in")])
  save(edit state, quilt_id, schedule)
}

test "only the curator or the end of its review approves a tile" {
  expect is_allowed("cora", state => approve_corner(edit state, "handed_in"))
  expect is_allowed(each("", "ana"), state => {
    var schedule = state.schedule("handed_in")
    state.add_to_history("handed_in", schedule.begin_day(3))
    save(edit state, "handed_in", schedule)
  })

  rule = "only the curator or the end of its review approves a tile"
  expect broken_rule(each("", "ana"), state => approve_corner(edit state, "handed_in")) == rule
  expect rule == broken_rule("ana", state => {
    approve_corner(edit state, "drawing")
    paint_corner(edit state, "drawing", 4)
  })
}

fn extend_corner(edit state: State, quilt_id: Str, last_day: Int) {
  var schedule = open_corner("ana")
  schedule.extend(corner, last_day) catch _ { panic("refused") }
  save(edit state, quilt_id, schedule)
}

test "only the curator gives a turn more days" {
  // In "blank", the turn opens and gets its days in one change, as it can when the job is late.
  quilt_id = each("open", "extended", "blank")
  expect is_allowed("cora", state => extend_corner(edit state, quilt_id, 4))
  expect broken_rule(each("", "ana"), state => extend_corner(edit state, quilt_id, 4))
    == "only the curator gives a turn more days"
}

test "anyone's change may keep a turn's added days, and nobody's takes one away" {
  user_id = each("", "ana", "cora")
  expect is_allowed(user_id, state => {
    var schedule = state.schedule("extended")
    expect schedule.begin_day(3) == []
    save(edit state, "extended", schedule)
  })

  expect broken_rule(user_id, state => extend_corner(edit state, "extended", each(0, 2)))
    == "a turn that has opened is open, handed in or in the history"
}

test "a turn that's handed in gets no more days" {
  rule = broken_rule("cora", state => {
    var schedule = open_corner("ana", reviewed)
    schedule.extend(corner, 1) catch _ { panic("refused") }
    schedule.hand_in(corner)
    save(edit state, "handed_in", schedule)
  })

  expect rule == "a turn that has opened is open, handed in or in the history"
}
