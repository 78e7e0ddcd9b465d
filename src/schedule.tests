// A request's life, and the helpers that shifting.tests and random_moves.tests share.
import ./board { ReviewDays, TurnDays }
import ./grid { Coordinate, Grid, Length }

const whole_row = Region { x: 0, y: 0, columns: 4 }

fn at(x: Coordinate, y: Coordinate = 0) -> Tile { Tile { x, y } }

fn only(x: Coordinate, y: Coordinate = 0) -> Region { Region { x, y } }

pub fn days(first: Day, last: Day) -> List<Day> { List.filled_by(last - first + 1, n => first + n) }

pub fn quilt_of(
  columns: Length,
  rows: Length,
  starts: [Tile] = [at(0)],
  turn_days: TurnDays = 2,
  review_days: ReviewDays = 0,
) -> Schedule {
  Schedule(Layout { grid: Grid { columns, rows }, starts, turn_days, review_days }, 0)
}

// Unless it's given one, the request's id is the artist's name.
fn Schedule.ask(
  edit self,
  artist: Str,
  region: Region,
  free_days: [Day] = days(0, 30),
  id: Str? = none,
) {
  @add(TileRequest { id: id else artist, artist, region, free_days })
}

// Adds a turn on days 300 and 301, which only an earlier build could have booked.
fn Schedule.with_distant_turn(self, artist: Str, x: Coordinate) -> Schedule {
  var board = copy @board
  board.book(at(x), Turn { request_id: artist, artist, days: Days { first: 300, last: 301 } })
  request = TileRequest { id: artist, artist, region: only(x), free_days: [300, 301] }
  Schedule { board, requests: @requests + [request] }
}

// Each tile's artist and first day, with * if its turn is open, ? if it's handed in and ! if it's
// finished.
fn Schedule.shown(self) -> Text {
  tiles = @board.layout.grid.tiles().map(tile => {
    turn = @board.turns.get(tile) else return "-"
    mark = match turn.stage {
      :booked => ""
      :open => "*"
      :handed_in => "?"
      :finished(_) => "!"
    }

    "{turn.artist}{turn.days.first}{mark}"
  })

  tiles.join(" ")
}

test "each turn opens on its day, once the one before is finished" {
  var schedule = quilt_of(4, 1)
  for name in ["ana", "bia", "caio"] { schedule.ask(name, whole_row) }
  expect schedule.shown() == "ana0* bia2 caio4 -"
  expect schedule.finish(at(1)) is none
  expect schedule.finish(at(0))?.outcome == :finished(at(0), Days { first: 0, last: 1 })
  expect schedule.finish(at(0)) is none
  expect schedule.begin_day(2) == []
  expect schedule.shown() == "ana0! bia2* caio4 -"
}

test "only the artist who is asking can be booked for today" {
  var schedule = quilt_of(4, 1)
  schedule.ask("ana", only(0))
  schedule.ask("bia", only(1), days(0, 2))
  expect schedule.shown() == "ana0* - - -"
  _ = schedule.finish(at(0))
  expect schedule.shown() == "ana0! bia1 - -"
}

test "a clock that's set back changes nothing" {
  var schedule = quilt_of(4, 1)
  schedule.ask("ana", only(0))
  expect schedule.begin_day(-5) == []
  expect schedule.board.today == 0 and schedule.shown() == "ana0* - - -"
}

test "a turn that began while the server was down opens late" {
  var schedule = quilt_of(4, 1)
  schedule.ask("ana", only(0), days(2, 30))
  _ = schedule.begin_day(3)
  expect schedule.shown() == "ana2* - - -"
}

test "a request that can't be met is refused" {
  var schedule = quilt_of(4, 1)
  expect schedule.ask("ana", whole_row, days(-3, 0)) fails :too_few_days
  schedule.ask("ana", only(0))
  expect schedule.ask("ana", only(each(0, 1))) fails :no_tile_left
  _ = schedule.finish(at(0))
  expect schedule.ask("bia", only(0)) fails :no_tile_left
}

test "a waiting request ends once its days or its tiles run out" {
  var schedule = quilt_of(4, 1)
  for name in ["ana", "bia"] { schedule.ask(name, only(0)) }
  schedule.ask("caio", only(3), days(0, 3))
  _ = schedule.finish(at(0))
  expect schedule.begin_day(1).map(it => (it.request.id, it.outcome)) == [("bia", :unfilled)]
  expect schedule.begin_day(2).map(it => (it.request.id, it.outcome)) == [("caio", :unfilled)]
}

test "a turn is booked at most 28 days ahead, or one turn if that's more" {
  turn_days = each(1..=60)
  first = max(28, turn_days) + 2
  var schedule = quilt_of(4, 1, turn_days: turn_days)
  schedule.ask("ana", only(0), days(first, first + turn_days - 1))
  expect schedule.begin_day(1) == [] and schedule.shown() == "- - - -"
  expect schedule.begin_day(2) == [] and schedule.shown() == "ana{first} - - -"
}

test "a distant request keeps its place in line" {
  var schedule = quilt_of(4, 1)
  for name in ["ana", "bia"] { schedule.ask(name, only(0), days(300, 301)) }
  expect schedule.begin_day(271) == [] and schedule.shown() == "- - - -"
  expect schedule.begin_day(272) == [] and schedule.shown() == "ana300 - - -"
}

test "a turn that an earlier build booked far ahead stays booked" {
  var schedule = quilt_of(4, 1).with_distant_turn("ana", 0)
  schedule.ask("bia", whole_row, days(0, 366))
  schedule.change_free_days("ana", [5, 6, 300, 301])
  expect schedule.begin_day(1) == [] and schedule.shown() == "ana300 - - -"
}

test "a turn begins after the review of the neighbor that it depends on" {
  var schedule = quilt_of(4, 1, review_days: 3)
  for name in ["ana", "bia", "caio"] { schedule.ask(name, whole_row) }
  expect schedule.shown() == "ana0* bia5 caio10 -"
}

test "review days don't bring a distant turn within reach" {
  var schedule = quilt_of(4, 1, turn_days: 30, review_days: 14)
  for name in ["ana", "bia"] { schedule.ask(name, whole_row, days(0, 99)) }
  expect schedule.begin_day(13) == [] and schedule.shown() == "ana0* - - -"
  expect schedule.begin_day(14) == [] and schedule.shown() == "ana0* bia44 - -"
}

test "a tile that nobody decides on is approved as of its review's last day, even in an outage" {
  var schedule = quilt_of(4, 1, review_days: 2)
  for name in ["ana", "bia"] { schedule.ask(name, whole_row) }
  expect schedule.finish(at(0)) is none
  schedule.hand_in(at(0))
  expect schedule.begin_day(each(0..=3)) == [] and schedule.shown() == "ana0? bia4 - -"

  (today, shown) = each((4, "ana0! bia4* - -"), (5, "ana0! bia4* - -"), (6, "ana0! bia7 - -"))
  expect schedule.begin_day(today).map(it => it.outcome)
    == [:finished(at(0), Days { first: 0, last: 1 })]
  expect schedule.board.turns[at(0)].stage == :finished(3) and schedule.shown() == shown
}

test "a turn that's handed in keeps its days, until its approval frees them" {
  var schedule = quilt_of(4, 1, review_days: 2)
  schedule.ask("ana", only(0))
  schedule.ask("bia", only(1), days(0, 3))
  schedule.hand_in(at(0))
  expect schedule.shown() == "ana0? - - -"
  expect schedule.finish(at(0)) is not none and schedule.shown() == "ana0! bia1 - -"
}

test "review days don't extend a deadline" {
  var schedule = quilt_of(4, 1, review_days: 2)
  schedule.ask("ana", only(0))
  expect schedule.begin_day(2) is [Ended { outcome: :missed(_, _), .. }]
}

test "a turn gains at most 14 days in all, even if it opened late, and never loses one" {
  turn_days = each(2, 60)
  booked_until = turn_days + 1
  var schedule = quilt_of(4, 1, turn_days: turn_days)
  schedule.ask("ana", only(0), days(2, booked_until))
  _ = schedule.begin_day(3)
  for last_day in [booked_until, booked_until + 1, booked_until + 14] {
    schedule.extend(at(0), last_day)
    before = copy schedule
    expect before.board.turns[at(0)].days == Days { first: 2, last: last_day }
    for refused in [Int.min_value(), last_day - 1, booked_until + 15, Int.max_value()] {
      expect schedule.extend(at(0), refused) fails :bad_last_day
    }

    schedule.extend(at(0), last_day)
    expect schedule == before
  }
}
