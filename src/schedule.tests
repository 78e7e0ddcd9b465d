import random
import ./board { ReviewDays, TurnDays }
import ./grid { Coordinate, Grid, Length }
import ./model

const whole_row = Region { x: 0, y: 0, columns: 4 }

fn at(x: Coordinate, y: Coordinate = 0) -> Tile { Tile { x, y } }

fn only(x: Coordinate, y: Coordinate = 0) -> Region { Region { x, y } }

fn days(first: Day, last: Day) -> List<Day> { List.filled_by(last - first + 1, n => first + n) }

fn quilt_of(
  columns: Length,
  rows: Length,
  starts: [Tile] = [at(0)],
  turn_days: TurnDays = 2,
  review_days: ReviewDays = 0,
) -> Schedule {
  Schedule(Layout { grid: Grid { columns, rows }, starts, turn_days, review_days }, 0)
}

// Unless it's given one, the request's id is the artist's name.
fn Schedule.ask(
  edit self,
  artist: Str,
  region: Region,
  free_days: [Day] = days(0, 30),
  id: Str? = none,
) {
  @add(TileRequest { id: id else artist, artist, region, free_days })
}

// Adds a turn on days 300 and 301, which only an earlier build could have booked.
fn Schedule.with_distant_turn(self, artist: Str, x: Coordinate) -> Schedule {
  var board = copy @board
  board.book(at(x), Turn { request_id: artist, artist, days: Days { first: 300, last: 301 } })
  request = TileRequest { id: artist, artist, region: only(x), free_days: [300, 301] }
  Schedule { board, requests: @requests + [request] }
}

// Each tile's artist and first day, with * if its turn is open, ? if it's handed in and ! if it's
// finished.
fn Schedule.shown(self) -> Text {
  tiles = @board.layout.grid.tiles().map(tile => {
    turn = @board.turns.get(tile) else return "-"
    mark = match turn.stage {
      :booked => ""
      :open => "*"
      :handed_in => "?"
      :finished(_) => "!"
    }

    "{turn.artist}{turn.days.first}{mark}"
  })

  tiles.join(" ")
}

test "each turn opens on its day, once the one before is finished" {
  var schedule = quilt_of(4, 1)
  for name in ["ana", "bia", "caio"] { schedule.ask(name, whole_row) }
  expect schedule.shown() == "ana0* bia2 caio4 -"
  expect schedule.finish(at(1)) is none
  expect schedule.finish(at(0))?.outcome == :finished(at(0), Days { first: 0, last: 1 })
  expect schedule.finish(at(0)) is none
  expect schedule.begin_day(2) == []
  expect schedule.shown() == "ana0! bia2* caio4 -"
}

test "only the artist who is asking can be booked for today" {
  var schedule = quilt_of(4, 1)
  schedule.ask("ana", only(0))
  schedule.ask("bia", only(1), days(0, 2))
  expect schedule.shown() == "ana0* - - -"
  _ = schedule.finish(at(0))
  expect schedule.shown() == "ana0! bia1 - -"
}

test "a missed tile goes to the next in line" {
  var schedule = quilt_of(4, 1)
  for name in ["ana", "bia"] { schedule.ask(name, only(0)) }
  expect schedule.begin_day(1) == []
  expect schedule.begin_day(2) is [Ended { outcome: :missed(_, _), .. }]
  expect schedule.shown() == "bia3 - - -"
}

test "a released starting tile isn't idle on a day when someone who wants it could begin" (
  seed: u64,
) {
  var rng = random.new(seed), schedule = quilt_of(4, 1)
  schedule.ask("ana", only(0))
  for artist in 0..rng.below(6) {
    first = rng.below(2) * rng.below(40) + rng.below(4)
    region = [only(0), only(1), whole_row][rng.below(3)]
    schedule.ask("{artist}", region, days(first, first + 1 + rng.below(6)))
  }

  wanting = schedule.requests[1..].filter(request => request.region.x == 0)
  given = schedule.bookings()
  if rng.below(2) == 0 { _ = schedule.begin_day(2) } else { _ = schedule.withdraw(["ana"]) }
  possible = List.filled_by(28, n => schedule.board.today + 1 + n).filter(day => {
    wanting.any(request => {
      is_sooner = given.get(request.id) is some((_, turn)) and day < turn.days.first
      request.free_days.has(day) and request.free_days.has(day + 1) and not is_sooner
    })
  })

  expect schedule.board.turns.get(at(0))?.days.first == possible.first()
}

test "tiles that are released together are offered by row, and then from the left" {
  starts = [at(0, 2), at(3), at(1)]
  var schedule = quilt_of(4, 3, starts)
  for artist, tile in starts { schedule.ask("{artist}", only(tile.x, tile.y), days(27, 30)) }

  for (name, first) in [("ana", 5), ("bia", 3), ("caio", 1)] {
    schedule.ask(name, Region { ..whole_row, rows: 3 }, days(first, 9))
  }

  _ = schedule.withdraw(["0", "1", "2"])
  expect schedule.shown() == "- caio1 - bia3 - - - - ana5 - - -"
}

test "a clock that's set back changes nothing" {
  var schedule = quilt_of(4, 1)
  schedule.ask("ana", only(0))
  expect schedule.begin_day(-5) == []
  expect schedule.board.today == 0 and schedule.shown() == "ana0* - - -"
}

test "a missed deadline shifts a whole chain of turns, and each keeps its tile" {
  var schedule = quilt_of(4, 1)
  for name in ["ana", "bia", "caio"] { schedule.ask(name, whole_row) }
  schedule.ask("davi", only(0))
  _ = schedule.begin_day(2)
  expect schedule.shown() == "davi3 bia5 caio7 -"
}

test "if nobody else wants a missed tile, the turns that depended on it move up" {
  var schedule = quilt_of(4, 1)
  for name in ["ana", "bia", "caio"] { schedule.ask(name, whole_row) }
  _ = schedule.begin_day(2)
  expect schedule.shown() == "bia3 caio5 - -"
}

test "a shifted turn is first in line for its tile, even ahead of an older request" {
  var schedule = quilt_of(4, 1)
  schedule.ask("ana", only(0))
  schedule.ask("bia", only(1), days(1, 2))
  schedule.ask("caio", only(1))
  schedule.change_free_days("bia", [5, 6])
  schedule.ask("davi", only(0))
  expect schedule.shown() == "ana0* caio2 - -"
  _ = schedule.begin_day(2)
  expect schedule.shown() == "davi3 caio5 - -"
}

test "a turn that can't shift yet keeps its place in line" {
  var schedule = quilt_of(4, 1)
  schedule.ask("ana", only(0))
  for name in ["bia", "caio"] { schedule.ask(name, only(1)) }
  _ = schedule.begin_day(2)
  expect schedule.shown() == "- - - -"
  schedule.ask("davi", only(0))
  expect schedule.shown() == "davi2* bia4 - -"
}

test "a turn with another finished neighbor doesn't shift" {
  var schedule = quilt_of(4, 1, [at(0), at(2)])
  schedule.ask("ana", only(0))
  schedule.ask("bia", only(1))
  schedule.ask("caio", only(2))
  _ = schedule.finish(at(2))
  _ = schedule.begin_day(2)
  expect schedule.shown() == "- bia2* caio0! -"
}

test "a turn that passed while the server was down is shifted, and not missed" {
  var schedule = quilt_of(4, 1)
  for name in ["ana", "bia", "caio"] { schedule.ask(name, whole_row) }
  _ = schedule.finish(at(0))
  expect schedule.begin_day(5) == []
  expect schedule.shown() == "ana0! bia6 caio8 -"
}

test "a turn that began while the server was down opens late" {
  var schedule = quilt_of(4, 1)
  schedule.ask("ana", only(0), days(2, 30))
  _ = schedule.begin_day(3)
  expect schedule.shown() == "ana2* - - -"
}

test "a request that can't be met is refused" {
  var schedule = quilt_of(4, 1)
  expect schedule.ask("ana", whole_row, days(-3, 0)) fails :too_few_days
  schedule.ask("ana", only(0))
  expect schedule.ask("ana", only(each(0, 1))) fails :no_tile_left
  _ = schedule.finish(at(0))
  expect schedule.ask("bia", only(0)) fails :no_tile_left
}

test "a waiting request ends once its days or its tiles run out" {
  var schedule = quilt_of(4, 1)
  for name in ["ana", "bia"] { schedule.ask(name, only(0)) }
  schedule.ask("caio", only(3), days(0, 3))
  _ = schedule.finish(at(0))
  expect schedule.begin_day(1).map(it => (it.request.id, it.outcome)) == [("bia", :unfilled)]
  expect schedule.begin_day(2).map(it => (it.request.id, it.outcome)) == [("caio", :unfilled)]
}

test "new free days move a turn only if they have to" {
  var schedule = quilt_of(4, 1)
  for name in ["ana", "bia", "caio"] { schedule.ask(name, whole_row) }
  expect schedule.change_free_days("ana", [8, 9]) fails :turn_is_open
  expect schedule.change_free_days("bia", [8]) fails :too_few_days
  schedule.change_free_days("bia", [8, 9])
  expect schedule.shown() == "ana0* bia8 caio10 -"
  schedule.change_free_days("bia", [2, 3, 8, 9])
  expect schedule.shown() == "ana0* bia8 caio10 -"
}

test "new free days that rule out a turn's tile may get another, even today" {
  var schedule = quilt_of(4, 1, [at(0), at(3)])
  schedule.ask("ana", only(0))
  schedule.ask("bia", whole_row, days(2, 30))
  schedule.ask("caio", Region { x: 1, y: 0, columns: 3 }, days(2, 30))
  _ = schedule.withdraw(["bia"])
  expect schedule.shown() == "ana0* caio2 - -"
  schedule.change_free_days("caio", [0, 1])
  expect schedule.shown() == "ana0* - - caio0*"
}

test "withdrawing releases the tile" {
  var schedule = quilt_of(4, 1)
  for name in ["ana", "bia", "caio"] { schedule.ask(name, whole_row) }
  _ = schedule.withdraw(["bia"])
  expect schedule.shown() == "ana0* caio4 - -"
}

test "a turn is booked at most 28 days ahead, or one turn if that's more" {
  turn_days = each(1..=60)
  first = max(28, turn_days) + 2
  var schedule = quilt_of(4, 1, turn_days: turn_days)
  schedule.ask("ana", only(0), days(first, first + turn_days - 1))
  expect schedule.begin_day(1) == [] and schedule.shown() == "- - - -"
  expect schedule.begin_day(2) == [] and schedule.shown() == "ana{first} - - -"
}

test "a distant request keeps its place in line" {
  var schedule = quilt_of(4, 1)
  for name in ["ana", "bia"] { schedule.ask(name, only(0), days(300, 301)) }
  expect schedule.begin_day(271) == [] and schedule.shown() == "- - - -"
  expect schedule.begin_day(272) == [] and schedule.shown() == "ana300 - - -"
}

test "a turn that would shift too far ahead waits, and holds no tile" {
  var schedule = quilt_of(4, 1)
  for name in ["ana", "bia"] { schedule.ask(name, whole_row, days(1, 99)) }
  schedule.change_free_days("ana", [27, 28])
  expect schedule.shown() == "ana27 - - -"
  schedule.change_free_days("ana", [300, 301])
  expect schedule.shown() == "bia3 - - -" and schedule.requests.size == 2
}

test "a turn that an earlier build booked far ahead stays booked" {
  var schedule = quilt_of(4, 1).with_distant_turn("ana", 0)
  schedule.ask("bia", whole_row, days(0, 366))
  schedule.change_free_days("ana", [5, 6, 300, 301])
  expect schedule.begin_day(1) == [] and schedule.shown() == "ana300 - - -"
}

test "a turn begins after the review of the neighbor that it depends on" {
  var schedule = quilt_of(4, 1, review_days: 3)
  for name in ["ana", "bia", "caio"] { schedule.ask(name, whole_row) }
  expect schedule.shown() == "ana0* bia5 caio10 -"
}

test "review days don't bring a distant turn within reach" {
  var schedule = quilt_of(4, 1, turn_days: 30, review_days: 14)
  for name in ["ana", "bia"] { schedule.ask(name, whole_row, days(0, 99)) }
  expect schedule.begin_day(13) == [] and schedule.shown() == "ana0* - - -"
  expect schedule.begin_day(14) == [] and schedule.shown() == "ana0* bia44 - -"
}

test "a tile that nobody decides on is approved as of its review's last day, even in an outage" {
  var schedule = quilt_of(4, 1, review_days: 2)
  for name in ["ana", "bia"] { schedule.ask(name, whole_row) }
  expect schedule.finish(at(0)) is none
  schedule.hand_in(at(0))
  expect schedule.begin_day(each(0..=3)) == [] and schedule.shown() == "ana0? bia4 - -"

  (today, shown) = each((4, "ana0! bia4* - -"), (5, "ana0! bia4* - -"), (6, "ana0! bia7 - -"))
  expect schedule.begin_day(today).map(it => it.outcome)
    == [:finished(at(0), Days { first: 0, last: 1 })]
  expect schedule.board.turns[at(0)].stage == :finished(3) and schedule.shown() == shown
}

test "a turn that's handed in keeps its days, until its approval frees them" {
  var schedule = quilt_of(4, 1, review_days: 2)
  schedule.ask("ana", only(0))
  schedule.ask("bia", only(1), days(0, 3))
  schedule.hand_in(at(0))
  expect schedule.shown() == "ana0? - - -"
  expect schedule.finish(at(0)) is not none and schedule.shown() == "ana0! bia1 - -"
}

test "review days don't extend a deadline" {
  var schedule = quilt_of(4, 1, review_days: 2)
  schedule.ask("ana", only(0))
  expect schedule.begin_day(2) is [Ended { outcome: :missed(_, _), .. }]
}

test "a turn gains at most 14 days in all, even if it opened late, and never loses one" {
  turn_days = each(2, 60)
  booked_until = turn_days + 1
  var schedule = quilt_of(4, 1, turn_days: turn_days)
  schedule.ask("ana", only(0), days(2, booked_until))
  _ = schedule.begin_day(3)
  for last_day in [booked_until, booked_until + 1, booked_until + 14] {
    schedule.extend(at(0), last_day)
    before = copy schedule
    expect before.board.turns[at(0)].days == Days { first: 2, last: last_day }
    for refused in [Int.min_value(), last_day - 1, booked_until + 15, Int.max_value()] {
      expect schedule.extend(at(0), refused) fails :bad_last_day
    }

    schedule.extend(at(0), last_day)
    expect schedule == before
  }
}

test "more days shift a whole chain of turns, and each keeps its tile" {
  var schedule = quilt_of(4, 1)
  for name in ["ana", "bia", "caio"] { schedule.ask(name, whole_row) }
  schedule.ask("davi", only(1))
  schedule.extend(at(0), 2)
  expect schedule.shown() == "ana0* bia3 caio5 -"
}

test "more days shift a neighbor that doesn't depend on the turn, but only if it's in the way" {
  review_days = each(0, 3)
  var schedule = quilt_of(4, 1, [at(0), at(1)], review_days: review_days)
  schedule.ask("ana", only(0))
  schedule.ask("bia", only(1), days(8, 30))
  schedule.extend(at(0), 7 - review_days)
  expect schedule.shown() == "ana0* bia8 - -"
  schedule.extend(at(0), 8 - review_days)
  expect schedule.shown() == "ana0* bia9 - -"
}

test "more days shift their artist's next turn, though not for review days" {
  var schedule = quilt_of(4, 1, [at(0), at(3)], review_days: each(0, 3))
  schedule.ask("ana", only(0))
  schedule.ask("ana", only(3), days(4, 6), id: "next")
  schedule.extend(at(0), 3)
  expect schedule.shown() == "ana0* - - ana4"
  schedule.extend(at(0), 4)
  expect schedule.shown() == "ana0* - - ana5"
}

test "a turn that more days leave no room for waits, and can use the days of an early finish" {
  var schedule = quilt_of(4, 1)
  schedule.ask("ana", only(0))
  schedule.ask("bia", only(1), days(0, 3))
  schedule.extend(at(0), 2)
  expect schedule.shown() == "ana0* - - -"
  if each(true, false) {
    expect schedule.finish(at(0)) is not none and schedule.shown() == "ana0! bia2 - -"
  } else {
    expect schedule.begin_day(2).map(it => (it.request.id, it.outcome)) == [("bia", :unfilled)]
  }
}

test "more days push no turn over 28 days ahead" {
  var schedule = quilt_of(4, 1, turn_days: 20)
  for name in ["ana", "bia"] { schedule.ask(name, whole_row, days(0, 99)) }
  schedule.extend(at(0), 28)
  expect schedule.shown() == "ana0* - - -"
  expect schedule.begin_day(1) == [] and schedule.shown() == "ana0* bia29 - -"
}

test "a withdrawal doesn't bring another turn forward, on any tile" {
  (region, caio_waits, shown) = each(
    (only(1), true, "caio1 bia20 - -"),
    (whole_row, true, "caio1 bia20 - -"),
    (whole_row, false, "bia20 - - -"),
  )
  var schedule = quilt_of(4, 1)
  schedule.ask("ana", only(0), days(18, 19))
  schedule.ask("bia", region, days(0, 21))
  if caio_waits { schedule.ask("caio", only(0), days(1, 2)) }
  expect schedule.shown() == "ana18 bia20 - -"
  _ = schedule.withdraw(["ana"])
  expect schedule.shown() == shown
}

test "a shifted request ends once it has no days left as late as its turn's" {
  var schedule = quilt_of(4, 1)
  schedule.ask("ana", only(0), days(18, 19))
  schedule.ask("bia", only(1), days(0, 21))
  schedule.change_free_days("ana", [25, 26])
  expect schedule.begin_day(19) == []
  expect schedule.begin_day(20).map(it => (it.request.id, it.outcome)) == [("bia", :unfilled)]
}

const top = at(1, 0)
const center = at(1, 1)
const sides = [at(0, 1), at(2, 1), at(1, 2)]

// The top and the three other sides are starting tiles, and together they enclose the center.
fn empty_ring() -> Schedule { quilt_of(3, 3, [top] + sides) }

type Trigger = hand_in | missed_deadline | withdrawal | new_free_days | more_days

test "whatever sets off new bookings, they don't close a ring around an unclaimed tile" {
  var schedule = empty_ring()
  schedule.ask("ana", only(1, 0))
  schedule.ask("bia", only(0, 1), days(4, 30))
  schedule.ask("caio", only(2, 1), days(4, 30))
  schedule.ask("davi", only(1, 2))
  schedule.ask("eva", only(1, 0))

  // Davi's tile would close the ring. If Ana loses hers, Eva gets it, and so his still would.
  match each(Trigger.all) {
    :hand_in => expect schedule.finish(top) is not none
    :missed_deadline => expect schedule.begin_day(2).size == 1
    :withdrawal => expect schedule.withdraw(["ana"]).size == 1
    :new_free_days => schedule.change_free_days("bia", [8, 9])
    :more_days => schedule.extend(top, 5)
  }

  expect schedule.board.turns.size == 3
}

test "a surrounded tile whose turn more days leave no room for is a hole, until it's booked again" {
  var schedule = empty_ring()
  schedule.ask("ana", only(1, 0))
  schedule.ask("bia", only(1, 1), days(0, 3))
  for artist, Tile { x, y } in sides { schedule.ask("{artist}", only(x, y)) }

  before = copy schedule.board
  schedule.extend(top, 2)
  expect model.holes(before.layout.grid, schedule.board.turns.keys()) == [center]
  expect_no_hole_from_booking(before, schedule.board)
  schedule.change_free_days("bia", [8, 9])
  expect schedule.board.turns[center].artist == "bia"
}

// Ana has the top of a ring for days 4 and 5, Bia has its center, and Caio has the other three
// sides from day 20.
fn booked_ring(first: Day, last: Day, bia_wants: Region = only(1, 1)) -> Schedule {
  var schedule = empty_ring()
  schedule.ask("ana", only(1, 0), days(4, 5))
  schedule.ask("bia", bia_wants, days(first, last))
  for Tile { x, y } in sides {
    schedule.ask("caio", only(x, y), days(20, 25), id: "{x},{y}")
  }

  expect schedule.ring_shown() == "ana4 bia{first}"
  schedule
}

// The top and the center of a ring, whose other turns never move.
fn Schedule.ring_shown(self) -> Text {
  ["-", first, "-", "caio20", second, "caio22", "-", "caio24", "-"] =
    @shown().words().list()[..] else panic("Caio has moved: {@shown()}")
  "{first} {second}"
}

test "a released tile may enclose a shifted turn's, if that's booked again" {
  (bia_wants, dan_first, shown) = each(
    (only(1, 1), 6, "dan7 bia9"),
    // Bia could begin on the top soonest, but then nobody would have the center.
    (Region { x: 1, y: 0, rows: 2 }, 8, "dan8 bia10"),
  )
  var schedule = booked_ring(6, 15, bia_wants)
  schedule.ask("dan", only(1, 0), days(dan_first, 15))
  _ = schedule.begin_day(4)
  expect schedule.begin_day(6) is [Ended { outcome: :missed(_, _), .. }]
  expect schedule.ring_shown() == shown
}

test "a released tile stays unclaimed if the shifted turn that it would enclose has no days left" {
  var schedule = booked_ring(6, 7)
  schedule.ask("dan", only(1, 0), days(6, 15))
  _ = schedule.begin_day(4)
  expect schedule.begin_day(6).map(it => (it.request.id, it.outcome))
    is [("ana", :missed(_, _)), ("bia", :unfilled)]
  expect schedule.ring_shown() == "- -" and schedule.request("dan") is not none
}

test "someone else may book a shifted turn's tile, so that it can be enclosed" {
  var schedule = booked_ring(6, 7)
  for (name, region) in [("dan", only(1, 0)), ("eva", only(1, 1))] {
    schedule.ask(name, region, days(6, 15))
  }

  _ = schedule.withdraw(["ana"])
  expect schedule.ring_shown() == "dan6 eva8"
}

test "new free days and an outage may enclose a shifted turn's tile too" {
  var schedule = booked_ring(6, 30)
  schedule.change_free_days("ana", [6, 7, 9, 10])
  expect schedule.ring_shown() == "ana6 bia8"
  expect schedule.begin_day(8) == [] and schedule.ring_shown() == "ana9 bia11"
}

test "a shift doesn't enclose a tile that nobody had, even one that was a hole before" {
  var schedule = booked_ring(6, 7)
  _ = schedule.withdraw(["bia"])
  schedule.change_free_days("ana", [5, 6])
  expect schedule.ring_shown() == "- -"
}

test "a surrounded turn stays when its neighbor is put off, but is still due in time" {
  var schedule = booked_ring(8, 9)
  schedule.change_free_days("ana", [5, 6])
  expect schedule.ring_shown() == "ana5 bia8"
}

test "nobody else moves when a turn is moved earlier" {
  var schedule = quilt_of(2, 2)
  schedule.ask("ana", only(0), days(4, 5))
  schedule.ask("dan", only(0, 1), days(0, 19))
  schedule.ask("caio", only(1, 1), days(6, 9))
  schedule.ask("bia", only(1), days(6, 7))
  expect schedule.shown() == "ana4 bia6 dan6 caio8"
  schedule.change_free_days("ana", [2, 3])
  expect schedule.shown() == "ana2 bia6 dan6 caio8"
}

test "a turn stays through a neighbor's new days or an outage, if that one is still due in time" {
  var schedule = quilt_of(3, 1)
  schedule.ask("ana", only(0), days(2, 9))
  schedule.ask("bia", only(1), days(20, 21))
  schedule.change_free_days("bia", days(0, 21))
  (move, shown) = each(
    (Move.change_free_days(0, [3, 4]), "ana3 bia20 -"),
    (Move.skip_to(4), "ana5 bia20 -"),
    (Move.change_free_days(0, [19, 20]), "ana19 - -"),
  )
  _ = move.play(edit schedule)
  expect schedule.shown() == shown
}

test "more days shift only as much of a chain as they have to" {
  var schedule = quilt_of(3, 1)
  schedule.ask("ana", only(0), days(0, 1))
  schedule.ask("bia", only(1), days(2, 9))
  schedule.ask("caio", only(2), days(10, 11))
  schedule.change_free_days("caio", days(0, 19))
  schedule.extend(at(0), 2)
  expect schedule.shown() == "ana0* bia3 caio10"
}

test "a moved turn is first in line for its tile, though someone else would be in time" {
  var schedule = quilt_of(4, 1)
  schedule.ask("ana", only(0), days(2, 3))
  schedule.ask("bia", only(1), days(20, 23))
  schedule.ask("caio", only(0), days(1, 2))
  (first, shown) = each((19, "ana19 bia21 - -"), (300, "caio1 bia20 - -"))
  schedule.change_free_days("ana", [first, first + 1])
  expect schedule.shown() == shown
}

test "a turn that has to shift doesn't push aside a neighbor that needn't" {
  var schedule = quilt_of(2, 2)
  schedule.ask("ana", only(0))
  schedule.ask("bia", only(1, 0), [2, 3, 8, 9, 10, 11])
  schedule.ask("caio", only(0, 1), [2, 3, 4])
  schedule.ask("dan", only(1, 1), [8, 9])
  schedule.extend(at(0), 2)
  expect schedule.shown() == "ana0* bia10 caio3 dan8"
}

test "a turn that has to shift doesn't push aside its artist's other one" {
  var schedule = quilt_of(3, 2)
  schedule.ask("ana", only(0))
  schedule.ask("bia", only(0, 1), [2, 3, 8, 9, 10, 11], id: "0,1")
  schedule.ask("caio", only(1, 0), [2, 3, 4])
  schedule.ask("bia", only(2, 0), [8, 9], id: "2,0")
  schedule.extend(at(0), 2)
  expect schedule.shown() == "ana0* caio3 bia8 bia10 - -"
}

test "a turn that needn't shift doesn't take a released tile" {
  var schedule = quilt_of(4, 1, [at(0), at(3)])
  schedule.ask("ana", only(0, 0), [2, 3], id: "0,0")
  schedule.ask("ana", only(3, 0), [4, 5], id: "3,0")
  schedule.ask("bia", whole_row, days(10, 11))
  schedule.ask("caio", only(0), days(1, 2))
  _ = schedule.withdraw(["0,0", "3,0"])
  expect schedule.shown() == "caio1 bia10 - -"
}

test "a released tile beside a turn that stays goes to whoever can begin soonest" {
  var schedule = quilt_of(4, 1)
  schedule.ask("ana", only(0, 0), [2, 3], id: "0,0")
  schedule.ask("bia", only(1), days(10, 11))
  schedule.ask("ana", only(2, 0), [12, 13], id: "2,0")
  for (name, x, first) in [("caio", 0, 1), ("dan", 2, 20), ("eva", 2, 14)] {
    schedule.ask(name, only(x), days(first, 30))
  }

  _ = schedule.withdraw(["0,0", "2,0"])
  expect schedule.shown() == "caio1 bia10 eva14 -"
}

test "a turn that walls in a hole stays, if its neighbor is still due in time" {
  walls = [at(0, 1), at(2, 1), at(0, 2), at(2, 2), at(1, 3)]
  var schedule = quilt_of(3, 4, [at(1)] + walls)
  schedule.ask("ana", only(1, 0), days(4, 5))
  schedule.ask("bia", only(1, 1), days(8, 9))
  schedule.ask("dan", only(1, 2), days(10, 11))
  for Tile { x, y } in walls { schedule.ask("{x}{y}", only(x, y), days(20, 30)) }
  _ = schedule.withdraw(["dan"])
  before = schedule.shown()
  expect before.starts_with("- ana4 - 0120 bia8 2120 0222 - 2222")
  schedule.change_free_days("ana", [5, 6])
  expect schedule.shown() == before.replace("ana4", "ana5")
}

test "a turn stays beside a released tile that its own artist could have begun on sooner" {
  var schedule = quilt_of(4, 1)
  schedule.ask("ana", only(0), days(18, 19))
  schedule.ask("bia", only(0, 0), [1, 2], id: "0,0")
  schedule.ask("bia", only(1, 0), [20, 21], id: "1,0")
  schedule.ask("caio", only(0), days(3, 4))
  _ = schedule.withdraw(["ana"])
  expect schedule.shown() == "caio3 bia20 - -"
}

test "a turn that an earlier build booked far ahead stays when its neighbor moves" {
  var schedule = quilt_of(4, 1)
  schedule.ask("ana", only(0), days(2, 3))
  schedule = schedule.with_distant_turn("bia", 1)
  schedule.change_free_days("ana", [5, 6])
  expect schedule.shown() == "ana5 bia300 - -"
}

fn expect_sound(schedule: Schedule) {
  Board { layout, today, turns } = schedule.board
  expect schedule.bookings().size == turns.count((_, turn) => turn.stage is not :finished(_))
  for tile, turn in turns {
    if turn.stage is :finished(_) { continue }
    request = schedule.request(turn.request_id) else panic("a turn has no request")
    expect request.artist == turn.artist and model.is_inside(tile, request.region)
    booked_days = days(turn.days.first, turn.days.first + layout.turn_days - 1)
    due = turn.days.last + if turn.stage is :handed_in { layout.review_days } else { 0 }
    added_days = turn.days.count() - layout.turn_days
    expect (added_days == 0 or (turn.stage is not :booked and 0 < added_days <= 14))
      and today <= due
    expect booked_days.all(day => request.free_days.has(day))
    expect (turn.stage is :open | :handed_in) == (turn.days.first <= today)
    expect not model.has_conflict(layout, turns, tile, turn.artist, turn.days)
    expect layout.starts.has(tile) or model.has_support(layout, turns, tile, turn.days)
  }
}

// A release may leave a hole, but the turns that are then booked add none.
fn expect_no_hole_from_booking(before: Board, after: Board) {
  grid = before.layout.grid
  stayed = before.turns.keys().filter(tile => {
    (was, now) = (before.turns[tile], after.turns.get(tile) else return false)
    has_gained_days = was.stage is :open and was.days.first == now.days.first
    was.request_id == now.request_id and (was.days == now.days or has_gained_days)
  })

  left_by_releases = model.holes(grid, stayed)
  expect model.holes(grid, after.turns.keys()).all(hole => left_by_releases.has(hole))
}

type Move =
  | ask(TileRequest)
  | change_free_days(Size, List<Day>)
  | withdraw(List<Text>)
  | extend(Tile, Day)
  | hand_in(Tile)
  | approve(Tile)
  | send_back(Tile)
  | skip_to(Day)

fn random_move(edit rng: random.Rng, schedule: Schedule, new_id: Str) -> Move {
  (Board { layout, today, turns }, requests) = (schedule.board, schedule.requests)
  grid = layout.grid
  delay = if rng.below(5) == 0 { 20 + rng.below(16) } else { rng.below(3) }
  (first, artist) = (today + delay, "{rng.below(9)}")
  free_days = days(first, first + 1 + rng.below(20)).filter(_ => rng.below(8) > 0)
  open = turns.keys().filter(tile => turns[tile].stage is :open)
  handed_in = turns.keys().filter(tile => turns[tile].stage is :handed_in)
  match rng.below(19) {
    0 | 1 | 2 if rng.choice(open) is some(tile) => :hand_in(tile)
    3 | 4 => :skip_to(today + 1 + rng.below(2) * rng.below(4))
    5 | 6 if not requests.is_empty() => :change_free_days(rng.below(requests.size), free_days)
    7 => :withdraw(requests.filter(request => request.artist == artist).map(request => request.id))
    8 if rng.choice(handed_in) is some(tile) => :approve(tile)
    9 if rng.choice(handed_in) is some(tile) => :send_back(tile)
    10 | 11 if rng.choice(open) is some(tile) =>
      :extend(tile, turns[tile].days.last - 1 + rng.below([5, 18][rng.below(2)]))
    12 if rng.choice(requests) is some(request) => :withdraw([request.id])
    else => {
      (x, y) = (rng.below(grid.columns), rng.below(grid.rows))
      (columns, rows) = (1 + rng.below(grid.columns - x), 1 + rng.below(grid.rows - y))
      :ask(TileRequest { id: new_id, artist, region: Region { x, y, columns, rows }, free_days })
    }
  }
}

fn random_grid(edit rng: random.Rng) -> Grid {
  Grid { columns: 3 + rng.below(3), rows: 3 + rng.below(2) }
}

// A crowded quilt begins with most of its tiles booked, so that turns have many neighbors.
fn random_schedule(edit rng: random.Rng, grid: Grid) -> Schedule {
  (review_days, is_crowded) = (each(0, 1 + rng.below(4)), each(false, true))
  start_count = 1 + rng.below(if is_crowded { 6 } else { 3 })
  starts = List.filled_by(start_count, _ => grid.tiles()[rng.below(grid.size())])
  var schedule =
    quilt_of(grid.columns, grid.rows, starts, turn_days: 1 + rng.below(3), review_days: review_days)
  if not is_crowded { return schedule }

  var tiles = grid.tiles()
  rng.shuffle(edit tiles)
  for Tile { x, y } in tiles {
    (first, artist) = (rng.below(12), "{rng.below(9)}")
    free_days = days(first, first + 29).filter(_ => rng.below(8) > 0)
    schedule.ask(artist, only(x, y), free_days, id: "{x},{y}") catch _ {}
  }

  schedule
}

// Returns the requests that have ended.
fn Move.play(self, edit schedule: Schedule) -> List<Ended> {
  var ended: Ended? = none
  match self {
    :ask(request) => schedule.add(request)
    :change_free_days(place, free_days) =>
      schedule.change_free_days(schedule.requests[place].id, free_days)
    :withdraw(ids) => return schedule.withdraw(ids)
    :extend(tile, day) => schedule.extend(tile, day)
    :hand_in(tile) if schedule.board.layout.review_days > 0 => schedule.hand_in(tile)
    :hand_in(tile) | :approve(tile) => ended = schedule.finish(tile)
    :send_back(tile) => ended = schedule.send_back(tile, "Too dark")
    :skip_to(day) => return schedule.begin_day(day)
  }

  if ended is some(one) { [one] } else { [] }
}

// It takes this many moves for most of the quilt to be finished.
test "whatever happens, every turn suits its artist and can open on time" (seed: u64) {
  grid = Grid { columns: 5, rows: 5 }
  var rng = random.new(seed)
  var schedule = random_schedule(edit rng, grid)
  for step in 0..500 {
    (before, move) = (copy schedule, random_move(edit rng, schedule, "{step}"))
    ended = move.play(edit schedule) catch _ {
      expect schedule == before
      continue
    }

    // A newcomer moves nobody, and makes no hole.
    if move is :ask(_) {
      expect before.board.turns.all((tile, turn) => schedule.board.turns.get(tile) == turn)
      old_holes = model.holes(grid, before.board.turns.keys())
      expect model.holes(grid, schedule.board.turns.keys()).all(hole => old_holes.has(hole))
    }

    if move is :skip_to(_) {
      expect schedule.requests.size + ended.size == before.requests.size
    }

    expect_sound(schedule)
    expect_no_hole_from_booking(before.board, schedule.board)
  }
}

test "once a request has had a turn, only its own new free days make it begin sooner" (seed: u64) {
  var rng = random.new(seed), last_given = Map<Text, Day>()
  var schedule = random_schedule(edit rng, random_grid(edit rng))
  for step in 0..150 {
    move = random_move(edit rng, schedule, "{step}")
    _ = move.play(edit schedule) catch _ { continue }
    if move is :change_free_days(place, _) {
      _ = last_given.swap_remove(schedule.requests[place].id)
    }

    for id, (_, turn) in schedule.bookings() {
      if last_given.get(id) is some(day) { expect turn.days.first >= day }
      last_given[id] = turn.days.first
    }
  }
}

// Whether the move itself takes this booked turn's days, whatever becomes of its neighbors.
fn Move.unbooks(self, before: Schedule, tile: Tile, turn: Turn) -> Bool {
  match self {
    :change_free_days(place, _) => before.requests[place].id == turn.request_id
    :withdraw(ids) => ids.has(turn.request_id)
    :skip_to(day) => turn.days.last < day
    :extend(other, last) => {
      var longer = copy before.board.turns[other]
      longer.days.last = last
      just_that = Map.of_pairs([(other, longer)])
      model.has_conflict(before.board.layout, just_that, tile, turn.artist, turn.days)
    }
    :ask(_) | :hand_in(_) | :approve(_) | :send_back(_) => false
  }
}

// The rules about holes and adjoining tiles come first. A quilt with two rows can have no hole.
test "a booked turn keeps its tile and days whenever a neighbor ends up due in time" (seed: u64) {
  var rng = random.new(seed)
  var schedule = random_schedule(edit rng, Grid { columns: 4 + rng.below(5), rows: 2 })
  for step in 0..90 {
    (before, move) = (copy schedule, random_move(edit rng, schedule, "{step}"))
    _ = move.play(edit schedule) catch _ { continue }
    Board { layout, turns, .. } = schedule.board
    for tile, turn in before.board.turns {
      if turn.stage is not :booked or move.unbooks(before, tile, turn) { continue }
      if schedule.board.adjoins_tile_of(tile, turn.artist) { continue }
      if layout.starts.has(tile) or model.has_support(layout, turns, tile, turn.days) {
        expect turns.get(tile) is some(later) and later.is_same_as(turn)
      }
    }
  }
}

fn refusal_of(change: fn() fails Refusal) -> Refusal? {
  change() catch refusal { return refusal }
  none
}

fn by_id(ended: [Ended]) -> List<Ended> { ended.sorted_by(it => it.request.id[..]) }

test "a schedule agrees with a plain model about who moves, who stays and who goes first" (
  seed: u64,
) {
  var rng = random.new(seed)
  var schedule = random_schedule(edit rng, random_grid(edit rng))
  layout = copy schedule.board.layout
  var plan = model.Plan { layout, turns: schedule.board.turns, requests: schedule.requests }
  for step in 0..90 {
    before = copy schedule.board
    match random_move(edit rng, schedule, "{step}") {
      :ask(request) => expect refusal_of(() => schedule.add(request)) == plan.add(request)
      :change_free_days(place, free_days) => {
        id = copy plan.requests[place].id
        refusal = refusal_of(() => schedule.change_free_days(id, free_days))
        expect refusal == plan.change_free_days(place, free_days)
      }
      :withdraw(ids) => expect by_id(schedule.withdraw(ids)) == by_id(plan.withdraw(ids))
      :extend(tile, day) =>
        expect refusal_of(() => schedule.extend(tile, day)) == plan.extend(tile, day)
      :hand_in(tile) if layout.review_days == 0 =>
        expect schedule.finish(tile) == plan.hand_in(tile)
      :hand_in(tile) => {
        schedule.hand_in(tile)
        expect plan.hand_in(tile) is none
      }
      :approve(tile) => expect schedule.finish(tile) == plan.approve(tile)
      :send_back(tile) =>
        expect schedule.send_back(tile, "{step}") == plan.send_back(tile, "{step}")
      :skip_to(day) => expect by_id(schedule.begin_day(day)) == by_id(plan.skip_to(day))
    }

    expect_sound(schedule)
    expect_no_hole_from_booking(before, schedule.board)
    expect schedule.board.turns == plan.turns
    expect schedule.requests == plan.requests
  }
}
