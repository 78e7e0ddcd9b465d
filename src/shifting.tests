// Examples of replanning. Their helpers are in schedule.tests.
import random
import ./model
import ./random_moves { Move, expect_no_hole_from_booking }

// Who gets a released tile.

test "a missed tile goes to the next in line" {
  var schedule = quilt_of(4, 1)
  for name in ["ana", "bia"] { schedule.ask(name, only(0)) }
  expect schedule.begin_day(1) == []
  expect schedule.begin_day(2) is [Ended { outcome: :missed(_, _), .. }]
  expect schedule.shown() == "bia3 - - -"
}

test "a released starting tile isn't idle on a day when someone who wants it could begin" (
  seed: u64,
) {
  var rng = random.new(seed), schedule = quilt_of(4, 1)
  schedule.ask("ana", only(0))
  for artist in 0..rng.below(6) {
    first = rng.below(2) * rng.below(40) + rng.below(4)
    region = [only(0), only(1), whole_row][rng.below(3)]
    schedule.ask("{artist}", region, days(first, first + 1 + rng.below(6)))
  }

  wanting = schedule.requests[1..].filter(request => request.region.x == 0)
  given = schedule.bookings()
  if rng.below(2) == 0 { _ = schedule.begin_day(2) } else { _ = schedule.withdraw(["ana"]) }
  possible = List.filled_by(28, n => schedule.board.today + 1 + n).filter(day => {
    wanting.any(request => {
      is_sooner = given.get(request.id) is some((_, turn)) and day < turn.days.first
      request.free_days.has(day) and request.free_days.has(day + 1) and not is_sooner
    })
  })

  expect schedule.board.turns.get(at(0))?.days.first == possible.first()
}

test "tiles that are released together are offered by row, and then from the left" {
  starts = [at(0, 2), at(3), at(1)]
  var schedule = quilt_of(4, 3, starts)
  for artist, tile in starts { schedule.ask("{artist}", only(tile.x, tile.y), days(27, 30)) }

  for (name, first) in [("ana", 5), ("bia", 3), ("caio", 1)] {
    schedule.ask(name, Region { ..whole_row, rows: 3 }, days(first, 9))
  }

  _ = schedule.withdraw(["0", "1", "2"])
  expect schedule.shown() == "- caio1 - bia3 - - - - ana5 - - -"
}

test "a turn that needn't shift doesn't take a released tile" {
  var schedule = quilt_of(4, 1, [at(0), at(3)])
  schedule.ask("ana", only(0, 0), [2, 3], id: "0,0")
  schedule.ask("ana", only(3, 0), [4, 5], id: "3,0")
  schedule.ask("bia", whole_row, days(10, 11))
  schedule.ask("caio", only(0), days(1, 2))
  _ = schedule.withdraw(["0,0", "3,0"])
  expect schedule.shown() == "caio1 bia10 - -"
}

test "a released tile beside a turn that stays goes to whoever can begin soonest" {
  var schedule = quilt_of(4, 1)
  schedule.ask("ana", only(0, 0), [2, 3], id: "0,0")
  schedule.ask("bia", only(1), days(10, 11))
  schedule.ask("ana", only(2, 0), [12, 13], id: "2,0")
  for (name, x, first) in [("caio", 0, 1), ("dan", 2, 20), ("eva", 2, 14)] {
    schedule.ask(name, only(x), days(first, 30))
  }

  _ = schedule.withdraw(["0,0", "2,0"])
  expect schedule.shown() == "caio1 bia10 eva14 -"
}

test "a turn stays beside a released tile that its own artist could have begun on sooner" {
  var schedule = quilt_of(4, 1)
  schedule.ask("ana", only(0), days(18, 19))
  schedule.ask("bia", only(0, 0), [1, 2], id: "0,0")
  schedule.ask("bia", only(1, 0), [20, 21], id: "1,0")
  schedule.ask("caio", only(0), days(3, 4))
  _ = schedule.withdraw(["ana"])
  expect schedule.shown() == "caio3 bia20 - -"
}

test "withdrawing releases the tile" {
  var schedule = quilt_of(4, 1)
  for name in ["ana", "bia", "caio"] { schedule.ask(name, whole_row) }
  _ = schedule.withdraw(["bia"])
  expect schedule.shown() == "ana0* caio4 - -"
}

// Where shifted turns go.

test "a missed deadline shifts a whole chain of turns, and each keeps its tile" {
  var schedule = quilt_of(4, 1)
  for name in ["ana", "bia", "caio"] { schedule.ask(name, whole_row) }
  schedule.ask("davi", only(0))
  _ = schedule.begin_day(2)
  expect schedule.shown() == "davi3 bia5 caio7 -"
}

test "if nobody else wants a missed tile, the turns that depended on it move up" {
  var schedule = quilt_of(4, 1)
  for name in ["ana", "bia", "caio"] { schedule.ask(name, whole_row) }
  _ = schedule.begin_day(2)
  expect schedule.shown() == "bia3 caio5 - -"
}

test "a shifted turn is first in line for its tile, even ahead of an older request" {
  var schedule = quilt_of(4, 1)
  schedule.ask("ana", only(0))
  schedule.ask("bia", only(1), days(1, 2))
  schedule.ask("caio", only(1))
  schedule.change_free_days("bia", [5, 6])
  schedule.ask("davi", only(0))
  expect schedule.shown() == "ana0* caio2 - -"
  _ = schedule.begin_day(2)
  expect schedule.shown() == "davi3 caio5 - -"
}

test "a moved turn is first in line for its tile, though someone else would be in time" {
  var schedule = quilt_of(4, 1)
  schedule.ask("ana", only(0), days(2, 3))
  schedule.ask("bia", only(1), days(20, 23))
  schedule.ask("caio", only(0), days(1, 2))
  (first, shown) = each((19, "ana19 bia21 - -"), (300, "caio1 bia20 - -"))
  schedule.change_free_days("ana", [first, first + 1])
  expect schedule.shown() == shown
}

test "a turn that can't shift yet keeps its place in line" {
  var schedule = quilt_of(4, 1)
  schedule.ask("ana", only(0))
  for name in ["bia", "caio"] { schedule.ask(name, only(1)) }
  _ = schedule.begin_day(2)
  expect schedule.shown() == "- - - -"
  schedule.ask("davi", only(0))
  expect schedule.shown() == "davi2* bia4 - -"
}

test "a turn that would shift too far ahead waits, and holds no tile" {
  var schedule = quilt_of(4, 1)
  for name in ["ana", "bia"] { schedule.ask(name, whole_row, days(1, 99)) }
  schedule.change_free_days("ana", [27, 28])
  expect schedule.shown() == "ana27 - - -"
  schedule.change_free_days("ana", [300, 301])
  expect schedule.shown() == "bia3 - - -" and schedule.requests.size == 2
}

test "a turn that passed while the server was down is shifted, and not missed" {
  var schedule = quilt_of(4, 1)
  for name in ["ana", "bia", "caio"] { schedule.ask(name, whole_row) }
  _ = schedule.finish(at(0))
  expect schedule.begin_day(5) == []
  expect schedule.shown() == "ana0! bia6 caio8 -"
}

test "a withdrawal doesn't bring another turn forward, on any tile" {
  (region, caio_waits, shown) = each(
    (only(1), true, "caio1 bia20 - -"),
    (whole_row, true, "caio1 bia20 - -"),
    (whole_row, false, "bia20 - - -"),
  )
  var schedule = quilt_of(4, 1)
  schedule.ask("ana", only(0), days(18, 19))
  schedule.ask("bia", region, days(0, 21))
  if caio_waits { schedule.ask("caio", only(0), days(1, 2)) }
  expect schedule.shown() == "ana18 bia20 - -"
  _ = schedule.withdraw(["ana"])
  expect schedule.shown() == shown
}

test "a shifted request ends once it has no days left as late as its turn's" {
  var schedule = quilt_of(4, 1)
  schedule.ask("ana", only(0), days(18, 19))
  schedule.ask("bia", only(1), days(0, 21))
  schedule.change_free_days("ana", [25, 26])
  expect schedule.begin_day(19) == []
  expect schedule.begin_day(20).map(it => (it.request.id, it.outcome)) == [("bia", :unfilled)]
}

// Which turns new free days and more days shift.

test "new free days move a turn only if they have to" {
  var schedule = quilt_of(4, 1)
  for name in ["ana", "bia", "caio"] { schedule.ask(name, whole_row) }
  expect schedule.change_free_days("ana", [8, 9]) fails :turn_is_open
  expect schedule.change_free_days("bia", [8]) fails :too_few_days
  schedule.change_free_days("bia", [8, 9])
  expect schedule.shown() == "ana0* bia8 caio10 -"
  schedule.change_free_days("bia", [2, 3, 8, 9])
  expect schedule.shown() == "ana0* bia8 caio10 -"
}

test "new free days that rule out a turn's tile may get another, even today" {
  var schedule = quilt_of(4, 1, [at(0), at(3)])
  schedule.ask("ana", only(0))
  schedule.ask("bia", whole_row, days(2, 30))
  schedule.ask("caio", Region { x: 1, y: 0, columns: 3 }, days(2, 30))
  _ = schedule.withdraw(["bia"])
  expect schedule.shown() == "ana0* caio2 - -"
  schedule.change_free_days("caio", [0, 1])
  expect schedule.shown() == "ana0* - - caio0*"
}

test "more days shift a whole chain of turns, and each keeps its tile" {
  var schedule = quilt_of(4, 1)
  for name in ["ana", "bia", "caio"] { schedule.ask(name, whole_row) }
  schedule.ask("davi", only(1))
  schedule.extend(at(0), 2)
  expect schedule.shown() == "ana0* bia3 caio5 -"
}

test "more days shift a neighbor that doesn't depend on the turn, but only if it's in the way" {
  review_days = each(0, 3)
  var schedule = quilt_of(4, 1, [at(0), at(1)], review_days: review_days)
  schedule.ask("ana", only(0))
  schedule.ask("bia", only(1), days(8, 30))
  schedule.extend(at(0), 7 - review_days)
  expect schedule.shown() == "ana0* bia8 - -"
  schedule.extend(at(0), 8 - review_days)
  expect schedule.shown() == "ana0* bia9 - -"
}

test "more days shift their artist's next turn, though not for review days" {
  var schedule = quilt_of(4, 1, [at(0), at(3)], review_days: each(0, 3))
  schedule.ask("ana", only(0))
  schedule.ask("ana", only(3), days(4, 6), id: "next")
  schedule.extend(at(0), 3)
  expect schedule.shown() == "ana0* - - ana4"
  schedule.extend(at(0), 4)
  expect schedule.shown() == "ana0* - - ana5"
}

test "more days shift only as much of a chain as they have to" {
  var schedule = quilt_of(3, 1)
  schedule.ask("ana", only(0), days(0, 1))
  schedule.ask("bia", only(1), days(2, 9))
  schedule.ask("caio", only(2), days(10, 11))
  schedule.change_free_days("caio", days(0, 19))
  schedule.extend(at(0), 2)
  expect schedule.shown() == "ana0* bia3 caio10"
}

test "a turn that more days leave no room for waits, and can use the days of an early finish" {
  var schedule = quilt_of(4, 1)
  schedule.ask("ana", only(0))
  schedule.ask("bia", only(1), days(0, 3))
  schedule.extend(at(0), 2)
  expect schedule.shown() == "ana0* - - -"
  if each(true, false) {
    expect schedule.finish(at(0)) is not none and schedule.shown() == "ana0! bia2 - -"
  } else {
    expect schedule.begin_day(2).map(it => (it.request.id, it.outcome)) == [("bia", :unfilled)]
  }
}

test "more days push no turn over 28 days ahead" {
  var schedule = quilt_of(4, 1, turn_days: 20)
  for name in ["ana", "bia"] { schedule.ask(name, whole_row, days(0, 99)) }
  schedule.extend(at(0), 28)
  expect schedule.shown() == "ana0* - - -"
  expect schedule.begin_day(1) == [] and schedule.shown() == "ana0* bia29 - -"
}

// Which turns stay.

test "a turn with another finished neighbor doesn't shift" {
  var schedule = quilt_of(4, 1, [at(0), at(2)])
  schedule.ask("ana", only(0))
  schedule.ask("bia", only(1))
  schedule.ask("caio", only(2))
  _ = schedule.finish(at(2))
  _ = schedule.begin_day(2)
  expect schedule.shown() == "- bia2* caio0! -"
}

test "nobody else moves when a turn is moved earlier" {
  var schedule = quilt_of(2, 2)
  schedule.ask("ana", only(0), days(4, 5))
  schedule.ask("dan", only(0, 1), days(0, 19))
  schedule.ask("caio", only(1, 1), days(6, 9))
  schedule.ask("bia", only(1), days(6, 7))
  expect schedule.shown() == "ana4 bia6 dan6 caio8"
  schedule.change_free_days("ana", [2, 3])
  expect schedule.shown() == "ana2 bia6 dan6 caio8"
}

test "a turn stays through a neighbor's new days or an outage, if that one is still due in time" {
  var schedule = quilt_of(3, 1)
  schedule.ask("ana", only(0), days(2, 9))
  schedule.ask("bia", only(1), days(20, 21))
  schedule.change_free_days("bia", days(0, 21))
  (move, shown) = each(
    (Move.change_free_days(0, [3, 4]), "ana3 bia20 -"),
    (Move.skip_to(4), "ana5 bia20 -"),
    (Move.change_free_days(0, [19, 20]), "ana19 - -"),
  )
  _ = move.play(edit schedule)
  expect schedule.shown() == shown
}

test "a turn that has to shift doesn't push aside a neighbor that needn't" {
  var schedule = quilt_of(2, 2)
  schedule.ask("ana", only(0))
  schedule.ask("bia", only(1, 0), [2, 3, 8, 9, 10, 11])
  schedule.ask("caio", only(0, 1), [2, 3, 4])
  schedule.ask("dan", only(1, 1), [8, 9])
  schedule.extend(at(0), 2)
  expect schedule.shown() == "ana0* bia10 caio3 dan8"
}

test "a turn that has to shift doesn't push aside its artist's other one" {
  var schedule = quilt_of(3, 2)
  schedule.ask("ana", only(0))
  schedule.ask("bia", only(0, 1), [2, 3, 8, 9, 10, 11], id: "0,1")
  schedule.ask("caio", only(1, 0), [2, 3, 4])
  schedule.ask("bia", only(2, 0), [8, 9], id: "2,0")
  schedule.extend(at(0), 2)
  expect schedule.shown() == "ana0* caio3 bia8 bia10 - -"
}

test "a turn that an earlier build booked far ahead stays when its neighbor moves" {
  var schedule = quilt_of(4, 1)
  schedule.ask("ana", only(0), days(2, 3))
  schedule = schedule.with_distant_turn("bia", 1)
  schedule.change_free_days("ana", [5, 6])
  expect schedule.shown() == "ana5 bia300 - -"
}

test "a turn that walls in a hole stays, if its neighbor is still due in time" {
  walls = [at(0, 1), at(2, 1), at(0, 2), at(2, 2), at(1, 3)]
  var schedule = quilt_of(3, 4, [at(1)] + walls)
  schedule.ask("ana", only(1, 0), days(4, 5))
  schedule.ask("bia", only(1, 1), days(8, 9))
  schedule.ask("dan", only(1, 2), days(10, 11))
  for Tile { x, y } in walls { schedule.ask("{x}{y}", only(x, y), days(20, 30)) }
  _ = schedule.withdraw(["dan"])
  before = schedule.shown()
  expect before.starts_with("- ana4 - 0120 bia8 2120 0222 - 2222")
  schedule.change_free_days("ana", [5, 6])
  expect schedule.shown() == before.replace("ana4", "ana5")
}

// Which tiles may be enclosed.

const top = at(1, 0)
const center = at(1, 1)
const sides = [at(0, 1), at(2, 1), at(1, 2)]

// The top and the three other sides are starting tiles, and together they enclose the center.
fn empty_ring() -> Schedule { quilt_of(3, 3, [top] + sides) }

type Trigger = hand_in | missed_deadline | withdrawal | new_free_days | more_days

test "whatever sets off new bookings, they don't close a ring around an unclaimed tile" {
  var schedule = empty_ring()
  schedule.ask("ana", only(1, 0))
  schedule.ask("bia", only(0, 1), days(4, 30))
  schedule.ask("caio", only(2, 1), days(4, 30))
  schedule.ask("davi", only(1, 2))
  schedule.ask("eva", only(1, 0))

  // Davi's tile would close the ring. If Ana loses hers, Eva gets it, and so his still would.
  match each(Trigger.all) {
    :hand_in => expect schedule.finish(top) is not none
    :missed_deadline => expect schedule.begin_day(2).size == 1
    :withdrawal => expect schedule.withdraw(["ana"]).size == 1
    :new_free_days => schedule.change_free_days("bia", [8, 9])
    :more_days => schedule.extend(top, 5)
  }

  expect schedule.board.turns.size == 3
}

test "a surrounded tile whose turn more days leave no room for is a hole, until it's booked again" {
  var schedule = empty_ring()
  schedule.ask("ana", only(1, 0))
  schedule.ask("bia", only(1, 1), days(0, 3))
  for artist, Tile { x, y } in sides { schedule.ask("{artist}", only(x, y)) }

  before = copy schedule.board
  schedule.extend(top, 2)
  expect model.holes(before.layout.grid, schedule.board.turns.keys()) == [center]
  expect_no_hole_from_booking(before, schedule.board)
  schedule.change_free_days("bia", [8, 9])
  expect schedule.board.turns[center].artist == "bia"
}

// Ana has the top of a ring for days 4 and 5, Bia has its center, and Caio has the other three
// sides from day 20.
fn booked_ring(first: Day, last: Day, bia_wants: Region = only(1, 1)) -> Schedule {
  var schedule = empty_ring()
  schedule.ask("ana", only(1, 0), days(4, 5))
  schedule.ask("bia", bia_wants, days(first, last))
  for Tile { x, y } in sides {
    schedule.ask("caio", only(x, y), days(20, 25), id: "{x},{y}")
  }

  expect schedule.ring_shown() == "ana4 bia{first}"
  schedule
}

// The top and the center of a ring, whose other turns never move.
fn Schedule.ring_shown(self) -> Text {
  ["-", first, "-", "caio20", second, "caio22", "-", "caio24", "-"] =
    @shown().words().list()[..] else panic("Caio has moved: {@shown()}")
  "{first} {second}"
}

test "a released tile may enclose a shifted turn's, if that's booked again" {
  (bia_wants, dan_first, shown) = each(
    (only(1, 1), 6, "dan7 bia9"),
    // Bia could begin on the top soonest, but then nobody would have the center.
    (Region { x: 1, y: 0, rows: 2 }, 8, "dan8 bia10"),
  )
  var schedule = booked_ring(6, 15, bia_wants)
  schedule.ask("dan", only(1, 0), days(dan_first, 15))
  _ = schedule.begin_day(4)
  expect schedule.begin_day(6) is [Ended { outcome: :missed(_, _), .. }]
  expect schedule.ring_shown() == shown
}

test "a released tile stays unclaimed if the shifted turn that it would enclose has no days left" {
  var schedule = booked_ring(6, 7)
  schedule.ask("dan", only(1, 0), days(6, 15))
  _ = schedule.begin_day(4)
  expect schedule.begin_day(6).map(it => (it.request.id, it.outcome))
    is [("ana", :missed(_, _)), ("bia", :unfilled)]
  expect schedule.ring_shown() == "- -" and schedule.request("dan") is not none
}

test "someone else may book a shifted turn's tile, so that it can be enclosed" {
  var schedule = booked_ring(6, 7)
  for (name, region) in [("dan", only(1, 0)), ("eva", only(1, 1))] {
    schedule.ask(name, region, days(6, 15))
  }

  _ = schedule.withdraw(["ana"])
  expect schedule.ring_shown() == "dan6 eva8"
}

test "new free days and an outage may enclose a shifted turn's tile too" {
  var schedule = booked_ring(6, 30)
  schedule.change_free_days("ana", [6, 7, 9, 10])
  expect schedule.ring_shown() == "ana6 bia8"
  expect schedule.begin_day(8) == [] and schedule.ring_shown() == "ana9 bia11"
}

test "a shift doesn't enclose a tile that nobody had, even one that was a hole before" {
  var schedule = booked_ring(6, 7)
  _ = schedule.withdraw(["bia"])
  schedule.change_free_days("ana", [5, 6])
  expect schedule.ring_shown() == "- -"
}

test "a surrounded turn stays when its neighbor is put off, but is still due in time" {
  var schedule = booked_ring(8, 9)
  schedule.change_free_days("ana", [5, 6])
  expect schedule.ring_shown() == "ana5 bia8"
}
