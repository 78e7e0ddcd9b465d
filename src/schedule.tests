import ./grid { Coordinate, Grid }

const whole_row = Region { x: 0, y: 0, columns: 4 }

fn at(x: Coordinate) -> Tile { Tile { x, y: 0 } }

fn only(x: Coordinate) -> Region { Region { x, y: 0 } }

// One row of four tiles, with two days for each turn.
fn row(starts: [Tile] = [at(0)]) -> Schedule {
  Schedule(Layout { grid: Grid { columns: 4, rows: 1 }, starts, turn_days: 2 }, 0)
}

// The request's id is the artist's name.
fn Schedule.ask(edit self, artist: Str, region: Region, first: Day = 0, last: Day = 30) {
  free_days = List.filled_by(last - first + 1, n => first + n)
  @add(TileRequest { id: artist, artist, region, free_days })
}

// Each tile's artist and first day, with * if its turn is open and ! if it's finished.
fn Schedule.shown(self) -> Text {
  tiles = @board.layout.grid.tiles().map(tile => {
    turn = @board.turns.get(tile) else return "-"
    mark = match turn.stage {
      :booked => ""
      :open => "*"
      :finished(_) => "!"
    }

    "{turn.artist}{turn.days.first}{mark}"
  })

  tiles.join(" ")
}

test "each turn opens on its day, once the one before is finished" {
  var schedule = row()
  for name in ["ana", "bia", "caio"] { schedule.ask(name, whole_row) }
  expect schedule.shown() == "ana0* bia2 caio4 -"
  expect schedule.finish(at(1)) is none
  expect schedule.finish(at(0))?.outcome == :finished(at(0), Days { first: 0, last: 1 })
  expect schedule.finish(at(0)) is none
  expect schedule.begin_day(2) == []
  expect schedule.shown() == "ana0! bia2* caio4 -"
}

test "only the artist who is asking can be booked for today" {
  var schedule = row()
  schedule.ask("ana", only(0))
  schedule.ask("bia", only(1), last: 2)
  expect schedule.shown() == "ana0* - - -"
  _ = schedule.finish(at(0))
  expect schedule.shown() == "ana0! bia1 - -"
}

test "a missed tile goes to the next in line" {
  var schedule = row()
  for name in ["ana", "bia"] { schedule.ask(name, only(0)) }
  expect schedule.begin_day(1) == []
  expect schedule.begin_day(2) is [Ended { outcome: :missed(_, _), .. }]
  expect schedule.shown() == "bia3 - - -"
}

test "a clock that's set back changes nothing" {
  var schedule = row()
  schedule.ask("ana", only(0))
  expect schedule.begin_day(-5) == []
  expect schedule.board.today == 0 and schedule.shown() == "ana0* - - -"
}

test "a missed deadline shifts a whole chain of turns, and each keeps its tile" {
  var schedule = row()
  for name in ["ana", "bia", "caio"] { schedule.ask(name, whole_row) }
  schedule.ask("davi", only(0))
  _ = schedule.begin_day(2)
  expect schedule.shown() == "davi3 bia5 caio7 -"
}

test "if nobody else wants a missed tile, the turns that depended on it move up" {
  var schedule = row()
  for name in ["ana", "bia", "caio"] { schedule.ask(name, whole_row) }
  _ = schedule.begin_day(2)
  expect schedule.shown() == "bia3 caio5 - -"
}

test "a turn that can't shift yet keeps its place in line" {
  var schedule = row()
  schedule.ask("ana", only(0))
  for name in ["bia", "caio"] { schedule.ask(name, only(1)) }
  _ = schedule.begin_day(2)
  expect schedule.shown() == "- - - -"
  schedule.ask("davi", only(0))
  expect schedule.shown() == "davi2* bia4 - -"
}

test "a turn with another finished neighbor doesn't shift" {
  var schedule = row([at(0), at(2)])
  schedule.ask("ana", only(0))
  schedule.ask("bia", only(1))
  schedule.ask("caio", only(2))
  _ = schedule.finish(at(2))
  _ = schedule.begin_day(2)
  expect schedule.shown() == "- bia2* caio0! -"
}

test "a turn that passed while the server was down is shifted, and not missed" {
  var schedule = row()
  for name in ["ana", "bia", "caio"] { schedule.ask(name, whole_row) }
  _ = schedule.finish(at(0))
  expect schedule.begin_day(5) == []
  expect schedule.shown() == "ana0! bia6 caio8 -"
}

test "a turn that began while the server was down opens late" {
  var schedule = row()
  schedule.ask("ana", only(0), first: 2)
  _ = schedule.begin_day(3)
  expect schedule.shown() == "ana2* - - -"
}
