// Plays random moves on a schedule, and checks its rules and its model after each.
import random
import ./board { Board, Turn }
import ./calendar { Day }
import ./grid { Grid, Region, Tile }
import ./model
import ./schedule { days, Ended, quilt_of, Refusal, Schedule, TileRequest }

pub type Move =
  | ask(TileRequest)
  | change_free_days(Size, List<Day>)
  | withdraw(List<Text>)
  | extend(Tile, Day)
  | hand_in(Tile)
  | approve(Tile)
  | send_back(Tile)
  | skip_to(Day)

fn random_move(edit rng: random.Rng, schedule: Schedule, new_id: Str) -> Move {
  (Board { layout, today, turns }, requests) = (schedule.board, schedule.requests)
  grid = layout.grid
  delay = if rng.below(5) == 0 { 20 + rng.below(16) } else { rng.below(3) }
  (first, artist) = (today + delay, "{rng.below(9)}")
  free_days = days(first, first + 1 + rng.below(20)).filter(_ => rng.below(8) > 0)
  open = turns.keys().filter(tile => turns[tile].stage is :open)
  handed_in = turns.keys().filter(tile => turns[tile].stage is :handed_in)
  match rng.below(19) {
    0 | 1 | 2 if rng.choice(open) is some(tile) => :hand_in(tile)
    3 | 4 => :skip_to(today + 1 + rng.below(2) * rng.below(4))
    5 | 6 if not requests.is_empty() => :change_free_days(rng.below(requests.size), free_days)
    7 => :withdraw(requests.filter(request => request.artist == artist).map(request => request.id))
    8 if rng.choice(handed_in) is some(tile) => :approve(tile)
    9 if rng.choice(handed_in) is some(tile) => :send_back(tile)
    10 | 11 if rng.choice(open) is some(tile) =>
      :extend(tile, turns[tile].days.last - 1 + rng.below([5, 18][rng.below(2)]))
    12 if rng.choice(requests) is some(request) => :withdraw([request.id])
    else => {
      (x, y) = (rng.below(grid.columns), rng.below(grid.rows))
      (columns, rows) = (1 + rng.below(grid.columns - x), 1 + rng.below(grid.rows - y))
      :ask(TileRequest { id: new_id, artist, region: Region { x, y, columns, rows }, free_days })
    }
  }
}

// Returns the requests that have ended.
pub fn Move.play(self, edit schedule: Schedule) -> List<Ended> {
  var ended: Ended? = none
  match self {
    :ask(request) => schedule.add(request)
    :change_free_days(place, free_days) =>
      schedule.change_free_days(schedule.requests[place].id, free_days)
    :withdraw(ids) => return schedule.withdraw(ids)
    :extend(tile, day) => schedule.extend(tile, day)
    :hand_in(tile) if schedule.board.layout.review_days > 0 => schedule.hand_in(tile)
    :hand_in(tile) | :approve(tile) => ended = schedule.finish(tile)
    :send_back(tile) => ended = schedule.send_back(tile, "Too dark")
    :skip_to(day) => return schedule.begin_day(day)
  }

  if ended is some(one) { [one] } else { [] }
}

fn random_grid(edit rng: random.Rng) -> Grid {
  Grid { columns: 3 + rng.below(3), rows: 3 + rng.below(2) }
}

// A crowded quilt begins with most of its tiles booked, so that turns have many neighbors.
fn random_schedule(edit rng: random.Rng, grid: Grid) -> Schedule {
  (review_days, is_crowded) = (each(0, 1 + rng.below(4)), each(false, true))
  start_count = 1 + rng.below(if is_crowded { 6 } else { 3 })
  starts = List.filled_by(start_count, _ => grid.tiles()[rng.below(grid.size())])
  var schedule =
    quilt_of(grid.columns, grid.rows, starts, turn_days: 1 + rng.below(3), review_days: review_days)
  if not is_crowded { return schedule }

  var tiles = grid.tiles()
  rng.shuffle(edit tiles)
  for Tile { x, y } in tiles {
    (first, artist) = (rng.below(12), "{rng.below(9)}")
    free_days = days(first, first + 29).filter(_ => rng.below(8) > 0)
    request = TileRequest { id: "{x},{y}", artist, region: Region { x, y }, free_days }
    schedule.add(request) catch _ {}
  }

  schedule
}

fn expect_sound(schedule: Schedule) {
  Board { layout, today, turns } = schedule.board
  expect schedule.bookings().size == turns.count((_, turn) => turn.stage is not :finished(_))
  for tile, turn in turns {
    if turn.stage is :finished(_) { continue }
    request = schedule.request(turn.request_id) else panic("a turn has no request")
    expect request.artist == turn.artist and model.is_inside(tile, request.region)
    booked_days = days(turn.days.first, turn.days.first + layout.turn_days - 1)
    due = turn.days.last + if turn.stage is :handed_in { layout.review_days } else { 0 }
    added_days = turn.days.count() - layout.turn_days
    expect (added_days == 0 or (turn.stage is not :booked and 0 < added_days <= 14))
      and today <= due
    expect booked_days.all(day => request.free_days.has(day))
    expect (turn.stage is :open | :handed_in) == (turn.days.first <= today)
    expect not model.has_conflict(layout, turns, tile, turn.artist, turn.days)
    expect layout.starts.has(tile) or model.has_support(layout, turns, tile, turn.days)
  }
}

// A release may leave a hole, but the turns that are then booked add none.
pub fn expect_no_hole_from_booking(before: Board, after: Board) {
  grid = before.layout.grid
  stayed = before.turns.keys().filter(tile => {
    (was, now) = (before.turns[tile], after.turns.get(tile) else return false)
    has_gained_days = was.stage is :open and was.days.first == now.days.first
    was.request_id == now.request_id and (was.days == now.days or has_gained_days)
  })

  left_by_releases = model.holes(grid, stayed)
  expect model.holes(grid, after.turns.keys()).all(hole => left_by_releases.has(hole))
}

// It takes this many moves for most of the quilt to be finished.
test "whatever happens, every turn suits its artist and can open on time" (seed: u64) {
  grid = Grid { columns: 5, rows: 5 }
  var rng = random.new(seed)
  var schedule = random_schedule(edit rng, grid)
  for step in 0..500 {
    (before, move) = (copy schedule, random_move(edit rng, schedule, "{step}"))
    ended = move.play(edit schedule) catch _ {
      expect schedule == before
      continue
    }

    // A newcomer moves nobody, and makes no hole.
    if move is :ask(_) {
      expect before.board.turns.all((tile, turn) => schedule.board.turns.get(tile) == turn)
      old_holes = model.holes(grid, before.board.turns.keys())
      expect model.holes(grid, schedule.board.turns.keys()).all(hole => old_holes.has(hole))
    }

    if move is :skip_to(_) {
      expect schedule.requests.size + ended.size == before.requests.size
    }

    expect_sound(schedule)
    expect_no_hole_from_booking(before.board, schedule.board)
  }
}

test "once a request has had a turn, only its own new free days make it begin sooner" (seed: u64) {
  var rng = random.new(seed), last_given = Map<Text, Day>()
  var schedule = random_schedule(edit rng, random_grid(edit rng))
  for step in 0..150 {
    move = random_move(edit rng, schedule, "{step}")
    _ = move.play(edit schedule) catch _ { continue }
    if move is :change_free_days(place, _) {
      _ = last_given.swap_remove(schedule.requests[place].id)
    }

    for id, (_, turn) in schedule.bookings() {
      if last_given.get(id) is some(day) { expect turn.days.first >= day }
      last_given[id] = turn.days.first
    }
  }
}

// Whether the move itself takes this booked turn's days, whatever becomes of its neighbors.
fn Move.unbooks(self, before: Schedule, tile: Tile, turn: Turn) -> Bool {
  match self {
    :change_free_days(place, _) => before.requests[place].id == turn.request_id
    :withdraw(ids) => ids.has(turn.request_id)
    :skip_to(day) => turn.days.last < day
    :extend(other, last) => {
      var longer = copy before.board.turns[other]
      longer.days.last = last
      just_that = Map.of_pairs([(other, longer)])
      model.has_conflict(before.board.layout, just_that, tile, turn.artist, turn.days)
    }
    :ask(_) | :hand_in(_) | :approve(_) | :send_back(_) => false
  }
}

// The rules about holes and adjoining tiles come first. A quilt with two rows can have no hole.
test "a booked turn keeps its tile and days whenever a neighbor ends up due in time" (seed: u64) {
  var rng = random.new(seed)
  var schedule = random_schedule(edit rng, Grid { columns: 4 + rng.below(5), rows: 2 })
  for step in 0..90 {
    (before, move) = (copy schedule, random_move(edit rng, schedule, "{step}"))
    _ = move.play(edit schedule) catch _ { continue }
    Board { layout, turns, .. } = schedule.board
    for tile, turn in before.board.turns {
      if turn.stage is not :booked or move.unbooks(before, tile, turn) { continue }
      if schedule.board.adjoins_tile_of(tile, turn.artist) { continue }
      if layout.starts.has(tile) or model.has_support(layout, turns, tile, turn.days) {
        expect turns.get(tile) is some(later) and later.is_same_as(turn)
      }
    }
  }
}

fn refusal_of(change: fn() fails Refusal) -> Refusal? {
  change() catch refusal { return refusal }
  none
}

fn by_id(ended: [Ended]) -> List<Ended> { ended.sorted_by(it => it.request.id[..]) }

test "a schedule agrees with a plain model about who moves, who stays and who goes first" (
  seed: u64,
) {
  var rng = random.new(seed)
  var schedule = random_schedule(edit rng, random_grid(edit rng))
  layout = copy schedule.board.layout
  var plan = model.Plan { layout, turns: schedule.board.turns, requests: schedule.requests }
  for step in 0..90 {
    before = copy schedule.board
    match random_move(edit rng, schedule, "{step}") {
      :ask(request) => expect refusal_of(() => schedule.add(request)) == plan.add(request)
      :change_free_days(place, free_days) => {
        id = copy plan.requests[place].id
        refusal = refusal_of(() => schedule.change_free_days(id, free_days))
        expect refusal == plan.change_free_days(place, free_days)
      }
      :withdraw(ids) => expect by_id(schedule.withdraw(ids)) == by_id(plan.withdraw(ids))
      :extend(tile, day) =>
        expect refusal_of(() => schedule.extend(tile, day)) == plan.extend(tile, day)
      :hand_in(tile) if layout.review_days == 0 =>
        expect schedule.finish(tile) == plan.hand_in(tile)
      :hand_in(tile) => {
        schedule.hand_in(tile)
        expect plan.hand_in(tile) is none
      }
      :approve(tile) => expect schedule.finish(tile) == plan.approve(tile)
      :send_back(tile) =>
        expect schedule.send_back(tile, "{step}") == plan.send_back(tile, "{step}")
      :skip_to(day) => expect by_id(schedule.begin_day(day)) == by_id(plan.skip_to(day))
    }

    expect_sound(schedule)
    expect_no_hole_from_booking(before, schedule.board)
    expect schedule.board.turns == plan.turns
    expect schedule.requests == plan.requests
  }
}
