// Slow, plain versions of the rules, which call nothing of the code that they check.
//
// Most are written from the words in NOTES.md and README.md. But those don't say how to find the
// turns that can stay. So `settle`, with its `next_attempt` and `Plan.book_first`, follows the same
// steps as the search in shifting.stet, and would share a mistake in them. random_moves.tests also
// checks which turns stay without using those steps.
import ./board { Layout, Turn }
import ./calendar { Day, Days }
import ./grid { Grid, Region, Tile }
import ./planner { Applicant }
import ./schedule { Ended, Note, Refusal, TileRequest }

pub fn steps_between(a: Tile, b: Tile) -> Int { (a.x - b.x).abs() + (a.y - b.y).abs() }

pub fn unclaimed(grid: Grid, claimed: [Tile]) -> List<Tile> {
  var tiles = List<Tile>()
  for y in 0..grid.rows {
    for x in 0..grid.columns {
      if not claimed.has(Tile { x, y }) { tiles.push(Tile { x, y }) }
    }
  }

  tiles
}

// Floods the quilt from its rim, and returns the unclaimed tiles that stay dry.
pub fn holes(grid: Grid, claimed: [Tile]) -> List<Tile> {
  var dry = unclaimed(grid, claimed)
  var wave = dry.filter(tile => not (0 < tile.x < grid.columns - 1 and 0 < tile.y < grid.rows - 1))
  while not wave.is_empty() {
    dry.retain(tile => not wave.has(tile))
    wave = dry.filter(tile => wave.any(wet => steps_between(tile, wet) == 1))
  }

  dry
}

pub fn enclosed_by(grid: Grid, claimed: [Tile], tile: Tile) -> List<Tile> {
  before = holes(grid, claimed)
  holes(grid, claimed + [tile]).filter(hole => not before.has(hole))
}

pub fn is_inside(tile: Tile, region: Region) -> Bool {
  0 <= tile.x - region.x < region.columns and 0 <= tile.y - region.y < region.rows
}

// Whether a tile beside this one is finished, or its review ends before these days.
pub fn has_support(layout: Layout, turns: Map<Tile, Turn>, tile: Tile, days: Days) -> Bool {
  turns.any((other, turn) => {
    steps_between(tile, other) == 1
      and (turn.stage is :finished(_) or turn.days.last + layout.review_days < days.first)
  })
}

// Whether a turn on any other tile rules this one out. Review days count only between neighbors.
pub fn has_conflict(
  layout: Layout,
  turns: Map<Tile, Turn>,
  tile: Tile,
  artist: Str,
  days: Days,
) -> Bool {
  turns.any((other, turn) => {
    review = if steps_between(tile, other) == 1 { layout.review_days } else { 0 }
    is_apart = turn.stage is :finished(_)
      or turn.days.last + review < days.first
      or days.last + review < turn.days.first
    match steps_between(tile, other) {
      0 => false
      1 => turn.artist == artist or not is_apart
      else => turn.artist == artist and not is_apart
    }
  })
}

// Bookings as they're being made. `shifted` has the tile that each request has just lost.
data Round {
  layout: Layout,
  turns: Map<Tile, Turn>,
  queue: List<Applicant>,
  shifted: Map<Text, Tile>,
}

// The earliest turn on each tile that this applicant could have but for holes, best first.
fn Round.options(self, place: Size) -> List<(Tile, Turn)> {
  Applicant { request_id, artist, region, runs, .. } = @queue[place]
  (grid, starts, claimed) = (@layout.grid, @layout.starts, @turns.keys())
  options = unclaimed(grid, claimed).filter(tile => is_inside(tile, region)).filter_map(tile => {
    days = try runs.first_where(run => {
      (starts.has(tile) or has_support(@layout, @turns, tile, run))
        and not has_conflict(@layout, @turns, tile, artist, run)
    })

    (tile, Turn { request_id, artist, days })
  })

  options.sorted_by(((tile, turn)) => {
    distances = starts.map(start => steps_between(start, tile)).sorted()
    (turn.days.first, not holes(grid, claimed).has(tile), distances[0])
  })
}

// Makes this booking, unless it encloses a tile that isn't a shifted turn's or isn't booked again.
fn Round.book(edit self, place: Size, tile: Tile, turn: Turn) -> Bool {
  var after = copy self
  after.turns[tile] = turn
  _ = after.queue.remove(place)
  enclosed = enclosed_by(@layout.grid, @turns.keys(), tile)
  if not enclosed.all(hole => @shifted.values().has(hole)) { return false }

  // A shifted turn is first in line for its own tile, and then anyone may have one.
  for _ in enclosed {
    is_booked = after.book_first((id, at) => enclosed.has(at) and @shifted.get(id) == at)
      or after.book_first((_, at) => enclosed.has(at))
    if not is_booked { return false }
  }

  self = after
  true
}

// Books the first applicant who can be booked on a tile that they're `allowed`.
fn Round.book_first(edit self, allowed: fn(Str, Tile) -> Bool) -> Bool {
  for place in 0..@queue.size {
    for (tile, turn) in @options(place) {
      if allowed(turn.request_id, tile) and @book(place, tile, turn) { return true }
    }
  }

  false
}

// The turns that a board should have once these applicants are booked.
pub fn book_all(
  layout: Layout,
  turns: Map<Tile, Turn>,
  queue: [Applicant],
  shifted: Map<Text, Tile> = Map(),
) -> Map<Tile, Turn> {
  var round = Round { layout, turns, queue, shifted }
  while round.book_first((_, _) => true) {}
  round.turns
}

// All that a Schedule holds. During a change, `shifted` has the tile that each request has lost,
// and `released` has the tiles that were missed, rejected or withdrawn.
pub data Plan {
  layout: Layout,
  today: Day = 0,
  turns: Map<Tile, Turn> = Map(),
  requests: List<TileRequest> = [],
  shifted: Map<Text, Tile> = Map(),
  released: List<Tile> = [],
}

fn Plan.tile_of(self, id: Str) -> Tile? {
  @turns.keys().first_where(tile => @turns[tile].request_id == id)
}

// Each run of free days that could hold a turn. Only the one who is asking may begin today.
fn Plan.runs_of(self, request: TileRequest, is_asking: Bool) -> List<Days> {
  length = @layout.turn_days
  request.free_days.sorted()
    .filter(first => first > @today or (first == @today and is_asking))
    .filter(first => first >= (request.not_before else first))
    .filter(first => List.filled_by(length, n => first + n).all(day => request.free_days.has(day)))
    .map(first => Days { first, last: first + length - 1 })
}

fn Plan.refusal(self, request: TileRequest, is_asking: Bool) -> Refusal? {
  if @runs_of(request, is_asking).is_empty() { return :too_few_days }
  wanted = unclaimed(@layout.grid, []).filter(tile => is_inside(tile, request.region))
  is_hopeless = wanted.all(tile => @turns.any((other, turn) => {
    (other == tile and turn.stage is :finished(_))
      or (steps_between(tile, other) <= 1 and turn.artist == request.artist)
  }))

  if is_hopeless { :no_tile_left } else { none }
}

// Days that are past needn't be remembered, since no turn can begin before them.
fn Plan.shift(edit self, tile: Tile) {
  Turn { request_id, days, .. } = copy @turns[tile]
  for edit request in @requests {
    if request.id == request_id and days.last >= @today { request.not_before = days.first }
  }

  @shifted[request_id] = tile
  _ = @turns.swap_remove(tile)
}

// The booked turns that no neighbor would be finished in time for, once all such turns had gone.
fn Plan.stranded(self) -> List<Tile> {
  var left = copy @turns
  while left.keys().first_where(tile => {
    left[tile].stage is :booked
      and not @layout.starts.has(tile)
      and not has_support(@layout, left, tile, left[tile].days)
  }) is some(tile) {
    _ = left.swap_remove(tile)
  }

  @turns.keys().filter(tile => not left.has(tile))
}

// The requests that have no turn, oldest first, with the days that are near enough to book.
fn Plan.queue(self, asking: Str) -> List<Applicant> {
  @requests.filter(request => @tile_of(request.id) is none).map(request => {
    TileRequest { id, artist, region, .. } = request
    runs = @runs_of(request, id == asking)
      .filter(run => run.first - @today <= 28 or run.first - @today <= @layout.turn_days)
    Applicant { request_id: id, artist, region, runs }
  })
}

// Gives the tile to whoever can begin on it soonest. On a tie, one who was waiting wins, and then
// the oldest.
fn Plan.offer(edit self, tile: Tile) {
  queue = @queue("").sorted_by(applicant => @shifted.has(applicant.request_id))
  var round = Round { layout: @layout, turns: @turns, queue, shifted: @shifted }
  var bids = List<(Size, Turn)>()
  for place in 0..queue.size {
    for (at, turn) in round.options(place) {
      if at == tile { bids.push((place, turn)) }
    }
  }

  for (place, turn) in bids.sorted_by(((_, turn)) => turn.days.first) {
    if round.book(place, tile, turn) { break }
  }

  @turns = round.turns
}

// The stranded turns that are to stay, for sure or on the off chance, and the new turns to make
// first.
data Attempt { sure: Set<Tile> = Set(), unsure: Set<Tile> = Set(), first: Map<Tile, Turn> = Map() }

// What to try after an attempt that ended with these turns.
fn Plan.next_attempt(self, outcome: Map<Tile, Turn>) -> Attempt {
  var next = Attempt {}, staying = Map<Tile, Turn>()
  open_holes = holes(@layout.grid, @turns.keys()).filter(hole => not outcome.has(hole))
  for tile in @stranded().sorted_by(tile => @turns[tile].days.first) {
    Turn { artist, days, .. } = @turns[tile]
    is_in_time = [outcome, staying].any(turns => has_support(@layout, turns, tile, days))
    adjoins_own = outcome.any((at, turn) => steps_between(at, tile) == 1 and turn.artist == artist)
    if is_in_time and not adjoins_own {
      next.sure.add(tile)
      staying[tile] = @turns[tile]
    } else if is_in_time or open_holes.any(hole => steps_between(hole, tile) == 1) {
      next.unsure.add(tile)
    }
  }

  // Going back in time, each new turn comes first if it's in time for a neighbor that's wanted.
  var wanted = next.sure.union(next.unsure).map(tile => (tile, @turns[tile].days))
  for at in outcome.keys().sorted_by(at => -outcome[at].days.first) {
    turn = outcome[at]
    if @turns.get(at) is some(was) and was.request_id == turn.request_id and was.days == turn.days {
      continue
    }

    if wanted.any(((tile, days)) => has_support(@layout, Map.of_pairs([(at, turn)]), tile, days)) {
      next.first[at] = turn
      wanted.push((at, turn.days))
    }
  }

  next
}

// Plans again and again, until no more of the stranded turns can stay.
fn Plan.settle(edit self, asking: Str = "") {
  var attempt = Attempt {}, tried = List<Attempt>()
  loop {
    var trial = copy self
    kept = attempt.sure.union(attempt.unsure)
    for tile in @stranded() {
      if not kept.has(tile) { trial.shift(tile) }
    }

    trial.book_first(attempt.first, asking)
    trial.book_everyone(asking)
    failed = Set.of(trial.stranded())
    if failed.has_any(attempt.unsure) {
      attempt.unsure = attempt.unsure.difference(failed)
    } else if not failed.is_empty() {
      attempt.sure = attempt.sure.difference(failed)
    } else {
      attempt = @next_attempt(trial.turns)
      if kept.has_all(attempt.sure.union(attempt.unsure)) or tried.has(attempt) {
        self = trial
        break
      }

      tried.push(attempt)
    }
  }

  for _, edit turn in @turns {
    if turn.stage is :booked and turn.days.first <= @today { turn.stage = :open }
  }
}

// Books these turns if it can, and anyone else just on the tiles that they enclose.
fn Plan.book_first(edit self, first: Map<Tile, Turn>, asking: Str) {
  queue = @queue(asking).map(applicant => {
    tile = first.keys().first_where(at => first[at].request_id == applicant.request_id)
      else return applicant
    runs = applicant.runs.filter(run => run == first[tile].days)
    Applicant { ..applicant, region: Region { x: tile.x, y: tile.y }, runs }
  })

  var round = Round { layout: @layout, turns: @turns, queue, shifted: @shifted }
  while round.book_first((id, at) => first.get(at)?.request_id == id) {}
  @turns = round.turns
}

fn Plan.book_everyone(edit self, asking: Str) {
  for tile in unclaimed(@layout.grid, []) {
    if @released.has(tile) { @offer(tile) }
  }

  @released.clear()

  // Those who were shifted are first in line, each for just the tile that they had.
  first_in_line = @queue(asking).filter_map(applicant => {
    tile = try @shifted.get(applicant.request_id)
    Applicant { ..applicant, region: Region { x: tile.x, y: tile.y } }
  })

  others = @queue(asking).filter(applicant => not @shifted.has(applicant.request_id))
  @turns = book_all(@layout, @turns, first_in_line + others, @shifted)

  // Whoever is still waiting is then back in their old place, for their whole region.
  @turns = book_all(@layout, @turns, @queue(asking), @shifted)
  @shifted.clear()
}

fn Plan.take_request(edit self, id: Str) -> TileRequest {
  @requests.remove(@requests.find_where(request => request.id == id) else panic("it has ended"))
}

pub fn Plan.add(edit self, request: TileRequest) -> Refusal? {
  if @refusal(request, true) is some(refusal) { return refusal }
  @requests.push(request)
  @settle(request.id)
  none
}

pub fn Plan.change_free_days(edit self, place: Size, free_days: [Day]) -> Refusal? {
  changed = TileRequest { ..@requests[place], free_days, not_before: none }
  (held, runs) = (@tile_of(changed.id), @runs_of(changed, true))
  if held is some(tile) and @turns[tile].stage is not :booked { return :turn_is_open }
  if runs.is_empty() { return :too_few_days }
  if held is some(tile) and not runs.has(@turns[tile].days) { @shift(tile) }
  @requests[place] = changed
  @settle(changed.id)
  none
}

pub fn Plan.withdraw(edit self, ids: [Text]) -> List<Ended> {
  var ended = List<Ended>()
  for id in ids {
    request = @take_request(id)
    tile = @tile_of(id) else continue
    @released.push(tile)
    if @turns[tile].stage is not :booked {
      ended.push(Ended { request, outcome: :withdrawn(tile, @turns[tile].days) })
    }
  }

  @turns.retain((_, turn) => not ids.has(turn.request_id))
  @settle()
  ended
}

pub fn Plan.extend(edit self, tile: Tile, last_day: Day) -> Refusal? {
  Days { first, last } = @turns[tile].days
  if last_day < last or last_day - first + 1 > @layout.turn_days + 14 { return :bad_last_day }
  if last_day == last { return none }
  @turns[tile].days.last = last_day

  // Each turn that couldn't be booked now, because of this one alone, shifts.
  just_this = Map.of_pairs([(tile, @turns[tile])])
  for other, turn in copy @turns {
    if turn.stage is :booked and has_conflict(@layout, just_this, other, turn.artist, turn.days) {
      @shift(other)
    }
  }

  @settle()
  none
}

fn Plan.finish_on(edit self, tile: Tile, day: Day) -> Ended {
  turn = copy @turns[tile]
  @turns[tile].stage = :finished(day)
  Ended { request: @take_request(turn.request_id), outcome: :finished(tile, turn.days) }
}

pub fn Plan.hand_in(edit self, tile: Tile) -> Ended? {
  if @layout.review_days == 0 { return @approve(tile) }
  @turns[tile].stage = :handed_in
  @settle()
  none
}

pub fn Plan.approve(edit self, tile: Tile) -> Ended {
  ended = @finish_on(tile, @today)
  @settle()
  ended
}

pub fn Plan.send_back(edit self, tile: Tile, note: Note) -> Ended? {
  turn = copy @turns[tile]
  for edit request in @requests {
    if request.id == turn.request_id { request.note = note }
  }

  if @today <= turn.days.last {
    @turns[tile].stage = :open
    return none
  }

  _ = @turns.swap_remove(tile)
  @released.push(tile)
  ended = Ended { request: @take_request(turn.request_id), outcome: :rejected(tile, turn.days) }
  @settle()
  ended
}

// The server sees none of the days between.
pub fn Plan.skip_to(edit self, today: Day) -> List<Ended> {
  @today = today
  var ended = List<Ended>()
  for tile, turn in copy @turns {
    review_until = turn.days.last + @layout.review_days
    if turn.stage is :handed_in and review_until < today {
      ended.push(@finish_on(tile, review_until))
    }
  }

  for tile, turn in copy @turns {
    if turn.days.last >= today { continue }
    if turn.stage is :booked { @shift(tile) }
    if turn.stage is :open {
      _ = @turns.swap_remove(tile)
      @released.push(tile)
      request = @take_request(turn.request_id)
      ended.push(Ended { request, outcome: :missed(tile, turn.days) })
    }
  }

  @settle()
  for request in copy @requests {
    if @tile_of(request.id) is none and @refusal(request, false) is not none {
      ended.push(Ended { request: @take_request(request.id), outcome: :unfilled })
    }
  }

  ended
}
