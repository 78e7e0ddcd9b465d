// Chooses a tile and days for each request that's waiting.
part gates, proofs/planner

import ./board { Board, Layout, Turn }
import ./calendar { Day, Days }
import ./grid { Region, Side, Tile }
import ./holes { Survey }

// A turn is booked at most this many days before it begins, or `turn_days` if that's more.
const booking_window = 28

// A waiting request. `runs` are the days that its turn could take, earliest first.
pub data Applicant { request_id: Text, artist: Text, region: Region, runs: List<Days> }

pub fn Applicant.only_on(self, tile: Tile) -> Applicant {
  if not @region.has(tile) { panic("a turn lies in its request's region") }
  Applicant { ..self, region: Region { x: tile.x, y: tile.y } }
}

pub spec fn Applicant.accepts(self, tile: Tile, turn: Turn) -> Bool {
  turn.request_id == @request_id
    and turn.artist == @artist
    and @region.has(tile)
    and @runs.has(turn.days)
}

pub spec fn are_distinct(applicants: [Applicant]) -> Bool {
  every i, one in applicants {
    every j, other in applicants { i == j or one.request_id != other.request_id }
  }
}

// The earlier turns stay. Each new one is what an applicant asked for, and no applicant gets two.
pub spec fn is_booked_for(board: Board, earlier: Board, applicants: [Applicant]) -> Bool {
  every tile, turn in earlier.turns { board.turns.get(tile) == turn }
    and every tile, turn in board.turns {
      earlier.turns.has(tile)
        or (turn.stage is :booked and any applicant in applicants { applicant.accepts(tile, turn) })
    }
    and every a, one in board.turns {
      every b, other in board.turns {
        a == b or earlier.turns.has(a) or earlier.turns.has(b) or one.request_id != other.request_id
      }
    }
}

// Books everyone who can be booked, in this order. Here and below, `shifted` has the tile that each
// shifted request's turn had.
pub fn book_all(edit board: Board, applicants: [Applicant], shifted: Map<Text, Tile> = Map()) {
  claim board.follows(old board) and board.today == old board.today
  claim board.keeps_open_turns_of(old board) and board.keeps_reviews_of(old board)
  claim if are_distinct(applicants) { is_booked_for(board, old board, applicants) }
  claim board.adds_no_hole_to(old board)

  var round = Round(board, applicants, shifted)
  round.book_in_order(edit board, _ => true)
}

// Makes those of these bookings that are allowed, which are by request. Any other applicant is
// booked only on a tile that one of them encloses.
pub fn book_exactly(
  edit board: Board,
  bookings: Map<Text, (Tile, Days)>,
  applicants: [Applicant],
  shifted: Map<Text, Tile>,
) {
  claim board.follows(old board) and board.today == old board.today
  claim board.keeps_open_turns_of(old board) and board.keeps_reviews_of(old board)
  claim if are_distinct(applicants) { is_booked_for(board, old board, applicants) }
  claim board.adds_no_hole_to(old board)

  narrowed = applicants.map(applicant => {
    (tile, days) = bookings.get(applicant.request_id) else return applicant
    Applicant { ..applicant.only_on(tile), runs: applicant.runs.filter(run => run == days) }
  })

  var round = Round(board, narrowed, shifted)
  round.book_in_order(edit board, applicant => bookings.has(applicant.request_id))
}

// Offers each of these tiles once, row by row, to the applicant who can begin on it soonest. The
// first of them wins a tie.
pub fn pass_on(
  edit board: Board,
  tiles: [Tile],
  applicants: [Applicant],
  shifted: Map<Text, Tile>,
) {
  claim board.follows(old board) and board.today == old board.today
  claim board.keeps_open_turns_of(old board) and board.keeps_reviews_of(old board)
  claim if are_distinct(applicants) { is_booked_for(board, old board, applicants) }
  claim board.adds_no_hole_to(old board)

  var round = Round(board, applicants, shifted)
  spec lined_up = round.queue
  for tile in tiles.sorted_by(tile => (tile.y, tile.x)) {
    invariant advances(old board, lined_up, board, round.queue)

    spec unclaimed = board
    spec unbooked = round.queue
    for (place, days) in takers_of(board, round.queue, tile) {
      invariant identical(board, unclaimed) and round.suits(board) and round.queue == unbooked

      if round.book(edit board, place, tile, days) { break }
    }
  }
}

fn Applicant.first_run_from(self, day: Day) -> Days? {
  claim if result is some(run) { @runs.has(run) }

  @runs.get(@runs.partition_point(run => run.first < day))
}

// An unclaimed tile that the picture can grow into from the day `ready`.
data Offer { tile: Tile, ready: Day, distance_from_start: Int }

fn Offer.new(layout: Layout, tile: Tile, ready: Day) -> Offer {
  distance_from_start = layout.starts.map(start => start.distance_to(tile)).min()
    else panic("a quilt has a starting tile")
  Offer { tile, ready, distance_from_start }
}

// The first day on which a turn could open here, if the turns that are booked keep their deadlines
// and are approved.
pub fn ready_day(board: Board, tile: Tile) -> Day? {
  if board.layout.starts.has(tile) { return board.today }
  days = Side.all.filter_map(side => {
    turn = try board.beside(tile, side)
    if turn.is_finished() { board.today } else { board.layout.review_until(turn.days) + 1 }
  })

  days.min()
}

fn offer_of(board: Board, tile: Tile) -> Offer? {
  if board.turns.has(tile) { return none }
  Offer(board.layout, tile, ready: try ready_day(board, tile))
}

fn earliest_run(board: Board, applicant: Applicant, offer: Offer) -> Days? {
  claim if result is some(days) {
    board.has_room_for(offer.tile, applicant.artist, days) and applicant.runs.has(days)
  }

  var days = try applicant.first_run_from(offer.ready)
  while not board.has_room_for(offer.tile, applicant.artist, days) {
    // Waiting helps only if what's in the way is a neighbor's turn.
    busy_until = try board.neighbors_busy_until(offer.tile, days)
    days = try applicant.first_run_from(busy_until + 1)
  }

  days
}

data Choice { offer: Offer, days: Days, fills_hole: Bool }

// The lowest is best.
fn Choice.rank(self) -> (Day, Bool, Int, Int, Int) {
  (@days.first, not @fills_hole, @offer.distance_from_start, @offer.tile.y, @offer.tile.x)
}

fn Choice.beats(self, best: Choice?) -> Bool { @rank() < (best else return true).rank() }

fn best_choice(board: Board, survey: Survey, applicant: Applicant, offers: [Offer]) -> Choice? {
  claim if result is some(choice) {
    board.has_room_for(choice.offer.tile, applicant.artist, choice.days)
      and survey.may_claim(choice.offer.tile)
      and applicant.region.has(choice.offer.tile)
      and applicant.runs.has(choice.days)
  }

  var best: Choice? = none
  for offer in offers {
    if not applicant.region.has(offer.tile) or not survey.may_claim(offer.tile) { continue }

    // Most offers would lose even on their earliest days, so their neighbors needn't be looked up.
    soonest = applicant.first_run_from(offer.ready) else continue
    var choice = Choice { offer, days: soonest, fills_hole: survey.is_hole(offer.tile) }
    if not choice.beats(best) { continue }

    choice.days = earliest_run(board, applicant, offer) else continue
    if choice.beats(best) { best = choice }
  }

  best
}

// An applicant, who has no use for the first `offers_seen` offers.
data Waiting { applicant: Applicant, offers_seen: Size = 0 }

// An artist draws one tile at a time, but may draw on another's review days.
fn keep_clear_of(edit queue: List<Waiting>, turn: Turn) {
  claim narrows_each(queue, old queue)

  for edit waiting in queue {
    if waiting.applicant.artist == turn.artist {
      waiting.applicant.runs.retain(run => not run.overlaps(turn.days))
    }
  }
}

// Leaves each applicant the runs that are near enough to book, and clear of their artist's turns.
fn line_up(board: Board, applicants: [Applicant]) -> List<Waiting> {
  claim is_within_reach(result, board)
  claim narrows_each(result, applicants.map(applicant => Waiting { applicant }))

  latest = board.today + max(booking_window, board.layout.turn_days)
  var queue = applicants.map(applicant => {
    runs = applicant.runs.filter(run => run.first <= latest)
    Waiting { applicant: Applicant { ..applicant, runs } }
  })

  for _, turn in board.turns {
    if not turn.is_finished() { keep_clear_of(edit queue, turn) }
  }

  queue
}

// A round of bookings. It has those who are still waiting, and a survey of the board as it stands.
data Round { queue: List<Waiting>, survey: Survey, gates: Gates }

fn Round.new(board: Board, applicants: [Applicant], shifted: Map<Text, Tile>) -> Round {
  claim result.suits(board)
  claim if are_distinct(applicants) { is_on_track(board, result.queue, board, applicants) }

  survey = Survey(board.layout.grid, board.turns.keys())
  Round { queue: line_up(board, applicants), gates: Gates(shifted, survey), survey }
}

// Books the applicant at this place in the queue. If that would enclose other tiles, it's done only
// if this one is a gate and they can all be booked too. Otherwise it returns false.
fn Round.book(edit self, edit board: Board, place: Size, tile: Tile, days: Days) -> Bool {
  proved require @suits(board)
  proved require place < @queue.size and @queue[place].applicant.fits(board, tile, days)
  claim @suits(board) and board.adds_no_hole_to(old board)
  claim advances(old board, old @queue, board, @queue)
  claim result or (identical(board, old board) and @queue == old @queue)

  if @survey.may_claim(tile) {
    book_from_queue(edit board, edit @queue, place, tile, days)
  } else if not @gates.book(edit board, edit @queue, place, tile, days) {
    return false
  }

  @survey = Survey(board.layout.grid, board.turns.keys())
  @gates.update(@survey)
  true
}

// Books the first applicant who can be booked, again and again, until nobody can. Those who aren't
// in line are booked only behind a gate.
//
// A booking can only make things easier on the four tiles beside it, and on a gate that it changes.
// So those are offered again, and an applicant who was passed over looks at just the offers that
// are new.
fn Round.book_in_order(edit self, edit board: Board, is_in_line: fn(Applicant) -> Bool) {
  proved require @suits(board)
  claim board.adds_no_hole_to(old board) and advances(old board, old @queue, board, @queue)

  grid = board.layout.grid
  var offers = grid.tiles().filter_map(tile => offer_of(board, tile))
  loop {
    booked = @book_first(edit board, offers, is_in_line) else break
    offers.append(Side.all.filter_map(side => offer_of(board, try grid.neighbor(booked, side))))
    offers.append(@gates.changed.filter_map(gate => offer_of(board, gate)))
  }
}

// Returns the tile that it booked.
fn Round.book_first(
  edit self,
  edit board: Board,
  offers: [Offer],
  is_in_line: fn(Applicant) -> Bool,
) -> Tile? {
  proved require @suits(board)
  claim @suits(board) and board.adds_no_hole_to(old board)
  claim advances(old board, old @queue, board, @queue)

  for place in 0..@queue.size {
    invariant identical(board, old board) and @suits(board) and narrows_each(@queue, old @queue)

    proof narrowing_advances(board, old @queue, @queue)
    spec unbooked = @queue
    Waiting { applicant, offers_seen } = @queue[place]
    if not is_in_line(applicant) { continue }
    for Choice { offer, days, .. } in @choices(board, applicant, offers[offers_seen..]) {
      invariant identical(board, old board) and @suits(board) and @queue == unbooked

      if @book(edit board, place, offer.tile, days) { return offer.tile }
    }

    @queue[place].offers_seen = offers.size
  }

  none
}

// The turns to try for an applicant, best first. Only a gate can fail, so the list ends with the
// best tile that encloses nothing.
fn Round.choices(self, board: Board, applicant: Applicant, offers: [Offer]) -> List<Choice> {
  claim every choice in result { applicant.fits(board, choice.offer.tile, choice.days) }

  best = best_choice(board, @survey, applicant, offers)
  var choices = @gates.choices(board, applicant, offers).filter(choice => choice.beats(best))
  if best is some(choice) { choices.push(choice) }
  choices
}

// The place in the queue of each applicant who could have this tile, and their days, soonest first.
fn takers_of(board: Board, queue: [Waiting], tile: Tile) -> List<(Size, Days)> {
  claim every (place, days) in result {
    place < queue.size and queue[place].applicant.fits(board, tile, days)
  }

  offer = offer_of(board, tile) else return []
  var takers = List<(Size, Days)>()
  for place, Waiting { applicant, .. } in queue {
    if not applicant.region.has(tile) { continue }
    takers.push((place, earliest_run(board, applicant, offer) else continue))
  }

  takers.sorted_by(((_, days)) => days.first)
}

fn book_from_queue(
  edit board: Board,
  edit queue: List<Waiting>,
  place: Size,
  tile: Tile,
  days: Days,
) {
  proved require is_within_reach(queue, board)
  proved require place < queue.size and queue[place].applicant.fits(board, tile, days)
  claim is_within_reach(queue, board)
  claim advances(old board, old queue, board, queue)
  claim if holes.encloses_nothing(board.layout.grid, (old board).turns.keys(), tile) {
    board.adds_no_hole_to(old board)
  }

  Applicant { request_id, artist, .. } = queue.remove(place).applicant
  turn = Turn { request_id, artist, days }
  keep_clear_of(edit queue, turn)
  board.book(tile, turn)
  proof one_booking_advances(old board, old queue, board, queue, place, tile)
  prove if holes.encloses_nothing(board.layout.grid, (old board).turns.keys(), tile) {
    board.adds_no_hole_to(old board)
  } by {
    holes.one_more_claimed(board.layout.grid, (old board).turns.keys(), board.turns.keys(), tile)
  }
}
