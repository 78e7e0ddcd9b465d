// Chooses a tile and days for each request that's waiting.
part proofs/planner

import ./board { Board, Turn }
import ./calendar { Day, Days }
import ./grid { Region, Side, Tile }
import ./holes { Survey }

// A turn is booked at most this many days before it begins, or `turn_days` if that's more.
const booking_window = 28

// A waiting request. `runs` are the days that its turn could take, earliest first. A reserve is
// booked only on a tile that another's booking encloses.
pub data Applicant {
  request_id: Text,
  artist: Text,
  region: Region,
  runs: List<Days>,
  is_reserve: Bool = false,
}

pub fn Applicant.only_on(self, tile: Tile) -> Applicant {
  if not @region.has(tile) { panic("a turn lies in its request's region") }
  Applicant { ..self, region: Region { x: tile.x, y: tile.y } }
}

pub spec fn Applicant.accepts(self, tile: Tile, turn: Turn) -> Bool {
  turn.request_id == @request_id
    and turn.artist == @artist
    and @region.has(tile)
    and @runs.has(turn.days)
}

pub spec fn are_distinct(applicants: [Applicant]) -> Bool {
  every i, one in applicants {
    every j, other in applicants { i == j or one.request_id != other.request_id }
  }
}

// The earlier turns stay. Each new one is what an applicant asked for, and no applicant gets two.
pub spec fn is_booked_for(board: Board, earlier: Board, applicants: [Applicant]) -> Bool {
  every tile, turn in earlier.turns { board.turns.get(tile) == turn }
    and every tile, turn in board.turns {
      earlier.turns.has(tile)
        or (turn.stage is :booked and any applicant in applicants { applicant.accepts(tile, turn) })
    }
    and every a, one in board.turns {
      every b, other in board.turns {
        a == b or earlier.turns.has(a) or earlier.turns.has(b) or one.request_id != other.request_id
      }
    }
}

fn Applicant.first_run_from(self, day: Day) -> Days? {
  claim if result is some(run) { @runs.has(run) }

  @runs.get(@runs.partition_point(run => run.first < day))
}

// An unclaimed tile that the picture can grow into from the day `ready`.
data Offer { tile: Tile, ready: Day, distance_from_start: Int }

// The first day on which a turn could open here, if the turns that are booked keep their deadlines
// and are approved.
pub fn ready_day(board: Board, tile: Tile) -> Day? {
  if board.layout.starts.has(tile) { return board.today }
  days = Side.all.filter_map(side => {
    turn = try board.beside(tile, side)
    if turn.is_finished() { board.today } else { board.layout.review_until(turn.days) + 1 }
  })

  days.min()
}

fn offer_of(board: Board, tile: Tile) -> Offer? {
  if board.turns.has(tile) { return none }
  ready = try ready_day(board, tile)
  distance_from_start = board.layout.starts.map(start => start.distance_to(tile)).min()
    else panic("a quilt has a starting tile")
  Offer { tile, ready, distance_from_start }
}

fn earliest_run(board: Board, applicant: Applicant, offer: Offer) -> Days? {
  claim if result is some(days) {
    board.has_room_for(offer.tile, applicant.artist, days) and applicant.runs.has(days)
  }

  var days = try applicant.first_run_from(offer.ready)
  while not board.has_room_for(offer.tile, applicant.artist, days) {
    // Waiting helps only if what's in the way is a neighbor's turn.
    busy_until = try board.neighbors_busy_until(offer.tile, days)
    days = try applicant.first_run_from(busy_until + 1)
  }

  days
}

data Choice { offer: Offer, days: Days, fills_hole: Bool }

// The lowest is best.
fn Choice.rank(self) -> (Day, Bool, Int, Int, Int) {
  (@days.first, not @fills_hole, @offer.distance_from_start, @offer.tile.y, @offer.tile.x)
}

fn Choice.beats(self, best: Choice?) -> Bool { @rank() < (best else return true).rank() }

fn best_choice(board: Board, survey: Survey, applicant: Applicant, offers: [Offer]) -> Choice? {
  claim if result is some(choice) {
    board.has_room_for(choice.offer.tile, applicant.artist, choice.days)
      and survey.may_claim(choice.offer.tile)
      and applicant.region.has(choice.offer.tile)
      and applicant.runs.has(choice.days)
  }

  var best: Choice? = none
  for offer in offers {
    if not applicant.region.has(offer.tile) or not survey.may_claim(offer.tile) { continue }

    // Most offers would lose even on their earliest days, so their neighbors needn't be looked up.
    soonest = applicant.first_run_from(offer.ready) else continue
    var choice = Choice { offer, days: soonest, fills_hole: survey.is_hole(offer.tile) }
    if not choice.beats(best) { continue }

    choice.days = earliest_run(board, applicant, offer) else continue
    if choice.beats(best) { best = choice }
  }

  best
}

// An applicant, who has no use for the first `offers_seen` offers.
data Waiting { applicant: Applicant, offers_seen: Size = 0 }

// An artist draws one tile at a time, but may draw on another's review days.
fn keep_clear_of(edit queue: List<Waiting>, turn: Turn) {
  claim narrows_each(queue, old queue)

  for edit waiting in queue {
    if waiting.applicant.artist == turn.artist {
      waiting.applicant.runs.retain(run => not run.overlaps(turn.days))
    }
  }
}

// Leaves each applicant the runs that are near enough to book, and clear of their artist's turns.
fn line_up(board: Board, applicants: [Applicant]) -> List<Waiting> {
  claim is_within_reach(result, board)
  claim narrows_each(result, applicants.map(applicant => Waiting { applicant }))

  latest = board.today + max(booking_window, board.layout.turn_days)
  var queue = applicants.map(applicant => {
    runs = applicant.runs.filter(run => run.first <= latest)
    Waiting { applicant: Applicant { ..applicant, runs } }
  })

  for _, turn in board.turns {
    if not turn.is_finished() { keep_clear_of(edit queue, turn) }
  }

  queue
}

// A gate is a tile that would enclose others, all of them tiles that shifted turns have just lost.
// `shifted` has those by request, and `pockets` has the tiles behind each gate.
data Gates {
  shifted: Map<Text, Tile>,
  lost: Set<Tile>,
  pockets: Map<Tile, Set<Tile>> = Map(),

  // The gates and first days that are known to leave a tile unclaimed, whoever has them.
  hopeless: Set<(Tile, Day)> = Set(),
}

fn Gates.new(shifted: Map<Text, Tile>) -> Gates {
  Gates { shifted, lost: Set.of(shifted.values()) }
}

// Returns the gates that are new, or now have other tiles behind them.
fn Gates.update(edit self, survey: Survey) -> List<Tile> {
  earlier = replace(edit @pockets, survey.gates_to(@lost))
  changed = @pockets.keys().filter(gate => earlier.get(gate) != @pockets.get(gate))
  @hopeless.retain(((gate, _)) => not changed.has(gate))
  changed
}

// The applicant's earliest turn on each gate that's among these offers, best first.
fn Gates.choices(self, board: Board, applicant: Applicant, offers: [Offer]) -> List<Choice> {
  claim every choice in result { applicant.fits(board, choice.offer.tile, choice.days) }

  choices = @pockets.filter_map((gate, _) => {
    if not applicant.region.has(gate) or not offers.any(it => it.tile == gate) { return none }
    offer = try offer_of(board, gate)
    Choice { offer, days: try earliest_run(board, applicant, offer), fills_hole: false }
  })

  choices.sorted_by(choice => choice.rank())
}

// Books the first applicant who can be booked, again and again, until nobody can.
//
// A booking can only make things easier on the four tiles beside it, and on a gate that it changes.
// So those are offered again, and an applicant who was passed over looks at just the offers that
// are new.
pub fn book_all(edit board: Board, applicants: [Applicant], shifted: Map<Text, Tile> = Map()) {
  claim board.follows(old board) and board.today == old board.today
  claim board.keeps_open_turns_of(old board) and board.keeps_reviews_of(old board)
  claim if are_distinct(applicants) { is_booked_for(board, old board, applicants) }
  claim board.adds_no_hole_to(old board)

  grid = board.layout.grid
  var queue = line_up(board, applicants), gates = Gates(shifted)
  var offers = grid.tiles().filter_map(tile => offer_of(board, tile))
  spec lined_up = queue
  prove if are_distinct(applicants) { is_on_track(board, queue, board, applicants) }
  loop {
    invariant is_within_reach(queue, board) and board.adds_no_hole_to(old board)
    invariant advances(old board, lined_up, board, queue)

    survey = Survey(grid, board.turns.keys())
    offers.append(gates.update(survey).filter_map(gate => offer_of(board, gate)))
    tile = book_first(edit board, edit queue, survey, edit gates, offers) else break
    offers.append(Side.all.filter_map(side => offer_of(board, try grid.neighbor(tile, side))))
  }
}

// Returns the tile that it booked.
fn book_first(
  edit board: Board,
  edit queue: List<Waiting>,
  survey: Survey,
  edit gates: Gates,
  offers: [Offer],
) -> Tile? {
  proved require is_within_reach(queue, board)
  proved require every tile: Tile {
    if survey.may_claim(tile) {
      holes.encloses_nothing(board.layout.grid, board.turns.keys(), tile)
    }
  }

  claim is_within_reach(queue, board) and board.adds_no_hole_to(old board)
  claim advances(old board, old queue, board, queue)

  for place in 0..queue.size {
    invariant identical(board, old board) and narrows_each(queue, old queue)

    proof narrowing_advances(board, old queue, queue)
    spec unbooked = queue
    Waiting { applicant, offers_seen } = queue[place]
    if applicant.is_reserve { continue }
    best = best_choice(board, survey, applicant, offers[offers_seen..])
    for choice in gates.choices(board, applicant, offers[offers_seen..]) {
      invariant identical(board, old board) and queue == unbooked

      if not choice.beats(best) { break }
      if book_gate(edit board, edit queue, place, choice.offer.tile, choice.days, edit gates) {
        return choice.offer.tile
      }
    }

    if best is some(choice) {
      book_from_queue(edit board, edit queue, place, choice.offer.tile, choice.days)
      return choice.offer.tile
    }

    queue[place].offers_seen = offers.size
  }

  proof narrowing_advances(board, old queue, queue)
  none
}

// Offers each of these tiles once, row by row, to the applicant who can begin on it soonest. The
// first of them wins a tie.
pub fn pass_on(
  edit board: Board,
  tiles: [Tile],
  applicants: [Applicant],
  shifted: Map<Text, Tile>,
) {
  claim board.follows(old board) and board.today == old board.today
  claim board.keeps_open_turns_of(old board) and board.keeps_reviews_of(old board)
  claim if are_distinct(applicants) { is_booked_for(board, old board, applicants) }
  claim board.adds_no_hole_to(old board)

  var queue = line_up(board, applicants), gates = Gates(shifted)
  spec lined_up = queue
  prove if are_distinct(applicants) { is_on_track(board, queue, board, applicants) }
  for tile in tiles.sorted_by(tile => (tile.y, tile.x)) {
    invariant is_within_reach(queue, board) and board.adds_no_hole_to(old board)
    invariant advances(old board, lined_up, board, queue)

    takers = takers_of(board, queue, tile)
    (first, soonest) = takers.first() else continue
    survey = Survey(board.layout.grid, board.turns.keys())
    if survey.may_claim(tile) {
      book_from_queue(edit board, edit queue, first, tile, soonest)
      continue
    }

    _ = gates.update(survey)
    spec unclaimed = board
    spec unbooked = queue
    for (place, days) in takers {
      invariant identical(board, unclaimed) and queue == unbooked

      if book_gate(edit board, edit queue, place, tile, days, edit gates) { break }
    }
  }
}

// The place in the queue of each applicant who could have this tile, and their days, soonest first.
fn takers_of(board: Board, queue: [Waiting], tile: Tile) -> List<(Size, Days)> {
  claim every (place, days) in result {
    place < queue.size and queue[place].applicant.fits(board, tile, days)
  }

  offer = offer_of(board, tile) else return []
  var takers = List<(Size, Days)>()
  for place, Waiting { applicant, .. } in queue {
    if not applicant.region.has(tile) { continue }
    takers.push((place, earliest_run(board, applicant, offer) else continue))
  }

  takers.sorted_by(((_, days)) => days.first)
}

// Books a gate and all the tiles behind it, or else returns false and books nothing.
fn book_gate(
  edit board: Board,
  edit queue: List<Waiting>,
  place: Size,
  gate: Tile,
  days: Days,
  edit gates: Gates,
) -> Bool {
  proved require is_within_reach(queue, board)
  proved require place < queue.size and queue[place].applicant.fits(board, gate, days)
  claim is_within_reach(queue, board) and board.adds_no_hole_to(old board)
  claim advances(old board, old queue, board, queue)
  claim result or (identical(board, old board) and queue == old queue)

  if gates.hopeless.has((gate, days.first)) { return false }
  if with_gate(board, queue, place, gate, days, gates) is some((booked, rest)) {
    if holes.has_new_hole(board.layout.grid, board.turns.keys(), booked.turns.keys()) {
      panic("every tile behind the gate is booked")
    }

    board = booked
    queue = rest
    return true
  }

  // Hundreds may want these days. If someone with no other request would fail too, so would they.
  nobody = Applicant { ..queue[place].applicant, request_id: "", artist: "" }
  if board.adjoins_tile_of(gate, nobody.artist) { panic("every artist has an id") }
  with_nobody = queue + [Waiting { applicant: nobody }]
  if with_gate(board, with_nobody, queue.size, gate, days, gates) is none {
    gates.hopeless.add((gate, days.first))
  }

  false
}

// The board and the queue once a gate and all the tiles behind it are booked, if they can be.
fn with_gate(
  take board: Board,
  take queue: List<Waiting>,
  place: Size,
  gate: Tile,
  days: Days,
  gates: Gates,
) -> (Board, List<Waiting>)? {
  proved require is_within_reach(queue, board)
  proved require place < queue.size and queue[place].applicant.fits(board, gate, days)
  claim if result is some((booked, rest)) {
    is_within_reach(rest, booked) and advances(old board, old queue, booked, rest)
  }

  pocket = try gates.pockets.get(gate)
  book_from_queue(edit board, edit queue, place, gate, days)
  survey = Survey(board.layout.grid, board.turns.keys())
  for _ in pocket {
    (next, choice) = try next_inside(board, survey, queue, pocket, gates.shifted)
    book_from_queue(edit board, edit queue, next, choice.offer.tile, choice.days)
  }

  (board, queue)
}

// Who is booked next behind a gate. A shifted turn is first in line for the tile that it had.
fn next_inside(
  board: Board,
  survey: Survey,
  queue: [Waiting],
  pocket: Set<Tile>,
  shifted: Map<Text, Tile>,
) -> (Size, Choice)? {
  claim if result is some((place, choice)) {
    place < queue.size and queue[place].applicant.fits(board, choice.offer.tile, choice.days)
  }

  offers = pocket.filter_map(tile => offer_of(board, tile))
  for place, Waiting { applicant, .. } in queue {
    own = offers.filter(offer => shifted.get(applicant.request_id) == offer.tile)
    if best_choice(board, survey, applicant, own) is some(choice) { return (place, choice) }
  }

  for place, Waiting { applicant, .. } in queue {
    if best_choice(board, survey, applicant, offers) is some(choice) { return (place, choice) }
  }

  none
}

fn book_from_queue(
  edit board: Board,
  edit queue: List<Waiting>,
  place: Size,
  tile: Tile,
  days: Days,
) {
  proved require is_within_reach(queue, board)
  proved require place < queue.size and queue[place].applicant.fits(board, tile, days)
  claim is_within_reach(queue, board)
  claim advances(old board, old queue, board, queue)
  claim if holes.encloses_nothing(board.layout.grid, (old board).turns.keys(), tile) {
    board.adds_no_hole_to(old board)
  }

  Applicant { request_id, artist, .. } = queue.remove(place).applicant
  turn = Turn { request_id, artist, days }
  keep_clear_of(edit queue, turn)
  board.book(tile, turn)
  proof one_booking_advances(old board, old queue, board, queue, place, tile)
  prove if holes.encloses_nothing(board.layout.grid, (old board).turns.keys(), tile) {
    board.adds_no_hole_to(old board)
  } by {
    holes.one_more_claimed(board.layout.grid, (old board).turns.keys(), board.turns.keys(), tile)
  }
}
