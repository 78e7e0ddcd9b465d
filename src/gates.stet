// A booking mustn't enclose an unclaimed tile, with one exception. A gate is a tile that would
// enclose only tiles that shifted turns have just lost. It may be booked if all the tiles behind it
// are booked along with it.
part of planner

data Gates {
  // The tile that each shifted request's turn had, and the same tiles as a set.
  shifted: Map<Text, Tile>,
  shifted_tiles: Set<Tile>,

  // The tiles behind each gate.
  behind: Map<Tile, Set<Tile>> = Map(),

  // The gates that the last update found to be new, or to have other tiles behind them.
  changed: List<Tile> = [],

  // The gates and first days that are known to leave a tile unclaimed, whoever has them.
  hopeless: Set<(Tile, Day)> = Set(),
}

fn Gates.new(shifted: Map<Text, Tile>, survey: Survey) -> Gates {
  var gates = Gates { shifted, shifted_tiles: Set.of(shifted.values()) }
  gates.update(survey)
  gates
}

fn Gates.update(edit self, survey: Survey) {
  earlier = replace(edit @behind, survey.gates_to(@shifted_tiles))
  @changed = @behind.keys().filter(gate => earlier.get(gate) != @behind.get(gate))
  @hopeless.retain(((gate, _)) => not @changed.has(gate))
}

// The applicant's earliest turn on each gate that's among these offers, best first.
fn Gates.choices(self, board: Board, applicant: Applicant, offers: [Offer]) -> List<Choice> {
  claim every choice in result { applicant.fits(board, choice.offer.tile, choice.days) }

  choices = @behind.filter_map((gate, _) => {
    if not applicant.region.has(gate) or not offers.any(it => it.tile == gate) { return none }
    offer = try offer_of(board, gate)
    Choice { offer, days: try earliest_run(board, applicant, offer), fills_hole: false }
  })

  choices.sorted_by(choice => choice.rank())
}

// Books a gate and all the tiles behind it, or else returns false and books nothing.
fn Gates.book(
  edit self,
  edit board: Board,
  edit queue: List<Waiting>,
  place: Size,
  gate: Tile,
  days: Days,
) -> Bool {
  proved require is_within_reach(queue, board)
  proved require place < queue.size and queue[place].applicant.fits(board, gate, days)
  claim is_within_reach(queue, board) and board.adds_no_hole_to(old board)
  claim advances(old board, old queue, board, queue)
  claim result or (identical(board, old board) and queue == old queue)

  if not @behind.has(gate) or @hopeless.has((gate, days.first)) { return false }

  gate_turn = GateTurn { gate, days }
  var booked = copy board, rest = copy queue
  book_from_queue(edit booked, edit rest, place, gate, days)
  if not @book_behind(edit booked, edit rest, gate_turn) {
    // Hundreds may want these days, and each try copies the board and the queue.
    if @is_hopeless(board, queue, gate_turn) { @hopeless.add((gate, days.first)) }
    return false
  }

  if holes.has_new_hole(board.layout.grid, board.turns.keys(), booked.turns.keys()) {
    panic("every tile behind the gate is booked")
  }

  board = booked
  queue = rest
  true
}

// Whether these days alone leave a tile unclaimed. Nobody is booked on the gate for this trial, so
// no artist is kept from a tile behind it.
fn Gates.is_hopeless(
  self,
  take board: Board,
  take queue: List<Waiting>,
  gate_turn: GateTurn,
) -> Bool {
  proved require is_within_reach(queue, board)

  not @book_behind(edit board, edit queue, gate_turn)
}

// Books the tiles behind a gate one by one, and returns false if it can't book them all.
fn Gates.book_behind(
  self,
  edit board: Board,
  edit queue: List<Waiting>,
  gate_turn: GateTurn,
) -> Bool {
  proved require is_within_reach(queue, board)
  claim is_within_reach(queue, board) and advances(old board, old queue, board, queue)

  for _ in @behind[gate_turn.gate] {
    (place, choice) = @next_behind(board, queue, gate_turn) else return false
    book_from_queue(edit board, edit queue, place, choice.offer.tile, choice.days)
  }

  true
}

// Who is booked next behind a gate. A shifted turn is first in line for the tile that it had.
fn Gates.next_behind(self, board: Board, queue: [Waiting], gate_turn: GateTurn) -> (Size, Choice)? {
  claim if result is some((place, choice)) {
    place < queue.size and queue[place].applicant.fits(board, choice.offer.tile, choice.days)
  }

  offers = @behind[gate_turn.gate].filter_map(tile => gate_turn.offer_behind(board, tile))
  for place, Waiting { applicant, .. } in queue {
    had = @shifted.get(applicant.request_id) else continue
    own = offers.first_where(offer => offer.tile == had) else continue
    if gate_turn.choice_behind(board, applicant, own) is some(choice) { return (place, choice) }
  }

  for place, Waiting { applicant, .. } in queue {
    choices = offers.filter_map(offer => gate_turn.choice_behind(board, applicant, offer))
    if choices.min_by(choice => choice.rank()) is some(best) { return (place, best) }
  }

  none
}

// The days on which a gate would be drawn. The tiles beside it may grow from those days and have to
// keep clear of them, whether or not anyone is booked for them yet.
data GateTurn { gate: Tile, days: Days }

fn GateTurn.offer_behind(self, board: Board, tile: Tile) -> Offer? {
  if board.turns.has(tile) or tile.distance_to(@gate) > 1 { return offer_of(board, tile) }
  after_gate = board.layout.review_until(@days) + 1
  Offer(board.layout, tile, ready: min(ready_day(board, tile) else after_gate, after_gate))
}

fn GateTurn.choice_behind(self, board: Board, applicant: Applicant, offer: Offer) -> Choice? {
  claim if result is some(choice) { applicant.fits(board, choice.offer.tile, choice.days) }

  if not applicant.region.has(offer.tile) { return none }
  layout = board.layout
  var days = try earliest_run(board, applicant, offer)
  if offer.tile.distance_to(@gate) == 1 and days.overlaps_if_extended(@days, layout.review_days) {
    days =
      try earliest_run(board, applicant, Offer { ..offer, ready: layout.review_until(@days) + 1 })
  }

  Choice { offer, days, fills_hole: true }
}
