// A booking mustn't enclose an unclaimed tile, with one exception. A gate is a tile that would
// enclose only tiles that shifted turns have just lost. It may be booked if all the tiles behind it
// are booked along with it.
part of planner

data Gates {
  // The tile that each shifted request's turn had, and the same tiles as a set.
  shifted: Map<Text, Tile>,
  shifted_tiles: Set<Tile>,

  // The tiles behind each gate.
  behind: Map<Tile, Set<Tile>> = Map(),

  // The gates that the last update found to be new, or to have other tiles behind them.
  changed: List<Tile> = [],

  // The gates and first days that are known to leave a tile unclaimed, whoever has them.
  hopeless: Set<(Tile, Day)> = Set(),
}

fn Gates.new(shifted: Map<Text, Tile>, survey: Survey) -> Gates {
  var gates = Gates { shifted, shifted_tiles: Set.of(shifted.values()) }
  gates.update(survey)
  gates
}

fn Gates.update(edit self, survey: Survey) {
  earlier = replace(edit @behind, survey.gates_to(@shifted_tiles))
  @changed = @behind.keys().filter(gate => earlier.get(gate) != @behind.get(gate))
  @hopeless.retain(((gate, _)) => not @changed.has(gate))
}

// The applicant's earliest turn on each gate that's among these offers, best first.
fn Gates.choices(self, board: Board, applicant: Applicant, offers: [Offer]) -> List<Choice> {
  claim every choice in result { applicant.fits(board, choice.offer.tile, choice.days) }

  choices = @behind.filter_map((gate, _) => {
    if not applicant.region.has(gate) or not offers.any(it => it.tile == gate) { return none }
    offer = try offer_of(board, gate)
    Choice { offer, days: try earliest_run(board, applicant, offer), fills_hole: false }
  })

  choices.sorted_by(choice => choice.rank())
}

// Books a gate and all the tiles behind it, or else returns false and books nothing.
fn Gates.book(
  edit self,
  edit board: Board,
  edit queue: List<Waiting>,
  place: Size,
  gate: Tile,
  days: Days,
) -> Bool {
  proved require is_within_reach(queue, board)
  proved require place < queue.size and queue[place].applicant.fits(board, gate, days)
  claim is_within_reach(queue, board) and board.adds_no_hole_to(old board)
  claim advances(old board, old queue, board, queue)
  claim result or (identical(board, old board) and queue == old queue)

  if @hopeless.has((gate, days.first)) { return false }
  if with_gate(board, queue, place, gate, days, self) is some((booked, rest)) {
    if holes.has_new_hole(board.layout.grid, board.turns.keys(), booked.turns.keys()) {
      panic("every tile behind the gate is booked")
    }

    board = booked
    queue = rest
    return true
  }

  // Hundreds may want these days. If someone with no other request would fail too, so would they.
  nobody = Applicant { ..queue[place].applicant, request_id: "", artist: "" }
  if board.adjoins_tile_of(gate, nobody.artist) { panic("every artist has an id") }
  with_nobody = queue + [Waiting { applicant: nobody }]
  if with_gate(board, with_nobody, queue.size, gate, days, self) is none {
    @hopeless.add((gate, days.first))
  }

  false
}

// The board and the queue once a gate and all the tiles behind it are booked, if they can be.
fn with_gate(
  take board: Board,
  take queue: List<Waiting>,
  place: Size,
  gate: Tile,
  days: Days,
  gates: Gates,
) -> (Board, List<Waiting>)? {
  proved require is_within_reach(queue, board)
  proved require place < queue.size and queue[place].applicant.fits(board, gate, days)
  claim if result is some((booked, rest)) {
    is_within_reach(rest, booked) and advances(old board, old queue, booked, rest)
  }

  behind = try gates.behind.get(gate)
  book_from_queue(edit board, edit queue, place, gate, days)
  survey = Survey(board.layout.grid, board.turns.keys())
  for _ in behind {
    (next, choice) = try next_inside(board, survey, queue, behind, gates.shifted)
    book_from_queue(edit board, edit queue, next, choice.offer.tile, choice.days)
  }

  (board, queue)
}

// Who is booked next behind a gate. A shifted turn is first in line for the tile that it had.
fn next_inside(
  board: Board,
  survey: Survey,
  queue: [Waiting],
  behind: Set<Tile>,
  shifted: Map<Text, Tile>,
) -> (Size, Choice)? {
  claim if result is some((place, choice)) {
    place < queue.size and queue[place].applicant.fits(board, choice.offer.tile, choice.days)
  }

  offers = behind.filter_map(tile => offer_of(board, tile))
  for place, Waiting { applicant, .. } in queue {
    own = offers.filter(offer => shifted.get(applicant.request_id) == offer.tile)
    if best_choice(board, survey, applicant, own) is some(choice) { return (place, choice) }
  }

  for place, Waiting { applicant, .. } in queue {
    if best_choice(board, survey, applicant, offers) is some(choice) { return (place, choice) }
  }

  none
}
