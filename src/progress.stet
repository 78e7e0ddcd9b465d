// How far a request has got, whether it's under way or in the history.
import error
import ./access { Viewer }
import ./board { Stage, Turn }
import ./calendar { Days }
import ./grid { Tile }
import ./schedule { Ended, Schedule, TileRequest }
import ./state { State }

pub type Status =
  | waiting
  | booked
  | open
  | handed_in
  | finished
  | missed
  | withdrawn
  | rejected
  | unfilled

pub table status_of(stage: Stage) -> Status {
  :booked      => :booked
  :open        => :open
  :handed_in   => :handed_in
  :finished(_) => :finished
}

pub data Progress { request: TileRequest, status: Status, turn: (Tile, Days)? = none }

pub fn Progress.of_live(request: TileRequest, bookings: Map<Text, (Tile, Turn)>) -> Progress {
  (tile, turn) = bookings.get(request.id) else return Progress { request, status: :waiting }
  Progress { request, status: status_of(turn.stage), turn: (tile, turn.days) }
}

pub fn Progress.of_ended(ended: Ended) -> Progress {
  Ended { request, outcome } = ended
  match outcome {
    :finished(tile, days) => Progress { request, status: :finished, turn: (tile, days) }
    :missed(tile, days) => Progress { request, status: :missed, turn: (tile, days) }
    :withdrawn(tile, days) => Progress { request, status: :withdrawn, turn: (tile, days) }
    :rejected(tile, days) => Progress { request, status: :rejected, turn: (tile, days) }
    :unfilled => Progress { request, status: :unfilled }
  }
}

// Another artist's request gets 404, as if it didn't exist.
pub fn Progress.find(state: State, viewer: Viewer, schedule: Schedule, id: Str) -> Progress {
  progress = if schedule.request(id) is some(live) {
    Progress.of_live(live, schedule.bookings())
  } else {
    Progress.of_ended(error.found(state.history.get((viewer.quilt_id, id))))
  }

  if not viewer.may_manage(progress.request.artist) { fail error.not_found() }
  progress
}

pub fn Progress.must_be_live(self) {
  if @status is not :waiting | :booked | :open | :handed_in {
    fail error.conflict("the request has ended as {@status}", code: "ended")
  }
}

// A status that a route needs a request to have, and how the route refuses any other.
pub table Needed | status: Status | words: Literal | code: Literal {
  open           | :open          | "open"         | "not_open"
  handed_in      | :handed_in     | "handed in"    | "not_handed_in"
}

pub fn Progress.tile_if(self, needed: Needed) -> Tile {
  if @status == needed.status and @turn is some((tile, _)) { return tile }
  fail error.conflict("the request is {@status}, and not {needed.words}", code: "{needed.code}")
}
