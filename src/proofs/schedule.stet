// Terms for the proof that a schedule stays sound.
part of schedule

spec fn Schedule.has_no_turn_for(self, id: Str) -> Bool {
  every _, turn in @board.turns { turn.stage is :finished(_) or turn.request_id != id }
}

// Only some turns have gone.
spec fn Schedule.is_release_from(self, earlier: Schedule) -> Bool {
  @asks_the_same_as(earlier)
    and @board.layout == earlier.board.layout
    and every tile, turn in @board.turns { earlier.board.turns.get(tile) == turn }
}

// Whatever the applicant accepts, the request allows.
spec fn TileRequest.covers(self, applicant: Applicant, turn_days: Int) -> Bool {
  applicant.request_id == @id
    and applicant.artist == @artist
    and every tile: Tile {
      if applicant.region.has(tile) { @region.has(tile) }
    }
    and every run in applicant.runs { run.is_run_of(@free_days, turn_days) }
}

spec fn Schedule.may_book(self, applicants: [Applicant]) -> Bool {
  planner.are_distinct(applicants) and every applicant in applicants {
    @has_no_turn_for(applicant.request_id)
      and any request in @requests { request.covers(applicant, @board.layout.turn_days) }
  }
}
