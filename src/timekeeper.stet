// Keeps each stored schedule up with the clock. A job does that at midnight, but a job can be late,
// so changes, canvases and forecasts catch up first.
import server/http
import server/jobs
import server/saved_state { Tx }
import ./calendar
import ./schedule { Ended, Schedule }
import ./state { database, State, StoredSchedule }

pub fn add_job(edit router: http.Router<Text>) {
  router.background(() => {
    jobs.when_due(database, state => state.schedules.times(it => it.midnight), pass_midnight)
  })
}

fn pass_midnight(edit state: State, edit tx: Tx, quilt_id: Str) {
  change(edit state, quilt_id, tx.now, (_, _) => [])
}

// The schedule as it stands at `now`, and the requests that have ended since it was saved.
pub fn as_of(state: State, quilt_id: Str, now: Moment) -> (Schedule, List<Ended>) {
  claim state.schedules.row(quilt_id) is some(stored)
    and state.quilts.row(quilt_id) is some(quilt)
    and result.0.board.follows(stored.schedule.board)
    and result.0.board.today == max(stored.schedule.board.today, calendar.day_at(quilt.zone(), now))

  var schedule = state.schedule(quilt_id)
  ended = schedule.begin_day(calendar.day_at(state.quilt(quilt_id).zone(), now))
  (schedule, ended)
}

// Changes a stored schedule, and keeps the history and the pixels in step with it. `make` gets the
// state and the schedule as they stand at `now`, and returns the requests that it has ended.
pub inline fn change<E>(
  edit state: State,
  quilt_id: Str,
  now: Moment,
  make: fn(edit State, edit Schedule) -> List<Ended> fails E,
) {
  var schedule = catch_up(edit state, quilt_id, now)
  in_review = schedule.board.tiles_in_review()
  ended = make(edit state, edit schedule)
  state.add_to_history(quilt_id, ended)

  // A tile that leaves its review unfinished was sent back or withdrawn.
  discarded = in_review.filter(tile => schedule.board.turns.get(tile)?.has_pixels() != true)
  state.discard_pixels(quilt_id, discarded)
  save(edit state, quilt_id, schedule)
}

fn catch_up(edit state: State, quilt_id: Str, now: Moment) -> Schedule {
  (schedule, ended) = as_of(state, quilt_id, now)
  state.add_to_history(quilt_id, ended)
  schedule
}

fn save(edit state: State, quilt_id: Str, take schedule: Schedule) {
  tonight = calendar.end_of(state.quilt(quilt_id).zone(), schedule.board.today)
  midnight = if schedule.requests.is_empty() { none } else { some(tonight) }
  state.schedules.put(quilt_id, StoredSchedule { schedule, midnight })
}
