// Keeps each stored schedule up with the clock. A job does that at midnight, but a job can be late,
// so changes, canvases and forecasts catch up first.
import server/http
import server/jobs
import server/saved_state { Tx }
import ./calendar
import ./schedule { Ended, Schedule }
import ./state { database, State, StoredSchedule }

pub fn add_job(edit router: http.Router<Text>) {
  router.background(() => {
    jobs.when_due(database, state => state.schedules.times(it => it.midnight), pass_midnight)
  })
}

fn pass_midnight(edit state: State, edit tx: Tx, quilt_id: Str) {
  schedule = catch_up(edit state, quilt_id, tx.now)
  save(edit state, quilt_id, schedule)
}

// The schedule as it stands at `now`, and the requests that have ended since it was saved.
pub fn as_of(state: State, quilt_id: Str, now: Moment) -> (Schedule, List<Ended>) {
  claim state.schedules.row(quilt_id) is some(stored)
    and state.quilts.row(quilt_id) is some(quilt)
    and result.0.board.follows(stored.schedule.board)
    and result.0.board.today == max(stored.schedule.board.today, calendar.day_at(quilt.zone(), now))

  var schedule = state.schedule(quilt_id)
  ended = schedule.begin_day(calendar.day_at(state.quilt(quilt_id).zone(), now))
  (schedule, ended)
}

// Begins a change to a schedule, which has to end with `save`.
pub fn catch_up(edit state: State, quilt_id: Str, now: Moment) -> Schedule {
  (schedule, ended) = as_of(state, quilt_id, now)
  state.add_to_history(quilt_id, ended)
  schedule
}

pub fn save(edit state: State, quilt_id: Str, take schedule: Schedule) {
  tonight = calendar.end_of(state.quilt(quilt_id).zone(), schedule.board.today)
  midnight = if schedule.requests.is_empty() { none } else { some(tonight) }
  state.schedules.put(quilt_id, StoredSchedule { schedule, midnight })
}
