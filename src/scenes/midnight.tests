// Keeping up with the clock, through time zones, late jobs and outages.
import time { Date }
import server/scenarios { day, kill, move_clock, start, wait }
import ./helpers { Settings, Studio, ask, at, hand_in, open_studio, send_request, with_server }

with scenarios

test "one turn ends as the next opens, at the quilt's own midnight, whatever its clocks do" {
  (time_zone, last_day, deadline) = each(
    ("Pacific/Kiritimati", "2027-03-05", "2027-03-05T10:00:00.000Z"),
    ("Pacific/Pago_Pago", "2027-03-05", "2027-03-06T11:00:00.000Z"),
    ("Asia/Kathmandu", "2027-03-05", "2027-03-05T18:15:00.000Z"),
    ("Europe/Lisbon", "2027-03-28", "2027-03-28T23:00:00.000Z"),     // The day has 23 hours.
    ("America/Santiago", "2027-04-03", "2027-04-04T04:00:00.000Z"),  // Its last hour comes twice.
    ("Asia/Beirut", "2027-03-27", "2027-03-27T22:00:00.000Z"),       // Midnight is skipped.
    ("Atlantic/Azores", "2027-10-30", "2027-10-31T00:00:00.000Z"),   // Midnight comes twice.
  )
  due = Date.parse(last_day) else panic("it's a date")
  midnight = time.parse(deadline) else panic("it's a time")
  free_days = [-1, 0, 1, 2].filter_map(n => due.plus_days(n))
  with_server(() => {
    move_clock(midnight - 36h - Clock.now())
    Studio { quilt, ana, bia, .. } =
      open_studio(Settings { time_zone, starts: [at(1, 0), at(0, 0)] })
    (first, second) = (ask(ana, quilt, 0, 0, free_days), ask(bia, quilt, 1, 0, free_days))
    expect ana.get(first).text_at("turn.deadline") == deadline

    wait(midnight - 1m - Clock.now())
    expect [ana.get(first), bia.get(second)].map(it => it.text_at("status")) == ["open", "booked"]
    expect ana.get("{quilt}/tiles/0/0/canvas").status() == 200

    // The second look comes after any hour that's repeated.
    for pause in [2m, 1h] {
      wait(pause)
      expect [ana.get(first), bia.get(second)].map(it => it.text_at("status")) == ["missed", "open"]
      expect ana.get("{quilt}/tiles/0/0/canvas").status() == 403
    }
  })
}

test "a deadline holds even if the job that passes midnight is late" {
  with_server(() => {
    Studio { quilt, ana, .. } = open_studio()
    first = ask(ana, quilt, 0, 0)
    move_clock(42h)  // It's now just past midnight on 3 March.
    expect ana.get("{quilt}/tiles/0/0/canvas").status() == 403
    expect hand_in(ana, "{quilt}/tiles/0/0").status() == 403
    expect ana.get(first).text_at("status") == "open"  // So the job hadn't run.
  })
}

test "a missed turn doesn't come back when the server's clock is set back" {
  with_server(() => {
    Studio { quilt, ana, bia, .. } = open_studio()
    first = ask(ana, quilt, 0, 0)
    wait(day * 2)
    move_clock(day * -2)
    wait(1m)
    expect ana.get(first).text_at("status") == "missed"
    expect hand_in(ana, "{quilt}/tiles/0/0").status() == 403
    expect send_request(bia, quilt, 0, 0).text_at("turn.first_day") == "2027-03-03"
  })
}

test "a server that was down catches up" {
  with_server(() => {
    Studio { quilt, ana, bia, .. } = open_studio()
    (first, second) = (ask(ana, quilt, 0, 0), ask(bia, quilt, 0, 0))
    kill()
    wait(day * 5)
    start([])
    wait(1m)
    expect ana.get(first).text_at("status") == "missed"
    expect bia.get(second).text_at("turn.first_day") == "2027-03-07"
  })
}
