// Which requests go into the history, in what order, and its limit.
import tasks
import server/scenarios {
  TestClient, day, kill, move_clock, power_loss, set_disk_fault, start, wait,
}
import ./helpers {
  Settings, Studio, ask, at, create_quilt, days, hand_in, history, on_day, one_day_turns, one_row,
  open_studio, refusal, send_request, standing, with_server,
}

with scenarios

test "the history goes by when a request was made, and not by when it ended" {
  with_server(() => {
    Studio { quilt, cora, ana, bia, .. } =
      open_studio(Settings { rows: 1, starts: [at(2, 0), at(0, 0)] })
    (first, second) = (ask(ana, quilt, 0, 0, days(0, 1)), ask(bia, quilt, 2, 0, days(0, 1)))
    expect hand_in(bia, "{quilt}/tiles/2/0").status() == 204
    expect history(cora, quilt) == [second]
    wait(day * 2)
    expect standing(cora, first) == "missed on (0, 0) for day 0"
    expect history(cora, quilt) == [second, first]
  })
}

test "an open turn that's withdrawn stays in the history, whoever withdraws it" {
  with_server(() => {
    Studio { quilt, cora, ana, bia, .. } = open_studio(one_day_turns)
    first = ask(ana, quilt, 0, 0)
    expect [ana, cora][each(0, 1)].delete(first).status() == 204
    if each(false, true) {
      kill()
      start([])
    }

    for viewer in [ana, cora] {
      expect standing(viewer, first) == "withdrawn on (0, 0) for day 0"
      expect viewer.get("{quilt}/history").json_at("requests") == "[{viewer.get(first).body}]"
    }

    expect bia.get(first).status() == 404 and history(bia, quilt) == []
    again = ana.delete(first)
    expect (again.status(), again.text_at("error")) == (409, "ended")
  })
}

test "a waiting or booked request that's withdrawn leaves nothing" {
  with_server(() => {
    Studio { quilt, cora, ana, .. } = open_studio(one_day_turns)
    request = ask(ana, quilt, 0, 0, [on_day(each(1, 300))])
    expect ana.delete(request).status() == 204
    expect cora.get(request).status() == 404 and history(cora, quilt) == []
  })
}

test "when artists leave or are removed, just their open turns go into the history" {
  with_server(() => {
    Studio { quilt, cora, ana, bia, .. } = open_studio(one_day_turns)
    (first, second) = (ask(ana, quilt, 0, 0), ask(bia, quilt, 1, 0))
    expect standing(bia, second) == "booked on (1, 0) for day 1"
    they_leave = each(false, true)
    for (artist, name) in [(bia, "bia"), (ana, "ana")] {
      remover = if they_leave { artist } else { cora }
      expect remover.delete("{quilt}/artists/{name}").status() == 204
    }

    expect history(cora, quilt) == [first]
    expect standing(cora, first) == "withdrawn on (0, 0) for day 0"
  })
}

test "a turn that opened before the late job could save it is withdrawn into the history" {
  with_server(() => {
    Studio { quilt, cora, ana, .. } = open_studio(one_day_turns)
    first = ask(ana, quilt, 0, 0, [on_day(1)])
    move_clock(day)
    expect standing(ana, first) == "booked on (0, 0) for day 1"  // So the job hasn't run.
    expect ana.delete([first, "{quilt}/artists/ana"][each(0, 1)]).status() == 204
    expect standing(cora, first) == "withdrawn on (0, 0) for day 1"
  })
}

test "a turn that's withdrawn as its artist is removed goes into the history once" {
  with_server(() => {
    Studio { quilt, cora, ana, .. } = open_studio(one_day_turns)
    first = ask(ana, quilt, 0, 0)
    replies = simulate(only: [], () => tasks.map_index(2, i => {
      if i == 0 { ana.delete(first) } else { cora.delete("{quilt}/artists/ana") }
    }))

    expect replies.map(reply => reply.status()) is [204, 204] | [404, 204]
    expect history(cora, quilt) == [first]
  })
}

test "whoever has seen a turn's canvas is in the history, even if the disk was full for that turn" {
  with_server(() => {
    Studio { quilt, cora, ana, .. } = open_studio(one_day_turns)
    first = ask(ana, quilt, 0, 0, days(1, 9))
    set_disk_fault(:full)
    wait(day)
    has_seen = ana.get("{quilt}/tiles/0/0/canvas").status() == 200
    wait(day)
    set_disk_fault(:ok)
    wait(10m)
    expect ana.delete(first).status() == 204
    expect has_seen == history(cora, quilt).has(first)
  })
}

test "a canvas is shown only for a turn that's saved as open, so no outage can erase it" {
  (first_day, job_is_late, disk_is_full) = (each(0, 1), each(false, true), each(false, true))
  with_server(() => {
    Studio { quilt, cora, ana, .. } = open_studio()
    first = ask(ana, quilt, 0, 0, days(first_day, 20))
    if disk_is_full { set_disk_fault(:full, optional: true) }
    if job_is_late { move_clock(day) } else { wait(day) }
    can_be_open = first_day == 0 or not disk_is_full
    expect ana.get("{quilt}/tiles/0/0/canvas").status() == if can_be_open { 200 } else { 507 }

    power_loss()
    set_disk_fault(:ok)
    wait(day * 3)
    start([])
    wait(1m)
    expect cora.get(first).text_at("status") == if can_be_open { "missed" } else { "booked" }
  })
}

// Asks for the first tile, and withdraws the turn that opens, this many times.
fn ask_and_withdraw(artist: TestClient, quilt: Str, times: Int) {
  for _ in 0..times {
    expect artist.delete(ask(artist, quilt, 0, 0, days(0, 1))).status() == 204
  }
}

fn history_size(viewer: TestClient, quilt: Str) -> Int {
  var size = 0, cursor = ""
  loop {
    page = viewer.get("{quilt}/history?from={cursor.percent_encode()}")
    size += page.int_at("requests.size")
    if not page.body.contains(`"next":`) { return size }
    cursor = page.text_at("next")
  }
}

test "an artist with 1,000 unfinished requests in a quilt's history can't ask there again" {
  set_time_limit(120s)
  with_server(() => {
    Studio { quilt, cora, ana, bia, .. } =
      open_studio(Settings { rows: 1, starts: [at(2, 0), at(0, 0)] })
    booked = ask(ana, quilt, 2, 0, days(2, 3))
    ask_and_withdraw(ana, quilt, 1_000)
    before = cora.get("{quilt}/requests").body
    refused = send_request(ana, quilt, 0, 0, days(0, 1))
    expect refused.status() == 409 and refused.text_at("error") == "history_full"
    expect cora.get("{quilt}/requests").body == before

    other = create_quilt(cora)
    expect cora.put("{other}/artists/ana", "").status() == 204
    expect send_request(bia, quilt, 0, 0, days(9, 10)).status() == 201
    expect send_request(ana, other, 0, 0).status() == 201

    wait(day * 2)
    expect hand_in(ana, "{quilt}/tiles/2/0").status() == 204
    expect standing(ana, booked) == "finished on (2, 0) for day 2"
    expect cora.delete("{quilt}/artists/ana").status() == 204
    expect cora.put("{quilt}/artists/ana", "").status() == 204
    kill()
    start([])
    expect refusal(send_request(ana, quilt, 0, 0)) == (409, "history_full")
    expect history_size(ana, quilt) == 1_001
  })
}

test "a miss that the late job hasn't saved yet counts toward a full history" {
  set_time_limit(120s)
  with_server(() => {
    Studio { quilt, ana, .. } = open_studio(one_row)
    ask_and_withdraw(ana, quilt, 999)
    last = ask(ana, quilt, 0, 0)
    move_clock(day * 2)
    expect refusal(send_request(ana, quilt, 0, 0)) == (409, "history_full")
    expect standing(ana, last) == "open on (0, 0) for day 0"  // So the job hasn't run.
  })
}

test "a full history is refused after a bad region or free day, and before anything else" {
  set_time_limit(120s)
  with_server(() => {
    Studio { quilt, ana, bia, .. } = open_studio(one_row)
    ask_and_withdraw(ana, quilt, 1_000)
    _ = ask(bia, quilt, 0, 0)
    expect hand_in(bia, "{quilt}/tiles/0/0").status() == 204
    expect send_request(ana, quilt, 3, 0).status() == 400
    expect send_request(ana, quilt, 1, 0, [on_day(367)]).status() == 400
    expect refusal(send_request(ana, quilt, 1, 0, [on_day(0)])) == (409, "history_full")
    expect refusal(send_request(ana, quilt, 0, 0, days(0, 1))) == (409, "history_full")
  })
}
