// The curator gives an open turn a later last day.
import json
import tasks
import time
import server/scenarios { day, kill, move_clock, set_disk_fault, start, wait }
import ./helpers {
  Settings, Studio, ask, at, blue_tile, days, days_in, give_until, hand_in, on_day, one_row,
  open_studio, red_tile, refusal, reviewed, send_back, set_last_day, standing, with_server,
}

with scenarios

test "a turn that's given more days shows them everywhere, and is handed in on its new last day" {
  with_server(() => {
    Studio { quilt, cora, ana, .. } = open_studio(one_row)
    first = ask(ana, quilt, 0, 0, days(0, 1))
    given = give_until(cora, first, 3)
    expect (given.status(), given.text_at("status"), days_in(given)) == (200, "open", [0, 3])
    expect given.text_at("turn.deadline") == "{on_day(4)}T03:00:00.000Z"
    expect given.json_at("free_days") == json.encode(days(0, 1))
    expect ana.get("{quilt}/requests").json_at("requests") == "[{given.body}]"
    expect days_in(ana.get("{quilt}/tiles"), "tiles.0") == [0, 3]

    kill()
    start([])
    wait(day * 3)
    expect ana.get("{quilt}/tiles/0/0/canvas").status() == 200
    expect hand_in(ana, "{quilt}/tiles/0/0").status() == 204
    ended = ana.get("{quilt}/history")
    expect ended.text_at("requests.0.status") == "finished"
    expect days_in(ended, "requests.0.turn") == [0, 3]
  })
}

test "a turn is missed at its new deadline, and the next artist gets the usual days" {
  with_server(() => {
    Studio { quilt, cora, ana, bia, .. } = open_studio(one_row)
    (first, second) = (ask(ana, quilt, 0, 0, days(0, 1)), ask(bia, quilt, 0, 0, days(9, 12)))
    expect standing(bia, second) == "waiting"
    expect give_until(cora, first, 3).status() == 200
    wait(day * 3 + 17h + 58m)  // It's now just before the midnight that ends day 3.
    expect standing(ana, first) == "open on (0, 0) for day 0"
    wait(3m)
    expect standing(ana, first) == "missed on (0, 0) for day 0"
    expect days_in(ana.get(first)) == [0, 3]
    expect standing(bia, second) == "booked on (0, 0) for day 9"
    expect days_in(bia.get(second)) == [9, 10]
    expect refusal(give_until(cora, first, 5)) == (409, "not_open")
  })
}

test "a last day is a date, never moves earlier, and moves at most 14 days in all" {
  with_server(() => {
    Studio { quilt, cora, ana, .. } = open_studio(one_row)
    first = ask(ana, quilt, 0, 0, days(0, 1))
    before = ana.get(first).body
    unchanged = give_until(cora, first, 1)
    expect unchanged.status() == 200 and unchanged.body == before
    for last_day in [0, 16] { expect give_until(cora, first, last_day).status() == 400 }
    for text in ["soon", "", "2027-02-30", "2027-03-04T00:00:00Z", "0001-01-01", "9999-12-31"] {
      expect set_last_day(cora, first, text).status() == 400
    }

    for body in ["", `{}`, `{"last_day":null}`, `{"last_day":3}`] {
      expect cora.put("{first}/last-day", body).status() == 400
    }

    expect ana.get(first).body == before
    expect [8, 15, 14, 16].map(it => give_until(cora, first, it).status()) == [200, 200, 400, 400]
    expect days_in(ana.get(first)) == [0, 15]
  })
}

test "only the curator gives more days, and only to a turn that's open" {
  with_server(() => {
    Studio { quilt, cora, ana, bia, caio } = open_studio(one_row)
    (first, second) = (ask(ana, quilt, 0, 0, days(0, 1)), ask(bia, quilt, 0, 0, days(9, 10)))
    (third, unknown) = (ask(caio, quilt, 1, 0), "{quilt}/requests/unknown")
    expect [second, third].map(it => cora.get(it).text_at("status")) == ["waiting", "booked"]
    before = cora.get("{quilt}/requests").body
    for text in ["{on_day(3)}", "soon"] {
      for request in [first, second, unknown] {
        expect refusal(set_last_day(ana, request, text)) == (403, "curator_only")
      }

      expect set_last_day(cora, unknown, text).status() == 404
      for request in [second, third] {
        expect refusal(set_last_day(cora, request, text)) == (409, "not_open")
      }
    }

    expect give_until(cora, first, 16).status() == 400
    expect cora.get("{quilt}/requests").body == before
    expect hand_in(ana, "{quilt}/tiles/0/0").status() == 204
    expect refusal(give_until(cora, first, 3)) == (409, "not_open")
  })
}

test "a tile that's sent back can be given more days, and its review follows them" {
  with_server(() => {
    Studio { quilt, cora, ana, .. } = open_studio(reviewed)
    first = ask(ana, quilt, 0, 0, days(0, 1))
    wait(day)
    expect hand_in(ana, "{quilt}/tiles/0/0", red_tile).status() == 204
    expect refusal(give_until(cora, first, 4)) == (409, "not_open")
    expect send_back(cora, first, "Wrong file").status() == 200
    given = give_until(cora, first, 4)
    expect (given.status(), given.text_at("note")) == (200, "Wrong file")
    expect given.text_at("turn.review_until") == "{on_day(6)}"

    wait(day * 2)
    expect hand_in(ana, "{quilt}/tiles/0/0", red_tile).status() == 204
    wait(day)
    expect send_back(cora, first, "Too dark").text_at("status") == "open"
    expect hand_in(ana, "{quilt}/tiles/0/0", blue_tile).status() == 204
    wait(day * 2)
    expect ana.get(first).text_at("status") == "handed_in"
    wait(day)
    expect ana.get(first).text_at("status") == "finished"
  })
}

test "whether a turn can be given more days goes by the clock, even if the job is late" {
  with_server(() => {
    Studio { quilt, cora, ana, bia, .. } =
      open_studio(Settings { rows: 1, starts: [at(1, 0), at(0, 0)] })
    (first, second) = (ask(ana, quilt, 0, 0), ask(bia, quilt, 1, 0))
    move_clock(day * 2)
    expect refusal(give_until(cora, first, 3)) == (409, "not_open")
    expect standing(bia, second) == "booked on (1, 0) for day 2"  // So the job hasn't run.
    expect days_in(give_until(cora, second, 4)) == [2, 4]
    expect standing(ana, first) == "missed on (0, 0) for day 0"
  })
}

test "days that are given in the last moment save the turn, and its neighbor doesn't open" {
  with_server(() => {
    // Bia has a starting tile, so her turn would open whatever became of Ana's.
    Studio { quilt, cora, ana, bia, .. } =
      open_studio(Settings { rows: 1, starts: [at(1, 0), at(0, 0)] })
    (first, second) = (ask(ana, quilt, 0, 0), ask(bia, quilt, 1, 0))
    midnight = time.parse(ana.get(first).text_at("turn.deadline")) else panic("it's a time")
    wait(midnight - 500ms - Clock.now())

    // Bia asks for her canvas after midnight, while the new last day is still being saved.
    set_disk_fault(:slow(2s))
    replies = tasks.map_index(2, i => {
      if i == 0 { return give_until(cora, first, 2) }
      wait(1s)
      bia.get("{quilt}/tiles/1/0/canvas")
    })

    expect replies.map(reply => reply.status()) == [200, 403]
    wait(1m)
    expect [first, second].map(it => standing(cora, it))
      == ["open on (0, 0) for day 0", "booked on (1, 0) for day 3"]
  })
}

test "when two last days are given as the tile is handed in, the latest that was accepted stands" {
  with_server(() => {
    Studio { quilt, cora, ana, .. } = open_studio(one_row)
    first = ask(ana, quilt, 0, 0)
    replies = simulate(only: [], () => tasks.map_index(3, i => match i {
      0 => give_until(cora, first, 3)
      1 => give_until(cora, first, 5)
      else => hand_in(ana, "{quilt}/tiles/0/0")
    }))

    ended = ana.get(first)
    expect ended.text_at("status") == "finished"
    match replies.map(reply => reply.status()) {
      [200 | 400 | 409, 200, 204] => expect days_in(ended) == [0, 5]
      [200, 409, 204] => expect days_in(ended) == [0, 3]
      other => expect other == [409, 409, 204] and days_in(ended) == [0, 1]
    }
  })
}

test "whatever fails, more days and the shift that they cause are saved together or not at all" {
  with_server(() => {
    Studio { quilt, cora, ana, bia, .. } = open_studio(one_row)
    (first, second) = (ask(ana, quilt, 0, 0), ask(bia, quilt, 1, 0))
    reply = simulate(() => give_until(cora, first, 3))
    found = [first, second].map(it => days_in(cora.get(it)))
    expect found == [[0, 3], [4, 5]]
      or (found == [[0, 1], [2, 3]] and reply.end is not :status(200))

    expect give_until(cora, first, 3).status() == 200
    expect [first, second].map(it => days_in(cora.get(it))) == [[0, 3], [4, 5]]
  })
}
