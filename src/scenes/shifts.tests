// Who gets a tile that's released, and which turns shift.
import json
import server/scenarios { day, kill, start, wait }
import ./helpers {
  Settings, Studio, add_artist, ask, ask_in, at, days, days_in, on_day, one_day_turns, one_row,
  open_studio, send_free_days, send_request, standing, top_row, with_server,
}

with scenarios

test "a deadline is missed at midnight in São Paulo, and the next turn shifts" {
  with_server(() => {
    Studio { quilt, cora, ana, bia, caio } = open_studio()
    (first, second, spare) = (ask(ana, quilt, 0, 0), ask(bia, quilt, 1, 0), ask(caio, quilt, 0, 0))
    expect ana.get(first).text_at("turn.deadline") == "2027-03-03T03:00:00.000Z"
    expect bia.get(second).text_at("turn.first_day") == "2027-03-03"
    expect caio.get(spare).text_at("status") == "waiting"
    expect bia.get(first).status() == 404 and cora.get(first).text_at("artist") == "ana"

    wait(41h + 58m)
    expect ana.get(first).text_at("status") == "open"
    wait(3m)
    expect ana.get(first).text_at("status") == "missed"
    expect caio.get(spare).text_at("turn.first_day") == "2027-03-04"
    expect bia.get(second).text_at("turn.first_day") == "2027-03-06"
  })
}

test "a missed tile goes to whoever can begin soonest, and on a tie to one who was waiting" {
  (caio_free, for_bia, for_caio) = each(
    (20, "booked on (0, 0) for day 2", "waiting"),
    (2, "booked on (1, 0) for day 3", "booked on (0, 0) for day 2"),
  )
  with_server(() => {
    Studio { quilt, cora, ana, bia, caio } = open_studio(one_day_turns)
    (first, second) = (ask(ana, quilt, 0, 0, [on_day(0)]), ask_in(bia, quilt, top_row, days(1, 5)))
    third = ask(caio, quilt, 0, 0, [on_day(caio_free)])
    expect [second, third].map(it => standing(cora, it))
      == ["booked on (1, 0) for day 1", "waiting"]
    wait(day)
    expect [first, second, third].map(it => standing(cora, it))
      == ["missed on (0, 0) for day 0", for_bia, for_caio]
  })
}

test "a tile is passed on when its request is withdrawn or its artist is removed" {
  with_server(() => {
    Studio { quilt, cora, ana, bia, caio } = open_studio()
    (first, second, third) = (ask(ana, quilt, 0, 0), ask(bia, quilt, 0, 0), ask(caio, quilt, 0, 0))
    expect bia.delete(first).status() == 404
    expect [ana, cora][each(0, 1)].delete(first).status() == 204
    expect bia.get(second).text_at("status") == "booked"
    expect cora.delete("{quilt}/artists/bia").status() == 204
    expect caio.get(third).text_at("status") == "booked"
  })
}

test "a withdrawn tile goes to whoever can begin soonest, and then to the oldest request" {
  with_server(() => {
    Studio { quilt, cora, ana, bia, caio } = open_studio(one_day_turns)
    dani = add_artist(cora, quilt, "dani")
    first = ask(ana, quilt, 0, 0, [on_day(0)])
    others = [(bia, 9), (caio, 3), (dani, 3)].map(((artist, free)) => ask(artist, quilt, 0, 0, [
      on_day(free),
    ]))
    expect ana.delete([first, "{quilt}/artists/ana"][each(0, 1)]).status() == 204
    expect others.map(it => standing(cora, it))
      == ["waiting", "booked on (0, 0) for day 3", "waiting"]
  })
}

test "a turn begins no sooner after waiting and a restart, unless its artist sends free days again" {
  (sent, status, booked) =
    each((none, 0, [20, 21]), (some(21), 200, [3, 4]), (some(0), 400, [20, 21]))
  with_server(() => {
    Studio { quilt, ana, bia, caio, .. } = open_studio(one_row)
    (first, second) = (ask(ana, quilt, 0, 0, days(18, 19)), ask(bia, quilt, 1, 0, days(0, 21)))
    expect ana.delete(first).status() == 204
    expect standing(bia, second) == "waiting"
    if sent is some(last) {
      expect send_free_days(bia, second, days(0, last)).status() == status
    }

    kill()
    start([])
    expect days_in(send_request(caio, quilt, 0, 0, days(1, 2))) == [1, 2]
    expect days_in(bia.get(second)) == booked
    expect bia.get(second).json_at("free_days") == json.encode(days(0, 21))
  })
}

test "a turn that's put off doesn't close in an old hole, and waits until that's claimed" {
  ring = Settings { rows: 3, starts: [at(1, 0), at(0, 1), at(2, 1), at(1, 2)] }
  with_server(() => {
    Studio { quilt, cora, ana, bia, caio } = open_studio(ring)
    (top, center) = (ask(ana, quilt, 1, 0, days(4, 5)), ask(bia, quilt, 1, 1, days(6, 7)))
    sides = [(0, 1), (2, 1), (1, 2)].map(((x, y)) => ask(caio, quilt, x, y, days(20, 25)))
    expect [top, center].map(it => days_in(cora.get(it))) == [[4, 5], [6, 7]]
    expect sides.map(it => days_in(cora.get(it))) == [[20, 21], [22, 23], [24, 25]]
    before = caio.get("{quilt}/requests").body

    expect bia.delete(center).status() == 204
    expect cora.get("{quilt}/forecast").json_at("holes") == `[{"x":1,"y":1}]`
    expect send_free_days(ana, top, days(5, 6)).text_at("status") == "waiting"
    expect cora.get("{quilt}/forecast").json_at("holes") == "[]"

    dan = add_artist(cora, quilt, "dan")
    expect days_in(send_request(dan, quilt, 1, 1, days(0, 29))) == [26, 27]
    expect days_in(ana.get(top)) == [5, 6]
    expect caio.get("{quilt}/requests").body == before
  })
}
