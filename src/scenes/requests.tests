// Asking for a tile, changing free days, and who is booked when.
import tasks
import server/scenarios { day, wait }
import ./helpers {
  Settings, Studio, ask, ask_in, days, hand_in, history, on_day, one_day_turns, one_row,
  open_studio, send_free_days, send_request, standing, top_row, with_server,
}

with scenarios

test "a request is kept as it was sent, and booked within it" {
  with_server(() => {
    Studio { quilt, ana, bia, .. } = open_studio()
    _ = ask(ana, quilt, 0, 0)
    region = `{"x":0,"y":1,"columns":3,"rows":1}`
    sent = `["2027-03-09","2027-02-28","2027-03-06","2027-03-03","2027-03-08","2027-03-09"]`
    id = bia.post("{quilt}/requests", `{"region":` + region + `,"free_days":` + sent + "}")
      .text_at("id")
    saved = bia.get("{quilt}/requests/{id}")
    expect saved.json_at("region") == region
    expect saved.json_at("free_days") == `["2027-03-03","2027-03-06","2027-03-08","2027-03-09"]`
    expect saved.json_at("turn.tile") == `{"x":0,"y":1}`
    expect saved.text_at("turn.first_day") == "2027-03-08"
  })
}

test "a request that makes no sense is refused" {
  with_server(() => {
    Studio { quilt, cora, ana, .. } = open_studio()
    for body in [
      `{"free_days":["2027-03-01","2027-03-02"]}`,
      `{"tile":{"x":0,"y":0},"region":{"x":0,"y":0},"free_days":["2027-03-01","2027-03-02"]}`,
      `{"region":{"x":1,"y":0,"columns":3},"free_days":["2027-03-01","2027-03-02"]}`,
      `{"tile":{"x":0,"y":0},"free_days":[]}`,
      `{"tile":{"x":0,"y":0},"free_days":["2027-02-28","2027-03-01","2027-03-01","2027-03-03"]}`,
      `{"tile":{"x":0,"y":0},"free_days":["9999-12-30","9999-12-31"]}`,
    ] {
      expect ana.post("{quilt}/requests", body).status() == 400
    }

    expect send_request(cora, quilt, 0, 0).status() == 403
    expect send_request(ana, quilt, 0, 0).status() == 201
    expect send_request(ana, quilt, 0, 1).text_at("error") == "no_tile_left"
  })
}

test "a free day is at most 366 days ahead" {
  with_server(() => {
    Studio { quilt, cora, ana, .. } = open_studio(one_row)
    expect send_request(ana, quilt, 0, 0, days(366, 367)).status() == 400
    expect cora.get("{quilt}/requests").int_at("requests.size") == 0 and history(cora, quilt) == []

    made = send_request(ana, quilt, 0, 0, days(365, 366))
    expect (made.status(), made.text_at("status")) == (201, "waiting")
    request = "{quilt}/requests/{made.text_at("id")}"
    expect send_free_days(ana, request, [0, 1, 367].map(on_day)).status() == 400
    expect ana.get(request).body == made.body
  })
}

test "artists list their own requests, and the curator everyone's" {
  with_server(() => {
    Studio { quilt, cora, ana, bia, .. } = open_studio()
    _ = (ask(ana, quilt, 0, 0), ask(bia, quilt, 1, 0))
    people = [cora, ana, bia]
    expect people.map(it => it.get("{quilt}/requests").int_at("requests.size")) == [2, 1, 1]
    wait(day * 2)
    expect people.map(it => it.get("{quilt}/requests").int_at("requests.size")) == [1, 0, 1]
    expect people.map(it => it.get("{quilt}/history").int_at("requests.size")) == [1, 1, 0]
  })
}

test "artists see which tiles are claimed, but not by whom" {
  with_server(() => {
    Studio { quilt, cora, ana, bia, .. } = open_studio()
    _ = ask(ana, quilt, 0, 0)
    expect bia.get("{quilt}/tiles").json_at("tiles")
      == `[{"tile":{"x":0,"y":0},"status":"open","first_day":"2027-03-01","last_day":"2027-03-02"}]`
    for client in [ana, cora] {
      expect client.get("{quilt}/tiles").text_at("tiles.0.artist") == "ana"
    }
  })
}

test "when three artists ask for one tile at once, one gets it" {
  with_server(() => {
    Studio { quilt, ana, bia, caio, .. } = open_studio()
    rivals = [ana, bia, caio]
    replies =
      simulate(only: [], () => tasks.map_index(3, i => send_request(rivals[i], quilt, 0, 0)))
    expect replies.map(reply => reply.text_at("status")).sorted() == ["open", "waiting", "waiting"]
  })
}

test "a distant request doesn't hold up the only starting tile" {
  with_server(() => {
    Studio { quilt, ana, bia, .. } = open_studio(one_day_turns)
    distant = send_request(ana, quilt, 0, 0, [on_day(300)])
    expect (distant.status(), distant.text_at("status")) == (201, "waiting")
    expect standing(bia, ask_in(bia, quilt, top_row, days(0, 5))) == "open on (0, 0) for day 0"
    expect hand_in(bia, "{quilt}/tiles/0/0").status() == 204
    wait(day)
    expect standing(ana, "{quilt}/requests/{distant.text_at("id")}") == "unfilled"
  })
}

test "a request is booked at the midnight that brings it within 28 days" {
  free_day = each(28, 29)
  with_server(() => {
    Studio { quilt, ana, .. } = open_studio(one_day_turns)
    (request, booked) =
      (ask(ana, quilt, 0, 0, [on_day(free_day)]), "booked on (0, 0) for day {free_day}")
    expect standing(ana, request) == if free_day == 28 { booked } else { "waiting" }
    wait(day)
    expect standing(ana, request) == booked
  })
}

test "turns of over 28 days are booked one turn ahead" {
  with_server(() => {
    Studio { quilt, cora, ana, bia, caio } = open_studio(Settings { rows: 1, turn_days: 40 })
    asked = [ana, bia, caio].map(artist => ask_in(artist, quilt, top_row, days(0, 199)))
    expect asked.map(request => standing(cora, request))
      == ["open on (0, 0) for day 0", "booked on (1, 0) for day 40", "waiting"]
    expect bia.get(asked[1]).text_at("turn.last_day") == "{on_day(79)}"
  })
}

test "only its artist changes a request's free days, and only until its turn opens" {
  with_server(() => {
    Studio { quilt, cora, ana, bia, .. } = open_studio()
    (first, second) = (ask(ana, quilt, 0, 0), ask(bia, quilt, 1, 0))
    distant = [32, 31].map(on_day)
    expect send_free_days(ana, second, distant).status() == 404
    expect send_free_days(cora, second, distant).status() == 403
    expect send_free_days(bia, second, [29, 28].map(on_day)).text_at("turn.first_day")
      == "2027-03-29"
    expect send_free_days(bia, second, distant).text_at("status") == "waiting"
    expect send_free_days(ana, first, distant).text_at("error") == "turn_is_open"
    wait(day * 2)
    expect send_free_days(ana, first, distant).text_at("error") == "ended"
  })
}
