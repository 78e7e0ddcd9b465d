// The curator's forecast.
import server/scenarios { day, wait }
import ./helpers {
  Settings, Studio, add_artist, ask, begin_review, create_quilt, days, give_until, hand_in, on_day,
  one_row, open_studio, refusal, reviewed, send_request, sign_up, with_server,
}

with scenarios

test "the curator's forecast moves back when a deadline is missed" {
  with_server(() => {
    Studio { quilt, cora, ana, bia, caio } = open_studio()
    expect ana.get("{quilt}/forecast").status() == 403
    expect cora.get("{quilt}/forecast").json_at("complete_on") == "null"
    _ = (ask(ana, quilt, 0, 0), ask(bia, quilt, 1, 0), ask(caio, quilt, 0, 0))
    expect cora.get("{quilt}/forecast").body
      == `{"basis":"pace","complete_on":"2027-03-12","pace":{"tiles":2,"days":4},`
        + `"finished":0,"handed_in":0,"open":1,"booked":1,"unclaimed":4,`
        + `"holes":[],"needs_new_artist":[]}`
    wait(day * 2)
    expect cora.get("{quilt}/forecast").text_at("complete_on") == "2027-03-15"
  })
}

test "the forecast counts a tile that's handed in apart, and allows for reviews" {
  with_server(() => {
    studio = open_studio(reviewed)
    _ = begin_review(studio)
    expect studio.cora.get("{studio.quilt}/forecast").body
      == `{"basis":"pace","complete_on":"2027-03-12","pace":{"tiles":2,"days":8},`
        + `"finished":0,"handed_in":1,"open":0,"booked":1,"unclaimed":1,`
        + `"holes":[],"needs_new_artist":[]}`
  })
}

test "the forecast takes a turn as due by its new dates" {
  (columns, before, after) = each(
    (3, ("pace", 5, `{"tiles":1,"days":2}`), ("pace", 11, `{"tiles":1,"days":4}`)),
    (1, ("bookings", 1, `{"tiles":1,"days":2}`), ("bookings", 3, `{"tiles":1,"days":4}`)),
  )
  with_server(() => {
    Studio { quilt, cora, ana, .. } = open_studio(Settings { columns, rows: 1 })
    first = ask(ana, quilt, 0, 0, days(0, 1))
    for (last_day, (basis, complete_on, pace)) in [(1, before), (3, after)] {
      if last_day > 1 { expect give_until(cora, first, last_day).status() == 200 }
      forecast = cora.get("{quilt}/forecast")
      expect (forecast.text_at("basis"), forecast.json_at("pace")) == (basis, pace)
      expect forecast.text_at("complete_on") == "{on_day(complete_on)}"
    }
  })
}

test "a tile beside the only artist's needs a new artist, even if they leave and come back" {
  with_server(() => {
    cora = sign_up("cora")
    quilt = create_quilt(cora, one_row)
    ana = add_artist(cora, quilt, "ana")
    _ = ask(ana, quilt, 0, 0)
    expect hand_in(ana, "{quilt}/tiles/0/0").status() == 204
    expect cora.get("{quilt}/forecast").json_at("needs_new_artist") == `[{"x":1,"y":0}]`

    expect ana.delete("{quilt}/artists/ana").status() == 204
    expect cora.put("{quilt}/artists/ana", "").status() == 204
    expect refusal(send_request(ana, quilt, 1, 0, days(0, 1))) == (409, "no_tile_left")
    _ = add_artist(cora, quilt, "bia")
    expect cora.get("{quilt}/forecast").json_at("needs_new_artist") == "[]"
  })
}
