// Quilts in which the curator approves each tile, or sends it back.
import tasks
import time
import server/scenarios { day, kill, move_clock, set_disk_fault, start, wait }
import ./helpers {
  Settings, Studio, approve, ask, at, begin_review, blank_canvas, blue_tile, canvas_with_left_strip,
  create_quilt, days, hand_in, history, on_day, open_studio, red_tile, refusal, reviewed, send_back,
  send_free_days, send_request, sketch, standing, with_server,
}

with scenarios

test "a quilt has no reviews unless it asks for them" {
  with_server(() => {
    Studio { quilt, cora, ana, .. } = open_studio()
    first = ask(ana, quilt, 0, 0)
    expect ana.get(quilt).int_at("review_days") == 0
    expect not ana.get(first).contains("review_until")
    expect hand_in(ana, "{quilt}/tiles/0/0").status() == 204
    expect ana.get(first).text_at("status") == "finished"

    longest = create_quilt(cora, Settings { turn_days: 3, review_days: 14 })
    expect cora.get(longest).int_at("review_days") == 14
  })
}

test "a turn isn't booked if its review would last into a neighbor's turn" {
  with_server(() => {
    Studio { quilt, ana, bia, .. } =
      open_studio(Settings { ..reviewed, starts: [at(1, 0), at(0, 0)] })
    expect standing(bia, ask(bia, quilt, 1, 0, days(5, 6))) == "booked on (1, 0) for day 5"
    request = ask(ana, quilt, 0, 0, days(2, 3))
    expect standing(ana, request) == "waiting"
    moved = send_free_days(ana, request, days(1, 2))
    expect standing(ana, request) == "booked on (0, 0) for day 1"
    expect moved.text_at("turn.deadline") == "{on_day(3)}T03:00:00.000Z"
    expect moved.text_at("turn.review_until") == "{on_day(4)}"
  })
}

test "an artist may draw elsewhere on their review days, but not on their turn's own" {
  with_server(() => {
    Studio { quilt, ana, .. } = open_studio(Settings { ..reviewed, starts: [at(2, 0), at(0, 0)] })
    first = ask(ana, quilt, 0, 0, days(0, 3))
    expect hand_in(ana, "{quilt}/tiles/0/0", red_tile).status() == 204
    second = ask(ana, quilt, 2, 0, days(0, 3))
    expect standing(ana, second) == "booked on (2, 0) for day 2"
    wait(day * 2)
    expect [first, second].map(it => ana.get(it).text_at("status")) == ["handed_in", "open"]
  })
}

test "a tile that's handed in is still under way, and just the curator sees it" {
  with_server(() => {
    studio = open_studio(reviewed)
    Studio { quilt, cora, ana, bia, .. } = studio
    (first, _) = begin_review(studio)
    expect ana.get("{quilt}/requests").text_at("requests.0.status") == "handed_in"
    expect ana.get("{quilt}/tiles").text_at("tiles.0.status") == "handed_in"
    expect history(cora, quilt) == []

    expect refusal(ana.get("{quilt}/tiles/0/0/canvas")) == (403, "not_your_turn")
    expect refusal(hand_in(ana, "{quilt}/tiles/0/0")) == (403, "not_your_turn")
    expect refusal(send_free_days(ana, first, days(31, 32))) == (409, "turn_is_open")
    expect cora.get("{quilt}/tiles/0/0").bytes() == red_tile
    expect cora.get("{quilt}/picture").bytes() == sketch(["RRR......", "RRR......", "RRR......"])
    for path in ["tiles/0/0", "picture", "tiles/1/0/canvas"] {
      for artist in [ana, bia] { expect artist.get("{quilt}/{path}").status() == 403 }
    }
  })
}

test "the curator approves a tile that's handed in, once, and no booked turn moves" {
  with_server(() => {
    studio = open_studio(reviewed)
    Studio { quilt, cora, ana, bia, caio } = studio
    (first, second) = begin_review(studio)
    for artist in [ana, bia] {
      expect refusal(approve(artist, first)) == (403, "curator_only")
    }

    expect approve(cora, "{quilt}/requests/unknown").status() == 404
    expect refusal(approve(cora, second)) == (409, "not_handed_in")
    expect standing(ana, first) == "handed_in on (0, 0) for day 0"

    approved = approve(cora, first)
    expect (approved.status(), approved.text_at("status")) == (200, "finished")
    expect approved.body == ana.get(first).body and history(ana, quilt) == [first]
    expect standing(bia, second) == "booked on (1, 0) for day 4"
    expect refusal(approve(cora, first)) == (409, "not_handed_in")
    expect refusal(send_request(caio, quilt, 0, 0)) == (409, "no_tile_left")
  })
}

test "a tile that nobody decides on is approved when its review ends" {
  with_server(() => {
    studio = open_studio(reviewed)
    Studio { quilt, cora, ana, bia, .. } = studio
    (first, second) = begin_review(studio)
    kill()
    start([])
    wait(day * 3)
    expect standing(ana, first) == "handed_in on (0, 0) for day 0"
    expect bia.get("{quilt}/tiles/1/0/canvas").status() == 403

    // The canvas doesn't wait for a job that's late.
    if each(false, true) { move_clock(day) } else { wait(day) }
    expect bia.get("{quilt}/tiles/1/0/canvas").bytes() == canvas_with_left_strip("R")
    expect standing(ana, first) == "finished on (0, 0) for day 0"
    expect standing(bia, second) == "open on (1, 0) for day 4"
    expect history(cora, quilt) == [first]
  })
}

test "a tile that's withdrawn during its review is discarded and released" {
  with_server(() => {
    studio = open_studio(reviewed)
    Studio { quilt, cora, ana, bia, .. } = studio
    (first, second) = begin_review(studio)
    expect [ana, cora][each(0, 1)].delete([first, "{quilt}/artists/ana"][each(0, 1)]).status()
      == 204
    expect history(cora, quilt) == [first]
    expect standing(cora, first) == "withdrawn on (0, 0) for day 0"
    expect cora.get("{quilt}/tiles/0/0").status() == 404
    expect standing(bia, second) == "booked on (0, 0) for day 4"
  })
}

test "a tile whose review has ended stays when its artist leaves, even if the job is late" {
  with_server(() => {
    studio = open_studio(reviewed)
    Studio { quilt, cora, ana, .. } = studio
    (first, _) = begin_review(studio)
    move_clock(day * 4)
    expect refusal(ana.delete(first)) == (409, "ended")
    expect standing(cora, first) == "handed_in on (0, 0) for day 0"  // So the job hasn't run.
    expect ana.delete("{quilt}/artists/ana").status() == 204
    expect standing(cora, first) == "finished on (0, 0) for day 0"
    expect cora.get("{quilt}/tiles/0/0").bytes() == red_tile
  })
}

test "a refusal to send a tile back changes nothing, and an approval is final" {
  with_server(() => {
    studio = open_studio(reviewed)
    Studio { quilt, cora, ana, .. } = studio
    (first, second) = begin_review(studio)
    wait(day)
    before = cora.get("{quilt}/requests").body
    for note in ["Too dark", ""] {
      expect refusal(send_back(ana, first, note)) == (403, "curator_only")
      expect send_back(cora, "{quilt}/requests/unknown", note).status() == 404
      expect refusal(send_back(cora, second, note)) == (409, "not_handed_in")
    }

    for note in ["", "a".repeat(501)] { expect send_back(cora, first, note).status() == 400 }
    expect cora.post("{first}/send-back", `{}`).status() == 400
    expect cora.get("{quilt}/requests").body == before and not before.contains("note")

    // The second way is that the review ends, though the job is late.
    if each(true, false) {
      expect approve(cora, first).status() == 200
    } else {
      move_clock(day * 3)
    }

    expect refusal(send_back(cora, first, "Too dark")) == (409, "not_handed_in")
    expect cora.get("{quilt}/tiles/0/0").bytes() == red_tile
  })
}

test "a tile that's sent back before the deadline can be handed in again, or missed" {
  with_server(() => {
    studio = open_studio(reviewed)
    Studio { quilt, cora, ana, bia, .. } = studio
    (first, second) = begin_review(studio)
    turn = ana.get(first).json_at("turn")
    wait(day)
    sent = send_back(cora, first, "Wrong file")
    expect (sent.status(), sent.text_at("status"), sent.text_at("note"))
      == (200, "open", "Wrong file")
    expect sent.json_at("turn") == turn and standing(bia, second) == "booked on (1, 0) for day 4"
    expect cora.get("{quilt}/tiles/0/0").status() == 404
    expect cora.get("{quilt}/picture").bytes() == sketch([".........", ".........", "........."])
    expect ana.get("{quilt}/tiles/0/0/canvas").bytes() == blank_canvas

    if each(true, false) {
      expect hand_in(ana, "{quilt}/tiles/0/0", blue_tile).status() == 204
      expect approve(cora, first).text_at("status") == "finished"
      wait(day * 3)
      expect bia.get("{quilt}/tiles/1/0/canvas").bytes() == canvas_with_left_strip("B")
    } else {
      wait(day)
      expect standing(ana, first) == "missed on (0, 0) for day 0"
      expect standing(bia, second) == "booked on (0, 0) for day 4"
    }

    expect ana.get("{quilt}/history").text_at("requests.0.note") == "Wrong file"
  })
}

test "a tile that's sent back after the deadline is rejected, and offered as a missed one is" {
  with_server(() => {
    studio = open_studio(reviewed)
    Studio { quilt, cora, ana, bia, caio } = studio
    (first, second) = begin_review(studio)
    third = send_request(caio, quilt, 0, 0, days(9, 10))
    expect (third.status(), third.text_at("status")) == (201, "waiting")
    if each(false, true) { move_clock(day * 2) } else { wait(day * 2) }
    sent = send_back(cora, first, "Too dark")
    expect (sent.status(), sent.text_at("status"), sent.text_at("note"))
      == (200, "rejected", "Too dark")
    expect standing(ana, first) == "rejected on (0, 0) for day 0"
    expect sent.text_at("turn.last_day") == "{on_day(1)}"
    for viewer in [ana, cora] {
      expect viewer.get("{quilt}/history").json_at("requests") == "[{sent.body}]"
    }

    expect bia.get(first).status() == 404 and cora.get("{quilt}/tiles/0/0").status() == 404
    expect standing(bia, second) == "booked on (0, 0) for day 4"
    expect standing(caio, "{quilt}/requests/{third.text_at("id")}") == "waiting"
    expect refusal(approve(cora, first)) == (409, "not_handed_in")
    expect send_request(ana, quilt, 0, 0).status() == 201

    wait(day * 2)
    expect hand_in(bia, "{quilt}/tiles/0/0", blue_tile).status() == 204
    expect cora.get("{quilt}/tiles/0/0").bytes() == blue_tile
  })
}

test "a request shows its latest note, which may have 500 characters of any size" {
  with_server(() => {
    studio = open_studio(reviewed)
    Studio { quilt, cora, ana, .. } = studio
    (first, _) = begin_review(studio)
    for note in ["光".repeat(500), "?"] {
      expect send_back(cora, first, note).status() == 200
      expect hand_in(ana, "{quilt}/tiles/0/0", blue_tile).status() == 204
      expect ana.get(first).text_at("note") == note
    }
  })
}

test "a tile that's approved as its artist withdraws it is either kept or discarded" {
  with_server(() => {
    studio = open_studio(reviewed)
    Studio { quilt, cora, ana, .. } = studio
    (first, _) = begin_review(studio)
    replies = simulate(only: [], () => tasks.map_index(2, i => {
      if i == 0 { approve(cora, first) } else { ana.delete(first) }
    }))

    statuses = (replies + [cora.get("{quilt}/tiles/0/0")]).map(reply => reply.status())
    expect statuses is [200, 409, 200] | [409, 204, 404]
  })
}

test "when a tile is approved, sent back and drawn again at once, its pixels are the last handed in" {
  with_server(() => {
    studio = open_studio(reviewed)
    Studio { quilt, cora, ana, .. } = studio
    (first, _) = begin_review(studio)
    replies = simulate(only: [], () => tasks.map_index(3, i => match i {
      0 => approve(cora, first)
      1 => send_back(cora, first, "Too dark")
      else => hand_in(ana, "{quilt}/tiles/0/0", blue_tile)
    }))

    (status, tile) = (cora.get(first).text_at("status"), cora.get("{quilt}/tiles/0/0"))
    match replies.map(reply => reply.status()) {
      [200, 409, 403] => expect status == "finished" and tile.bytes() == red_tile
      [200, 200, 204] => expect status == "finished" and tile.bytes() == blue_tile
      [409, 200, 204] => expect status == "handed_in" and tile.bytes() == blue_tile
      other => expect other == [409, 200, 403] and status == "open" and tile.status() == 404
    }
  })
}

test "whatever fails, a tile is sent back whole or not at all, and a retry spares the next one" {
  with_server(() => {
    studio = open_studio(reviewed)
    Studio { quilt, cora, ana, .. } = studio
    (first, _) = begin_review(studio)
    sender = cora.with_header("idempotency-key", "red")
    reply = simulate(() => send_back(sender, first, "Too dark"))
    found = (cora.get(first).text_at("status"), cora.get("{quilt}/tiles/0/0").status())
    expect found == ("open", 404) or (found == ("handed_in", 200) and reply.end is not :status(200))

    expect send_back(sender, first, "Too dark").status() == 200
    expect hand_in(ana, "{quilt}/tiles/0/0", blue_tile).status() == 204
    expect send_back(sender, first, "Too dark").status() == 200
    expect cora.get("{quilt}/tiles/0/0").bytes() == blue_tile
  })
}

test "a tile that's rejected in the last moment of its review shows no strip after midnight" {
  with_server(() => {
    // Bia has a starting tile, so her turn opens whatever becomes of Ana's.
    studio = open_studio(Settings { ..reviewed, starts: [at(1, 0), at(0, 0)] })
    Studio { quilt, cora, bia, .. } = studio
    (first, _) = begin_review(studio)
    midnight = time.parse("{on_day(4)}T03:00:00Z") else panic("it's a time")
    wait(midnight - 500ms - Clock.now())

    // Bia asks for her canvas after midnight, while the rejection is still being saved.
    set_disk_fault(:slow(2s))
    replies = tasks.map_index(2, i => {
      if i == 0 { return send_back(cora, first, "Too dark") }
      wait(1s)
      bia.get("{quilt}/tiles/1/0/canvas")
    })

    expect replies[0].text_at("status") == "rejected"
    expect replies[1].bytes() == blank_canvas
  })
}
