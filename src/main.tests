// Searches that try every route. The scenes about each topic are in scenes/.
import server/access_test { Customer }
import server/request_search
import server/scenarios { TestClient }
import server/two_worlds
import ./grid { Region }
import ./scenes/helpers {
  Settings, add_artist, approve, ask, ask_in, at, create_quilt, days, give_until, hand_in, on_day,
  reviewed, send_back, send_free_days, sign_up, sketch, with_server,
}

with scenarios

// A customer is a collective with quilts of its own.
fn set_up_customer(name: Str) -> Customer {
  curator = sign_up(name)
  quilt = create_quilt(curator, Settings { title: name })
  artist = add_artist(curator, quilt, "{name}_artist")
  leaver = add_artist(curator, quilt, "{name}_leaver")
  _ = ask(artist, quilt, 0, 0)
  _ = hand_in(artist, "{quilt}/tiles/0/0")
  _ = curator.get("{quilt}/tiles/0/0")
  _ = ask(leaver, quilt, 1, 0)
  painter = add_artist(curator, quilt, "{name}_painter")
  _ = give_until(curator, ask(painter, quilt, 0, 1), 2)
  _ = painter.get("{quilt}/tiles/0/1/canvas")
  later = ask_in(artist, quilt, Region { x: 2, y: 0, rows: 2 }, days(4, 5))
  _ = send_free_days(artist, later, [32, 31].map(on_day))
  set_up_reviews(name, curator, artist, painter)
  Customer {
    people: [curator, artist, painter],
    leavers: [(leaver, curator.new_request("DELETE", "{quilt}/artists/{name}_leaver", ""))],
    refused: [
      (artist, "GET PUT /quilts/:quilt_id/artists/*"),
      (artist, "GET /quilts/:quilt_id/picture"),
      (artist, "GET /quilts/:quilt_id/forecast"),
      (painter, "GET /quilts/:quilt_id/tiles/:x/:y"),
      (painter, "PUT /quilts/:quilt_id/requests/:id/last-day"),
      (painter, "POST /quilts/:quilt_id/requests/:id/approve"),
      (painter, "POST /quilts/:quilt_id/requests/:id/send-back"),
    ],
  }
}

// Leaves a second quilt with one tile that's approved, and one that's handed in.
fn set_up_reviews(name: Str, curator: TestClient, artist: TestClient, painter: TestClient) {
  quilt = create_quilt(curator, Settings { ..reviewed, title: name, starts: [at(2, 0), at(0, 0)] })
  for role in ["artist", "painter"] { _ = curator.put("{quilt}/artists/{name}_{role}", "") }
  first = ask(artist, quilt, 0, 0)
  _ = hand_in(artist, "{quilt}/tiles/0/0")
  second = ask(painter, quilt, 2, 0)
  _ = hand_in(painter, "{quilt}/tiles/2/0")
  _ = approve(curator, first)
  _ = send_back(curator, second, "Too dark for {name}")
  _ = hand_in(painter, "{quilt}/tiles/2/0")
}

test "each route keeps collectives apart" {
  set_time_limit(5m)

  // An artist may belong to several collectives, so any curator may add any account by its name.
  access_test.run(with_server, set_up_customer, [
    :shared_input("PUT /quilts/:quilt_id/artists/:name", "name"),
  ])
}

test "no sequence of requests breaks a rule or gets a 500" (seed: request_search.Seed) {
  set_time_limit(120s)
  request_search.run(with_server, seed, set_up_customer)
}

// This tries every word of the scene in every input of every route, so keep the scene's words few.
test "no route tells an artist what lies beyond the strip" {
  set_time_limit(5m)
  two_worlds.run(with_server, worlds => {
    cora = sign_up("cora")
    quilt = create_quilt(cora)
    (ana, bia) = (add_artist(cora, quilt, "ana"), add_artist(cora, quilt, "bia"))
    _ = ask(ana, quilt, 0, 0, days(0, 1))
    _ = worlds.secretly_either(
      owner: cora,
      outsiders: [bia],
      () => hand_in(ana, "{quilt}/tiles/0/0", sketch(["abc", "def", "ghi"])),
      () => hand_in(ana, "{quilt}/tiles/0/0", sketch(["12c", "34f", "56i"])),
    )
    request = ask(bia, quilt, 1, 0, days(0, 1))
    _ = send_free_days(bia, request, [])
    _ = give_until(bia, request, 1)
    _ = approve(bia, request)
    _ = send_back(bia, request, "Rio")
    expect bia.get("{quilt}/tiles/1/0/canvas").status() == 200
    worlds.also_get(["{quilt}/tiles/0/0", "{quilt}/tiles/1/0/canvas", "{quilt}/tiles/0/1/canvas"])
  })
}
