// These tests run the real server on a simulated network, disk and clock. Each begins on
// 2027-03-01 at 09:00 UTC.
import server/access_test { Customer }
import server/request_search
import server/scenarios { TestClient, anonymous, as_user, kill, start }

with scenarios

fn with_server(scenario: fn()) { scenarios.run(main, scenario) }

fn sign_up(name: Str) -> TestClient {
  as_user(name).with_login(anonymous().post("/join", "name={name}&password={name}+password", :form))
}

const small_quilt =
  `{"title":"Rio","columns":3,"rows":2,"starts":[{"x":0,"y":0}],` + `"tile_size":3,"strip_width":1}`

// Returns the new quilt's path.
fn create_quilt(curator: TestClient, title: Str = "Rio") -> Text {
  "/quilts/{curator.post("/quilts", small_quilt.replace("Rio", title)).text_at("id")}"
}

test "a quilt survives a crash, and outsiders can't find it" {
  with_server(() => {
    cora = sign_up("cora")
    quilt = create_quilt(cora)
    kill()
    start([])
    expect cora.get(quilt).int_at("columns") == 3
    expect sign_up("ana").get(quilt).status() == 404
    expect anonymous().get(quilt).status() == 401
  })
}

test "a quilt with impossible settings is refused" {
  with_server(() => {
    cora = sign_up("cora")
    for (good, bad) in [
      (`"x":0`, `"x":3`),
      (`"y":0`, `"y":-1`),
      (`{"x":0,"y":0}`, ""),
      (`"columns":3,"rows":2`, `"columns":65,"rows":64`),
      (`"tile_size":3,"strip_width":1`, `"tile_size":4,"strip_width":2`),
    ] {
      expect cora.post("/quilts", small_quilt.replace(good, bad)).status() == 400
    }
  })
}

fn add_artist(curator: TestClient, quilt: Str, name: Str) -> TestClient {
  artist = sign_up(name)
  expect curator.put("{quilt}/artists/{name}", "").status() == 204
  artist
}

test "the curator picks the artists" {
  with_server(() => {
    cora = sign_up("cora")
    quilt = create_quilt(cora)
    (ana, bia) = (add_artist(cora, quilt, "ana"), add_artist(cora, quilt, "bia"))
    expect cora.get("{quilt}/artists").json_at("artists") == `["ana","bia"]`
    expect cora.get("/quilts").text_at("curating.0.title") == "Rio"
    expect ana.get("/quilts").text_at("drawing.0.title") == "Rio"
    expect cora.put("{quilt}/artists/cora", "").status() == 409
    expect cora.put("{quilt}/artists/nobody", "").status() == 404
    expect ana.put("{quilt}/artists/bia", "").status() == 403
    expect ana.delete("{quilt}/artists/bia").status() == 404
    expect bia.delete("{quilt}/artists/bia").status() == 204
    expect bia.get(quilt).status() == 404
  })
}

// A customer is a collective with a quilt of its own.
fn set_up_customer(name: Str) -> Customer {
  curator = sign_up(name)
  quilt = create_quilt(curator, name)
  artist = add_artist(curator, quilt, "{name}_artist")
  leaver = add_artist(curator, quilt, "{name}_leaver")
  Customer {
    people: [curator, artist],
    leavers: [(leaver, curator.new_request("DELETE", "{quilt}/artists/{name}_leaver", ""))],
    refused: [(artist, "GET PUT /quilts/:quilt_id/artists/*")],
  }
}

test "each route keeps collectives apart" {
  set_time_limit(5m)

  // An artist may belong to several collectives, so any curator may add any account by its name.
  access_test.run(with_server, set_up_customer, [
    :shared_input("PUT /quilts/:quilt_id/artists/:name", "name"),
  ])
}

test "no sequence of requests breaks a rule or gets a 500" (seed: request_search.Seed) {
  request_search.run(with_server, seed, set_up_customer)
}
