// What the scenes share. A scene runs the real server on a simulated network, disk and clock. Each
// begins on 2027-03-01 at 09:00 UTC.
import json { Json }
import time { Date }
import server/scenarios { Reply, TestClient, anonymous, as_user }
import ../grid { Region }
import ../main

with scenarios

pub fn with_server(scenario: fn()) { scenarios.run(main.main, scenario) }

pub fn refusal(reply: Reply) -> (Int, Text) { (reply.status(), reply.text_at("error")) }

// A scene begins on day 0.
pub fn on_day(number: Int) -> Date {
  Date { year: 2027, month: 3, day: 1 }.plus_days(number) else panic("it's a date")
}

pub fn days(first: Int, last: Int) -> List<Date> {
  List.filled_by(last - first + 1, n => on_day(first + n))
}

pub fn sign_up(name: Str) -> TestClient {
  as_user(name).with_login(anonymous().post("/join", "name={name}&password={name}+password", :form))
}

pub fn log_in(name: Str, password: Str) -> Reply {
  anonymous().post("/login", json.object().put("name", name).put("password", password).finish())
}

// A tile's place, which needn't be one that the server allows.
pub data Place is Json { x: Int, y: Int }

pub fn at(x: Int, y: Int) -> Place { Place { x, y } }

// What's sent to create a quilt. A setting that's none is left out.
pub data Settings is Json {
  title: Text = "Rio",
  columns: Int = 3,
  rows: Int = 2,
  starts: List<Place> = [at(0, 0)],
  turn_days: Int = 2,
  review_days: Int? = none,
  time_zone: Text? = none,
  tile_size: Int = 3,
  strip_width: Int = 1,
}

pub const one_row = Settings { rows: 1 }
pub const one_day_turns = Settings { rows: 1, turn_days: 1 }
pub const reviewed = Settings { rows: 1, review_days: 2 }

pub fn send_quilt(curator: TestClient, settings: Settings = Settings {}) -> Reply {
  curator.post("/quilts", json.encode(settings))
}

// Returns the new quilt's path.
pub fn create_quilt(curator: TestClient, settings: Settings = Settings {}) -> Text {
  "/quilts/{send_quilt(curator, settings).text_at("id")}"
}

pub fn add_artist(curator: TestClient, quilt: Str, name: Str) -> TestClient {
  artist = sign_up(name)
  expect curator.put("{quilt}/artists/{name}", "").status() == 204
  artist
}

// Cora's quilt, and its three artists.
pub data Studio {
  quilt: Text,
  cora: TestClient,
  ana: TestClient,
  bia: TestClient,
  caio: TestClient,
}

pub fn open_studio(settings: Settings = Settings {}) -> Studio {
  cora = sign_up("cora")
  quilt = create_quilt(cora, settings)
  (ana, bia) = (add_artist(cora, quilt, "ana"), add_artist(cora, quilt, "bia"))
  Studio { caio: add_artist(cora, quilt, "caio"), quilt, cora, ana, bia }
}

// Asks for one tile.
pub fn send_request(
  artist: TestClient,
  quilt: Str,
  x: Int,
  y: Int,
  free_days: [Date] = days(0, 11),
) -> Reply {
  body = json.object().put("tile", at(x, y)).put("free_days", free_days).finish()
  artist.post("{quilt}/requests", body)
}

// Returns the new request's path.
pub fn ask(
  artist: TestClient,
  quilt: Str,
  x: Int,
  y: Int,
  free_days: [Date] = days(0, 11),
) -> Text {
  "{quilt}/requests/{send_request(artist, quilt, x, y, free_days).text_at("id")}"
}

pub const top_row = Region { x: 0, y: 0, columns: 3 }

// Asks for any tile of a region, and returns the new request's path.
pub fn ask_in(artist: TestClient, quilt: Str, region: Region, free_days: [Date]) -> Text {
  body = json.object().put("region", region).put("free_days", free_days).finish()
  "{quilt}/requests/{artist.post("{quilt}/requests", body).text_at("id")}"
}

pub fn send_free_days(artist: TestClient, request: Str, free_days: [Date]) -> Reply {
  artist.put("{request}/free-days", json.object().put("free_days", free_days).finish())
}

pub fn set_last_day(curator: TestClient, request: Str, last_day: Str) -> Reply {
  curator.put("{request}/last-day", json.object().put("last_day", last_day).finish())
}

pub fn give_until(curator: TestClient, request: Str, last_day: Int) -> Reply {
  set_last_day(curator, request, "{on_day(last_day)}")
}

pub fn approve(curator: TestClient, request: Str) -> Reply { curator.post("{request}/approve", "") }

pub fn send_back(curator: TestClient, request: Str, note: Str) -> Reply {
  curator.post("{request}/send-back", json.object().put("note", note).finish())
}

// A request's status, with the tile and the first day of any turn.
pub fn standing(viewer: TestClient, request: Str) -> Text {
  reply = viewer.get(request)
  status = reply.text_at("status")
  if not reply.body.contains(`"turn":`) { return status }
  tile = (reply.int_at("turn.tile.x"), reply.int_at("turn.tile.y"))
  "{status} on {tile} for day {days_in(reply)[0]}"
}

// The first and last day of the turn at this path in a reply.
pub fn days_in(reply: Reply, turn: Str = "turn") -> List<Int> {
  ["first_day", "last_day"].map(field => {
    date = Date.parse(reply.text_at("{turn}.{field}")) else panic("it's a date")
    Int(date.day_number() - on_day(0).day_number())
  })
}

// The path of each request in the history, newest first.
pub fn history(viewer: TestClient, quilt: Str) -> List<Text> {
  reply = viewer.get("{quilt}/history")
  List.filled_by(
    reply.int_at("requests.size"),
    n => "{quilt}/requests/{reply.text_at("requests.{n}.id")}",
  )
}

pub type Color = [u8; 3]

// A PPM file, with a color for each x and y.
pub fn ppm(width: Size, height: Size, color: fn(Int, Int) -> Color) -> List<u8> {
  var file = concat(["P6\n{width} {height}\n255\n"])
  for y in 0..height {
    for x in 0..width { file.extend(color(x, y)) }
  }

  file
}

// A PPM file with a pixel for each letter. A dot is blank, R is red, B is blue, and each other
// letter is a shade of gray.
pub fn sketch(rows: [Str]) -> List<u8> {
  ppm(rows[0].size, rows.size, (x, y) => match rows[y].bytes[x] {
    '.' => [128, 128, 128]
    'R' => [255, 0, 0]
    'B' => [0, 0, 255]
    shade => [shade, shade, shade]
  })
}

const any_tile = sketch(["abc", "def", "ghi"])
pub const red_tile = sketch(["RRR", "RRR", "RRR"])
pub const blue_tile = sketch(["BBB", "BBB", "BBB"])
pub const blank_canvas = sketch([".....", ".....", ".....", ".....", "....."])

pub fn canvas_with_left_strip(letter: Str) -> List<u8> {
  beside_strip = "{letter}...."
  sketch([".....", beside_strip, beside_strip, beside_strip, "....."])
}

pub fn hand_in(artist: TestClient, tile: Str, file: [u8] = any_tile) -> Reply {
  artist.call_with_bytes("PUT", tile, file)
}

// Ana hands in a red starting tile on day 0, and Bia is booked beside it. Returns their requests.
pub fn begin_review(studio: Studio) -> (Text, Text) {
  Studio { quilt, ana, bia, .. } = studio
  (first, second) = (ask(ana, quilt, 0, 0, days(0, 1)), ask_in(bia, quilt, top_row, days(0, 20)))
  expect standing(ana, first) == "open on (0, 0) for day 0"
  expect ana.get(first).text_at("turn.review_until") == "{on_day(3)}"
  expect standing(bia, second) == "booked on (1, 0) for day 4"
  expect hand_in(ana, "{quilt}/tiles/0/0", red_tile).status() == 204
  (first, second)
}
