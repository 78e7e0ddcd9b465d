// The routes that carry pixels: an artist's canvas, their tile, and the curator's picture.
import error
import server/http { Request, Response, SignedIn }
import server/verbs { Verbs }
import ./access { Viewer }
import ./bitmap { Bitmap }
import ./grid { Coordinate, Tile }
import ./state { database, Quilt, State }
import ./timekeeper

const ppm_type = "image/x-portable-pixmap"

pub fn add_routes(edit router: http.Router<Text>) {
  router.write("GET /quilts/:quilt_id/tiles/:x/:y/canvas", show_canvas)
  router.read("GET /quilts/:quilt_id/tiles/:x/:y", show_tile)
  router.stream("GET /quilts/:quilt_id/picture", send_picture)

  // The largest canvas is 510 pixels square.
  router.with(http.Options { max_body: 800_000 }, group => {
    group.write("PUT /quilts/:quilt_id/tiles/:x/:y", hand_in)
  })
}

fn show_canvas(
  caller: SignedIn<Text>,
  request: Request,
  quilt_id: Str,
  x: Coordinate,
  y: Coordinate,
) -> Response {
  claim before access.strips_around(_, _, _, moment) { Clock.now returned moment }

  (tile, now) = (Tile { x, y }, Clock.now())
  (quilt, found, is_saved) = database.read(request, state => {
    viewer = access.viewer_for(state, caller, quilt_id)
    strips = access.strips_around(state, viewer, tile, now)
    saved_stage = state.schedule(quilt_id).board.turns.get(tile)?.stage
    (viewer.quilt, strips, saved_stage == :open)
  })

  // If midnight's job hasn't saved the turn as open, an outage could leave no trace of it. And a
  // neighbor that the clock has approved may yet be rejected by a change from just before midnight,
  // so the strips are read again.
  strips = if is_saved {
    found
  } else {
    database.change(caller, (state, tx) => {
      viewer = access.viewer_for(state, caller, quilt_id)
      timekeeper.change(edit state, quilt_id, tx.now, (_, schedule) => {
        viewer.must_be_drawing(schedule.board, tile)
        []
      })

      access.strips_around(state, viewer, tile, now)
    })
  }

  http.bytes(200, ppm_type, bitmap.canvas(quilt.tile_size, quilt.strip_width, strips).to_ppm())
}

// An artist may send just their tile, or the whole canvas that they painted it on.
fn tile_in(file: [u8], quilt: Quilt) -> Bitmap {
  picture = Bitmap.from_ppm(file) else fail error.bad_request(
    "send a binary PPM file (P6) with 8 bits a sample",
    code: "bad_picture",
  )
  (size, margin) = (quilt.tile_size, quilt.strip_width)
  canvas_size = size + 2 * margin
  if picture.width == size and picture.height == size { return picture }
  if picture.width == canvas_size and picture.height == canvas_size {
    return picture.crop(margin, margin, size, size)
  }

  fail error.bad_request(
    "a tile is {size} pixels square, or {canvas_size} with its canvas",
    code: "bad_picture",
  )
}

fn hand_in(
  caller: SignedIn<Text>,
  request: Request,
  quilt_id: Str,
  x: Coordinate,
  y: Coordinate,
  body: http.Body,
) -> Response {
  tile = Tile { x, y }
  database.write(request, caller, (state, tx) => {
    viewer = access.viewer_for(state, caller, quilt_id)
    timekeeper.change(edit state, quilt_id, tx.now, (current, schedule) => {
      viewer.must_be_drawing(schedule.board, tile)
      current.add_pixels(quilt_id, tile, tile_in(body.bytes, viewer.quilt))
      if schedule.board.layout.review_days == 0 {
        return [schedule.finish(tile) else panic("the turn is open")]
      }

      schedule.hand_in(tile)
      []
    })

    http.empty(204)
  })
}

fn show_tile(
  caller: SignedIn<Text>,
  request: Request,
  quilt_id: Str,
  x: Coordinate,
  y: Coordinate,
) -> Response {
  pixels = database.read(request, state => {
    access.whole_tile(state, access.viewer_for(state, caller, quilt_id), Tile { x, y })
  })

  http.bytes(200, ppm_type, error.found(pixels).to_ppm())
}

// A picture can take 800 MB, so this reads and sends one row of tiles at a time.
fn send_picture(caller: SignedIn<Text>, edit out: http.Stream, request: Request, quilt_id: Str) {
  viewer = access.viewer_for(database.state(), caller, quilt_id)
  viewer.must_curate()
  (grid, size) = (viewer.quilt.layout.grid, viewer.quilt.tile_size)
  out.send_with(http.bytes(200, ppm_type, []), to => {
    to.add(bitmap.ppm_header(grid.columns * size, grid.rows * size))
    for y in 0..grid.rows {
      band = database.read(request, state => row_of_tiles(state, viewer, y))
      for line in band.rgb.chunks(band.width * 3) { to.add(line) }
    }
  })
}

fn row_of_tiles(state: State, viewer: Viewer, y: Coordinate) -> Bitmap {
  (columns, size) = (viewer.quilt.layout.grid.columns, viewer.quilt.tile_size)
  var band = Bitmap.blank(columns * size, size)
  for x in 0..columns {
    if access.whole_tile(state, viewer, Tile { x, y }) is some(tile) {
      band.paste(tile, x * size, 0)
    }
  }

  band
}
