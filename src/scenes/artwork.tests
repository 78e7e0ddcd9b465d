// Canvases, handing tiles in, and the picture.
import tasks
import server/scenarios { day, wait }
import ./helpers {
  Settings, Studio, ask, at, blank_canvas, create_quilt, days, hand_in, open_studio, ppm, sketch,
  with_server,
}

with scenarios

test "an artist sees the facing strips of finished neighbors, and only during their turn" {
  with_server(() => {
    Studio { quilt, ana, bia, caio, .. } = open_studio()
    _ = (ask(ana, quilt, 0, 0), ask(bia, quilt, 1, 0), ask(ana, quilt, 1, 1))
    expect ana.get("{quilt}/tiles/0/0/canvas").bytes() == blank_canvas
    expect hand_in(ana, "{quilt}/tiles/0/0").status() == 204
    expect bia.get("{quilt}/tiles/1/0/canvas").status() == 403

    wait(day * 2)
    expect ana.get("{quilt}/tiles/1/0/canvas").status() == 403
    expect bia.get("{quilt}/tiles/1/0/canvas").bytes()
      == sketch([".....", "c....", "f....", "i....", "....."])
    on_canvas = sketch([".....", "cjkl.", "fmno.", "ipqr.", "....."])
    expect hand_in(bia, "{quilt}/tiles/1/0", on_canvas).status() == 204
    expect ana.get("{quilt}/tiles/0/0/canvas").status() == 403

    wait(day * 2)
    expect ana.get("{quilt}/tiles/1/1/canvas").bytes()
      == sketch([".pqr.", ".....", ".....", ".....", "....."])
    expect hand_in(ana, "{quilt}/tiles/1/1", sketch(["123", "456", "789"])).status() == 204
    _ = ask(caio, quilt, 0, 1)
    expect caio.get("{quilt}/tiles/0/1/canvas").bytes()
      == sketch([".ghi.", "....1", "....4", "....7", "....."])
  })
}

test "a canvas has just the strips of all four neighbors, at any size, and from its own quilt" {
  (size, width) = each((4, 1), (5, 2), (12, 3), (64, 4))
  around = [(1, 0), (0, 1), (2, 1), (1, 2)]
  starts = around.map(((x, y)) => at(x, y))
  settings = Settings { rows: 3, starts, turn_days: 3, tile_size: size, strip_width: width }
  with_server(() => {
    Studio { quilt, cora, ana, bia, .. } = open_studio(settings)
    twin = create_quilt(cora, settings)
    for name in ["ana", "bia"] { expect cora.put("{twin}/artists/{name}", "").status() == 204 }

    // A pixel's color is its place in the picture, and the number of its quilt.
    for number, path in [quilt, twin] {
      for done, (column, row) in around {
        // The last side would enclose the middle, so Bia claims that first, for later.
        if done == 3 { _ = ask(bia, path, 1, 1, days(3, 11)) }
        _ = ask(ana, path, column, row)
        file = ppm(size, size, (x, y) => [u8(column * size + x), u8(row * size + y), u8(number)])
        expect hand_in(ana, "{path}/tiles/{column}/{row}", file).status() == 204
      }
    }

    wait(day * 3)
    canvas_size = size + 2 * width
    for number, path in [quilt, twin] {
      expected = ppm(canvas_size, canvas_size, (x, y) => {
        (left, top) = (size - width + x, size - width + y)
        is_drawn = around.any(((column, row)) => column == left / size and row == top / size)
        if is_drawn { [u8(left), u8(top), u8(number)] } else { [128, 128, 128] }
      })

      expect bia.get("{path}/tiles/1/1/canvas").bytes() == expected
      painted = ppm(canvas_size, canvas_size, (x, y) => [u8(x), u8(y), 9])
      expect hand_in(bia, "{path}/tiles/1/1", painted).status() == 204
      expect cora.get("{path}/tiles/1/1").bytes()
        == ppm(size, size, (x, y) => [u8(width + x), u8(width + y), 9])
    }
  })
}

test "an open turn shows nothing in another quilt" {
  with_server(() => {
    Studio { quilt, cora, ana, bia, .. } = open_studio()
    twin = create_quilt(cora)
    for name in ["ana", "bia"] { expect cora.put("{twin}/artists/{name}", "").status() == 204 }
    for path in [quilt, twin] {
      _ = ask(ana, path, 0, 0)
      expect hand_in(ana, "{path}/tiles/0/0").status() == 204
    }

    _ = ask(bia, quilt, 1, 0)
    expect [quilt, twin].map(path => bia.get("{path}/tiles/1/0/canvas").status()) == [200, 403]
  })
}

test "a tile is taken once, from its artist, at the right size and in time" {
  with_server(() => {
    Studio { quilt, cora, ana, bia, .. } = open_studio()
    (first, _) = (ask(ana, quilt, 0, 0), ask(bia, quilt, 1, 0))
    for other in [bia, cora] { expect hand_in(other, "{quilt}/tiles/0/0").status() == 403 }
    expect hand_in(ana, "{quilt}/tiles/0/0", sketch(["abc", "def"])).status() == 400
    expect ana.put("{quilt}/tiles/0/0", "not a picture", :text).status() == 400
    expect hand_in(ana, "{quilt}/tiles/0/0").status() == 204
    expect hand_in(ana, "{quilt}/tiles/0/0").status() == 403
    expect ana.get(first).text_at("status") == "finished" and ana.delete(first).status() == 409

    expect hand_in(bia, "{quilt}/tiles/1/0").status() == 403
    wait(day * 4)
    expect hand_in(bia, "{quilt}/tiles/1/0").status() == 403
  })
}

test "a tile that's handed in as the curator withdraws it is either finished or released" {
  with_server(() => {
    Studio { quilt, cora, ana, .. } = open_studio()
    first = ask(ana, quilt, 0, 0)
    replies = simulate(only: [], () => tasks.map_index(2, i => {
      if i == 0 { hand_in(ana, "{quilt}/tiles/0/0") } else { cora.delete(first) }
    }))

    expect replies.map(reply => reply.status()) is [204, 409] | [403, 204]
  })
}

test "whatever fails, an acknowledged tile is kept, and a retry saves one that wasn't" {
  with_server(() => {
    Studio { quilt, ana, bia, .. } = open_studio()
    first = ask(ana, quilt, 0, 0)
    sender = ana.with_header("idempotency-key", "corner")
    reply = simulate(() => hand_in(sender, "{quilt}/tiles/0/0"))
    if reply.end is :status(204) { expect ana.get(first).text_at("status") == "finished" }

    expect hand_in(sender, "{quilt}/tiles/0/0").status() == 204
    _ = ask(bia, quilt, 0, 1)
    expect bia.get("{quilt}/tiles/0/1/canvas").bytes().contains("ggghhhiii")
  })
}

test "only the curator sees whole tiles and the picture" {
  with_server(() => {
    Studio { quilt, cora, ana, bia, caio } = open_studio()
    for (artist, x, y, rows) in [
      (ana, 0, 0, ["abc", "def", "ghi"]),
      (bia, 1, 0, ["jkl", "mno", "pqr"]),
      (caio, 1, 1, ["123", "456", "789"]),
    ] {
      _ = ask(artist, quilt, x, y)
      expect hand_in(artist, "{quilt}/tiles/{x}/{y}", sketch(rows)).status() == 204
    }

    expect cora.get("{quilt}/tiles/0/0").bytes() == sketch(["abc", "def", "ghi"])
    expect cora.get("{quilt}/tiles/0/1").status() == 404
    expect cora.get("{quilt}/picture").bytes()
      == sketch(["abcjkl...", "defmno...", "ghipqr...", "...123...", "...456...", "...789..."])
    for path in ["tiles/0/0", "tiles/1/0", "picture"] {
      expect ana.get("{quilt}/{path}").status() == 403
    }
  })
}
