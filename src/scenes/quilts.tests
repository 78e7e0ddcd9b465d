// Creating a quilt, and picking its artists.
import server/scenarios { anonymous, kill, start }
import ./helpers {
  Settings, add_artist, at, create_quilt, one_row, send_quilt, sign_up, with_server,
}

with scenarios

test "a quilt survives a crash, and outsiders can't find it" {
  with_server(() => {
    cora = sign_up("cora")
    quilt = create_quilt(cora)
    kill()
    start([])
    expect cora.get(quilt).int_at("columns") == 3
    expect sign_up("ana").get(quilt).status() == 404
    expect anonymous().get(quilt).status() == 401
  })
}

test "the settings that are left out get their defaults" {
  with_server(() => {
    made = sign_up("cora")
      .post("/quilts", `{"title":"Rio","columns":3,"rows":2,"starts":[{"x":0,"y":0}]}`)
    expect ["turn_days", "review_days", "tile_size", "strip_width"].map(it => made.int_at(it))
      == [3, 0, 64, 4]
    expect made.text_at("time_zone") == "America/Sao_Paulo"
  })
}

test "a quilt with impossible settings is refused" {
  with_server(() => {
    cora = sign_up("cora")
    for settings in [
      Settings { starts: [at(3, 0)] },
      Settings { turn_days: 0 },
      Settings { review_days: -1 },
      Settings { review_days: 15 },
      Settings { time_zone: "America/Atlantis" },
      Settings { starts: [at(0, -1)] },
      Settings { starts: [] },
      Settings { columns: 65, rows: 64 },
      Settings { tile_size: 4, strip_width: 2 },
    ] {
      expect send_quilt(cora, settings).status() == 400
    }
  })
}

test "the curator picks the artists" {
  with_server(() => {
    cora = sign_up("cora")
    quilt = create_quilt(cora)
    (ana, bia) = (add_artist(cora, quilt, "ana"), add_artist(cora, quilt, "bia"))
    expect cora.get("{quilt}/artists").json_at("artists") == `["ana","bia"]`
    expect cora.get("/quilts").text_at("curating.0.title") == "Rio"
    expect ana.get("/quilts").text_at("drawing.0.title") == "Rio"
    expect cora.put("{quilt}/artists/cora", "").status() == 409
    expect cora.put("{quilt}/artists/nobody", "").status() == 404
    expect ana.put("{quilt}/artists/bia", "").status() == 403
    expect ana.delete("{quilt}/artists/bia").status() == 404
    expect bia.delete("{quilt}/artists/bia").status() == 204
    expect bia.get(quilt).status() == 404
  })
}

test "an artist's quilts are listed 100 at a time" {
  with_server(() => {
    (fabi, curators) = (sign_up("fabi"), [sign_up("cora"), sign_up("dora")])
    quilts = List.filled_by(101, n => {
      quilt = create_quilt(curators[n % 2], one_row)
      expect curators[n % 2].put("{quilt}/artists/fabi", "").status() == 204
      quilt
    })

    first = fabi.get("/quilts")
    second = fabi.get("/quilts?from={first.text_at("next").percent_encode()}")
    expect [first, second].map(page => page.int_at("drawing.size")) == [100, 1]
    expect not second.body.contains(`"next":`)
    listed = [first, second].flat_map(page => {
      List.filled_by(page.int_at("drawing.size"), n => "/quilts/{page.text_at("drawing.{n}.id")}")
    })

    expect listed.sorted() == quilts.sorted()
  })
}
