// Joining, logging in and out, and who may create a quilt.
import json
import server/scenarios { anonymous, as_user, kill, start }
import ../main
import ./helpers { add_artist, create_quilt, log_in, refusal, send_quilt, sign_up, with_server }

with scenarios

test "logging out ends just that token, even after a restart" {
  with_server(() => {
    first = sign_up("eva")
    second = as_user("eva").with_login(log_in("eva", "eva password"))
    expect first.post("/logout", "").status() == 204
    kill()
    start([])
    expect [first, second].map(it => it.get("/quilts").status()) == [401, 200]
    expect log_in("eva", "another password").status() == 401
  })
}

test "an email address is refused as a name, since no curator could pick its owner" {
  with_server(() => {
    reply = anonymous().post("/join", "name=ana@example.com&password=ana+password", :form)
    expect reply.status() == 400 and reply.text_at("error") == "bad_name"
  })
}

test "whoever can join can be picked as an artist, and removed, by the name that they gave" {
  marks = List.filled_by(95, n => Char(u8(32 + n))) + "ãÇßİ＠光".char_list()
  with_server(() => {
    cora = sign_up("cora")
    quilt = create_quilt(cora)
    var joined = List<Text>()
    for number, mark in marks {
      for name in ["{mark}x{number}", "x{mark}y{number}"] {
        login = json.object().put("name", name).put("password", "a long password").finish()
        if anonymous().post("/join", login).status() == 400 { continue }
        joined.push(name)
        path = "{quilt}/artists/{name.percent_encode()}"
        expect (name, cora.put(path, "").status(), cora.delete(path).status()) == (name, 204, 204)
      }
    }

    expect ["x y0", "@x32", "xãy95"].all(name => joined.has(name))
  })
}

test "with CURATORS set, just those accounts create quilts, and others keep theirs" {
  with_server(() => {
    (cora, dora, eva) = (sign_up("cora"), sign_up("Dora"), sign_up("eva"))
    quilt = create_quilt(eva)
    start(["CURATORS={each("Cora,dora", " nobody, CORA ,, dora,")}"])
    for curator in [cora, dora] { expect send_quilt(curator).status() == 201 }
    for other in [eva, sign_up("cor"), sign_up("Cora,dora")] {
      for reply in [send_quilt(other), other.post("/quilts", `{"title":""}`)] {
        expect refusal(reply) == (403, "not_a_curator")
      }
    }

    expect send_quilt(anonymous()).status() == 401
    expect eva.get("/quilts").int_at("curating.size") == 1
    _ = add_artist(eva, quilt, "ana")
  })
}

test "a name in CURATORS matches just the account that it would log in to" {
  listed = each("joão", "JOÃO", "joao", "joa\u{303}o", "ｊoão")
  scenarios.run(main.main, settings: ["CURATORS={listed}"], () => {
    joao = sign_up("joão")
    statuses = [log_in(listed, "joão password"), send_quilt(joao)].map(it => it.status())
    expect statuses is [200, 201] | [401, 403]
  })
}

test "the server doesn't start if CURATORS names nobody" {
  scenarios.run(main.main, autostart: false, () => {
    ended = scenarios.run_command("CURATORS='{each("", ",", " ", " , ")}'")
    expect ended.exit_code == 2 and ended.stderr.contains("CURATORS")
  })
}
