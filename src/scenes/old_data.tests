// Data that earlier builds saved.
import server/scenarios { as_user, day, move_clock, start }
import ../main
import ./helpers { canvas_with_left_strip, hand_in }

with scenarios

// The last build without reviews saved these. Ana has finished (0, 0), and Bia is drawing (1, 0).
const old_start: [u8] = embed "../../test/before_reviews/state.0"
const old_journal: [u8] = embed "../../test/before_reviews/state.1"

test "a quilt that was saved before there were reviews has none" {
  scenarios.run(
    main.main,
    autostart: false,
    files: [("data/state.0", old_start), ("data/state.1", old_journal)],
    () => {
      move_clock(day * -51)  // It's the day after they were saved.
      start([])

      // A scene can't check a real password's hash, so Bia uses her session from that data.
      token = "s_b3efafef6b85681de6e5a4fea2c96103"
      bia = as_user("bia").with_header("authorization", "Bearer {token}")
      quilt = "/quilts/{bia.get("/quilts").text_at("drawing.0.id")}"
      expect bia.get(quilt).int_at("review_days") == 0
      expect not bia.get("{quilt}/requests").contains("review_until")
      expect bia.get("{quilt}/tiles/1/0/canvas").bytes() == canvas_with_left_strip("a")
      expect hand_in(bia, "{quilt}/tiles/1/0").status() == 204
      expect bia.get("{quilt}/history").text_at("requests.0.status") == "finished"
    },
  )
}
