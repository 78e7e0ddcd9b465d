import tzdata

test "in every zone, a deadline is the moment that the next day begins, as the clocks change" {
  (first, last) = (Date { year: 2027, month: 1, day: 1 }, Date { year: 2040, month: 1, day: 1 })
  var changes_tried = 0
  for name in tzdata.names() {
    local = tzdata.load(name) else panic("the zone is listed")
    var moment = first.start_of_day()
    while moment < last.start_of_day() {
      today = day_at(local, moment)
      expect day_at(local, moment - 1ms) <= today
      for day in today - 1..=today + 1 {
        deadline = end_of(local, day)
        expect (day_at(local, deadline - 1ms), day_at(local, deadline)) == (day, day + 1)
      }

      moment = local.next_change(moment) else break
      changes_tried += 1
    }
  }

  expect changes_tried > 1_000
}
