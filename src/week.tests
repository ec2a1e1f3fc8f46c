import ./console { enter }
import ./hillsides { two_valve_week }

test "a week that an earlier version saved has its planned turns as posted" {
  var state = two_valve_week()
  enter(edit state, "OPEN alto 2027-01-11 06:40\nNOW 2027-01-11 06:41")
  week = state.running_week()
  earlier = WeekV1 {
    first_day: week.first_day,
    share: week.share,
    grants: week.grants,
    reading: week.reading,
    clock: week.clock,
    turns: week.turns,
  }

  var saved = List<u8>()
  bytes.write_row(earlier, edit saved)

  // The first of the three is alto's, whose valve is open.
  expect week.turns.size == 3
  expect bytes.read_row<Week>(saved) == Week { ..week, posted: week.turns[1..] }
}
