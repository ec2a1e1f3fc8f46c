import ./console { state_after }
import ./plan { turn }
import ./units { Inflow, Liters }

// The first two sectors clash.
fn empty(level: Liters, inflow: Inflow, now: Minute = 0) -> Timetable {
  state = state_after("""
    TANK 3000 100
    VALVES 2
    SECTOR a 1 10 5
    SECTOR b 1 10 5
    SECTOR c 1 7 5
    SECTOR d 1 25 5
    CLASH a b
    """)

  Timetable(state.network, Outlook { now, level, inflow, capacity: 3000 })
}

test "a turn waits for its water, and is shortened only if the water never comes" {
  expect empty(100, 1).offer(0, 60, false) == turn(0, 540, 600)
  expect empty(500, 0).offer(0, 60, false) == turn(0, 0, 40)
  expect empty(100, 0).offer(0, 60, false) is none
}

test "a turn waits for an incompatible sector, and for its own pipes to drain" {
  var timetable = empty(3000, 50)
  timetable.book(turn(0, 0, 50))
  expect timetable.offer(0, 30, false) == turn(0, 120, 150)
  expect timetable.offer(1, 30, false) == turn(1, 60, 90)
  expect timetable.offer(2, 30, false) == turn(2, 0, 30)
}

test "an earlier turn can't take the water that a later one has booked" {
  var timetable = empty(800, 0)
  timetable.book(turn(0, 600, 660))
  expect timetable.offer(1, 60, false) == turn(1, 0, 10)
}

test "a sector that's spared the night waits for morning, unless there's none left" {
  expect empty(3000, 50, now: 930).offer(0, 60, false) == turn(0, 930, 990)
  expect empty(3000, 50, now: 930).offer(0, 60, true) == turn(0, 1440, 1500)
  expect empty(3000, 50, now: 9700).offer(0, 60, true) == turn(0, 9705, 9765)
}

test "a new turn keeps clear of an untried standing turn, though there are valves for both" {
  var timetable = empty(3000, 50)
  timetable.pencil_in(turn(2, 29, 61))
  expect timetable.offer(0, 29, false) == turn(0, 0, 29)
  expect timetable.offer(0, 30, false) == turn(0, 75, 105)

  expect timetable.take_untried(2) == turn(2, 29, 61)
  expect timetable.offer(0, 30, false) == turn(0, 0, 30)
}

test "a new turn isn't shortened, or put in a night that it's spared, to keep clear of one" {
  var timetable = empty(3000, 50, now: 9_540)
  timetable.pencil_in(turn(2, 9_540, 9_600))
  expect timetable.offer(0, 60, false) == turn(0, 9_600, 9_660)
  expect timetable.offer(0, 60, true) == turn(0, 9_540, 9_600)

  timetable.pencil_in(turn(3, 9_659, week_minutes))
  expect timetable.offer(0, 60, false) == turn(0, 9_540, 9_600)
}

type Small = Int where 0 <= it <= 3
type Start = Int where 0 <= it <= 600
type Length = Int where 1 <= it <= 300
type Level = Int where 0 <= it <= 3000
type Trickle = Int where 0 <= it <= 30

// Each sector books once, so rests play no part.
test "room is exactly what the safety check allows" (
  level: Level,
  inflow: Trickle,
  first: Small,
  wishes: [(Start, Length); 4],
) {
  var timetable = empty(level, inflow)
  for at, (start, wanted) in wishes {
    sector = (first + at) % 4
    length = timetable.room(sector, start, wanted)
    if length < wanted {
      longer = timetable.turns + [turn(sector, start, start + length + 1)]
      expect not plan.is_safe(timetable.network, timetable.outlook, longer)
    }

    timetable.book(turn(sector, start, start + length))
    expect plan.is_safe(timetable.network, timetable.outlook, timetable.turns)
  }
}
