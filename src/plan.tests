import ./console { state_after }

// The first two sectors clash, and each sector draws 10 L a minute.
fn four_sectors() -> Network {
  state_after("""
    TANK 1000 100
    VALVES 2
    SECTOR a 1 10 5
    SECTOR b 1 10 5
    SECTOR c 1 10 5
    SECTOR d 1 10 5
    CLASH b a
    """).network
}

// The planner's and the timetable's tests use this too.
pub fn turn(sector: SectorId, start: Minute, end: Minute) -> Turn { Turn { sector, start, end } }

fn allows(level: Liters, inflow: Inflow, turns: [Turn], now: Minute = 0) -> Bool {
  is_safe(four_sectors(), Outlook { now, level, inflow, capacity: 1000 }, turns)
}

test "the tank may be drawn down to its reserve, and not a liter further" {
  expect allows(700, 0, [turn(0, 0, 60)])
  expect not allows(699, 0, [turn(0, 0, 60)])
  expect not allows(700, 0, [turn(0, 0, 30), turn(2, 10, 41)])
}

test "water that arrives later, or that overflowed, can't be drawn" {
  expect allows(100, 1, [turn(0, 540, 600)])
  expect not allows(100, 1, [turn(0, 539, 599)])
  expect allows(100, 1, [turn(0, 9000, 9100)])
  expect not allows(100, 1, [turn(0, 9000, 9101)])
}

test "a tank below its reserve is left alone until it recovers" {
  expect allows(0, 0, [])
  expect not allows(0, 20, [turn(0, 0, 60)])
  expect allows(0, 20, [turn(0, 5, 60)])
}

test "incompatible sectors may follow one another, but not overlap" {
  expect allows(1000, 100, [turn(0, 0, 60), turn(1, 60, 90), turn(2, 0, 90)])
  expect not allows(1000, 100, [turn(0, 0, 60), turn(1, 59, 90)])
  expect not allows(1000, 100, [turn(1, 59, 90), turn(0, 0, 60)])
  expect not allows(1000, 100, [turn(0, 0, 60), turn(0, 59, 90)])
}

test "too many valves, or one that doesn't exist, are refused" {
  expect not allows(1000, 100, [turn(0, 0, 60), turn(2, 0, 60), turn(3, 59, 60)])
  expect not allows(1000, 100, [turn(4, 0, 60)])
}

test "what has already happened isn't held against a plan" {
  expect allows(1000, 100, [turn(0, 0, 60), turn(1, 10, 30)], now: 30)
  expect not allows(1000, 100, [turn(0, 0, 60), turn(1, 10, 31)], now: 30)
}
