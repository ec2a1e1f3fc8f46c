import ./console { enter, send, state_after }

test "a sector is the same one however its name is typed" {
  var state = state_after("SECTOR Peñas 40 50 10\nSECTOR alto 7 20 0\nsector PEN\u{303}AS 41 55 12")
  expect state.network.sectors.map(sector => (sector.name, sector.households))
    == [("PEÑAS", 41), ("alto", 7)]
}

test "values out of range are refused" {
  var state = state_after("")
  for line in [
    "TANK 100 101",
    "TANK 1000000001 0",
    "VALVES 0",
    "VALVES 17",
    "LONGEST 14",
    "SECTOR alto 0 50 10",
    "SECTOR alto 40 0 10",
    "SECTOR alto 40 50 241",
    "SECTOR alto -1 50 10",
    "SECTOR alto 99999999999999999999 50 10",
    "SECTOR al\u{1b}to 40 50 10",
  ] {
    expect send(edit state, line).starts_with("ERR bad")
  }
}

test "a full network can still be changed" {
  var state = state_after("")
  for number in 0..max_sectors { enter(edit state, "SECTOR s{number} 1 1 1") }

  expect send(edit state, "SECTOR more 1 1 1") == "ERR full there can be at most 200 sectors"
  enter(edit state, "SECTOR s0 2 2 2")
}

test "a clash works both ways, and can be undone either way" {
  var state = state_after("SECTOR alto 40 50 10\nSECTOR bajo 7 20 0\nCLASH alto bajo")
  expect state.network.clash(0, 1) and state.network.clash(1, 0)
  enter(edit state, "UNCLASH bajo alto")
  expect not state.network.clash(0, 1)

  expect send(edit state, "CLASH alto ALTO") == "ERR bad name two different sectors"
  expect send(edit state, "CLASH alto loma") == "ERR missing there's no sector called loma"
}

test "SECTORS shows what was entered, and changing a sector doesn't resume it" {
  var state = state_after("""
    TANK 60000 5000
    VALVES 2
    LONGEST 180
    SECTOR alto 40 50 10
    SECTOR bajo 7 20 0
    CLASH alto bajo
    SUSPEND bajo
    SECTOR bajo 8 20 0
    """)

  expect send(edit state, "SECTORS") == """
      Tank: 60000 L, with a reserve of 5000 L.
      Turns: 2 at a time, up to 180 min of water.
      sector  households  L/min  fill  status     never with
      alto            40     50    10  active     bajo
      bajo             8     20     0  suspended  alto
    OK
    """
}
