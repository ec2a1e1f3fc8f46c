import ./console { enter, send, state_after }

test "a sector is the same one however its name is typed" {
  var state = state_after("SECTOR Peñas 40 50 10\nSECTOR alto 7 20 0\nsector PEN\u{303}AS 41 55 12")
  expect state.network.sectors.map(sector => (sector.name, sector.households))
    == [("PEÑAS", 41), ("alto", 7)]
}

test "values out of range are refused" {
  var state = state_after("")
  for line in [
    "SECTOR alto 0 50 10",
    "SECTOR alto 40 0 10",
    "SECTOR alto 40 50 241",
    "SECTOR alto -1 50 10",
    "SECTOR alto 99999999999999999999 50 10",
    "SECTOR al\u{1b}to 40 50 10",
  ] {
    expect send(edit state, line).starts_with("ERR bad")
  }
}

test "a full network can still be changed" {
  var state = state_after("")
  for number in 0..max_sectors { enter(edit state, "SECTOR s{number} 1 1 1") }

  expect send(edit state, "SECTOR more 1 1 1") == "ERR full there can be at most 200 sectors"
  enter(edit state, "SECTOR s0 2 2 2")
}
