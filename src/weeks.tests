import ./console { enter, hillside, send }

test "a draft allows for pipe filling and for clashes, and promises nothing yet" {
  var state = hillside()
  expect send(edit state, "DRAFT 2027-01-11 40000 0 200") == """
      Water turns for the week of 2027-01-11: 200 L per household.
      sector  carried in  share  owed  planned  left over
      alto             0   8000  8000     8000          0
      bajo             0   4000  4000     4020        -20
      loma             0   2000  2000     2000          0
      alto:
        Mon 2027-01-11 06:00-09:00, 8000 L
      bajo:
        Mon 2027-01-11 09:00-10:12, 4020 L
      loma:
        Mon 2027-01-11 06:00-07:30, 2000 L
    OK draft 1
    """

  expect state.owed() == [0, 0, 0]
}

test "with no share named, a draft divides what the tank can spare" {
  var state = hillside()
  reply = send(edit state, "DRAFT 2027-01-11 20550 0")

  // That's 15,550 L above the reserve, less 1,550 L to fill the pipes, for 70 households.
  expect reply.contains(": 199 L per household")
  expect send(edit state, "NOTICE") == reply
}

test "a sector that gets no turn is told why" {
  var state = hillside()
  enter(edit state, "SUSPEND loma")
  reply = send(edit state, "DRAFT 2027-01-11 5000 0 10")
  expect reply.contains("alto:\n    no turn fits, so its 400 L carry forward")
  expect reply.contains("loma:\n    suspended, so its 100 L carry forward")
}

test "a draft is dropped when the network changes" {
  var state = hillside()
  enter(edit state, "DRAFT 2027-01-11 40000 0")
  expect send(edit state, "CLASH alto loma")
    == "  Draft 1 is out of date, and has been dropped.\nOK"
  expect send(edit state, "NOTICE").ends_with("OK between weeks")
}

test "a draft needs a real date, and a level that the tank can hold" {
  var state = hillside()
  for line in ["DRAFT 2027-02-30 1 1", "DRAFT 9999-12-31 1 1", "DRAFT 2027-01-11 60001 1"] {
    expect send(edit state, line).starts_with("ERR bad")
  }
}
