// These tests run the real main on a simulated network, disk and clock.
import tasks
import server/scenarios { power_loss, set_disk_fault, start, write_bytes }
import ./hillsides { one_valve_week_script }

with scenarios

fn with_server(scenario: fn()) { scenarios.run(main, settings: ["--port", "8090"], scenario) }

// Sends a request on the named connection, which stays open. Returns the reply, which is empty if
// there wasn't one.
fn send(connection: Str, request: Str) -> Text {
  write_bytes(connection, "{request}\n", 10s).bytes().utf8_lossy().trim_end()
}

test "a sector survives a power failure" {
  with_server(() => {
    expect send("before", "SECTOR Peñas 40 50 10") == "OK"
    power_loss()
    start([])
    expect send("after", "sectors").contains("Peñas")
  })
}

test "a stranger's first line closes the connection, but an operator's slip doesn't" {
  with_server(() => {
    reply = write_bytes("stranger", "HELO mail\nSECTOR alto 1 1 1\n", 1s)
    expect reply.bytes() == "ERR unknown HELP lists the commands\n"
    expect reply.is_closed()

    expect not send("operator", "\r\nSECTORS\r").contains("alto")
    expect send("operator", "SECTR") == "ERR unknown HELP lists the commands"
    expect send("operator", "SECTOR alto") == "ERR usage SECTOR name households flow fill"
    expect write_bytes("operator", "QUIT\n", 1s).is_closed()
  })
}

test "a web page's POST closes the connection, but an operator's doesn't" {
  with_server(() => {
    expect write_bytes("stranger", "POST /\nSECTOR alto 1 1 1\n", 1s).is_closed()
    expect send("operator", "POST") == "ERR state no approved week is running"
    expect not send("operator", "SECTORS").contains("alto")
  })
}

test "a line that's too long is refused" {
  with_server(() => {
    expect send("operator", "HELP {"x".repeat(2_000)}") == "ERR bad a line has at most 1024 bytes"
  })
}

test "a write that can't be saved isn't confirmed or shown" {
  with_server(() => {
    set_disk_fault(:full)
    expect send("operator", "SECTOR alto 40 50 10").starts_with("ERR down")
    expect not send("operator", "SECTORS").contains("alto")

    set_disk_fault(:ok)
    expect send("operator", "SECTOR alto 40 50 10") == "OK"
  })
}

// Alto is owed 8,000 L, and its valve has been opened for the turn that delivers them.
fn begin_altos_turn() {
  script = """
    TANK 60000 5000
    SECTOR alto 40 50 20
    DRAFT 2027-01-11 40000 0 200
    APPROVE 1
    OPEN alto 2027-01-11 06:00
    """

  for line in script.lines() { expect not send("operator", line).contains("ERR") }
}

fn last_line(reply: Str) -> Text { reply.lines().last() else "" }

test "when two operators send the same thing at once, it counts once" {
  (request, owed) =
    each(("CLOSE alto 2027-01-11 07:00", 6000), ("CANCEL alto 500 OF 8000 by truck", 7500))

  with_server(() => {
    begin_altos_turn()
    replies = simulate(only: [], () => tasks.map_index(2, i => send("operator-{i}", request)))
    expect replies.count(reply => reply.starts_with("ERR")) == 1
    expect last_line(send("reader", "LEDGER alto")) == "OK owed {owed} L"
  })
}

test "when one operator approves a draft as another replaces it, nothing unseen is approved" {
  with_server(() => {
    for line in ["TANK 60000 5000", "SECTOR alto 40 50 20", "DRAFT 2027-01-11 40000 0 200"] {
      expect not send("operator", line).contains("ERR")
    }

    (approval, draft) = simulate(
      only: [],
      () => tasks.all(
        () => send("ana", "APPROVE 1"),
        () => send("beto", "DRAFT 2027-01-11 40000 0 10"),
      ),
    )

    expect approval.starts_with("ERR") != draft.starts_with("ERR")
    owed = if approval.starts_with("OK") { 8000 } else { 0 }
    expect last_line(send("reader", "LEDGER alto")) == "OK owed {owed} L"
  })
}

// This runs many times, each with a different fault inside `simulate`: a crash, a power loss, a
// full disk or a failed sync.
test "whatever fails, a report is saved whole or not at all, and a confirmed one is kept" {
  with_server(() => {
    begin_altos_turn()
    reply = simulate(() => send("operator", "CLOSE alto 2027-01-11 07:00"))

    // An unconfirmed write may still be on its way to the disk, so read both facts in one reply.
    notice = send("reader", "NOTICE")
    was_saved =
      notice.contains("0   8000  6000     6000") and notice.contains("08:00-10:20, 6000 L")
    was_dropped = notice.contains("0   8000  8000     8000")
      and notice.contains("06:00-09:00, 8000 L, open now")
    expect was_saved or (was_dropped and not reply.contains("OK"))
  })
}

fn begin_one_valve_week() {
  for line in one_valve_week_script.lines() {
    expect last_line(send("operator", line)).starts_with("OK")
  }
}

test "what's posted survives a power failure, even in a finished week" {
  with_server(() => {
    begin_one_valve_week()
    expect last_line(send("operator", "NOW 2027-01-11 09:00")).starts_with("OK")

    plan = send("operator", "PLAN")
    is_finished = each(false, true)
    if is_finished {
      expect last_line(send("operator", "FINISH 2027-01-11")) == "OK between weeks"
    }

    power_loss()
    start([])
    if is_finished {
      expect send("after", "REOPEN 2027-01-11").contains("notice: Alto.\n")
    }

    expect send("after", "PLAN") == plan
    expect send("after", "CHANGES") == "  Alto:\n    now Mon 2027-01-11 13:00-16:00\nOK 1 sector"
  })
}

const move_bajo = "MOVE Bajo 2027-01-11 09:00 TO 2027-01-13 15:00"

test "a confirmed move survives a power failure, and can't be made twice" {
  with_server(() => {
    begin_one_valve_week()
    ledger = send("operator", "LEDGER Bajo")
    expect send("operator", move_bajo) == "OK Bajo Wed 2027-01-13 15:00-16:12"
    plan = send("operator", "PLAN")

    power_loss()
    start([])
    expect send("after", move_bajo).starts_with("ERR missing")
    expect send("after", "PLAN") == plan
    expect send("after", "CHANGES") == "OK 0 sectors"
    expect send("after", "LEDGER Bajo") == ledger
  })
}

test "a turn that a move withdrew stays withdrawn after a power failure" {
  with_server(() => {
    begin_one_valve_week()
    expect last_line(send("operator", "OPEN Alto 2027-01-11 06:31")) == "OK turn 1"
    expect send("operator", "MOVE Bajo 2027-01-11 13:00 TO 2027-01-13 15:00")
      .contains("No longer posted: Mon 2027-01-11 09:00-10:12.")

    power_loss()
    start([])
    expect last_line(send("after", "CLOSE Alto 2027-01-11 09:00")).starts_with("OK")
    expect send("after", "PLAN").ends_with("""
        Cerro  Mon 2027-01-11 10:15-12:55, 6000 L
        Alto   Mon 2027-01-11 13:00-13:51, 1550 L
        Bajo   Wed 2027-01-13 15:00-16:12, 4020 L
      OK 3 turns
      """)

    expect send("after", "CHANGES") == "  Alto:\n    now Mon 2027-01-11 13:00-13:51\nOK 1 sector"
  })
}

test "whatever fails, a move is planned and posted together, and a confirmed one is kept" {
  with_server(() => {
    begin_one_valve_week()
    reply = simulate(() => send("operator", move_bajo))

    plan = send("reader", "PLAN")
    was_saved = plan.contains("Wed 2027-01-13 15:00-16:12")
    expect was_saved != plan.contains("09:00-10:12")
    expect was_saved or not reply.contains("OK")
    expect send("reader", "CHANGES") == "OK 0 sectors"
  })
}

test "when two operators move turns to the same hours at once, only one of them gets the valve" {
  (other, code) =
    each((move_bajo, "missing"), ("MOVE Cerro 2027-01-11 10:15 TO 2027-01-13 15:00", "bad"))
  with_server(() => {
    begin_one_valve_week()
    (ana, beto) =
      simulate(only: [], () => tasks.all(() => send("ana", move_bajo), () => send("beto", other)))

    expect [ana, beto].count(reply => reply.starts_with("OK")) == 1
    expect [ana, beto].count(reply => reply.starts_with("ERR {code}")) == 1
    expect send("reader", "PLAN").count("Wed 2027-01-13 15:00") == 1
    expect send("reader", "CHANGES") == "OK 0 sectors"
  })
}

test "a shortfall survives a power failure, and is in the next week's notice" {
  with_server(() => {
    begin_altos_turn()
    for line in ["CLOSE alto 2027-01-11 09:00", "DRY 1 3", "FINISH 2027-01-11"] {
      expect last_line(send("operator", line)).starts_with("OK")
    }

    power_loss()
    start([])
    expect send("after", "DRAFT 2027-01-18 40000 0 200").contains("alto           600   8000  8600")
  })
}
