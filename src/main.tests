// These tests run the real main on a simulated network, disk and clock.
import server/scenarios { power_loss, set_disk_fault, start, write_bytes }

with scenarios

fn with_server(scenario: fn()) { scenarios.run(main, settings: ["--port", "8090"], scenario) }

// Sends a request on the named connection, which stays open. Returns the reply, which is empty if
// there wasn't one.
fn send(connection: Str, request: Str) -> Text {
  write_bytes(connection, "{request}\n", 10s).bytes().utf8_lossy().trim_end()
}

test "a sector survives a power failure" {
  with_server(() => {
    expect send("before", "SECTOR Peñas 40 50 10") == "OK"
    power_loss()
    start([])
    expect send("after", "sectors").contains("Peñas")
  })
}

test "a stranger's first line closes the connection, but an operator's slip doesn't" {
  with_server(() => {
    reply = write_bytes("stranger", "HELO mail\nSECTOR alto 1 1 1\n", 1s)
    expect reply.bytes() == "ERR unknown HELP lists the commands\n"
    expect reply.is_closed()

    expect not send("operator", "\r\nSECTORS\r").contains("alto")
    expect send("operator", "SECTR") == "ERR unknown HELP lists the commands"
    expect send("operator", "SECTOR alto") == "ERR usage SECTOR name households flow fill"
    expect write_bytes("operator", "QUIT\n", 1s).is_closed()
  })
}

test "a line that's too long is refused" {
  with_server(() => {
    expect send("operator", "HELP {"x".repeat(2_000)}") == "ERR bad a line has at most 1024 bytes"
  })
}

test "a write that can't be saved isn't confirmed or shown" {
  with_server(() => {
    set_disk_fault(:full)
    expect send("operator", "SECTOR alto 40 50 10").starts_with("ERR down")
    expect not send("operator", "SECTORS").contains("alto")

    set_disk_fault(:ok)
    expect send("operator", "SECTOR alto 40 50 10") == "OK"
  })
}
