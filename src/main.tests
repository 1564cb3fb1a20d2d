// These tests run the real main on a simulated network, disk and clock.
import server/scenarios { power_loss, start, write_bytes }

with scenarios

const greeting = "OK ready: Night Shift Restore Guide. Send HELP for the commands.\n"

fn with_server(scenario: fn()) { scenarios.run(main, settings: ["--port", "8090"], scenario) }

// Sends a request on the named connection, which stays open, and returns the reply if there is one.
fn send(connection: Str, request: Str) -> Text {
  text = write_bytes(connection, "{request}\n", 10s).bytes().utf8_lossy()
  text.trim_prefix(greeting).trim_end()
}

const add_sunday = "ADD shop FULL sun 1000 2027-01-03T00:00:00Z 40m"

test "the catalog survives a power failure" {
  with_server(() => {
    expect send("before", add_sunday) == "OK added: sun"
    power_loss()
    start([])
    expect send("after", add_sunday).starts_with("ERR exists:")
    expect send("after", "DATABASES") == "  shop: 1 piece\nOK listed: That's all."
    expect send("after", "LIST shop").starts_with("  sun: full backup through #1000,")
  })
}

test "a client that opens in another protocol is cut off before its later lines run" {
  with_server(() => {
    reply = write_bytes("stranger", "\nEHLO there\n{add_sunday}\n", 1s)
    expect reply.is_closed()
    expect send("ann", add_sunday) == "OK added: sun"
  })
}

test "a typo leaves the console open, and QUIT closes it" {
  with_server(() => {
    expect send("ann", "help\r").contains("  QUIT ")
    expect send("ann", "HLEP").starts_with("ERR unknown:")
    reply = write_bytes("ann", "QUIT\n", 1s)
    expect reply.bytes() == "OK bye: Your work is saved.\n" and reply.is_closed()
  })
}

test "a line that's too long closes the connection" {
  with_server(() => {
    expect send("ann", "ADD {"x".repeat(2_000)}") == "ERR closing: That line was too long."
  })
}
