// These tests run the real main on a simulated network, disk and clock.
import server/scenarios { checkpoint, power_loss, send_sigterm, set_disk_fault, start, write_bytes }

with scenarios

const arguments: List<Str> = ["--listen", "127.0.0.1:8090"]

fn with_server(scenario: fn()) { scenarios.run(main, settings: arguments, scenario) }

// Sends a request on the named connection, which stays open. Returns the reply, which is empty if
// there wasn't one.
fn send(connection: Str, request: Str) -> Text {
  write_bytes(connection, "{request}\n", 10s).bytes().utf8_lossy().trim_end()
}

test "roles survive a power failure" {
  with_server(() => {
    expect send("cora", "ROLE porter") == "OK"
    expect send("cora", "ROLE porter") == "ERR exists"
    power_loss()
    start([])
    expect send("after", "ROLES") == "OK 1\nporter"
  })
}

test "a line that isn't a command closes the connection, and the lines after it aren't run" {
  with_server(() => {
    reply = write_bytes("cora", "HELLO\nROLE porter\n", 1s)
    expect reply.bytes() == "ERR unknown_command\n" and reply.is_closed()
    expect send("ann", "ROLES") == "OK 0"
  })
}

test "a line that's too long closes the connection" {
  with_server(() => {
    expect send("cora", "ROLE {"x".repeat(2_000)}") == "BYE line_too_long"
  })
}

test "a change that can't be saved isn't seen" {
  with_server(() => {
    set_disk_fault(:full)
    expect send("cora", "ROLE porter") == "ERR not_saved"
    expect send("ann", "ROLES") == "OK 0"

    set_disk_fault(:ok)
    expect send("cora", "ROLE porter") == "OK"
  })
}

test "a shutdown doesn't wait for an idle client" {
  with_server(() => {
    expect send("ann", "ROLES") == "OK 0"
    since = checkpoint()
    send_sigterm()
    expect since.exit_codes() == [0]
    expect checkpoint().at - since.at < 1000
  })
}
