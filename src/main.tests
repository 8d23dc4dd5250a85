// These tests run the real main on a simulated network, disk and clock.
import server/scenarios { checkpoint, power_loss, send_sigterm, set_disk_fault, start, write_bytes }

with scenarios

const people: List<Text> = ["cora", "ann", "bob", "wes"]

fn token_of(person: Str) -> Text { "0123456789abcdef-{person}" }

// Each person has a connection under their own name, and has signed in. Cora is the coordinator.
fn with_server(scenario: fn()) {
  tokens = people.map(person => "{person}:{token_of(person)}").join(",")
  scenarios.run(
    main,
    settings: ["--listen", "127.0.0.1:8090", "TOKENS={tokens}", "COORDINATORS=cora"],
    () => {
      for person in people { sign_in(person) }
      scenario()
    },
  )
}

fn sign_in(person: Str) {
  expect send(person, "LOGIN {token_of(person)}") == "OK {person}"
}

fn reconnect(person: Str) {
  scenarios.close(person)
  sign_in(person)
}

// Sends a request on the named connection, which stays open. Returns the reply, which is empty if
// there wasn't one.
fn send(connection: Str, request: Str) -> Text {
  write_bytes(connection, "{request}\n", 10s).bytes().utf8_lossy().trim_end()
}

test "a client that doesn't sign in is closed, and its later lines aren't run" {
  with_server(() => {
    (first_line, reason) =
      each(("ROLES", "sign_in_first"), ("LOGIN", "sign_in_first"), ("LOGIN cora", "bad_token"))
    reply = write_bytes("stranger", "{first_line}\nLOGIN {token_of("cora")}\nROLE porter\n", 1s)
    expect reply.bytes() == "ERR {reason}\n" and reply.is_closed()
    expect send("ann", "ROLES") == "OK 0"
  })
}

test "a client has 30 seconds to sign in, and may then be silent for 30 minutes" {
  with_server(() => {
    expect write_bytes("stranger", "", 31s).bytes() == "BYE idle\n"
    scenarios.wait(29m, jumps: 10)
    expect send("ann", "ROLES") == "OK 0"
    expect write_bytes("bob", "", 1m).bytes() == "BYE idle\n"
  })
}

test "only a coordinator adds a role" {
  with_server(() => {
    expect send("ann", "ROLE porter") == "ERR not_coordinator"
    expect send("ann", "ROLES") == "OK 0"
  })
}

test "the server doesn't start with a bad list of staff" {
  with_server(() => {
    send_sigterm()
    since = checkpoint()
    start([
      each(
        "COORDINATORS=nobody",
        "COORDINATORS=",
        "TOKENS=cora:{token_of("a")},Al B:{token_of("b")}",
      ),
    ])
    expect since.exit_codes() == [2]
  })
}

test "roles survive a power failure" {
  with_server(() => {
    expect send("cora", "ROLE porter") == "OK"
    expect send("cora", "ROLE porter") == "ERR exists"
    power_loss()
    start([])
    reconnect("ann")
    expect send("ann", "ROLES") == "OK 1\nporter -"
  })
}

test "a line that isn't a command closes the connection, and the lines after it aren't run" {
  with_server(() => {
    reply = write_bytes("cora", "HELLO\nROLE porter\n", 1s)
    expect reply.bytes() == "ERR unknown_command\n" and reply.is_closed()
    expect send("ann", "ROLES") == "OK 0"
  })
}

test "a line that's too long closes the connection" {
  with_server(() => {
    expect send("cora", "ROLE {"x".repeat(2_000)}") == "BYE line_too_long"
  })
}

test "a change that can't be saved isn't seen" {
  with_server(() => {
    set_disk_fault(:full)
    expect send("cora", "ROLE porter") == "ERR not_saved"
    expect send("ann", "ROLES") == "OK 0"

    set_disk_fault(:ok)
    expect send("cora", "ROLE porter") == "OK"
  })
}

test "a shutdown doesn't wait for an idle client" {
  with_server(() => {
    expect send("ann", "ROLES") == "OK 0"
    since = checkpoint()
    send_sigterm()
    expect since.exit_codes() == [0]
    expect checkpoint().at - since.at < 1000
  })
}
