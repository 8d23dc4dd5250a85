// Bad lines, time limits and closing.
import server/scenarios { checkpoint, send_sigterm, write_bytes }
import ./hospital { receive, send, with_server }

with scenarios

test "a line that isn't UTF-8 closes the connection" {
  with_server(() => {
    (connection, reason) = each(("stranger", "sign_in_first"), ("cora", "unknown_command"))
    reply = write_bytes(connection, [0xff, '\n'], 1s)
    expect reply.bytes() == "ERR {reason}\n" and reply.is_closed()
  })
}

test "a line that isn't a command closes the connection, and the lines after it aren't run" {
  with_server(() => {
    reply = write_bytes("cora", "HELLO\nROLE porter\n", 1s)
    expect reply.bytes() == "ERR unknown_command\n" and reply.is_closed()
    expect send("ann", "ROLES") == "OK 0"
  })
}

test "a line that's too long closes the connection" {
  with_server(() => {
    expect send("cora", "ROLE {"x".repeat(2_000)}") == "BYE line_too_long"
  })
}

test "an unfinished line has the same limits, whether or not its client is watching" {
  with_server(() => {
    if each(false, true) { expect send("ann", "WATCH") == "OK" }
    longest = "ROLES".pad_end(1_024)
    match each("longest", "too long", "abandoned", "shutdown") {
      "longest" => {
        expect write_bytes("ann", "{longest}\r", 1s).bytes() == ""
        expect send("ann", "") == "OK 0"
      }
      "too long" => expect write_bytes("ann", "{longest}xx", 1s).bytes() == "BYE line_too_long\n"
      "abandoned" => {
        expect write_bytes("ann", "ROL", 29s).bytes() == ""
        expect receive("ann", 2s) == "BYE idle"
      }
      else => {
        expect write_bytes("ann", "ROL", 1s).bytes() == ""
        since = checkpoint()
        send_sigterm()
        expect since.exit_codes() == [0] and receive("ann") == "BYE shutting_down"
      }
    }
  })
}

test "a client has 30 seconds to sign in, and may then be silent for 30 minutes" {
  with_server(() => {
    expect write_bytes("stranger", "", 31s).bytes() == "BYE idle\n"
    scenarios.wait(29m, jumps: 10)
    expect send("ann", "ROLES") == "OK 0"
    expect write_bytes("bob", "", 1m).bytes() == "BYE idle\n"
  })
}

test "a silent watcher stays connected, but doesn't hold up a shutdown" {
  with_server(() => {
    expect send("bob", "WATCH") == "OK"
    scenarios.wait(40m, jumps: 10)
    expect send("bob", "ROLES") == "OK 0"
    send_sigterm()
    expect receive("bob") == "BYE shutting_down"
  })
}

test "a shutdown doesn't wait for an idle client" {
  with_server(() => {
    expect send("ann", "ROLES") == "OK 0"
    since = checkpoint()
    send_sigterm()
    expect since.exit_codes() == [0]
    expect checkpoint().at - since.at < 1000
  })
}

test "QUIT closes the connection" {
  with_server(() => {
    reply = write_bytes("ann", "QUIT\nROLES\n", 1s)
    expect reply.bytes() == "OK\n" and reply.is_closed()
  })
}
