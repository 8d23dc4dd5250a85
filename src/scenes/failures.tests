// Power failures, crashes, a bad disk and a clock that's set back.
import tasks
import server/scenarios { power_loss, set_disk_fault, start }
import ../harness { at, without_times }
import ./hospital {
  add_shift, ann_is_porter, cut_power, reconnect, send, shift_request, statuses, token_of,
  with_handover_list, with_roster, with_server,
}

with scenarios

test "roles survive a power failure" {
  with_server(() => {
    expect send("cora", "ROLE porter") == "OK"
    expect send("cora", "ROLE porter") == "ERR exists"
    cut_power()
    expect send("ann", "ROLES") == "OK 1\nporter -"
  })
}

test "a change that can't be saved isn't seen" {
  with_server(() => {
    set_disk_fault(:full)
    expect send("cora", "ROLE porter") == "ERR not_saved"
    expect send("ann", "ROLES") == "OK 0"

    set_disk_fault(:ok)
    expect send("cora", "ROLE porter") == "OK"
  })
}

test "a shift that ends while the server is down leaves its items uncovered" {
  with_roster(ann_is_porter, () => {
    expect send("dee", "SEND porter clean ward-7") == "OK 1 ann"
    power_loss()
    scenarios.move_clock(1h)
    start([])
    expect statuses() == ["uncovered -"]
  })
}

test "when the clock is set back a little, commands and queries agree on who is on duty" {
  with_roster(ann_is_porter, () => {
    add_shift(("porter", "bob", "07:59:50", "16:00"))
    scenarios.move_clock(-50s)
    expect send("dee", "ROLES") == "OK 1\nporter ann"
    expect send("dee", "SEND porter clean ward-7") == "OK 1 ann"
    expect statuses() == ["offered ann"]
    expect send("bob", "HANDOVER porter") == "ERR not_holder"
  })
}

// ## Every fault in turn

// These run many times, each with a different fault inside `simulate`: a crash, a power loss, a
// full disk or a failed sync, at each write and sync in turn.
test "whatever fails, a handover moves all of its items or none, and an OK is kept" {
  with_handover_list(() => {
    reply = simulate(() => send("bob", "CONFIRM porter 1"))
    power_loss()
    start([])

    if statuses() == ["accepted bob", "accepted bob"] {
      expect reply != "ERR not_saved"
    } else {
      expect statuses() == ["accepted ann", "offered ann"] and not reply.starts_with("OK")

      // The list is still there to confirm.
      reconnect("bob")
      expect send("bob", "CONFIRM porter 1").starts_with("OK 2\n")
    }
  })
}

test "whatever fails, a message that's sent again is stored exactly once" {
  with_roster(ann_is_porter, () => {
    request = "SEND porter clean ward-7"
    first = simulate(() => send("dee", request))
    power_loss()
    start([])

    reconnect("dee")
    if send("dee", request) == "OK 1 ann" {
      expect not first.starts_with("OK")
    } else {
      expect first != "ERR not_saved"
    }

    expect statuses() == ["offered ann"]
  })
}

test "whatever fails, a message is stored if either of two devices is told that it is" {
  set_time_limit(120s)
  with_roster(ann_is_porter, () => {
    expect send("phone", "LOGIN {token_of("dee")}") == "OK dee"
    replies = simulate(
      () => tasks.map(["dee", "phone"], device => send(device, "SEND porter clean ward-7"))
    )
    power_loss()
    start([])

    if replies.has("OK 1 ann") or replies.has("ERR duplicate 1") {
      expect statuses() == ["offered ann"]
    }
  })
}

// All that can be seen of the stored data.
fn everything() -> Text {
  reconnect("dee")
  without_times(
    ["ROLES", "TARGETS", "CATALOG", "ROSTER porter", "SENT"]
      .map(query => send("dee", query))
      .join("\n")
  )
}

test "whatever fails, each other command is all or nothing, an OK is kept and a repeat is harmless" {
  set_time_limit(120s)
  with_handover_list(() => {
    expect send("cora", "ROLE cook") == "OK"
    (person, request) = each(
      ("ann", "ACCEPT 2"),
      ("ann", "COMPLETE 1"),
      ("dee", "DUE 1 {at("09:00")}"),
      ("cora", shift_request(("porter", "cy", "09:00", "10:00"))),
      ("cora", "SWAP 1 ann 2 bob"),
      ("cora", "CANCEL 1"),
      ("cora", "ROLE nurse"),
      ("cora", "RETIRE cook"),
      ("cora", "TARGET porter 20"),
      ("cora", "CATALOG ADD stock saline"),
      ("cora", "CATALOG REMOVE ward-7"),
    )
    at_first = everything()
    reply = simulate(() => send(person, request))
    power_loss()
    start([])
    recovered = everything()

    reconnect(person)
    _ = send(person, request)
    at_last = everything()
    expect at_last != at_first
    if recovered == at_first {
      expect not reply.starts_with("OK")
    } else {
      expect recovered == at_last and reply != "ERR not_saved"
    }
  })
}
