// What the outgoing person is told when their items are taken over.
import server/scenarios
import ../harness { at }
import ./hospital {
  add_shift, all_staff, expect_notices, reach, reach_quietly, receive, reconnect, Rostered, send,
  send_at, start_pager, start_pagers, wake, with_roster,
}

with scenarios

const ann_overlaps_bob: [Rostered] = [
  ("pharmacist", "bob", "08:00", "16:00"),
  ("pharmacist", "ann", "15:30", "23:00"),
]

// At 15:00 the sender sends an item for each of these needs, and Bob's pager announces it.
fn offer_to_bob(sender: Str, needs: [Str]) {
  for index, need in needs {
    expect send_at("15:00", sender, "SEND pharmacist {need} ward-7") == "OK {index + 1} bob"
    line = "{index + 1} pharmacist offered bob {sender} {at("15:00")} {need} ward-7"
    expect_notices([("bob", "* ITEM {line}")])
  }
}

// Reaches a time of day, and drops the notices up to then, which mustn't have a `* TAKEN`.
fn reach_with_nothing_taken(clock: Str) {
  reach(clock)
  for person in all_staff { expect not wake("{person}-pager").contains("TAKEN") }
}

test "a watcher is told once of each item that's taken from them, whether offered or accepted" {
  with_roster(ann_overlaps_bob, () => {
    start_pagers()
    offer_to_bob("dee", ["check", "clean", "repair"])
    for id in [1, 3] { expect send("bob", "ACCEPT {id}") == "OK" }
    reach_with_nothing_taken("15:20")
    reach_quietly("15:30")
    expect_notices([("ann", "* HANDOVER pharmacist 3")])
    expect send("ann", "HANDOVER pharmacist").starts_with("OK 3 1\n")

    sent = "dee {at("15:00")}"
    expect send("bob", "COMPLETE 3") == "OK"
    expect_notices([("dee", "* SENT 3 pharmacist completed bob {sent} repair ward-7")])
    expect send("ann", "CONFIRM pharmacist 1").starts_with("OK 2\n")
    expect_notices([
      ("bob", "* TAKEN 1 pharmacist accepted ann {sent} check ward-7"),
      ("bob", "* TAKEN 2 pharmacist accepted ann {sent} clean ward-7"),
      ("dee", "* SENT 1 pharmacist accepted ann {sent} check ward-7"),
      ("dee", "* SENT 2 pharmacist accepted ann {sent} clean ward-7"),
    ])

    expect send("ann", "COMPLETE 1") == "OK"
    expect_notices([("dee", "* SENT 1 pharmacist completed ann {sent} check ward-7")])
    for connection in ["bob-pager", "bob"] { expect send(connection, "WATCH") == "OK" }
    expect_notices([])
  })
}

test "a watcher whose own item is taken from them gets TAKEN and then SENT" {
  with_roster(ann_overlaps_bob, () => {
    start_pagers()
    offer_to_bob("bob", ["check"])
    expect send("bob", "ACCEPT 1") == "OK"
    reach_with_nothing_taken("15:30")
    expect send("ann", "HANDOVER pharmacist").starts_with("OK 1 1\n")
    expect send("ann", "CONFIRM pharmacist 1").starts_with("OK 1\n")
    line = "1 pharmacist accepted ann bob {at("15:00")} check ward-7"
    expect_notices([("bob", "* TAKEN {line}"), ("bob", "* SENT {line}")])
  })
}

test "an item that was already uncovered brings no TAKEN" {
  with_roster(ann_overlaps_bob, () => {
    start_pagers()
    offer_to_bob("dee", ["check"])
    expect send("bob", "ACCEPT 1") == "OK"
    reach_with_nothing_taken("16:00")
    expect send_at("16:05", "ann", "HANDOVER pharmacist").starts_with("OK 1 1\n")
    expect send("ann", "CONFIRM pharmacist 1").starts_with("OK 1\n")
    expect_notices([("dee", "* SENT 1 pharmacist accepted ann dee {at("15:00")} check ward-7")])
  })
}

test "each of a person's connections gets TAKEN once, and a restart doesn't bring it again" {
  with_roster([("porter", "bob", "08:00", "16:00")], () => {
    expect send_at("09:00", "dee", "SEND porter check ward-7") == "OK 1 bob"
    offer = "* ITEM 1 porter offered bob dee check ward-7"
    expect start_pager("bob") == offer
      and harness.without_times(send("bob", "WATCH")) == "OK\n{offer}"

    add_shift(("porter", "ann", "09:00", "16:00"))
    expect send("ann", "HANDOVER porter").starts_with("OK 1 1\n")
    expect send("ann", "CONFIRM porter 1").starts_with("OK 1\n")
    for connection in ["bob", "bob-pager"] {
      expect scenarios.write_bytes(connection, "", 1s).bytes()
        == "* TAKEN 1 porter accepted ann dee {at("09:00")} check ward-7\n"
      expect receive(connection, 2m) == ""
    }

    scenarios.kill()
    scenarios.start([])
    reconnect("bob")
    expect send("bob", "WATCH") == "OK" and receive("bob", 2m) == ""
  })
}
