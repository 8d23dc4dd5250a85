// What senders, holders and coordinators are told of items that move on or slip.
import server/scenarios { start }
import ../harness { at }
import ./hospital {
  all_staff, ann_then_bob, expect_notices, reach_quietly, reconnect, restart_with, send, send_at,
  set_clock, start_pagers, with_roster,
}

with scenarios

test "a sender follows an item that goes unanswered, is accepted, is late and is completed" {
  with_roster(ann_then_bob, () => {
    start_pagers()
    rest = "ann dee {at("09:00")} check ward-7 BY {at("09:20")}"
    expect send_at("09:00", "dee", "SEND pharmacist check ward-7 WITHIN 20") == "OK 1 ann"
    expect_notices([("ann", "* ITEM 1 pharmacist offered {rest}")])
    set_clock(harness.moment("09:10") - 1s)
    for person in all_staff { expect send(person, "CHASE") == "OK 0" }
    reach_quietly("09:10")
    expect_notices([("ann cora dee", "* CHASE unanswered 1 pharmacist offered {rest}")])
    expect send("bob", "CHASE") == "OK 0"

    for _ in 0..2 { expect send_at("09:12", "ann", "ACCEPT 1") == "OK" }
    expect_notices([("dee", "* SENT 1 pharmacist accepted {rest}")])
    for person in all_staff { expect send(person, "CHASE") == "OK 0" }
    reach_quietly("09:20")
    expect_notices([("ann cora dee", "* CHASE late 1 pharmacist accepted {rest}")])

    expect send_at("09:25", "ann", "COMPLETE 1") == "OK"
    expect_notices([("dee", "* SENT 1 pharmacist completed {rest}")])
    for person in all_staff { expect send(person, "CHASE") == "OK 0" }
    expect send("dee", "DUE 1 {at("10:00")}") == "ERR already_completed"
  })
}

test "an item that's left at a shift change is chased, and its new holder is told that it's late" {
  with_roster(ann_then_bob, () => {
    start_pagers()
    rest = "dee {at("15:00")} check ward-7 BY {at("16:10")}"
    expect send_at("15:00", "dee", "SEND pharmacist check ward-7 BY {at("16:10")}") == "OK 1 ann"
    expect_notices([("ann", "* ITEM 1 pharmacist offered ann {rest}")])
    expect send("ann", "ACCEPT 1") == "OK"
    expect_notices([("dee", "* SENT 1 pharmacist accepted ann {rest}")])

    left = "1 pharmacist uncovered - {rest}"
    reach_quietly("16:00")
    expect_notices([("bob", "* HANDOVER pharmacist 1"), ("cora dee", "* CHASE uncovered {left}")])
    reach_quietly("16:10")
    expect_notices([("cora dee", "* CHASE late,uncovered {left}")])

    taken = "1 pharmacist accepted bob {rest}"
    expect send_at("16:15", "bob", "HANDOVER pharmacist") == "OK 1 1\n{left}"
    expect send("bob", "CONFIRM pharmacist 1") == "OK 1\n{taken}"
    expect_notices([("bob", "* CHASE late {taken}"), ("dee", "* SENT {taken}")])
    expect send("cora", "CHASE") == "OK 1\nlate {taken}"
  })
}

test "a coordinator hears once of their own item, and its due time goes over with it" {
  with_roster(ann_then_bob, () => {
    start_pagers()
    rest = "cora {at("15:50")} check ward-7"
    expect send_at("15:50", "cora", "SEND pharmacist check ward-7") == "OK 1 ann"
    expect_notices([("ann", "* ITEM 1 pharmacist offered ann {rest}")])
    reach_quietly("16:00")
    expect_notices([
      ("bob", "* HANDOVER pharmacist 1"),
      ("cora", "* CHASE uncovered 1 pharmacist uncovered - {rest}"),
    ])

    taken = "1 pharmacist accepted bob {rest} BY {at("17:00")}"
    expect send_at("16:06", "bob", "HANDOVER pharmacist").starts_with("OK 1 1\n")
    expect send("cora", "DUE 1 {at("17:00")}") == "OK"
    expect send("bob", "CONFIRM pharmacist 1") == "OK 1\n{taken}"
    expect_notices([("cora", "* SENT {taken}")])
    expect send("cora", "WATCH") == "OK"
  })
}

test "a watcher is told of each reason that an item gains, and again if it's lost and regained" {
  with_roster(ann_then_bob, () => {
    start_pagers()
    line = "1 pharmacist offered ann dee {at("09:00")} check ward-7"
    expect send_at("09:00", "dee", "SEND pharmacist check ward-7") == "OK 1 ann"
    expect_notices([("ann", "* ITEM {line}")])
    reach_quietly("09:15")
    expect_notices([("ann cora dee", "* CHASE unanswered {line}")])

    for (clock, due) in [("09:20", "09:30"), ("09:35", "10:00")] {
      expect send_at(clock, "dee", "DUE 1 {at(due)}") == "OK"
      expect_notices([("ann", "* ITEM {line} BY {at(due)}")])
      expect send("dee", "DUE 1 {at(due)}") == "OK"
      expect_notices([])
      expect send("cora", "CHASE") == "OK 1\nunanswered {line} BY {at(due)}"
      reach_quietly(due)
      expect_notices([("ann cora dee", "* CHASE late,unanswered {line} BY {at(due)}")])
    }

    expect send_at("10:05", "dee", "DUE 1 -") == "OK"
    expect_notices([("ann", "* ITEM {line}")])
  })
}

test "WATCH begins with what slipped while the server was down, and a leaver's items are chased" {
  with_roster(ann_then_bob, () => {
    expect send_at("09:00", "dee", "SEND pharmacist clean ward-7") == "OK 1 ann"
    expect send("dee", "SEND pharmacist check ward-7 WITHIN 5") == "OK 2 ann"
    set_clock(harness.moment("09:01"))
    scenarios.kill()
    set_clock(harness.moment("09:30"))
    start([])
    reconnect("ann")
    first = "dee {at("09:00")} clean ward-7"
    second = "dee {at("09:00")} check ward-7 BY {at("09:05")}"
    expect send("ann", "WATCH") == """
      OK
      * ITEM 2 pharmacist offered ann {second}
      * ITEM 1 pharmacist offered ann {first}
      * CHASE late,unanswered 2 pharmacist offered ann {second}
      * CHASE unanswered 1 pharmacist offered ann {first}
      """

    restart_with(["cora", "bob", "dee"])
    expect send("cora", "CHASE") == """
      OK 2
      late,uncovered 2 pharmacist uncovered - {second}
      uncovered 1 pharmacist uncovered - {first}
      """
  })
}
