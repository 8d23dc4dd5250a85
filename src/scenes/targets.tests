// A role's standard response time.
import server/scenarios { start }
import ../harness { at }
import ./hospital {
  all_staff, expect_notices, reach_quietly, reconnect, restart_with, send, send_at, start_pagers,
  two_roles, with_roster,
}

with scenarios

test "a TARGET is refused for its arguments, then its caller, then its role, and changes nothing" {
  with_roster(two_roles, () => {
    for (person, request, reason) in [
      ("bob", "TARGET porter 20", "not_coordinator"),
      ("bob", "TARGET porter -", "not_coordinator"),
      ("bob", "TARGET cook 20", "not_coordinator"),
      ("bob", "TARGET cook 0", "bad_arguments"),
      ("cora", "TARGET cook 20", "no_such_role"),
      ("cora", "TARGET cook -", "no_such_role"),
      ("cora", "TARGET porter 0", "bad_arguments"),
      ("cora", "TARGET porter 10081", "bad_arguments"),
      ("cora", "TARGET porter -20", "bad_arguments"),
      ("cora", "TARGET porter 20 20", "bad_arguments"),
      ("cora", "TARGET Porter -", "bad_arguments"),
      ("cora", "TARGET porter", "bad_arguments"),
      ("cora", "TARGETS porter", "bad_arguments"),
    ] {
      expect send(person, request) == "ERR {reason}"
    }

    expect send("cora", "TARGETS") == "OK 0"
  })
}

test "an item that's due by its role's target is announced and chased like any other" {
  with_roster(two_roles, () => {
    expect send("cora", "TARGET porter 20") == "OK"
    start_pagers()
    rest = "bob dee {at("09:00")} check ward-7 BY {at("09:20")}"
    expect send_at("09:00", "dee", "SEND porter check ward-7") == "OK 1 bob"
    expect_notices([("bob", "* ITEM 1 porter offered {rest}")])
    reach_quietly("09:10")
    expect_notices([("bob cora dee", "* CHASE unanswered 1 porter offered {rest}")])
    expect send_at("09:12", "bob", "ACCEPT 1") == "OK"
    expect_notices([("dee", "* SENT 1 porter accepted {rest}")])
    reach_quietly("09:20")
    expect_notices([("bob cora dee", "* CHASE late 1 porter accepted {rest}")])
  })
}

test "a sender moves or removes a target's due time, and a restart doesn't bring it back" {
  with_roster(two_roles, () => {
    expect send("cora", "TARGET porter 20") == "OK"
    expect send_at("09:00", "dee", "SEND porter check ward-7") == "OK 1 bob"
    expect send("bob", "ACCEPT 1") == "OK"
    listing = "OK 1\n1 porter accepted bob dee {at("09:00")} check ward-7"
    expect send("dee", "DUE 1 {at("10:00")}") == "OK"
    expect send("dee", "READ 1") == "{listing} BY {at("10:00")}"
    expect send("dee", "DUE 1 -") == "OK" and send("dee", "READ 1") == listing

    restart_with(all_staff)
    expect send_at("11:00", "dee", "READ 1") == listing and send("cora", "CHASE") == "OK 0"
  })
}

test "a target survives a crash, and applies when nobody is on duty" {
  with_roster(two_roles, () => {
    expect send("cora", "TARGET porter 20") == "OK"
    scenarios.kill()
    start([])
    reconnect("dee")
    expect send_at("17:00", "dee", "SEND porter check ward-7") == "OK 1 -"
    expect send("dee", "UNCOVERED")
      == "OK 1\n1 porter uncovered - dee {at("17:00")} check ward-7 BY {at("17:20")}"
  })
}
