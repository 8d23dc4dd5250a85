import ./harness { at, Hospital, with_shifts }

// Ann has accepted item 1 and been offered item 2. Bob's shift has begun, and hers hasn't ended.
fn at_shift_change() -> Hospital {
  var hospital = with_shifts([("ann", "08:00", "16:00"), ("bob", "15:30", "23:00")])
  expect hospital.ask("dee", "SEND pharmacist check ward-7") == "OK 1 ann"
  expect hospital.ask("dee", "SEND pharmacist restock ward-7 5 saline") == "OK 2 ann"
  expect hospital.ask("ann", "ACCEPT 1") == "OK"
  hospital.set_clock("15:30")
  hospital
}

fn first_line(reply: Str) -> Text { reply.lines()[0] }

test "the outgoing person stays responsible until the incoming one confirms" {
  var hospital = at_shift_change()
  expect hospital.list("bob", "HANDOVER pharmacist") == ["1 accepted ann", "2 offered ann"]
  expect hospital.list("ann", "INBOX") == ["1 accepted ann", "2 offered ann"]
  expect hospital.list("bob", "INBOX") == []

  expect hospital.list("bob", "CONFIRM pharmacist 1") == ["1 accepted bob", "2 accepted bob"]
  expect hospital.list("ann", "INBOX") == []
  expect hospital.ask("ann", "COMPLETE 1") == "ERR not_responsible"
  expect hospital.ask("bob", "COMPLETE 1") == "OK"
  expect hospital.ask("bob", "CONFIRM pharmacist 1") == "ERR already_confirmed"
}

test "an item that arrives after the list was built is offered separately" {
  var hospital = at_shift_change()
  expect first_line(hospital.ask("bob", "HANDOVER pharmacist")) == "OK 2 1"
  expect hospital.ask("dee", "SEND pharmacist bring ward-7 1 pump") == "OK 3 bob"
  expect hospital.list("bob", "CONFIRM pharmacist 1") == ["1 accepted bob", "2 accepted bob"]
  expect hospital.list("bob", "INBOX") == ["1 accepted bob", "2 accepted bob", "3 offered bob"]
}

test "a later arrival that went to someone else needs a list of its own" {
  var hospital = at_shift_change()
  expect first_line(hospital.ask("bob", "HANDOVER pharmacist")) == "OK 2 1"
  relief = "SHIFT pharmacist cy {at("15:35")} {at("15:40")}"
  expect hospital.ask("cora", relief) == "OK 3"
  hospital.set_clock("15:35")
  expect hospital.ask("dee", "SEND pharmacist bring ward-7 1 pump") == "OK 3 cy"
  expect hospital.ask("bob", "CONFIRM pharmacist 1") == "ERR not_holder"
  expect hospital.ask("cy", "CONFIRM pharmacist 1") == "ERR stale_list"

  hospital.set_clock("15:40")
  expect hospital.list("bob", "CONFIRM pharmacist 1") == ["1 accepted bob", "2 accepted bob"]
  expect hospital.list("dee", "UNCOVERED") == ["3 uncovered -"]
  expect hospital.list("bob", "HANDOVER pharmacist") == ["3 uncovered -"]
  expect hospital.list("bob", "CONFIRM pharmacist 2") == ["3 accepted bob"]
}

test "an item that's completed during the handover isn't brought back" {
  var hospital = at_shift_change()
  expect first_line(hospital.ask("bob", "HANDOVER pharmacist")) == "OK 2 1"
  expect hospital.ask("ann", "COMPLETE 1") == "OK"
  expect hospital.list("bob", "CONFIRM pharmacist 1") == ["2 accepted bob"]
  expect hospital.list("dee", "READ 1") == ["1 completed ann"]
}

test "a list keeps its number until it changes" {
  var hospital = at_shift_change()
  for _ in 0..2 {
    expect first_line(hospital.ask("bob", "HANDOVER pharmacist")) == "OK 2 1"
  }

  expect hospital.ask("ann", "COMPLETE 1") == "OK"
  expect first_line(hospital.ask("bob", "HANDOVER pharmacist")) == "OK 1 2"
  expect hospital.ask("bob", "CONFIRM pharmacist 1") == "ERR stale_list"
}

test "items are uncovered through a gap, until the next holder confirms them" {
  var hospital = with_shifts([("ann", "08:00", "16:00"), ("bob", "18:00", "23:00")])
  expect hospital.ask("dee", "SEND pharmacist check ward-7") == "OK 1 ann"
  hospital.set_clock("17:00")
  expect hospital.ask("dee", "SEND pharmacist clean ward-7") == "OK 2 -"
  expect hospital.ask("dee", "SEND porter clean ward-7") == "OK 3 -"
  expect hospital.ask("bob", "HANDOVER pharmacist") == "ERR not_holder"

  hospital.set_clock("18:00")
  expect hospital.list("bob", "HANDOVER pharmacist") == ["1 uncovered -", "2 uncovered -"]
  expect hospital.list("dee", "UNCOVERED").size == 3
  expect hospital.list("bob", "CONFIRM pharmacist 1") == ["1 accepted bob", "2 accepted bob"]
  expect hospital.list("dee", "UNCOVERED") == ["3 uncovered -"]
}

test "someone who works on into another shift keeps their items" {
  var hospital = with_shifts([("ann", "08:00", "16:00"), ("ann", "16:00", "23:00")])
  expect hospital.ask("dee", "SEND pharmacist check ward-7") == "OK 1 ann"
  hospital.set_clock("16:00")
  expect hospital.list("ann", "HANDOVER pharmacist") == []
  expect hospital.list("ann", "INBOX") == ["1 offered ann"]
}

test "an item that nobody took over goes back to its last person, with no handover" {
  var hospital = with_shifts([("ann", "08:00", "12:00"), ("ann", "20:00", "23:00")])
  expect hospital.ask("dee", "SEND pharmacist check ward-7") == "OK 1 ann"
  expect hospital.ask("ann", "ACCEPT 1") == "OK"
  hospital.set_clock("12:00")
  expect hospital.list("dee", "UNCOVERED") == ["1 uncovered -"]

  hospital.set_clock("20:00")
  expect hospital.list("dee", "UNCOVERED") == []
  expect hospital.list("ann", "HANDOVER pharmacist") == []
  expect hospital.list("ann", "INBOX") == ["1 accepted ann"]
}

test "only the holder gets a list, and there has to be one to confirm" {
  var hospital = at_shift_change()
  for person in ["ann", "cora"] {
    expect hospital.ask(person, "HANDOVER pharmacist") == "ERR not_holder"
  }

  expect hospital.ask("bob", "HANDOVER cook") == "ERR no_such_role"
  expect hospital.ask("bob", "CONFIRM pharmacist 1") == "ERR stale_list"
}

test "a new due time makes no list stale, and goes over with its item" {
  var hospital = at_shift_change()
  expect first_line(hospital.ask("bob", "HANDOVER pharmacist")) == "OK 2 1"
  expect hospital.ask("dee", "DUE 2 {at("17:00")}") == "OK"
  if each(false, true) {
    expect first_line(hospital.ask("bob", "HANDOVER pharmacist")) == "OK 2 1"
  }

  expect hospital.ask("bob", "CONFIRM pharmacist 1").ends_with("saline BY {at("17:00")}")
}

test "an item whose room has left the catalog can't be sent again, but is handed over and completed" {
  var hospital = harness.with_bob_as_porter()
  expect hospital.ask("dee", "SEND porter check ward-7") == "OK 1 bob"
  expect hospital.ask("cora", "CATALOG REMOVE ward-7") == "OK"
  expect hospital.ask("dee", "SEND porter check ward-7") == "ERR not_in_catalog"

  expect hospital.ask("cora", "SHIFT porter ann {at("09:00")} {at("16:00")}") == "OK 2"
  rest = "dee {at("09:00")} check ward-7"
  expect hospital.ask("ann", "HANDOVER porter") == "OK 1 1\n1 porter offered bob {rest}"
  expect hospital.ask("ann", "CONFIRM porter 1") == "OK 1\n1 porter accepted ann {rest}"
  expect hospital.ask("ann", "COMPLETE 1") == "OK"
}

test "a list goes when its role is retired, and its number isn't used again" {
  var hospital = harness.with_bob_as_porter()
  expect hospital.ask("bob", "HANDOVER porter") == "OK 0 1"
  for line in ["CANCEL 1", "RETIRE porter", "ROLE porter"] {
    expect hospital.ask("cora", line) == "OK"
  }

  expect hospital.ask("cora", "SHIFT porter bob {at("08:00")} {at("16:00")}") == "OK 2"
  expect hospital.ask("bob", "CONFIRM porter 1") == "ERR stale_list"
  expect hospital.ask("bob", "HANDOVER porter") == "OK 0 2"
}
