import ./harness { at, with_shifts }

test "an item is offered to the holder of its role, and to nobody else" {
  var hospital = with_shifts([("ann", "08:00", "16:00"), ("bob", "16:00", "23:00")])
  expect hospital.ask("dee", "SEND pharmacist restock ward-7 20 saline") == "OK 1 ann"
  expect hospital.ask("ann", "INBOX")
    == "OK 1\n1 pharmacist offered ann dee {at("08:00")} restock ward-7 20 saline"
  expect hospital.ask("bob", "INBOX") == "OK 0"
  expect hospital.ask("dee", "UNCOVERED") == "OK 0"
}

test "an item for a role that nobody holds is uncovered" {
  var hospital = with_shifts([("ann", "08:00", "16:00")])
  expect hospital.ask("dee", "SEND porter clean ward-7") == "OK 1 -"
  expect hospital.ask("dee", "UNCOVERED")
    == "OK 1\n1 porter uncovered - dee {at("08:00")} clean ward-7"
}

test "an item is uncovered once its owner is off duty, though they're on duty in another role" {
  var hospital = with_shifts([("ann", "08:00", "16:00")])
  expect hospital.ask("cora", "SHIFT porter ann {at("08:00")} {at("23:00")}") == "OK 2"
  expect hospital.ask("cora", "SHIFT porter bob {at("09:00")} {at("23:00")}") == "OK 3"
  expect hospital.ask("dee", "SEND pharmacist check ward-7") == "OK 1 ann"
  hospital.set_clock("15:59")
  expect hospital.list("ann", "INBOX") == ["1 offered ann"]

  match each("end", "cancel", "swap") {
    "end" => hospital.set_clock("16:00")
    "cancel" => expect hospital.ask("cora", "CANCEL 1") == "OK"
    else => expect hospital.ask("cora", "SWAP 1 ann 3 bob") == "OK"
  }

  expect hospital.list("dee", "UNCOVERED") == ["1 uncovered -"]
  expect hospital.list("ann", "INBOX") == [] and hospital.list("bob", "INBOX") == []
}

test "a message can't carry anything but a need, a count and names from the catalog" {
  var hospital = with_shifts([])
  for (words, reason) in [
    ("porter collect jane-doe", "not_in_catalog"),
    ("porter collect ward-7 1 jane-doe", "not_in_catalog"),
    ("porter collect pump", "not_in_catalog"),
    ("porter collect ward-7 1 ward-7", "not_in_catalog"),
    ("porter collect ward-7 1 pump for jane", "bad_arguments"),
    ("porter jane ward-7", "bad_arguments"),
    ("porter bring ward-7 10000 pump", "bad_arguments"),
    ("porter bring ward-7 0 pump", "bad_arguments"),
    ("jane-doe clean ward-7", "no_such_role"),
  ] {
    expect hospital.ask("dee", "SEND {words}") == "ERR {reason}"
  }

  expect hospital.ask("dee", "UNCOVERED") == "OK 0"
}

test "a sender can't repeat an open item, or crowd out other senders" {
  var hospital = with_shifts([])
  for count in 1..=max_open_items_per_sender {
    expect hospital.ask("dee", "SEND porter bring ward-7 {count} saline") == "OK {count} -"
  }

  expect hospital.ask("dee", "SEND porter bring ward-7 7 saline") == "ERR duplicate 7"
  expect hospital.ask("dee", "SEND porter clean ward-7") == "ERR full"
  expect hospital.ask("ann", "SEND porter bring ward-7 7 saline") == "OK 201 -"
}

test "an item is accepted and then completed, and its sender can follow it" {
  var hospital = with_shifts([("ann", "08:00", "16:00")])
  expect hospital.ask("dee", "SEND pharmacist check ward-7") == "OK 1 ann"
  expect hospital.ask("ann", "COMPLETE 1") == "ERR not_accepted"
  for _ in 0..2 { expect hospital.ask("ann", "ACCEPT 1") == "OK" }
  expect hospital.list("dee", "SENT") == ["1 accepted ann"]

  expect hospital.ask("ann", "COMPLETE 1") == "OK"
  expect hospital.ask("ann", "COMPLETE 1") == "ERR already_completed"
  expect hospital.ask("ann", "ACCEPT 2") == "ERR no_such_item"
  expect hospital.ask("dee", "SEND pharmacist check ward-7") == "OK 2 ann"
  expect hospital.list("dee", "SENT") == ["1 completed ann", "2 offered ann"]
  expect hospital.list("ann", "INBOX") == ["2 offered ann"]
  expect hospital.list("ann", "SENT") == []
}

test "reading an item neither accepts nor closes it" {
  var hospital = with_shifts([("ann", "08:00", "16:00")])
  expect hospital.ask("dee", "SEND pharmacist check ward-7") == "OK 1 ann"
  for reader in ["ann", "ann", "bob"] {
    expect hospital.list(reader, "READ 1") == ["1 offered ann"]
  }

  expect hospital.list("ann", "INBOX") == ["1 offered ann"]
}

test "only the responsible person accepts or completes an item" {
  var hospital = with_shifts([("ann", "08:00", "16:00"), ("bob", "15:30", "23:00")])
  expect hospital.ask("dee", "SEND pharmacist check ward-7") == "OK 1 ann"
  hospital.set_clock("15:45")
  expect hospital.ask("ann", "ACCEPT 1") == "OK"

  (person, clock) = each(("bob", "15:45"), ("cora", "15:45"), ("dee", "15:45"), ("ann", "16:00"))
  hospital.set_clock(clock)
  expect hospital.ask(person, each("ACCEPT 1", "COMPLETE 1")) == "ERR not_responsible"
}

test "a sender's oldest completed items are forgotten, but never an open one" {
  var hospital = with_shifts([("ann", "08:00", "16:00")])
  expect hospital.ask("dee", "SEND porter clean ward-7") == "OK 1 -"
  for id in 2..=max_completed_items_per_sender + 2 {
    expect hospital.ask("dee", "SEND pharmacist check ward-7") == "OK {id} ann"
    for verb in ["ACCEPT", "COMPLETE"] { expect hospital.ask("ann", "{verb} {id}") == "OK" }
  }

  expect hospital.ask("dee", "READ 2") == "ERR no_such_item"
  expect hospital.list("dee", "SENT")[..2] == ["1 uncovered -", "3 completed ann"]
}

test "a completed item is kept, whatever a coordinator then does to its role, room or shift" {
  var hospital = harness.with_bob_as_porter()
  expect hospital.ask("dee", "SEND porter check ward-7") == "OK 1 bob"
  for verb in ["ACCEPT", "COMPLETE"] { expect hospital.ask("bob", "{verb} 1") == "OK" }
  for line in [
    "ROLE cook",
    "TARGET porter 20",
    "CATALOG REMOVE ward-7",
    "CANCEL 1",
    "RETIRE porter",
    "ROLE porter",
  ] {
    expect hospital.ask("cora", line) == "OK"
    for query in ["READ 1", "SENT"] {
      expect hospital.ask("dee", query)
        == "OK 1\n1 porter completed bob dee {at("09:00")} check ward-7"
    }
  }
}

// ## Due times

// It's 09:00, and Ann has been offered four of Dee's items.
fn with_four_items() -> harness.Hospital {
  var hospital = with_shifts([("ann", "08:00", "16:00"), ("bob", "16:00", "23:00")])
  hospital.set_clock("09:00")
  for index, words in [
    "check ward-7",
    "restock ward-7 20 saline WITHIN 60",
    "clean ward-7 BY 2027-01-07T10:20:00+01:00",
    "repair ward-7 BY {at("10:00")}",
  ] {
    expect hospital.ask("dee", "SEND pharmacist {words}") == "OK {index + 1} ann"
  }

  hospital
}

fn four_lines() -> List<Text> {
  start = "pharmacist offered ann dee {at("09:00")}"
  [
    "1 {start} check ward-7",
    "2 {start} restock ward-7 20 saline BY {at("10:00")}",
    "3 {start} clean ward-7 BY {at("09:20")}",
    "4 {start} repair ward-7 BY {at("10:00")}",
  ]
}

test "an item's line ends with its due time, even once it's completed" {
  var hospital = with_four_items()
  expect hospital.ask("dee", "SENT") == "OK 4\n" + four_lines().join("\n")
  for verb in ["ACCEPT", "COMPLETE"] { expect hospital.ask("ann", "{verb} 3") == "OK" }
  expect hospital.ask("dee", "READ 3") == "OK 1\n" + four_lines()[2].replace("offered", "completed")
}

test "INBOX and UNCOVERED list the soonest due first, but a handover keeps its order" {
  var hospital = with_four_items()
  expect hospital.ask("ann", "INBOX")
    == "OK 4\n" + [3, 2, 4, 1].map(id => copy four_lines()[id - 1]).join("\n")

  hospital.set_clock("16:00")
  expect hospital.list("dee", "UNCOVERED") == [3, 2, 4, 1].map(id => "{id} uncovered -")
  expect hospital.list("bob", "HANDOVER pharmacist") == [1, 2, 3, 4].map(id => "{id} uncovered -")
  expect hospital.list("bob", "CONFIRM pharmacist 1") == [1, 2, 3, 4].map(id => "{id} accepted bob")
  expect hospital.list("bob", "INBOX") == [3, 2, 4, 1].map(id => "{id} accepted bob")
}

test "a repeat is a duplicate whatever its due time, and leaves the first as it was" {
  var hospital = with_four_items()
  expect hospital.ask("dee", "SEND pharmacist restock ward-7 20 saline WITHIN 5")
    == "ERR duplicate 2"
  expect hospital.ask("dee", "SEND pharmacist clean ward-7 BY {at("08:00")}") == "ERR duplicate 3"
  expect hospital.ask("dee", "SENT") == "OK 4\n" + four_lines().join("\n")
}

test "a due time has to be well formed, after now and at most a week ahead" {
  var hospital = with_four_items()
  for (ending, reason) in [
    ("BY {at("09:00")}", "bad_due"),
    ("BY 2027-01-14T09:00:01Z", "bad_due"),
    ("BY 9999-12-31T23:59:59Z", "bad_due"),
    ("WITHIN 0", "bad_arguments"),
    ("WITHIN 10081", "bad_arguments"),
    ("WITHIN", "bad_arguments"),
    ("BY soon", "bad_arguments"),
    ("BY -", "bad_arguments"),
    ("BY 2027-01-07T10:00:00.5Z", "bad_arguments"),
    ("by {at("10:00")}", "bad_arguments"),
    ("WITHIN 5 BY {at("10:00")}", "bad_arguments"),
    ("BY {at("10:00")} WITHIN 5", "bad_arguments"),
    ("WITHIN 5 20 saline", "bad_arguments"),
  ] {
    expect hospital.ask("dee", "SEND pharmacist bring ward-7 {ending}") == "ERR {reason}"
  }

  hospital.now += each(0ms, 999ms)
  ending = each("WITHIN 10080", "BY 2027-01-14T09:00:00Z")
  expect hospital.ask("dee", "SEND pharmacist bring ward-7 {ending}") == "OK 5 ann"
  expect hospital.ask("dee", "READ 5")
    == "OK 1\n5 pharmacist offered ann dee {at("09:00")} bring ward-7 BY 2027-01-14T09:00:00Z"
}

test "only an item's sender changes its due time, and only within the bounds" {
  var hospital = with_four_items()
  for (person, words, reason) in [
    ("ann", "1 {at("09:30")}", "not_sender"),
    ("cora", "1 {at("09:30")}", "not_sender"),
    ("cora", "2 -", "not_sender"),
    ("ann", "1 {at("09:00")}", "not_sender"),
    ("dee", "9 {at("09:30")}", "no_such_item"),
    ("dee", "1 {at("09:00")}", "bad_due"),
    ("dee", "1 2027-01-14T09:00:01Z", "bad_due"),
    ("dee", "1 soon", "bad_arguments"),
    ("dee", "1", "bad_arguments"),
  ] {
    expect hospital.ask(Name(person), "DUE {words}") == "ERR {reason}"
  }

  expect hospital.ask("dee", "SENT") == "OK 4\n" + four_lines().join("\n")
}

test "DUE sets, moves and removes a due time, until the item is completed" {
  var hospital = with_four_items()
  for words in ["1 {at("09:30")}", "2 2027-01-14T09:00:00Z", "3 -", "3 -"] {
    expect hospital.ask("dee", "DUE {words}") == "OK"
  }

  expect hospital.list("ann", "INBOX") == [1, 4, 2, 3].map(id => "{id} offered ann")
  expect hospital.ask("dee", "READ 1") == "OK 1\n{four_lines()[0]} BY {at("09:30")}"
  expect hospital.ask("dee", "READ 3").ends_with(" clean ward-7")

  for verb in ["ACCEPT", "COMPLETE"] { expect hospital.ask("ann", "{verb} 1") == "OK" }
  expect hospital.ask(each("dee", "ann"), "DUE 1 -") == "ERR already_completed"
}

// ## Targets

// It's 09:00. Ann is the pharmacist, and Bob the porter, whose target is 20 minutes.
fn with_target() -> harness.Hospital {
  var hospital = with_shifts([("ann", "08:00", "16:00")])
  expect hospital.ask("cora", "SHIFT porter bob {at("08:00")} {at("16:00")}") == "OK 2"
  expect hospital.ask("cora", "TARGET porter 20") == "OK"
  hospital.set_clock("09:00")
  hospital
}

test "an item is due by its role's target, unless its sender gives a sooner or later time" {
  var hospital = with_target()
  for index, words in ["check ward-7", "clean ward-7 WITHIN 60", "repair ward-7 BY {at("09:10")}"] {
    expect hospital.ask("dee", "SEND porter {words}") == "OK {index + 1} bob"
  }

  expect hospital.ask("dee", "SEND pharmacist check ward-7") == "OK 4 ann"
  expect hospital.ask("ann", "INBOX")
    == "OK 1\n4 pharmacist offered ann dee {at("09:00")} check ward-7"
  expect hospital.ask("bob", "INBOX") == """
    OK 3
    3 porter offered bob dee {at("09:00")} repair ward-7 BY {at("09:10")}
    1 porter offered bob dee {at("09:00")} check ward-7 BY {at("09:20")}
    2 porter offered bob dee {at("09:00")} clean ward-7 BY {at("10:00")}
    """
}

test "a target counts from the sent-at that the line shows" {
  (minutes, due) = each((1, "2027-01-07T09:01:00Z"), (10_080, "2027-01-14T09:00:00Z"))
  var hospital = with_target()
  expect hospital.ask("cora", "TARGET porter {minutes}") == "OK"
  expect hospital.ask("cora", "SHIFT porter bob {at("16:00")} 2027-01-15T00:00:00Z") == "OK 3"
  hospital.now += each(0ms, 999ms)
  expect hospital.ask("dee", "SEND porter check ward-7") == "OK 1 bob"
  expect hospital.ask("bob", "ACCEPT 1") == "OK"

  hospital.now = harness.moment("09:00") + 1m * minutes - 1us
  expect hospital.ask("cora", "CHASE") == "OK 0"
  hospital.now += 1us
  expect hospital.ask("cora", "CHASE")
    == "OK 1\nlate 1 porter accepted bob dee {at("09:00")} check ward-7 BY {due}"
}

test "a target doesn't stand in for a bad due time, or make a repeat new" {
  var hospital = with_target()
  expect hospital.ask("dee", "SEND porter check ward-7 BY {at("09:00")}") == "ERR bad_due"
  expect hospital.ask("dee", "SEND porter check ward-7") == "OK 1 bob"
  expect hospital.ask("cora", "TARGET porter 5") == "OK"
  expect hospital.ask("dee", "SEND porter check ward-7") == "ERR duplicate 1"
}

// Only the sender changes a due time (rule 10).
test "setting, changing or removing a target leaves open items as they are" {
  (role, word, ending) = each(
    ("pharmacist", "5", " BY {at("09:15")}"),
    ("porter", "5", " BY {at("09:15")}"),
    ("porter", "-", ""),
  )
  var hospital = with_target()
  expect hospital.ask(each("dee", "cora"), "SEND {role} check ward-7").starts_with("OK 1 ")
  before = hospital.ask("dee", "READ 1")

  hospital.set_clock("09:10")
  expect hospital.ask("cora", "TARGET {role} {word}") == "OK"
  expect hospital.ask("dee", "READ 1") == before
  expect hospital.ask("dee", "SEND {role} clean ward-7").starts_with("OK 2 ")
  expect hospital.ask("dee", "READ 2").ends_with(" clean ward-7{ending}")
}
