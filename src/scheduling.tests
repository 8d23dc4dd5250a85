import ./harness { at, moment, with_shifts }

test "the holder is whoever is on duty and began last" {
  var hospital =
    with_shifts([("bob", "15:30", "23:00"), ("ann", "09:00", "16:00"), ("cy", "12:00", "13:00")])
  for (clock, holder) in [
    ("08:59", "-"),
    ("09:00", "ann"),
    ("12:00", "cy"),
    ("13:00", "ann"),
    ("15:30", "bob"),
    ("22:59", "bob"),
    ("23:00", "-"),
  ] {
    hospital.set_clock(clock)
    expect hospital.ask("dee", "ROLES") == "OK 2\npharmacist {holder}\nporter -"
  }
}

test "of two shifts that begin together, the one that was added last holds the role" {
  var hospital = with_shifts([("bob", "08:00", "16:00"), ("ann", "08:00", "12:00")])
  expect hospital.ask("dee", "ROLES") == "OK 2\npharmacist ann\nporter -"
}

test "a roster is in order of time and in UTC, and leaves out the shifts that have ended" {
  var hospital = with_shifts([("bob", "16:00", "23:00"), ("ann", "08:00", "09:00")])
  request = "SHIFT pharmacist cy 2027-01-07T10:00:00+01:00 2027-01-07T11:00:00-05:00"
  expect hospital.ask("cora", request) == "OK 3"

  hospital.set_clock("09:00")
  expect hospital.ask("dee", "ROSTER pharmacist")
    == "OK 2\n3 cy {at("09:00")} {at("16:00")}\n1 bob {at("16:00")} {at("23:00")}"
}

test "a canceled shift ends at once, and its ID isn't used again" {
  var hospital = with_shifts([("ann", "08:00", "16:00")])
  expect hospital.ask("cora", "CANCEL 1") == "OK"
  expect hospital.ask("dee", "ROLES") == "OK 2\npharmacist -\nporter -"
  expect hospital.ask("cora", "SHIFT porter ann {at("08:00")} {at("16:00")}") == "OK 2"
  expect hospital.ask("cora", "CANCEL 1") == "ERR no_such_shift"
}

test "a swap exchanges two people, and sending it again doesn't undo it" {
  var hospital = with_shifts([("ann", "08:00", "16:00"), ("bob", "16:00", "23:00")])
  expect hospital.ask("ann", "SWAP 1 ann 2 bob") == "ERR not_coordinator"
  expect hospital.ask("cora", "SWAP 1 ann 1 ann") == "ERR bad_arguments"
  expect hospital.ask("cora", "SWAP 1 ann 1 bob") == "ERR roster_changed"
  expect hospital.ask("cora", "SWAP 1 ann 2 bob") == "OK"
  expect hospital.ask("cora", "SWAP 1 ann 2 bob") == "ERR roster_changed"
  expect hospital.ask("dee", "ROSTER pharmacist")
    == "OK 2\n1 bob {at("08:00")} {at("16:00")}\n2 ann {at("16:00")} {at("23:00")}"

  hospital.set_clock("16:00")
  expect hospital.ask("cora", "SWAP 1 bob 2 ann") == "ERR no_such_shift"
}

test "a swap can't give someone a shift that they already have" {
  var hospital =
    with_shifts([("ann", "08:00", "16:00"), ("bob", "08:00", "16:00"), ("ann", "16:00", "23:00")])
  expect hospital.ask("cora", each("SWAP 2 bob 3 ann", "SWAP 3 ann 2 bob")) == "ERR duplicate 1"

  // Two people who work the same hours may still change places.
  expect hospital.ask("cora", "SWAP 1 ann 2 bob") == "OK"
  expect hospital.ask("dee", "ROLES") == "OK 2\npharmacist ann\nporter -"
}

test "shifts in different roles can be swapped" {
  var hospital = with_shifts([("ann", "08:00", "16:00")])
  expect hospital.ask("cora", "SHIFT porter bob {at("08:00")} {at("16:00")}") == "OK 2"
  expect hospital.ask("cora", "SWAP 2 bob 1 ann") == "OK"
  expect hospital.ask("dee", "ROLES") == "OK 2\npharmacist bob\nporter ann"
}

test "gaps are found among shifts that overlap, nest, touch or are out of order" {
  var hospital = with_shifts([
    ("cy", "19:00", "23:00"),
    ("ann", "09:00", "14:00"),
    ("cy", "10:00", "11:00"),
    ("bob", "13:30", "16:00"),
    ("ann", "16:00", "18:00"),
  ])
  expect hospital.ask("dee", "GAPS 12")
    == [
      "OK 3",
      "pharmacist {at("08:00")} {at("09:00")}",
      "porter {at("08:00")} {at("20:00")}",
      "pharmacist {at("18:00")} {at("19:00")}",
    ].join("\n")

  hospital.set_clock("09:30")
  expect hospital.ask("dee", "GAPS 8 pharmacist") == "OK 0"
  expect hospital.ask("dee", "GAPS 9 pharmacist") == "OK 1\npharmacist {at("18:00")} {at("18:30")}"
}

test "a shift far in the future doesn't hide the gap before it" {
  var hospital = with_shifts([])
  expect hospital.ask("cora", "SHIFT porter ann 9999-01-01T00:00:00Z 9999-12-31T23:59:59Z")
    == "OK 1"
  expect hospital.ask("dee", "GAPS 8784 porter")
    == "OK 1\nporter {at("08:00")} 2028-01-08T08:00:00Z"
}

test "a role can be retired only when it has no shifts to come and no open items" {
  var hospital = with_shifts([("ann", "08:00", "16:00")])
  expect hospital.ask("dee", "SEND porter clean ward-7") == "OK 1 -"
  for role in ["pharmacist", "porter"] {
    expect hospital.ask("cora", "RETIRE {role}") == "ERR in_use"
  }

  hospital.set_clock("16:00")
  expect hospital.ask("ann", "RETIRE pharmacist") == "ERR not_coordinator"
  expect hospital.ask("cora", "RETIRE pharmacist") == "OK"
  expect hospital.ask("dee", "ROLES") == "OK 1\nporter -"
  expect hospital.ask("dee", "SEND pharmacist check ward-7") == "ERR no_such_role"
}

test "a coordinator sets, changes and removes a target, and anyone can list them" {
  var hospital = with_shifts([("ann", "08:00", "16:00")])
  expect hospital.ask("dee", "TARGETS") == "OK 0"
  for words in ["porter 20", "pharmacist 60"] {
    expect hospital.ask("cora", "TARGET {words}") == "OK"
  }

  expect hospital.ask("dee", "TARGETS") == "OK 2\npharmacist 60\nporter 20"
  expect hospital.ask("dee", "ROLES") == "OK 2\npharmacist ann\nporter -"
  for words in ["porter 10080", "porter 10080", "pharmacist -", "pharmacist -"] {
    expect hospital.ask("cora", "TARGET {words}") == "OK"
  }

  expect hospital.ask("cora", "ROLE porter") == "ERR exists"
  expect hospital.ask("dee", "TARGETS") == "OK 1\nporter 10080"
}

test "targets are listed by name, whatever order their roles were added in" {
  var hospital = with_shifts([])
  for role in ["z", "a-2", "a", "a-10", "9"] {
    for line in ["ROLE {role}", "TARGET {role} 1"] { expect hospital.ask("cora", line) == "OK" }
  }

  expect hospital.ask("dee", "TARGETS") == "OK 5\n9 1\na 1\na-10 1\na-2 1\nz 1"
}

test "a target doesn't keep its role in use, and is retired with it" {
  var hospital = with_shifts([])
  for line in ["ROLE cook", "TARGET cook 5", "RETIRE cook"] {
    expect hospital.ask("cora", line) == "OK"
  }

  expect hospital.ask("dee", "TARGETS") == "OK 0"
  expect hospital.ask("cora", "ROLE cook") == "OK"
  hospital.set_clock("09:00")
  expect hospital.ask("dee", "SEND cook check ward-7") == "OK 1 -"
  expect hospital.ask("dee", "READ 1") == "OK 1\n1 cook uncovered - dee {at("09:00")} check ward-7"
}

test "a bad request about the roster is told why" {
  var hospital = with_shifts([("ann", "08:00", "16:00")])
  hours = "{at("08:00")} {at("16:00")}"
  for (line, reason) in [
    ("ROLE Porter", "bad_arguments"),
    ("ROLE -", "bad_arguments"),
    ("ROLE {"x".repeat(41)}", "bad_arguments"),
    ("ROLE porter", "exists"),
    ("ROSTER cook", "no_such_role"),
    ("GAPS 1 cook", "no_such_role"),
    ("GAPS 0", "bad_arguments"),
    ("GAPS 8785", "bad_arguments"),
    ("SHIFT cook ann {hours}", "no_such_role"),
    ("SHIFT porter zed {hours}", "no_such_person"),
    ("SHIFT pharmacist ann {hours}", "duplicate 1"),
    ("SHIFT porter ann {at("09:00")}", "bad_arguments"),
    ("SHIFT porter ann {at("09:00")} {at("09:00")}", "bad_arguments"),
    ("SHIFT porter ann {at("09:00")} 2027-01-07T10:00:00", "bad_arguments"),
    ("SHIFT porter ann {at("09:00")} 2027-01-07T10:00:00.5Z", "bad_arguments"),
    ("SHIFT porter ann {at("07:00")} {at("08:00")}", "already_ended"),
    ("CANCEL 99999999999999999999", "bad_arguments"),
  ] {
    expect hospital.ask("cora", line) == "ERR {reason}"
  }

  for line in ["ROLE cook", "SHIFT porter ann {hours}", "CANCEL 1"] {
    expect hospital.ask("ann", line) == "ERR not_coordinator"
  }
}

test "shifts that have ended make room in a full roster" {
  var state = with_shifts([]).state
  start = moment("08:00")
  for minutes in 1..=max_shifts_per_role {
    shift = Shift { role: "porter", person: "ann", start, end: start + 1m * minutes }
    state.shifts.insert(ShiftId(state.next_id(:shift)), shift)
  }

  extra = Shift { role: "porter", person: "bob", start, end: start + 1h }
  expect add_shift(edit state, extra, start) fails :full
  expect add_shift(edit state, extra, start + 1m) == ShiftId(max_shifts_per_role + 1)
}
