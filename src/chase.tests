import ./harness { at, Hospital, with_shifts }
import ./names { Name }

fn at_nine() -> Hospital {
  var hospital = with_shifts([("ann", "08:00", "16:00"), ("bob", "16:00", "23:00")])
  hospital.set_clock("09:00")
  hospital
}

// Returns the reasons and the ID of each line, as in "late,uncovered 1".
fn chased(edit hospital: Hospital, person: Name) -> List<Text> {
  hospital.ask(person, "CHASE").lines()[1..].map(line => line.words().list()[..2].join(" "))
}

test "an offer is unanswered after 15 minutes, or after half of its time if that's shorter" {
  (ending, wait) = each(
    ("", 15m),
    ("WITHIN 10080", 15m),
    ("WITHIN 30", 15m),
    ("BY 2027-01-07T09:29:59Z", 14m + 59s),
    ("WITHIN 20", 10m),
    ("BY 2027-01-07T09:00:03Z", 1s),
  )
  var hospital = at_nine()
  hospital.now += each(0ms, 999ms)
  expect hospital.ask("dee", "SEND pharmacist check ward-7 {ending}") == "OK 1 ann"
  hospital.now = harness.moment("09:00") + wait - 1us
  expect hospital.ask("dee", "CHASE") == "OK 0"
  hospital.now += 1us
  expect chased(edit hospital, "dee") == ["unanswered 1"]
  expect hospital.ask("ann", "ACCEPT 1") == "OK"
  expect hospital.ask("dee", "CHASE") == "OK 0"
}

test "an item that's due in a second is unanswered at once, and late just at its due time" {
  var hospital = at_nine()
  expect hospital.ask("dee", "SEND pharmacist check ward-7 BY 2027-01-07T09:00:01Z") == "OK 1 ann"
  hospital.now += 1s - 1us
  expect chased(edit hospital, "dee") == ["unanswered 1"]
  hospital.now += 1us
  expect hospital.ask("dee", "CHASE")
    == "OK 1\nlate,unanswered 1 pharmacist offered ann dee {at("09:00")} check ward-7"
      + " BY 2027-01-07T09:00:01Z"
}

test "the wait for an answer follows the due time as it is now" {
  var hospital = at_nine()
  expect hospital.ask("dee", "SEND pharmacist check ward-7") == "OK 1 ann"
  hospital.set_clock("09:05")
  expect hospital.ask("dee", "DUE 1 {at("09:10")}") == "OK"
  expect chased(edit hospital, "dee") == ["unanswered 1"]
  expect hospital.ask("dee", "DUE 1 {at("09:11")}") == "OK"
  expect chased(edit hospital, "dee") == []
}

test "a coordinator sees every item, and others those that they sent or are responsible for" {
  var hospital = at_nine()
  expect hospital.ask("dee", "SEND pharmacist check ward-7") == "OK 1 ann"
  expect hospital.ask("ann", "SEND pharmacist clean ward-7 WITHIN 10") == "OK 2 ann"
  expect hospital.ask("cy", "SEND porter clean ward-7 WITHIN 60") == "OK 3 -"
  hospital.set_clock("09:15")
  expect chased(edit hospital, "cora") == ["late,unanswered 2", "uncovered 3", "unanswered 1"]
  expect chased(edit hospital, "ann") == ["late,unanswered 2", "unanswered 1"]
  expect chased(edit hospital, "dee") == ["unanswered 1"]
  expect chased(edit hospital, "bob") == []

  // Ann is no longer responsible for them, and Bob isn't yet.
  hospital.set_clock("16:00")
  expect chased(edit hospital, "cora") == ["late,uncovered 2", "late,uncovered 3", "uncovered 1"]
  expect chased(edit hospital, "ann") == ["late,uncovered 2"]
  expect chased(edit hospital, "bob") == []
  expect hospital.ask("bob", "CHASE 1") == "ERR bad_arguments"
}
