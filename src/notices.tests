// These watchers miss some states, as one does whose connection is held up.
import ./harness { at, Hospital, with_shifts }
import ./replies

fn told(hospital: Hospital, person: Name, edit announced: View) -> Text {
  (view, unheard) = catch_up(hospital.state, hospital.context_of(person), announced)
  announced = view
  harness.without_times(replies.notice_lines(unheard))
}

test "a sender is told of an item that was taken over and then taken back" {
  var hospital = with_shifts([("ann", "08:00", "16:00"), ("bob", "09:00", "10:00")])
  expect hospital.ask("dee", "SEND pharmacist check ward-7") == "OK 1 ann"
  expect hospital.ask("ann", "ACCEPT 1") == "OK"
  var announced = begin(hospital.state, "dee", none)
  expect told(hospital, "dee", edit announced) == ""

  for index, (person, clock) in [(Name("bob"), "09:00"), (Name("ann"), "10:00")] {
    hospital.set_clock(clock)
    expect hospital.list(person, "HANDOVER pharmacist").size == 1
    expect hospital.list(person, "CONFIRM pharmacist {index + 1}").size == 1
  }

  expect told(hospital, "dee", edit announced)
    == "* SENT 1 pharmacist accepted ann dee check ward-7"
}

test "a second WATCH doesn't lose the news of an item that was sent and completed meanwhile" {
  var hospital = with_shifts([("ann", "08:00", "16:00")])
  first = begin(hospital.state, "dee", none)
  expect hospital.ask("dee", "SEND pharmacist check ward-7") == "OK 1 ann"
  for verb in ["ACCEPT", "COMPLETE"] { expect hospital.ask("ann", "{verb} 1") == "OK" }

  var announced = begin(hospital.state, "dee", first)
  expect told(hospital, "dee", edit announced)
    == "* SENT 1 pharmacist completed ann dee check ward-7"
}

test "a confirmed item is announced only if its due time changed after the confirmation" {
  var hospital = with_shifts([("ann", "08:00", "16:00"), ("bob", "16:00", "23:00")])
  expect hospital.ask("dee", "SEND pharmacist check ward-7") == "OK 1 ann"
  hospital.set_clock("16:00")
  var announced = begin(hospital.state, "bob", none)
  expect told(hospital, "bob", edit announced) == "* HANDOVER pharmacist 1"

  expect hospital.list("bob", "HANDOVER pharmacist") == ["1 uncovered -"]
  expect hospital.ask("dee", "DUE 1 {at("17:00")}") == "OK"
  expect hospital.list("bob", "CONFIRM pharmacist 1") == ["1 accepted bob"]
  if each(false, true) {
    expect hospital.ask("dee", "DUE 1 -") == "OK"
    expect told(hospital, "bob", edit announced)
      == "* ITEM 1 pharmacist accepted bob dee check ward-7"
  }

  expect told(hospital, "bob", edit announced) == ""
}

test "an item that's late for a new due time is chased again" {
  var hospital = with_shifts([])
  var announced = begin(hospital.state, "cora", none)
  expect hospital.ask("dee", "SEND porter clean ward-7") == "OK 1 -"
  for clock in ["09:00", "10:00"] {
    expect hospital.ask("dee", "DUE 1 {at(clock)}") == "OK"
    hospital.set_clock(clock)
    expect told(hospital, "cora", edit announced)
      == "* CHASE late,uncovered 1 porter uncovered - dee clean ward-7 BY"
  }
}

test "notices that come together are in the order HANDOVER, ITEM, SENT, CHASE" {
  var hospital = with_shifts([("ann", "09:00", "16:00")])
  var announced = begin(hospital.state, "ann", none)
  expect hospital.ask("ann", "SEND pharmacist check ward-7") == "OK 1 -"
  hospital.set_clock("09:00")
  expect hospital.ask("ann", "SEND pharmacist clean ward-7") == "OK 2 ann"
  expect hospital.ask("ann", "SEND pharmacist repair ward-7 WITHIN 5") == "OK 3 ann"
  for id in [3, 2] { expect hospital.ask("ann", "ACCEPT {id}") == "OK" }
  hospital.set_clock("09:05")
  expect told(hospital, "ann", edit announced) == """
    * HANDOVER pharmacist 1
    * ITEM 3 pharmacist accepted ann ann repair ward-7 BY
    * ITEM 2 pharmacist accepted ann ann clean ward-7
    * SENT 2 pharmacist accepted ann ann clean ward-7
    * SENT 3 pharmacist accepted ann ann repair ward-7 BY
    * CHASE late 3 pharmacist accepted ann ann repair ward-7 BY
    * CHASE uncovered 1 pharmacist uncovered - ann check ward-7
    """
}

// The person, who holds the role from this time of day, confirms all that was left for them.
fn take_over(edit hospital: Hospital, person: Name, clock: Str) {
  hospital.set_clock(clock)
  reply = hospital.ask(person, "HANDOVER pharmacist")
  list = reply.words().list()[2]
  expect not hospital.list(person, "CONFIRM pharmacist {list}").is_empty()
}

test "a watcher is told of an item that was taken, whatever else happened to it between two looks" {
  var hospital =
    with_shifts([("ann", "08:00", "16:00"), ("bob", "09:00", "12:00"), ("cy", "10:00", "11:00")])
  var announced = begin(hospital.state, "ann", none)
  expect hospital.ask("dee", "SEND pharmacist check ward-7") == "OK 1 ann"
  if each(false, true) {
    expect told(hospital, "ann", edit announced).starts_with("* ITEM 1 ")
  }

  take_over(edit hospital, "bob", "09:00")
  status = each("accepted bob", "completed bob", "accepted cy", "uncovered -")
  if status == "completed bob" { expect hospital.ask("bob", "COMPLETE 1") == "OK" }
  if status is "accepted cy" | "uncovered -" { take_over(edit hospital, "cy", "10:00") }
  if status == "uncovered -" { hospital.set_clock("17:00") }

  if each(false, true) { announced = begin(hospital.state, "ann", announced) }  // a second WATCH
  expect told(hospital, "ann", edit announced) == "* TAKEN 1 pharmacist {status} dee check ward-7"
  expect told(hospital, "ann", edit announced) == ""
}

test "a watcher is told each time that an item is taken, even if it's theirs again by then" {
  var hospital =
    with_shifts([("ann", "08:00", "16:00"), ("bob", "09:00", "10:00"), ("bob", "11:00", "12:00")])
  var announced = begin(hospital.state, "ann", none)
  expect hospital.ask("dee", "SEND pharmacist check ward-7") == "OK 1 ann"
  expect told(hospital, "ann", edit announced).starts_with("* ITEM 1 ")
  for (from, until) in [("09:00", "10:00"), ("11:00", "12:00")] {
    take_over(edit hospital, "bob", from)
    take_over(edit hospital, "ann", until)
    expect told(hospital, "ann", edit announced)
      == "* TAKEN 1 pharmacist accepted ann dee check ward-7"
  }
}

test "an item that was uncovered and then confirmed between two looks brings no TAKEN" {
  var hospital = with_shifts([("ann", "08:00", "16:00"), ("bob", "15:30", "23:00")])
  var announced = begin(hospital.state, "ann", none)
  expect hospital.ask("dee", "SEND pharmacist check ward-7") == "OK 1 ann"
  expect told(hospital, "ann", edit announced).starts_with("* ITEM 1 ")
  take_over(edit hospital, "bob", "16:00")
  expect told(hospital, "ann", edit announced) == ""
}

test "TAKEN goes by item number, after ITEM and before SENT" {
  var hospital = with_shifts([("ann", "08:00", "16:00"), ("bob", "09:00", "10:00")])
  var announced = begin(hospital.state, "ann", none)
  expect hospital.ask("ann", "SEND pharmacist check ward-7") == "OK 1 ann"
  expect hospital.ask("dee", "SEND pharmacist clean ward-7 WITHIN 600") == "OK 2 ann"
  take_over(edit hospital, "bob", "09:00")
  expect hospital.ask("cora", "SHIFT porter ann {at("08:00")} {at("16:00")}") == "OK 3"
  expect hospital.ask("dee", "SEND porter repair ward-7") == "OK 3 ann"
  expect told(hospital, "ann", edit announced) == """
    * ITEM 3 porter offered ann dee repair ward-7
    * TAKEN 1 pharmacist accepted bob ann check ward-7
    * TAKEN 2 pharmacist accepted bob dee clean ward-7 BY
    * SENT 1 pharmacist accepted bob ann check ward-7
    """
}

test "who an item was taken from is forgotten along with the item" {
  var hospital = with_shifts([("ann", "08:00", "16:00"), ("bob", "09:00", "16:00")])
  expect hospital.ask("dee", "SEND pharmacist check ward-7") == "OK 1 ann"
  take_over(edit hospital, "bob", "09:00")
  for id in 1..=201 {
    expect hospital.state.takings.size() == 1
    if id > 1 {
      expect hospital.ask("dee", "SEND pharmacist check ward-7") == "OK {id} bob"
    }

    for verb in ["ACCEPT", "COMPLETE"] { expect hospital.ask("bob", "{verb} {id}") == "OK" }
  }

  expect hospital.ask("dee", "READ 1") == "ERR no_such_item" and hospital.state.takings.size() == 0
}

test "a shift of any length is found all through it, and handovers come in the order of their roles" (
  units_before: u16,
  units_after: u16,
  scale: u8,
) {
  var hospital = with_shifts([])
  for role in ["porter", "pharmacist"] {
    expect hospital.ask("dee", "SEND {role} check ward-7").ends_with(" -")
  }

  unit = [1m, 1h, 240h][scale % 3]
  (start, end) = (hospital.now - unit * units_before, hospital.now + unit * (Int(units_after) + 1))
  for line in ["pharmacist ann {start} {end}", "porter ann {at("08:00")} {at("09:00")}"] {
    expect hospital.ask("cora", "SHIFT {line}").starts_with("OK ")
  }

  var announced = begin(hospital.state, "ann", none)
  expect told(hospital, "ann", edit announced) == "* HANDOVER pharmacist 1\n* HANDOVER porter 1"
  expect hospital.ask("dee", "SEND pharmacist clean ward-7") == "OK 3 ann"
  for (moment, is_on_duty) in [(start - 1s, false), (start, true), (end - 1s, true), (end, false)] {
    hospital.now = moment
    expect hospital.ask("dee", "ROLES").contains("pharmacist ann") == is_on_duty
    expect hospital.list("ann", "INBOX").has("3 offered ann") == is_on_duty
  }
}
