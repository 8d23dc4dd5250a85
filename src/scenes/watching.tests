// What a watcher is told of their inbox and of handovers.
import time
import server/scenarios { set_disk_fault, write_bytes }
import ../harness { at, without_times }
import ./hospital {
  add_shift, ann_is_porter, expect_notices, now, reach, read_lines, receive, send, send_at,
  set_clock, sign_in, start_pager, start_pagers, with_roster,
}

with scenarios

// ## New items

test "a watcher is told once of each item that's offered to them" {
  with_roster(ann_is_porter, () => {
    expect send("dee", "SEND porter clean ward-7") == "OK 1 ann"
    expect without_times(send("ann", "WATCH")) == "OK\n* ITEM 1 porter offered ann dee clean ward-7"
    expect send("bob", "WATCH") == "OK"

    expect send("dee", "SEND porter check ward-7") == "OK 2 ann"
    expect receive("ann") == "* ITEM 2 porter offered ann dee check ward-7"
    expect send("ann", "ACCEPT 1") == "OK"
    expect receive("ann", 3m) == "" and receive("bob") == ""
  })
}

test "an item is announced again when its due time changes, but not for a repeat of that" {
  with_roster([("pharmacist", "ann", "08:00", "16:00")], () => {
    expect send_at("09:00", "dee", "SEND pharmacist check ward-7") == "OK 1 ann"
    notice = "* ITEM 1 pharmacist offered ann dee {at("09:00")} check ward-7"
    expect send("ann", "WATCH") == "OK\n{notice}"
    for (word, ending) in [
      (at("09:30"), " BY {at("09:30")}"),
      (at("10:00"), " BY {at("10:00")}"),
      ("-", ""),
    ] {
      expect send("dee", "DUE 1 {word}") == "OK"
      expect write_bytes("ann", "", 1s).bytes() == "{notice}{ending}\n"
      expect send("dee", "DUE 1 {word}") == "OK" and receive("ann") == ""
    }
  })
}

// ## Handovers

test "the incoming person is told of the handover when their shift begins" {
  with_roster(ann_is_porter, () => {
    expect send("dee", "SEND porter clean ward-7") == "OK 1 ann"
    expect send("bob", "WATCH") == "OK"
    set_clock(harness.moment("08:00"))
    add_shift(("porter", "bob", "08:00:30", "16:00"))
    expect receive("bob", 28s) == ""
    expect receive("bob", 3s) == "* HANDOVER porter 1"
    expect without_times(send("bob", "HANDOVER porter"))
      == "OK 1 1\n1 porter offered ann dee clean ward-7"
  })
}

test "a watcher hears of a handover that comes from a swap, or from setting the clock" {
  with_roster(ann_is_porter, () => {
    add_shift(("porter", "bob", "13:00", "16:00"))
    expect send("dee", "SEND porter clean ward-7") == "OK 1 ann"
    expect send("bob", "WATCH") == "OK"
    if each(true, false) {
      expect send("cora", "SWAP 1 ann 2 bob") == "OK"
      expect receive("bob") == "* HANDOVER porter 1"
    } else {
      scenarios.move_clock(6h)
      expect receive("bob", 61s) == "* HANDOVER porter 1"
    }
  })
}

test "a watcher is told of items that another device confirmed before the handover was announced" {
  with_roster(ann_is_porter, () => {
    add_shift(("porter", "bob", "13:00", "16:00"))
    expect send("dee", "SEND porter clean ward-7") == "OK 1 ann"
    expect start_pager("bob") == ""
    scenarios.move_clock(6h)  // The pager's timer doesn't notice this.
    expect send("bob", "HANDOVER porter").starts_with("OK 1 1\n")
    expect send("bob", "CONFIRM porter 1").starts_with("OK 1\n")
    expect receive("bob-pager") == "* ITEM 1 porter accepted bob dee clean ward-7"
  })
}

// ## Items that come back

// Ann watches from 08:00. She's offered two items at 09:00, and accepts just the first.
fn with_ann_coming_back(scenario: fn()) {
  shifts = [
    ("pharmacist", "ann", "08:00", "16:00"),
    ("pharmacist", "bob", "16:00", "20:00"),
    ("pharmacist", "ann", "20:00", "23:00"),
  ]
  with_roster(shifts[..], () => {
    expect send("ann", "WATCH") == "OK"
    for (id, need) in [(1, "check"), (2, "clean")] {
      expect send_at("09:00", "dee", "SEND pharmacist {need} ward-7") == "OK {id} ann"
      expect receive("ann") == "* ITEM {id} pharmacist offered ann dee {need} ward-7"
    }

    expect send("ann", "ACCEPT 1") == "OK" and receive("ann") == ""
    reach("09:15")
    expect receive("ann") == "* CHASE unanswered 2 pharmacist offered ann dee clean ward-7"
    scenario()
  })
}

const returned_items: Text = """
  * ITEM 1 pharmacist accepted ann dee 2027-01-07T09:00:00Z check ward-7
  * ITEM 2 pharmacist offered ann dee 2027-01-07T09:00:00Z clean ward-7
  * CHASE unanswered 2 pharmacist offered ann dee 2027-01-07T09:00:00Z clean ward-7
  """

test "a watcher is told of the items that come back to them, whether or not they're accepted" {
  with_ann_coming_back(() => {
    reach("16:00")
    expect receive("ann") == ""
    reach("20:00")
    expect write_bytes("ann", "", 1s).bytes() == "{returned_items}\n"
    expect send("ann", "HANDOVER pharmacist") == "OK 0 1"
    expect send("ann", "COMPLETE 1") == "OK"
  })
}

test "WATCH begins with the items that came back while the client was away" {
  with_ann_coming_back(() => {
    reach("16:00")
    scenarios.close("ann")
    reach("20:30")
    sign_in("ann")
    expect send("ann", "WATCH") == "OK\n{returned_items}"
    reach("21:00")
    expect receive("ann") == ""
  })
}

test "items that were announced in a handover don't come back as notices of their own" {
  with_ann_coming_back(() => {
    expect send_at("15:00", "bob", "WATCH") == "OK"
    reach("16:00")
    expect receive("bob") == "* HANDOVER pharmacist 2"
    expect harness.summaries(send("bob", "HANDOVER pharmacist"))
      == ["1 uncovered -", "2 uncovered -"]
    expect harness.summaries(send("bob", "CONFIRM pharmacist 1"))
      == ["1 accepted bob", "2 accepted bob"]
    reach("20:00")
    expect receive("ann") == "* HANDOVER pharmacist 2"
    expect receive("ann", 2m) == "" and receive("bob") == ""
  })
}

test "items don't come back to a watcher who works straight on into another shift" {
  with_roster(
    [("pharmacist", "ann", "08:00", "16:00"), ("pharmacist", "ann", "16:00", "20:00")],
    () => {
      expect send("ann", "WATCH") == "OK"
      expect send_at("09:00", "dee", "SEND pharmacist check ward-7") == "OK 1 ann"
      expect receive("ann") == "* ITEM 1 pharmacist offered ann dee check ward-7"
      expect send("ann", "ACCEPT 1") == "OK"
      reach("16:00")
      expect receive("ann", 2m) == ""
    },
  )
}

// ## Long rosters

test "a long roster hides no news of today's shifts" {
  with_roster([("pharmacist", "bob", "08:00", "16:00")], () => {
    for day in 1..=90 {
      hours = ["08:00", "16:00"].map(clock => time.format(harness.moment(clock) + 24h * day))
      expect send("cora", "SHIFT pharmacist bob {hours.join(" ")}") == "OK {day + 1}"
    }

    start_pagers()
    rest = "dee {at("09:00")} check ward-7"
    expect send_at("09:00", "dee", "SEND pharmacist check ward-7") == "OK 1 bob"
    expect_notices([("bob", "* ITEM 1 pharmacist offered bob {rest}")])
    expect send("bob", "ACCEPT 1") == "OK"
    expect_notices([("dee", "* SENT 1 pharmacist accepted bob {rest}")])

    expect send_at("09:10", "cora", "SHIFT pharmacist ann {at("10:00")} {at("12:00")}") == "OK 92"
    expect_notices([])
    expect send_at("09:20", "cora", "CANCEL 1") == "OK"
    expect_notices([("cora dee", "* CHASE uncovered 1 pharmacist uncovered - {rest}")])
    reach("10:00")
    expect_notices([("ann", "* HANDOVER pharmacist 1")])
  })
}

// Until midnight, no look reads Bob's shift or is woken by it.
test "a watcher is told on time of a shift that begins as the next day does" {
  with_roster([], () => {
    expect send("cora", "ROLE pharmacist") == "OK"
    expect send_at("23:59", "dee", "SEND pharmacist check ward-7") == "OK 1 -"
    scenarios.wait(30s)
    expect start_pager("bob") == ""
    start = harness.moment("00:00") + 24h + each(0s, 1s)
    hours = "{time.format(start)} {time.format(start + 8h)}"
    expect send("cora", "SHIFT pharmacist bob {hours}") == "OK 1"
    expect receive("bob-pager", start - now() - 100ms) == ""
    expect receive("bob-pager") == "* HANDOVER pharmacist 1"
  })
}

// ## Clients that pause, fall behind or send ahead

test "a watcher that has sent half of a line is still told of a new item" {
  with_roster(ann_is_porter, () => {
    expect send("ann", "WATCH") == "OK"
    expect write_bytes("ann", "ROL", 1s).bytes() == ""
    expect send("dee", "SEND porter clean ward-7") == "OK 1 ann"
    expect receive("ann") == "* ITEM 1 porter offered ann dee clean ward-7"
    expect send("ann", "ES") == "OK 1\nporter ann"
  })
}

test "wherever a watcher's input pauses, it gets its replies, and the news of a save or a shift" {
  set_time_limit(120s)
  input = "WATCH\nREAD 9\r\nQUIT\r\n"
  pause_at = each("WATCH\n".size..input.size)
  with_roster(ann_is_porter, () => {
    expect send("dee", "SEND porter clean ward-7") == "OK 1 ann"
    set_clock(harness.moment("08:00"))
    add_shift(("porter", "bob", "08:00:10", "16:00"))
    (first, rest) = (input[..pause_at], input[pause_at..])
    replies = ["OK\n", "ERR no_such_item\n", "OK\n"]
    answered = first.count("\n")
    expect write_bytes("bob", first, 1s).bytes() == replies[..answered].join("")

    expect receive("bob", 11s) == "* HANDOVER porter 1"
    expect send("dee", "SEND porter check ward-7") == "OK 2 bob"
    expect receive("bob") == "* ITEM 2 porter offered bob dee check ward-7"
    expect write_bytes("bob", rest, 1s).bytes() == replies[answered..].join("")
  })
}

test "a watcher that stops reading holds nobody up, and then hears of every item at once" {
  with_roster(ann_is_porter, () => {
    // These notices are well over the 64 KB that a connection can hold.
    (room, goods) = ("r".repeat(40), "g".repeat(40))
    for entry in ["room {room}", "stock {goods}"] {
      expect send("cora", "CATALOG ADD {entry}") == "OK"
    }

    expect send("ann", "WATCH") == "OK"
    batch = List.filled_by(200, index => "SEND porter bring {room} {index + 1} {goods}").join("\n")
    for sender in ["cora", "bob", "cy", "dee"] {
      expect read_lines(sender, "{batch}\n", 200).count(reply => reply.starts_with("OK ")) == 200
    }

    heard = read_lines("ann", "", 800).map(line => line.words().list()[..3].join(" "))
    expect heard == List.filled_by(800, index => "* ITEM {index + 1}")
  })
}

test "replies and notices don't wait for the saves of the requests behind them" {
  with_roster(ann_is_porter, () => {
    expect send("dee", "SEND porter clean ward-7") == "OK 1 ann"
    set_disk_fault(:slow(5s))
    batch = "WATCH\nACCEPT 1\nCOMPLETE 1\n"
    expect without_times(write_bytes("ann", batch, 1s).bytes().utf8_lossy())
      == "OK\n* ITEM 1 porter offered ann dee clean ward-7"
    for _ in 0..2 { expect receive("ann", 1m) == "OK" }
  })
}
