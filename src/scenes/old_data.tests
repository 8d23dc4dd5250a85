// Data that older builds saved.
import server/scenarios { start }
import ../harness { at }
import ../main
import ./hospital { all_staff, cut_power, send, server_settings, set_clock, sign_in }

with scenarios

// Starts the server at this time of day, on the files that an older build saved.
fn with_saved_data(files: [(Str, [u8])], clock: Str, scenario: fn()) {
  scenarios.run(main.main, autostart: false, () => {
    for (name, bytes) in files { scenarios.write_file("data/{name}", bytes) }
    set_clock(harness.moment(clock))
    start(server_settings())
    for person in all_staff { sign_in(person) }
    scenario()
  })
}

// The build before due times saved this at 09:00: Ann and Bob's shifts, and Dee's `check ward-7`.
const data_before_due_times = embed "../../test/before-due-times/"

test "an item that was saved before there were due times is chased, and can be given one" {
  line = "1 pharmacist offered ann dee {at("09:00")} check ward-7"
  with_saved_data(data_before_due_times, "09:20", () => {
    expect send("dee", "CHASE") == "OK 1\nunanswered {line}"
    expect send("dee", "DUE 1 {at("10:00")}") == "OK"
    cut_power()
    expect send("dee", "READ 1") == "OK 1\n{line} BY {at("10:00")}"
  })
}

// The build before targets saved this at 09:00: the two roles and their shifts, and Dee's
// `SEND porter check ward-7 WITHIN 60`.
const data_before_targets = embed "../../test/before-targets/"

test "data that was saved before there were targets opens with none, and can be given one" {
  with_saved_data(data_before_targets, "09:05", () => {
    listing = "OK 1\n1 porter offered bob dee {at("09:00")} check ward-7 BY {at("10:00")}"
    expect send("cora", "TARGETS") == "OK 0" and send("cora", "READ 1") == listing
    expect send("cora", "TARGET porter 20") == "OK"
    cut_power()
    expect send("cora", "TARGETS") == "OK 1\nporter 20" and send("cora", "READ 1") == listing
  })
}
