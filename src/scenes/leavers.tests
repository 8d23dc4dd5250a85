// People who are taken out of TOKENS while they have shifts or items.
import server/scenarios
import ../harness { at, without_times }
import ./hospital {
  add_shift, all_staff, ann_is_porter, restart_with, send, send_at, shift_request, with_roster,
}

with scenarios

// At 10:00, Ann accepts Dee's item 1 and is then taken out of TOKENS.
fn ann_accepts_and_leaves() {
  expect send_at("10:00", "dee", "SEND pharmacist check ward-7") == "OK 1 ann"
  expect send("ann", "ACCEPT 1") == "OK"
  restart_with(["cora", "bob", "dee"])
}

test "a leaver's role passes to whoever else is on duty, who takes over their items" {
  with_roster(
    [("pharmacist", "bob", "08:00", "12:00"), ("pharmacist", "ann", "09:00", "16:00")],
    () => {
      ann_accepts_and_leaves()
      expect send("dee", "ROLES") == "OK 1\npharmacist bob"
      expect send_at("10:00", "dee", "GAPS 6") == "OK 1\npharmacist {at("12:00")} {at("16:00")}"
      left_behind = "1 pharmacist uncovered - dee {at("10:00")} check ward-7"
      for query in ["UNCOVERED", "READ 1", "SENT"] {
        expect send("dee", query) == "OK 1\n{left_behind}"
      }

      expect send("dee", "SEND pharmacist clean ward-7") == "OK 2 bob"
      expect without_times(send("bob", "WATCH"))
        == "OK\n* HANDOVER pharmacist 1\n* ITEM 2 pharmacist offered bob dee clean ward-7"
      expect send("bob", "HANDOVER pharmacist") == "OK 1 1\n{left_behind}"
      expect harness.summaries(send("bob", "CONFIRM pharmacist 1")) == ["1 accepted bob"]

      // Her shift is still stored.
      expect without_times(send("dee", "ROSTER pharmacist")) == "OK 2\n1 bob\n2 ann"
      expect send("cora", "SWAP 1 bob 2 ann") == "ERR no_such_person"
      expect send("cora", "CANCEL 2") == "OK"
    },
  )
}

test "a leaver's shift is a gap until they're put back, and then their items are theirs again" {
  with_roster([("pharmacist", "ann", "09:00", "16:00")], () => {
    ann_accepts_and_leaves()
    expect send("dee", "ROLES") == "OK 1\npharmacist -"
    expect send_at("10:00", "dee", "GAPS 6") == "OK 1\npharmacist {at("10:00")} {at("16:00")}"
    expect send("dee", "SEND pharmacist clean ward-7") == "OK 2 -"

    restart_with(all_staff)
    expect send_at("10:00", "dee", "GAPS 6") == "OK 0"
    expect harness.summaries(send("ann", "INBOX")) == ["1 accepted ann"]
    expect harness.summaries(send("dee", "UNCOVERED")) == ["2 uncovered -"]
    expect harness.summaries(send("ann", "HANDOVER pharmacist")) == ["2 uncovered -"]
  })
}

test "a leaver's shift keeps its role in use, and the items that they sent stay open" {
  with_roster([("pharmacist", "ann", "08:00", "16:00")], () => {
    expect send("cora", "ROLE porter") == "OK"
    expect send("ann", "SEND porter clean ward-7") == "OK 1 -"
    restart_with(["cora", "bob", "dee"])
    expect send("cora", "RETIRE pharmacist") == "ERR in_use"
    expect send("cora", shift_request(("porter", "ann", "08:00", "09:00"))) == "ERR no_such_person"
    expect without_times(send("dee", "UNCOVERED")) == "OK 1\n1 porter uncovered - ann clean ward-7"
  })
}

test "a swap can't give a shift to someone who has left" {
  with_roster(ann_is_porter, () => {
    add_shift(("porter", "bob", "13:00", "16:00"))
    restart_with(["cora", "bob"])
    expect send("cora", each("SWAP 1 ann 2 bob", "SWAP 2 bob 1 ann")) == "ERR no_such_person"
    expect without_times(send("cora", "ROSTER porter")) == "OK 2\n1 ann\n2 bob"

    // Her shift can still be canceled, and given to someone else.
    expect send("cora", "CANCEL 1") == "OK"
    add_shift(("porter", "bob", "07:00", "08:10"))
    expect send("cora", "SEND porter clean ward-7") == "OK 1 bob"
  })
}
