// These tests break each rule in `State.rules` on purpose, which the commands never do.
import ./harness

const id = ItemId(1)

// Returns whether the rules allow this edit to a State with one open item.
fn is_allowed(is_accepted: Bool, make_edit: fn(edit State, Item)) -> Bool {
  var hospital = harness.with_shifts([("ann", "08:00", "16:00")])
  expect hospital.ask("dee", "SEND pharmacist check ward-7") == "OK 1 ann"
  if is_accepted { expect hospital.ask("ann", "ACCEPT 1") == "OK" }

  var after = copy hospital.state, tx = saved_state.fake_tx("", hospital.now)
  make_edit(edit after, hospital.state.items.get(id) else panic("it was just sent"))
  saved_state.run_rules(hospital.state, after, edit tx)
  tx.broken_rule is none
}

fn close(edit state: State, item: Item) {
  state.items.remove(id)
  state.completed.insert(id, Completed { item, at: item.sent_at })
}

test "an item can't go without being accepted and completed" {
  expect is_allowed(true, (state, item) => close(edit state, item))
  expect not is_allowed(false, (state, item) => close(edit state, item))
  expect not is_allowed(true, (state, _) => state.items.remove(id))
}

test "a message can't be changed" {
  expect not is_allowed(false, (state, _) => {
    _ = state.items.update(id, item => { item.message.duty.need = :clean })
  })
}

test "a new message can't name what isn't in the catalog" {
  room: Name = each("ward-7", "jane-doe")
  was_allowed = is_allowed(false, (state, item) => {
    var other = copy item
    other.message.duty.room = room
    state.items.insert(ItemId(2), other)
  })

  expect was_allowed == (room == "ward-7")
}
