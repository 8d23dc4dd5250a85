// Follows a sender's items, so that they can be told when one is accepted, taken over or completed.
import ./mailbox
import ./names { HandoverId, ItemId, Name }
import ./state { State }

// How far an item has got. Each of those events changes this, and nothing else does.
pub data Progress {
  is_accepted: Bool = false,
  taken_over_in: HandoverId? = none,
  is_completed: Bool = false,
}

// Returns the progress of all that SENT lists, in its order.
pub fn of_items_from(state: State, sender: Name) -> Map<ItemId, Progress> {
  claim every id: ItemId {
    result.get(id) == if mailbox.is_from(state, sender, id) { some(of(state, id)) } else { none }
  }

  Map.of(mailbox.sent_by(state, sender), id => (id, of(state, id)))
}

// An item that isn't open is taken to be completed.
pub fn of(state: State, id: ItemId) -> Progress {
  item = state.items.get(id) else return Progress { is_completed: true }
  Progress { is_accepted: item.is_accepted, taken_over_in: item.takeover?.list }
}

// Returns the items that have got further. One that wasn't there before began as a new item does.
pub fn advanced(before: Map<ItemId, Progress>, after: Map<ItemId, Progress>) -> List<ItemId> {
  claim every id: ItemId {
    result.has(id) == (after.get(id) is some(now) and now != (before.get(id) else Progress {}))
  }

  after.keys().filter(id => after.get(id) != (before.get(id) else Progress {}))
}
