// The stored data, and the rules that every change to it has to follow.
import server/saved_state
import server/store
import ./items { Completed, Duty, Item, Minutes }
import ./names { HandoverId, ItemId, Name, ShiftId }
import ./rejection { Rejection }
import ./roster { Shift }
import ./shift_index { ShiftIndexes }

// The target is the role's standard response time.
pub data Role { target: Minutes? = none }

pub type Kind = room | stock | equipment
pub data Entry { kind: Kind }

// A role's latest handover list.
pub data Handover { id: HandoverId, to: Name, items: List<ItemId>, is_confirmed: Bool = false }

// How often a CONFIRM has taken one item out of one person's inbox, for that person's `* TAKEN`.
// Unlike the item's own `Takeover`, it outlasts later CONFIRMs, being kept as long as the item, and
// a CONFIRM of an uncovered item makes none.
pub data Taking { times: Int }

pub data Counter { last: Int }

pub data ItemIndexes {
  role: store.Index<Text>,
  sender: store.Index<Text>,
  owner: store.Index<Text>,
}

pub ItemIndexes is store.Indexes<ItemId, Item> {
  fn add_keys(edit self, _id: ItemId, item: Item) {
    @role.add(item.message.role)
    @sender.add(item.message.sender)
    if item.owner is some(owner) { @owner.add(owner) }
  }
}

pub data CompletedIndexes { sender: store.Index<(Text, Moment)> }

pub CompletedIndexes is store.Indexes<ItemId, Completed> {
  fn add_keys(edit self, _id: ItemId, completed: Completed) {
    @sender.add((completed.item.message.sender, completed.at))
  }
}

pub data TakingIndexes { item: store.Index<ItemId> }

pub TakingIndexes is store.Indexes<(Name, ItemId), Taking> {
  fn add_keys(edit self, key: (Name, ItemId), _taking: Taking) { @item.add(key.1) }
}

pub data State {
  roles: store.Table<Name, Role> = store.Table(),
  shifts: store.Table<ShiftId, Shift, store.InMemory, ShiftIndexes> = store.Table(),
  catalog: store.Table<Name, Entry> = store.Table(),
  items: store.Table<ItemId, Item, store.InMemory, ItemIndexes> = store.Table(),  // the open ones
  completed: store.Table<ItemId, Completed, store.InMemory, CompletedIndexes> = store.Table(),
  handovers: store.Table<Name, Handover> = store.Table(),  // by role
  counters: store.Table<Text, Counter> = store.Table(),
  takings: store.Table<(Name, ItemId), Taking, store.InMemory, TakingIndexes> = store.Table(),
}

pub State is store.Tables

pub const database = saved_state.Database<State>.new()

// Whether this is what the latest read of the database returned.
pub spec fn is_saved_state(state: State) -> Bool {
  last saved_state.Database<State>.state returned saved and identical(saved.value, state)
}

pub State is saved_state.Stored {
  // This runs after every change, and nothing is saved if a rule is broken.
  fn rules(before: State, after: State, edit tx: saved_state.Tx) {
    is_from_catalog = after.items.all_new_values(
      before.items,
      item => item.message,
      message => before.roles.has(message.role) and before.is_in_catalog(message.duty),
    )
    kept_catalog =
      tx.keeps_rule("a message names only a role and what's in the catalog", is_from_catalog)
    proved require kept_catalog

    closes_by_completion = after.items.all_changes(
      before.items,
      (id, old_item, new_item) => match (old_item, new_item) {
        (some(item), none) => item.is_accepted and after.completed.get(id)?.item == item
        (some(item), some(edited)) => edited.message == item.message
        (none, _) => true
      },
    )
    kept_open = tx.keeps_rule(
      "a message stays as it is until it's accepted and completed",
      closes_by_completion,
    )
    proved require kept_open

    // This leaves out the tests that break a rule on purpose.
    if not tx.skips_proof {
      proved require if before.is_valid() { after.is_valid() }
    }
  }
}

// What's true of all the stored data. A new server starts out so, and every change keeps it so.
pub spec fn State.is_valid(self) -> Bool {
  @has_valid_items()
    and @has_valid_lists()
    and every id: ShiftId { @shifts.row(id) is none or Int(id) <= @last_id(:shift) }
}

pub proof fn new_state_is_valid() { claim State {}.is_valid() }

// An open item has a role to be handed over in, and a closed item's ID is never used again.
pub spec fn State.has_valid_items(self) -> Bool {
  every id: ItemId {
    (if @items.row(id) is some(item) {
      Int(id) <= @last_id(:item) and @roles.has(item.message.role)
    })
      and if @completed.row(id) is some(done) {
        Int(id) <= @last_id(:item) and @items.row(id) is none and done.item.owner is not none
      }
  }
}

// A list has only its own role's items, and until it's confirmed they aren't its person's.
pub spec fn State.has_valid_lists(self) -> Bool {
  every role: Name {
    if @handovers.row(role) is some(list) {
      Int(list.id) <= @last_id(:handover) and every id in list.items {
        Int(id) <= @last_id(:item)
          and if @items.row(id) is some(item) {
            item.message.role == role and (list.is_confirmed or item.owner != list.to)
          }
      }
    }
  }
}

pub type Series = shift | item | handover

pub spec fn State.last_id(self, series: Series) -> Int { @counters.row(series.name)?.last else 0 }

// People type these IDs, so they're short and count from 1. Knowing one gives no rights.
pub fn State.next_id(edit self, series: Series) -> Int {
  claim result == (old self).last_id(series) + 1
  claim every other: Series {
    @last_id(other) == if other == series { result } else { (old self).last_id(other) }
  }

  last = @counters.get(series.name)?.last else 0
  id = last.checked_add(1) else panic("a series never reaches 2^63 IDs")
  @counters.put(series.name, Counter { last: id })
  id
}

pub fn State.check_role(self, role: Name) {
  if not @roles.has(role) { fail Rejection.no_such_role }
}

pub spec fn State.target_of(self, role: Name) -> Minutes? { @roles.row(role)?.target }

pub spec fn State.times_taken(self, person: Name, id: ItemId) -> Int {
  @takings.row((person, id))?.times else 0
}

pub fn State.is_in_catalog(self, duty: Duty) -> Bool {
  claim result
    == (@catalog.row(duty.room)?.kind is some(:room)
      and if duty.goods is some(goods) {
        @catalog.row(goods.name)?.kind is some(:stock | :equipment)
      })

  if @catalog.get(duty.room)?.kind != Kind.room { return false }
  goods = duty.goods else return true
  @catalog.get(goods.name)?.kind is some(:stock | :equipment)
}
