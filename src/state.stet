// The stored data, and the rules that every change to it has to follow.
import server/saved_state
import server/store
import ./names { Name, ShiftId }
import ./rejection { Rejection }
import ./roster { Shift }

pub data Role {}

pub type Kind = room | stock | equipment
pub data Entry { kind: Kind }

pub data Counter { last: Int }

pub data ShiftIndexes { role: store.Index<Text>, end: store.Index<Moment> }

pub ShiftIndexes is store.Indexes<ShiftId, Shift> {
  fn add_keys(edit self, _id: ShiftId, shift: Shift) {
    @role.add(shift.role)
    @end.add(shift.end)
  }
}

pub data State {
  roles: store.Table<Name, Role> = store.Table(),
  shifts: store.Table<ShiftId, Shift, store.InMemory, ShiftIndexes> = store.Table(),
  catalog: store.Table<Name, Entry> = store.Table(),
  counters: store.Table<Text, Counter> = store.Table(),
}

pub State is store.Tables

pub const database = saved_state.Database<State>.new()

pub State is saved_state.Stored {
  fn rules(_before: State, _after: State, edit _tx: saved_state.Tx) {}
}

pub type Series = shift | item | handover

// People type these IDs, so they're short and count from 1. Knowing one gives no rights.
pub fn State.next_id(edit self, series: Series) -> Int {
  id = (@counters.get(series.name)?.last else 0) + 1
  @counters.put(series.name, Counter { last: id })
  id
}

pub fn State.check_role(self, role: Name) {
  if not @roles.has(role) { fail Rejection.no_such_role }
}

// Returns a role's shifts in the order that they were added.
pub fn State.shifts_of(self, role: Name) -> List<Shift> {
  @shifts.all_with_key(it => it.role, role).values()
}

pub fn State.holder(self, role: Name, now: Moment) -> Name? { roster.holder(@shifts_of(role), now) }
