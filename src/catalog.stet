// The catalog of rooms, stock and equipment. A message can name only what's in it, which is how
// patient information is kept out.
import ./names { Name }
import ./rejection { Rejection }
import ./state { Entry, Kind, State }

const max_entries = 20_000

pub fn add(edit state: State, name: Name, kind: Kind) {
  if state.catalog.has(name) { fail Rejection.exists }
  if state.catalog.size() >= max_entries { fail Rejection.full }
  state.catalog.insert(name, Entry { kind })
}

// Items that already name the entry stay as they are.
pub fn remove(edit state: State, name: Name) {
  if not state.catalog.has(name) { fail Rejection.not_in_catalog }
  state.catalog.remove(name)
}
