// Paces a watcher's looks, so that a stream of saves doesn't hold up other clients.
import ./context { Context }
import ./notices { View }
import ./state { State }

const max_light_load = 100
const rest_per_look = 4
const max_rest = 250ms  // That leaves time for a notice to come within a second.

pub data Pace {
  wakes_at_every_save: Bool,  // or else only at one that writes a row which the look read
  is_heavy: Bool,             // A heavy look runs on another thread, and is followed by a rest.
  min_rest: Duration,
}

// Returns the pace of a watcher's next look. It counts rows, but doesn't read them.
pub fn Pace.new(state: State, context: Context, last_look: View) -> Pace {
  // Nearly every save concerns a coordinator, and to find out which would take a second look. So
  // even each SHIFT of a long roster wakes them, and they have to rest while it's entered. That's
  // why their load counts shifts that no look reads, and why their rest has a minimum.
  if context.is_coordinator {
    load = state.items.size() + state.shifts.size()
    return Pace { wakes_at_every_save: true, is_heavy: load > max_light_load, min_rest: 50ms }
  }

  load = items_to_follow(state, context, last_look)
  Pace { wakes_at_every_save: false, is_heavy: load > max_light_load, min_rest: 0s }
}

fn items_to_follow(state: State, context: Context, last_look: View) -> Int {
  owned = state.items.count_by(it => it.owner, context.person)
  largest_handover = last_look.waiting.handovers.map((_, ids) => ids.size).max() else 0
  owned + largest_handover + last_look.taken.size + last_look.sent.size
}

// Returns how long to rest after a look that took this long, or none if there's no need.
pub fn Pace.rest_after(self, look_time: Duration) -> Duration? {
  if not @is_heavy { return none }
  min(max(look_time * rest_per_look, @min_rest), max_rest)
}
