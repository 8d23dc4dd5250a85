// Sends notices to a client that has sent WATCH, between its requests. A *look* is one check for
// its news. notices.stet works out what a look finds, and pace.stet how often looks may come.
import cores
import tasks
import server/listener
import server/saved_state
import server/store
import ./context { Context, context_of, current_time, is_for, is_the_time }
import ./names { Name }
import ./notices { View }
import ./pace { Pace }
import ./protocol { max_line_size }
import ./replies
import ./staff { User }
import ./state { database, is_saved_state, State }

pub type Watcher {
  announced: Frozen<View>,  // what the client has been told of
  rests_until: MonotonicTime = MonotonicTime.distant_past(),
}

// Carries out a WATCH, on a connection that may have a watcher already.
pub fn begin(edit watcher: Watcher?, state: State, person: Name) {
  claim is_fresh(watcher)

  announced = notices.begin(state, person, watcher?.announced.value)
  watcher = Watcher { announced: Frozen.of(announced) }
}

pub spec fn is_fresh(watcher: Watcher?) -> Bool {
  watcher is some(new)
    and new.announced.is_fresh()
    and new.rests_until == MonotonicTime.distant_past()
}

// Sends notices until the client's next line has arrived. They're worked out from the saved state,
// so a client that falls behind needs no queue.
pub fn push_until_line(edit connection: listener.Connection, user: User, edit watcher: Watcher) {
  claim before take_turn(_, given, _, _) { identical(given, user) }

  loop {
    rest = watcher.rests_until - Clock.monotonic()
    if rest > 0s {
      wait_out_rest(edit connection, rest)
    } else {
      store.on_sync.watch(saves => take_turn(edit connection, user, edit watcher, saves))
    }

    if has_line(connection.buffered()) { return }
  }
}

// Whether `read_line` would take or refuse this input without waiting for more.
fn has_line(input: [u8]) -> Bool { input.has('\n') or input.size > max_line_size + "\r".size }

// Looks once, and waits until there may be more news or there's input. `saves` began before the
// look, so it notes any save that the look didn't see.
fn take_turn(
  edit connection: listener.Connection,
  user: User,
  edit watcher: Watcher,
  saves: tasks.Watch,
) {
  claim before listener.Connection.wait_for_more_input_or { Watcher.look called }
  claim before Watcher.look(_, state, context, _) {
    is_saved_state(state.value) and is_for(context, user) and is_the_time(context.now)
  }

  // The timer is set from what the last look found.
  claim before notices.View.stays_true_for(view, moment) {
    is_the_time(moment)
      and last Watcher.look(looked, _, _, _) returned _
      and identical(looked.announced.value, view)
  }

  claim before listener.Connection.wait_for_more_input_or(_, _, timeout, _) {
    last notices.View.stays_true_for returned wait and wait == timeout
  }

  // Whatever is counted as announced is sent.
  claim if succeeds {
    after Watcher.look(_, _, _, _) returned lines {
      any listener.Connection.send(_, bytes) returned _ { bytes == lines }
    }
  }

  // A rest leaves most of a second for a notice to come.
  claim watcher.rests_until == (old watcher).rests_until
    or any Clock.monotonic() returned moment { watcher.rests_until - moment <= 250ms }

  began = Clock.monotonic()
  context = context_of(user, current_time())
  state = database.state()
  pace = Pace(state, context, watcher.announced)
  connection.send(watcher.look(state, context, pace))
  connection.mark_idle()

  own_news = watch_own_news(pace, context, watcher.announced)
  watcher.plan_rest(pace, began)
  wait_for_news(edit connection, watcher.announced, own_news, saves)
}

// ## Looking

// Returns the lines of the new notices. A heavy look runs on another thread, so that other clients
// are served meanwhile.
fn Watcher.look(edit self, state: Frozen<State>, context: Context, pace: Pace) -> Text {
  claim if succeeds {
    if news_since((old self).announced, state, context) returns (view, lines) {
      identical(@announced, view) and result == lines
    }
  }

  (view, lines) = if pace.is_heavy {
    cores.compute(() => news_since(@announced, state, context)) else fail listener.EndReason.aborted
  } else {
    news_since(@announced, state, context)
  }

  @announced = view
  lines
}

fn news_since(announced: View, state: State, context: Context) -> (Frozen<View>, Text) {
  claim if notices.catch_up(state, context, announced) returns (view, unheard) {
    identical(result.0.value, view) and result.1 == replies.notice_lines(unheard)
  }

  (view, unheard) = notices.catch_up(state, context, announced)
  (Frozen.of(view), replies.notice_lines(unheard))
}

// ## Resting

fn Watcher.plan_rest(edit self, pace: Pace, look_began: MonotonicTime) {
  ended = Clock.monotonic()
  if pace.rest_after(ended - look_began) is some(rest) { @rests_until = ended + rest }
}

// Input has to end a rest, so that requests are still answered, but a save mustn't. The listener's
// wait for input always takes a key that can end it too, so it's given one that nothing wakes.
const never_woken = tasks.Notify.new()

fn wait_out_rest(edit connection: listener.Connection, rest: Duration) {
  connection.mark_idle()
  _ = connection.wait_for_more_input_or(never_woken, rest, () => false)
}

// ## Waiting for news

// Returns a watch on the saves that could change this view, or none if every save is to count.
fn watch_own_news(pace: Pace, context: Context, view: View) -> saved_state.Watch? {
  if pace.wakes_at_every_save { none } else { some(watch_view(context, view)) }
}

fn watch_view(context: Context, view: View) -> saved_state.Watch {
  database.watch(state => notices.view_for(state, context) != view) catch _ {
    fail listener.EndReason.aborted
  }
}

// Waits for input, for a save that counts, or until time alone could change the view.
fn wait_for_news(
  edit connection: listener.Connection,
  view: View,
  own_news: saved_state.Watch?,
  saves: tasks.Watch,
) {
  timeout = view.stays_true_for(current_time())
  _ = match own_news {
    some(watch) => connection.wait_for_more_input_or(watch.key, timeout, () => watch.is_due())
    none => connection.wait_for_more_input_or(store.on_sync, timeout, () => saves.was_woken())
  }
}
