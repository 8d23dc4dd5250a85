// Handles one connection. A command gets its reply only once it's safely on disk, and a query sees
// only what's on disk.
import cores
import error
import net
import tasks
import server/listener
import server/rules
import server/saved_state
import server/store
import ./commands
import ./context { Context }
import ./notices { View }
import ./protocol { Command, max_line_size }
import ./rejection { Rejection }
import ./replies
import ./staff { Staff, User }
import ./state { database, State }

const signed_in_idle_timeout = 30m

// A look at more rows than this would delay other clients. After one, the watcher rests for a
// multiple of the time that it took, so that a stream of saves doesn't keep a core busy. The limit
// on that leaves time for a notice to come within a second.
const max_rows_in_short_look = 100
const rest_per_look = 4
const max_rest = 250ms

// Every save wakes a coordinator, even each SHIFT of a long roster, so their rest has a minimum.
const min_coordinator_rest = 50ms

const never_woken = tasks.Notify.new()

pub const options: listener.Options = listener.Options {
  idle_timeout: 30s,  // until the client has signed in
  request_read_timeout: 30s,
  shutdown_timeout: 4s,
}

pub fn handle_connection(edit connection: listener.Connection, staff: Staff) {
  // **Rule 7.** Requests are served only after a sign-in, and for the person who signed in.
  claim before serve_requests(_, user) {
    last Staff.sign_in returned signed_in and identical(signed_in, user)
  }

  connection.mark_idle()
  first_line = connection.read_line(max_line_size)
  user = staff.sign_in(connection.socket, protocol.parse_login(first_line)) catch reason {
    return connection.send("ERR {reason.words()}\n")
  }

  connection.send("OK {user.name}\n")
  connection.idle_timeout = signed_in_idle_timeout
  serve_requests(edit connection, user)
}

type Session {
  user: User,
  watcher: Watcher? = none,  // if the client has sent WATCH
  has_ended: Bool = false,
}

type Watcher {
  announced: Frozen<View>,  // what the client has been told of
  rests_until: MonotonicTime = MonotonicTime.distant_past(),
}

fn serve_requests(edit connection: listener.Connection, user: User) {
  claim before Session.respond(session, _) { identical(session.user, user) }
  claim before push_until_line(_, watching, _) { identical(watching, user) }

  var session = Session { user }
  while not session.has_ended {
    if edit session.watcher is some(watcher) {
      push_until_line(edit connection, user, edit watcher)
    }

    connection.mark_idle()  // A shutdown doesn't wait for a connection that is between requests.
    line = connection.read_line(max_line_size)
    connection.flush()  // Earlier replies and notices don't wait while this request is saved.
    reply = session.respond(line) catch e {
      match e {
        Rejection(reason) => {
          // The client may be speaking another protocol, so its later lines mustn't run.
          session.has_ended = reason is :unknown_command
          "ERR {reason.words()}"
        }
        error.Error(failure) => {
          Log.line("can't save a change: {failure}")
          if failure.had_no_effect() { "ERR not_saved" } else { "ERR maybe_saved" }
        }
      }
    }

    connection.send("{reply}\n")
  }
}

fn Session.respond(edit self, line: [u8]) -> Text {
  // **Rule 2.** A query, such as READ, never changes what's stored.
  claim before saved_state.Database.change { last protocol.parse returned :command(_) }

  // **Rule 7.** A request is carried out as it was parsed, with this user's name and rights.
  claim before save(user, command) {
    identical(user, (old self).user)
      and last protocol.parse returned :command(parsed)
      and parsed == command
  }

  claim before commands.answer(state, context, query) {
    is_saved_state(state)
      and is_for(context, (old self).user)
      and is_the_time(context.now)
      and last protocol.parse returned :query(parsed)
      and parsed == query
  }

  claim if succeeds {
    after protocol.parse(_) returned :command(_) {
      any save(_, _) returned reply { reply == result }
    }
  }

  claim if succeeds {
    after protocol.parse(_) returned :query(_) {
      any commands.answer(_, _, _) returned reply { reply == result }
    }
  }

  // **Rules 8 and 9.** WATCH begins with no item, handover or reason counted as announced, and no
  // request adds to that.
  claim identical(@watcher, old @watcher) or is_fresh(@watcher)
  claim if succeeds {
    after protocol.parse(_) returned :watch { is_fresh(@watcher) }
  }

  user = @user
  match protocol.parse(line) {
    :query(query) => commands.answer(database.state(), context_of(user, current_time()), query)
    :command(command) => save(user, command)
    :watch => {
      announced = notices.begin(database.state(), user.name, @watcher?.announced.value)
      @watcher = Watcher { announced: Frozen.of(announced) }
      "OK"
    }
    :quit => {
      @has_ended = true
      "OK"
    }
  }
}

fn save(user: User, command: Command) -> Text {
  claim before commands.run(_, context, given) { is_for(context, user) and given == command }

  // **Rule 5.** The reply comes from the store, which returns it only once the change is on disk.
  claim if succeeds {
    any saved_state.Database<State>.change<Text>(_, _) returned reply { reply == result }
  }

  database.change(rules.no_caller(), (state, _) => {
    claim before commands.run(_, context, _) { is_the_time(context.now) }
    claim if succeeds { last commands.run returned reply and reply == result }

    commands.run(edit state, context_of(user, current_time()), command)
  })
}

// Sends notices until the client's next line has arrived. They're worked out from the saved state,
// so a client that falls behind needs no queue.
fn push_until_line(edit connection: listener.Connection, user: User, edit watcher: Watcher) {
  claim before push_and_wait(_, watching, _, _) { identical(watching, user) }

  loop {
    rest = watcher.rests_until - Clock.monotonic()
    if rest > 0s {
      connection.mark_idle()
      _ = connection.wait_for_more_input_or(never_woken, rest, () => false)
    } else {
      store.on_sync.watch(saves => push_and_wait(edit connection, user, edit watcher, saves))
    }

    if has_line(connection.buffered()) { return }
  }
}

// Looks once, sends the notices, and waits until there may be more or there's input. `saves` began
// before the look, so it notes any save that the look didn't see.
fn push_and_wait(
  edit connection: listener.Connection,
  user: User,
  edit watcher: Watcher,
  saves: tasks.Watch,
) {
  claim before listener.Connection.wait_for_more_input_or { Watcher.look called }
  claim before Watcher.look(_, state, context, _) {
    is_saved_state(state.value) and is_for(context, user) and is_the_time(context.now)
  }

  // The timer is set from what the last look found.
  claim before notices.View.stays_true_for(view, moment) {
    is_the_time(moment)
      and last Watcher.look(looked, _, _, _) returned _
      and identical(looked.announced.value, view)
  }

  claim before listener.Connection.wait_for_more_input_or(_, _, timeout, _) {
    last notices.View.stays_true_for returned wait and wait == timeout
  }

  // Whatever is counted as announced is sent.
  claim if succeeds {
    after Watcher.look(_, _, _, _) returned lines {
      any listener.Connection.send(_, bytes) returned _ { bytes == lines }
    }
  }

  // A rest leaves most of a second for a notice to come.
  claim watcher.rests_until == (old watcher).rests_until
    or any Clock.monotonic() returned moment { watcher.rests_until - moment <= 250ms }

  began = Clock.monotonic()
  context = context_of(user, current_time())
  state = database.state()
  is_long = watcher.announced.rows_to_read(state, context) > max_rows_in_short_look
  connection.send(watcher.look(state, context, is_long))
  connection.mark_idle()

  // Nearly every save concerns a coordinator, and to find out which would take a second look.
  news = if user.is_coordinator { none } else { some(watch_view(context, watcher.announced)) }
  if is_long {
    ended = Clock.monotonic()
    min_rest = if user.is_coordinator { min_coordinator_rest } else { 0s }
    watcher.rests_until = ended + max(min((ended - began) * rest_per_look, max_rest), min_rest)
  }

  timeout = watcher.announced.stays_true_for(current_time())
  _ = match news {
    some(watch) => connection.wait_for_more_input_or(watch.key, timeout, () => watch.is_due())
    none => connection.wait_for_more_input_or(store.on_sync, timeout, () => saves.was_woken())
  }
}

// Returns the lines of the notices that are due. A long look runs on another thread, so that other
// clients are served meanwhile.
fn Watcher.look(edit self, state: Frozen<State>, context: Context, is_long: Bool) -> Text {
  claim if succeeds {
    if news_since((old self).announced, state, context) returns (view, lines) {
      identical(@announced, view) and result == lines
    }
  }

  (view, lines) = if is_long {
    cores.compute(() => news_since(@announced, state, context)) else fail listener.EndReason.aborted
  } else {
    news_since(@announced, state, context)
  }

  @announced = view
  lines
}

fn news_since(announced: View, state: State, context: Context) -> (Frozen<View>, Text) {
  claim if notices.catch_up(state, context, announced) returns (view, unheard) {
    identical(result.0.value, view) and result.1 == replies.notice_lines(unheard)
  }

  (view, unheard) = notices.catch_up(state, context, announced)
  (Frozen.of(view), replies.notice_lines(unheard))
}

fn watch_view(context: Context, view: View) -> saved_state.Watch {
  database.watch(state => notices.view_for(state, context) != view) catch _ {
    fail listener.EndReason.aborted
  }
}

// Whether `read_line` would take or refuse this input without waiting for more.
fn has_line(input: [u8]) -> Bool { input.has('\n') or input.size > max_line_size + "\r".size }

spec fn is_fresh(watcher: Watcher?) -> Bool {
  watcher is some(new)
    and new.announced.is_fresh()
    and new.rests_until == MonotonicTime.distant_past()
}

spec fn is_for(context: Context, user: User) -> Bool {
  context.person == user.name
    and context.is_coordinator == user.is_coordinator
    and identical(context.everyone, user.colleagues)
}

spec fn is_saved_state(state: State) -> Bool {
  last saved_state.Database<State>.state returned saved and identical(saved.value, state)
}

spec fn is_the_time(moment: Moment) -> Bool { last current_time returned now and now == moment }

// Commands, queries and notices all go by this clock, or they'd disagree on who is on duty. The
// store's `tx.now` won't do, since it stands still when the machine's clock is set back a little.
fn current_time() -> Moment { Clock.now() }

fn context_of(user: User, now: Moment) -> Context {
  Context { person: user.name, is_coordinator: user.is_coordinator, everyone: user.colleagues, now }
}

// The listener calls this whenever a connection ends, unless handle_connection returned normally.
pub fn send_goodbye(socket: net.Conn, reason: listener.EndReason) {
  match reason {
    :full => _ = Net.write(socket, "BYE busy\n")
    :idle => _ = Net.write(socket, "BYE idle\n")
    :too_long => _ = Net.write(socket, "BYE line_too_long\n")
    :draining => _ = Net.write(socket, "BYE shutting_down\n")
    :stopped(_) | :closed | :aborted => {}
  }
}
