// Serves one connection's requests. A command gets its reply only once it's safely on disk, and a
// query sees only what's on disk.
import error
import net
import server/listener
import server/rules
import server/saved_state
import ./commands
import ./context { context_of, current_time, is_for, is_the_time }
import ./protocol { Command, max_line_size }
import ./rejection { Rejection }
import ./staff { Staff, User }
import ./state { database, is_saved_state, State }
import ./watching { Watcher }

const signed_in_idle_timeout = 30m

pub const options: listener.Options = listener.Options {
  idle_timeout: 30s,  // until the client has signed in
  request_read_timeout: 30s,
  shutdown_timeout: 4s,
}

pub fn handle_connection(edit connection: listener.Connection, staff: Staff) {
  // **Rule 7.** Requests are served only after a sign-in, and for the person who signed in.
  claim before serve_requests(_, user) {
    last Staff.sign_in returned signed_in and identical(signed_in, user)
  }

  connection.mark_idle()
  first_line = connection.read_line(max_line_size)
  user = staff.sign_in(connection.socket, protocol.parse_login(first_line)) catch reason {
    return connection.send("ERR {reason.words()}\n")
  }

  connection.send("OK {user.name}\n")
  connection.idle_timeout = signed_in_idle_timeout
  serve_requests(edit connection, user)
}

type Session {
  user: User,
  watcher: Watcher? = none,  // if the client has sent WATCH
  has_ended: Bool = false,
}

fn serve_requests(edit connection: listener.Connection, user: User) {
  claim before Session.respond(session, _) { identical(session.user, user) }
  claim before watching.push_until_line(_, given, _) { identical(given, user) }

  var session = Session { user }
  while not session.has_ended {
    if edit session.watcher is some(watcher) {
      watching.push_until_line(edit connection, user, edit watcher)
    }

    connection.mark_idle()  // A shutdown doesn't wait for a connection that is between requests.
    line = connection.read_line(max_line_size)
    connection.flush()  // Earlier replies and notices don't wait while this request is saved.
    reply = session.respond(line) catch e {
      match e {
        Rejection(reason) => {
          // The client may be speaking another protocol, so its later lines mustn't run.
          session.has_ended = reason is :unknown_command
          "ERR {reason.words()}"
        }
        error.Error(failure) => {
          Log.line("can't save a change: {failure}")
          if failure.had_no_effect() { "ERR not_saved" } else { "ERR maybe_saved" }
        }
      }
    }

    connection.send("{reply}\n")
  }
}

fn Session.respond(edit self, line: [u8]) -> Text {
  // **Rule 2.** A query, such as READ, never changes what's stored.
  claim before saved_state.Database.change { last protocol.parse returned :command(_) }

  // **Rule 7.** A request is carried out as it was parsed, with this user's name and rights.
  claim before save(user, command) {
    identical(user, (old self).user)
      and last protocol.parse returned :command(parsed)
      and parsed == command
  }

  claim before commands.answer(state, context, query) {
    is_saved_state(state)
      and is_for(context, (old self).user)
      and is_the_time(context.now)
      and last protocol.parse returned :query(parsed)
      and parsed == query
  }

  claim if succeeds {
    after protocol.parse(_) returned :command(_) {
      any save(_, _) returned reply { reply == result }
    }
  }

  claim if succeeds {
    after protocol.parse(_) returned :query(_) {
      any commands.answer(_, _, _) returned reply { reply == result }
    }
  }

  // **Rules 8 and 9.** WATCH begins with no item, handover or reason counted as announced, and no
  // request adds to that.
  claim identical(@watcher, old @watcher) or watching.is_fresh(@watcher)
  claim if succeeds {
    after protocol.parse(_) returned :watch { watching.is_fresh(@watcher) }
  }

  user = @user
  match protocol.parse(line) {
    :query(query) => commands.answer(database.state(), context_of(user, current_time()), query)
    :command(command) => save(user, command)
    :watch => {
      watching.begin(edit @watcher, database.state(), user.name)
      "OK"
    }
    :quit => {
      @has_ended = true
      "OK"
    }
  }
}

fn save(user: User, command: Command) -> Text {
  claim before commands.run(_, context, given) { is_for(context, user) and given == command }

  // **Rule 5.** The reply comes from the store, which returns it only once the change is on disk.
  claim if succeeds {
    any saved_state.Database<State>.change<Text>(_, _) returned reply { reply == result }
  }

  database.change(rules.no_caller(), (state, _) => {
    claim before commands.run(_, context, _) { is_the_time(context.now) }
    claim if succeeds { last commands.run returned reply and reply == result }

    commands.run(edit state, context_of(user, current_time()), command)
  })
}

// The listener calls this whenever a connection ends, unless handle_connection returned normally.
pub fn send_goodbye(socket: net.Conn, reason: listener.EndReason) {
  match reason {
    :full => _ = Net.write(socket, "BYE busy\n")
    :idle => _ = Net.write(socket, "BYE idle\n")
    :too_long => _ = Net.write(socket, "BYE line_too_long\n")
    :draining => _ = Net.write(socket, "BYE shutting_down\n")
    :stopped(_) | :closed | :aborted => {}
  }
}
