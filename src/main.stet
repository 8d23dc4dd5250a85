// mailboxes --listen HOST:PORT
//
// A message server for hospital roles. README.md has its settings and its protocol.
import cli
import net
import system
import tasks
import server/listener
import server/saved_state
import ./staff { Staff }
import ./state { database }
import ./talk

must only panic explicitly

// **Rule 7.** There's no way to the stored data but a signed-in connection.
claim never uses saved_state.Database.change except [talk.save]
claim never uses talk.save except [talk.Session.respond]
claim never uses saved_state.Database.state except [talk.serve_requests]
claim never uses talk.serve_requests except [talk.handle_connection]
claim never uses talk.Session.respond except [talk.serve_requests]

data Options is cli.Cli {
  listen: net.Address,  // where clients connect
}

fn serve(address: net.Address, people: Staff) {
  has_listened = listener.serve(
    address.host,
    address.port,
    talk.options,
    port => Console.line("listening on {address.line_with_port(port)}"),
    connection => talk.handle_connection(edit connection, people),
    talk.send_goodbye,
  )
  if not has_listened { tasks.quit(1) }
}

// The exit code is 2 for a bad setting, 3 if the data is in use, 4 if it's damaged, and 1 for any
// other failure.
fn main() {
  system.private_file_modes()  // so that this machine's other users can't read what it saves
  options = cli.read<Options>("mailboxes")
  people = staff.from_settings()
  with saved_state.Store = database.open() {
    database.upkeep().run(() => serve(options.listen, people))
  }
}
