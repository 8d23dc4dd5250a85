// Carries out a request, and words its reply. Nothing here waits.
import ./protocol { Command, Query }
import ./scheduling
import ./state { State }

// `state` is a draft, which the caller discards if the command is rejected.
pub fn run(edit state: State, command: Command) -> Text {
  match command {
    :add_role(role) => {
      scheduling.add_role(edit state, role)
      "OK"
    }
  }
}

pub fn answer(state: State, query: Query) -> Text {
  match query {
    :roles => listing(state.roles.all().keys().map(role => "{role}"))
  }
}

fn listing(lines: [Text]) -> Text {
  var reply = "OK {lines.size}"
  for line in lines { reply.add("\n{line}") }
  reply
}
