// Carries out a request, and words its reply. Nothing here waits.
import ./protocol { AdminCommand, Command, Query }
import ./rejection { Rejection }
import ./scheduling
import ./staff { User }
import ./state { State }

// `state` is a draft, which the caller discards if the command is rejected.
pub fn run(edit state: State, user: User, command: Command) -> Text {
  // Only a coordinator changes the roles.
  claim if not user.is_coordinator { identical(state.roles, old state.roles) }

  match command {
    :admin(admin_command) => {
      if not user.is_coordinator { fail Rejection.not_coordinator }
      run_admin(edit state, admin_command)
    }
  }
}

fn run_admin(edit state: State, command: AdminCommand) -> Text {
  match command {
    :add_role(role) => {
      scheduling.add_role(edit state, role)
      "OK"
    }
  }
}

pub fn answer(state: State, query: Query) -> Text {
  match query {
    :roles => listing(state.roles.all().keys().map(role => "{role}"))
  }
}

fn listing(lines: [Text]) -> Text {
  var reply = "OK {lines.size}"
  for line in lines { reply.add("\n{line}") }
  reply
}
