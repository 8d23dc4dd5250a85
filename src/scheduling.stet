// Keeps the roles and their rosters.
import ./names { Name }
import ./rejection { Rejection }
import ./state { Role, State }

const max_roles = 1_000

pub fn add_role(edit state: State, role: Name) {
  if state.roles.has(role) { fail Rejection.exists }
  if state.roles.size() >= max_roles { fail Rejection.full }
  state.roles.insert(role, Role {})
}
