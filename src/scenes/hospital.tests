// What the scenes in this folder share. A scene runs the real main on a simulated network, disk and
// clock, and each of the other files has the scenes on one subject.
import tasks
import server/scenarios { checkpoint, power_loss, send_sigterm, start, write_bytes }
import ../harness { at, without_times }
import ../main

// ## Starting the server

// Cora is the coordinator, and Dee sends most of the items.
pub const all_staff: List<Text> = ["cora", "ann", "bob", "cy", "dee"]

pub fn token_of(person: Str) -> Text { "0123456789abcdef-{person}" }

fn tokens_setting(people: [Text]) -> Text {
  "TOKENS=" + people.map(person => "{person}:{token_of(person)}").join(",")
}

pub fn server_settings() -> List<Text> {
  ["--listen", "127.0.0.1:8090", tokens_setting(all_staff), "COORDINATORS=cora"]
}

// Starts a server with no data. Each of the staff signs in, on a connection under their own name.
pub fn with_server(scenario: fn()) {
  scenarios.run(main.main, settings: server_settings(), () => {
    for person in all_staff { sign_in(person) }
    scenario()
  })
}

pub fn sign_in(person: Str) {
  expect send(person, "LOGIN {token_of(person)}") == "OK {person}"
}

pub fn reconnect(person: Str) {
  scenarios.close(person)
  sign_in(person)
}

// Restarts the server with just these people in TOKENS, and signs them in.
pub fn restart_with(people: [Text]) {
  send_sigterm()
  start([tokens_setting(people)])
  for person in people { reconnect(person) }
}

// The power fails and comes back, and everyone signs in again.
pub fn cut_power() {
  power_loss()
  start([])
  for person in all_staff { reconnect(person) }
}

// ## Requests

// Sends a request on the named connection, which stays open. Returns the reply, which is empty if
// there wasn't one.
pub fn send(connection: Str, request: Str) -> Text {
  write_bytes(connection, "{request}\n", 10s).bytes().utf8_lossy().trim_end()
}

// Sends a request at just that time of day.
pub fn send_at(clock: Str, connection: Str, request: Str) -> Text {
  set_clock(harness.moment(clock))
  send(connection, request)
}

// Sends each request on its connection at once, and returns their replies. The test runs again for
// other orders of the server's tasks.
pub fn race(requests: [(Str, Str)]) -> List<Text> {
  simulate(
    only: [],
    () => tasks.map(requests, ((connection, request)) => send(connection, request)),
  )
}

// Returns what arrives within that time, without the time of sending that an item's line has.
pub fn receive(connection: Str, timeout: Duration = 1s) -> Text {
  without_times(write_bytes(connection, "", timeout).bytes().utf8_lossy())
}

// Reads through pauses, but gives up long before a watcher's routine look.
pub fn read_lines(connection: Str, input: Str, count: Int) -> List<Text> {
  reply = scenarios.write_bytes_until(
    connection,
    input,
    5s,
    so_far => so_far.bytes().count(byte => byte == '\n') >= count,
  )
  reply.bytes().utf8_lossy().lines().map(line => "{line}")
}

// Returns the status and the person of each of Dee's items, as in "offered ann".
pub fn statuses() -> List<Text> {
  reconnect("dee")
  send("dee", "SENT").lines()[1..].map(line => line.words().list()[2..4].join(" "))
}

// ## The clock

pub fn now() -> Moment { Moment.from_ms(checkpoint().at) }

pub fn set_clock(moment: Moment) { scenarios.move_clock(moment - now()) }

// Skips to a time of day. The last minutes really pass, so that watchers' timers are set by then.
pub fn reach(clock: Str) {
  set_clock(harness.moment(clock) - 2m)
  scenarios.wait(2m)
}

// ## Rosters

// A role, its person, and the times of day at which the shift begins and ends.
pub type Rostered = (Str, Str, Str, Str)

// This shift has ten minutes left when a test begins.
pub const ann_is_porter: [Rostered] = [("porter", "ann", "07:00", "08:10")]

pub const ann_then_bob: [Rostered] = [
  ("pharmacist", "ann", "08:00", "16:00"),
  ("pharmacist", "bob", "16:00", "23:00"),
]

pub const two_roles: [Rostered] = [
  ("pharmacist", "ann", "08:00", "16:00"),
  ("porter", "bob", "08:00", "16:00"),
]

// Starts at 08:00, with the room ward-7, these shifts and their roles.
pub fn with_roster(shifts: [Rostered], scenario: fn()) {
  with_server(() => {
    set_clock(harness.moment("08:00"))
    expect send("cora", "CATALOG ADD room ward-7") == "OK"
    for role in Set.of(shifts.map(shift => "{shift.0}")) {
      expect send("cora", "ROLE {role}") == "OK"
    }

    for index, shift in shifts {
      expect send("cora", shift_request(shift)) == "OK {index + 1}"
    }

    scenario()
  })
}

pub fn add_shift(shift: Rostered) { expect send("cora", shift_request(shift)).starts_with("OK ") }

pub fn shift_request(shift: Rostered) -> Text {
  (role, person, from, until) = shift
  "SHIFT {role} {person} {at(from)} {at(until)}"
}

// Ann has accepted item 1 and been offered item 2, and Bob has been shown both on list 1.
pub fn with_handover_list(scenario: fn()) {
  with_roster(ann_is_porter, () => {
    expect send("dee", "SEND porter clean ward-7") == "OK 1 ann"
    expect send("dee", "SEND porter check ward-7") == "OK 2 ann"
    expect send("ann", "ACCEPT 1") == "OK"
    add_shift(("porter", "bob", "07:59", "16:00"))
    expect send("bob", "HANDOVER porter").starts_with("OK 2 1\n")
    scenario()
  })
}

// ## Pagers, which are second connections that only watch

// Connects a person's pager, and returns the notices that its WATCH begins with.
pub fn start_pager(person: Str) -> Text {
  expect send("{person}-pager", "LOGIN {token_of(person)}") == "OK {person}"
  reply = without_times(send("{person}-pager", "WATCH"))
  expect reply.lines()[0] == "OK"
  reply.lines()[1..].join("\n")
}

// Gives everyone a pager, which has nothing to begin with.
pub fn start_pagers() {
  for person in all_staff { expect start_pager(person) == "" }
}

// Has a watcher look and set its timer by the new clock. Returns the notices that this brings.
pub fn wake(connection: Str) -> Text {
  heard = without_times(send(connection, "READ 0"))
  expect heard.lines().has("ERR no_such_item")
  heard.lines().filter(line => line != "ERR no_such_item").join("\n")
}

// Checks that these notices reach these people's pagers within a second, and that no others do.
pub fn expect_notices(expected: [(Str, Str)]) {
  heard = tasks.map(all_staff, person => write_bytes("{person}-pager", "", 1s).bytes().utf8_lossy())
  for index, person in all_staff {
    own = expected.filter(((to, _)) => to.words().has(person))
    expect heard[index] == own.map(((_, notice)) => "{notice}\n").join("")
  }
}

// Reaches a time of day, and checks that nobody is told anything in the seconds before it.
pub fn reach_quietly(clock: Str) {
  set_clock(harness.moment(clock) - 2s)
  for person in all_staff { expect wake("{person}-pager") == "" }
  expect_notices([])
  scenarios.wait(harness.moment(clock) - now())
}
