// These tests run the real main on a simulated network, disk and clock.
import json
import tasks
import time
import server/scenarios { checkpoint, power_loss, send_sigterm, set_disk_fault, start, write_bytes }
import ./harness { at, without_times }
import ./model

with scenarios

// Cora is the coordinator, and Dee sends most of the items.
const all_staff: List<Text> = ["cora", "ann", "bob", "cy", "dee"]

fn token_of(person: Str) -> Text { "0123456789abcdef-{person}" }

fn tokens_setting(people: [Text]) -> Text {
  "TOKENS=" + people.map(person => "{person}:{token_of(person)}").join(",")
}

fn server_settings() -> List<Text> {
  ["--listen", "127.0.0.1:8090", tokens_setting(all_staff), "COORDINATORS=cora"]
}

// Starts a server with no data. Each of the staff signs in, on a connection under their own name.
fn with_server(scenario: fn()) {
  scenarios.run(main, settings: server_settings(), () => {
    for person in all_staff { sign_in(person) }
    scenario()
  })
}

fn sign_in(person: Str) {
  expect send(person, "LOGIN {token_of(person)}") == "OK {person}"
}

fn reconnect(person: Str) {
  scenarios.close(person)
  sign_in(person)
}

// Restarts the server with just these people in TOKENS, and signs them in.
fn restart_with(people: [Text]) {
  send_sigterm()
  start([tokens_setting(people)])
  for person in people { reconnect(person) }
}

// The power fails and comes back, and everyone signs in again.
fn cut_power() {
  power_loss()
  start([])
  for person in all_staff { reconnect(person) }
}

// Sends a request on the named connection, which stays open. Returns the reply, which is empty if
// there wasn't one.
fn send(connection: Str, request: Str) -> Text {
  write_bytes(connection, "{request}\n", 10s).bytes().utf8_lossy().trim_end()
}

// Sends each request on its connection at once, and returns their replies. The test runs again for
// other orders of the server's tasks.
fn race(requests: [(Str, Str)]) -> List<Text> {
  simulate(
    only: [],
    () => tasks.map(requests, ((connection, request)) => send(connection, request)),
  )
}

// Returns what arrives within that time, without the time of sending that an item's line has.
fn receive(connection: Str, timeout: Duration = 1s) -> Text {
  without_times(write_bytes(connection, "", timeout).bytes().utf8_lossy())
}

// A role, its person, and the times of day at which the shift begins and ends.
type Rostered = (Str, Str, Str, Str)

// Starts at 08:00, with the room ward-7, these shifts and their roles.
fn with_roster(shifts: [Rostered], scenario: fn()) {
  with_server(() => {
    set_clock(harness.moment("08:00"))
    expect send("cora", "CATALOG ADD room ward-7") == "OK"
    for role in Set.of(shifts.map(shift => "{shift.0}")) {
      expect send("cora", "ROLE {role}") == "OK"
    }

    for index, shift in shifts {
      expect send("cora", shift_request(shift)) == "OK {index + 1}"
    }

    scenario()
  })
}

// This shift has ten minutes left when a test begins.
const ann_is_porter: [Rostered] = [("porter", "ann", "07:00", "08:10")]

fn add_shift(shift: Rostered) { expect send("cora", shift_request(shift)).starts_with("OK ") }

fn shift_request(shift: Rostered) -> Text {
  (role, person, from, until) = shift
  "SHIFT {role} {person} {at(from)} {at(until)}"
}

fn now() -> Moment { Moment.from_ms(checkpoint().at) }

fn set_clock(moment: Moment) { scenarios.move_clock(moment - now()) }

// Sends a request at just that time of day.
fn send_at(clock: Str, connection: Str, request: Str) -> Text {
  set_clock(harness.moment(clock))
  send(connection, request)
}

test "a client that doesn't sign in is closed, and its later lines aren't run" {
  with_server(() => {
    (first_line, reason) =
      each(("ROLES", "sign_in_first"), ("LOGIN", "sign_in_first"), ("LOGIN cora", "bad_token"))
    reply = write_bytes("stranger", "{first_line}\nLOGIN {token_of("cora")}\nROLE porter\n", 1s)
    expect reply.bytes() == "ERR {reason}\n" and reply.is_closed()
    expect send("ann", "ROLES") == "OK 0"
  })
}

test "a token that's nearly right gets the same answer as any other, and no token is recorded" {
  with_server(() => {
    since = checkpoint()
    token = token_of("cora")
    guesses = [token_of("zed"), token_of(""), "{token}x", token.upper_ascii(), "cora:{token}"]
    for index, guess in guesses {
      reply = write_bytes("stranger-{index}", "LOGIN {guess}\n", 1s)
      expect reply.bytes() == "ERR bad_token\n" and reply.is_closed()
    }

    reconnect("cora")
    expect send("cora", "ROLE porter") == "OK"
    expect not since.was_logged(token_of(""))
      and scenarios.count_files_containing(token_of("")) == 0
  })
}

test "a restart takes away a token or a coordinator's rights" {
  with_server(() => {
    send_sigterm()
    start(["TOKENS=cora:{token_of("cora")},ann:{token_of("ann")}", "COORDINATORS=ann"])
    for person in ["cora", "ann"] { reconnect(person) }
    expect send("cora", "ROLE porter") == "ERR not_coordinator"
    expect send("ann", "ROLE porter") == "OK"
    expect send("stranger", "LOGIN {token_of("bob")}") == "ERR bad_token"
  })
}

test "a swap can't give a shift to someone who has left" {
  with_roster(ann_is_porter, () => {
    add_shift(("porter", "bob", "13:00", "16:00"))
    restart_with(["cora", "bob"])
    expect send("cora", each("SWAP 1 ann 2 bob", "SWAP 2 bob 1 ann")) == "ERR no_such_person"
    expect without_times(send("cora", "ROSTER porter")) == "OK 2\n1 ann\n2 bob"

    // Her shift can still be canceled, and given to someone else.
    expect send("cora", "CANCEL 1") == "OK"
    add_shift(("porter", "bob", "07:00", "08:10"))
    expect send("cora", "SEND porter clean ward-7") == "OK 1 bob"
  })
}

test "what staff type about a patient reaches neither the disk nor the log" {
  with_roster(ann_is_porter, () => {
    since = checkpoint()
    for request in [
      "SEND jane-doe clean ward-7",
      "SEND porter jane-doe ward-7",
      "SEND porter collect jane-doe",
      "SEND porter collect ward-7 1 jane-doe",
      "SEND porter collect ward-7 jane-doe",
      "HANDOVER jane-doe",
      "CONFIRM jane-doe 1",
      "COMPLETE 1 jane-doe",
      "CATALOG ADD room jane-doe",
      "ROLE jane-doe",
      "TARGET jane-doe 20",
      "jane-doe is in ward-7",
    ] {
      expect send("ann", request).starts_with("ERR ")
    }

    expect not since.was_logged("jane-doe") and scenarios.count_files_containing("jane-doe") == 0
    expect scenarios.count_files_containing("ward-7") > 0  // The search does find what's stored.
  })
}

test "a line that isn't UTF-8 closes the connection" {
  with_server(() => {
    (connection, reason) = each(("stranger", "sign_in_first"), ("cora", "unknown_command"))
    reply = write_bytes(connection, [0xff, '\n'], 1s)
    expect reply.bytes() == "ERR {reason}\n" and reply.is_closed()
  })
}

test "a client has 30 seconds to sign in, and may then be silent for 30 minutes" {
  with_server(() => {
    expect write_bytes("stranger", "", 31s).bytes() == "BYE idle\n"
    scenarios.wait(29m, jumps: 10)
    expect send("ann", "ROLES") == "OK 0"
    expect write_bytes("bob", "", 1m).bytes() == "BYE idle\n"
  })
}

test "only a coordinator adds a role" {
  with_server(() => {
    expect send("ann", "ROLE porter") == "ERR not_coordinator"
    expect send("ann", "ROLES") == "OK 0"
  })
}

test "the server doesn't start with a bad list of staff" {
  with_server(() => {
    send_sigterm()
    since = checkpoint()
    start([
      each(
        "COORDINATORS=nobody",
        "COORDINATORS=",
        "TOKENS=cora:{token_of("a")},Al B:{token_of("b")}",
      ),
    ])
    expect since.exit_codes() == [2]
  })
}

// Restarts the server with these TOKENS, which give Ann this token. Returns false if it refuses
// them as a bad setting. Otherwise her LOGIN has to work.
fn takes_token(setting: Str, token: Str) -> Bool {
  send_sigterm()
  since = checkpoint()
  start(["TOKENS={setting}"])
  if since.exit_codes().is_empty() {
    expect send("ann-phone", "LOGIN {token}") == "OK ann"
    return true
  }

  expect since.exit_codes() == [2] and since.output() == "" and since.was_logged("TOKENS")
  expect not since.was_logged(token_of("cora")) and not since.was_logged(token.first_bytes(16))
  false
}

test "the server starts only with tokens that LOGIN can take" {
  (token, is_taken): (Text, Bool) = each(
    ("correct horse battery staple", false),
    ("a".repeat(1_019), false),
    ("a".repeat(16_384), false),
    ("a".repeat(1_018), true),
    ("correct:horse:battery:staple", true),
    ("córrect-hörse-battery-staple", true),
  )
  with_server(() => {
    expect takes_token("cora:{token_of("cora")},ann:{token}", token) == is_taken
  })
}

const token_pieces: List<Text> = [
  "x",
  ":",
  "é",
  "'",
  "\{",
  "}",
  "\\",
  "\u{a0}",
  " ",
  "\t",
  "\r",
  "\n",
  "\"",
  ",",
  "\u{7f}",
]

// **Rule 4.** The padding takes a token to either side of the longest that fits in a line.
test "whatever a token is, either LOGIN takes it or the server doesn't start" (
  picks: [u8; 2],
  padding: u8?,
  is_json: Bool,
) {
  set_time_limit(120s)
  pieces = picks.map(pick => token_pieces[pick % token_pieces.size])
  filler = "a".repeat(if padding is some(extra) { 990 + Int(extra % 16) } else { 0 })
  token = "a-secret-of-anns-own{pieces[0]}{filler}z{pieces[1]}"

  // A comma would end the token in a list of pairs.
  setting = if is_json or token.has(',') {
    "\{{json.encode(token_of("cora"))}: \"cora\", {json.encode(token)}: \"ann\"}"
  } else {
    "cora:{token_of("cora")},ann:{token}"
  }

  is_allowed = token.size <= 1_018
    and token.bytes.all(byte => byte > ' ' and byte != 0x7f)
    and (setting.starts_with("\{") or not token.has('"'))
  with_server(() => { expect takes_token(setting, token) == is_allowed })
}

test "roles survive a power failure" {
  with_server(() => {
    expect send("cora", "ROLE porter") == "OK"
    expect send("cora", "ROLE porter") == "ERR exists"
    cut_power()
    expect send("ann", "ROLES") == "OK 1\nporter -"
  })
}

test "a line that isn't a command closes the connection, and the lines after it aren't run" {
  with_server(() => {
    reply = write_bytes("cora", "HELLO\nROLE porter\n", 1s)
    expect reply.bytes() == "ERR unknown_command\n" and reply.is_closed()
    expect send("ann", "ROLES") == "OK 0"
  })
}

test "a line that's too long closes the connection" {
  with_server(() => {
    expect send("cora", "ROLE {"x".repeat(2_000)}") == "BYE line_too_long"
  })
}

test "a change that can't be saved isn't seen" {
  with_server(() => {
    set_disk_fault(:full)
    expect send("cora", "ROLE porter") == "ERR not_saved"
    expect send("ann", "ROLES") == "OK 0"

    set_disk_fault(:ok)
    expect send("cora", "ROLE porter") == "OK"
  })
}

test "a shutdown doesn't wait for an idle client" {
  with_server(() => {
    expect send("ann", "ROLES") == "OK 0"
    since = checkpoint()
    send_sigterm()
    expect since.exit_codes() == [0]
    expect checkpoint().at - since.at < 1000
  })
}

test "QUIT closes the connection" {
  with_server(() => {
    reply = write_bytes("ann", "QUIT\nROLES\n", 1s)
    expect reply.bytes() == "OK\n" and reply.is_closed()
  })
}

test "a watcher is told once of each item that's offered to them" {
  with_roster(ann_is_porter, () => {
    expect send("dee", "SEND porter clean ward-7") == "OK 1 ann"
    expect without_times(send("ann", "WATCH")) == "OK\n* ITEM 1 porter offered ann dee clean ward-7"
    expect send("bob", "WATCH") == "OK"

    expect send("dee", "SEND porter check ward-7") == "OK 2 ann"
    expect receive("ann") == "* ITEM 2 porter offered ann dee check ward-7"
    expect send("ann", "ACCEPT 1") == "OK"
    expect receive("ann", 3m) == "" and receive("bob") == ""
  })
}

test "an item is announced again when its due time changes, but not for a repeat of that" {
  with_roster([("pharmacist", "ann", "08:00", "16:00")], () => {
    expect send_at("09:00", "dee", "SEND pharmacist check ward-7") == "OK 1 ann"
    notice = "* ITEM 1 pharmacist offered ann dee {at("09:00")} check ward-7"
    expect send("ann", "WATCH") == "OK\n{notice}"
    for (word, ending) in [
      (at("09:30"), " BY {at("09:30")}"),
      (at("10:00"), " BY {at("10:00")}"),
      ("-", ""),
    ] {
      expect send("dee", "DUE 1 {word}") == "OK"
      expect write_bytes("ann", "", 1s).bytes() == "{notice}{ending}\n"
      expect send("dee", "DUE 1 {word}") == "OK" and receive("ann") == ""
    }
  })
}

test "the incoming person is told of the handover when their shift begins" {
  with_roster(ann_is_porter, () => {
    expect send("dee", "SEND porter clean ward-7") == "OK 1 ann"
    expect send("bob", "WATCH") == "OK"
    set_clock(harness.moment("08:00"))
    add_shift(("porter", "bob", "08:00:30", "16:00"))
    expect receive("bob", 28s) == ""
    expect receive("bob", 3s) == "* HANDOVER porter 1"
    expect without_times(send("bob", "HANDOVER porter"))
      == "OK 1 1\n1 porter offered ann dee clean ward-7"
  })
}

test "a watcher hears of a handover that comes from a swap, or from setting the clock" {
  with_roster(ann_is_porter, () => {
    add_shift(("porter", "bob", "13:00", "16:00"))
    expect send("dee", "SEND porter clean ward-7") == "OK 1 ann"
    expect send("bob", "WATCH") == "OK"
    if each(true, false) {
      expect send("cora", "SWAP 1 ann 2 bob") == "OK"
      expect receive("bob") == "* HANDOVER porter 1"
    } else {
      scenarios.move_clock(6h)
      expect receive("bob", 61s) == "* HANDOVER porter 1"
    }
  })
}

test "when the clock is set back a little, commands and queries agree on who is on duty" {
  with_roster(ann_is_porter, () => {
    add_shift(("porter", "bob", "07:59:50", "16:00"))
    scenarios.move_clock(-50s)
    expect send("dee", "ROLES") == "OK 1\nporter ann"
    expect send("dee", "SEND porter clean ward-7") == "OK 1 ann"
    expect statuses() == ["offered ann"]
    expect send("bob", "HANDOVER porter") == "ERR not_holder"
  })
}

test "a watcher that has sent half of a line is still told of a new item" {
  with_roster(ann_is_porter, () => {
    expect send("ann", "WATCH") == "OK"
    expect write_bytes("ann", "ROL", 1s).bytes() == ""
    expect send("dee", "SEND porter clean ward-7") == "OK 1 ann"
    expect receive("ann") == "* ITEM 1 porter offered ann dee clean ward-7"
    expect send("ann", "ES") == "OK 1\nporter ann"
  })
}

test "wherever a watcher's input pauses, it gets its replies, and the news of a save or a shift" {
  set_time_limit(120s)
  input = "WATCH\nREAD 9\r\nQUIT\r\n"
  pause_at = each("WATCH\n".size..input.size)
  with_roster(ann_is_porter, () => {
    expect send("dee", "SEND porter clean ward-7") == "OK 1 ann"
    set_clock(harness.moment("08:00"))
    add_shift(("porter", "bob", "08:00:10", "16:00"))
    (first, rest) = (input[..pause_at], input[pause_at..])
    replies = ["OK\n", "ERR no_such_item\n", "OK\n"]
    answered = first.count("\n")
    expect write_bytes("bob", first, 1s).bytes() == replies[..answered].join("")

    expect receive("bob", 11s) == "* HANDOVER porter 1"
    expect send("dee", "SEND porter check ward-7") == "OK 2 bob"
    expect receive("bob") == "* ITEM 2 porter offered bob dee check ward-7"
    expect write_bytes("bob", rest, 1s).bytes() == replies[answered..].join("")
  })
}

test "an unfinished line has the same limits, whether or not its client is watching" {
  with_server(() => {
    if each(false, true) { expect send("ann", "WATCH") == "OK" }
    longest = "ROLES".pad_end(1_024)
    match each("longest", "too long", "abandoned", "shutdown") {
      "longest" => {
        expect write_bytes("ann", "{longest}\r", 1s).bytes() == ""
        expect send("ann", "") == "OK 0"
      }
      "too long" => expect write_bytes("ann", "{longest}xx", 1s).bytes() == "BYE line_too_long\n"
      "abandoned" => {
        expect write_bytes("ann", "ROL", 29s).bytes() == ""
        expect receive("ann", 2s) == "BYE idle"
      }
      else => {
        expect write_bytes("ann", "ROL", 1s).bytes() == ""
        since = checkpoint()
        send_sigterm()
        expect since.exit_codes() == [0] and receive("ann") == "BYE shutting_down"
      }
    }
  })
}

test "a silent watcher stays connected, but doesn't hold up a shutdown" {
  with_server(() => {
    expect send("bob", "WATCH") == "OK"
    scenarios.wait(40m, jumps: 10)
    expect send("bob", "ROLES") == "OK 0"
    send_sigterm()
    expect receive("bob") == "BYE shutting_down"
  })
}

// Connects a person's pager, and returns the notices that its WATCH begins with.
fn start_pager(person: Str) -> Text {
  expect send("{person}-pager", "LOGIN {token_of(person)}") == "OK {person}"
  reply = without_times(send("{person}-pager", "WATCH"))
  expect reply.lines()[0] == "OK"
  reply.lines()[1..].join("\n")
}

// Has a watcher look and set its timer by the new clock. Returns the notices that this brings.
fn wake(connection: Str) -> Text {
  heard = without_times(send(connection, "READ 0"))
  expect heard.lines().has("ERR no_such_item")
  heard.lines().filter(line => line != "ERR no_such_item").join("\n")
}

// Nothing here waits for long, so a watcher that only heard at its next routine look would fail.
test "on a random history, each watcher is told at once of just what the model says" (seed: u32) {
  set_time_limit(120s)
  history = model.checked_history(seed, 72)
  with_server(() => {
    set_clock(model.moment_of(0))
    for request in harness.setup { expect send("cora", request) == "OK" }
    start_pagers()

    var hour = model.moment_of(0)
    for step in history {
      match step.event {
        :request(person, line, reply) => {
          // A target counts from the sent-at, and the model's items are sent just on the hour.
          if line.starts_with("SEND ") { set_clock(hour) }
          expect without_times(send(person, line)) == without_times(reply)
        }
        :clock_nears(moment) => set_clock(moment)
        :clock_reaches(moment) => {
          scenarios.wait(5s)
          hour = moment
        }
        :restart(everyone) => {
          restart_with(everyone)
          for person, _ in step.notices { scenarios.close("{person}-pager") }
        }
      }

      for person, expected in step.notices {
        heard = match step.event {
          :restart(_) => start_pager(person)
          :clock_nears(_) => wake("{person}-pager")
          else => receive("{person}-pager", 100ms)
        }

        expect heard == expected.join("\n")
      }
    }
  })
}

// ## Leavers

// At 10:00, Ann accepts Dee's item 1 and is then taken out of TOKENS.
fn ann_accepts_and_leaves() {
  expect send_at("10:00", "dee", "SEND pharmacist check ward-7") == "OK 1 ann"
  expect send("ann", "ACCEPT 1") == "OK"
  restart_with(["cora", "bob", "dee"])
}

test "a leaver's role passes to whoever else is on duty, who takes over their items" {
  with_roster(
    [("pharmacist", "bob", "08:00", "12:00"), ("pharmacist", "ann", "09:00", "16:00")],
    () => {
      ann_accepts_and_leaves()
      expect send("dee", "ROLES") == "OK 1\npharmacist bob"
      expect send_at("10:00", "dee", "GAPS 6") == "OK 1\npharmacist {at("12:00")} {at("16:00")}"
      left_behind = "1 pharmacist uncovered - dee {at("10:00")} check ward-7"
      for query in ["UNCOVERED", "READ 1", "SENT"] {
        expect send("dee", query) == "OK 1\n{left_behind}"
      }

      expect send("dee", "SEND pharmacist clean ward-7") == "OK 2 bob"
      expect without_times(send("bob", "WATCH"))
        == "OK\n* HANDOVER pharmacist 1\n* ITEM 2 pharmacist offered bob dee clean ward-7"
      expect send("bob", "HANDOVER pharmacist") == "OK 1 1\n{left_behind}"
      expect harness.summaries(send("bob", "CONFIRM pharmacist 1")) == ["1 accepted bob"]

      // Her shift is still stored.
      expect without_times(send("dee", "ROSTER pharmacist")) == "OK 2\n1 bob\n2 ann"
      expect send("cora", "SWAP 1 bob 2 ann") == "ERR no_such_person"
      expect send("cora", "CANCEL 2") == "OK"
    },
  )
}

test "a leaver's shift is a gap until they're put back, and then their items are theirs again" {
  with_roster([("pharmacist", "ann", "09:00", "16:00")], () => {
    ann_accepts_and_leaves()
    expect send("dee", "ROLES") == "OK 1\npharmacist -"
    expect send_at("10:00", "dee", "GAPS 6") == "OK 1\npharmacist {at("10:00")} {at("16:00")}"
    expect send("dee", "SEND pharmacist clean ward-7") == "OK 2 -"

    restart_with(all_staff)
    expect send_at("10:00", "dee", "GAPS 6") == "OK 0"
    expect harness.summaries(send("ann", "INBOX")) == ["1 accepted ann"]
    expect harness.summaries(send("dee", "UNCOVERED")) == ["2 uncovered -"]
    expect harness.summaries(send("ann", "HANDOVER pharmacist")) == ["2 uncovered -"]
  })
}

test "a leaver's shift keeps its role in use, and the items that they sent stay open" {
  with_roster([("pharmacist", "ann", "08:00", "16:00")], () => {
    expect send("cora", "ROLE porter") == "OK"
    expect send("ann", "SEND porter clean ward-7") == "OK 1 -"
    restart_with(["cora", "bob", "dee"])
    expect send("cora", "RETIRE pharmacist") == "ERR in_use"
    expect send("cora", shift_request(("porter", "ann", "08:00", "09:00"))) == "ERR no_such_person"
    expect without_times(send("dee", "UNCOVERED")) == "OK 1\n1 porter uncovered - ann clean ward-7"
  })
}

// ## Items that come back

// Skips to a time of day. The last minutes really pass, so that watchers' timers are set by then.
fn reach(clock: Str) {
  set_clock(harness.moment(clock) - 2m)
  scenarios.wait(2m)
}

// Ann watches from 08:00. She's offered two items at 09:00, and accepts just the first.
fn with_ann_due_back(scenario: fn()) {
  shifts = [
    ("pharmacist", "ann", "08:00", "16:00"),
    ("pharmacist", "bob", "16:00", "20:00"),
    ("pharmacist", "ann", "20:00", "23:00"),
  ]
  with_roster(shifts[..], () => {
    expect send("ann", "WATCH") == "OK"
    for (id, need) in [(1, "check"), (2, "clean")] {
      expect send_at("09:00", "dee", "SEND pharmacist {need} ward-7") == "OK {id} ann"
      expect receive("ann") == "* ITEM {id} pharmacist offered ann dee {need} ward-7"
    }

    expect send("ann", "ACCEPT 1") == "OK" and receive("ann") == ""
    reach("09:15")
    expect receive("ann") == "* CHASE unanswered 2 pharmacist offered ann dee clean ward-7"
    scenario()
  })
}

const returned_items: Text = """
  * ITEM 1 pharmacist accepted ann dee 2027-01-07T09:00:00Z check ward-7
  * ITEM 2 pharmacist offered ann dee 2027-01-07T09:00:00Z clean ward-7
  * CHASE unanswered 2 pharmacist offered ann dee 2027-01-07T09:00:00Z clean ward-7
  """

test "a watcher is told of the items that come back to them, whether or not they're accepted" {
  with_ann_due_back(() => {
    reach("16:00")
    expect receive("ann") == ""
    reach("20:00")
    expect write_bytes("ann", "", 1s).bytes() == "{returned_items}\n"
    expect send("ann", "HANDOVER pharmacist") == "OK 0 1"
    expect send("ann", "COMPLETE 1") == "OK"
  })
}

test "WATCH begins with the items that came back while the client was away" {
  with_ann_due_back(() => {
    reach("16:00")
    scenarios.close("ann")
    reach("20:30")
    sign_in("ann")
    expect send("ann", "WATCH") == "OK\n{returned_items}"
    reach("21:00")
    expect receive("ann") == ""
  })
}

test "items that were announced in a handover don't come back as notices of their own" {
  with_ann_due_back(() => {
    expect send_at("15:00", "bob", "WATCH") == "OK"
    reach("16:00")
    expect receive("bob") == "* HANDOVER pharmacist 2"
    expect harness.summaries(send("bob", "HANDOVER pharmacist"))
      == ["1 uncovered -", "2 uncovered -"]
    expect harness.summaries(send("bob", "CONFIRM pharmacist 1"))
      == ["1 accepted bob", "2 accepted bob"]
    reach("20:00")
    expect receive("ann") == "* HANDOVER pharmacist 2"
    expect receive("ann", 2m) == "" and receive("bob") == ""
  })
}

test "items don't come back to a watcher who works straight on into another shift" {
  with_roster(
    [("pharmacist", "ann", "08:00", "16:00"), ("pharmacist", "ann", "16:00", "20:00")],
    () => {
      expect send("ann", "WATCH") == "OK"
      expect send_at("09:00", "dee", "SEND pharmacist check ward-7") == "OK 1 ann"
      expect receive("ann") == "* ITEM 1 pharmacist offered ann dee check ward-7"
      expect send("ann", "ACCEPT 1") == "OK"
      reach("16:00")
      expect receive("ann", 2m) == ""
    },
  )
}

// ## Due times and chasing

const ann_then_bob: [Rostered] = [
  ("pharmacist", "ann", "08:00", "16:00"),
  ("pharmacist", "bob", "16:00", "23:00"),
]

// Gives everyone a pager, which has nothing to begin with.
fn start_pagers() {
  for person in all_staff { expect start_pager(person) == "" }
}

// Checks that these notices reach these people's pagers within a second, and that no others do.
fn expect_notices(expected: [(Str, Str)]) {
  heard = tasks.map(all_staff, person => write_bytes("{person}-pager", "", 1s).bytes().utf8_lossy())
  for index, person in all_staff {
    own = expected.filter(((to, _)) => to.words().has(person))
    expect heard[index] == own.map(((_, notice)) => "{notice}\n").join("")
  }
}

// Reaches a time of day, and checks that nobody is told anything in the seconds before it.
fn reach_quietly(clock: Str) {
  set_clock(harness.moment(clock) - 2s)
  for person in all_staff { expect wake("{person}-pager") == "" }
  expect_notices([])
  scenarios.wait(harness.moment(clock) - now())
}

test "a sender follows an item that goes unanswered, is accepted, is late and is completed" {
  with_roster(ann_then_bob, () => {
    start_pagers()
    rest = "ann dee {at("09:00")} check ward-7 BY {at("09:20")}"
    expect send_at("09:00", "dee", "SEND pharmacist check ward-7 WITHIN 20") == "OK 1 ann"
    expect_notices([("ann", "* ITEM 1 pharmacist offered {rest}")])
    set_clock(harness.moment("09:10") - 1s)
    for person in all_staff { expect send(person, "CHASE") == "OK 0" }
    reach_quietly("09:10")
    expect_notices([("ann cora dee", "* CHASE unanswered 1 pharmacist offered {rest}")])
    expect send("bob", "CHASE") == "OK 0"

    for _ in 0..2 { expect send_at("09:12", "ann", "ACCEPT 1") == "OK" }
    expect_notices([("dee", "* SENT 1 pharmacist accepted {rest}")])
    for person in all_staff { expect send(person, "CHASE") == "OK 0" }
    reach_quietly("09:20")
    expect_notices([("ann cora dee", "* CHASE late 1 pharmacist accepted {rest}")])

    expect send_at("09:25", "ann", "COMPLETE 1") == "OK"
    expect_notices([("dee", "* SENT 1 pharmacist completed {rest}")])
    for person in all_staff { expect send(person, "CHASE") == "OK 0" }
    expect send("dee", "DUE 1 {at("10:00")}") == "ERR already_completed"
  })
}

test "an item that's left at a shift change is chased, and its new holder is told that it's late" {
  with_roster(ann_then_bob, () => {
    start_pagers()
    rest = "dee {at("15:00")} check ward-7 BY {at("16:10")}"
    expect send_at("15:00", "dee", "SEND pharmacist check ward-7 BY {at("16:10")}") == "OK 1 ann"
    expect_notices([("ann", "* ITEM 1 pharmacist offered ann {rest}")])
    expect send("ann", "ACCEPT 1") == "OK"
    expect_notices([("dee", "* SENT 1 pharmacist accepted ann {rest}")])

    left = "1 pharmacist uncovered - {rest}"
    reach_quietly("16:00")
    expect_notices([("bob", "* HANDOVER pharmacist 1"), ("cora dee", "* CHASE uncovered {left}")])
    reach_quietly("16:10")
    expect_notices([("cora dee", "* CHASE late,uncovered {left}")])

    taken = "1 pharmacist accepted bob {rest}"
    expect send_at("16:15", "bob", "HANDOVER pharmacist") == "OK 1 1\n{left}"
    expect send("bob", "CONFIRM pharmacist 1") == "OK 1\n{taken}"
    expect_notices([("bob", "* CHASE late {taken}"), ("dee", "* SENT {taken}")])
    expect send("cora", "CHASE") == "OK 1\nlate {taken}"
  })
}

test "a coordinator hears once of their own item, and its due time goes over with it" {
  with_roster(ann_then_bob, () => {
    start_pagers()
    rest = "cora {at("15:50")} check ward-7"
    expect send_at("15:50", "cora", "SEND pharmacist check ward-7") == "OK 1 ann"
    expect_notices([("ann", "* ITEM 1 pharmacist offered ann {rest}")])
    reach_quietly("16:00")
    expect_notices([
      ("bob", "* HANDOVER pharmacist 1"),
      ("cora", "* CHASE uncovered 1 pharmacist uncovered - {rest}"),
    ])

    taken = "1 pharmacist accepted bob {rest} BY {at("17:00")}"
    expect send_at("16:06", "bob", "HANDOVER pharmacist").starts_with("OK 1 1\n")
    expect send("cora", "DUE 1 {at("17:00")}") == "OK"
    expect send("bob", "CONFIRM pharmacist 1") == "OK 1\n{taken}"
    expect_notices([("cora", "* SENT {taken}")])
    expect send("cora", "WATCH") == "OK"
  })
}

test "a watcher is told of each reason that an item gains, and again if it's lost and regained" {
  with_roster(ann_then_bob, () => {
    start_pagers()
    line = "1 pharmacist offered ann dee {at("09:00")} check ward-7"
    expect send_at("09:00", "dee", "SEND pharmacist check ward-7") == "OK 1 ann"
    expect_notices([("ann", "* ITEM {line}")])
    reach_quietly("09:15")
    expect_notices([("ann cora dee", "* CHASE unanswered {line}")])

    for (clock, due) in [("09:20", "09:30"), ("09:35", "10:00")] {
      expect send_at(clock, "dee", "DUE 1 {at(due)}") == "OK"
      expect_notices([("ann", "* ITEM {line} BY {at(due)}")])
      expect send("dee", "DUE 1 {at(due)}") == "OK"
      expect_notices([])
      expect send("cora", "CHASE") == "OK 1\nunanswered {line} BY {at(due)}"
      reach_quietly(due)
      expect_notices([("ann cora dee", "* CHASE late,unanswered {line} BY {at(due)}")])
    }

    expect send_at("10:05", "dee", "DUE 1 -") == "OK"
    expect_notices([("ann", "* ITEM {line}")])
  })
}

test "WATCH begins with what slipped while the server was down, and a leaver's items are chased" {
  with_roster(ann_then_bob, () => {
    expect send_at("09:00", "dee", "SEND pharmacist clean ward-7") == "OK 1 ann"
    expect send("dee", "SEND pharmacist check ward-7 WITHIN 5") == "OK 2 ann"
    set_clock(harness.moment("09:01"))
    scenarios.kill()
    set_clock(harness.moment("09:30"))
    start([])
    reconnect("ann")
    first = "dee {at("09:00")} clean ward-7"
    second = "dee {at("09:00")} check ward-7 BY {at("09:05")}"
    expect send("ann", "WATCH") == """
      OK
      * ITEM 2 pharmacist offered ann {second}
      * ITEM 1 pharmacist offered ann {first}
      * CHASE late,unanswered 2 pharmacist offered ann {second}
      * CHASE unanswered 1 pharmacist offered ann {first}
      """

    restart_with(["cora", "bob", "dee"])
    expect send("cora", "CHASE") == """
      OK 2
      late,uncovered 2 pharmacist uncovered - {second}
      uncovered 1 pharmacist uncovered - {first}
      """
  })
}

// That's enough items for a look to run on another thread.
test "with many items open, watchers are told of saves that race with their looks" {
  set_time_limit(120s)
  with_roster(ann_is_porter, () => {
    for request in ["ROLE cook", "CATALOG ADD stock soap"] { expect send("cora", request) == "OK" }
    batch = List.filled_by(101, index => "SEND porter bring ward-7 {index + 1} soap").join("\n")
    expect read_lines("dee", "{batch}\n", 101).count(reply => reply.starts_with("OK ")) == 101
    for person in ["cora", "dee"] { expect start_pager(person) == "" }

    requests = [("ann", "ACCEPT 7"), ("dee", "SEND cook clean ward-7"), ("cora-pager", "READ 0")]
    replies = race(requests)
    expect replies[..2] == ["OK", "OK 102 -"]
    chase = "* CHASE uncovered 102 cook uncovered - dee clean ward-7"
    heard = "{without_times(replies[2])}\n{receive("cora-pager")}"
    expect heard.lines().sorted() == [chase, "ERR no_such_item"]
    expect receive("dee-pager").lines().sorted()
      == [chase, "* SENT 7 porter accepted ann dee bring ward-7 7 soap"]

    send_sigterm()
    expect receive("cora-pager") == "BYE shutting_down"
  })
}

// The build before due times saved this at 09:00: Ann and Bob's shifts, and Dee's `check ward-7`.
const data_before_due_times = embed "../test/before-due-times/"

// Starts the server at this time of day, on the files that an older build saved.
fn with_saved_data(files: [(Str, [u8])], clock: Str, scenario: fn()) {
  scenarios.run(main, autostart: false, () => {
    for (name, bytes) in files { scenarios.write_file("data/{name}", bytes) }
    set_clock(harness.moment(clock))
    start(server_settings())
    for person in all_staff { sign_in(person) }
    scenario()
  })
}

test "an item that was saved before there were due times is chased, and can be given one" {
  line = "1 pharmacist offered ann dee {at("09:00")} check ward-7"
  with_saved_data(data_before_due_times, "09:20", () => {
    expect send("dee", "CHASE") == "OK 1\nunanswered {line}"
    expect send("dee", "DUE 1 {at("10:00")}") == "OK"
    cut_power()
    expect send("dee", "READ 1") == "OK 1\n{line} BY {at("10:00")}"
  })
}

// ## Targets

const two_roles: [Rostered] = [
  ("pharmacist", "ann", "08:00", "16:00"),
  ("porter", "bob", "08:00", "16:00"),
]

test "a TARGET is refused for its arguments, then its caller, then its role, and changes nothing" {
  with_roster(two_roles, () => {
    for (person, request, reason) in [
      ("bob", "TARGET porter 20", "not_coordinator"),
      ("bob", "TARGET porter -", "not_coordinator"),
      ("bob", "TARGET cook 20", "not_coordinator"),
      ("bob", "TARGET cook 0", "bad_arguments"),
      ("cora", "TARGET cook 20", "no_such_role"),
      ("cora", "TARGET cook -", "no_such_role"),
      ("cora", "TARGET porter 0", "bad_arguments"),
      ("cora", "TARGET porter 10081", "bad_arguments"),
      ("cora", "TARGET porter -20", "bad_arguments"),
      ("cora", "TARGET porter 20 20", "bad_arguments"),
      ("cora", "TARGET Porter -", "bad_arguments"),
      ("cora", "TARGET porter", "bad_arguments"),
      ("cora", "TARGETS porter", "bad_arguments"),
    ] {
      expect send(person, request) == "ERR {reason}"
    }

    expect send("cora", "TARGETS") == "OK 0"
  })
}

test "an item that's due by its role's target is announced and chased like any other" {
  with_roster(two_roles, () => {
    expect send("cora", "TARGET porter 20") == "OK"
    start_pagers()
    rest = "bob dee {at("09:00")} check ward-7 BY {at("09:20")}"
    expect send_at("09:00", "dee", "SEND porter check ward-7") == "OK 1 bob"
    expect_notices([("bob", "* ITEM 1 porter offered {rest}")])
    reach_quietly("09:10")
    expect_notices([("bob cora dee", "* CHASE unanswered 1 porter offered {rest}")])
    expect send_at("09:12", "bob", "ACCEPT 1") == "OK"
    expect_notices([("dee", "* SENT 1 porter accepted {rest}")])
    reach_quietly("09:20")
    expect_notices([("bob cora dee", "* CHASE late 1 porter accepted {rest}")])
  })
}

test "a sender moves or removes a target's due time, and a restart doesn't bring it back" {
  with_roster(two_roles, () => {
    expect send("cora", "TARGET porter 20") == "OK"
    expect send_at("09:00", "dee", "SEND porter check ward-7") == "OK 1 bob"
    expect send("bob", "ACCEPT 1") == "OK"
    listing = "OK 1\n1 porter accepted bob dee {at("09:00")} check ward-7"
    expect send("dee", "DUE 1 {at("10:00")}") == "OK"
    expect send("dee", "READ 1") == "{listing} BY {at("10:00")}"
    expect send("dee", "DUE 1 -") == "OK" and send("dee", "READ 1") == listing

    restart_with(all_staff)
    expect send_at("11:00", "dee", "READ 1") == listing and send("cora", "CHASE") == "OK 0"
  })
}

test "a target survives a crash, and applies when nobody is on duty" {
  with_roster(two_roles, () => {
    expect send("cora", "TARGET porter 20") == "OK"
    scenarios.kill()
    start([])
    reconnect("dee")
    expect send_at("17:00", "dee", "SEND porter check ward-7") == "OK 1 -"
    expect send("dee", "UNCOVERED")
      == "OK 1\n1 porter uncovered - dee {at("17:00")} check ward-7 BY {at("17:20")}"
  })
}

test "a SEND that races with a change of target is due by the old one or the new one" {
  with_roster(two_roles, () => {
    expect send_at("09:00", "cora", "TARGET porter 20") == "OK"
    requests = [("cora", "TARGET porter 60"), ("dee", "SEND porter check ward-7")]
    replies = race(requests)
    expect replies == ["OK", "OK 1 bob"] and send("dee", "TARGETS") == "OK 1\nporter 60"

    words = send("dee", "READ 1").lines()[1].words().list()
    expect time.parse(words[5]) is some(sent_at)
      and time.parse(words[9]) is some(due_at)
      and [20m, 60m].has(due_at - sent_at)
  })
}

// The build before targets saved this at 09:00: the two roles and their shifts, and Dee's
// `SEND porter check ward-7 WITHIN 60`.
const data_before_targets = embed "../test/before-targets/"

test "data that was saved before there were targets opens with none, and can be given one" {
  with_saved_data(data_before_targets, "09:05", () => {
    listing = "OK 1\n1 porter offered bob dee {at("09:00")} check ward-7 BY {at("10:00")}"
    expect send("cora", "TARGETS") == "OK 0" and send("cora", "READ 1") == listing
    expect send("cora", "TARGET porter 20") == "OK"
    cut_power()
    expect send("cora", "TARGETS") == "OK 1\nporter 20" and send("cora", "READ 1") == listing
  })
}

// ## Items that are taken over

const ann_overlaps_bob: [Rostered] = [
  ("pharmacist", "bob", "08:00", "16:00"),
  ("pharmacist", "ann", "15:30", "23:00"),
]

// At 15:00 the sender sends an item for each of these needs, and Bob's pager announces it.
fn offer_to_bob(sender: Str, needs: [Str]) {
  for index, need in needs {
    expect send_at("15:00", sender, "SEND pharmacist {need} ward-7") == "OK {index + 1} bob"
    line = "{index + 1} pharmacist offered bob {sender} {at("15:00")} {need} ward-7"
    expect_notices([("bob", "* ITEM {line}")])
  }
}

// Reaches a time of day, and drops the notices up to then, which mustn't have a `* TAKEN`.
fn reach_with_nothing_taken(clock: Str) {
  reach(clock)
  for person in all_staff { expect not wake("{person}-pager").contains("TAKEN") }
}

test "a watcher is told once of each item that's taken from them, whether offered or accepted" {
  with_roster(ann_overlaps_bob, () => {
    start_pagers()
    offer_to_bob("dee", ["check", "clean", "repair"])
    for id in [1, 3] { expect send("bob", "ACCEPT {id}") == "OK" }
    reach_with_nothing_taken("15:20")
    reach_quietly("15:30")
    expect_notices([("ann", "* HANDOVER pharmacist 3")])
    expect send("ann", "HANDOVER pharmacist").starts_with("OK 3 1\n")

    sent = "dee {at("15:00")}"
    expect send("bob", "COMPLETE 3") == "OK"
    expect_notices([("dee", "* SENT 3 pharmacist completed bob {sent} repair ward-7")])
    expect send("ann", "CONFIRM pharmacist 1").starts_with("OK 2\n")
    expect_notices([
      ("bob", "* TAKEN 1 pharmacist accepted ann {sent} check ward-7"),
      ("bob", "* TAKEN 2 pharmacist accepted ann {sent} clean ward-7"),
      ("dee", "* SENT 1 pharmacist accepted ann {sent} check ward-7"),
      ("dee", "* SENT 2 pharmacist accepted ann {sent} clean ward-7"),
    ])

    expect send("ann", "COMPLETE 1") == "OK"
    expect_notices([("dee", "* SENT 1 pharmacist completed ann {sent} check ward-7")])
    for connection in ["bob-pager", "bob"] { expect send(connection, "WATCH") == "OK" }
    expect_notices([])
  })
}

test "a watcher whose own item is taken from them gets TAKEN and then SENT" {
  with_roster(ann_overlaps_bob, () => {
    start_pagers()
    offer_to_bob("bob", ["check"])
    expect send("bob", "ACCEPT 1") == "OK"
    reach_with_nothing_taken("15:30")
    expect send("ann", "HANDOVER pharmacist").starts_with("OK 1 1\n")
    expect send("ann", "CONFIRM pharmacist 1").starts_with("OK 1\n")
    line = "1 pharmacist accepted ann bob {at("15:00")} check ward-7"
    expect_notices([("bob", "* TAKEN {line}"), ("bob", "* SENT {line}")])
  })
}

test "an item that was already uncovered brings no TAKEN" {
  with_roster(ann_overlaps_bob, () => {
    start_pagers()
    offer_to_bob("dee", ["check"])
    expect send("bob", "ACCEPT 1") == "OK"
    reach_with_nothing_taken("16:00")
    expect send_at("16:05", "ann", "HANDOVER pharmacist").starts_with("OK 1 1\n")
    expect send("ann", "CONFIRM pharmacist 1").starts_with("OK 1\n")
    expect_notices([("dee", "* SENT 1 pharmacist accepted ann dee {at("15:00")} check ward-7")])
  })
}

// ## Long rosters

test "a long roster hides no news of today's shifts" {
  with_roster([("pharmacist", "bob", "08:00", "16:00")], () => {
    for day in 1..=90 {
      hours = ["08:00", "16:00"].map(clock => time.format(harness.moment(clock) + 24h * day))
      expect send("cora", "SHIFT pharmacist bob {hours.join(" ")}") == "OK {day + 1}"
    }

    start_pagers()
    rest = "dee {at("09:00")} check ward-7"
    expect send_at("09:00", "dee", "SEND pharmacist check ward-7") == "OK 1 bob"
    expect_notices([("bob", "* ITEM 1 pharmacist offered bob {rest}")])
    expect send("bob", "ACCEPT 1") == "OK"
    expect_notices([("dee", "* SENT 1 pharmacist accepted bob {rest}")])

    expect send_at("09:10", "cora", "SHIFT pharmacist ann {at("10:00")} {at("12:00")}") == "OK 92"
    expect_notices([])
    expect send_at("09:20", "cora", "CANCEL 1") == "OK"
    expect_notices([("cora dee", "* CHASE uncovered 1 pharmacist uncovered - {rest}")])
    reach("10:00")
    expect_notices([("ann", "* HANDOVER pharmacist 1")])
  })
}

// Until midnight, no look reads Bob's shift or is woken by it.
test "a watcher is told on time of a shift that begins as the next day does" {
  with_roster([], () => {
    expect send("cora", "ROLE pharmacist") == "OK"
    expect send_at("23:59", "dee", "SEND pharmacist check ward-7") == "OK 1 -"
    scenarios.wait(30s)
    expect start_pager("bob") == ""
    start = harness.moment("00:00") + 24h + each(0s, 1s)
    hours = "{time.format(start)} {time.format(start + 8h)}"
    expect send("cora", "SHIFT pharmacist bob {hours}") == "OK 1"
    expect receive("bob-pager", start - now() - 100ms) == ""
    expect receive("bob-pager") == "* HANDOVER pharmacist 1"
  })
}

// ## Races and failures

// Ann has accepted item 1 and been offered item 2, and Bob has been shown both on list 1.
fn with_handover_list(scenario: fn()) {
  with_roster(ann_is_porter, () => {
    expect send("dee", "SEND porter clean ward-7") == "OK 1 ann"
    expect send("dee", "SEND porter check ward-7") == "OK 2 ann"
    expect send("ann", "ACCEPT 1") == "OK"
    add_shift(("porter", "bob", "07:59", "16:00"))
    expect send("bob", "HANDOVER porter").starts_with("OK 2 1\n")
    scenario()
  })
}

// Returns the status and the person of each of Dee's items, as in "offered ann".
fn statuses() -> List<Text> {
  reconnect("dee")
  send("dee", "SENT").lines()[1..].map(line => line.words().list()[2..4].join(" "))
}

test "a confirmation races with a completion and a new arrival" {
  with_handover_list(() => {
    requests = [
      ("bob", "CONFIRM porter 1"),
      ("ann", "COMPLETE 1"),
      ("dee", "SEND porter repair ward-7"),
    ]
    replies = race(requests)

    expect replies[2] == "OK 3 bob"
    if replies[1] == "OK" {
      expect replies[0].starts_with("OK 1\n2 ")
      expect statuses() == ["completed ann", "accepted bob", "offered bob"]
    } else {
      expect replies[1] == "ERR not_responsible" and replies[0].starts_with("OK 2\n1 ")
      expect statuses() == ["accepted bob", "accepted bob", "offered bob"]
    }
  })
}

test "when a confirmation races with a completion, the outgoing person is told of just what's taken" {
  with_handover_list(() => {
    expect start_pager("ann").lines().size == 2
    requests = [("bob", "CONFIRM porter 1"), ("ann", "COMPLETE 1")]
    replies = race(requests)

    lines = ["1 porter accepted bob dee clean ward-7", "2 porter accepted bob dee check ward-7"]
    taken = lines[if replies[1] == "OK" { 1 } else { 0 }..]
    expect receive("ann-pager") == taken.map(line => "* TAKEN {line}").join("\n")
  })
}

test "a WATCH that races with a confirmation hears of the handover or of its items, but not both" {
  with_handover_list(() => {
    expect send("pager", "LOGIN {token_of("bob")}") == "OK bob"
    requests = [("pager", "WATCH"), ("bob", "CONFIRM porter 1")]
    replies = race(requests)

    expect replies[1].starts_with("OK 2\n")
    items = ["1 porter accepted bob dee clean ward-7", "2 porter accepted bob dee check ward-7"]
    heard = without_times(replies[0])
    expect heard == "OK\n* HANDOVER porter 2" or heard == "OK\n* ITEM {items[0]}\n* ITEM {items[1]}"
    expect receive("pager", 2m) == ""
  })
}

test "a watcher is told of items that another device confirmed before the handover was announced" {
  with_roster(ann_is_porter, () => {
    add_shift(("porter", "bob", "13:00", "16:00"))
    expect send("dee", "SEND porter clean ward-7") == "OK 1 ann"
    expect start_pager("bob") == ""
    scenarios.move_clock(6h)  // The pager's timer doesn't notice this.
    expect send("bob", "HANDOVER porter").starts_with("OK 1 1\n")
    expect send("bob", "CONFIRM porter 1").starts_with("OK 1\n")
    expect receive("bob-pager") == "* ITEM 1 porter accepted bob dee clean ward-7"
  })
}

test "a request that's sent from two devices at once takes effect once" {
  with_handover_list(() => {
    (person, request, rejection) = each(
      ("bob", "CONFIRM porter 1", "already_confirmed"),
      ("ann", "COMPLETE 1", "already_completed"),
      ("dee", "SEND porter repair ward-7", "duplicate 3"),
      ("cora", "SWAP 1 ann 2 bob", "roster_changed"),
    )
    expect send("phone", "LOGIN {token_of(person)}") == "OK {person}"
    replies = race([(person, request), ("phone", request)]).sorted()
    expect replies[0] == "ERR {rejection}" and replies[1].starts_with("OK")
  })
}

// These run many times, each with a different fault inside `simulate`: a crash, a power loss, a
// full disk or a failed sync, at each write and sync in turn.
test "whatever fails, a handover moves all of its items or none, and an OK is kept" {
  with_handover_list(() => {
    reply = simulate(() => send("bob", "CONFIRM porter 1"))
    power_loss()
    start([])

    if statuses() == ["accepted bob", "accepted bob"] {
      expect reply != "ERR not_saved"
    } else {
      expect statuses() == ["accepted ann", "offered ann"] and not reply.starts_with("OK")

      // The list is still there to confirm.
      reconnect("bob")
      expect send("bob", "CONFIRM porter 1").starts_with("OK 2\n")
    }
  })
}

test "whatever fails, a message that's sent again is stored exactly once" {
  with_roster(ann_is_porter, () => {
    request = "SEND porter clean ward-7"
    first = simulate(() => send("dee", request))
    power_loss()
    start([])

    reconnect("dee")
    if send("dee", request) == "OK 1 ann" {
      expect not first.starts_with("OK")
    } else {
      expect first != "ERR not_saved"
    }

    expect statuses() == ["offered ann"]
  })
}

test "whatever fails, a message is stored if either of two devices is told that it is" {
  set_time_limit(120s)
  with_roster(ann_is_porter, () => {
    expect send("phone", "LOGIN {token_of("dee")}") == "OK dee"
    replies = simulate(
      () => tasks.map(["dee", "phone"], device => send(device, "SEND porter clean ward-7"))
    )
    power_loss()
    start([])

    if replies.has("OK 1 ann") or replies.has("ERR duplicate 1") {
      expect statuses() == ["offered ann"]
    }
  })
}

// All that can be seen of the stored data.
fn everything() -> Text {
  reconnect("dee")
  without_times(
    ["ROLES", "TARGETS", "CATALOG", "ROSTER porter", "SENT"]
      .map(query => send("dee", query))
      .join("\n")
  )
}

test "whatever fails, each other command is all or nothing, an OK is kept and a repeat is harmless" {
  set_time_limit(120s)
  with_handover_list(() => {
    expect send("cora", "ROLE cook") == "OK"
    (person, request) = each(
      ("ann", "ACCEPT 2"),
      ("ann", "COMPLETE 1"),
      ("dee", "DUE 1 {at("09:00")}"),
      ("cora", shift_request(("porter", "cy", "09:00", "10:00"))),
      ("cora", "SWAP 1 ann 2 bob"),
      ("cora", "CANCEL 1"),
      ("cora", "ROLE nurse"),
      ("cora", "RETIRE cook"),
      ("cora", "TARGET porter 20"),
      ("cora", "CATALOG ADD stock saline"),
      ("cora", "CATALOG REMOVE ward-7"),
    )
    at_first = everything()
    reply = simulate(() => send(person, request))
    power_loss()
    start([])
    recovered = everything()

    reconnect(person)
    _ = send(person, request)
    at_last = everything()
    expect at_last != at_first
    if recovered == at_first {
      expect not reply.starts_with("OK")
    } else {
      expect recovered == at_last and reply != "ERR not_saved"
    }
  })
}

// Reads through pauses, but gives up long before a watcher's routine look.
fn read_lines(connection: Str, input: Str, count: Int) -> List<Text> {
  reply = scenarios.write_bytes_until(
    connection,
    input,
    5s,
    so_far => so_far.bytes().count(byte => byte == '\n') >= count,
  )
  reply.bytes().utf8_lossy().lines().map(line => "{line}")
}

test "a watcher that stops reading holds nobody up, and then hears of every item at once" {
  with_roster(ann_is_porter, () => {
    // These notices are well over the 64 KB that a connection can hold.
    (room, goods) = ("r".repeat(40), "g".repeat(40))
    for entry in ["room {room}", "stock {goods}"] {
      expect send("cora", "CATALOG ADD {entry}") == "OK"
    }

    expect send("ann", "WATCH") == "OK"
    batch = List.filled_by(200, index => "SEND porter bring {room} {index + 1} {goods}").join("\n")
    for sender in ["cora", "bob", "cy", "dee"] {
      expect read_lines(sender, "{batch}\n", 200).count(reply => reply.starts_with("OK ")) == 200
    }

    heard = read_lines("ann", "", 800).map(line => line.words().list()[..3].join(" "))
    expect heard == List.filled_by(800, index => "* ITEM {index + 1}")
  })
}

test "replies and notices don't wait for the saves of the requests behind them" {
  with_roster(ann_is_porter, () => {
    expect send("dee", "SEND porter clean ward-7") == "OK 1 ann"
    set_disk_fault(:slow(5s))
    batch = "WATCH\nACCEPT 1\nCOMPLETE 1\n"
    expect without_times(write_bytes("ann", batch, 1s).bytes().utf8_lossy())
      == "OK\n* ITEM 1 porter offered ann dee clean ward-7"
    for _ in 0..2 { expect receive("ann", 1m) == "OK" }
  })
}

test "a shift that ends while the server is down leaves its items uncovered" {
  with_roster(ann_is_porter, () => {
    expect send("dee", "SEND porter clean ward-7") == "OK 1 ann"
    power_loss()
    scenarios.move_clock(1h)
    start([])
    expect statuses() == ["uncovered -"]
  })
}
