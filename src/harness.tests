// Runs requests on a plain State, as talk.stet does, but with no network or disk.
import time
import ./commands
import ./context { Context }
import ./names { Everyone, Name }
import ./protocol
import ./state { State }

// Cora is the coordinator.
pub data Hospital {
  state: State = State {},
  everyone: Everyone = Frozen.of(Set.of<Text>(["cora", "ann", "bob", "cy", "dee"])),
  now: Moment = moment("08:00"),
}

// Writes out a time of day, such as "15:30" or "15:30:10", on the day of the tests.
pub fn at(clock: Str) -> Text {
  "2027-01-07T{clock}{if clock.count(":") == 1 { ":00" } else { "" }}Z"
}

pub fn moment(clock: Str) -> Moment { time.parse(at(clock)) else panic("that isn't a time") }

pub fn without_times(reply: Str) -> Text {
  reply.lines()
    .map(line => line.words().filter(word => not word.ends_with("Z")).join(" "))
    .join("\n")
}

pub fn Hospital.set_clock(edit self, clock: Str) { @now = moment(clock) }

pub fn Hospital.context_of(self, person: Name) -> Context {
  Context { person, is_coordinator: person == "cora", everyone: @everyone, now: @now }
}

pub fn Hospital.ask(edit self, person: Name, line: Str) -> Text {
  var draft = copy @state
  reply = respond(edit draft, @context_of(person), line) catch reason {
    return "ERR {reason.words()}"
  }

  @state = draft
  reply
}

pub fn Hospital.list(edit self, person: Name, line: Str) -> List<Text> {
  summaries(@ask(person, line))
}

// Returns the ID, the status and the person of each item in a listing, as in "1 offered ann".
pub fn summaries(reply: Str) -> List<Text> {
  expect reply.starts_with("OK ")
  reply.lines()[1..].map(item_line => {
    words = item_line.words().list()
    "{words[0]} {words[2]} {words[3]}"
  })
}

fn respond(edit state: State, context: Context, line: Str) -> Text {
  match protocol.parse(line) {
    :query(query) => commands.answer(state, context, query)
    :command(command) => commands.run(edit state, context, command)
    :watch | :quit => panic("that needs a connection")
  }
}

pub const setup: List<Text> = [
  "ROLE pharmacist",
  "ROLE porter",
  "CATALOG ADD room ward-7",
  "CATALOG ADD stock saline",
  "CATALOG ADD equipment pump",
]

// Makes a hospital with two roles and a small catalog. Each shift is a pharmacist's name and hours.
pub fn with_shifts(shifts: [(Str, Str, Str)]) -> Hospital {
  var hospital = Hospital {}
  for line in setup { expect hospital.ask("cora", line) == "OK" }

  for index, (person, start, end) in shifts {
    reply = hospital.ask("cora", "SHIFT pharmacist {person} {at(start)} {at(end)}")
    expect reply == "OK {index + 1}"
  }

  hospital
}

// It's 09:00. The only role is the porter, which Bob holds from 08:00 to 16:00 as shift 1.
pub fn with_bob_as_porter() -> Hospital {
  var hospital = Hospital { now: moment("09:00") }
  for line in ["ROLE porter", "CATALOG ADD room ward-7"] {
    expect hospital.ask("cora", line) == "OK"
  }

  expect hospital.ask("cora", "SHIFT porter bob {at("08:00")} {at("16:00")}") == "OK 1"
  hospital
}
