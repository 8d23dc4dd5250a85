// Compares the server with a plain model, which is written from SPEC.md and README.md alone. The
// model counts whole hours, and finds everything by looking through lists.
import random
import time
import ./harness { Hospital, summaries }
import ./names { Name }
import ./notices { View }
import ./replies

const people: List<Name> = ["ann", "bob", "cy"]
const roles: List<Text> = ["pharmacist", "porter"]

data ModelShift { role: Text, person: Name, start: Int, end: Int, is_canceled: Bool = false }

data ModelItem {
  role: Text,
  owner: Name?,
  sent_hour: Int,
  due_hour: Int?,
  is_accepted: Bool = false,
  is_done: Bool = false,
  confirmed_due_hour: Int? = none,  // its due time when it was last taken over
  events: Int = 0,                  // how often it has been accepted, taken over or completed
  taken_from: List<Name> = [],      // each person whose inbox a CONFIRM took it out of
}

fn ModelItem.times_taken_from(self, person: Name) -> Int {
  @taken_from.count(name => name == person)
}

data ModelList { id: Int, to: Name, items: List<Int>, is_confirmed: Bool = false }

// The ID of a shift or an item is its position plus one.
data Model {
  hour: Int = 0,
  is_hour_ending: Bool = false,  // It's the last seconds of the hour.
  leavers: List<Name> = [],      // those who are out of TOKENS
  shifts: List<ModelShift> = [],
  items: List<ModelItem> = [],
  lists: Map<Text, ModelList> = Map(),
  list_count: Int = 0,
  target_hours: Map<Text, Int> = Map(),  // by role
}

fn Model.staff(self) -> List<Name> { people.filter(person => not @leavers.has(person)) }

fn Model.everyone(self) -> List<Name> { @staff() + ["cora", "dee"] }

fn Model.on_duty(self, role: Str, hour: Int) -> List<ModelShift> {
  @shifts
    .filter(shift => not shift.is_canceled and not @leavers.has(shift.person))
    .filter(shift => shift.role == role and shift.start <= hour < shift.end)
}

fn Model.holder(self, role: Str) -> Name? {
  @on_duty(role, @hour).sorted_by(shift => shift.start).last()?.person
}

fn Model.responsible(self, item: ModelItem) -> Name? {
  if @on_duty(item.role, @hour).any(shift => item.owner == shift.person) {
    item.owner
  } else {
    none
  }
}

fn Model.open_ids(self, matches: fn(ModelItem) -> Bool) -> List<Int> {
  List
    .filled_by(@items.size, index => index + 1)
    .filter(id => not @items[id - 1].is_done and matches(@items[id - 1]))
}

fn Model.describe(self, ids: [Int]) -> List<Text> {
  ids.map(id => {
    item = @items[id - 1]
    if item.is_done { return "{id} completed {item.owner else "-"}" }
    person = @responsible(item) else return "{id} uncovered -"
    "{id} {if item.is_accepted { "accepted" } else { "offered" }} {person}"
  })
}

fn Model.has_shift(self, index: Int) -> Bool {
  not @shifts[index].is_canceled and @hour < @shifts[index].end
}

// The next `hours` hours, as the lines of a reply to GAPS.
fn Model.gaps(self, role: Str, hours: Int) -> List<Text> {
  List
    .filled_by(hours, offset => @hour + offset)
    .split_where(hour => not @on_duty(role, hour).is_empty())
    .filter(run => not run.is_empty())
    .map(run => "{role} {time_of(run[0])} {time_of(run[run.size - 1] + 1)}")
}

// The lines of a reply to ROSTER.
fn Model.roster(self, role: Str) -> List<Text> {
  List
    .filled_by(@shifts.size, index => index)
    .filter(index => @has_shift(index) and @shifts[index].role == role)
    .sorted_by(index => @shifts[index].start)
    .map(index => {
      shift = @shifts[index]
      "{index + 1} {shift.person} {time_of(shift.start)} {time_of(shift.end)}"
    })
}

fn Model.by_due_time(self, matches: fn(ModelItem) -> Bool) -> List<Int> {
  @open_ids(matches).sorted_by(id => @items[id - 1].due_hour else Int.max_value())
}

fn Model.inbox(self, person: Name) -> List<Int> {
  @by_due_time(item => @responsible(item) == person)
}

// An item's line, without its times.
fn Model.line(self, id: Int) -> Text {
  item = @items[id - 1]
  status = @describe([id])[0].trim_prefix("{id} ")
  ending = if item.due_hour is none { "" } else { " BY" }
  "{id} {item.role} {status} dee bring ward-7 {id} saline{ending}"
}

// Items are sent on the hour, so an offer is unanswered by the end of that hour.
fn Model.reasons(self, item: ModelItem) -> List<Text> {
  var reasons = List<Text>()
  if item.due_hour is some(hour) and hour <= @hour { reasons.push("late") }
  if @responsible(item) is none {
    reasons.push("uncovered")
  } else if not item.is_accepted and (item.sent_hour < @hour or @is_hour_ending) {
    reasons.push("unanswered")
  }

  reasons
}

// Cora is the coordinator, and Dee sends every item.
fn Model.chased(self, person: Name) -> List<Int> {
  @by_due_time(
    item => not @reasons(item).is_empty()
      and (person == "cora" or person == "dee" or @responsible(item) == person)
  )
}

fn Model.chase_line(self, id: Int) -> Text { "{@reasons(@items[id - 1]).join(",")} {@line(id)}" }

// The items that a person should take over in a role.
fn Model.to_take_over(self, person: Name, role: Str) -> List<Int> {
  @open_ids(item => @holder(role) == person and item.role == role and item.owner != person)
}

// What a person is told, if they were last told how things stood in `earlier`.
fn Model.notices(self, earlier: Model, person: Name) -> List<Text> {
  var lines = List<Text>()
  for role in roles {
    ids = @to_take_over(person, role)
    if ids.any(id => not earlier.to_take_over(person, role).has(id)) {
      lines.push("* HANDOVER {role} {ids.size}")
    }
  }

  for id in @inbox(person) {
    item = @items[id - 1]
    if earlier.inbox(person).has(id) and earlier.items[id - 1].due_hour == item.due_hour {
      continue
    }

    if earlier.to_take_over(person, item.role).has(id)
        and item.confirmed_due_hour == item.due_hour {
      continue
    }

    lines.push("* ITEM {@line(id)}")
  }

  for index, item in @items {
    taken_earlier = earlier.items.get(index).map(was => was.times_taken_from(person)) else 0
    if item.times_taken_from(person) > taken_earlier { lines.push("* TAKEN {@line(index + 1)}") }
  }

  for index, item in @items {
    if person == "dee" and item.events > (earlier.items.get(index)?.events else 0) {
      lines.push("* SENT {@line(index + 1)}")
    }
  }

  was_chased = earlier.chased(person)
  for id in @chased(person) {
    if not was_chased.has(id) or @gained_reason(earlier, id) {
      lines.push("* CHASE {@chase_line(id)}")
    }
  }

  lines
}

// What a new watcher counts as having been told: nothing is waiting, and no item has moved on.
fn Model.at_watch(self) -> Model {
  Model { items: @items.map(item => ModelItem { ..item, is_done: true }) }
}

fn Model.gained_reason(self, earlier: Model, id: Int) -> Bool {
  (was, item) = (earlier.items[id - 1], @items[id - 1])

  // A due time is set in the future, so an item whose due time was moved stopped being late.
  kept = earlier.reasons(was).filter(reason => reason != "late" or was.due_hour == item.due_hour)
  @reasons(item).any(reason => not kept.has(reason))
}

// A history begins in the evening, so that most go past midnight.
pub fn moment_of(hour: Int) -> Moment { harness.moment("21:00") + 1h * hour }

fn time_of(hour: Int) -> Text { time.format(moment_of(hour)).replace(".000", "") }

// A connection that has sent WATCH. `seen` is the model as it was at the last look.
data Watcher {
  person: Name,
  is_slow: Bool,
  announced: View,
  seen: Model,
  heard_of: Set<Int> = Set(),  // the items in its notices, until they stop being its concern
}

// Rule 8, judged by the notices that were sent, and not by those that the model expects.
fn Watcher.check_inbox_is_known(edit self, model: Model, lines: Str) {
  for line in lines.lines() {
    match line.words().list()[..] {
      ["*", "ITEM", id, ..] => _ = @heard_of.add(id.to_int() else panic("that isn't an ID"))
      ["*", "HANDOVER", role, _] => @heard_of.extend(model.to_take_over(@person, role))
      ["*", "TAKEN" | "SENT" | "CHASE", ..] => {}
      else => panic("that isn't a notice")
    }
  }

  inbox = model.inbox(@person)
  expect inbox.all(id => @heard_of.has(id))
  concerns = inbox + roles.flat_map(role => model.to_take_over(@person, role))
  @heard_of.retain(id => concerns.has(id))
}

pub type Event =
  | request(person: Name, line: Text, reply: Text)
  | clock_nears(Moment)
  | clock_reaches(Moment)
  | restart(everyone: List<Text>)

// Something that happened, and what it should bring to each person who is watching.
pub data Step { event: Event, notices: Map<Name, List<Text>> }

// A server and its model, which take the same random steps.
data Trial {
  hospital: Hospital,
  model: Model = Model {},
  watchers: List<Watcher>,
  rng: random.Rng,
  event: Event? = none,  // what the latest step did
}

fn Trial.new(seed: u32) -> Trial {
  hospital = Hospital { ..harness.with_shifts([]), now: moment_of(0) }
  Trial { hospital, watchers: new_watchers(hospital, Model {}), rng: random.new(seed) }
}

fn new_watchers(hospital: Hospital, model: Model) -> List<Watcher> {
  model.everyone().flat_map(person => [false, true].map(is_slow => Watcher {
    person,
    is_slow,
    announced: notices.begin(hospital.state, person, none),
    seen: model.at_watch(),
  }))
}

fn Trial.ask(edit self, person: Name, line: Str) -> Text {
  reply = @hospital.ask(person, line)
  @event = :request(person, line, reply)
  reply
}

fn Trial.check(edit self, person: Name, line: Str, is_allowed: Bool) -> Bool {
  expect @ask(person, line).starts_with("OK") == is_allowed
  is_allowed
}

// Picks the likely person most of the time, so that commands often succeed.
fn Trial.pick_person(edit self, likely: Name?) -> Name {
  if likely is some(person) and @rng.below(4) > 0 { person } else { people[@rng.below(3)] }
}

// A leaver can't send a request, so Dee sends it.
fn Trial.pick_caller(edit self, likely: Name?) -> Name {
  person = @pick_person(likely)
  if @model.leavers.has(person) { "dee" } else { person }
}

// Picks one of the last few of `count` positions.
fn Trial.pick_recent(edit self, count: Int) -> Int { count - 1 - @rng.below(min(count, 5)) }

fn Trial.add_shift(edit self, role: Text, start: Int) {
  shift = ModelShift { role, person: @pick_person(none), start, end: start + 1 + @rng.below(5) }
  line = "SHIFT {role} {shift.person} {time_of(shift.start)} {time_of(shift.end)}"
  is_allowed =
    shift.end > @model.hour and not @model.shifts.has(shift) and @model.staff().has(shift.person)
  if @check("cora", line, is_allowed) { @model.shifts.push(shift) }
}

fn Trial.cancel(edit self) {
  index = @pick_recent(@model.shifts.size)
  if @check("cora", "CANCEL {index + 1}", @model.has_shift(index)) {
    @model.shifts[index].is_canceled = true
  }
}

fn Trial.swap(edit self) {
  (a, b) = (@pick_recent(@model.shifts.size), @pick_recent(@model.shifts.size))
  (first, second) = (copy @model.shifts[a].person, copy @model.shifts[b].person)
  var swapped = copy @model.shifts
  swapped[a].person = second
  swapped[b].person = first
  is_allowed = @model.has_shift(a)
    and @model.has_shift(b)
    and first != second
    and [first, second].all(person => @model.staff().has(person))
    and [a, b].all(index => swapped.count(shift => shift == swapped[index]) == 1)
  if @check("cora", "SWAP {a + 1} {first} {b + 1} {second}", is_allowed) { @model.shifts = swapped }
}

fn Trial.pick_due_hour(edit self) -> Int? {
  if @rng.below(3) == 0 { none } else { @model.hour + 1 + @rng.below(3) }
}

fn Trial.send(edit self, role: Text) {
  owner = @model.holder(role)
  given_hour = @pick_due_hour()
  due_hour = given_hour else @model.target_hours.get(role).map(hours => @model.hour + hours)
  @model.items.push(ModelItem { role, owner, sent_hour: @model.hour, due_hour })
  id = @model.items.size
  ending = if given_hour is some(hour) { " BY {time_of(hour)}" } else { "" }
  expect @ask("dee", "SEND {role} bring ward-7 {id} saline{ending}") == "OK {id} {owner else "-"}"
}

fn Trial.set_target(edit self, role: Text) {
  person = @pick_caller("cora")
  hours = @rng.below(3)
  line = "TARGET {role} {if hours == 0 { "-" } else { "{hours * 60}" }}"
  if not @check(person, line, person == "cora") { return }
  if hours == 0 {
    _ = @model.target_hours.swap_remove(role)
  } else {
    @model.target_hours[role] = hours
  }
}

fn Trial.set_due(edit self) {
  index = @pick_recent(@model.items.size)
  person = @pick_caller("dee")
  due_hour = @pick_due_hour()
  line = "DUE {index + 1} {due_hour.map(time_of) else "-"}"
  if @check(person, line, person == "dee" and not @model.items[index].is_done) {
    @model.items[index].due_hour = due_hour
  }
}

fn Trial.work_on_item(edit self) {
  index = @pick_recent(@model.items.size)
  item = copy @model.items[index]
  person = @pick_caller(copy item.owner)
  is_theirs = not item.is_done and @model.responsible(item) == person
  match @rng.below(3) {
    0 => expect summaries(@ask(person, "READ {index + 1}")) == @model.describe([index + 1])
    1 => if @check(person, "ACCEPT {index + 1}", is_theirs) {
      if not item.is_accepted { @model.items[index].events += 1 }
      @model.items[index].is_accepted = true
    }
    else => if @check(person, "COMPLETE {index + 1}", is_theirs and item.is_accepted) {
      @model.items[index].events += 1
      @model.items[index].is_done = true
    }
  }
}

fn Trial.prepare(edit self, role: Text) {
  person = @pick_caller(@model.holder(role))
  if @model.holder(role) != person {
    expect @ask(person, "HANDOVER {role}") == "ERR not_holder"
    return
  }

  ids = @model.to_take_over(person, role)
  expect summaries(@ask(person, "HANDOVER {role}")) == @model.describe(ids)
  if @model.lists.get(role) is some(list)
      and list == ModelList { id: list.id, to: person, items: ids } {
    return
  }

  @model.list_count += 1
  @model.lists[role] = ModelList { id: @model.list_count, to: person, items: ids }
}

fn Trial.confirm(edit self, role: Text) {
  list = copy (@model.lists.get(role) else return)
  person = @pick_caller(copy list.to)
  id = if @rng.below(5) == 0 { list.id - 1 } else { list.id }
  is_allowed =
    id == list.id and person == list.to and @model.holder(role) == person and not list.is_confirmed
  if not is_allowed {
    _ = @check(person, "CONFIRM {role} {id}", false)
    return
  }

  @model.lists[role] = ModelList { ..list, is_confirmed: true }
  moved = list.items.filter(item_id => not @model.items[item_id - 1].is_done)
  for item_id in moved {
    outgoing = @model.responsible(@model.items[item_id - 1])
    edit item = @model.items[item_id - 1]
    if outgoing is some(name) { item.taken_from.push(name) }
    item.owner = person
    item.is_accepted = true
    item.confirmed_due_hour = item.due_hour
    item.events += 1
  }

  expect summaries(@ask(person, "CONFIRM {role} {id}")) == @model.describe(moved)
}

// Few histories would otherwise have a CONFIRM while the outgoing person is still on duty.
fn Trial.work_toward_takeover(edit self, role: Text) {
  holder = @model.holder(role) else return @add_shift(role, @model.hour)
  if @model.lists.get(role) is some(list) and list.to == holder and not list.is_confirmed {
    @confirm(role)
  } else if not @model.to_take_over(holder, role).is_empty() {
    @prepare(role)
  } else if @model.open_ids(item => item.role == role).is_empty() {
    @send(role)
  } else {
    @add_shift(role, @model.hour)
  }
}

// Takes people out of TOKENS or puts them back. Each watcher then connects afresh.
fn Trial.restart(edit self) {
  @model.leavers = []
  var everyone: List<Text> = ["cora", "dee"]
  for person in people {
    if @rng.below(4) == 0 { @model.leavers.push(person) } else { everyone.push(person) }
  }

  @hospital.everyone = Frozen.of(Set.of(everyone))
  @watchers = new_watchers(@hospital, @model)
  @event = :restart(everyone)
}

fn Trial.step(edit self) {
  role = roles[@rng.below(2)]
  match @rng.below(30) {
    0..=2 => @add_shift(role, @model.hour - 1 + @rng.below(4))
    3 => if not @model.shifts.is_empty() { @cancel() }
    4 => if not @model.shifts.is_empty() { @swap() }
    5..=7 => @send(role)
    8..=11 => if not @model.items.is_empty() { @work_on_item() }
    12..=14 => @prepare(role)
    15..=17 => @confirm(role)
    18 => @restart()
    19..=20 => if not @model.items.is_empty() { @set_due() }
    21..=22 => @set_target(role)
    23..=27 => @work_toward_takeover(role)
    else => {
      @model.is_hour_ending = true
      @hospital.now = moment_of(@model.hour + 1) - 5s
      @event = :clock_nears(@hospital.now)
    }
  }
}

fn Trial.begin_hour(edit self) {
  @model.is_hour_ending = false
  @model.hour += 1
  @hospital.now = moment_of(@model.hour)
  @event = :clock_reaches(@hospital.now)
}

fn Trial.compare(edit self) {
  model = @model
  var listed = @hospital.list("dee", "UNCOVERED")
  expect listed == model.describe(model.by_due_time(item => model.responsible(item) is none))
  for person in model.staff() {
    inbox = @hospital.list(person, "INBOX")
    expect inbox == model.describe(model.inbox(person))
    listed += inbox
  }

  // Between them, those lists have each open item once.
  expect listed.sorted() == model.describe(model.open_ids(_ => true)).sorted()

  for person in model.everyone() {
    chased = model.chased(person).map(id => model.chase_line(id))
    expect harness.without_times(@hospital.ask(person, "CHASE")) == replies.listing(chased)
  }

  every_id = List.filled_by(model.items.size, index => index + 1)
  expect @hospital.list("dee", "SENT") == model.describe(every_id)
  expect @lines("ROLES") == roles.map(role => "{role} {model.holder(role) else "-"}")
  expect @lines("TARGETS")
    == roles.filter_map(role => model.target_hours.get(role).map(hours => "{role} {hours * 60}"))
  for role in roles {
    expect @lines("ROSTER {role}") == model.roster(role)
    expect @lines("GAPS 6 {role}") == model.gaps(role, 6)
  }

  all_gaps = roles.flat_map(role => model.gaps(role, 6))
  expect @lines("GAPS 6") == all_gaps.sorted_by(line => "{line.words().list()[1]}")
}

// Returns the lines of a listing, once their count has been checked.
fn Trial.lines(edit self, query: Str) -> List<Text> {
  reply = @hospital.ask("dee", query)
  lines = reply.lines()
  expect lines[0] == "OK {lines.size - 1}"
  lines[1..].map(line => "{line}")
}

// A slow watcher misses some states, as a client does that isn't reading.
fn Trial.compare_notices(edit self) {
  for edit watcher in @watchers {
    if watcher.is_slow and @rng.below(6) > 0 { continue }
    context = @hospital.context_of(watcher.person)
    (view, told) = notices.catch_up(@hospital.state, context, watcher.announced)
    watcher.announced = view
    lines = harness.without_times(replies.notice_lines(told))
    watcher.check_inbox_is_known(@model, lines)
    expect lines == @model.notices(watcher.seen, watcher.person).join("\n")
    watcher.seen = @model
  }
}

// Takes random steps, and compares the server with the model after each one.
pub fn checked_history(seed: u32, steps: Int) -> List<Step> {
  var trial = Trial(seed), history = List<Step>()
  var steps_left = steps
  while steps_left > 0 {
    earlier = copy trial.model
    if trial.model.is_hour_ending { trial.begin_hour() } else { trial.step() }

    // The end of an hour is half of a step, and the model has no gaps for it.
    if not trial.model.is_hour_ending {
      trial.compare()
      steps_left -= 1
    }

    trial.compare_notices()
    if replace(edit trial.event, none) is some(event) {
      seen = if event is :restart(_) { trial.model.at_watch() } else { earlier }
      told = Map.of(trial.model.everyone(), person => (person, trial.model.notices(seen, person)))
      history.push(Step { event, notices: told })
    }
  }

  history
}
