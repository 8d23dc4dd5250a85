// Parses a line into a request. README.md lists the commands.
import time
import ./items { Count, Deadline, Duty, Goods, Minutes, Need }
import ./names { HandoverId, ItemId, Name, ShiftId }
import ./rejection { Rejection }
import ./roster { Shift }
import ./scheduling { Side }
import ./state { Kind }

pub const max_line_size = 1_024

pub type Request = query(Query) | command(Command) | watch | quit

// A query only reads.
pub type Query =
  | roles
  | targets
  | roster(role: Name)
  | gaps(hours: Hours, role: Name?)
  | catalog
  | inbox
  | uncovered
  | chase
  | read(ItemId)
  | sent

pub type Hours = Int where 1 <= it <= 366 * 24

pub type Command =
  | admin(AdminCommand)
  | send(role: Name, duty: Duty, deadline: Deadline?)
  | set_due(id: ItemId, due_at: Moment?)
  | accept(ItemId)
  | complete(ItemId)
  | prepare_handover(role: Name)
  | confirm_handover(role: Name, list: HandoverId)

// These are for coordinators.
pub type AdminCommand =
  | add_role(role: Name)
  | retire_role(role: Name)
  | set_target(role: Name, target: Minutes?)
  | add_shift(Shift)
  | cancel_shift(ShiftId)
  | swap_shifts(Side, Side)
  | add_entry(name: Name, kind: Kind)
  | remove_entry(name: Name)

// Returns the token in a connection's first line.
pub fn parse_login(line: [u8]) -> Text {
  text = line.utf8() else fail Rejection.sign_in_first
  ["LOGIN", token] = text.words().list()[..] else fail Rejection.sign_in_first
  token
}

// Whether a client can give this token in a LOGIN.
pub fn fits_in_login(token: Str) -> Bool {
  line = "LOGIN {token}"
  parsed = parse_login(line) catch _ { return false }
  line.size <= max_line_size and parsed == token
}

pub fn parse(line: [u8]) -> Request {
  text = line.utf8() else fail Rejection.unknown_command
  words = text.words().list()
  match words[..] {
    ["ROLE", role] => admin(:add_role(parse_name(role)))
    ["RETIRE", role] => admin(:retire_role(parse_name(role)))
    ["TARGET", role, "-"] => admin(:set_target(parse_name(role), none))
    ["TARGET", role, minutes] => admin(:set_target(parse_name(role), parse_minutes(minutes)))
    ["SHIFT", role, person, start, end] => admin(:add_shift(parse_shift(role, person, start, end)))
    ["CANCEL", id] => admin(:cancel_shift(ShiftId(parse_number(id))))
    ["SWAP", id, person, other_id, other_person] =>
      admin(:swap_shifts(parse_side(id, person), parse_side(other_id, other_person)))
    ["CATALOG", "ADD", kind, name] => admin(:add_entry(parse_name(name), parse_kind(kind)))
    ["CATALOG", "REMOVE", name] => admin(:remove_entry(parse_name(name)))
    ["CATALOG"] => :query(:catalog)
    ["ROLES"] => :query(:roles)
    ["TARGETS"] => :query(:targets)
    ["ROSTER", role] => :query(:roster(parse_name(role)))
    ["GAPS", hours] => :query(:gaps(parse_hours(hours), none))
    ["GAPS", hours, role] => :query(:gaps(parse_hours(hours), parse_name(role)))
    ["SEND", ..] => :command(parse_send(words[1..]))
    ["DUE", id, "-"] => :command(:set_due(ItemId(parse_number(id)), none))
    ["DUE", id, moment] => :command(:set_due(ItemId(parse_number(id)), parse_time(moment)))
    ["ACCEPT", id] => :command(:accept(ItemId(parse_number(id))))
    ["COMPLETE", id] => :command(:complete(ItemId(parse_number(id))))
    ["HANDOVER", role] => :command(:prepare_handover(parse_name(role)))
    ["CONFIRM", role, list] =>
      :command(:confirm_handover(parse_name(role), HandoverId(parse_number(list))))
    ["READ", id] => :query(:read(ItemId(parse_number(id))))
    ["SENT"] => :query(:sent)
    ["INBOX"] => :query(:inbox)
    ["UNCOVERED"] => :query(:uncovered)
    ["CHASE"] => :query(:chase)
    ["WATCH"] => :watch
    ["QUIT"] => :quit
    [word, ..] if is_command(word) => fail Rejection.bad_arguments
    else => fail Rejection.unknown_command
  }
}

fn admin(take command: AdminCommand) -> Request { :command(:admin(command)) }

fn is_command(word: Str) -> Bool {
  word is "ROLE" | "RETIRE" | "SHIFT" | "CANCEL" | "SWAP" | "CATALOG" | "ROLES" | "ROSTER" | "GAPS"
    | "SEND" | "DUE" | "ACCEPT" | "COMPLETE" | "HANDOVER" | "CONFIRM" | "READ" | "SENT" | "INBOX"
    | "UNCOVERED" | "CHASE" | "TARGET" | "TARGETS" | "WATCH" | "QUIT"
}

fn parse_name(word: Str) -> Name { Name.of(word) else fail Rejection.bad_arguments }

fn parse_kind(word: Str) -> Kind { Kind.from_name(word) else fail Rejection.bad_arguments }

fn parse_number(word: Str) -> Int { word.parse_digits(10) else fail Rejection.bad_arguments }

fn parse_hours(word: Str) -> Hours {
  Hours.of(parse_number(word)) else fail Rejection.bad_arguments
}

fn parse_minutes(word: Str) -> Minutes {
  Minutes.of(parse_number(word)) else fail Rejection.bad_arguments
}

// Replies show whole seconds, so a fraction would hide a gap between two shifts.
fn parse_time(word: Str) -> Moment {
  moment = time.parse(word) else fail Rejection.bad_arguments
  if moment != moment.round_down(1s) { fail Rejection.bad_arguments }
  moment
}

fn parse_shift(role: Str, person: Str, start_word: Str, end_word: Str) -> Shift {
  (start, end) = (parse_time(start_word), parse_time(end_word))
  if end <= start { fail Rejection.bad_arguments }
  Shift { role: parse_name(role), person: parse_name(person), start, end }
}

fn parse_side(id: Str, person: Str) -> Side {
  Side { shift: ShiftId(parse_number(id)), person: parse_name(person) }
}

fn parse_send(words: [Str]) -> Command {
  deadline: Deadline? = match words.last_items(2) {
    ["BY", moment] => :by(parse_time(moment))
    ["WITHIN", minutes] => :within(parse_minutes(minutes))
    else => none
  }

  match if deadline is none { words } else { words[..words.size - 2] } {
    [role, need, room] => :send(parse_name(role), parse_duty(need, room, none), deadline)
    [role, need, room, count, name] =>
      :send(parse_name(role), parse_duty(need, room, parse_goods(count, name)), deadline)
    else => fail Rejection.bad_arguments
  }
}

fn parse_duty(need_word: Str, room: Str, take goods: Goods?) -> Duty {
  need = Need.from_name(need_word) else fail Rejection.bad_arguments
  Duty { need, room: parse_name(room), goods }
}

fn parse_goods(count_word: Str, name: Str) -> Goods {
  count = Count.of(parse_number(count_word)) else fail Rejection.bad_arguments
  Goods { count, name: parse_name(name) }
}
