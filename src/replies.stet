// The wording of replies. README.md describes each kind of line.
import time
import ./chase { Chased, Reason }
import ./items { Duty, Listed, Minutes, Status }
import ./names { HandoverId, ItemId, Name, ShiftId }
import ./notices { News, Notice }
import ./roster { Gap, Shift }
import ./state { Kind }

pub fn listing(lines: [Text]) -> Text { with_lines("OK {lines.size}", lines) }

pub fn item_listing(items: [Listed]) -> Text {
  claim is_listing(result, "OK {items.size}", items.map(item_line))

  listing(items.map(item_line))
}

pub fn handover_listing(id: HandoverId, items: [Listed]) -> Text {
  claim is_listing(result, "OK {items.size} {id}", items.map(item_line))

  with_lines("OK {items.size} {id}", items.map(item_line))
}

pub fn chase_listing(lines: [Chased]) -> Text {
  claim is_listing(result, "OK {lines.size}", lines.map(chase_line))

  listing(lines.map(chase_line))
}

pub fn gap_listing(gaps: [(Name, Gap)]) -> Text {
  claim is_listing(result, "OK {gaps.size}", gaps.map(((role, gap)) => gap_line(role, gap)))

  listing(gaps.map(((role, gap)) => gap_line(role, gap)))
}

// Whether a reply is its first line and then each of the others, with none left out.
spec fn is_listing(reply: [u8], first_line: [u8], lines: [Text]) -> Bool {
  reply == first_line + lines.flat_map(line => "\n" + line)
}

fn with_lines(take first_line: Text, lines: [Text]) -> Text {
  claim is_listing(result, old first_line, lines)

  var reply = first_line
  for line in lines { reply.add("\n{line}") }
  reply
}

pub fn receipt(id: ItemId, holder: Name?) -> Text { "OK {id} {person_word(holder)}" }

pub fn notice_lines(notices: [Notice]) -> Text {
  claim result == notices.flat_map(notice => notice_line(notice).bytes)

  var lines = ""
  for notice in notices { lines.add(notice_line(notice)) }
  lines
}

fn notice_line(notice: Notice) -> Text {
  match notice {
    :handover(role, count) => "* HANDOVER {role} {count}\n"
    :item(news, listed) => "* {news_word(news)} {item_line(listed)}\n"
    :chase(line) => "* CHASE {chase_line(line)}\n"
  }
}

table news_word(news: News) -> Str {
  :in_inbox => "ITEM"
  :taken    => "TAKEN"
  :sent     => "SENT"
}

pub fn role_line(role: Name, holder: Name?) -> Text { "{role} {person_word(holder)}" }

pub fn target_line(role: Name, minutes: Minutes) -> Text { "{role} {minutes}" }

pub fn entry_line(name: Name, kind: Kind) -> Text { "{kind.name} {name}" }

pub fn shift_line(id: ShiftId, shift: Shift) -> Text {
  "{id} {shift.person} {time_word(shift.start)} {time_word(shift.end)}"
}

fn gap_line(role: Name, gap: Gap) -> Text { "{role} {time_word(gap.start)} {time_word(gap.end)}" }

fn chase_line(chased: Chased) -> Text {
  "{chased.reasons.map(reason_word).join(",")} {item_line(chased.listed)}"
}

table reason_word(reason: Reason) -> Str {
  :late(_)    => "late"
  :uncovered  => "uncovered"
  :unanswered => "unanswered"
}

fn item_line(listed: Listed) -> Text {
  // A line begins with its item, its role, its status and its person.
  spec start = "{listed.id} {listed.item.message.role}"
  claim match listed.status {
    :uncovered => "{start} uncovered - ".is_prefix_of(result)
    :offered(person) => "{start} offered {person} ".is_prefix_of(result)
    :accepted(person) => "{start} accepted {person} ".is_prefix_of(result)
    :completed(person) => "{start} completed {person} ".is_prefix_of(result)
  }

  // It ends with the due time, if there is one.
  claim if listed.item.due_at is some(moment) { result.ends_with(" BY {time_word(moment)}") }

  Listed { id, item, status } = listed
  message = item.message
  "{id} {message.role} {status_words(status)} {message.sender} {time_word(item.sent_at)} "
    + duty_words(message.duty)
    + due_words(item.due_at)
}

fn status_words(status: Status) -> Text {
  match status {
    :uncovered => "uncovered -"
    :offered(person) => "offered {person}"
    :accepted(person) => "accepted {person}"
    :completed(person) => "completed {person}"
  }
}

fn duty_words(duty: Duty) -> Text {
  goods = duty.goods else return "{duty.need.name} {duty.room}"
  "{duty.need.name} {duty.room} {goods.count} {goods.name}"
}

fn due_words(due_at: Moment?) -> Text {
  if due_at is some(moment) { " BY {time_word(moment)}" } else { "" }
}

fn person_word(person: Name?) -> Text {
  if person is some(name) { name } else { "-" }
}

fn time_word(moment: Moment) -> Text { time.Timestamp.of(moment).format_fixed(0) }
