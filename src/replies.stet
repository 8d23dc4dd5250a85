// The wording of replies. README.md describes each kind of line.
import time
import ./items { Duty, Listed, Status }
import ./names { HandoverId, Name, ShiftId }
import ./roster { Gap, Shift }

pub fn listing(lines: [Text]) -> Text { with_lines("OK {lines.size}", lines) }

pub fn handover_listing(id: HandoverId, lines: [Text]) -> Text {
  with_lines("OK {lines.size} {id}", lines)
}

fn with_lines(take first_line: Text, lines: [Text]) -> Text {
  var reply = first_line
  for line in lines { reply.add("\n{line}") }
  reply
}

pub fn role_line(role: Name, holder: Name?) -> Text { "{role} {person_word(holder)}" }

pub fn shift_line(id: ShiftId, shift: Shift) -> Text {
  "{id} {shift.person} {time_word(shift.start)} {time_word(shift.end)}"
}

pub fn gap_line(role: Name, gap: Gap) -> Text {
  "{role} {time_word(gap.start)} {time_word(gap.end)}"
}

pub fn item_line(listed: Listed) -> Text {
  Listed { id, item, status } = listed
  message = item.message
  "{id} {message.role} {status_words(status)} {message.sender} {time_word(item.sent_at)} "
    + duty_words(message.duty)
}

fn status_words(status: Status) -> Text {
  match status {
    :uncovered => "uncovered -"
    :offered(person) => "offered {person}"
    :accepted(person) => "accepted {person}"
    :completed(person) => "completed {person}"
  }
}

fn duty_words(duty: Duty) -> Text {
  goods = duty.goods else return "{duty.need.name} {duty.room}"
  "{duty.need.name} {duty.room} {goods.count} {goods.name}"
}

pub fn person_word(person: Name?) -> Text {
  if person is some(name) { name } else { "-" }
}

fn time_word(moment: Moment) -> Text { time.Timestamp.of(moment).format_fixed(0) }
