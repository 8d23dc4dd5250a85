// The wording of replies. README.md describes each kind of line.
import time
import ./names { Name, ShiftId }
import ./roster { Gap, Shift }

pub fn listing(lines: [Text]) -> Text {
  var reply = "OK {lines.size}"
  for line in lines { reply.add("\n{line}") }
  reply
}

pub fn role_line(role: Name, holder: Name?) -> Text { "{role} {person_word(holder)}" }

pub fn shift_line(id: ShiftId, shift: Shift) -> Text {
  "{id} {shift.person} {time_word(shift.start)} {time_word(shift.end)}"
}

pub fn gap_line(role: Name, gap: Gap) -> Text {
  "{role} {time_word(gap.start)} {time_word(gap.end)}"
}

fn person_word(person: Name?) -> Text {
  if person is some(name) { name } else { "-" }
}

fn time_word(moment: Moment) -> Text { time.Timestamp.of(moment).format_fixed(0) }
