import ./harness { moment, with_shifts }
import ./names { Name }

fn pace_of(hospital: harness.Hospital, person: Name) -> Pace {
  context = hospital.context_of(person)
  Pace(hospital.state, context, notices.view_for(hospital.state, context))
}

test "with over 100 items to follow, a watcher rests for four times the look, up to 250 ms" {
  var hospital = with_shifts([])
  for count in 1..=101 {
    expect pace_of(hospital, "dee").rest_after(1s) is none
    expect hospital.ask("dee", "SEND porter bring ward-7 {count} saline") == "OK {count} -"
  }

  pace = pace_of(hospital, "dee")
  expect not pace.wakes_at_every_save
  expect pace.rest_after(1ms) == 4ms and pace.rest_after(1s) == 250ms
  expect pace_of(hospital, "ann").rest_after(1s) is none
}

test "a long roster makes only a coordinator rest, and for at least 50 ms" {
  var hospital = with_shifts([])
  for day in 1..=101 {
    expect pace_of(hospital, "cora").rest_after(1s) is none
    start = moment("08:00") + 24h * day
    expect hospital.ask("cora", "SHIFT porter ann {start} {start + 8h}") == "OK {day}"
  }

  pace = pace_of(hospital, "cora")
  expect pace.wakes_at_every_save
  expect pace.rest_after(1ms) == 50ms
    and pace.rest_after(20ms) == 80ms
    and pace.rest_after(1s) == 250ms
  expect pace_of(hospital, "ann").rest_after(1s) is none
}
