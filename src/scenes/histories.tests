// Replays the plain model's random histories through the whole server.
import server/scenarios
import ../harness { without_times }
import ../model
import ./hospital {
  receive, restart_with, send, set_clock, start_pager, start_pagers, wake, with_server,
}

with scenarios

// Nothing here waits for long, so a watcher that only heard at its next routine look would fail.
test "on a random history, each watcher is told at once of just what the model says" (seed: u32) {
  set_time_limit(120s)
  history = model.checked_history(seed, 72)
  with_server(() => {
    set_clock(model.moment_of(0))
    for request in harness.setup { expect send("cora", request) == "OK" }
    start_pagers()

    var hour = model.moment_of(0)
    for step in history {
      match step.event {
        :request(person, line, reply) => {
          // A target counts from the sent-at, and the model's items are sent just on the hour.
          if line.starts_with("SEND ") { set_clock(hour) }
          expect without_times(send(person, line)) == without_times(reply)
        }
        :clock_nears(moment) => set_clock(moment)
        :clock_reaches(moment) => {
          scenarios.wait(5s)
          hour = moment
        }
        :restart(everyone) => {
          restart_with(everyone)
          for person, _ in step.notices { scenarios.close("{person}-pager") }
        }
      }

      for person, expected in step.notices {
        heard = match step.event {
          :restart(_) => start_pager(person)
          :clock_nears(_) => wake("{person}-pager")
          else => receive("{person}-pager", 100ms)
        }

        expect heard == expected.join("\n")
      }
    }
  })
}
