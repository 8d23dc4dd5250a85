import system { FakeDisk, FakeEnv }
import server/rules
import ./commands
import ./harness { at }
import ./names { ShiftId }
import ./roster { Shift }

with Fs, Disk, FileInfo, FileControl = FakeDisk.new(), Env = FakeEnv.new()

const people: List<Name> = ["ann", "bob", "cy", "dee", "cora"]

fn run_at(context: Context, line: Str) {
  :command(command) = protocol.parse(line) else panic("that isn't a command")
  _ = database.change(rules.no_caller(), (state, _) => commands.run(edit state, context, command))
}

// **Rule 12.** A watch is due once a save writes any row that its look read, so this finds a look
// that reads a distant shift as well as one that's woken by it. A long shift counts as distant once
// it's many times its own length away. Cora's watch only shows what she reads, since a real
// coordinator's connection waits for any save.
test "no look depends on a shift that's weeks away" (
  picks: [u8; 2],
  hours: u16,
  extra_hours_away: u16,
  is_past: Bool,
) {
  hospital = harness.Hospital {}
  length = 1h * (1 + hours % 5_000)
  distance = max(14 * 24h, length * 10) + 1h * extra_hours_away
  start = if is_past { hospital.now - distance - length } else { hospital.now + distance }
  role: Name = if picks[0] % 2 == 0 { "pharmacist" } else { "porter" }
  shift = Shift { role, person: people[picks[1] % people.size], start, end: start + length }

  with saved_state.Store = database.open() {
    for line in harness.setup { run_at(hospital.context_of("cora"), line) }
    for person in ["bob", "ann"] {
      run_at(hospital.context_of("cora"), "SHIFT porter {person} {at("08:00")} {at("16:00")}")
    }

    run_at(hospital.context_of("dee"), "SEND porter check ward-7")
    run_at(hospital.context_of("dee"), "SEND pharmacist check ward-7")
    watches = people.map(person => {
      context = hospital.context_of(person)
      watch_view(context, notices.view_for(database.state(), context))
    })

    database.change(rules.no_caller(), (state, _) => state.shifts.insert(ShiftId(3), shift))
    expect watches.all(watch => not watch.is_due())

    // They do wake for a shift that's under way, all but Cy's, whom it doesn't concern.
    run_at(hospital.context_of("cora"), "CANCEL 2")
    expect watches.map(watch => watch.is_due()) == [true, true, false, true, true]
  }
}
