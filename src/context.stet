import ./names { Everyone, Name }
import ./staff { User }

// Who is asking, and when.
pub data Context { person: Name, is_coordinator: Bool, everyone: Everyone, now: Moment }

// Commands, queries and notices all go by this clock, or they'd disagree on who is on duty. The
// store's `tx.now` won't do, since it stands still when the machine's clock is set back a little.
pub fn current_time() -> Moment { Clock.now() }

pub fn context_of(user: User, now: Moment) -> Context {
  Context { person: user.name, is_coordinator: user.is_coordinator, everyone: user.colleagues, now }
}

pub spec fn is_for(context: Context, user: User) -> Bool {
  context.person == user.name
    and context.is_coordinator == user.is_coordinator
    and identical(context.everyone, user.colleagues)
}

pub spec fn is_the_time(moment: Moment) -> Bool { last current_time returned now and now == moment }
