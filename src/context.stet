import ./names { Everyone, Name }

// Who is asking, and when.
pub data Context { person: Name, is_coordinator: Bool, everyone: Everyone, now: Moment }
