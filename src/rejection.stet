// Why a request was rejected. A rejected request changes nothing.
pub type Rejection =
  | sign_in_first  // The first line has to be LOGIN.
  | bad_token
  | try_later  // Too many wrong tokens have come from this address.
  | not_coordinator
  | unknown_command
  | bad_arguments  // There are too many or too few, or one is malformed or out of range.
  | exists         // That name is already in use.
  | in_use         // The role still has open items, or shifts that haven't ended.
  | no_such_role
  | no_such_person
  | no_such_shift
  | no_such_item
  | not_responsible  // The item is someone else's, or uncovered.
  | not_accepted     // An item has to be accepted before it's completed.
  | already_completed
  | not_sender  // Only an item's sender changes its due time.
  | not_holder
  | stale_list  // That isn't the role's latest handover list, or it was built for someone else.
  | already_confirmed
  | not_in_catalog
  | bad_due             // The due time isn't after now, or is over a week ahead.
  | already_ended       // The shift would be wholly in the past.
  | roster_changed      // A shift in the swap doesn't belong to the person who was named.
  | duplicate(id: Int)  // The same shift or open item is already there, with this ID.
  | full                // The request would go over one of the server's limits.

// What the client is told, after "ERR".
pub fn Rejection.words(self) -> Text {
  match self {
    :duplicate(id) => "duplicate {id}"
    else => "{self}".trim_prefix(":")
  }
}
