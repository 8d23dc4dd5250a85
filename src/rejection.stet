// Why a request was rejected. A rejected request changes nothing.
pub type Rejection =
  | sign_in_first  // The first line has to be LOGIN.
  | bad_token
  | try_later  // Too many wrong tokens have come from this address.
  | not_coordinator
  | unknown_command
  | bad_arguments  // There are too many or too few, or one is malformed or out of range.
  | exists         // That name is already in use.
  | full           // The request would go over one of the server's limits.

// What the client is told, after "ERR".
pub fn Rejection.words(self) -> Text { @name }
