// Parses a line into a request. README.md lists the commands.
import ./names { Name }
import ./rejection { Rejection }

pub type Request = query(Query) | command(Command)

// A query only reads.
pub type Query = | roles

pub type Command = | admin(AdminCommand)

// These are for coordinators.
pub type AdminCommand = | add_role(role: Name)

// Returns the token in a connection's first line.
pub fn parse_login(line: [u8]) -> Text {
  text = line.utf8() else fail Rejection.sign_in_first
  ["LOGIN", token] = text.words().list()[..] else fail Rejection.sign_in_first
  token
}

pub fn parse(line: [u8]) -> Request {
  text = line.utf8() else fail Rejection.unknown_command
  match text.words().list()[..] {
    ["ROLE", role] => admin(:add_role(parse_name(role)))
    ["ROLES"] => :query(:roles)
    [word, ..] if is_command(word) => fail Rejection.bad_arguments
    else => fail Rejection.unknown_command
  }
}

fn admin(take command: AdminCommand) -> Request { :command(:admin(command)) }

fn is_command(word: Str) -> Bool { word is "ROLE" | "ROLES" }

fn parse_name(word: Str) -> Name { Name.of(word) else fail Rejection.bad_arguments }
