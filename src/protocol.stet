// Parses a line into a request. README.md lists the commands.
import ./names { Name }
import ./rejection { Rejection }

pub type Request = query(Query) | command(Command)

// A query only reads.
pub type Query = | roles

pub type Command = | add_role(role: Name)

pub fn parse(line: [u8]) -> Request {
  text = line.utf8() else fail Rejection.unknown_command
  match text.words().list()[..] {
    ["ROLE", role] => :command(:add_role(parse_name(role)))
    ["ROLES"] => :query(:roles)
    [word, ..] if is_command(word) => fail Rejection.bad_arguments
    else => fail Rejection.unknown_command
  }
}

fn is_command(word: Str) -> Bool { word is "ROLE" | "ROLES" }

fn parse_name(word: Str) -> Name { Name.of(word) else fail Rejection.bad_arguments }
