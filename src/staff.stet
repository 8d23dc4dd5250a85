// Who may sign in, and who is a coordinator. Both are read once, at startup.
import json
import net
import settings
import server/auth_throttle
import server/config
import ./names { Everyone, Name }
import ./protocol
import ./rejection { Rejection }

pub type Staff { tokens: config.Tokens, coordinators: List<Text>, everyone: Everyone }

// Someone who has signed in. Only this module can make one.
pub type User {
  pub readonly name: Name,
  pub readonly is_coordinator: Bool,
  pub readonly colleagues: Everyone,
}

pub fn from_settings() -> Staff {
  tokens = config.tokens_from_env("TOKENS")
  if tokens.names().any(name => Name.of(name) is none) {
    fail settings.invalid("TOKENS", "has a name that isn't 1 to 40 of a-z, 0-9, '-', '.' and '_'")
  }

  // **Rule 4.** Otherwise someone who can never sign in would count as cover.
  if token_texts().find_where(token => not protocol.fits_in_login(token)) is some(at) {
    fail settings.invalid("TOKENS", "has a space or over 1,018 bytes in token number {at + 1}")
  }

  coordinators = settings.list("COORDINATORS") else []
  if coordinators.is_empty() or not coordinators.all(name => tokens.has(name)) {
    fail settings.invalid("COORDINATORS", "has to list one or more of the names in TOKENS")
  }

  Staff { tokens, coordinators, everyone: Frozen.of(Set.of(tokens.names())) }
}

// `config.Tokens` keeps only hashes, so this reads the tokens again, in either of the forms that
// `config.tokens_from_env` accepts.
fn token_texts() -> List<Text> {
  secret = settings.secret("TOKENS") else fail settings.invalid("TOKENS", "is required")
  setting: Str = secret.expose()
  if not setting.trim_start().starts_with("\{") {
    return setting.split(',').map(pair => "{pair.cut(':').1 else ""}")
  }

  names_by_token = json.try_decode<Map<Text, Text>>(setting)
    else fail settings.invalid("TOKENS", "isn't a JSON object of tokens and names")

  names_by_token.keys()
}

pub fn Staff.sign_in(self, socket: net.Conn, token: Str) -> User {
  // **Rule 7.** A user is the owner of the token that they gave, and a coordinator only if listed.
  claim if succeeds {
    any auth_throttle.verify_token_text(_, given, _) returned outcome {
      given == token and outcome is :valid(name) and name == result.name
    }
  }

  claim if succeeds { result.is_coordinator == @coordinators.has(result.name) }
  claim if succeeds { identical(result.colleagues, @everyone) }

  match auth_throttle.verify_token_text(socket, token, @tokens) {
    :valid(name) => User {
      name: Name.of(name) else panic("the names were checked at startup"),
      is_coordinator: @coordinators.has(name),
      colleagues: @everyone,
    }
    :invalid => fail Rejection.bad_token
    :try_later => fail Rejection.try_later
  }
}
