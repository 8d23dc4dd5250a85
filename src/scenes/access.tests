// Tokens, signing in, who may do what, and what mustn't be recorded.
import json
import server/scenarios { checkpoint, send_sigterm, start, write_bytes }
import ./hospital { ann_is_porter, reconnect, send, token_of, with_roster, with_server }

with scenarios

// ## Signing in

test "a client that doesn't sign in is closed, and its later lines aren't run" {
  with_server(() => {
    (first_line, reason) =
      each(("ROLES", "sign_in_first"), ("LOGIN", "sign_in_first"), ("LOGIN cora", "bad_token"))
    reply = write_bytes("stranger", "{first_line}\nLOGIN {token_of("cora")}\nROLE porter\n", 1s)
    expect reply.bytes() == "ERR {reason}\n" and reply.is_closed()
    expect send("ann", "ROLES") == "OK 0"
  })
}

test "a token that's nearly right gets the same answer as any other, and no token is recorded" {
  with_server(() => {
    since = checkpoint()
    token = token_of("cora")
    guesses = [token_of("zed"), token_of(""), "{token}x", token.upper_ascii(), "cora:{token}"]
    for index, guess in guesses {
      reply = write_bytes("stranger-{index}", "LOGIN {guess}\n", 1s)
      expect reply.bytes() == "ERR bad_token\n" and reply.is_closed()
    }

    reconnect("cora")
    expect send("cora", "ROLE porter") == "OK"
    expect not since.was_logged(token_of(""))
      and scenarios.count_files_containing(token_of("")) == 0
  })
}

// ## The settings

test "the server doesn't start with a bad list of staff" {
  with_server(() => {
    send_sigterm()
    since = checkpoint()
    start([
      each(
        "COORDINATORS=nobody",
        "COORDINATORS=",
        "TOKENS=cora:{token_of("a")},Al B:{token_of("b")}",
      ),
    ])
    expect since.exit_codes() == [2]
  })
}

// Restarts the server with these TOKENS, which give Ann this token. Returns false if it refuses
// them as a bad setting. Otherwise her LOGIN has to work.
fn takes_token(setting: Str, token: Str) -> Bool {
  send_sigterm()
  since = checkpoint()
  start(["TOKENS={setting}"])
  if since.exit_codes().is_empty() {
    expect send("ann-phone", "LOGIN {token}") == "OK ann"
    return true
  }

  expect since.exit_codes() == [2] and since.output() == "" and since.was_logged("TOKENS")
  expect not since.was_logged(token_of("cora")) and not since.was_logged(token.first_bytes(16))
  false
}

test "the server starts only with tokens that LOGIN can take" {
  (token, is_taken): (Text, Bool) = each(
    ("correct horse battery staple", false),
    ("a".repeat(1_019), false),
    ("a".repeat(16_384), false),
    ("a".repeat(1_018), true),
    ("correct:horse:battery:staple", true),
    ("córrect-hörse-battery-staple", true),
  )
  with_server(() => {
    expect takes_token("cora:{token_of("cora")},ann:{token}", token) == is_taken
  })
}

test "one person may have two tokens" {
  with_server(() => {
    tokens = [token_of("ann"), token_of("anns-spare")]
    start(["TOKENS=cora:{token_of("cora")},ann:{tokens[0]},ann:{tokens[1]}"])
    for index, token in tokens { expect send("device-{index}", "LOGIN {token}") == "OK ann" }
  })
}

test "the server doesn't start if two people have the same token" {
  token = "a-secret-that-two-people-share"
  with_server(() => {
    expect not takes_token("cora:{token_of("cora")},ann:{token},bob:{token}", token)
  })
}

const token_pieces: List<Text> = [
  "x",
  ":",
  "é",
  "'",
  "\{",
  "}",
  "\\",
  "\u{a0}",
  " ",
  "\t",
  "\r",
  "\n",
  "\"",
  ",",
  "\u{7f}",
]

// **Rule 4.** The padding takes a token to either side of the longest that fits in a line.
test "whatever a token is, either LOGIN takes it or the server doesn't start" (
  picks: [u8; 2],
  padding: u8?,
  is_json: Bool,
) {
  set_time_limit(120s)
  pieces = picks.map(pick => token_pieces[pick % token_pieces.size])
  filler = "a".repeat(if padding is some(extra) { 990 + Int(extra % 16) } else { 0 })
  token = "a-secret-of-anns-own{pieces[0]}{filler}z{pieces[1]}"

  // A comma would end the token in a list of pairs.
  setting = if is_json or token.has(',') {
    "\{{json.encode(token_of("cora"))}: \"cora\", {json.encode(token)}: \"ann\"}"
  } else {
    "cora:{token_of("cora")},ann:{token}"
  }

  is_allowed = token.size <= 1_018
    and token.bytes.all(byte => byte > ' ' and byte != 0x7f)
    and (setting.starts_with("\{") or not token.has('"'))
  with_server(() => { expect takes_token(setting, token) == is_allowed })
}

// ## Rights

test "only a coordinator adds a role" {
  with_server(() => {
    expect send("ann", "ROLE porter") == "ERR not_coordinator"
    expect send("ann", "ROLES") == "OK 0"
  })
}

test "a restart takes away a token or a coordinator's rights" {
  with_server(() => {
    send_sigterm()
    start(["TOKENS=cora:{token_of("cora")},ann:{token_of("ann")}", "COORDINATORS=ann"])
    for person in ["cora", "ann"] { reconnect(person) }
    expect send("cora", "ROLE porter") == "ERR not_coordinator"
    expect send("ann", "ROLE porter") == "OK"
    expect send("stranger", "LOGIN {token_of("bob")}") == "ERR bad_token"
  })
}

// ## Patients

test "what staff type about a patient reaches neither the disk nor the log" {
  with_roster(ann_is_porter, () => {
    since = checkpoint()
    for request in [
      "SEND jane-doe clean ward-7",
      "SEND porter jane-doe ward-7",
      "SEND porter collect jane-doe",
      "SEND porter collect ward-7 1 jane-doe",
      "SEND porter collect ward-7 jane-doe",
      "HANDOVER jane-doe",
      "CONFIRM jane-doe 1",
      "COMPLETE 1 jane-doe",
      "CATALOG ADD room jane-doe",
      "ROLE jane-doe",
      "TARGET jane-doe 20",
      "jane-doe is in ward-7",
    ] {
      expect send("ann", request).starts_with("ERR ")
    }

    expect not since.was_logged("jane-doe") and scenarios.count_files_containing("jane-doe") == 0
    expect scenarios.count_files_containing("ward-7") > 0  // The search does find what's stored.
  })
}
