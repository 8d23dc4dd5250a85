import ./harness
import ./model

test "the server agrees with a plain model after every step" (seed: u32) {
  set_time_limit(120s)
  _ = model.checked_history(seed, 96)
}

const words: List<Text> = [
  "ROLE", "RETIRE", "SHIFT", "CANCEL", "SWAP", "CATALOG", "ADD", "REMOVE", "ROSTER", "GAPS", "SEND",
  "ACCEPT", "COMPLETE", "READ", "HANDOVER", "CONFIRM", "pharmacist", "ann", "ward-7", "clean", "0",
  "CHASE", "DUE", "TARGET", "TARGETS", "-", "BY", "WITHIN", "1", "-1", "9223372036854775807", "é",
]

test "any line gets a reply, even from a coordinator" (picks: [u8; 3], ending: Text) {
  var hospital = harness.with_shifts([("cora", "08:00", "16:00")])
  for size in 1..=3 {
    line = picks[..size].map(pick => words[pick % words.size]).join(" ")
    for request in [line, "{line} {ending}"] {
      reply = hospital.ask("cora", request)
      expect reply.starts_with("OK") or reply.starts_with("ERR ")
    }
  }
}
