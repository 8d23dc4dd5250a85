// Clients that act at the same time.
import time
import server/scenarios { send_sigterm }
import ../harness { without_times }
import ./hospital {
  ann_is_porter, race, read_lines, receive, send, send_at, start_pager, statuses, token_of,
  two_roles, with_handover_list, with_roster,
}

with scenarios

test "a request that's sent from two devices at once takes effect once" {
  with_handover_list(() => {
    (person, request, rejection) = each(
      ("bob", "CONFIRM porter 1", "already_confirmed"),
      ("ann", "COMPLETE 1", "already_completed"),
      ("dee", "SEND porter repair ward-7", "duplicate 3"),
      ("cora", "SWAP 1 ann 2 bob", "roster_changed"),
    )
    expect send("phone", "LOGIN {token_of(person)}") == "OK {person}"
    replies = race([(person, request), ("phone", request)]).sorted()
    expect replies[0] == "ERR {rejection}" and replies[1].starts_with("OK")
  })
}

test "a confirmation races with a completion and a new arrival" {
  with_handover_list(() => {
    requests = [
      ("bob", "CONFIRM porter 1"),
      ("ann", "COMPLETE 1"),
      ("dee", "SEND porter repair ward-7"),
    ]
    replies = race(requests)

    expect replies[2] == "OK 3 bob"
    if replies[1] == "OK" {
      expect replies[0].starts_with("OK 1\n2 ")
      expect statuses() == ["completed ann", "accepted bob", "offered bob"]
    } else {
      expect replies[1] == "ERR not_responsible" and replies[0].starts_with("OK 2\n1 ")
      expect statuses() == ["accepted bob", "accepted bob", "offered bob"]
    }
  })
}

test "when a confirmation races with a completion, the outgoing person is told of just what's taken" {
  with_handover_list(() => {
    expect start_pager("ann").lines().size == 2
    requests = [("bob", "CONFIRM porter 1"), ("ann", "COMPLETE 1")]
    replies = race(requests)

    lines = ["1 porter accepted bob dee clean ward-7", "2 porter accepted bob dee check ward-7"]
    taken = lines[if replies[1] == "OK" { 1 } else { 0 }..]
    expect receive("ann-pager") == taken.map(line => "* TAKEN {line}").join("\n")
  })
}

test "a WATCH that races with a confirmation hears of the handover or of its items, but not both" {
  with_handover_list(() => {
    expect send("pager", "LOGIN {token_of("bob")}") == "OK bob"
    requests = [("pager", "WATCH"), ("bob", "CONFIRM porter 1")]
    replies = race(requests)

    expect replies[1].starts_with("OK 2\n")
    items = ["1 porter accepted bob dee clean ward-7", "2 porter accepted bob dee check ward-7"]
    heard = without_times(replies[0])
    expect heard == "OK\n* HANDOVER porter 2" or heard == "OK\n* ITEM {items[0]}\n* ITEM {items[1]}"
    expect receive("pager", 2m) == ""
  })
}

test "a SEND that races with a change of target is due by the old one or the new one" {
  with_roster(two_roles, () => {
    expect send_at("09:00", "cora", "TARGET porter 20") == "OK"
    requests = [("cora", "TARGET porter 60"), ("dee", "SEND porter check ward-7")]
    replies = race(requests)
    expect replies == ["OK", "OK 1 bob"] and send("dee", "TARGETS") == "OK 1\nporter 60"

    words = send("dee", "READ 1").lines()[1].words().list()
    expect time.parse(words[5]) is some(sent_at)
      and time.parse(words[9]) is some(due_at)
      and [20m, 60m].has(due_at - sent_at)
  })
}

// That's enough items for a look to run on another thread.
test "with many items open, watchers are told of saves that race with their looks" {
  set_time_limit(120s)
  with_roster(ann_is_porter, () => {
    for request in ["ROLE cook", "CATALOG ADD stock soap"] { expect send("cora", request) == "OK" }
    batch = List.filled_by(101, index => "SEND porter bring ward-7 {index + 1} soap").join("\n")
    expect read_lines("dee", "{batch}\n", 101).count(reply => reply.starts_with("OK ")) == 101
    for person in ["cora", "dee"] { expect start_pager(person) == "" }

    requests = [("ann", "ACCEPT 7"), ("dee", "SEND cook clean ward-7"), ("cora-pager", "READ 0")]
    replies = race(requests)
    expect replies[..2] == ["OK", "OK 102 -"]
    chase = "* CHASE uncovered 102 cook uncovered - dee clean ward-7"
    heard = "{without_times(replies[2])}\n{receive("cora-pager")}"
    expect heard.lines().sorted() == [chase, "ERR no_such_item"]
    expect receive("dee-pager").lines().sorted()
      == [chase, "* SENT 7 porter accepted ann dee bring ward-7 7 soap"]

    send_sigterm()
    expect receive("cora-pager") == "BYE shutting_down"
  })
}
