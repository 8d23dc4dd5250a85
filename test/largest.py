#!/usr/bin/env python3
"""Fills the built server to each of its limits, and runs every command at that size."""
import time
from concurrent.futures import ThreadPoolExecutor

from built import HOUR, Client, Server, stamp

NOW = int(time.time())


def name(prefix, number=0):
    """Makes a name of the greatest length."""
    return f"{prefix}-{number}-".ljust(40, "x")


CORA, ANN, BOB = name("cora"), name("ann"), name("bob")
SENDERS = [name("sender", n) for n in range(50)]
STAFF = [CORA, ANN, BOB] + SENDERS
ROLES = [name("role", n) for n in range(1000)]
BUSY, ROOM, STOCK = ROLES[0], name("room"), name("stock")


def run_together(server, batches):
    """Sends each (person, requests) on a connection of its own. All have to succeed."""

    def run(batch):
        client = Client(server, batch[0])
        for request in batch[1]:
            reply = client.ask(request)
            assert reply.startswith("OK"), (request, reply)

    began = time.monotonic()
    with ThreadPoolExecutor(len(batches)) as pool:
        list(pool.map(run, batches))
    count = sum(len(requests) for _, requests in batches)
    print(f"{batches[0][1][0].split()[0]}: {count} in {time.monotonic() - began:.2f} s")


def run_as(server, person, requests):
    run_together(server, [(person, requests[n::50]) for n in range(50)])


def future_shifts(role, person, count):
    return [f"SHIFT {role} {person} {stamp(NOW + n * 2 * HOUR)} {stamp(NOW + (n * 2 + 1) * HOUR)}" for n in range(1, count + 1)]


def shift_ids(client, role):
    """Returns the role's shifts, in the order that they begin."""
    return [line.split()[0] for line in client.listing(f"ROSTER {role}")]


lists_shown = []


def confirm_all(holder):
    """Has the busy role's holder take over all of the items, and returns their lines."""
    (_, _, number), shown = holder.head_and_listing(f"HANDOVER {BUSY}")
    lists_shown.append(number)
    assert int(number) == len(lists_shown), "lists are numbered in turn, even across a crash"
    taken = holder.listing(f"CONFIRM {BUSY} {number}")
    assert len(shown) == len(taken) == 10_000
    return taken


def fill(server):
    """Reaches every limit. Ann ends up with all of the items, and Bob is on duty in another role."""
    cora = Client(server, CORA)
    run_as(server, CORA, [f"ROLE {role}" for role in ROLES])
    assert cora.ask("ROLE extra") == "ERR full"
    run_as(server, CORA, [f"TARGET {role} 10080" for role in ROLES])
    run_as(server, CORA, [f"CATALOG ADD room {ROOM}"] + [f"CATALOG ADD stock {name('stock', n)}" for n in range(19_999)])
    assert cora.ask("CATALOG ADD room extra") == "ERR full"

    # The slowest case is a role with all of the items, whose owner has all of its shifts.
    assert cora.ask(f"SHIFT {BUSY} {ANN} {stamp(NOW - HOUR)} {stamp(NOW + HOUR)}") == "OK 1"
    assert cora.ask(f"SHIFT {ROLES[1]} {BOB} {stamp(NOW - HOUR)} {stamp(NOW + HOUR)}") == "OK 2"
    run_as(server, CORA, future_shifts(BUSY, ANN, 1_999))
    assert cora.ask(future_shifts(BUSY, BOB, 1)[0]) == "ERR full"
    run_as(server, CORA, [shift for role in ROLES[1:] for shift in future_shifts(role, BOB, 49)][:47_999])
    assert cora.ask(future_shifts(ROLES[-1], ANN, 1)[0]) == "ERR full"

    sends = [f"SEND {BUSY} restock {ROOM} {9_999 - n} {STOCK} WITHIN {10_080 - n}" for n in range(200)]
    sends[0] = sends[0].removesuffix(" WITHIN 10080")  # The role's target gives it the same time.
    run_together(server, [(sender, sends) for sender in SENDERS])
    assert cora.ask(sends[0]) == "ERR full"


def time_saves(sender, item):
    """Returns the best of five times for 200 saves, each of which has a coordinator look again."""
    times = []
    for _ in range(5):
        began = time.monotonic()
        for n in range(200):
            assert sender.ask(f"DUE {item} {stamp(NOW + HOUR + n)}") == "OK"
        times.append(time.monotonic() - began)
    return min(times)


def chase(server):
    """All 10,000 items are uncovered."""
    cora, sender = Client(server, CORA), Client(server, SENDERS[0])
    item = sender.listing("SENT")[0].split()[0]
    alone = time_saves(sender, item)
    chased = cora.listing("CHASE")
    assert len(chased) == 10_000 and len(sender.listing("CHASE")) == 200
    assert cora.ask("WATCH") == "OK"
    assert [cora.line() for _ in chased] == [f"* CHASE {line}" for line in chased]

    watched = time_saves(sender, item)
    print(f"DUE: 200 in {alone:.2f} s, and in {watched:.2f} s while a coordinator watches")
    assert watched < 4 * alone, "a watching coordinator holds up other clients"

    # The coordinator's own requests don't each wait for a look, or keep a notice from coming.
    due = int(time.time()) + 2
    assert sender.ask(f"DUE {item} {stamp(due)}") == "OK"
    answered = 0
    while (line := cora.ask("READ 0")) == "ERR no_such_item" and time.time() < due + 1:
        answered += 1
    assert line.startswith(f"* CHASE late,uncovered {item} ") and due <= time.time() < due + 1, line
    print(f"CHASE notice: {time.time() - due:.2f} s after the due time and {answered} requests")
    assert answered > 200
    assert sender.ask(f"DUE {item} -") == "OK"


def hand_over(server):
    """Ann and Bob swap the shifts that they're working, and he takes over all of her items."""
    cora, ann, bob, watcher = Client(server, CORA), Client(server, ANN), Client(server, BOB), Client(server, BOB)
    assert len(cora.listing("ROLES")) == 1_000
    assert len(cora.listing("CATALOG")) == 20_000
    assert len(cora.listing(f"ROSTER {BUSY}")) == 2_000
    assert len(cora.listing("GAPS 8784")) == 50_000 + 1_000 - 2  # after each shift, and now in each unstaffed role
    assert len(Client(server, SENDERS[0]).listing("SENT")) == 200
    inbox = ann.listing("INBOX")
    assert len(inbox) == 10_000 and all(" BY " in line for line in inbox)
    assert cora.ask(f"TARGET {BUSY} 1") == "OK" and ann.listing("INBOX") == inbox
    assert cora.listing("TARGETS") == [f"{role} {1 if role == BUSY else 10080}" for role in sorted(ROLES)]
    assert cora.listing("UNCOVERED") == []

    assert watcher.ask("WATCH") == "OK"
    anns_shift, bobs_shift = shift_ids(cora, BUSY)[0], shift_ids(cora, ROLES[1])[0]
    assert cora.ask(f"SWAP {anns_shift} {ANN} {bobs_shift} {BOB}") == "OK"
    assert watcher.line() == f"* HANDOVER {BUSY} 10000"
    assert len(cora.listing("UNCOVERED")) == 10_000
    chase(server)
    confirm_all(bob)
    time.sleep(1)
    assert (line := watcher.ask("QUIT")) == "OK", f"the confirmed items brought a notice: {line}"


def without_bob(server):
    """Bob has all of the items, and all but 2,000 of the shifts."""
    cora = Client(server, CORA)
    assert sum(not line.endswith(" -") for line in cora.listing("ROLES")) == 1
    assert len(cora.listing("GAPS 8784")) == 2_000 + 999  # around Ann's shifts, and one in each other role
    assert len(cora.listing(f"ROSTER {BUSY}")) == 2_000
    assert len(cora.listing("UNCOVERED")) == 10_000
    assert len(cora.listing("CHASE")) == 10_000
    assert cora.ask(future_shifts(ROLES[-1], ANN, 1)[0]) == "ERR full"


def take_over(server):
    """Ann takes all of the items from Bob while he's on duty, and he takes them back."""
    cora, ann, bob, watcher = Client(server, CORA), Client(server, ANN), Client(server, BOB), Client(server, BOB)
    assert watcher.ask("WATCH") == "OK"
    assert all(watcher.line().startswith("* ITEM ") for _ in range(10_000))
    assert cora.ask(f"CANCEL {shift_ids(cora, BUSY)[-1]}") == "OK"  # That makes room for another shift.
    shift = cora.ask(f"SHIFT {BUSY} {ANN} {stamp(NOW)} {stamp(NOW + HOUR)}").split()[1]
    taken = confirm_all(ann)
    began = time.monotonic()
    assert [watcher.line() for _ in range(10_000)] == [f"* TAKEN {line}" for line in taken]
    print(f"TAKEN: {len(taken)} notices in {time.monotonic() - began:.2f} s")
    assert time.monotonic() - began < 1

    assert cora.ask(f"CANCEL {shift}") == "OK"
    confirm_all(bob)


def finish(server):
    """Bob completes all of the items, while one of their senders watches."""
    inbox = Client(server, BOB).listing("INBOX")
    items = sorted(int(line.split()[0]) for line in inbox)
    assert items == list(range(1, 10_001))
    watcher = Client(server, BOB)
    began = time.monotonic()
    assert watcher.ask("WATCH") == "OK"
    assert [watcher.line() for _ in inbox] == [f"* ITEM {line}" for line in inbox]
    print(f"WATCH: {len(inbox)} notices in {time.monotonic() - began:.2f} s")
    assert watcher.ask("QUIT") == "OK"

    sender = Client(server, SENDERS[0])
    unheard = {line.split()[0] for line in sender.listing("SENT")}
    assert sender.ask("WATCH") == "OK"
    run_as(server, BOB, [f"COMPLETE {item}" for item in items])
    while unheard:
        _, kind, item, _, status, *_ = sender.line().split()
        assert (kind, status) == ("SENT", "completed")
        unheard.remove(item)
    assert Client(server, BOB).listing("INBOX") == []


with Server(STAFF, [CORA]) as server:
    fill(server)
    hand_over(server)
with Server([person for person in STAFF if person != BOB], [CORA]) as server:
    without_bob(server)
with Server(STAFF, [CORA]) as server:
    take_over(server)
    finish(server)
    assert server.stop() == 0
