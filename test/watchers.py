#!/usr/bin/env python3
"""Times the built server with a long roster, while hundreds of people are watching."""
import asyncio
import sys
import time

from built import HOUR, Server, stamp

SHIFT = 8 * HOUR
ROLES = [f"r{n}" for n in range(40)]


class AsyncClient:
    """A connection that reads all that it's sent, and notes when each notice came."""

    def __init__(self, reader, writer):
        self.writer, self.replies, self.notices = writer, asyncio.Queue(), []
        self.reading = asyncio.create_task(self.read(reader))

    async def read(self, reader):
        async for data in reader:
            line = data.decode().rstrip("\n")
            if line.startswith("* "):
                self.notices.append((time.time(), line))
            else:
                self.replies.put_nowait(line)

    async def ask(self, *requests):
        """Writes the requests at once. All have to succeed. Returns the last reply's words."""
        self.writer.write("".join(f"{request}\n" for request in requests).encode())
        for request in requests:
            reply = await self.replies.get()
            assert reply.startswith("OK"), (request, reply)
        return reply.split()


class Hospital(Server):
    """A server with these people, its coordinators and Dee, whose clients all run at once."""

    def __init__(self, folder, people, coordinators=("cora",)):
        super().__init__([*people, *coordinators, "dee"], coordinators, folder)
        self.clients = []

    def __exit__(self, *_):
        for client in self.clients:
            client.reading.cancel()
            client.writer.close()
        super().__exit__()

    async def connect(self, person):
        client = AsyncClient(*await asyncio.open_connection(sock=self.sign_in(person)))
        self.clients.append(client)
        return client

    async def set_up(self, rosters):
        """Takes a list of SHIFT requests for each role."""
        cora = await self.connect("cora")
        await cora.ask("CATALOG ADD room ward-7", "CATALOG ADD stock saline", *[f"ROLE {role}" for role in ROLES])
        await asyncio.gather(*[(await self.connect("cora")).ask(*roster) for roster in rosters])
        return cora

    async def watch(self, people):
        watchers = {person: await self.connect(person) for person in people}
        for watcher in watchers.values():
            await watcher.ask("WATCH", "TARGETS")
        return watchers


def check(what, seconds, limit):
    print(f"{what}: {seconds:.2f} s", flush=True)
    assert seconds < limit, f"{what} should take under {limit} s"


async def rotating_staff():
    """Each of 199 watchers works in every role, over a year."""
    people, first = [f"w{n}" for n in range(199)], int(time.time()) - HOUR
    with Hospital("rotating", people) as hospital:
        await hospital.set_up(
            [
                f"SHIFT {role} {people[(i + 40 * j) % 199]} {stamp(first + j * SHIFT)} {stamp(first + (j + 1) * SHIFT)}"
                for j in range(1095)
            ]
            for i, role in enumerate(ROLES)
        )
        watchers, dee = await hospital.watch(people), await hospital.connect("dee")
        phones = {person: await hospital.connect(person) for person in people[:40]}

        began = time.time()
        for n in range(200):
            _, item, holder = await dee.ask(f"SEND {ROLES[n % 40]} check ward-7")
            await phones[holder].ask(f"ACCEPT {item}")
            await phones[holder].ask(f"COMPLETE {item}")
        check("sending, accepting and completing 200 items", time.time() - began, 5)

        began = time.time()
        await dee.ask(*[f"SEND {role} check ward-7" for role in ROLES])
        await asyncio.sleep(1)
        last = [watchers[person].notices[-1] for person in people[:40]]
        assert [line.split()[1:3] for _, line in last] == [["ITEM", f"{201 + i}"] for i in range(40)]
        check("the last notice of 40 SENDs at once", max(at for at, _ in last) - began, 1)


async def shift_change(shifts_per_role, sender_count=300, coordinator_count=1):
    """All 40 roles change hands at once with items open, and then the roster is extended."""
    pairs = [(f"a{i}", f"b{i}") for i in range(40)]
    senders = [f"s{n}" for n in range(sender_count)]
    coordinators = ["cora"] + [f"c{n}" for n in range(1, coordinator_count)]
    people = [person for pair in pairs for person in pair] + senders
    origin = int(time.time())

    def shift(i, j, start=None, end=None):
        start, end = start or origin + (j - 1) * SHIFT, end or origin + j * SHIFT
        return f"SHIFT {ROLES[i]} {pairs[i][j % 2]} {stamp(start)} {stamp(end)}"

    with Hospital(f"change-{shifts_per_role}-{sender_count}", people, coordinators) as hospital:
        # The first two shifts come last, so that the change is soon however long the rest took.
        await hospital.set_up([shift(i, j) for j in range(2, shifts_per_role)] for i in range(40))
        clerk, dee = await hospital.connect("cora"), await hospital.connect("dee")
        phones = [await hospital.connect(sender) for sender in senders]
        change = int(time.time()) + 9
        await clerk.ask(*[shift(i, 0, end=change) for i in range(40)], *[shift(i, 1, start=change) for i in range(40)])
        sends = [[f"SEND {ROLES[(i + j) % 40]} bring ward-7 {j + 1} saline" for j in range(5)] for i in range(sender_count)]
        await asyncio.gather(*[phone.ask(*requests) for phone, requests in zip(phones, sends)])
        for phone in phones:
            phone.writer.close()
        watchers = await hospital.watch(people + coordinators)
        assert time.time() < change - 1, "the setup ran into the shift change"
        await asyncio.sleep(change - 0.5 - time.time())
        for watcher in watchers.values():
            watcher.notices.clear()

        await asyncio.sleep(change + 0.01 - time.time())
        await dee.ask("READ 1")
        check("a READ at a shift change", time.time() - change, 1)
        await asyncio.sleep(change + 1.5 - time.time())
        times = [at for watcher in watchers.values() for at, _ in watcher.notices]
        check("the last notice of a shift change", max(times) - change, 1)
        expected = {sender: ["* CHASE uncovered"] * 5 for sender in senders}
        expected |= {person: ["* CHASE uncovered"] * 5 * sender_count for person in coordinators}
        expected |= {incoming: [f"* HANDOVER {role}"] for role, (_, incoming) in zip(ROLES[: sender_count + 4], pairs)}
        for person, watcher in watchers.items():
            assert [" ".join(line.split()[:3]) for _, line in watcher.notices] == expected.get(person, []), person
            watcher.notices.clear()

        began = time.time()
        for j in range(shifts_per_role, shifts_per_role + 90):
            for i in range(40):
                await watchers["cora"].ask(shift(i, j))
                assert time.time() - began < 10, f"only {(j - shifts_per_role) * 40 + i} SHIFTs took 10 s"
        check("3,600 SHIFTs", time.time() - began, 10)
        await asyncio.sleep(1)
        assert not any(watcher.notices for watcher in watchers.values())


failures = []
for case in [rotating_staff(), shift_change(1095), shift_change(90), shift_change(90, sender_count=15, coordinator_count=40)]:
    try:
        asyncio.run(asyncio.wait_for(case, 180))
    except AssertionError as failure:
        failures.append(f"{case.__name__}: {failure}")
sys.exit("\n".join(failures) or 0)
