#!/usr/bin/env python3
"""Checks what README.md says of the data folder: one server uses it at a time, and a copy is a backup."""
import shutil
import time

from built import HOUR, PORT, Client, Server, stamp

STAFF = ["cora", "ann", "bob", "dee"]
NOW = int(time.time())

with Server(STAFF, ["cora"]) as server:
    cora, bob, dee = Client(server, "cora"), Client(server, "bob"), Client(server, "dee")
    assert cora.ask("ROLE porter") == cora.ask("CATALOG ADD room ward-7") == "OK"
    assert cora.ask(f"SHIFT porter bob {stamp(NOW - HOUR)} {stamp(NOW + 7 * HOUR)}") == "OK 1"
    assert dee.ask("SEND porter check ward-7") == "OK 1 bob"
    assert bob.ask("ACCEPT 1") == "OK"
    [line] = dee.listing("READ 1")
    assert line in [f"1 porter accepted bob dee {stamp(at)} check ward-7" for at in range(NOW, int(time.time()) + 1)]

    with Server(STAFF, ["cora"], port=PORT + 1) as second:
        assert not second.has_listened and second.process.wait(30) == 3
    assert dee.listing("READ 1") == [line]
    assert server.stop() == 0

shutil.copytree("data", "backup")
with Server(STAFF, ["cora"], folder="backup") as server:
    dee = Client(server, "dee")
    assert dee.listing("READ 1") == [line]
    assert dee.ask("SEND porter clean ward-7") == "OK 2 bob"
