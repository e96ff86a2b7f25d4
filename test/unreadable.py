#!/usr/bin/env python3
# Damages 64 bytes among the entries that wait for a player, and checks that she can still play.
import pathlib, re, sys, time

sys.dont_write_bytecode = True
from playing import PLAYERS, WORDS, Client, start

store = pathlib.Path("data/store")


def stop(server):
    server.terminate()
    assert server.wait(timeout=20) == 0, "the server didn't stop cleanly"


def flip_bytes(places):
    """Doing this again undoes it."""
    for path, at in places:
        content = bytearray(path.read_bytes())
        content[at:at + 64] = bytes(byte ^ 0xFF for byte in content[at:at + 64])
        path.write_bytes(content)


server = start("24h")
try:
    # Cy is at Achernar, whose entries come first in the files.
    welcomes = [Client(f"join Player {i}").welcome for i in range(PLAYERS)]
    welcomes.sort(key=lambda welcome: "at Achernar." not in welcome)
    cy, *others = [re.search(r"resume \w{32}", welcome)[0] for welcome in welcomes]
    stop(server)

    # As in damage.py, it takes a lot of talk to put entries in a file.
    server = start("20ms")
    clients = [Client(resume) for resume in others]
    files, deadline = set(), time.monotonic() + 120
    while len(files) < 2:
        assert time.monotonic() < deadline, "no entries were written to files"
        files.update(store.glob("*.table"))
        for client in clients:
            client.ask(f"broadcast {WORDS}")

    stop(server)
    damaged = [(path, path.read_bytes().index(b"achernar\0")) for path in store.glob("*.table")]
    flip_bytes(damaged)
    server = start("24h")
    client = Client(cy)
    assert "Welcome back" in client.welcome and "Entr" not in client.welcome, client.welcome
    line = client.read()
    assert line == ("Entries from 1 on can't be sent now, "
                    "because the server can't read your journal.\n"), line
    assert re.fullmatch(r"ok, year \d+\n", "".join(client.ask("rename Back")))
    assert re.match(r"settlement +Back at ", client.ask("status")[0])
    assert client.ask("journal 1") == ["no: the server can't read your journal now\n"]
    assert client.pushed == []

    stop(server)
    flip_bytes(damaged)
    server = start("24h")
    client = Client(cy)
    assert "Entr" not in client.welcome, client.welcome
    client.ask("")
    pushed = [int(line.split()[0][1:]) for line in client.pushed]
    latest = int(client.ask("journal")[-2].split()[0][1:])
    assert pushed == list(range(1, latest + 1)), pushed
finally:
    server.kill()
