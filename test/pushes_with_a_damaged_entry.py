#!/usr/bin/env python3
# Damages 64 bytes among the entries that wait for a player, and checks that she can still play.
import re, sys

sys.dont_write_bytecode = True
from playing import STORE, Server, resume, settle_every_star, talk_until_entries_are_in_a_file


def flip_bytes(places):
    """Doing this again undoes it."""
    for path, at in places:
        content = bytearray(path.read_bytes())
        content[at:at + 64] = bytes(byte ^ 0xFF for byte in content[at:at + 64])
        path.write_bytes(content)


with Server("24h") as server:
    # Cy is at Achernar, whose entries come first in the files.
    cy, *others = sorted(settle_every_star(), key=lambda player: player.star != "Achernar")
    server.restart("20ms")
    talk_until_entries_are_in_a_file([resume(player.key) for player in others])

    server.stop()
    damaged = [(path, path.read_bytes().index(b"achernar\0")) for path in STORE.glob("*.table")]
    flip_bytes(damaged)
    server.start("24h")
    client = resume(cy.key)
    assert "Welcome back" in client.welcome and "Entr" not in client.welcome, client.welcome
    line = client.read()
    assert line == ("Entries from 1 on can't be sent now, "
                    "because the server can't read your journal.\n"), line
    assert re.fullmatch(r"ok, year \d+\n", "".join(client.ask("rename Back")))
    assert re.match(r"settlement +Back at ", client.ask("status")[0])
    assert client.ask("journal 1") == ["no: the server can't read your journal now\n"]
    assert client.pushed == []

    server.stop()
    flip_bytes(damaged)
    server.start("24h")
    client = resume(cy.key)
    assert "Entr" not in client.welcome, client.welcome
    client.ask("")
    pushed = [int(line.split()[0][1:]) for line in client.pushed]
    latest = int(client.ask("journal")[-2].split()[0][1:])
    assert pushed == list(range(1, latest + 1)), pushed
