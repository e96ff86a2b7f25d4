#!/usr/bin/env python3
# Damages the journals on disk, and checks that the reply to a command still says what it did.
import re, sys

sys.dont_write_bytecode = True
from playing import STORE, Server, resume, settle_every_star, talk_until_entries_are_in_a_file


def ships_at_home(key):
    return int(re.search(r"ships +(\d+) of", resume(key).welcome)[1])


with Server("20ms") as server:
    players = settle_every_star()
    talk_until_entries_are_in_a_file(players)

    # Everyone catches up while time stands still, and then a restart empties the cache.
    server.restart("24h")
    for player in players:
        resume(player.key).ask("")
    server.restart("24h")
    for path in STORE.glob("*.table"):
        with open(path, "r+b") as file:
            file.write(bytes(path.stat().st_size * 9 // 10))

    unreadable = 0
    for player in players:
        unreadable += resume(player.key).ask("journal 1")[-1].startswith("no:")
        client = resume(player.key)
        try:
            *news, reply = client.ask(f"ship sol 1 {player.good} for fusion")
        except ConnectionResetError:
            # The store ends the connection if the change itself meets the damage, and saves nothing.
            reply = "no reply"

        assert reply.startswith("ok") == (ships_at_home(player.key) == 2), f"{reply!r} was untrue"

        # Its entry is pushed, or else she's told once that it can't be, and she's still connected.
        if reply.startswith("ok"):
            assert re.fullmatch(r"(#\d+ |Entries from \d+ on can't be sent now).*\n", "".join(news))
            assert client.ask("") == [reply]

    assert unreadable > 0, "the damage was never noticed"
