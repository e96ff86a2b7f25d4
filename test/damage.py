#!/usr/bin/env python3
# Damages the journals on disk, and checks that the reply to a command still says what it did.
import glob, os, re, sys, time

sys.dont_write_bytecode = True
from playing import PLAYERS, WORDS, Client, start


def ships_at_home(key):
    return int(re.search(r"ships +(\d+) of", Client(f"resume {key}").welcome)[1])


def restart(server):
    server.terminate()
    server.wait(timeout=20)
    return start("24h")


server = start("20ms")
try:
    clients = [Client(f"join Player {i}") for i in range(PLAYERS)]
    keys = [re.search(r"back: resume (\w+)", client.welcome)[1] for client in clients]
    goods = [re.search(r"harvest +\d+ (\w+)", client.welcome)[1] for client in clients]

    # The latest entries are kept in memory, so it takes a lot of talk to put some in a file. That
    # one is complete once a second has been begun.
    files, deadline = set(), time.monotonic() + 120
    while len(files) < 2:
        assert time.monotonic() < deadline, "no entries were written to files"
        files.update(glob.glob("data/store/*.table"))
        for client in clients:
            client.ask(f"broadcast {WORDS}")

    # Everyone catches up while time stands still, and then a restart empties the cache.
    server = restart(server)
    for key in keys:
        Client(f"resume {key}").ask("")
    server = restart(server)
    for path in glob.glob("data/store/*.table"):
        with open(path, "r+b") as file:
            file.write(bytes(os.path.getsize(path) * 9 // 10))

    unreadable = 0
    for key, good in zip(keys, goods):
        unreadable += Client(f"resume {key}").ask("journal 1")[-1].startswith("no:")
        client = Client(f"resume {key}")
        try:
            *news, reply = client.ask(f"ship sol 1 {good} for fusion")
        except ConnectionResetError:
            # The store ends the connection if the change itself meets the damage, and saves nothing.
            reply = "no reply"

        assert reply.startswith("ok") == (ships_at_home(key) == 2), f"{reply!r} was untrue"

        # Its entry is pushed, or else she's told once that it can't be, and she's still connected.
        if reply.startswith("ok"):
            assert re.fullmatch(r"(#\d+ |Entries from \d+ on can't be sent now).*\n", "".join(news))
            assert client.ask("") == [reply]

    assert unreadable > 0, "the damage was never noticed"
finally:
    server.kill()
