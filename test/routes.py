#!/usr/bin/env python3
# Gives every player ten routes, each of which reads all 20 instructions at every star, and checks
# that each fleet leaves for its nearest buyer after a crash.
import re, sys

sys.dont_write_bytecode = True
from playing import Server, resume, settle_every_star

WANTED = {"ore": "ice", "ice": "grain", "grain": "spice", "spice": "ore"}

with Server("24h") as server:
    players = settle_every_star()
    for player in players:
        own = player.good
        lines = [f"standing accept 1 {got} for {rate} {paid}"
                 for rate in range(1, 6) for got, paid in WANTED.items()]
        lines += ["autobuild on"] + [f"route any 1 {own} for 5 {WANTED[own]} until 1000000"] * 10
        for line in lines:
            assert player.ask(line) == ["ok, year 400\n"]

    server.crash_and_restart("50ms")

    for player in players:
        client = resume(player.key)
        while sum("your ship will offer" in line for line in client.pushed) < 3:
            client.read()

        rows = [row.split() for row in client.ask("telescope") if "  Player " in row]
        distance, buyer = min((int(row[1]), row[0]) for row in rows[1:])
        voyages = re.findall(r"year (\d+), to (\w+) .*your ship will", "".join(client.pushed))
        assert voyages[:3] == [(str(400 + distance), buyer)] * 3, voyages
        assert sum(". any 1 " in row for row in client.ask("routes")) == 10
