#!/usr/bin/env python3
# Fills the built server with players who each send a year's worth of the longest messages, kills
# it while those are in flight, and checks that each one is heard once and on time.
import re, sys

sys.dont_write_bytecode = True
from playing import WORDS, Client, Server, resume, settle_every_star

with Server("24h") as server:
    players = settle_every_star()
    assert Client("join Late").welcome.endswith("no: every star is settled\n")
    stars = [player.star for player in players]
    sent = {star: [] for star in stars}
    for at, player in enumerate(players):
        assert player.ask(f"broadcast 0{WORDS}")[-1].startswith("ok")
        for other in stars:
            if other != stars[at]:
                sent[other].append((stars[at], "0"))
        for number in "1234":
            assert player.ask(f"greet {stars[at - 1]} {number}{WORDS}")[-1].startswith("ok")
            sent[stars[at - 1]].append((stars[at], number))

    server.crash_and_restart("50ms")

    for player in players:
        client, star = resume(player.key), player.star
        while sum(": Player " in line for line in client.pushed) < len(sent[star]):
            client.read()

        distances = {row.split()[0]: int(row.split()[1])
                     for row in client.ask("telescope") if re.match(r"[A-Z]\w+ +\d", row)}
        heard = re.findall(r'year (\d+), from (\w+) \(sent (\d+)\): Player \d+ says "(\d)"',
                           "".join(client.pushed))
        assert sorted((sender, number) for _, sender, _, number in heard) == sorted(sent[star])
        assert all(int(year) - int(left) == distances[sender] for year, sender, left, _ in heard)

    assert "crossed" in "".join(client.ask(f"chart {stars[0]}"))
    server.stop()
