#!/usr/bin/env python3
# Fills the built server with players who each send a year's worth of the longest messages, kills
# it while those are in flight, and checks that each one is heard once and on time.
import re, sys

sys.dont_write_bytecode = True
from playing import PLAYERS, WORDS, Client, start

server = start("24h")
try:
    clients = [Client(f"join Player {i}") for i in range(PLAYERS)]
    assert Client("join Late").welcome.endswith("no: every star is settled\n")
    stars = [re.search(r"founded .* at (\w+)\.", client.welcome)[1] for client in clients]
    keys = [re.search(r"back: resume (\w+)", client.welcome)[1] for client in clients]
    sent = {star: [] for star in stars}
    for at, client in enumerate(clients):
        assert client.ask(f"broadcast 0{WORDS}")[-1].startswith("ok")
        for other in stars:
            if other != stars[at]:
                sent[other].append((stars[at], "0"))
        for number in "1234":
            assert client.ask(f"greet {stars[at - 1]} {number}{WORDS}")[-1].startswith("ok")
            sent[stars[at - 1]].append((stars[at], number))

    server.kill()
    server.wait()
    server = start("50ms")

    for star, key in zip(stars, keys):
        client = Client(f"resume {key}")
        while sum(": Player " in line for line in client.pushed) < len(sent[star]):
            client.read()

        distances = {row.split()[0]: int(row.split()[1])
                     for row in client.ask("telescope") if re.match(r"[A-Z]\w+ +\d", row)}
        heard = re.findall(r'year (\d+), from (\w+) \(sent (\d+)\): Player \d+ says "(\d)"',
                           "".join(client.pushed))
        assert sorted((sender, number) for _, sender, _, number in heard) == sorted(sent[star])
        assert all(int(year) - int(left) == distances[sender] for year, sender, left, _ in heard)

    assert "crossed" in "".join(client.ask(f"chart {stars[0]}"))
    server.terminate()
    assert server.wait(timeout=20) == 0, "the server didn't stop cleanly"
finally:
    server.kill()
