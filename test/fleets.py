#!/usr/bin/env python3
# Gives every player the largest fleet, sends all of it away, and checks each list after a crash.
import re, sys, time

sys.dont_write_bytecode = True
from playing import PLAYERS, Client, start

FLEET = {"ore": "shipyards", "grain": "hibernation", "spice": "astrogation"}


def do(client, line):
    reply = client.ask(line)
    assert reply[-1].startswith("ok"), (line, reply)
    return "".join(reply)


def wait_for(client, pattern):
    while not re.search(pattern, do(client, "status")):
        time.sleep(0.05)


def restart(server, year):
    server.kill()
    server.wait()
    return start(year)


server = start("10ms")
try:
    clients = [Client(f"join Player {i}") for i in range(PLAYERS)]
    keys = [re.search(r"resume \w{32}", client.welcome)[0] for client in clients]
    stars = [re.search(r"founded .* at (\w+)\.", client.welcome)[1] for client in clients]
    goods = [re.search(r"harvest +\d+ (\w+)", client.welcome)[1] for client in clients]
    for client, own in zip(clients, goods):
        wait_for(client, rf"stock .*\b200 {own}")
        for good in ["ore", "ice", "grain", "spice"]:
            do(client, f"standing accept 1 {good} for any")
        if own in FLEET:
            do(client, f"invent {FLEET[own]}")

    for client, own in zip(clients, goods):
        for good in FLEET.keys() - {own}:
            do(client, f"ship {stars[goods.index(good)]} 1 {own} for {FLEET[good]}")
    for client in clients:
        wait_for(client, "9 of 9 at home")

    server = restart(server, "24h")
    lists = []
    for key, own in zip(keys, goods):
        client, lines = Client(key), []
        for cargo in range(1, 10):
            terms = f"{cargo} {own} for 1000000 spice"
            left, due = re.search(r"year (\d+), to Sol \(due (\d+)\): your ship will offer " + terms,
                                  do(client, f"ship sol {terms}")).groups()
            lines.append(f"Sol {terms}, left {left}: outbound, due {due}\n")
        lists.append(lines)

    server = restart(server, "24h")
    for key, lines in zip(keys, lists):
        client = Client(key)
        assert "0 of 9 at home" in client.welcome and client.ask("ships")[:-1] == lines
finally:
    server.kill()
