#!/usr/bin/env python3
# Gives every player the largest fleet, sends all of it away, and checks each list after a crash.
import re, sys, time

sys.dont_write_bytecode = True
from playing import Server, resume, settle_every_star

FLEET = {"ore": "shipyards", "grain": "hibernation", "spice": "astrogation"}


def do(client, line):
    reply = client.ask(line)
    assert reply[-1].startswith("ok"), (line, reply)
    return "".join(reply)


def wait_for(client, pattern):
    while not re.search(pattern, do(client, "status")):
        time.sleep(0.05)


with Server("10ms") as server:
    players = settle_every_star()
    for player in players:
        wait_for(player, rf"stock .*\b200 {player.good}")
        for good in ["ore", "ice", "grain", "spice"]:
            do(player, f"standing accept 1 {good} for any")
        if player.good in FLEET:
            do(player, f"invent {FLEET[player.good]}")

    for player in players:
        for good in FLEET.keys() - {player.good}:
            seller = next(other for other in players if other.good == good)
            do(player, f"ship {seller.star} 1 {player.good} for {FLEET[good]}")
    for player in players:
        wait_for(player, "9 of 9 at home")

    server.crash_and_restart("24h")
    lists = []
    for player in players:
        client, lines = resume(player.key), []
        for cargo in range(1, 10):
            terms = f"{cargo} {player.good} for 1000000 spice"
            left, due = re.search(r"year (\d+), to Sol \(due (\d+)\): your ship will offer " + terms,
                                  do(client, f"ship sol {terms}")).groups()
            lines.append(f"Sol {terms}, left {left}: outbound, due {due}\n")
        lists.append(lines)

    server.crash_and_restart("24h")
    for player, lines in zip(players, lists):
        client = resume(player.key)
        assert "0 of 9 at home" in client.welcome and client.ask("ships")[:-1] == lines
