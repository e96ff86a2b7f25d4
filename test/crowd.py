#!/usr/bin/env python3
# Fills the built server with players who broadcast the longest messages as fast as they may, kills
# it while those are in flight, and checks that everyone hears each of them once and on time.
import os, re, socket, subprocess

PLAYERS, ROUNDS, WORDS = 48, 5, "\U0001f52d" * 390
port = int(os.environ["PORT"])


def start(year):
    server = subprocess.Popen(
        [os.environ["PROGRAM"], "--listen", f"127.0.0.1:{port}", "--data", "data", "--year", year,
         "--joins-per-day", "99"], stdout=subprocess.PIPE)
    assert server.stdout.readline().startswith(b"listening"), "the server didn't start"
    return server


class Client:
    def __init__(self, first_line):
        self.socket = socket.create_connection(("127.0.0.1", port), timeout=60)
        self.input = self.socket.makefile(encoding="utf-8")
        self.pushed = []
        self.welcome = "".join(self.ask(first_line))

    def read(self):
        line = self.input.readline()
        assert line, "the server hung up"
        if line.startswith("#"):
            self.pushed.append(line.replace(WORDS, ""))
        return line

    def ask(self, line):
        self.socket.sendall(f"{line}\n".encode())
        reply = [self.read()]
        while not reply[-1].startswith(("ok", "no:")):
            reply.append(self.read())
        return reply


server = start("24h")
try:
    clients = [Client(f"join Player {i}") for i in range(PLAYERS)]
    assert Client("join Late").welcome.endswith("no: every star is settled\n")
    stars = [re.search(r"founded .* at (\w+)\.", client.welcome)[1] for client in clients]
    keys = [re.search(r"back: resume (\w+)", client.welcome)[1] for client in clients]
    for client in clients:
        for round in range(ROUNDS):
            assert client.ask(f"broadcast {round}{WORDS}")[-1].startswith("ok")

    server.kill()
    server.wait()
    server = start("50ms")

    for star, key in zip(stars, keys):
        client = Client(f"resume {key}")
        while sum("says \"4\"" in line for line in client.pushed) < PLAYERS - 1:
            client.read()

        distances = {row.split()[0]: int(row.split()[1])
                     for row in client.ask("telescope") if re.match(r"[A-Z]\w+ +\d", row)}
        heard = re.findall(r'year (\d+), from (\w+) \(sent (\d+)\): Player \d+ says "(\d)"',
                           "".join(client.pushed))
        assert sorted((sender, int(round)) for _, sender, _, round in heard) == sorted(
            (other, round) for other in stars if other != star for round in range(ROUNDS))
        assert all(int(year) - int(left) == distances[sender] for year, sender, left, _ in heard)

    assert "crossed" in "".join(client.ask(f"chart {stars[0]}"))
    server.terminate()
    assert server.wait(timeout=20) == 0, "the server didn't stop cleanly"
finally:
    server.kill()
