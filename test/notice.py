#!/usr/bin/env python3
# Checks the notice on real sockets and a real disk, with a player who's quicker than its saves.
import re, sys

sys.dont_write_bytecode = True
from playing import Player, Server, pipe, resume


def notice(client):
    return re.search(r"Welcome back to \w+\.\n(.*?)settlement ", client.welcome, re.S)[1]


def notice_of(number):
    return (f"Entry {number} was sent since you last typed a line. "
            f"If you missed it, see `journal {number}`.\n")


with Server("24h") as server:
    for player in range(10):
        client = Player(f"Player {player}")
        key = client.key
        for number in range(1, 5):
            # She's back as soon as the entry has reached her, while its push is being saved.
            client.socket.sendall(b"greet sol Hello\n")
            assert client.read().startswith(f"#{number} ")
            if player == 0:
                server.restart("24h")

            client = resume(key)
            assert notice(client) == notice_of(number), client.welcome
            assert client.ask("") == ["ok, year 400\n"]
            client = resume(key)
            assert notice(client) == "", client.welcome

        # Piped lines are all answered, and are typed too soon to confirm what they bring.
        replies = pipe(f"resume {key}\ngreet sol Hello\n" + "\n" * 1_000)
        assert replies.count("ok, year 400\n") == 1_002 and replies.count("\n#5 ") == 1
        assert notice(resume(key)) == notice_of(5)

        # Nor does a longer script, even one that's more than the system's buffers hold.
        lines = [579, 580, 5_000, 200_000][player % 4]
        assert pipe(f"resume {key}\n" + "status\n" * lines).count("\nok, ") == 1 + lines
        assert notice(resume(key)) == notice_of(5), f"{lines} lines cleared the notice"

        # A last line with no newline is refused after all the other replies, and confirms nothing.
        replies = pipe(f"resume {key}\n" + "status\n" * 5_000 + "rename Cut")
        assert replies.endswith("400\nno: that line had no newline, so nothing was done\n")
        assert notice(resume(key)) == notice_of(5)
