# What the scripts in this folder share: starting the built server, and talking to it.
import os, socket, subprocess, threading

PLAYERS, WORDS = 48, "\U0001f52d" * 399
port = int(os.environ["PORT"])


def start(year):
    server = subprocess.Popen(
        [os.environ["PROGRAM"], "--listen", f"127.0.0.1:{port}", "--data", "data", "--year", year,
         "--joins-per-day", "99"], stdout=subprocess.PIPE)
    assert server.stdout.readline().startswith(b"listening"), "the server didn't start"
    return server


def pipe(text):
    """Sends all of `text` and ends its input, whatever the replies, as `nc -N` would."""
    with socket.create_connection(("127.0.0.1", port), timeout=60) as connection:
        def write():
            connection.sendall(text.encode())
            connection.shutdown(socket.SHUT_WR)

        threading.Thread(target=write, daemon=True).start()
        return connection.makefile(encoding="utf-8").read()


class Client:
    def __init__(self, first_line):
        self.socket = socket.create_connection(("127.0.0.1", port), timeout=60)
        self.input = self.socket.makefile(encoding="utf-8")
        self.pushed = []
        self.welcome = "".join(self.ask(first_line))

    def read(self):
        line = self.input.readline()
        assert line, "the server hung up"
        if line.startswith("#"):
            self.pushed.append(line.replace(WORDS, ""))
        return line

    def ask(self, line):
        self.socket.sendall(f"{line}\n".encode())
        reply = [self.read()]
        while not reply[-1].startswith(("ok", "no:")):
            reply.append(self.read())
        return reply
