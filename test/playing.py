# What the scripts in this folder share: running the built server, and talking to it.
import os, pathlib, re, socket, subprocess, tarfile, threading, time

PLAYERS, WORDS = 48, "\U0001f52d" * 399
STORE = pathlib.Path("data/store")
port = int(os.environ["PORT"])


class Server:
    """Use this in a `with`, so that the process never outlives its script."""

    def __init__(self, year):
        self.start(year)

    def __enter__(self):
        return self

    def __exit__(self, *_):
        self.kill()

    def start(self, year):
        self.process = subprocess.Popen(
            [os.environ["PROGRAM"], "--listen", f"127.0.0.1:{port}", "--data", "data",
             "--year", year, "--joins-per-day", "99"], stdout=subprocess.PIPE)
        assert self.process.stdout.readline().startswith(b"listening"), "the server didn't start"

    def stop(self):
        self.process.terminate()
        assert self.process.wait(timeout=20) == 0, "the server didn't stop cleanly"

    def kill(self):
        self.process.kill()
        self.process.wait()

    def restart(self, year):
        self.stop()
        self.start(year)

    def crash_and_restart(self, year):
        self.kill()
        self.start(year)


def pipe(text):
    """Sends all of `text` and ends its input, whatever the replies, as `nc -N` would."""
    with socket.create_connection(("127.0.0.1", port), timeout=60) as connection:
        def write():
            connection.sendall(text.encode())
            connection.shutdown(socket.SHUT_WR)

        threading.Thread(target=write, daemon=True).start()
        return connection.makefile(encoding="utf-8").read()


class Client:
    def __init__(self, first_line):
        self.socket = socket.create_connection(("127.0.0.1", port), timeout=60)
        self.input = self.socket.makefile(encoding="utf-8")
        self.pushed = []
        self.welcome = "".join(self.ask(first_line))

    def read(self):
        line = self.input.readline()
        assert line, "the server hung up"
        if line.startswith("#"):
            self.pushed.append(line.replace(WORDS, ""))
        return line

    def ask(self, line):
        self.socket.sendall(f"{line}\n".encode())
        reply = [self.read()]
        while not reply[-1].startswith(("ok", "no:")):
            reply.append(self.read())
        return reply


class Player(Client):
    """A client that founds a settlement, and keeps what its welcome says."""

    def __init__(self, name):
        super().__init__(f"join {name}")
        self.star = re.search(r"founded .* at (\w+)\.", self.welcome)[1]
        self.key = re.search(r"back: resume (\w{32})\n", self.welcome)[1]
        self.good = re.search(r"harvest +2 (\w+)", self.welcome)[1]


def resume(key):
    return Client(f"resume {key}")


def settle_every_star():
    return [Player(f"Player {i}") for i in range(PLAYERS)]


def talk_until_entries_are_in_a_file(clients):
    """The latest entries are kept in memory, so this takes a lot of talk, and short years."""
    files, deadline = set(), time.monotonic() + 120
    while len(files) < 2:  # The first is complete once a second has been begun.
        assert time.monotonic() < deadline, "no entries were written to files"
        files.update(STORE.glob("*.table"))
        for client in clients:
            client.ask(f"broadcast {WORDS}")


def unpack_galaxy(name):
    """Makes a data folder from one that an earlier build saved."""
    with tarfile.open(pathlib.Path(__file__).with_name(name)) as saved:
        saved.extractall()
