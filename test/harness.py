"""Starts the built server and talks to it, for the scripts in this folder.

The test runner starts each in an empty folder, with the program's path in PROGRAM.
"""
import contextlib
import os
import pathlib
import shutil
import signal
import socket
import subprocess
import time
from concurrent.futures import ThreadPoolExecutor

REGULARS = [f"r{n}" for n in range(12)]
TEAM = [f"r{n}" for n in range(100)]
LONGEST_POST = "x" * 4000


def token(name):
    return f"{name}-0123456789abcdef"


def tokens(names):
    return ",".join(f"{name}:{token(name)}" for name in names)


ENV = dict(os.environ, ADMINS=tokens(["root"]), PRODUCERS=tokens(["forum"]),
           REVIEWERS=tokens(REGULARS + ["sam"]))
PROGRAM, PORT = os.environ["PROGRAM"], int(os.environ["PORT"])
COMMAND = [PROGRAM, "--listen", f"127.0.0.1:{PORT}"]


@contextlib.contextmanager
def server(data, *flags, **env):
    """Runs the server for the length of a `with`, and then kills it."""
    process = subprocess.Popen(COMMAND + ["--data", data, *flags], env=ENV | env, stdout=subprocess.PIPE)
    try:
        assert process.stdout.readline().startswith(b"listening on")
        yield process
    finally:
        process.kill()
        process.wait()


def copy_as_after_a_crash(process, data, copy):
    """Copies a running server's data. It's stopped meanwhile, so the copy is what a crash would leave."""
    process.send_signal(signal.SIGSTOP)
    shutil.copytree(data, copy)
    process.send_signal(signal.SIGCONT)


def unpack(archive, data):
    """Makes a data folder from one of the archives that are beside the scripts."""
    shutil.unpack_archive(pathlib.Path(__file__).parent / archive, data)


class Client:
    """A connection, which signs in if it's given a name."""

    def __init__(self, name=None):
        self.socket = socket.create_connection(("127.0.0.1", PORT), timeout=60)
        self.replies = self.socket.makefile(encoding="utf-8", newline="\n")
        if name:
            assert self.ask(f"AUTH {token(name)}").startswith("OK")

    def close(self):
        self.replies.close()
        self.socket.close()

    def ask(self, line):
        self.socket.sendall(f"{line}\n".encode())
        return self.replies.readline().rstrip("\n")

    def do(self, line):
        reply = self.ask(line)
        assert reply == "OK", (line[:60], reply)

    def listing(self, line):
        return [self.replies.readline().split() for _ in range(int(self.ask(line).split()[1]))]

    def work(self, judge, count=None):
        """Answers exactly `count` cases, or else all that there are. Returns the category and post of each."""
        seen = []
        while len(seen) != count:
            reply = self.ask("FETCH")
            if reply == "OK none" and count is None:
                break
            assert reply.startswith("OK case "), reply
            _, _, ticket, _, category, _, post = reply.split(" ", 6)
            self.do(f"VERDICT {ticket} {judge(post)}")
            seen.append((category, post))
        return seen

    def keep(self, count=None):
        """The same, with `keep` for every verdict. Returns just the posts."""
        return [post for _, post in self.work(lambda _: "keep", count)]


def together(work, items):
    with ThreadPoolExecutor(len(items)) as pool:
        return list(pool.map(work, items))


def fill(name, request):
    """Sends `request(key)` with new keys until the server is full, and returns how many it took."""
    def send(worker):
        client = Client(name)
        for n in range(20_000):
            if (reply := client.ask(request(f"k{worker}-{n}"))) != "OK":
                assert reply == "ERR full", reply
                return n
        raise AssertionError("the memory never filled")

    return sum(together(send, range(8)))


def ask_all(clients, lines):
    """Has each client send its line at once, which is much cheaper than a thread for each."""
    for client, line in zip(clients, lines):
        client.socket.sendall(f"{line}\n".encode())
    return [client.replies.readline().rstrip("\n") for client in clients]


def ask_each(name, lines):
    """Sends the lines a hundred at a time, and returns the replies."""
    clients = [Client(name) for _ in range(100)]
    return [reply for at in range(0, len(lines), 100)
            for reply in ask_all(clients[:len(lines) - at], lines[at:at + 100])]


def do_each(name, lines):
    assert (replies := set(ask_each(name, lines))) == {"OK"}, replies


def keep_every_report(count):
    """Has TEAM say `keep` to `count` cases, rounded down to a hundred."""
    team = [Client(name) for name in TEAM]
    for _ in range(count // 100):
        tickets = [case.split()[2] for case in ask_all(team, ["FETCH"] * 100)]
        assert ask_all(team, [f"VERDICT {ticket} keep" for ticket in tickets]) == ["OK"] * 100


def time_of(client, line):
    """The best of several tries, so that a busy machine doesn't count."""
    def once():
        start = time.perf_counter()
        client.listing(line)
        return time.perf_counter() - start

    return min(once() for _ in range(50))
