"""Starts the built server and talks to it, for the scripts in this folder.

The test runner starts each in an empty folder, with the program's path in PROGRAM.
"""
import contextlib
import os
import socket
import subprocess
from concurrent.futures import ThreadPoolExecutor

REGULARS = [f"r{n}" for n in range(12)]
LONGEST_POST = "x" * 4000


def token(name):
    return f"{name}-0123456789abcdef"


def tokens(names):
    return ",".join(f"{name}:{token(name)}" for name in names)


ENV = dict(os.environ, ADMINS=tokens(["root"]), PRODUCERS=tokens(["forum"]),
           REVIEWERS=tokens(REGULARS + ["sam"]))
PROGRAM, PORT = os.environ["PROGRAM"], int(os.environ["PORT"])
COMMAND = [PROGRAM, "--listen", f"127.0.0.1:{PORT}"]


@contextlib.contextmanager
def server(data, *flags, **env):
    """Runs the server for the length of a `with`, and then kills it."""
    process = subprocess.Popen(COMMAND + ["--data", data, *flags], env=ENV | env, stdout=subprocess.PIPE)
    try:
        assert process.stdout.readline().startswith(b"listening on")
        yield process
    finally:
        process.kill()
        process.wait()


class Client:
    """A connection, which signs in if it's given a name."""

    def __init__(self, name=None):
        self.socket = socket.create_connection(("127.0.0.1", PORT), timeout=60)
        self.replies = self.socket.makefile(encoding="utf-8", newline="\n")
        if name:
            assert self.ask(f"AUTH {token(name)}").startswith("OK")

    def close(self):
        self.replies.close()
        self.socket.close()

    def ask(self, line):
        self.socket.sendall(f"{line}\n".encode())
        return self.replies.readline().rstrip("\n")

    def do(self, line):
        reply = self.ask(line)
        assert reply == "OK", (line[:60], reply)

    def listing(self, line):
        return [self.replies.readline().split() for _ in range(int(self.ask(line).split()[1]))]

    def work(self, judge):
        """Answers cases until there's none, and returns the category and post of each."""
        seen = []
        while (reply := self.ask("FETCH")) != "OK none":
            assert reply.startswith("OK case "), reply
            _, _, ticket, _, category, _, post = reply.split(" ", 6)
            self.do(f"VERDICT {ticket} {judge(post)}")
            seen.append((category, post))
        return seen


def together(work, items):
    with ThreadPoolExecutor(len(items)) as pool:
        return list(pool.map(work, items))


def fill(name, request):
    """Sends `request(key)` with new keys until the server is full, and returns how many it took."""
    def send(worker):
        client = Client(name)
        for n in range(20_000):
            if (reply := client.ask(request(f"k{worker}-{n}"))) != "OK":
                assert reply == "ERR full", reply
                return n
        raise AssertionError("the memory never filled")

    return sum(together(send, range(8)))
