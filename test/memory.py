#!/usr/bin/env python3
"""Checks that a server which is short of memory can finish what it has accepted."""
import os

from appeals import TEAM, ask_all, keep_every_report
from harness import Client, server, tokens

LONG_NAME = "p" * 64


def ask_each(name, lines):
    """Sends the lines a hundred at a time, and returns the replies."""
    clients = [Client(name) for _ in range(100)]
    return [reply for at in range(0, len(lines), 100)
            for reply in ask_all(clients[:len(lines) - at], lines[at:at + 100])]


def fill_with_results(producer, new_key):
    """Has the team close reports until no more are accepted, and returns their keys."""
    keys = []
    while True:
        offered = [new_key() for _ in range(2000)]
        replies = ask_each(producer, [f"SUBMIT {key} en v low x" for key in offered])
        assert set(replies) <= {"OK", "ERR full"}, set(replies)
        accepted = [key for key, reply in zip(offered, replies) if reply == "OK"]
        if not accepted:
            return keys
        keys += accepted
        keep_every_report(len(accepted))
        Client(TEAM[0]).work(lambda _: "keep")


def close_reports(name, count):
    client = Client(name)
    for _ in range(count):
        assert (reply := client.ask("FETCH")).startswith("OK case "), reply
        client.do(f"VERDICT {reply.split()[2]} keep")


def results_can_be_acknowledged_on_a_full_server(data, memory, producer, new_key):
    env = dict(STET_MEMORY=memory, PRODUCERS=tokens(["chat", producer]), REVIEWERS=tokens(TEAM + ["bo"]))
    with server(data, "--practice", "0", **env):
        root, chat = Client("root"), Client("chat")
        root.do("CATEGORY v 0 75 100 3")
        root.do("REVIEWER bo regular 0 de")
        for name in TEAM:
            root.do(f"REVIEWER {name} regular 0 en")
        for n in range(20):
            chat.do(f"SUBMIT d{n} de v low x")

        keys = fill_with_results(producer, new_key)
        assert set(ask_each(producer, [f"ACK {key} agreement" for key in keys])) == {"OK"}
        close_reports("bo", 10)

    with server(data, "--practice", "0", **env):
        close_reports("bo", 10)
        assert Client("root").ask("STATS") == f"OK 0 0 {len(keys) + 20}"
    return len(keys)


if __name__ == "__main__":
    count = results_can_be_acknowledged_on_a_full_server("hex", "48M", LONG_NAME, lambda: os.urandom(32).hex())
    assert count >= 20_000, count
