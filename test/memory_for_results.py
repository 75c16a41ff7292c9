#!/usr/bin/env python3
"""Checks that a full server has room to acknowledge its results.

These are apart from memory.py so that each script takes under a minute.
"""
import os
import random

from harness import TEAM, Client, ask_each, do_each, fill, keep_every_report, server, tokens

LONG_NAME = "p" * 64


def fill_with_results(producer, new_key):
    """Has the team close reports until no more are accepted, and returns their keys."""
    keys = []
    while True:
        offered = [new_key() for _ in range(2000)]
        replies = ask_each(producer, [f"SUBMIT {key} en v low x" for key in offered])
        assert set(replies) <= {"OK", "ERR full"}, set(replies)
        accepted = [key for key, reply in zip(offered, replies) if reply == "OK"]
        if not accepted:
            return keys
        keys += accepted
        keep_every_report(len(accepted))
        Client(TEAM[0]).keep()


def results_can_be_acknowledged_on_a_full_server():
    env = dict(STET_MEMORY="48M", PRODUCERS=tokens(["chat", LONG_NAME]), REVIEWERS=tokens(TEAM + ["bo"]))
    with server("results", "--practice", "0", **env):
        root, chat = Client("root"), Client("chat")
        root.do("CATEGORY v 0 75 100 3")
        root.do("REVIEWER bo regular 0 de")
        for name in TEAM:
            root.do(f"REVIEWER {name} regular 0 en")
        for n in range(20):
            chat.do(f"SUBMIT d{n} de v low x")

        keys = fill_with_results(LONG_NAME, lambda: os.urandom(32).hex())
        assert len(keys) >= 20_000, len(keys)
        do_each(LONG_NAME, [f"ACK {key} agreement" for key in keys])
        Client("bo").keep(10)

    with server("results", "--practice", "0", **env):
        Client("bo").keep(10)
        assert Client("root").ask("STATS") == f"OK 0 0 {len(keys) + 20}"


def each_step_of_a_report_gives_room_back(seed):
    """New reports may take all the room that the server offers. So each later step of a report has to
    cost less than was kept back for it, whatever its names are and in whatever order it comes."""
    print("seed", seed)
    rng = random.Random(seed)
    producer, width = "p" * rng.randint(1, 64), rng.randint(16, 64)
    is_counted = rng.choice([True, False])
    keys = [f"{n:0{width}}" if is_counted else rng.randbytes(32).hex()[:width] for n in range(8000)]

    def send(request):
        rng.choice([rng.shuffle, list.sort, list.reverse])(keys)
        do_each(producer, [request.format(key) for key in keys])

    def take_all_room(step):
        return fill("chat", lambda key: f"SUBMIT {step}-{key} unread v low x")

    with server("steps", STET_MEMORY="80M", PRODUCERS=tokens(["chat", producer]), REVIEWERS=tokens(TEAM)):
        root = Client("root")
        root.do("CATEGORY v 0 75 100 3")
        for name in TEAM:
            root.do(f"REVIEWER {name} regular 0 en")
        send("SUBMIT {} en v low x")
        take_all_room("submitted")
        keep_every_report(len(keys))
        assert take_all_room("closed") > 100
        send("ACK {} agreement")
        assert take_all_room("acknowledged") > 100


if __name__ == "__main__":
    each_step_of_a_report_gives_room_back(random.randrange(1 << 32))
    results_can_be_acknowledged_on_a_full_server()
