#!/usr/bin/env python3
"""Changes a category whose backlog is as large as a producer's quota, or as the memory allows."""
import threading
import time

from harness import LONGEST_POST, REGULARS, Client, fill, server, together, tokens


def the_largest_backlog_moves_in_order_despite_a_kill():
    def submit(worker):
        forum = Client("forum")
        lines = [f"SUBMIT {worker}-{n} en v normal {worker} {n}\n" for n in range(1000)]
        forum.socket.sendall("".join(lines).encode())
        assert all(forum.replies.readline() == "OK\n" for _ in lines)

    with server("large") as process:
        root = Client("root")
        root.do("CATEGORY v 1 75 100 3")
        root.do("REVIEWER sam senior 3000 en")
        for name in REGULARS:
            root.do(f"REVIEWER {name} regular 1000 en")
        together(submit, range(100))

        Client("root").socket.sendall(b"CATEGORY v 1 75 100 0\n")
        deadline = time.monotonic() + 60
        while root.ask("STATS") == "OK 100000 0 0":
            assert time.monotonic() < deadline
        process.kill()

    with server("large"):
        root = Client("root")
        still_open, escalated, closed = map(int, root.ask("STATS").split()[1:])
        assert still_open > 0 and escalated > 0 and still_open + escalated == 100_000 and closed == 0

        is_done = threading.Event()

        def act(name):
            client = Client(name)
            if name == "root":
                try:
                    client.do("CATEGORY v 1 75 100 0")
                finally:
                    is_done.set()
            while not is_done.is_set():
                assert client.ask("FETCH") == "OK none"

        together(act, REGULARS + ["root"])
        assert root.ask("STATS") == "OK 0 100000 0"
        root.do("CATEGORY v 1 75 100 3")
        assert root.ask("STATS") == "OK 100000 0 0"
        assert Client("sam").ask("FETCH") == "OK none"
        root.do("CATEGORY v 1 75 100 0")

        # Each worker's reports joined the queue in the order of their numbers.
        next_number = [0] * 100
        for post in Client("sam").keep():
            worker, n = map(int, post.split())
            assert n == next_number[worker], post
            next_number[worker] += 1
        assert root.ask("STATS") == "OK 0 97000 3000"


def a_full_server_can_move_its_backlog():
    """It's tried when the server has just filled, and again once most of the seats are taken."""
    team = [f"{n:064}" for n in range(19)]
    category = "c" * 64
    for memory, post in [("16M", "x"), ("32M", LONGEST_POST)]:
        with server(f"full-{memory}", STET_MEMORY=memory, REVIEWERS=tokens(team)):
            root = Client("root")
            root.do(f"CATEGORY {category} 0 100 2000 20")
            for name in team:
                root.do(f"REVIEWER {name} regular 0 en")
            count = fill("forum", lambda key: f"SUBMIT {key:x>64} en {category} low {post}")

            def move_both_ways():
                for _ in range(3):
                    root.do(f"CATEGORY {category} 0 100 2000 0")
                    assert root.ask("STATS") == f"OK 0 {count} 0"
                    root.do(f"CATEGORY {category} 0 100 2000 20")
                    assert root.ask("STATS") == f"OK {count} 0 0"

            move_both_ways()
            while any(together(lambda name: Client(name).keep(), team)):
                pass
            fill("root", lambda key: f"PRACTICE {key} de {category} keep {LONGEST_POST}")
            move_both_ways()


the_largest_backlog_moves_in_order_despite_a_kill()
a_full_server_can_move_its_backlog()
