#!/usr/bin/env python3
"""Checks that a server which is short of memory can finish reviewing what it has accepted."""
import shutil
import time
from concurrent.futures import ThreadPoolExecutor

from harness import LONGEST_POST, Client, copy_as_after_a_crash, fill, server, tokens


def a_full_server_can_be_emptied():
    with server("full", STET_MEMORY="64M"):
        root = Client("root")
        root.do("CATEGORY spam 0 51 100 1")
        root.do("REVIEWER r0 regular 0 en")
        count = fill("forum", lambda key: f"SUBMIT {key} en spam low {LONGEST_POST}")
        assert len(Client("r0").keep()) == count
        forum = Client("forum")
        while results := forum.listing("RESULTS"):
            for key, *_ in results:
                forum.do(f"FORGET {key}")
        forum.do(f"SUBMIT again en spam low {LONGEST_POST}")


def a_server_full_of_short_posts_has_room_for_their_verdicts():
    team = [f"{n:064}" for n in range(3)]
    with server("short", STET_MEMORY="32M", REVIEWERS=tokens(team)):
        root = Client("root")
        root.do("CATEGORY spam 0 75 300 3")
        for name in team:
            root.do(f"REVIEWER {name} regular 0 en")
        count = fill("forum", lambda key: f"SUBMIT {key} en spam low {'x' * 200}")
        for name in team:
            assert len(Client(name).keep()) == count
        assert root.ask("STATS") == f"OK 0 0 {count}"


def a_full_server_can_finish_what_it_accepted():
    """Reviewing takes memory for each seat on a panel, and for each case in hand."""
    for memory, post, panel, team_size in [
        ("32M", "x", 20, 20),
        ("32M", "x" * 1000, 5, 100),
        ("64M", LONGEST_POST, 1, 800),
    ]:
        team = [f"{n:064}" for n in range(team_size)]
        with server(f"finish-{panel}", STET_MEMORY=memory, REVIEWERS=tokens(team)):
            root = Client("root")
            root.do(f"CATEGORY gore 1 100 {100 * panel} {panel}")
            for name in team:
                root.do(f"REVIEWER {name} regular 1000000 en")
            count = fill("forum", lambda key: f"SUBMIT {key} en gore low {post}")
            assert count >= 1000, count

            for name in team:
                assert (reply := Client(name).ask("FETCH")).startswith("OK case "), reply
            with ThreadPoolExecutor(20) as pool:
                while any(list(pool.map(lambda name: Client(name).keep(), team))):
                    pass
            assert Client("root").ask("STATS") == f"OK 0 0 {count}"


def a_full_server_goes_on_after_a_crowd_runs_out_of_time():
    """The crowd joins once the server is full, so no memory was kept back for them."""
    crowd = [f"r{n}" for n in range(3000)]
    env = dict(STET_MEMORY="64M", REVIEWERS=tokens(crowd))
    with server("crowd", "--hold", "5s", **env) as process:
        root, forum = Client("root"), Client("forum")
        root.do("CATEGORY spam 0 51 100 1")
        for name in crowd:
            forum.do(f"SUBMIT {name} en spam low {LONGEST_POST}")
        fill("root", lambda key: f"PRACTICE {key} de spam keep {LONGEST_POST}")
        for name in crowd:
            root.do(f"REVIEWER {name} regular 0 en")
        for name in crowd:
            assert (reply := Client(name).ask("FETCH")).startswith("OK case "), reply

        copy_as_after_a_crash(process, "crowd", "outage")
        time.sleep(5.1)
        assert Client("r0").ask("FETCH") == "OK none"
        assert root.ask("STATS") == "OK 0 3000 0"

    # After an outage, any kind of write may be the first, and it gets its usual reply.
    for name, line, reply in [
        ("root", "CATEGORY spam 0 51 100 1", "OK"),
        ("root", "CATEGORY spam 0 51 100 2", "OK"),  # which opens all the crowd's reports again
        ("root", "REVIEWER r0 regular 0 -", "OK"),
        ("root", f"PRACTICE k0-0 de spam keep {LONGEST_POST}", "OK"),
        ("root", "RETIRE k0-0", "OK"),
        ("forum", f"SUBMIT r0 en spam low {LONGEST_POST}", "OK"),
        ("forum", "FORGET r0", "ERR open"),
        ("r0", "FETCH", "OK none"),
        ("r0", "VERDICT late keep", "ERR ticket"),
        ("r0", "PASS late", "ERR ticket"),
    ]:
        shutil.rmtree("crowd")
        shutil.copytree("outage", "crowd")
        with server("crowd", **env):
            assert Client(name).ask(line) == reply, line[:60]


a_full_server_can_be_emptied()
a_server_full_of_short_posts_has_room_for_their_verdicts()
a_full_server_can_finish_what_it_accepted()
a_full_server_goes_on_after_a_crowd_runs_out_of_time()
