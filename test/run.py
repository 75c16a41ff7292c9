#!/usr/bin/env python3
"""Runs the built server, for what a simulation can't show: real sockets, a kill and the largest requests."""
import collections
import socket
import subprocess
import time

from harness import COMMAND, ENV, LONGEST_POST, PORT, PROGRAM, REGULARS, Client, server, together, token


def a_team_settles_every_report():
    """Twelve reviewers work at once, and three of them are always wrong."""
    def truth(post):
        return "remove" if int(post.split()[1]) % 3 else "keep"

    def lie(post):
        return "keep" if truth(post) == "remove" else "remove"

    with server("team"):
        root, forum = Client("root"), Client("forum")
        root.do("CATEGORY spam 0 66 200 3")
        root.do("CATEGORY gore 10 75 300 5")
        root.do("REVIEWER sam senior 1000000 en")
        for n in range(600):
            category = "gore" if n % 4 == 0 else "spam"
            forum.do(f"SUBMIT p{n} en {category} normal post {n}")
            root.do(f"PRACTICE q{n} en {category} {truth(f'quiz {n}')} quiz {n}")

        seen = collections.defaultdict(list)

        def work(name):
            return Client(name).work(lie if name in REGULARS[:3] else truth)

        def work_until_done(allowance):
            for name in REGULARS:
                root.do(f"REVIEWER {name} regular {allowance} en")
            while any(shifts := together(work, REGULARS)):
                for name, shift in zip(REGULARS, shifts):
                    seen[name] += shift

        # There's more gore than the team may see, so everyone stops at their allowance.
        work_until_done(105)
        for name in REGULARS:
            assert sum(category == "gore" for category, _ in seen[name]) == 10, name
        work_until_done(1_000_000)
        Client("sam").work(truth)

        for name, cases in seen.items():
            assert len(set(cases)) == len(cases), f"{name} got a case twice"
        posts = [post for cases in seen.values() for _, post in cases]
        practice_share = sum(post.startswith("quiz") for post in posts) / len(posts)
        assert 0.12 < practice_share < 0.28, practice_share

    with server("team") as process:
        root = Client("root")
        assert root.ask("STATS") == "OK 0 0 600"
        for n in range(600):
            names = [line[0] for line in root.listing(f"AUDIT forum p{n}")]
            assert len(set(names)) == len(names) > 0
        process.terminate()
        assert process.wait() == 0


def the_largest_requests_work():
    def long_name(n):
        return f"{n:064}"

    with server("large"):
        root, forum = Client("root"), Client("forum")
        for n in range(100):
            root.do(f"CATEGORY {long_name(n)} 1 100 4000 20")
        assert root.ask("CATEGORY more 1 100 4000 20") == "ERR full"
        assert len(root.listing("CATEGORIES")) == 100

        languages = [long_name(n) for n in range(20)]
        root.do(f"REVIEWER r0 regular 100 {','.join(languages)}")
        assert root.ask(f"REVIEWER r0 regular 100 {','.join(languages)},more") == "ERR bad"
        for n in range(2000):
            forum.do(f"SUBMIT {long_name(n)} {languages[n // 100]} {long_name(n % 100)} low {LONGEST_POST}")
        assert Client("r0").keep() == [LONGEST_POST] * 100


def a_client_can_send_everything_at_once_and_stop_sending():
    with server("at-once", "--practice", "0"):
        root, forum = Client("root"), Client()
        root.do("CATEGORY v 0 75 100 3")
        root.do("REVIEWER r0 regular 10 en")
        lines = [f"AUTH {token('forum')}", "SUBMIT a en v high x y", "STATUS b", "STATUS a"]
        forum.socket.sendall("".join(f"{line}\r\n" for line in lines).encode())
        forum.socket.shutdown(socket.SHUT_WR)
        assert forum.replies.read() == "OK producer forum\nOK\nERR missing\nOK open\n"
        assert Client("r0").ask("FETCH").endswith(" en v high x y")


def a_second_server_leaves_the_data_to_the_first():
    with server("in-use"):
        command = [PROGRAM, "--listen", f"127.0.0.1:{PORT + 1}", "--data", "in-use"]
        second = subprocess.run(command, env=ENV, stdout=subprocess.PIPE, timeout=60)
        assert (second.returncode, second.stdout) == (3, b""), second
        assert Client("root").ask("STATS") == "OK 0 0 0"


def the_memory_limit_also_limits_connections():
    def sign_in():
        return Client().ask(f"AUTH {token('root')}")

    with server("connections", STET_MEMORY="32M"):
        clients = [Client("root") for _ in range(256)]
        assert sign_in() == "ERR busy"
        assert clients[0].ask("STATS") == "OK 0 0 0"
        clients[0].close()
        deadline = time.monotonic() + 10
        while (reply := sign_in()) != "OK admin root":
            assert reply == "ERR busy" and time.monotonic() < deadline, reply
            time.sleep(0.05)


def bad_settings_are_refused():
    for flags, env in [(["--practice", "101"], {}), (["--hold", "0s"], {}),
                       ([], {"PRODUCERS": ENV["ADMINS"]}), ([], {"ADMINS": "a/b:0123456789abcdef"})]:
        assert subprocess.run(COMMAND + flags, env=ENV | env, timeout=20).returncode == 2, (flags, env)


a_team_settles_every_report()
the_largest_requests_work()
a_client_can_send_everything_at_once_and_stop_sending()
a_second_server_leaves_the_data_to_the_first()
the_memory_limit_also_limits_connections()
bad_settings_are_refused()
