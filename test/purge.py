#!/usr/bin/env python3
"""Purges many reports, also on a full server, and purges older data."""
import shutil
import time

from harness import (LONGEST_POST, REGULARS, TEAM, Client, copy_as_after_a_crash, do_each, fill, keep_every_report,
                     server, time_of, together, tokens, unpack)


def purge_all(count):
    """Does what a nightly job would, and checks that each request takes as many as it may."""
    root = Client("root")
    for left in [*range(count, 0, -1000), 0]:
        assert (reply := root.ask("PURGE forum 0")) == f"OK {min(left, 1000)}", reply


def many_reports_can_be_purged(count):
    """slow/whole_quota.py runs this with 100,000."""
    with server("many", REVIEWERS=tokens(TEAM)):
        root, forum = Client("root"), Client("forum")
        root.do("CATEGORY v 1 75 100 3")
        for name in TEAM:
            root.do(f"REVIEWER {name} regular 1000000 en")
        do_each("forum", [f"SUBMIT {key} en v normal {key}" for key in range(count)])
        keep_every_report(count)

        # It's quick when none goes, whether they're unacknowledged or too young.
        assert time_of(root, "PURGE forum 0") < 0.002
        do_each("forum", [f"ACK {key} agreement" for key in range(count)])
        assert time_of(root, "PURGE forum 3600") < 0.002

        assert forum.ask("SUBMIT urgent en v high x") == ("ERR full" if count == 100_000 else "OK")
        assert root.ask("PURGE forum 0") == "OK 1000"
        forum.do("SUBMIT urgent en v high x")

    with server("many"):
        purge_all(count - 1000)
        assert Client("root").ask("STATS") == "OK 1 0 0"


def a_full_server_can_be_purged():
    for memory, post in [("16M", "x"), ("32M", LONGEST_POST)]:
        with server(f"full-{memory}", STET_MEMORY=memory) as process:
            root, forum = Client("root"), Client("forum")
            root.do("CATEGORY v 0 75 100 3")
            for name in REGULARS:
                root.do(f"REVIEWER {name} regular 0 en")

            # Closing a report frees what was kept back for reviewing it, so this takes many rounds.
            count = 0
            while added := fill("forum", lambda key: f"SUBMIT {f'{key}-{count}':x>64} en v low {post}"):
                count += added
                together(lambda name: Client(name).keep(), REGULARS)
                while results := forum.listing("RESULTS"):
                    together(lambda n: acknowledge(results[n::10]), range(10))
            assert count > 1000, count

            copy_as_after_a_crash(process, f"full-{memory}", f"copy-{memory}")
            purge_all(count)
            forum.do(f"SUBMIT again en v low {post}")

    # Under a lower limit, there's too little left for a thousand deletions in one change.
    with server("copy-32M", STET_MEMORY="24M"):
        assert Client("forum").ask("SUBMIT again en v low x") == "ERR full"
        purge_all(count)


def acknowledge(results):
    forum = Client("forum")
    for key, *_, how in results:
        forum.do(f"ACK {key} {how}")


def reports_from_before_purge_count_as_decided_when_first_opened():
    """The last release without PURGE wrote data_before_purge.zip. There, r0 said `keep` on a, b and
    c. Then a was acknowledged, and c was acknowledged and appealed."""
    unpack("data_before_purge.zip", "old")
    shutil.copytree("old", "unasked")
    with server("unasked"):  # Opening it is enough, with no request.
        pass
    with server("old"):
        assert Client("root").ask("STATS") == "OK 0 1 2"
        assert Client("root").ask("PURGE forum 8") == "OK 0"

    time.sleep(10)
    for data in ["old", "unasked"]:
        with server(data):
            root, forum = Client("root"), Client("forum")
            assert Client("sam").work(lambda _: "keep") == [("v", "c")]
            forum.do("ACK c upheld")
            assert root.ask("PURGE forum 8") == "OK 1"
            assert forum.ask("STATUS a") == "ERR missing"

            forum.do("ACK b agreement")
            assert root.ask("PURGE forum 8") == "OK 1"
            assert forum.ask("STATUS c") == "OK closed keep upheld"


if __name__ == "__main__":
    reports_from_before_purge_count_as_decided_when_first_opened()
    a_full_server_can_be_purged()
    many_reports_can_be_purged(20_000)
