#!/usr/bin/env python3
"""Acknowledges and appeals many reports, also on a full server, and opens older data."""
from harness import LONGEST_POST, TEAM, Client, do_each, fill, keep_every_report, server, time_of, tokens, unpack


def many_reports_can_be_acknowledged_and_appealed(count):
    """slow/whole_quota.py runs this with 100,000."""
    with server("large", REVIEWERS=tokens(TEAM + ["sam"])):
        root, forum = Client("root"), Client("forum")
        root.do("CATEGORY v 1 75 100 3")
        for name in TEAM:
            root.do(f"REVIEWER {name} regular 1000000 en")
        do_each("forum", [f"SUBMIT {key} en v normal {key}" for key in range(count)])
        keep_every_report(count)
        assert len(forum.listing("RESULTS")) == 100

        do_each("forum", [f"ACK {key} agreement" for key in range(count)])
        assert forum.listing("RESULTS") == []
        assert time_of(forum, "RESULTS") < 0.002
        assert root.ask("STATS") == f"OK 0 0 {count}"
        assert forum.ask("SUBMIT more de v normal x") == ("ERR full" if count == 100_000 else "OK")

        do_each("forum", [f"APPEAL {key}" for key in range(count)])

    with server("large", REVIEWERS=tokens(TEAM + ["sam"])):
        root, forum = Client("root"), Client("forum")
        root.do("CATEGORY v 1 75 100 20")
        assert root.ask("STATS") == f"OK {int(count < 100_000)} {count} 0"
        assert root.listing("APPEALS") == [["v", str(count), "0", "0"]]
        assert Client("r0").ask("FETCH") == "OK none"

        root.do("REVIEWER sam senior 50 en")
        heard = Client("sam").work(lambda _: "remove")
        assert forum.listing("RESULTS") == sorted([key, "closed", "remove", "overturned"] for _, key in heard)
        assert root.listing("APPEALS") == [["v", str(count - 50), "0", "50"]]


def a_full_server_takes_acknowledgements_and_finishes_its_appeals():
    senior = "s" * 64
    for memory, post in [("16M", "x"), ("32M", LONGEST_POST)]:
        with server(f"full-{memory}", STET_MEMORY=memory, REVIEWERS=tokens(["r0", senior])):
            root, forum = Client("root"), Client("forum")
            root.do("CATEGORY v 0 75 100 3")
            root.do("REVIEWER r0 regular 0 en")
            root.do(f"REVIEWER {senior} senior 0 en")
            count = fill("forum", lambda key: f"SUBMIT {key:x>64} en v low {post}")
            assert len(Client("r0").keep()) == count

            appealed = [key for key, *_ in forum.listing("RESULTS")]
            for key in appealed:
                forum.do(f"APPEAL {key}")
            fill("root", lambda key: f"PRACTICE {key} de v keep {LONGEST_POST}")

            acknowledged = []
            while results := forum.listing("RESULTS"):
                for key, *_, how in results:
                    forum.do(f"ACK {key} {how}")
                    acknowledged.append(key)
            assert len(acknowledged) == count - 100

            # The memory in use isn't exact, so a few may still fit.
            for key in acknowledged:
                if (reply := forum.ask(f"APPEAL {key}")) != "OK":
                    break
                appealed.append(key)
            assert reply == "ERR full", reply
            forum.do(f"APPEAL {appealed[0]}")

            assert len(Client(senior).keep()) == len(appealed)
            assert root.listing("APPEALS") == [["v", "0", str(len(appealed)), "0"]]


def reports_that_closed_before_there_were_appeals_can_be_appealed():
    """The last release without appeals wrote data_before_appeals.zip. There, r0 passed a and r1
    said `keep`, sam said `remove` on b, and c is open. All three people are senior by now."""
    unpack("data_before_appeals.zip", "old")
    with server("old"):
        root, forum = Client("root"), Client("forum")
        assert forum.listing("RESULTS") == ["a closed keep agreement".split(), "b closed remove senior".split()]
        assert root.listing("APPEALS") == [["v", "0", "0", "0"], ["w", "0", "0", "0"]]
        forum.do("ACK a agreement")
        assert len(forum.listing("RESULTS")) == 1
        assert forum.ask("APPEAL c") == "ERR open"

        for key, others, hearer in [("a", ["r0", "r1"], "sam"), ("b", ["sam"], "r0")]:
            forum.do(f"APPEAL {key}")
            assert all(Client(name).ask("FETCH") == "OK none" for name in others)
            assert [post for _, post in Client(hearer).work(lambda _: "remove")] == [key]
        assert root.listing("AUDIT forum a") == [["r1", "keep", "100"], ["sam", "remove", "appeal"]]
        assert root.listing("AUDIT forum b") == [["sam", "remove", "senior"], ["r0", "remove", "appeal"]]
        assert root.listing("APPEALS") == [["v", "0", "0", "1"], ["w", "0", "1", "0"]]


if __name__ == "__main__":
    reports_that_closed_before_there_were_appeals_can_be_appealed()
    a_full_server_takes_acknowledgements_and_finishes_its_appeals()
    many_reports_can_be_acknowledged_and_appealed(20_000)
