#!/usr/bin/env python3
"""Hands out practice cases across a restart and an upgrade, and on a full server."""
from harness import Client, fill, server, together, tokens, unpack


def each_reviewer_has_an_order_of_their_own():
    posts = [f"q{n}" for n in range(1000)]
    with server("shuffled", "--practice", "100"):
        root = Client("root")
        for line in ["CATEGORY v 0 75 100 3", "REVIEWER r0 regular 0 en", "REVIEWER r1 regular 0 en"]:
            root.do(line)
        for post in posts:
            root.do(f"PRACTICE {post} en v keep {post}")
        Client("forum").do("SUBMIT a en v low real")

        # By chance, one of these fails a few times in a million runs.
        had, other = Client("r0").keep(20), Client("r1").keep(20)
        assert len(set(had) & set(other)) <= 5, (had, other)
        assert all(len(set(first) & set(posts[:20])) <= 5 for first in [had, other]), (had, other)
        had += Client("r0").keep(480)

    with server("shuffled", "--practice", "100"):
        assert sorted(had + Client("r0").keep(500)) == sorted(posts)
        assert Client("r0").keep(1) == ["real"]


def nobody_gets_a_case_again_after_the_upgrade():
    """The last release that went in the order of adding wrote data_before_shuffling.zip. There, r0
    has answered q0 to q9 of 30 practice cases, and a real report is waiting."""
    unpack("data_before_shuffling.zip", "old")
    with server("old", "--practice", "100"):
        root = Client("root")
        unseen = {f"q{n}" for n in range(10, 30)} - set(Client("r0").keep(5))
        assert len(unseen) == 15
        for n in range(30, 35):
            root.do(f"PRACTICE q{n} en v keep q{n}")
        root.do(f"RETIRE {unseen.pop()}")
        assert sorted(Client("r0").keep(19)) == sorted([*unseen, *(f"q{n}" for n in range(30, 35))])
        assert Client("r0").keep(1) == ["real"]


def practice_leaves_room_to_finish_on_a_full_server():
    """If everyone had every case, remembering that would take more memory than there is."""
    team, language = [f"{n:064}" for n in range(40)], "l" * 64
    with server("full", "--practice", "100", STET_MEMORY="16M", REVIEWERS=tokens(team)):
        root, forum = Client("root"), Client("forum")
        root.do("CATEGORY v 0 75 100 3")
        for name in team:
            root.do(f"REVIEWER {name} regular 0 {language}")
        for n in range(20):
            forum.do(f"SUBMIT p{n} {language} v low real")
        assert fill("root", lambda key: f"PRACTICE {key} {language} v keep quiz") > 5000

        shifts = together(lambda name: Client(name).keep(), team)
        assert sum(shift.count("quiz") for shift in shifts) > 100
        assert root.ask("STATS") == "OK 0 0 20"


if __name__ == "__main__":
    practice_leaves_room_to_finish_on_a_full_server()
    nobody_gets_a_case_again_after_the_upgrade()
    each_reviewer_has_an_order_of_their_own()
