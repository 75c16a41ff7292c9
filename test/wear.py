#!/usr/bin/env python3
"""Checks that a large team's work leaves no memory in use once its reports are gone."""
import itertools
import random

from harness import Client, copy_as_after_a_crash, fill, server, tokens, unpack

CATEGORIES, LANGUAGES, TEAM = ([f"{kind}{n:063}" for n in range(count)]
                               for kind, count in [("c", 30), ("l", 10), ("r", 300)])
NUMBERS = itertools.count()


def small_server(data):
    return server(data, "--practice", "0", STET_MEMORY="32M", REVIEWERS=tokens(TEAM))


def add_team():
    root = Client("root")
    for name in CATEGORIES:
        root.do(f"CATEGORY {name} 0 75 500 5")
    for name in TEAM:
        root.do(f"REVIEWER {name} regular 0 {','.join(LANGUAGES)}")


def submission(key):
    urgency = random.choice(["high", "normal", "low"])
    return f"SUBMIT {key}-{next(NUMBERS)} {random.choice(LANGUAGES)} {random.choice(CATEGORIES)} {urgency} a post"


def close_and_forget_all():
    root, forum = Client("root"), Client("forum")
    while not root.ask("STATS").startswith("OK 0 0 "):
        Client(random.choice(TEAM)).keep()
    while results := forum.listing("RESULTS"):
        for key, *_ in results:
            forum.do(f"FORGET {key}")
    assert root.ask("STATS") == "OK 0 0 0"


def reports_that_are_gone_leave_their_room_behind(count):
    """slow/long_service.py runs this with 30,000."""
    with small_server("used") as process:
        add_team()
        at_first = fill("forum", submission)
        close_and_forget_all()
        for _ in range(count // 100):
            forum = Client("forum")
            for _ in range(100):
                forum.do(submission("p"))
            close_and_forget_all()

        copy_as_after_a_crash(process, "used", "restarted")
        assert (room := fill("forum", submission)) >= at_first * 3 / 4, (room, at_first)

    with small_server("restarted"):
        assert (room := fill("forum", submission)) >= at_first * 3 / 4, (room, at_first)


def worn_data_gets_its_room_back():
    """The last release that kept bookmarks for good wrote worn_data.tar.xz. There, this team closed
    5,000 reports, which were all forgotten."""
    with small_server("new"):
        add_team()
        when_new = fill("forum", submission)

    unpack("worn_data.tar.xz", "worn")
    with small_server("worn"):
        forum = Client("forum")
        for _ in range(100):
            forum.do(submission("p"))
        close_and_forget_all()
        assert (room := fill("forum", submission)) >= when_new * 3 / 4, (room, when_new)


if __name__ == "__main__":
    worn_data_gets_its_room_back()
    reports_that_are_gone_leave_their_room_behind(2000)
