#!/usr/bin/env python3
"""Purges older data."""
import pathlib
import shutil
import time

from harness import Client, server


def reports_from_an_earlier_release_count_as_decided_when_first_opened():
    """The last release without PURGE wrote data_before_purge.zip. There, r0 said `keep` on a, b and
    c. Then a was acknowledged, and c was acknowledged and appealed."""
    shutil.unpack_archive(pathlib.Path(__file__).parent / "data_before_purge.zip", "old")
    shutil.copytree("old", "unasked")
    with server("unasked"):  # Opening it is enough, with no request.
        pass
    with server("old"):
        assert Client("root").ask("STATS") == "OK 0 1 2"
        assert Client("root").ask("PURGE forum 8") == "OK 0"

    time.sleep(10)
    for data in ["old", "unasked"]:
        with server(data):
            root, forum = Client("root"), Client("forum")
            assert Client("sam").work(lambda _: "keep") == [("v", "c")]
            forum.do("ACK c upheld")
            assert root.ask("PURGE forum 8") == "OK 1"
            assert forum.ask("STATUS a") == "ERR missing"

            forum.do("ACK b agreement")
            assert root.ask("PURGE forum 8") == "OK 1"
            assert forum.ask("STATUS c") == "OK closed keep upheld"


if __name__ == "__main__":
    reports_from_an_earlier_release_count_as_decided_when_first_opened()
