#!/usr/bin/env python3
"""Runs README.md's example, and checks that each reply is the one in its comment."""
import pathlib
import re
import subprocess

from harness import PORT, PROGRAM


def without_tickets(reply):
    return re.sub(r"^OK case [0-9a-f]{16} ", "OK case TICKET ", reply)


def the_example_runs_as_shown():
    """Only the port and the program's path differ, and the program has been built already."""
    readme = (pathlib.Path(__file__).resolve().parent.parent / "README.md").read_text()
    starting, asking = re.findall(r"```bash\n(.*?)```", readme.replace("7000", str(PORT)), re.DOTALL)
    starting = starting.removeprefix("stet build\n").replace("tmp/main", f"exec '{PROGRAM}'")
    shown = re.findall(r" # (OK.*)", asking)
    assert shown[-1] == "OK closed remove agreement"

    process = subprocess.Popen(["bash", "-ec", starting], stdout=subprocess.PIPE)
    try:
        assert process.stdout.readline().startswith(b"listening on")
        replies = subprocess.check_output(["bash", "-ec", asking], text=True, timeout=60).splitlines()
        assert list(map(without_tickets, replies)) == list(map(without_tickets, shown)), replies
    finally:
        process.kill()
        process.wait()


the_example_runs_as_shown()
