#!/usr/bin/env python3
"""Has a large team review 30,000 reports in little memory. It takes minutes, so the gate doesn't run it.

Start it in an empty folder, with the built program's path in PROGRAM and a free port in PORT.
"""
import pathlib
import sys

sys.path.insert(0, str(pathlib.Path(__file__).resolve().parent.parent / "test"))
from wear import reports_that_are_gone_leave_their_room_behind

reports_that_are_gone_leave_their_room_behind(30_000)
