#!/usr/bin/env python3
"""Acknowledges, appeals and purges a producer's whole quota. It takes minutes, so the gate doesn't run it.

Start it in an empty folder, with the built program's path in PROGRAM and a free port in PORT.
"""
import pathlib
import sys

sys.path.insert(0, str(pathlib.Path(__file__).resolve().parent.parent / "test"))
from appeals import many_reports_can_be_acknowledged_and_appealed
from purge import many_reports_can_be_purged

many_reports_can_be_acknowledged_and_appealed(100_000)
many_reports_can_be_purged(100_000)
