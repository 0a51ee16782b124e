#!/usr/bin/env python3
"""Kills a first switch at each change that it makes, where three files are in pieces on five discs.

The cut_short scripts are one subject, divided to keep each under a minute (README.md here).
"""
from support.killing import kill_each_join
from support.sealed import edition, noise, snapshot_of

FIRST = edition(1, main={"a": noise(1_600_000, 1), "b": noise(1_600_000, 1), "c": noise(1_600_000, 2)})
kill_each_join(snapshot_of(FIRST, None, 1_000_000), {}, FIRST)
