#!/usr/bin/env python3
"""Kills the switch at each change that it makes, where split files replace an index, a folder and a file.

The cut_short scripts are one subject, divided to keep each under a minute (README.md here).
"""
from support.killing import kill_each_join
from support.sealed import edition, noise, snapshot_of

OLD = edition(1, main={"folder/x": b"1", "file": b"1"})
NEW = edition(2, main={"folder": noise(200), "file/x": noise(150)})
SNAPSHOT = snapshot_of(NEW, snapshot_of(OLD, None), max_file=120)
assert SNAPSHOT.split == ["file/x", "folder", "main/index"]
kill_each_join(SNAPSHOT, OLD, NEW)
