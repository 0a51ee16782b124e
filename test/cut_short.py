#!/usr/bin/env python3
"""Kills import.sh at each change that it makes to the disk, and then runs it again.

The cut_short scripts are one subject, divided to keep each under a minute (README.md here).
"""
import shutil

from support.killing import each_kill, is_killed
from support.runner import run_tests
from support.samples import ONE, TWO
from support.sealed import Repository, snapshot_of

SNAPSHOT = snapshot_of(TWO, snapshot_of(ONE, None))
[DISC] = SNAPSHOT.discs


def test_the_disc_step():
    for sealed, _, _ in each_kill(Repository(ONE), SNAPSHOT, "disc", DISC):
        assert sealed.installed() == ONE
        is_half_copied = sealed.files().get("new/x") == b""
        sealed.finish(SNAPSHOT, [DISC])
        if is_half_copied:  # That could be the operator's.
            assert sealed.set_aside() == {"x": b""}
            shutil.rmtree(sealed.folder / ".incoming-strays")
        sealed.check_is_just(TWO)


def test_the_switch():
    """The last one isn't killed, but someone who can't tell whether it ended may run it again too."""
    ready = Repository(ONE)
    ready.copy(SNAPSHOT, [DISC])
    top_indexes = set()
    for sealed, changes, was_killed in each_kill(ready, SNAPSHOT, "switch", "2"):
        if was_killed:
            top_indexes.add(sealed.files()["index"])
            assert sealed.files()["index"] == ONE["index"] or sealed.installed() == TWO
            is_killed(sealed, changes // 2, SNAPSHOT, "switch", "2")  # The second try may be cut short too.
        sealed.switch(SNAPSHOT)
        sealed.check_is_just(TWO)
    assert top_indexes == {ONE["index"], TWO["index"]}


run_tests(globals())
