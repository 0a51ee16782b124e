#!/usr/bin/env python3
"""Kills import.sh at each change that it makes, where there are files that neither edition lists."""
import itertools
import shutil

from support.interrupted import BASE, DISC, NEW, OLD, SNAPSHOT, check_finished, is_killed
from support.sealed import Repository, edition, snapshot_of

# A second run still tells the operator's files from the edition's, though the first may have deleted
# the section index that lists them.
FOLDERS = edition(1, a={"a/x": b"1", "z/x": b"1"}, z={"a/y": b"1"})
FILES = edition(2, main={"a": b"2", "z": b"2"})
OWN = {"a/mine": b"3", "z/mine": b"4"}
TO_FILES = snapshot_of(FILES, snapshot_of(FOLDERS, None))
for changes in itertools.count():
    sealed = Repository(FOLDERS | OWN)
    sealed.copy(TO_FILES, TO_FILES.discs)
    was_killed = is_killed(sealed, changes, "switch", "2")
    sealed.switch(TO_FILES)
    assert (sealed.installed(), sealed.set_aside()) == (FILES, OWN)
    if not was_killed:
        break
assert changes > 5

# Whatever part of another snapshot with this number was copied, the switch refuses or is exact.
RIVAL = snapshot_of(edition(2, main={"kept/x": b"3", "gone/x": b"3"}), BASE)
for changes in itertools.count():
    sealed = Repository(OLD)
    if not is_killed(sealed, changes, "disc", RIVAL.discs[0]):
        break
    sealed.copy(SNAPSHOT, [DISC])
    if sealed.run(SNAPSHOT, "switch", "2").returncode != 0:
        sealed.refuses(SNAPSHOT, "switch", "2")
        shutil.rmtree(sealed.folder / ".incoming-2")
        sealed.finish(SNAPSHOT, [DISC])
    assert sealed.installed() == NEW
    check_finished(sealed)
assert changes > 5
