#!/usr/bin/env python3
"""Kills import.sh at each change that it makes to the disk, and then runs it again."""
import itertools
import shutil

from support.interrupted import DISC, NEW, OLD, SNAPSHOT, check_finished, is_killed
from support.sealed import Repository

for changes in itertools.count():
    sealed = Repository(OLD)
    if not is_killed(sealed, changes, "disc", DISC):
        break
    assert sealed.installed() == OLD
    is_half_copied = sealed.files().get("new/x") == b""
    sealed.finish(SNAPSHOT, [DISC])
    if is_half_copied:  # That could be the operator's.
        assert sealed.set_aside() == {"x": b""}
        shutil.rmtree(sealed.folder / ".incoming-strays")
    check_finished(sealed)
assert changes > 5

top_indexes = set()
for changes in itertools.count():
    sealed = Repository(OLD)
    sealed.copy(SNAPSHOT, [DISC])
    if not is_killed(sealed, changes, "switch", "2"):
        break
    top_indexes.add(sealed.files()["index"])
    assert sealed.files()["index"] == OLD["index"] or sealed.installed() == NEW

    is_killed(sealed, changes // 2, "switch", "2")  # The second try may be cut short too.
    sealed.switch(SNAPSHOT)
    check_finished(sealed)
assert top_indexes == {OLD["index"], NEW["index"]}

# Someone who can't tell whether the switch ended may run it again.
sealed.switch(SNAPSHOT)
check_finished(sealed)
