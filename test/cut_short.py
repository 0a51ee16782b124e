#!/usr/bin/env python3
"""Kills or pauses import.sh at each change that it makes to the disk, and then runs it again."""
import itertools
import os
import shutil
import signal
import subprocess
from pathlib import Path

from sealed import Repository, edition, new_folder, snapshot_of

KILLER = Path("kill_after.so").resolve()
source = Path(__file__).with_name("kill_after.c")
subprocess.run(["cc", "-shared", "-fPIC", "-o", KILLER, source, "-ldl"], check=True)

OLD = edition(
    1,
    main={"kept": b"1", "changed": b"1", "a": b"1", "b/c": b"1", "b/d/e": b"1"},
    dropped={"gone/x": b"1", "gone/y/z": b"1"},
)
NEW = edition(2, main={"kept": b"1", "changed": b"2", "a/d": b"2", "b": b"2"}, docs={"new/x": b"2"})
BASE = snapshot_of(OLD, None)
SNAPSHOT = snapshot_of(NEW, BASE)
[DISC] = SNAPSHOT.discs


def killing_after(changes):
    tally = new_folder() / "tally"
    variables = {"LD_PRELOAD": str(KILLER), "KILL_AFTER": str(changes), "KILL_TALLY": str(tally)}
    return os.environ | variables


def is_killed(sealed, changes, *arguments):
    run = sealed.run(SNAPSHOT, *arguments, env=killing_after(changes), start_new_session=True)
    assert run.returncode in (0, -signal.SIGKILL), run
    return run.returncode != 0


def overlap(sealed, changes, first, second):
    """Starts the second step while the first is paused, and returns their exit codes.

    Returns None if the first ends without pausing.
    """

    def start(arguments, **options):
        command = ["sh", SNAPSHOT.folder / "import.sh", *arguments]
        return subprocess.Popen(command, cwd=sealed.folder, **options)

    paused = start(first, env=killing_after(changes) | {"KILL_PAUSES": "1"}, start_new_session=True)
    if os.waitid(os.P_PID, paused.pid, os.WSTOPPED | os.WEXITED | os.WNOWAIT).si_code != os.CLD_STOPPED:
        assert paused.wait() == 0
        return None
    with start(second, stdout=subprocess.PIPE) as other:
        other.stdout.readline()  # It ends, or says that it's waiting.
        os.killpg(paused.pid, signal.SIGCONT)
        return paused.wait(), other.wait()


def check_finished(sealed):
    assert sealed.files() == NEW
    assert all(any(path.iterdir()) for path in sealed.folder.rglob("*") if path.is_dir())


for changes in itertools.count():
    sealed = Repository(OLD)
    if not is_killed(sealed, changes, "disc", DISC):
        break
    assert sealed.installed() == OLD
    sealed.finish(SNAPSHOT, [DISC])
    check_finished(sealed)
assert changes > 5

top_indexes = set()
for changes in itertools.count():
    sealed = Repository(OLD)
    sealed.copy(SNAPSHOT, [DISC])
    if not is_killed(sealed, changes, "switch", "2"):
        break
    top_indexes.add(sealed.files()["index"])
    assert sealed.files()["index"] == OLD["index"] or sealed.installed() == NEW

    is_killed(sealed, changes // 2, "switch", "2")  # The second try may be cut short too.
    sealed.switch(SNAPSHOT)
    check_finished(sealed)
assert top_indexes == {OLD["index"], NEW["index"]}

# Someone who can't tell whether the switch ended may run it again.
sealed.switch(SNAPSHOT)
check_finished(sealed)

# Whatever part of another snapshot with this number was copied, the switch refuses or is exact.
RIVAL = snapshot_of(edition(2, main={"kept/x": b"3", "gone/x": b"3"}), BASE)
for changes in itertools.count():
    sealed = Repository(OLD)
    if not is_killed(sealed, changes, "disc", RIVAL.discs[0]):
        break
    sealed.copy(SNAPSHOT, [DISC])
    if sealed.run(SNAPSHOT, "switch", "2").returncode != 0:
        sealed.refuses(SNAPSHOT, "switch", "2")
        shutil.rmtree(sealed.folder / ".incoming-2")
        sealed.finish(SNAPSHOT, [DISC])
    assert sealed.installed() == NEW
    check_finished(sealed)
assert changes > 5

# The switch seems to have hung, so someone runs it again.
sealed = Repository(OLD)
sealed.copy(SNAPSHOT, [DISC])
codes = overlap(sealed, 0, ["switch", "2"], ["switch", "2"])
check_finished(sealed)
assert codes == (0, 0)

# Wherever two steps overlap, it's as if the second had been started after the first had ended.
COPY, SWITCH = ["disc", DISC], ["switch", "2"]
for first, second, expected in [
    (COPY, COPY, (0, 0)),
    (COPY, SWITCH, (0, 0)),
    (SWITCH, SWITCH, (0, 0)),
    (SWITCH, COPY, (0, 1)),
]:
    for changes in itertools.count():
        sealed = Repository(OLD)
        if first == SWITCH:
            sealed.copy(SNAPSHOT, [DISC])
        codes = overlap(sealed, changes, first, second)
        if codes is None:
            break
        assert codes == expected, (first, second, changes, codes)
        if first == second == COPY:
            sealed.switch(SNAPSHOT)
        check_finished(sealed)
    assert changes > 5
