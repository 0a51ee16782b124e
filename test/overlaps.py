#!/usr/bin/env python3
"""Pauses import.sh at each change that it makes to the disk, and starts another step meanwhile."""
import itertools
import os
import signal
import subprocess

from support.interrupted import DISC, OLD, SNAPSHOT, check_finished, killing_after
from support.sealed import Repository


def overlap(sealed, changes, first, second):
    """Starts the second step while the first is paused, and returns their exit codes.

    Returns None if the first ends without pausing.
    """

    def start(arguments, **options):
        command = ["sh", SNAPSHOT.folder / "import.sh", *arguments]
        return subprocess.Popen(command, cwd=sealed.folder, **options)

    paused = start(first, env=killing_after(changes) | {"KILL_PAUSES": "1"}, start_new_session=True)
    if os.waitid(os.P_PID, paused.pid, os.WSTOPPED | os.WEXITED | os.WNOWAIT).si_code != os.CLD_STOPPED:
        assert paused.wait() == 0
        return None
    with start(second, stdout=subprocess.PIPE) as other:
        other.stdout.readline()  # It ends, or says that it's waiting.
        os.killpg(paused.pid, signal.SIGCONT)
        return paused.wait(), other.wait()


# The switch seems to have hung, so someone runs it again.
sealed = Repository(OLD)
sealed.copy(SNAPSHOT, [DISC])
codes = overlap(sealed, 0, ["switch", "2"], ["switch", "2"])
check_finished(sealed)
assert codes == (0, 0)

# Wherever two steps overlap, it's as if the second had been started after the first had ended.
COPY, SWITCH = ["disc", DISC], ["switch", "2"]
for first, second, expected in [
    (COPY, COPY, (0, 0)),
    (COPY, SWITCH, (0, 0)),
    (SWITCH, SWITCH, (0, 0)),
    (SWITCH, COPY, (0, 1)),
]:
    for changes in itertools.count():
        sealed = Repository(OLD)
        if first == SWITCH:
            sealed.copy(SNAPSHOT, [DISC])
        codes = overlap(sealed, changes, first, second)
        if codes is None:
            break
        assert codes == expected, (first, second, changes, codes)
        if first == second == COPY:
            sealed.switch(SNAPSHOT)
        check_finished(sealed)
    assert changes > 5
