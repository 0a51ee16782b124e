#!/usr/bin/env python3
"""Pauses import.sh at each change that it makes to the disk, and starts another step meanwhile."""
import itertools
import os
import signal
import subprocess

from support.killing import killing_after
from support.runner import run_tests
from support.samples import ONE, TWO
from support.sealed import Repository, snapshot_of

SNAPSHOT = snapshot_of(TWO, snapshot_of(ONE, None))
[DISC] = SNAPSHOT.discs
COPY, SWITCH = ["disc", DISC], ["switch", "2"]


def overlap(sealed, changes, first, second):
    """Starts the second step while the first is paused, and returns their exit codes.

    Returns None if the first ends without pausing.
    """

    def start(arguments, **options):
        command = ["sh", SNAPSHOT.folder / "import.sh", *arguments]
        return subprocess.Popen(command, cwd=sealed.folder, **options)

    paused = start(first, env=killing_after(changes) | {"KILL_PAUSES": "1"}, start_new_session=True)
    if os.waitid(os.P_PID, paused.pid, os.WSTOPPED | os.WEXITED | os.WNOWAIT).si_code != os.CLD_STOPPED:
        assert paused.wait() == 0
        return None
    with start(second, stdout=subprocess.PIPE) as other:
        other.stdout.readline()  # It ends, or says that it's waiting.
        os.killpg(paused.pid, signal.SIGCONT)
        return paused.wait(), other.wait()


def test_a_switch_that_seems_to_have_hung_is_run_again():
    sealed = Repository(ONE)
    sealed.copy(SNAPSHOT, [DISC])
    codes = overlap(sealed, 0, SWITCH, SWITCH)
    sealed.check_is_just(TWO)
    assert codes == (0, 0)


def test_it_is_as_if_the_second_step_had_started_after_the_first_had_ended():
    for first, second, expected in [
        (COPY, COPY, (0, 0)),
        (COPY, SWITCH, (0, 0)),
        (SWITCH, SWITCH, (0, 0)),
        (SWITCH, COPY, (0, 1)),
    ]:
        for changes in itertools.count():
            sealed = Repository(ONE)
            if first == SWITCH:
                sealed.copy(SNAPSHOT, [DISC])
            codes = overlap(sealed, changes, first, second)
            if codes is None:
                break
            assert codes == expected, (first, second, changes, codes)
            if first == second == COPY:
                sealed.switch(SNAPSHOT)
            sealed.check_is_just(TWO)
        assert changes > 5


run_tests(globals())
