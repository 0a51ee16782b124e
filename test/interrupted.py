"""An import with every kind of change, and the means to kill or pause it at each."""
import os
import signal
import subprocess
from pathlib import Path

from sealed import edition, new_folder, snapshot_of

KILLER = Path("kill_after.so").resolve()
source = Path(__file__).with_name("kill_after.c")
subprocess.run(["cc", "-shared", "-fPIC", "-o", KILLER, source, "-ldl"], check=True)

OLD = edition(
    1,
    main={"kept": b"1", "changed": b"1", "a": b"1", "b/c": b"1", "b/d/e": b"1"},
    dropped={"gone/x": b"1", "gone/y/z": b"1"},
)
NEW = edition(2, main={"kept": b"1", "changed": b"2", "a/d": b"2", "b": b"2"}, docs={"new/x": b"2"})
BASE = snapshot_of(OLD, None)
SNAPSHOT = snapshot_of(NEW, BASE)
[DISC] = SNAPSHOT.discs


def killing_after(changes):
    tally = new_folder() / "tally"
    variables = {"LD_PRELOAD": str(KILLER), "KILL_AFTER": str(changes), "KILL_TALLY": str(tally)}
    return os.environ | variables


def is_killed(sealed, changes, *arguments):
    run = sealed.run(SNAPSHOT, *arguments, env=killing_after(changes), start_new_session=True)
    assert run.returncode in (0, -signal.SIGKILL), run
    return run.returncode != 0


def check_finished(sealed):
    assert sealed.files() == NEW
    assert all(any(path.iterdir()) for path in sealed.folder.rglob("*") if path.is_dir())
