"""An import with every kind of change, and the means to kill or pause it at each."""
import itertools
import os
import shutil
import signal

from .sealed import Repository, edition, library, new_folder, snapshot_of

KILLER = library("kill_after")

OLD = edition(
    1,
    main={"kept": b"1", "changed": b"1", "a": b"1", "b/c": b"1", "b/d/e": b"1"},
    dropped={"gone/x": b"1", "gone/y/z": b"1"},
)
NEW = edition(2, main={"kept": b"1", "changed": b"2", "a/d": b"2", "b": b"2"}, docs={"new/x": b"2"})
BASE = snapshot_of(OLD, None)
SNAPSHOT = snapshot_of(NEW, BASE)
[DISC] = SNAPSHOT.discs


def killing_after(changes):
    tally = new_folder() / "tally"
    variables = {"LD_PRELOAD": KILLER, "KILL_AFTER": str(changes), "KILL_TALLY": str(tally)}
    return os.environ | variables


def is_killed(sealed, changes, *arguments):
    run = sealed.run(SNAPSHOT, *arguments, env=killing_after(changes), start_new_session=True)
    assert run.returncode in (0, -signal.SIGKILL), run
    return run.returncode != 0


def check_finished(sealed):
    assert sealed.files() == NEW
    assert all(any(path.iterdir()) for path in sealed.folder.rglob("*") if path.is_dir())


def copy_of(sealed):
    other = Repository()
    shutil.copytree(sealed.folder, other.folder, dirs_exist_ok=True)
    return other


def bytes_in(sealed):
    return sum(path.stat().st_size for path in sealed.folder.rglob("*") if path.is_file())


def kill_each_join(snapshot, old, new):
    """Kills the switch at each change. Split files stay whole or absent, within the spare room."""
    ready = Repository(old)
    ready.copy(snapshot, snapshot.discs)
    room = bytes_in(ready) + max(len(new[path]) for path in snapshot.split)
    fullest = 0
    for changes in itertools.count():
        sealed = copy_of(ready)
        if not is_killed(sealed, changes, "switch", snapshot.number):
            break
        files = sealed.files()
        assert all(files.get(path) in (None, old.get(path), new[path]) for path in snapshot.split)
        fullest = max(fullest, bytes_in(sealed))

        # Someone may copy a disc in again, which brings back some of a joined file's pieces.
        if files.get("index") != new["index"]:
            again = copy_of(sealed)
            assert again.run(snapshot, "disc", snapshot.discs[changes % len(snapshot.discs)]).returncode == 0
            again.switch(snapshot)
            assert again.files() == new

        is_killed(sealed, 6, "switch", snapshot.number)  # The second try may be cut short too.
        fullest = max(fullest, bytes_in(sealed))
        sealed.switch(snapshot)
        assert sealed.files() == new
    assert fullest == room
