"""Kills or pauses import.sh in place of one of the changes that it makes to the disk."""
import itertools
import os
import signal

from .sealed import Repository, library, new_folder


def killing_after(changes):
    tally = new_folder() / "tally"
    variables = {"LD_PRELOAD": library("kill_after"), "KILL_AFTER": str(changes), "KILL_TALLY": str(tally)}
    return os.environ | variables


def is_killed(sealed, changes, snapshot, *arguments):
    """Lets a step make that many changes. Returns False if it needed no more."""
    run = sealed.run(snapshot, *arguments, env=killing_after(changes), start_new_session=True)
    assert run.returncode in (0, -signal.SIGKILL), run
    return run.returncode != 0


def each_kill(ready, snapshot, *arguments):
    """Runs a step on clones of `ready`, and lets it make one more change each time, until it finishes.

    Yields each clone, the number of changes and whether the step was killed, as all but the last are.
    """
    for changes in itertools.count():
        sealed = Repository.clone_of(ready)
        was_killed = is_killed(sealed, changes, snapshot, *arguments)
        yield sealed, changes, was_killed
        if not was_killed:
            break
    assert changes > 5, "the tools' changes aren't being counted"


def bytes_in(sealed):
    return sum(path.stat().st_size for path in sealed.folder.rglob("*") if path.is_file())


def kill_each_join(snapshot, old, new):
    """Kills the switch at each change. Split files stay whole or absent, within the spare room."""
    ready = Repository(old)
    ready.copy(snapshot, snapshot.discs)
    room = bytes_in(ready) + max(len(new[path]) for path in snapshot.split)
    fullest = 0
    for sealed, changes, _ in each_kill(ready, snapshot, "switch", snapshot.number):
        files = sealed.files()
        assert all(files.get(path) in (None, old.get(path), new[path]) for path in snapshot.split)
        fullest = max(fullest, bytes_in(sealed))

        # Someone may copy a disc in again, which brings back some of a joined file's pieces.
        if files.get("index") != new["index"]:
            again = Repository.clone_of(sealed)
            assert again.run(snapshot, "disc", snapshot.discs[changes % len(snapshot.discs)]).returncode == 0
            again.switch(snapshot)
            assert again.files() == new

        is_killed(sealed, 6, snapshot, "switch", snapshot.number)  # The second try may be cut short too.
        fullest = max(fullest, bytes_in(sealed))
        sealed.switch(snapshot)
        assert sealed.files() == new
    assert fullest == room
