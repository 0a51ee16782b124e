"""Steps in which one program, or one fork, fails. No check that it was a part of may count as passed."""
import functools
import itertools
import os
import shutil

from .sealed import Repository, drive_with, edition, library, new_folder, noise, snapshot_of

WRITERS = {"cp", "mkdir", "mktemp", "mv", "rm", "rmdir", "sync"}

OLD = edition(1, main=dict.fromkeys(["kept", "changed", "a", "b/c", "gone/x"], b"1"))
ADDED = dict.fromkeys(["a/d", "b", "new/x", "notes", "same"], b"2")
NEW = edition(2, main=ADDED | {"kept": b"1", "changed": b"2", "big": noise(1500)})
OWN = dict.fromkeys(["b/mine", "new", "big", "notes"], b"mine") | {"same": b"2"}


@functools.cache
def snapshot():
    return snapshot_of(NEW, snapshot_of(OLD, None), 1_000_000, max_file=1000)


def state(sealed):
    return sealed.files(), sealed.folders()


def outcome(sealed):
    files = {path: data for path, data in sealed.files().items() if "-strays/" not in path}
    return files, {path for path in sealed.folders() if "-strays/" not in path}, sealed.set_aside()


def each_failure(ready, arguments, kind, stride):
    """Yields a clone of `ready` after each run, with that run and the name of what failed in it."""
    for count in itertools.count(1, stride):
        sealed, notes = Repository.clone_of(ready), new_folder()
        variables = {"LD_PRELOAD": library("fail_one"), "FAIL_KIND": kind, "FAIL_AFTER": str(count)}
        variables |= {"FAIL_TALLY": str(notes / "tally"), "FAIL_NAME": str(notes / "name")}
        run = sealed.run(snapshot(), *arguments, env=os.environ | variables)
        if not (notes / "name").exists():
            assert count > 5
            return
        yield sealed, run, (notes / "name").read_text()


def is_always_refused(ready, arguments, kind, stride):
    ready.refuses(snapshot(), *arguments)
    for sealed, run, name in each_failure(ready, arguments, kind, stride):
        assert run.returncode == 1 and state(sealed) == state(ready), (name, run)


def is_whole_or_fails(ready, arguments, kind, stride):
    """The step does its whole job or exits with 1. Then it has changed nothing, unless a write failed."""
    finished = Repository.clone_of(ready)
    assert finished.run(snapshot(), *arguments).returncode == 0
    for sealed, run, name in each_failure(ready, arguments, kind, stride):
        if run.returncode != 0:
            assert run.returncode == 1, (name, run)
            if state(sealed) == state(ready):
                continue
            assert name in {"fork", *WRITERS} and "Nothing was changed" not in run.stderr, (name, run)
            assert sealed.run(snapshot(), *arguments).returncode == 0
        assert outcome(sealed) == outcome(finished), (name, run)


def try_discs(kind, stride=1):
    [disc] = snapshot().discs
    is_always_refused(Repository(OLD), ["disc", drive_with(disc, {"kept": b"leftover"})], kind, stride)

    linked = Repository(OLD)
    (linked.folder / "new").symlink_to("gone")
    is_always_refused(linked, ["disc", disc], kind, stride)

    is_whole_or_fails(Repository(OLD | OWN), ["disc", disc], kind, stride)


def try_switches(kind, stride=1):
    [disc] = snapshot().discs
    ready = Repository(OLD | OWN)
    ready.copy(snapshot(), [disc])

    mixed = Repository.clone_of(ready)
    (mixed.folder / ".incoming-2/held/unlisted").write_bytes(b"3")
    is_always_refused(mixed, ["switch", "2"], kind, stride)

    is_whole_or_fails(ready, ["switch", "2"], kind, stride)

    # This one was cut short with only tidying left.
    untidy = Repository(NEW | {"gone/x": b"1"})
    shutil.copytree(disc / ".incoming-2", untidy.folder / ".incoming-2", ignore=shutil.ignore_patterns("held", "index"))
    is_whole_or_fails(untidy, ["switch", "2"], kind, stride)
