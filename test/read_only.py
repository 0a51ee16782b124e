#!/usr/bin/env python3
"""Switches where the importer can't write to some folders. Each is whole, or changes nothing."""
import os
import random
import shutil

from support.runner import run_tests
from support.sealed import IS_ROOT, UNPRIVILEGED, Repository, drive_with, edition, named_in, snapshot_of

READ_ONLY = 0o555


class Restricted(Repository):
    """Its folders have the given `modes` while import.sh runs, and those bind even root."""

    shell = UNPRIVILEGED
    modes = {}

    def run(self, *arguments):
        opened = {os.open(self.folder / name, os.O_RDONLY): mode for name, mode in self.modes.items()}
        for folder, mode in opened.items():
            os.chmod(folder, mode)
        run = super().run(*arguments)
        for folder in opened:
            os.chmod(folder, 0o755)
            os.close(folder)
        return run


def test_a_folder_that_cannot_be_written():
    old = edition(1, main={"a/x": b"1", "z/y": b"1", "still/k": b"1", "d/x": b"1"})
    new = edition(2, main={"a/x": b"2", "z/y": b"2", "still/k": b"1", "d": b"2"})
    snapshot = snapshot_of(new, snapshot_of(old, None))
    sealed = Restricted(old | {"d/mine": b"mine"})
    sealed.copy(snapshot, snapshot.discs)
    sealed.modes = {"a": READ_ONLY, "still": READ_ONLY}
    assert named_in(sealed.refuses(snapshot, "switch", "2")) == {"a"}
    sealed.modes = {"still": READ_ONLY}
    sealed.switch(snapshot)
    assert sealed.installed() == new
    assert sealed.set_aside() == {"d/mine": b"mine"}


# Each top folder has one kind of change, or none.
KEPT = dict.fromkeys(["still/k", "up/k", "shrunk/in/k", "above/k"], b"1")
DROPPED = ["shrunk/in/x", "above/gone/deep/x", "refill/in/x", "shared/in/x", "lost/in/x", "d/in/x", "f/a"]
OLD = edition(1, main=KEPT | dict.fromkeys(["changed/in/x", *DROPPED], b"1"))
NEW = edition(
    2,
    main=KEPT | dict.fromkeys(["changed/in/x", "added/x", "d", "f/a/x"], b"2"),
    **dict.fromkeys(["up/new/deep", "refill/in", "stray"], {}),
)
SNAPSHOT = snapshot_of(NEW, snapshot_of(OLD, None), capacity=10_000)
OWN = ["shared/in/x\nshared", "lost/k", "d/in/mine", "stray/index/in/x", ".incoming-strays/earlier/x"]
READY = Repository(OLD | dict.fromkeys(OWN, b"own"))
READY.copy(SNAPSHOT, SNAPSHOT.discs)
(READY.folder / "lost/in/x").unlink()
(READY.folder / "d/empty").mkdir()
FOLDERS = [".", *sorted(READY.folders())]


def ready(modes):
    sealed = Restricted.clone_of(READY)
    sealed.modes = modes
    return sealed


def watch_a_switch():
    """Returns what a switch leaves if nothing stops it, and the folders whose entries it changes."""

    def entries(folder):
        names = os.listdir(folder)
        return {(name, os.lstat(name, dir_fd=folder).st_ino) for name in [*names, ".."] if names}

    sealed = ready({})
    opened = {name: os.open(sealed.folder / name, os.O_RDONLY) for name in FOLDERS}
    for name in sealed.files():  # Otherwise a new folder could get the inode number of the file that it replaces.
        os.open(sealed.folder / name, os.O_RDONLY)
    before = {name: entries(folder) for name, folder in opened.items()}
    sealed.switch(SNAPSHOT)
    return outcome(sealed), {name for name, folder in opened.items() if entries(folder) != before[name]}


def outcome(sealed):
    paths = [*sealed.files(), *sealed.folders()]
    return sealed.installed(), sealed.set_aside(), {path for path in paths if "-strays/" not in path}


FINISHED, CHANGED = watch_a_switch()


def test_exactly_the_folders_that_the_switch_would_change_are_named():
    rng = random.Random(0)
    drawn = [rng.sample(FOLDERS, 8) for _ in range(5)]
    for folders in [*([name] for name in CHANGED), *drawn, FOLDERS, set(FOLDERS) - CHANGED]:
        sealed = ready(dict.fromkeys(folders, READ_ONLY))
        if barred := CHANGED.intersection(folders):
            assert named_in(sealed.refuses(SNAPSHOT, "switch", "2")) == barred, folders
        else:
            sealed.switch(SNAPSHOT)
            assert outcome(sealed) == FINISHED


def test_a_folder_that_cannot_be_listed_or_entered_never_stops_it_halfway():
    for name in FOLDERS[1:]:
        for mode in [0o333, 0o666]:
            sealed = ready({name: mode})
            run = sealed.run(SNAPSHOT, "switch", "2")
            if run.returncode == 0:
                assert outcome(sealed) == FINISHED, (name, mode)
            else:
                assert run.returncode == 1 and "Nothing was changed" in run.stderr, (name, mode, run)
                assert (sealed.files(), sealed.folders()) == (READY.files(), READY.folders())


def test_a_sticky_folder_that_is_someone_else_s():
    if not IS_ROOT:
        return  # Only root can give a file away.
    for path in ["changed/in/x", "shrunk/in/x", "above/gone", "d/in/x", "f/a", "shrunk/in/k"]:
        folder = os.path.dirname(path)
        sealed = ready({folder: 0o1777})
        for name in [folder, path]:
            os.chown(sealed.folder / name, 1234, 1234)
        (sealed.folder / path).chmod(0o777)
        if path not in KEPT:
            assert named_in(sealed.refuses(SNAPSHOT, "switch", "2")) == {folder}
            os.chown(sealed.folder / folder, 0, 0)
        sealed.switch(SNAPSHOT)
        assert outcome(sealed) == FINISHED


def test_a_place_for_strays_that_is_needed_or_not():
    for strays in [["d/in/mine"], ["stray"], []]:
        sealed = ready({})
        for path in {".incoming-strays", "d/in/mine", "stray"} - set(strays):
            (shutil.rmtree if (sealed.folder / path).is_dir() else os.unlink)(sealed.folder / path)
        (sealed.folder / ".incoming-strays").write_bytes(b"not a folder")
        if strays:
            assert named_in(sealed.refuses(SNAPSHOT, "switch", "2")) == {".incoming-strays"}
        else:
            sealed.switch(SNAPSHOT)


def test_the_folders_for_split_files_are_checked_before_any_is_joined():
    old = edition(1, main=dict.fromkeys(["changed/in/x", "d/in/x", "f/a", "refill/in/x", "up/k"], b"1"))
    large = ["changed/in/x", "d", "f/a/x", "refill/in/y", "up/new/x", "stray/x", "stray/y/z"]
    new = edition(2, main={"up/k": b"1"} | dict.fromkeys(large, b"2" * 1001))
    snapshot = snapshot_of(new, snapshot_of(old, None), capacity=10_000, max_file=1000)
    assert snapshot.split == sorted(large)
    changed = {".", "main", "changed/in", "d", "d/in", "f", "refill/in", "up"}
    for stray, also in [
        ("stray/k", {"stray"}),
        ("stray/x/in/k", {"stray", "stray/x", ".incoming-strays"}),
        ("stray/y", {"stray", ".incoming-strays"}),
    ]:
        sealed = Restricted(old | {stray: b"own", ".incoming-strays/earlier/x": b"own"})
        folders = {".", *sealed.folders()}
        sealed.copy(snapshot, snapshot.discs)
        sealed.modes = dict.fromkeys(folders, READ_ONLY)
        assert named_in(sealed.refuses(snapshot, "switch", "2")) == changed | also
        sealed.modes = dict.fromkeys(folders - changed - also, READ_ONLY)
        sealed.switch(snapshot)
        assert sealed.installed() == new


def test_a_pipe_where_a_folder_has_to_be_made():
    sealed = ready({})
    os.mkfifo(sealed.folder / "up/new")
    sealed.switch(SNAPSHOT)
    assert outcome(sealed) == FINISHED


def test_a_disc_step_that_cannot_see_into_a_folder():
    [disc] = SNAPSHOT.discs
    for modes, name in [
        ({"own": 0o666}, "own"),
        ({"still": 0o666}, "own/x"),  # still/k could be a link to it.
    ]:
        sealed = Restricted(OLD | {"own/x": b"own"})
        sealed.modes = modes
        assert named_in(sealed.refuses(SNAPSHOT, "disc", drive_with(disc, {"own/x": b"leftover"}))) == {name}

    drive = drive_with(disc, {"up/k": b"leftover"})
    sealed = Restricted(OLD)
    sealed.modes = {drive / "up": 0o333}
    assert "couldn't be finished" in sealed.refuses(SNAPSHOT, "disc", drive)


def test_a_switch_that_has_only_tidying_left():
    sealed = ready({})
    sealed.switch(SNAPSHOT)
    shutil.copytree(READY.folder / ".incoming-2", sealed.folder / ".incoming-2")
    shutil.rmtree(sealed.folder / ".incoming-2/held")
    (sealed.folder / ".incoming-2/index").unlink()
    (sealed.folder / "shrunk/in/x").write_bytes(b"1")
    sealed.modes = dict.fromkeys(["shrunk/in", "changed/in"], READ_ONLY)
    assert named_in(sealed.refuses(SNAPSHOT, "switch", "2")) == {"shrunk/in"}
    sealed.modes = {"changed/in": READ_ONLY}
    sealed.switch(SNAPSHOT)
    assert outcome(sealed) == FINISHED


run_tests(globals())
