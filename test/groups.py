#!/usr/bin/env python3
"""Imports with umask 027 into folders that are setgid, so that only their groups can read the files."""
import os
import random
import re
import stat
import sys
from pathlib import Path

from support.runner import run_tests
from support.sealed import IS_ROOT, UNPRIVILEGED, Repository, edition, folders_above, noise, snapshot_of

if not IS_ROOT:
    Path(os.environ["SKIP_FILE"]).write_text("Only root can choose the importer's groups.")
    sys.exit()

READERS = 1234


class Grouped(Repository):
    """The importer belongs to its own group, and to those in `member_of`."""

    def __init__(self, tree, setgid, member_of):
        super().__init__(tree)
        self.shell = ["setpriv", f"--groups={','.join(map(str, [os.getegid(), *member_of]))}", *UNPRIVILEGED]
        for folder, group in setgid.items():
            os.chown(self.folder / folder, -1, group)
            (self.folder / folder).chmod(0o2755)

    def run(self, *arguments, **options):
        return super().run(*arguments, umask=0o027, **options)

    def access(self, path):
        found = (self.folder / path).stat()
        return found.st_gid, stat.S_IMODE(found.st_mode)


def test_replaced_and_joined_files():
    old = edition(1, main={"pool/a": b"1"})
    files = {"pool/a": b"2", "pool/b": b"2", "pool/big": noise(2500, 1), "pool/deep/big": noise(2500, 2)}
    snapshot = snapshot_of(edition(2, main=files), snapshot_of(old, None), 1_000_000, max_file=1000)
    assert snapshot.summary == "Wrote edition-2: 6 files on 1 disc, 0 obsolete.\n"
    sealed = Grouped(old, {"pool": READERS, "main": READERS}, [READERS])
    sealed.finish(snapshot, snapshot.discs)
    assert {path for path in sealed.installed() if sealed.access(path) == (READERS, 0o640)} == {"main/index", *files}
    assert sealed.access("index") == (os.getegid(), 0o640)


# In each folder, files arrive in every way that there is.
FOLDERS = ["", "p/", "p/in/", "q r/"]


def in_each(names, data):
    return {folder + name: data for folder in FOLDERS for name in names}


OLD = edition(1, main=in_each(["changed", "z", "file", "folder/x"], b"1"))
SMALL = in_each(["changed", "z", "file/x", "folder", "added", "new/deep/x", "same", "mine"], b"2")
NEW = edition(2, main=SMALL | in_each(["big", "new/deep/big", "newer/big"], noise(1001)))
OWN = in_each(["same"], b"2") | in_each(["mine"], b"mine")
SNAPSHOT = snapshot_of(NEW, snapshot_of(OLD, None), 1_000_000, max_file=1000)


def test_each_file_has_a_new_file_s_group_or_its_folder_is_named():
    rng = random.Random(0)
    for _ in range(12):
        setgid = {folder: rng.choice([READERS, 5678]) for folder in [*FOLDERS, "main"] if rng.random() < 0.6}
        member_of = rng.choice([[], [READERS], [READERS, 5678]])
        sealed = Grouped(OLD | OWN, setgid, member_of)
        for path in OWN:
            (sealed.folder / path).chmod(0o640)
        for folder in {*FOLDERS, "main"} - setgid.keys():
            os.chown(sealed.folder / folder, -1, READERS)  # That alone gives new files nothing.

        runs = [sealed.run(SNAPSHOT, "disc", *SNAPSHOT.discs), sealed.run(SNAPSHOT, "switch", "2")]
        assert [run.returncode for run in runs] == [0, 0] and sealed.installed() == NEW, runs
        said = "".join(run.stderr for run in runs)
        named = {os.path.normpath(folder) for folder in re.findall(r"files in (.*) the group", said)}
        assert named or not said, said

        wrong = set()
        for path in NEW:
            probe = Path(path).with_name("probe")
            (sealed.folder / probe).touch()
            group, _ = sealed.access(probe)
            if sealed.access(path) != (group, 0o640):
                assert group not in [os.getegid(), *member_of], (path, setgid, member_of)
                wrong.add(str(probe.parent))
        assert named == wrong, (setgid, member_of)

        # A new folder passes on its parent's group, like any other that's made there.
        for folder in map(Path, folders_above(NEW) - folders_above(OLD)):
            bits = {sealed.access(path)[1] & stat.S_ISGID for path in [folder, folder.parent]}
            assert len(bits) == 1, (folder, setgid, member_of)


def test_no_warning_for_another_importer_s_files_that_have_the_right_group():
    sealed = Grouped(OLD, dict.fromkeys([*FOLDERS, "main"], READERS), [READERS])
    sealed.copy(SNAPSHOT, SNAPSHOT.discs)
    for path in sealed.folder.glob(".incoming-2/**/*"):
        if path.is_file():
            os.chown(path, 4321, -1)
    sealed.switch(SNAPSHOT)
    assert {sealed.access(path) for path in NEW} == {(READERS, 0o640)}


run_tests(globals())
