#!/usr/bin/env python3
"""Imports with umask 027 into folders that are setgid, so that only their groups can read the files."""
import os
import stat
import sys
from pathlib import Path

from sealed import IS_ROOT, UNPRIVILEGED, Repository, edition, noise, snapshot_of

if not IS_ROOT:
    Path(os.environ["SKIP_FILE"]).write_text("Only root can choose the importer's groups.")
    sys.exit()

READERS = 1234


class Grouped(Repository):
    """The importer belongs to its own group, and to those in `member_of`."""

    def __init__(self, tree, setgid, member_of):
        super().__init__(tree)
        self.shell = ["setpriv", f"--groups={','.join(map(str, [os.getegid(), *member_of]))}", *UNPRIVILEGED]
        for folder, group in setgid.items():
            os.chown(self.folder / folder, -1, group)
            (self.folder / folder).chmod(0o2755)

    def run(self, *arguments, **options):
        return super().run(*arguments, umask=0o027, **options)

    def access(self, path):
        found = (self.folder / path).stat()
        return found.st_gid, stat.S_IMODE(found.st_mode)


def test_replaced_and_joined_files():
    old = edition(1, main={"pool/a": b"1"})
    files = {"pool/a": b"2", "pool/b": b"2", "pool/big": noise(2500, 1), "pool/deep/big": noise(2500, 2)}
    snapshot = snapshot_of(edition(2, main=files), snapshot_of(old, None), 1_000_000, max_file=1000)
    assert snapshot.summary == "Wrote edition-2: 6 files on 1 disc, 0 obsolete.\n"
    sealed = Grouped(old, {"pool": READERS, "main": READERS}, [READERS])
    sealed.finish(snapshot, snapshot.discs)
    assert {path for path in sealed.installed() if sealed.access(path) == (READERS, 0o640)} == {"main/index", *files}
    assert sealed.access("index") == (os.getegid(), 0o640)


for name, test in list(globals().items()):
    if name.startswith("test_"):
        test()
