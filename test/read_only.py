#!/usr/bin/env python3
"""Switches where the importer can't write to some folders. Each is whole, or changes nothing."""
import os

from sealed import Repository, edition, named_in, snapshot_of

IS_ROOT = os.geteuid() == 0
READ_ONLY = 0o555


class Restricted(Repository):
    """Its folders have the given `modes` while import.sh runs, and those bind even root."""

    shell = ["setpriv", "--bounding-set=-all", "--inh-caps=-all", "sh"] if IS_ROOT else ["sh"]
    modes = {}

    def run(self, *arguments):
        opened = {os.open(self.folder / name, os.O_RDONLY): mode for name, mode in self.modes.items()}
        for folder, mode in opened.items():
            os.chmod(folder, mode)
        run = super().run(*arguments)
        for folder in opened:
            os.chmod(folder, 0o755)
            os.close(folder)
        return run


def test_a_folder_that_cannot_be_written():
    old = edition(1, main={"a/x": b"1", "z/y": b"1", "still/k": b"1", "d/x": b"1"})
    new = edition(2, main={"a/x": b"2", "z/y": b"2", "still/k": b"1", "d": b"2"})
    snapshot = snapshot_of(new, snapshot_of(old, None))
    sealed = Restricted(old | {"d/mine": b"mine"})
    sealed.copy(snapshot, snapshot.discs)
    sealed.modes = {"a": READ_ONLY, "still": READ_ONLY}
    assert named_in(sealed.refuses(snapshot, "switch", "2")) == {"a"}
    sealed.modes = {"still": READ_ONLY}
    sealed.switch(snapshot)
    assert sealed.installed() == new
    assert sealed.set_aside() == {"d/mine": b"mine"}


for name, test in list(globals().items()):
    if name.startswith("test_"):
        test()
