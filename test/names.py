#!/usr/bin/env python3
"""Imports editions whose paths are allowed, but mean something to a shell or to one of its tools."""
from sealed import edition, noise, snapshot_of
from terminal import AtTerminal


def test_folders_with_braces_where_every_file_is_read_only():
    changed = ["a", "tpl/{}/x", "x{}y/z"]
    old = edition(1, main=dict.fromkeys([*changed, "gone"], b"1"))
    new = edition(2, main=dict.fromkeys(changed, b"2") | {"tpl/{}/big": noise(2500)})
    snapshot = snapshot_of(new, snapshot_of(old, None), 1_000_000, max_file=1000)
    assert snapshot.summary == "Wrote edition-2: 6 files on 1 disc, 1 obsolete.\n"
    sealed = AtTerminal(old)
    for path in old:
        (sealed.folder / path).chmod(0o444)
    sealed.finish(snapshot, snapshot.discs)
    assert sealed.files() == new


for name, test in list(globals().items()):
    if name.startswith("test_"):
        test()
