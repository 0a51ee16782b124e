#!/usr/bin/env python3
"""Imports at a terminal, where some tools ask before they replace or delete what's read-only."""
from sealed import edition, snapshot_of
from terminal import AtTerminal


def test_a_top_index_that_is_read_only():
    old, new = edition(1, main={"a": b"1", "gone": b"1"}), edition(2, main={"a": b"2", "b": b"2"})
    snapshot = snapshot_of(new, snapshot_of(old, None))
    sealed = AtTerminal(old)
    sealed.copy(snapshot, snapshot.discs)
    (sealed.folder / "index").chmod(0o444)
    run = sealed.run(snapshot, "switch", "2")
    assert (run.returncode, sealed.files()) == (0, new), run


for name, test in list(globals().items()):
    if name.startswith("test_"):
        test()
