#!/usr/bin/env python3
"""Imports that would put something where the operator has an unlisted file."""
from sealed import Repository, edition, noise, snapshot_of

OLD = edition(1, main={"a": b"1"})
BASE = snapshot_of(OLD, None)


def test_own_files_under_the_names_of_new_ones():
    new = edition(2, main={"a": b"1", "notes": b"theirs", "same": b"mine", "big": noise(2500)})
    snapshot = snapshot_of(new, BASE, 1_000_000, max_file=1000)
    assert snapshot.summary == "Wrote edition-2: 5 files on 1 disc, 0 obsolete.\n"
    sealed = Repository(OLD | dict.fromkeys(["notes", "same", "big"], b"mine"))
    runs = [sealed.run(snapshot, "disc", *snapshot.discs) for _ in range(2)] + [sealed.switch(snapshot)]
    assert [run.returncode for run in runs] == [0, 0, 0]
    assert sealed.installed() == new
    assert sealed.set_aside() == {"notes": b"mine", "big": b"mine"}
    assert len(sealed.files()) == len(new) + 2
    assert "notes" in runs[0].stdout and runs[1].stdout == "" and "big" in runs[2].stdout


for name, test in list(globals().items()):
    if name.startswith("test_"):
        test()
