#!/usr/bin/env python3
"""Imports into a repository that has hard or symbolic links."""
from support.runner import run_tests
from support.samples import NINE, TEN
from support.sealed import Repository, edition, new_folder, read_tree, snapshot_of

BASE = snapshot_of(NINE, None)


def test_a_file_that_is_hard_linked_to_one_that_changes():
    snapshot = snapshot_of(TEN, BASE)
    sealed = Repository(NINE)
    (sealed.folder / "kept").unlink()
    (sealed.folder / "kept").hardlink_to(sealed.folder / "changed")
    sealed.finish(snapshot, snapshot.discs)
    assert sealed.files() == TEN


def test_a_folder_that_was_moved_to_another_disk():
    old, new = edition(1, main={"pool/a": b"1"}), edition(2, main={"pool/a": b"2"})
    snapshot = snapshot_of(new, snapshot_of(old, None))
    sealed = Repository(old)
    sealed.copy(snapshot, snapshot.discs)
    (sealed.folder / "pool").symlink_to((sealed.folder / "pool").rename(new_folder() / "pool"))
    assert "./pool" in sealed.refuses(snapshot, "switch", "2")


def test_a_file_that_is_a_symbolic_link_to_an_obsolete_one():
    snapshot = snapshot_of(TEN, BASE)
    sealed = Repository(NINE)
    sealed.copy(snapshot, snapshot.discs)
    (sealed.folder / "kept").unlink()
    (sealed.folder / "kept").symlink_to("kept-not")
    assert "./kept" in sealed.refuses(snapshot, "switch", "10")


def test_no_step_reaches_a_file_through_a_symbolic_link():
    """A link at any name is refused by each step that would use it, and ignored by the others."""
    same = {"kept/x/y": b"1"}
    old = edition(1, main=same | {"changed/x/y": b"1", "gone/x/y": b"1", "pool/old": b"1"})
    new = edition(2, main=same | {"changed/x/y": b"2", "pool/old": b"1", "pool/x/y": b"2"})
    snapshot = snapshot_of(new, snapshot_of(old, None))
    [disc] = snapshot.discs

    def names_in(folder):
        return {path.relative_to(folder) for path in folder.rglob("*")}

    def copied():
        sealed = Repository(old | {"own/x": b"1"})
        sealed.copy(snapshot, [disc])
        return sealed

    for name in names_in(copied().folder):
        sealed, elsewhere = copied(), new_folder()
        (sealed.folder / name).symlink_to((sealed.folder / name).rename(elsewhere / "moved"))
        before = read_tree(elsewhere)
        if name in names_in(disc):
            assert f"./{name}\n" in sealed.refuses(snapshot, "disc", disc)
        else:
            assert sealed.run(snapshot, "disc", disc).returncode == 0
        if name.parts[0] == "own":
            sealed.switch(snapshot)
            assert sealed.installed() == new
        else:
            assert f"./{name}\n" in sealed.refuses(snapshot, "switch", "2")
        assert read_tree(elsewhere) == before


run_tests(globals())
