#!/usr/bin/env python3
"""Imports discs that have the operator's copies of import.sh and the import order."""
import itertools
import shutil

from support.runner import run_tests
from support.sealed import COPIES, Repository, drive_with, edition, named_in, new_folder, noise, snapshot_of

KEPT = {"a": b"1"}
ADDED = {"p/import.sh": b"2", "import.sh.sig": b"2", "import-order.txt~/x": b"2"}


def first_disc(old, new):
    snapshot = snapshot_of(new, snapshot_of(old, None), 1_000_000, with_script=True)
    return snapshot, snapshot.discs[0]


def test_the_discs_alone_are_enough():
    old = edition(1, main={"a": noise(1000, 1), "p/b": noise(1000, 2)})
    base = snapshot_of(old, None, 1_000_000, with_script=True)
    assert base.summary == "Wrote edition-1: 4 files on 1 disc, 0 obsolete.\n"
    assert {path.name for path in base.discs[0].iterdir()} == {".incoming-1", "a", "p", *COPIES}
    assert "files, 2,240 bytes)" in base.order
    mounted = shutil.copytree(base.discs[0], new_folder() / "my [disc]")
    base.script = mounted / "import.sh"
    sealed = Repository()
    sealed.finish(base, [mounted])
    assert sealed.files() == old and sealed.folders() == {"main", "p"}

    new = edition(2, main={name: noise(600_000, name) for name in "acd"})
    snapshot = snapshot_of(new, base, 1_000_000, with_script=True)
    assert snapshot.summary == "Wrote edition-2: 5 files on 3 discs, 1 obsolete.\n"
    snapshot.script = shutil.copy(snapshot.script, new_folder())
    for number in [3, 1, 2, 1]:
        sealed.copy(snapshot, [snapshot.discs[number - 1]])
        assert sealed.installed() == old and not sealed.files().keys() & COPIES
    sealed.switch(snapshot)
    assert sealed.files() == new


def test_the_script_on_the_disc_joins_pieces():
    tree = edition(1, main={"big.iso": noise(2_500_000)})
    snapshot = snapshot_of(tree, None, 3_000_000, 2048, 1_000_000, with_script=True)
    assert snapshot.summary == "Wrote edition-1: 3 files on 1 disc, 0 obsolete.\n"
    assert "\nbig.iso is in pieces on disc-001.\n" in (snapshot.discs[0] / "import-order.txt").read_text()
    sealed = Repository()
    sealed.finish(snapshot, snapshot.discs)
    assert sealed.files() == tree


def test_an_edition_s_own_files_under_the_copies_names_come_and_go():
    for name in COPIES:
        sealed, base = Repository(), None
        for number, files in enumerate([{name: b"1"}, {name: b"2"}, {}, {f"{name}/x": b"3"}, {name: b"4"}]):
            tree = edition(number, main=KEPT | files)
            base = snapshot_of(tree, base, 1_000_000, with_script=True)
            sealed.finish(base, base.discs * 2)
            assert sealed.files() == tree


def test_what_the_repository_has_under_the_copies_names_is_left_alone():
    for name, below, is_listed in itertools.product(COPIES, ["", "/x"], [True, False]):
        own = {f"{name}{below}": b"own"}
        listed = KEPT | own if is_listed else KEPT
        old, new = edition(1, main=listed), edition(2, main=listed | ADDED)
        snapshot, disc = first_disc(old, new)
        sealed = Repository(old | own)
        sealed.finish(snapshot, [disc])
        assert sealed.files() == new | own

        # Without a section index, the disc step takes any file here for the edition's.
        sealed = Repository(old | own)
        (sealed.folder / "main/index").unlink()
        assert sealed.run(snapshot, "disc", disc).returncode == 0
        assert own.items() <= sealed.files().items()


def test_a_link_to_the_script_is_left_alone():
    old, new = edition(1, main=KEPT), edition(2, main=KEPT | ADDED)
    snapshot, disc = first_disc(old, new)
    sealed, script = Repository(old), new_folder() / "import.sh"
    script.write_bytes(b"own")
    (sealed.folder / "import.sh").symlink_to(script)
    sealed.finish(snapshot, [disc])
    assert sealed.files() == new | {"import.sh": b"own"} and (sealed.folder / "import.sh").is_symlink()


def test_leftovers_beside_the_copies_are_treated_as_on_any_disc():
    old, new = edition(1, main=KEPT), edition(2, main=KEPT)
    snapshot, disc = first_disc(old, new)
    sealed = Repository(old)
    assert named_in(sealed.refuses(snapshot, "disc", drive_with(disc, {"a": b"leftover"}))) == {"a"}
    leftovers = {".hidden": b"leftover", "-x\nimport.sh": b"leftover"}
    sealed.finish(snapshot, [drive_with(disc, leftovers)])
    assert sealed.files() == new | leftovers


def test_without_the_option_files_with_those_names_are_imported():
    first = snapshot_of(edition(1, main=KEPT), None)
    tree = edition(1, main={name: (first.folder / name).read_bytes() for name in COPIES})
    snapshot = snapshot_of(tree, None, 1_000_000)
    assert all((snapshot.discs[0] / name).exists() for name in COPIES)
    sealed = Repository()
    sealed.finish(snapshot, snapshot.discs)
    assert sealed.files() == tree


run_tests(globals())
