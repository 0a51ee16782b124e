#!/usr/bin/env python3
"""Imports discs that have the operator's copies of import.sh and the import order."""
import itertools
import resource

from sealed import Repository, drive_with, edition, named_in, new_folder, noise, snapshot_of

COPIES = ["import.sh", "import-order.txt"]
KEPT = {"a": b"1"}
ADDED = {"p/import.sh": b"2", "import.sh.sig": b"2", "import-order.txt~/x": b"2"}


def first_disc(old, new):
    snapshot = snapshot_of(new, snapshot_of(old, None))
    copies = {name: (snapshot.folder / name).read_bytes() for name in COPIES}
    return snapshot, drive_with(snapshot.discs[0], copies | {".incoming-2/with-script": b""})


def test_what_the_repository_has_under_the_copies_names_is_left_alone():
    for name, below, is_listed in itertools.product(COPIES, ["", "/x"], [True, False]):
        own = {f"{name}{below}": b"own"}
        listed = KEPT | own if is_listed else KEPT
        old, new = edition(1, main=listed), edition(2, main=listed | ADDED)
        snapshot, disc = first_disc(old, new)
        sealed = Repository(old | own)
        sealed.finish(snapshot, [disc])
        assert sealed.files() == new | own

        # Without a section index, the disc step takes any file here for the edition's.
        sealed = Repository(old | own)
        (sealed.folder / "main/index").unlink()
        assert sealed.run(snapshot, "disc", disc).returncode == 0
        assert own.items() <= sealed.files().items()


def test_a_link_to_the_script_is_left_alone():
    old, new = edition(1, main=KEPT), edition(2, main=KEPT | ADDED)
    snapshot, disc = first_disc(old, new)
    sealed, script = Repository(old), new_folder() / "import.sh"
    script.write_bytes(b"own")
    (sealed.folder / "import.sh").symlink_to(script)
    sealed.finish(snapshot, [disc])
    assert sealed.files() == new | {"import.sh": b"own"} and (sealed.folder / "import.sh").is_symlink()


def test_leftovers_beside_the_copies_are_treated_as_on_any_disc():
    old, new = edition(1, main=KEPT), edition(2, main=KEPT)
    snapshot, disc = first_disc(old, new)
    sealed = Repository(old)
    assert named_in(sealed.refuses(snapshot, "disc", drive_with(disc, {"a": b"leftover"}))) == {"a"}
    leftovers = {".hidden": b"leftover", "-x\nimport.sh": b"leftover"}
    sealed.finish(snapshot, [drive_with(disc, leftovers)])
    assert sealed.files() == new | leftovers


def test_a_disc_step_that_cannot_write_a_file_fails():
    old, new = edition(1, main=KEPT), edition(2, main={"b": noise(1000)})
    snapshot, disc = first_disc(old, new)
    run = Repository(old).run(
        snapshot, "disc", disc, preexec_fn=lambda: resource.setrlimit(resource.RLIMIT_FSIZE, (500, 500))
    )
    assert run.returncode == 1, run


def test_without_the_option_files_with_those_names_are_imported():
    first = snapshot_of(edition(1, main=KEPT), None)
    tree = edition(1, main={name: (first.folder / name).read_bytes() for name in COPIES})
    snapshot = snapshot_of(tree, None, 1_000_000)
    assert all((snapshot.discs[0] / name).exists() for name in COPIES)
    sealed = Repository()
    sealed.finish(snapshot, snapshot.discs)
    assert sealed.files() == tree


for name, test in list(globals().items()):
    if name.startswith("test_"):
        test()
