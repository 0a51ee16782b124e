#!/usr/bin/env python3
"""Imports that go wrong. None may harm the installed edition, and each can be put right."""
import hashlib
import os
import resource
import shutil

from support.runner import run_tests
from support.sealed import Repository, drive_with, edition, listing, named_in, new_folder, read_tree, snapshot_of

OLD = edition(9, main={"kept": b"1", "changed": b"1", "kept-not": b"1", "a": b"1", "b/c": b"1"})
NEW = edition(10, main={"kept": b"1", "changed": b"22", "added": b"22", "a/d": b"22", "b": b"22"})
BASE = snapshot_of(OLD, None)


def test_a_missed_disc():
    tree = edition(10, main={f"pool/{n}": b"%d" % n * 1500 for n in range(3)})
    for inside, base in [({}, None), (OLD, BASE)]:
        snapshot = snapshot_of(tree, base)
        one, two, three = snapshot.discs
        assert {".incoming-10/index", ".incoming-10/held/main/index"} <= read_tree(one).keys()
        for copied in [[one], [], [two], [three], [one, two], [one, three], [two, three]]:
            sealed = Repository(inside)
            sealed.copy(snapshot, copied)
            sealed.refuses(snapshot, "switch", "10")
            sealed.finish(snapshot, [disc for disc in snapshot.discs if disc not in copied])
            assert sealed.files() == tree


def test_a_file_that_is_missing_cut_short_or_damaged():
    snapshot = snapshot_of(NEW, BASE)
    [disc] = snapshot.discs
    for path, data in read_tree(disc).items():
        # Half of the obsolete list is `kept`. A stamp is empty, so it can only be missing.
        for damaged in [None, data[: len(data) // 2], data[:-1] + b"?"] if data else [None]:
            sealed = Repository(OLD)
            sealed.copy(snapshot, [disc])
            (sealed.folder / path).unlink()
            if damaged is not None:
                (sealed.folder / path).write_bytes(damaged)
            sealed.refuses(snapshot, "switch", "10")
            sealed.finish(snapshot, [disc])
            if path == "added" and damaged is not None:  # That could be the operator's.
                assert sealed.set_aside() == {path: damaged}
                shutil.rmtree(sealed.folder / ".incoming-strays")
            assert sealed.files() == NEW


def test_a_file_that_was_wrongly_taken_to_be_inside():
    snapshot = snapshot_of(NEW, BASE)
    sealed = Repository(OLD)
    sealed.copy(snapshot, snapshot.discs)
    (sealed.folder / "kept").unlink()
    assert "./kept" in sealed.refuses(snapshot, "switch", "10")


def test_every_line_is_checked_however_an_index_is_written():
    files = {" first ": b"1", "-": b"2", "*last  é": b"3"}

    def oddly(text):
        return b"\xef\xbb\xbf" + text.replace(b"\n", b"\r\n").removesuffix(b"\r\n")

    plain = listing(files)
    section = {"-s x": oddly(plain[:64].upper() + plain[64:])}
    tree = files | section | {"index": oddly(b"edition 010\n%send\n" % listing(section))}
    snapshot = snapshot_of(tree, BASE)
    sealed = Repository(OLD)
    for path in files:
        sealed.copy(snapshot, snapshot.discs)
        (sealed.folder / path).unlink()
        assert path in sealed.refuses(snapshot, "switch", "10")
    sealed.finish(snapshot, snapshot.discs)
    sealed.switch(snapshot)
    assert sealed.files() == tree
    sealed.refuses(snapshot, "switch", "1")
    sealed.refuses(snapshot, "switch", "0")


def test_a_missed_disc_that_has_only_a_part_of_a_list():
    names = [f"{n:060}" for n in range(13)]
    old = edition(1, main={f"{name}/file": b"1" for name in names})
    new = edition(2, main={names[0]: b"2"})
    snapshot = snapshot_of(new, snapshot_of(old, None), capacity=128)
    assert len(list(snapshot.folder.glob("disc-*/.incoming-2/obsolete-*.txt"))) == 12
    for missed in snapshot.discs:
        sealed = Repository(old)
        sealed.copy(snapshot, [disc for disc in snapshot.discs if disc != missed])
        sealed.refuses(snapshot, "switch", "2")
        sealed.finish(snapshot, [missed])
        assert sealed.files() == new


def test_a_snapshot_that_was_made_for_another_edition():
    rival = edition(9, main={"added": b"1"})
    for inside, base in [({}, BASE), (OLD, None), (rival, BASE), (edition(11), BASE), (NEW, BASE)]:
        snapshot = snapshot_of(NEW, base)
        assert "wasn't made for" in Repository(inside).refuses(snapshot, "disc", snapshot.discs[0])


def test_a_disc_that_is_not_mounted():
    assert "isn't a snapshot's disc" in Repository().refuses(BASE, "disc", new_folder())


def test_a_switch_back_to_an_edition_that_was_left_waiting():
    earlier = snapshot_of(edition(10, main={"x": b"2"}), BASE)
    later = snapshot_of(edition(11, main={"y": b"3"}), BASE)
    sealed = Repository(OLD)
    sealed.copy(earlier, earlier.discs)
    sealed.finish(later, later.discs)
    assert "wasn't made for" in sealed.refuses(earlier, "switch", "10")


def test_discs_of_two_snapshots_with_one_number():
    rival = snapshot_of(edition(10, main={"kept/x": b"3"}), BASE)
    snapshot = snapshot_of(NEW, BASE)
    sealed = Repository(OLD)
    sealed.copy(snapshot, rival.discs + snapshot.discs)
    assert "mixed" in sealed.refuses(snapshot, "switch", "10")
    shutil.rmtree(sealed.folder / ".incoming-10")
    sealed.finish(snapshot, snapshot.discs)
    assert sealed.files() == NEW


def test_a_disc_of_another_snapshot_that_was_cut_short_before_its_stamps():
    [rival] = snapshot_of(edition(10, main={"kept/x": b"3"}), BASE).discs
    snapshot = snapshot_of(NEW, BASE)
    sealed = Repository(OLD)
    shutil.copytree(rival / ".incoming-10/held", sealed.folder / ".incoming-10/held")
    sealed.copy(snapshot, snapshot.discs)
    assert "mixed" in sealed.refuses(snapshot, "switch", "10")


def test_a_stray_from_an_abandoned_import_that_is_in_a_later_one_s_way():
    for stray, tree in [
        ("x", edition(11, main={"x/y": b"3"})),
        ("x/y", edition(11, main={"x": b"3"})),
        ("x", edition(11, x={})),  # These two only meet in the switch.
        ("x/index/y", edition(11, x={})),
    ]:
        abandoned = snapshot_of(edition(10, main={stray: b"stray"}), BASE)
        later = snapshot_of(tree, BASE)
        sealed = Repository(OLD)
        sealed.copy(abandoned, abandoned.discs)
        sealed.finish(later, later.discs)
        assert sealed.installed() == tree
        assert list(read_tree(sealed.folder / ".incoming-strays").values()) == [b"stray"]


def test_a_file_that_is_hard_linked_to_one_that_changes():
    snapshot = snapshot_of(NEW, BASE)
    sealed = Repository(OLD)
    (sealed.folder / "kept").unlink()
    (sealed.folder / "kept").hardlink_to(sealed.folder / "changed")
    sealed.finish(snapshot, snapshot.discs)
    assert sealed.files() == NEW


def test_a_disk_that_the_discs_have_filled():
    snapshot = snapshot_of(NEW, BASE)
    sealed = Repository(OLD)
    sealed.copy(snapshot, snapshot.discs)
    sealed.run(
        snapshot, "switch", "10", preexec_fn=lambda: resource.setrlimit(resource.RLIMIT_FSIZE, (0, 0))
    )
    assert sealed.installed() == NEW


def test_a_folder_that_was_moved_to_another_disk():
    old, new = edition(1, main={"pool/a": b"1"}), edition(2, main={"pool/a": b"2"})
    snapshot = snapshot_of(new, snapshot_of(old, None))
    sealed = Repository(old)
    sealed.copy(snapshot, snapshot.discs)
    (sealed.folder / "pool").symlink_to((sealed.folder / "pool").rename(new_folder() / "pool"))
    assert "./pool" in sealed.refuses(snapshot, "switch", "2")


def test_a_file_that_is_a_symbolic_link_to_an_obsolete_one():
    snapshot = snapshot_of(NEW, BASE)
    sealed = Repository(OLD)
    sealed.copy(snapshot, snapshot.discs)
    (sealed.folder / "kept").unlink()
    (sealed.folder / "kept").symlink_to("kept-not")
    assert "./kept" in sealed.refuses(snapshot, "switch", "10")


def test_no_step_reaches_a_file_through_a_symbolic_link():
    """A link at any name is refused by each step that would use it, and ignored by the others."""
    same = {"kept/x/y": b"1"}
    old = edition(1, main=same | {"changed/x/y": b"1", "gone/x/y": b"1", "pool/old": b"1"})
    new = edition(2, main=same | {"changed/x/y": b"2", "pool/old": b"1", "pool/x/y": b"2"})
    snapshot = snapshot_of(new, snapshot_of(old, None))
    [disc] = snapshot.discs

    def names_in(folder):
        return {path.relative_to(folder) for path in folder.rglob("*")}

    def copied():
        sealed = Repository(old | {"own/x": b"1"})
        sealed.copy(snapshot, [disc])
        return sealed

    for name in names_in(copied().folder):
        sealed, elsewhere = copied(), new_folder()
        (sealed.folder / name).symlink_to((sealed.folder / name).rename(elsewhere / "moved"))
        before = read_tree(elsewhere)
        if name in names_in(disc):
            assert f"./{name}\n" in sealed.refuses(snapshot, "disc", disc)
        else:
            assert sealed.run(snapshot, "disc", disc).returncode == 0
        if name.parts[0] == "own":
            sealed.switch(snapshot)
            assert sealed.installed() == new
        else:
            assert f"./{name}\n" in sealed.refuses(snapshot, "switch", "2")
        assert read_tree(elsewhere) == before


def test_empty_folders_that_are_not_the_edition_s():
    snapshot = snapshot_of(NEW, BASE)
    sealed = Repository(OLD)
    own = [sealed.folder / "lost+found", sealed.folder / ".git/refs/heads"]
    for folder in own:
        folder.mkdir(parents=True)
    sealed.finish(snapshot, snapshot.discs)
    assert all(folder.is_dir() for folder in own)


def test_a_folder_where_the_first_top_index_goes():
    sealed = Repository()
    sealed.copy(BASE, BASE.discs)
    (sealed.folder / "index").mkdir()
    assert "index is a folder" in sealed.refuses(BASE, "switch", "9")
    assert "index is a folder" in sealed.refuses(BASE, "disc", BASE.discs[0])


def test_a_reused_drive():
    kept = {"README": b"1", "keep": b"1"}
    old, new = edition(1, main=kept), edition(2, main=kept | {"p/a": b"2"})
    snapshot = snapshot_of(new, snapshot_of(old, None))
    [disc] = snapshot.discs
    sealed = Repository(old)
    for leftover in ["README", "keep/x", "main/index", "main", "index"]:
        reason = sealed.refuses(snapshot, "disc", drive_with(disc, {leftover: b"leftover"}))
        assert named_in(reason) == {leftover.removesuffix("/x")}
    drive = drive_with(disc, {"autorun.inf": b"leftover"})
    sealed.finish(snapshot, [drive, drive])
    assert sealed.files() == new | {"autorun.inf": b"leftover"}


def test_a_leftover_pipe_among_the_waiting_files():
    snapshot = snapshot_of(NEW, BASE)
    drive = drive_with(snapshot.discs[0], {})
    (drive / ".incoming-10/held/kept").mkdir()
    os.mkfifo(drive / ".incoming-10/held/kept/pipe")
    sealed = Repository(OLD)
    sealed.copy(snapshot, [drive])
    assert "mixed" in sealed.refuses(snapshot, "switch", "10")


def test_own_files_in_a_folder_that_becomes_a_file():
    old, new = edition(1, main={"d/x": b"1", "d/e/y": b"1"}), edition(2, main={"d": b"2"})
    snapshot = snapshot_of(new, snapshot_of(old, None))
    own = {"d/mine": b"mine", "d/e/.hidden": b"hidden", "d/x\nd/x": b"two lines"}
    sealed = Repository(old | own)
    sealed.copy(snapshot, snapshot.discs)
    run = sealed.switch(snapshot)
    assert sealed.installed() == new
    assert sealed.set_aside() == own
    assert "d/mine" in run.stdout and ".incoming-strays" in run.stdout


def test_own_links_in_a_folder_that_becomes_a_file():
    old, new = edition(1, main={"d/x": b"1", "d/e/y": b"1"}), edition(2, main={"d": b"2"})
    snapshot = snapshot_of(new, snapshot_of(old, None))
    sealed, elsewhere = Repository(old), new_folder()
    sealed.copy(snapshot, snapshot.discs)
    (sealed.folder / "d/e").symlink_to((sealed.folder / "d/e").rename(elsewhere / "e"))
    sealed.switch(snapshot)
    assert sealed.installed() == new
    [link] = sealed.folder.glob(".incoming-strays/*/d/*")
    assert link.is_symlink() and read_tree(link) == {"y": b"1"}


def test_top_indexes_that_end_with_checksums():
    sealed, base = Repository(), None
    for tree in [OLD, NEW]:
        body = tree["index"].removesuffix(b"end\n")
        tree = tree | {"index": b"%send %s\n" % (body, hashlib.sha256(body).hexdigest().encode())}
        base = snapshot_of(tree, base)
        sealed.finish(base, base.discs)
        assert sealed.files() == tree


run_tests(globals())
