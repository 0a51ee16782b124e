#!/usr/bin/env python3
"""Switches after a missed disc or a damaged file. Each refuses, and can be put right."""
import shutil

from support.runner import run_tests
from support.samples import NINE, TEN
from support.sealed import Repository, edition, read_tree, snapshot_of

BASE = snapshot_of(NINE, None)


def test_a_missed_disc():
    tree = edition(10, main={f"pool/{n}": b"%d" % n * 1500 for n in range(3)})
    for inside, base in [({}, None), (NINE, BASE)]:
        snapshot = snapshot_of(tree, base)
        one, two, three = snapshot.discs
        assert {".incoming-10/index", ".incoming-10/held/main/index"} <= read_tree(one).keys()
        for copied in [[one], [], [two], [three], [one, two], [one, three], [two, three]]:
            sealed = Repository(inside)
            sealed.copy(snapshot, copied)
            sealed.refuses(snapshot, "switch", "10")
            sealed.finish(snapshot, [disc for disc in snapshot.discs if disc not in copied])
            assert sealed.files() == tree


def test_a_missed_disc_that_has_only_a_part_of_a_list():
    names = [f"{n:060}" for n in range(13)]
    old = edition(1, main={f"{name}/file": b"1" for name in names})
    new = edition(2, main={names[0]: b"2"})
    snapshot = snapshot_of(new, snapshot_of(old, None), capacity=128)
    assert len(list(snapshot.folder.glob("disc-*/.incoming-2/obsolete-*.txt"))) == 12
    for missed in snapshot.discs:
        sealed = Repository(old)
        sealed.copy(snapshot, [disc for disc in snapshot.discs if disc != missed])
        sealed.refuses(snapshot, "switch", "2")
        sealed.finish(snapshot, [missed])
        assert sealed.files() == new


def test_a_file_that_is_missing_cut_short_or_damaged():
    snapshot = snapshot_of(TEN, BASE)
    [disc] = snapshot.discs
    for path, data in read_tree(disc).items():
        # Half of the obsolete list is `kept`. A stamp is empty, so it can only be missing.
        for damaged in [None, data[: len(data) // 2], data[:-1] + b"?"] if data else [None]:
            sealed = Repository(NINE)
            sealed.copy(snapshot, [disc])
            (sealed.folder / path).unlink()
            if damaged is not None:
                (sealed.folder / path).write_bytes(damaged)
            sealed.refuses(snapshot, "switch", "10")
            sealed.finish(snapshot, [disc])
            if path == "added" and damaged is not None:  # That could be the operator's.
                assert sealed.set_aside() == {path: damaged}
                shutil.rmtree(sealed.folder / ".incoming-strays")
            assert sealed.files() == TEN


def test_a_file_that_was_wrongly_taken_to_be_inside():
    snapshot = snapshot_of(TEN, BASE)
    sealed = Repository(NINE)
    sealed.copy(snapshot, snapshot.discs)
    (sealed.folder / "kept").unlink()
    assert "./kept" in sealed.refuses(snapshot, "switch", "10")


run_tests(globals())
