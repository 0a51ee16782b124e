#!/usr/bin/env python3
"""Carries files that are too large for a disc, and joins them inside."""
import itertools
import resource

from support.runner import run_tests
from support.sealed import Repository, edition, noise, read_tree, snapshot_of

OLD = edition(6, main={"keep": b"1", "big.iso": noise(900_000, 6)})
NEW = edition(7, main={"keep": b"1", "big.iso": noise(2_500_000, 7), "p/a": noise(1000)})
BASE = snapshot_of(OLD, None, 1_000_000)
SNAPSHOT = snapshot_of(NEW, BASE, 1_000_000)


def imported(snapshot, inside=None):
    sealed = Repository(inside)
    sealed.finish(snapshot, snapshot.discs)
    return sealed.files()


def writing_at_most(size):
    def set_limits():
        resource.setrlimit(resource.RLIMIT_FSIZE, (size, size))
        resource.setrlimit(resource.RLIMIT_CORE, (resource.getrlimit(resource.RLIMIT_CORE)[1],) * 2)

    return set_limits


def test_three_discs_in_any_order():
    as_folder = edition(6, main={"keep": b"1", "big.iso/x": noise(900_000, 6)})
    for old, sector in itertools.product([OLD, as_folder], [None, 2048]):
        snapshot = snapshot_of(NEW, snapshot_of(old, None, 1_000_000), 1_000_000, sector)
        assert snapshot.summary == "Wrote edition-7: 4 files on 3 discs, 0 obsolete.\n"
        assert "\nbig.iso is in pieces on disc-001, disc-002, disc-003.\n" in snapshot.order
        assert "2,500,000 bytes of spare room" in snapshot.order
        for discs in itertools.permutations(snapshot.discs):
            sealed = Repository(old)
            for count, disc in enumerate(discs):
                reason = sealed.refuses(snapshot, "switch", "7")
                assert "./big.iso" in reason or snapshot.discs[0] not in discs[:count]
                sealed.copy(snapshot, [disc])
                assert sealed.installed() == old
            sealed.switch(snapshot)
            assert sealed.files() == NEW and sealed.folders() == {"main", "p"}


def test_a_limit_on_each_file():
    for max_file, split in [(1_000_000, ["big.iso"]), (2_499_999, ["big.iso"]), (2_500_000, [])]:
        snapshot = snapshot_of(NEW, BASE, 3_000_000, max_file=max_file)
        assert len(snapshot.discs) == 1 and snapshot.split == split
        assert imported(snapshot, OLD) == NEW


def test_a_joined_file_that_cannot_be_written():
    sealed = Repository(OLD)
    sealed.copy(SNAPSHOT, SNAPSHOT.discs)
    before = sealed.files(), sealed.folders()
    run = sealed.run(SNAPSHOT, "switch", "7", preexec_fn=writing_at_most(2_000_000))
    assert run.returncode == 1 and "./big.iso" in run.stderr, run
    assert (sealed.files(), sealed.folders()) == before
    sealed.switch(SNAPSHOT)
    assert sealed.files() == NEW


def test_a_file_that_was_joined_before_another_could_not_be():
    tree = edition(7, main={"a": noise(2500, 1), "b/c": noise(3500, 2)})
    snapshot = snapshot_of(tree, BASE)
    sealed = Repository(OLD)
    sealed.copy(snapshot, snapshot.discs)
    run = sealed.run(snapshot, "switch", "7", preexec_fn=writing_at_most(3000))
    assert run.returncode == 1 and "./b/c" in run.stderr, run
    assert {path: data for path, data in sealed.files().items() if not path.startswith(".incoming-7/")} == OLD
    sealed.switch(snapshot)
    assert sealed.files() == tree


def test_pieces_use_up_the_room_that_is_left():
    tree = edition(1, main={"a": noise(1_600_000, 1), "b": noise(1_600_000, 1), "c": noise(1_600_000, 2)})
    snapshot = snapshot_of(tree, None, 1_000_000)
    assert snapshot.summary == "Wrote edition-1: 5 files on 5 discs, 0 obsolete.\n"
    assert imported(snapshot) == tree


def test_a_file_as_large_as_a_disc_or_a_byte_larger():
    for size, split in [(1_000_000, []), (1_000_001, ["a"])]:
        tree = edition(1, main={"a": noise(size)})
        snapshot = snapshot_of(tree, None, 1_000_000)
        assert len(snapshot.discs) == 2 and snapshot.split == split
        assert ("a" in read_tree(snapshot.discs[0])) == (not split)
        assert imported(snapshot) == tree


def test_a_section_index_in_pieces():
    files = {f"p/{n}": noise(100, n) for n in range(1000)}
    tree = edition(2, main=files)
    assert len(tree["main/index"]) == 74_890
    snapshot = snapshot_of(tree, None, 50_000)
    assert snapshot.summary == "Wrote edition-2: 1,002 files on 4 discs, 0 obsolete.\n"
    assert snapshot.split == ["main/index"]
    assert imported(snapshot) == tree

    later = edition(3, main=files | {"big": noise(60_000)})
    snapshot = snapshot_of(later, snapshot, 50_000)
    assert snapshot.split == ["big", "main/index"]
    assert imported(snapshot, tree) == later


run_tests(globals())
