#!/usr/bin/env python3
"""Discs of a snapshot that wasn't made for the installed edition, or of two snapshots at once."""
import shutil

from support.runner import run_tests
from support.samples import NINE, TEN
from support.sealed import Repository, edition, snapshot_of

BASE = snapshot_of(NINE, None)


def test_a_snapshot_that_was_made_for_another_edition():
    rival = edition(9, main={"added": b"1"})
    for inside, base in [({}, BASE), (NINE, None), (rival, BASE), (edition(11), BASE), (TEN, BASE)]:
        snapshot = snapshot_of(TEN, base)
        assert "wasn't made for" in Repository(inside).refuses(snapshot, "disc", snapshot.discs[0])


def test_a_switch_back_to_an_edition_that_was_left_waiting():
    earlier = snapshot_of(edition(10, main={"x": b"2"}), BASE)
    later = snapshot_of(edition(11, main={"y": b"3"}), BASE)
    sealed = Repository(NINE)
    sealed.copy(earlier, earlier.discs)
    sealed.finish(later, later.discs)
    assert "wasn't made for" in sealed.refuses(earlier, "switch", "10")


def test_discs_of_two_snapshots_with_one_number():
    rival = snapshot_of(edition(10, main={"kept/x": b"3"}), BASE)
    snapshot = snapshot_of(TEN, BASE)
    sealed = Repository(NINE)
    sealed.copy(snapshot, rival.discs + snapshot.discs)
    assert "mixed" in sealed.refuses(snapshot, "switch", "10")
    shutil.rmtree(sealed.folder / ".incoming-10")
    sealed.finish(snapshot, snapshot.discs)
    assert sealed.files() == TEN


def test_a_disc_of_another_snapshot_that_was_cut_short_before_its_stamps():
    [rival] = snapshot_of(edition(10, main={"kept/x": b"3"}), BASE).discs
    snapshot = snapshot_of(TEN, BASE)
    sealed = Repository(NINE)
    shutil.copytree(rival / ".incoming-10/held", sealed.folder / ".incoming-10/held")
    sealed.copy(snapshot, snapshot.discs)
    assert "mixed" in sealed.refuses(snapshot, "switch", "10")


def test_discs_of_one_edition_that_were_made_for_two_others():
    one, two, three = (edition(number, main={"a": b"%d" % number}) for number in [1, 2, 3])
    first = snapshot_of(one, None)
    second = snapshot_of(two, first, 1_000_000)
    abandoned, third = (snapshot_of(three, base, 1_000_000) for base in [first, second])
    sealed = Repository(one)
    sealed.copy(abandoned, abandoned.discs)
    sealed.finish(second, second.discs)
    sealed.copy(third, third.discs)
    assert "wasn't made for" in sealed.refuses(third, "switch", "3")
    shutil.rmtree(sealed.folder / ".incoming-3")
    sealed.finish(third, third.discs)
    sealed.check_is_just(three)


run_tests(globals())
