#!/usr/bin/env python3
"""Kills import.sh at each change that it makes, where a second run has to tell whose a file is.

The cut_short scripts are one subject, divided to keep each under a minute (README.md here).
"""
import shutil

from support.killing import each_kill
from support.runner import run_tests
from support.samples import ONE, TWO
from support.sealed import Repository, edition, snapshot_of


def test_a_second_switch_still_knows_the_old_edition_s_files():
    old, new = (edition(number, main={"a": b"%d" % number, "z/x": b"%d" % number}) for number in [1, 2])
    snapshot = snapshot_of(new, snapshot_of(old, None))
    ready = Repository(old)
    ready.copy(snapshot, snapshot.discs)
    for sealed, _, _ in each_kill(ready, snapshot, "switch", "2"):
        sealed.switch(snapshot)
        assert sealed.files() == new


def test_the_first_switch_may_have_deleted_the_section_index_that_lists_them():
    old = edition(1, a={"a/x": b"1", "z/x": b"1"}, z={"a/y": b"1"})
    new = edition(2, main={"a": b"2", "z": b"2"})
    own = {"a/mine": b"3", "z/mine": b"4"}
    snapshot = snapshot_of(new, snapshot_of(old, None))
    ready = Repository(old | own)
    ready.copy(snapshot, snapshot.discs)
    for sealed, _, _ in each_kill(ready, snapshot, "switch", "2"):
        sealed.switch(snapshot)
        assert (sealed.installed(), sealed.set_aside()) == (new, own)


def test_whatever_part_of_a_rival_snapshot_was_copied_the_switch_refuses_or_is_exact():
    base = snapshot_of(ONE, None)
    snapshot = snapshot_of(TWO, base)
    rival = snapshot_of(edition(2, main={"kept/x": b"3", "gone/x": b"3"}), base)
    for sealed, _, _ in each_kill(Repository(ONE), rival, "disc", rival.discs[0]):
        sealed.copy(snapshot, snapshot.discs)
        if sealed.run(snapshot, "switch", "2").returncode != 0:
            sealed.refuses(snapshot, "switch", "2")
            shutil.rmtree(sealed.folder / ".incoming-2")
            sealed.finish(snapshot, snapshot.discs)
        assert sealed.installed() == TWO
        sealed.check_is_just(TWO)


run_tests(globals())
