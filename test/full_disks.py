#!/usr/bin/env python3
"""Steps that can't write as many bytes as they'd like. pieces.py has those that can't join a file."""
import resource

from support.runner import run_tests
from support.samples import NINE, TEN
from support.sealed import Repository, edition, noise, snapshot_of


def test_a_disc_step_that_cannot_write_a_file_fails():
    old, new = edition(1, main={"a": b"1"}), edition(2, main={"b": noise(1000)})
    snapshot = snapshot_of(new, snapshot_of(old, None), 1_000_000, with_script=True)
    run = Repository(old).run(
        snapshot, "disc", *snapshot.discs, preexec_fn=lambda: resource.setrlimit(resource.RLIMIT_FSIZE, (500, 500))
    )
    assert run.returncode == 1, run


def test_a_disk_that_the_discs_have_filled():
    snapshot = snapshot_of(TEN, snapshot_of(NINE, None))
    sealed = Repository(NINE)
    sealed.copy(snapshot, snapshot.discs)
    sealed.run(
        snapshot, "switch", "10", preexec_fn=lambda: resource.setrlimit(resource.RLIMIT_FSIZE, (0, 0))
    )
    assert sealed.installed() == TEN


run_tests(globals())
