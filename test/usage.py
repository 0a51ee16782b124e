#!/usr/bin/env python3
"""Runs import.sh with the wrong arguments, or in the wrong place."""
from support.runner import run_tests
from support.samples import NINE
from support.sealed import Repository, new_folder, snapshot_of

BASE = snapshot_of(NINE, None)


def test_wrong_arguments():
    sealed = Repository(NINE)
    for arguments in ["", "disc", "switch two", "switch 2 3", "undo 2"]:
        run = sealed.run(BASE, *arguments.split())
        assert (run.returncode, run.stdout) == (2, ""), run
        assert run.stderr == "usage: import.sh (disc FOLDER | switch EDITION)\n"
        sealed.check_is_just(NINE)


def test_a_disc_that_is_not_mounted():
    assert "isn't a snapshot's disc" in Repository().refuses(BASE, "disc", new_folder())


def test_a_folder_where_the_first_top_index_goes():
    sealed = Repository()
    sealed.copy(BASE, BASE.discs)
    (sealed.folder / "index").mkdir()
    assert "index is a folder" in sealed.refuses(BASE, "switch", "9")
    assert "index is a folder" in sealed.refuses(BASE, "disc", BASE.discs[0])


run_tests(globals())
