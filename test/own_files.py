#!/usr/bin/env python3
"""Imports that would put something where the operator has an unlisted file."""
import os
import random
from pathlib import Path

from support.killing import each_kill
from support.runner import run_tests
from support.samples import NINE, TEN
from support.sealed import UNPRIVILEGED, Repository, add_files, drive_with, edition, new_folder, noise, read_tree, snapshot_of

OLD = edition(1, main={"a": b"1"})
BASE = snapshot_of(OLD, None)


def test_own_files_under_the_names_of_new_ones():
    new = edition(2, main={"a": b"1", "notes": b"theirs", "same": b"mine", "big": noise(2500)})
    snapshot = snapshot_of(new, BASE, 1_000_000, max_file=1000)
    assert snapshot.summary == "Wrote edition-2: 5 files on 1 disc, 0 obsolete.\n"
    sealed = Repository(OLD | dict.fromkeys(["notes", "same", "big"], b"mine"))
    runs = [sealed.run(snapshot, "disc", *snapshot.discs) for _ in range(2)] + [sealed.switch(snapshot)]
    assert [run.returncode for run in runs] == [0, 0, 0]
    assert sealed.installed() == new
    assert sealed.set_aside() == {"notes": b"mine", "big": b"mine"}
    assert len(sealed.files()) == len(new) + 2
    assert "notes" in runs[0].stdout and runs[1].stdout == "" and "big" in runs[2].stdout


# A file arrives in each way that there is: added, held, in pieces, as an index and as a leftover.
NEW = edition(2, main={"a": b"2", "p/é": b"2", "p/big": noise(50_001), "import.sh": b"2"}, docs={"-x": b"2"})
SNAPSHOT = snapshot_of(NEW, BASE, 1_000_000, max_file=50_000, with_script=True)
LEFTOVERS = dict.fromkeys(["left", "p/two\nlines\n", "p/two\\nlines\\c"], b"leftover")
DRIVE = drive_with(SNAPSHOT.discs[0], LEFTOVERS)
ARRIVING = {path: data for path, data in (NEW | LEFTOVERS).items() if path not in OLD}
STEPS = [("disc", DRIVE), ("disc", DRIVE), ("switch", "2")]


def strays(sealed):
    return sorted((Path(path).name, data) for path, data in sealed.files().items() if "-strays/" in path)


def test_exactly_the_files_with_other_contents_are_set_aside_and_named():
    rng = random.Random(0)
    kinds = [lambda data: b"mine", lambda data: data, lambda data: data[:-1] + b"?", lambda data: b""]
    alike = [{path: kind(data) for path, data in ARRIVING.items()} for kind in kinds]
    drawn = [{path: rng.choice(kinds)(ARRIVING[path]) for path in rng.sample(sorted(ARRIVING), 4)} for _ in range(10)]
    for own in alike + drawn:
        sealed = Repository(OLD | own)
        runs = [sealed.run(SNAPSHOT, *step) for step in STEPS]
        assert all((run.returncode, run.stderr) == (0, "") for run in runs), runs
        assert (NEW | LEFTOVERS).items() <= sealed.files().items()
        others = {path: data for path, data in own.items() if data != ARRIVING[path]}
        assert strays(sealed) == sorted((Path(path).name, data) for path, data in others.items()), own.keys()
        said = "".join(run.stdout for run in runs)
        assert all((path in said) == (path in others) for path in own.keys() & NEW.keys()), said


def test_no_contents_are_lost_wherever_a_step_is_killed():
    own = {"p/é": b"mine", "import.sh": b"mine too", "-x": NEW["-x"], "left": LEFTOVERS["left"]}
    ready = Repository(OLD | own)
    (ready.folder / "left").chmod(0o600)
    for step in STEPS[1:]:
        for sealed, changes, _ in each_kill(ready, SNAPSHOT, *step):
            for path, data in own.items():
                assert sealed.files().get(path) == data or (Path(path).name, data) in strays(sealed), (path, changes)
        ready = sealed
    assert ready.installed() == NEW


def test_a_file_with_the_same_contents_ends_up_like_any_that_is_added():
    sealed = Repository(OLD | ARRIVING)
    for path in ["-x", "import.sh"]:
        (sealed.folder / path).chmod(0o600)
    sealed.finish(SNAPSHOT, [DRIVE])
    assert len({(sealed.folder / path).stat().st_mode for path in ["-x", "import.sh", "a"]}) == 1


def test_a_second_copy_leaves_the_added_files_alone():
    sealed = Repository(OLD)
    stats = []
    for _ in range(2):
        sealed.copy(SNAPSHOT, [DRIVE])
        stats.append([(sealed.folder / path).stat().st_ctime_ns for path in ["-x", "p/é", *LEFTOVERS]])
    assert stats[0] == stats[1]


def test_a_file_that_cannot_be_compared_stops_the_step_that_would_replace_it():
    for path, step in [("-x", STEPS[0]), ("import.sh", STEPS[2])]:
        sealed = Repository(OLD)
        sealed.shell = UNPRIVILEGED
        sealed.copy(SNAPSHOT, [DRIVE])
        add_files(sealed.folder, {path: b"?"})
        (sealed.folder / path).chmod(0)
        run = sealed.run(SNAPSHOT, *step)
        (sealed.folder / path).chmod(0o644)
        assert run.returncode == 1 and path in run.stderr and "Nothing was changed" in run.stderr, run
        assert sealed.files()[path] == b"?" and not strays(sealed)


def test_pipes_are_set_aside_too():
    sealed = Repository(OLD)
    for path in ["-x", "import.sh"]:
        os.mkfifo(sealed.folder / path)
    sealed.finish(SNAPSHOT, [DRIVE])
    assert sealed.installed() == NEW
    assert [path.is_fifo() for path in sealed.folder.glob(".incoming-strays/*/*")] == [True, True]


def test_an_empty_file_where_the_first_top_index_goes():
    sealed = Repository({"index": b""})
    assert sealed.run(BASE, "disc", *BASE.discs).returncode == 0
    sealed.switch(BASE)
    assert (sealed.installed(), sealed.set_aside()) == (OLD, {"index": b""})


def test_own_files_in_a_folder_that_becomes_a_file():
    old, new = edition(1, main={"d/x": b"1", "d/e/y": b"1"}), edition(2, main={"d": b"2"})
    snapshot = snapshot_of(new, snapshot_of(old, None))
    own = {"d/mine": b"mine", "d/e/.hidden": b"hidden", "d/x\nd/x": b"two lines"}
    sealed = Repository(old | own)
    sealed.copy(snapshot, snapshot.discs)
    run = sealed.switch(snapshot)
    assert sealed.installed() == new
    assert sealed.set_aside() == own
    assert "d/mine" in run.stdout and ".incoming-strays" in run.stdout


def test_own_links_in_a_folder_that_becomes_a_file():
    old, new = edition(1, main={"d/x": b"1", "d/e/y": b"1"}), edition(2, main={"d": b"2"})
    snapshot = snapshot_of(new, snapshot_of(old, None))
    sealed, elsewhere = Repository(old), new_folder()
    sealed.copy(snapshot, snapshot.discs)
    (sealed.folder / "d/e").symlink_to((sealed.folder / "d/e").rename(elsewhere / "e"))
    sealed.switch(snapshot)
    assert sealed.installed() == new
    [link] = sealed.folder.glob(".incoming-strays/*/d/*")
    assert link.is_symlink() and read_tree(link) == {"y": b"1"}


def test_empty_folders_that_are_not_the_edition_s():
    snapshot = snapshot_of(TEN, snapshot_of(NINE, None))
    sealed = Repository(NINE)
    own = [sealed.folder / "lost+found", sealed.folder / ".git/refs/heads"]
    for folder in own:
        folder.mkdir(parents=True)
    sealed.finish(snapshot, snapshot.discs)
    assert all(folder.is_dir() for folder in own)


def test_a_stray_from_an_abandoned_import_that_is_in_a_later_one_s_way():
    base = snapshot_of(NINE, None)
    for stray, tree in [
        ("x", edition(11, main={"x/y": b"3"})),
        ("x/y", edition(11, main={"x": b"3"})),
        ("x", edition(11, x={})),  # These two only meet in the switch.
        ("x/index/y", edition(11, x={})),
    ]:
        abandoned = snapshot_of(edition(10, main={stray: b"stray"}), base)
        later = snapshot_of(tree, base)
        sealed = Repository(NINE)
        sealed.copy(abandoned, abandoned.discs)
        sealed.finish(later, later.discs)
        assert sealed.installed() == tree
        assert list(read_tree(sealed.folder / ".incoming-strays").values()) == [b"stray"]


def test_an_own_folder_where_an_obsolete_file_was():
    old, new = edition(1, main={"a": b"1", "d": b"1"}), edition(2, main={"a": b"2"})
    snapshot = snapshot_of(new, snapshot_of(old, None), 1_000_000)
    sealed = Repository(old)
    (sealed.folder / "d").unlink()
    add_files(sealed.folder, {"d/mine": b"mine"})
    assert sealed.run(snapshot, "disc", *snapshot.discs).returncode == 0
    run = sealed.run(snapshot, "switch", "2")
    assert run.returncode == 1 and "./d" in run.stderr, run
    assert sealed.installed() == new and sealed.files()["d/mine"] == b"mine" and ".incoming-2" in sealed.folders()
    (sealed.folder / "d").rename(sealed.folder / "own")
    sealed.switch(snapshot)
    sealed.check_is_just(new | {"own/mine": b"mine"})


run_tests(globals())
