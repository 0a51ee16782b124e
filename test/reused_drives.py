#!/usr/bin/env python3
"""Copies in discs from drives that also have leftovers. The installed edition stays whole."""
import os
from pathlib import Path

from support.runner import each_seed, run_tests
from support.samples import NINE, TEN
from support.sealed import UNPRIVILEGED, Repository, drive_with, edition, folders_above, named_in, new_folder, snapshot_of

KEPT = {"a": b"1", "-b c/a": b"1", "-b c/ab/a": b"1"}
OLD = edition(1, main=KEPT | {"changed": b"1"}, **{"ab/a": {"gone/a": b"1"}})
NEW = edition(2, main=KEPT | {"changed": b"2", "added/x": b"2"})
BASE = snapshot_of(OLD, None)
SNAPSHOT = snapshot_of(NEW, BASE)
[DISC] = SNAPSHOT.discs

NEAR_MISSES = ["a b", "ab/index", "-b c/ab/ab", "own/a", "x\na", "x\nindex", "x\n/a"]
PATHS = sorted({*OLD, *folders_above(OLD), *NEAR_MISSES})
ELSEWHERE = new_folder()
KINDS = [
    lambda path: path.write_bytes(b"1"),
    lambda path: path.write_bytes(b"leftover"),
    lambda path: path.symlink_to(ELSEWHERE),
    lambda path: path.symlink_to("nowhere"),
    os.mkfifo,
    Path.mkdir,
]


def is_folder(path):
    return path.is_dir() and not path.is_symlink()


def try_drive(leftovers, snapshot=SNAPSHOT, installed=OLD):
    drive = drive_with(snapshot.discs[0], {})
    for name, make in sorted(leftovers.items(), reverse=True):
        if not (drive / name).exists():
            (drive / name).parent.mkdir(parents=True, exist_ok=True)
            make(drive / name)

    names = {*leftovers, *folders_above(leftovers)}
    files, folders = {"index", *installed}, folders_above(installed)
    harmful = {name for name in names if name in files or name in folders and not is_folder(drive / name)}
    sealed = Repository(installed)
    if harmful:
        assert named_in(sealed.refuses(snapshot, "disc", drive)) == harmful
    else:
        assert sealed.run(snapshot, "disc", drive).returncode == 0
        assert all(os.path.lexists(sealed.folder / name) for name in names)
    assert sealed.installed() == installed


def test_a_leftover_is_copied_in_unless_it_would_do_harm():
    kept = {"README": b"1", "keep": b"1"}
    old, new = edition(1, main=kept), edition(2, main=kept | {"p/a": b"2"})
    snapshot = snapshot_of(new, snapshot_of(old, None))
    [disc] = snapshot.discs
    sealed = Repository(old)
    for leftover in ["README", "keep/x", "main/index", "main", "index"]:
        reason = sealed.refuses(snapshot, "disc", drive_with(disc, {leftover: b"leftover"}))
        assert named_in(reason) == {leftover.removesuffix("/x")}
    drive = drive_with(disc, {"autorun.inf": b"leftover"})
    sealed.finish(snapshot, [drive, drive])
    assert sealed.files() == new | {"autorun.inf": b"leftover"}


def test_each_kind_of_leftover_at_each_path():
    for kind in KINDS:
        try_drive({"index": kind}, BASE, {})
        for path in PATHS:
            try_drive({path: kind})


def test_drawn_leftovers():
    for rng in each_seed(30):
        try_drive({path: rng.choice(KINDS) for path in rng.sample(PATHS, 3)})


# In these repositories, the indexes don't show all that a leftover could harm.
def without_a_section_index(folder):
    (folder / "main/index").unlink()


def with_a_switch_cut_short(folder):
    (folder / ".incoming-2/held/main/index").rename(folder / "main/index")


def with_a_file_behind_two_links(folder):
    (folder / "own").mkdir()
    (folder / "a").rename(folder / "real")
    (folder / "own/link").symlink_to("../real")
    (folder / "a").symlink_to("own/link")


def test_a_repository_whose_indexes_do_not_show_all_that_it_needs():
    for upset, harmful in [
        (without_a_section_index, ["a", "changed", "-b c"]),
        (with_a_switch_cut_short, ["a", "changed", "-b c"]),
        (with_a_file_behind_two_links, ["real", "own"]),
    ]:
        sealed = Repository(OLD)
        sealed.copy(SNAPSHOT, [DISC])
        upset(sealed.folder)
        for path in harmful:
            assert named_in(sealed.refuses(SNAPSHOT, "disc", drive_with(DISC, {path: b"leftover"}))) == {path}
        assert sealed.run(SNAPSHOT, "disc", drive_with(DISC, {"autorun.inf": b"leftover"})).returncode == 0


def test_a_leftover_pipe_among_the_waiting_files():
    snapshot = snapshot_of(TEN, snapshot_of(NINE, None))
    drive = drive_with(snapshot.discs[0], {})
    (drive / ".incoming-10/held/kept").mkdir()
    os.mkfifo(drive / ".incoming-10/held/kept/pipe")
    sealed = Repository(NINE)
    sealed.copy(snapshot, [drive])
    assert "mixed" in sealed.refuses(snapshot, "switch", "10")


def test_a_lost_and_found_that_cannot_be_read():
    old, new = edition(1, main={"a": b"1"}), edition(2, main={"a": b"2", "b": b"2"})
    snapshot = snapshot_of(new, snapshot_of(old, None), 1_000_000)
    drive = drive_with(*snapshot.discs, {})
    (drive / "lost+found").mkdir(mode=0)
    sealed = Repository(old)
    sealed.shell = UNPRIVILEGED
    assert "lost+found" in sealed.refuses(snapshot, "disc", drive)
    (drive / "lost+found").rmdir()
    sealed.finish(snapshot, [drive])
    sealed.check_is_just(new)


run_tests(globals())
