#!/usr/bin/env python3
"""Pieces that are missing, damaged or from another snapshot. The switch says what to put right."""
import itertools
import re
import shutil

from support.runner import run_tests
from support.sealed import Repository, edition, noise, snapshot_of

OLD = edition(6, main={"keep": b"1", "big.iso": noise(900, 6)})
BASE = snapshot_of(OLD, None)

# Two of the files are twins, and main/index is split too.
MAIN = {"keep": b"1", "big.iso": noise(1500), "twin.iso": noise(1500), "x" * 250 + "/y" * 300: b"1"}
NEW = edition(7, main=MAIN, docs={"manual.pdf": noise(1100, 1)})
SNAPSHOT = snapshot_of(NEW, BASE, 1000)
POSITIONS = ["main/index", "docs/index", *MAIN, "manual.pdf"]
PIECES = sorted(SNAPSHOT.folder.glob("disc-*/.incoming-7/piece.*"))
assert SNAPSHOT.split == ["big.iso", "main/index", "manual.pdf", "twin.iso"]

READY = Repository(OLD)
READY.copy(SNAPSHOT, SNAPSHOT.discs)


def file_of(piece):
    return POSITIONS[int(piece.name.split(".")[1]) - 1]


def disc_of(piece):
    return piece.parent.parent


def named(reason):
    """The split files and the discs that a refusal names."""
    return {path for path in SNAPSHOT.split if f"./{path}:" in reason}, set(re.findall(r"disc-\d+", reason))


def test_one_changed_byte_in_a_large_file():
    old = edition(6, main={"keep": b"1", "big.iso": noise(900_000, 6)})
    new = edition(7, main={"keep": b"1", "big.iso": noise(2_500_000, 7), "p/a": noise(1000)})
    snapshot = snapshot_of(new, snapshot_of(old, None, 1_000_000), 1_000_000)
    sealed = Repository(old)
    sealed.copy(snapshot, snapshot.discs)
    [piece] = sealed.folder.glob(".incoming-7/piece.*.disc-002.*")
    data = bytearray(piece.read_bytes())
    data[500_000] ^= 1
    piece.write_bytes(data)
    assert named(sealed.refuses(snapshot, "switch", "7")) == ({"big.iso"}, {"disc-002"})
    sealed.finish(snapshot, [snapshot.discs[1]])
    assert sealed.files() == new


def test_each_piece_missing_cut_short_or_damaged():
    for piece in PIECES:
        data = piece.read_bytes()
        sealed = Repository.clone_of(READY)
        copy = sealed.folder / ".incoming-7" / piece.name
        copy.unlink()
        assert named(sealed.refuses(SNAPSHOT, "switch", "7")) == ({file_of(piece)}, set())
        for damaged in [b"", data[:-1], data + b"?", bytes([data[0] ^ 1]) + data[1:]]:
            copy.write_bytes(damaged)
            assert named(sealed.refuses(SNAPSHOT, "switch", "7")) == ({file_of(piece)}, {disc_of(piece).name})
        sealed.finish(SNAPSHOT, [disc_of(piece)])
        assert sealed.files() == NEW


def test_every_piece_damaged_or_missing_at_once():
    of_files = [piece for piece in PIECES if file_of(piece) != "main/index"]
    files = {file_of(piece) for piece in of_files}
    sealed = Repository.clone_of(READY)
    for piece in of_files:
        (sealed.folder / ".incoming-7" / piece.name).write_bytes(b"")
    assert named(sealed.refuses(SNAPSHOT, "switch", "7")) == (files, {disc_of(piece).name for piece in of_files})
    for piece in of_files:
        (sealed.folder / ".incoming-7" / piece.name).unlink()
    assert named(sealed.refuses(SNAPSHOT, "switch", "7")) == (files, set())


def test_a_disc_that_was_cut_for_another_capacity():
    others = [snapshot_of(NEW, BASE, capacity) for capacity in [1400, 10_000]]
    outcomes = set()
    for disc, is_first in itertools.product([disc for other in others for disc in other.discs], [True, False]):
        sealed = Repository(OLD) if is_first else Repository.clone_of(READY)
        sealed.copy(SNAPSHOT, [disc, *SNAPSHOT.discs] if is_first else [disc])
        code = sealed.run(SNAPSHOT, "switch", "7").returncode
        outcomes.add(code)
        if code != 0:
            reason = sealed.refuses(SNAPSHOT, "switch", "7")
            assert "delete .incoming-7 and copy one set again" in reason and "disc-" not in reason
            shutil.rmtree(sealed.folder / ".incoming-7")
            sealed.finish(SNAPSHOT, SNAPSHOT.discs)
        assert sealed.files() == NEW
    assert outcomes == {0, 1}


def test_leftovers_that_look_like_the_switch_s_own():
    sealed = Repository.clone_of(READY)
    incoming = sealed.folder / ".incoming-7"
    for name in ["piece.4.notes", "piece.3.0.disc-001.00", "piece.99.0.disc-001.00"]:
        (incoming / name).write_bytes(b"leftover")
    (incoming / "joining").hardlink_to(sealed.folder / "keep")
    (incoming / "held/big.iso/empty").mkdir(parents=True)
    (incoming / "held/twin.iso").write_bytes(b"damaged after it was joined")
    sealed.switch(SNAPSHOT)
    assert sealed.files() == NEW


run_tests(globals())
