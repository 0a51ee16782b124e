#!/usr/bin/env python3
"""Imports editions whose indexes are written in the less usual ways that are allowed."""
import hashlib

from support.runner import run_tests
from support.samples import NINE, TEN
from support.sealed import Repository, edition, listing, noise, snapshot_of


def oddly(text):
    """With a byte-order mark and CR LF, and without the last line break."""
    return b"\xef\xbb\xbf" + text.replace(b"\n", b"\r\n").removesuffix(b"\r\n")


def test_top_indexes_that_end_with_checksums():
    sealed, base = Repository(), None
    for tree in [NINE, TEN]:
        body = tree["index"].removesuffix(b"end\n")
        tree = tree | {"index": b"%send %s\n" % (body, hashlib.sha256(body).hexdigest().encode())}
        base = snapshot_of(tree, base)
        sealed.finish(base, base.discs)
        assert sealed.files() == tree


def test_every_line_is_checked_however_an_index_is_written():
    files = {" first ": b"1", "-": b"2", "*last  é": b"3"}
    plain = listing(files)
    section = {"-s x": oddly(plain[:64].upper() + plain[64:])}
    tree = files | section | {"index": oddly(b"edition 010\n%send\n" % listing(section))}
    snapshot = snapshot_of(tree, snapshot_of(NINE, None))
    sealed = Repository(NINE)
    for path in files:
        sealed.copy(snapshot, snapshot.discs)
        (sealed.folder / path).unlink()
        assert path in sealed.refuses(snapshot, "switch", "10")
    sealed.finish(snapshot, snapshot.discs)
    sealed.switch(snapshot)
    assert sealed.files() == tree
    sealed.refuses(snapshot, "switch", "1")
    sealed.refuses(snapshot, "switch", "0")


def test_split_files_are_found_however_the_indexes_list_them():
    files = {name: noise(700, name) for name in [" first ", "-", "*[a] é", "twice", "x/" * 200 + "deep"]}
    plain = listing(files)
    sections = {"empty": b"", "-s x": oddly(plain[:64].upper() + plain[64:])}
    sections["other"] = listing({"-s x": sections["-s x"], "twice": files["twice"], "last": noise(700)})
    top = b"edition 1\n%s%send\n" % (listing(sections), listing({"-s x": sections["-s x"]}))
    tree = files | sections | {"last": noise(700), "index": oddly(top)}
    snapshot = snapshot_of(tree, None, max_file=400)
    assert snapshot.split == sorted([*files, "-s x", "last"])
    sealed = Repository()
    sealed.finish(snapshot, snapshot.discs)
    assert sealed.files() == tree


run_tests(globals())
