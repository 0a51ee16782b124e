#!/usr/bin/env python3
"""Runs the built program against two real HTTP servers, and imports its discs with import.sh.

FILE_COUNT and LARGE_BYTES set the size of the large edition.
"""
import os

from support.sealed import Repository, Snapshot, edition, noise, publish

FILE_COUNT = int(os.environ.get("FILE_COUNT", 2000))
LARGE_BYTES = int(os.environ.get("LARGE_BYTES", 40_000_000))
SEALED = Repository()


def carry(base, expected, capacity, in_the_way=frozenset()):
    """Takes a snapshot and imports it, checking the rules after each disc."""
    snapshot = Snapshot(base, capacity)
    before = SEALED.files()
    SEALED.copy(snapshot, snapshot.discs)
    SEALED.switch(snapshot)
    assert SEALED.files() == expected
    assert snapshot.obsolete == sorted(before.keys() - expected.keys() - in_the_way)
    return snapshot


odd_names = {f"pool/{name}": name.encode() for name in ["a b", "c++", "100%", "%41", "q?#&", "é", "'$x"]}
docs = {"pool/empty": b"", "pool/twin-1": b"twin", "pool/twin-2": b"twin"}
first = edition(1, main={"-rf": b"1", "a": b"1", "b/c": b"1", "x": b"1", "y": b"1"}, odd=odd_names, docs=docs)
publish("one", first)
inside = carry(None, first, 800)

# A file becomes a folder and a folder a file, and the replacements need more than one disc. Each
# mirror has a different half of the update.
second = edition(2, main={"a/d": b"2", "b": b"22", "x": b"x" * 800, "y": b"y" * 800}, docs=docs)
publish("one", first | {path: second[path] for path in ["index", "x"]})
publish("two", second | {"index": first["index"], "x": b"x" * 100})
inside = carry(inside, second, 800, in_the_way={"a", "b/c"})

many = {f"pool/{n % 100}/{n}.tar": b"%d " % n * 200 for n in range(FILE_COUNT)}
third = edition(3, main=many, images={"pool/large": b"z" * LARGE_BYTES})
publish("two", third)
inside = carry(inside, third, LARGE_BYTES)

# An image that's 4% larger than a disc doesn't hold up the packages that come with it.
updated = {path: b"new " + data for path, data in list(many.items())[:300]}
fourth = edition(4, main=many | updated, images={"pool/large": noise(LARGE_BYTES * 104 // 100)})
publish("two", fourth)
assert carry(inside, fourth, LARGE_BYTES).split == ["pool/large"]
