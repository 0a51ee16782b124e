#!/usr/bin/env python3
"""Imports editions whose paths are allowed, but mean something to a shell or to one of its tools."""
import string

from support.runner import run_tests
from support.sealed import Repository, edition, noise, snapshot_of
from support.terminal import AtTerminal

SIGNS = [sign for sign in " " + string.punctuation if sign not in "./\\"]
WORDS = ["{}", "x{}y", "{} +", "--", "-f", "-a", "--help", "-delete", "[a]", "$x", "$(x)", "%s", "%b", "a  b ", "..."]
# Shells use some of these bytes as their own marks.
NAMES = [*SIGNS, *WORDS, "".join(SIGNS), "".join(map(chr, range(0xC0, 0xD0))), "あ"]


def test_folders_with_braces_where_every_file_is_read_only():
    changed = ["a", "tpl/{}/x", "x{}y/z"]
    old = edition(1, main=dict.fromkeys([*changed, "gone"], b"1"))
    new = edition(2, main=dict.fromkeys(changed, b"2") | {"tpl/{}/big": noise(2500)})
    snapshot = snapshot_of(new, snapshot_of(old, None), 1_000_000, max_file=1000)
    assert snapshot.summary == "Wrote edition-2: 6 files on 1 disc, 1 obsolete.\n"
    sealed = AtTerminal(old)
    for path in old:
        (sealed.folder / path).chmod(0o444)
    sealed.finish(snapshot, snapshot.discs)
    assert sealed.files() == new


def test_any_name_in_any_role():
    """Each name is a folder and a file that's added, changed, split, in the way and obsolete."""

    def each(path, data):
        return {path.replace("N", name): data for name in NAMES}

    large = noise(10_001)
    trees = [
        edition(1, main=each("N/N/N", b"1") | each("N/gone/N", b"1")),
        edition(2, main=each("N/N/N", b"2") | each("N/new/N", large), **each("N", {})),
        edition(3, main=each("N", b"3")),
        edition(4, main=each("N", large)),
        edition(5, main=each("N/N", b"5")),
        edition(6),
    ]
    sealed, base = Repository(), None
    for tree in trees:
        base = snapshot_of(tree, base, 1_000_000, max_file=10_000)
        sealed.finish(base, base.discs * 2)
        sealed.check_is_just(tree)


run_tests(globals())
