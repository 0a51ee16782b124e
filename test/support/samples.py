"""Editions that several scripts import."""
from .sealed import edition

# From one to the other is every kind of change to a whole file, and a section comes and goes.
ONE = edition(
    1,
    main={"kept": b"1", "changed": b"1", "a": b"1", "b/c": b"1", "b/d/e": b"1"},
    dropped={"gone/x": b"1", "gone/y/z": b"1"},
)
TWO = edition(2, main={"kept": b"1", "changed": b"2", "a/d": b"2", "b": b"2"}, docs={"new/x": b"2"})

# The number gains a digit, and the obsolete path begins with that of a file that's kept.
NINE = edition(9, main={"kept": b"1", "changed": b"1", "kept-not": b"1", "a": b"1", "b/c": b"1"})
TEN = edition(10, main={"kept": b"1", "changed": b"22", "added": b"22", "a/d": b"22", "b": b"22"})
