#!/usr/bin/env python3
"""Imports runs of drawn editions with the script on a first disc that it nearly fills.

The editions have files and folders under the copies' names.

The drawn scripts are one subject, divided to keep each under a minute (README.md here).
"""
from pathlib import Path

from support.drawn import import_drawn_editions
from support.runner import each_seed
from support.sealed import COPIES

SCRIPT = (Path(__file__).parent / "../src/import.sh").stat().st_size
MEDIA = [
    (SCRIPT + 1200, None, None, True),
    (SCRIPT + 1600, None, None, True),
    (SCRIPT + 2000, 100, None, True),
    (SCRIPT + 3000, 100, SCRIPT, True),
    (700, None, None, False),
]

for rng in each_seed(15):
    import_drawn_editions(rng, MEDIA, ["a", *COPIES])
