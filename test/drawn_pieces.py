#!/usr/bin/env python3
"""Imports runs of drawn editions on discs so small that many files and indexes are split.

The drawn scripts are one subject, divided to keep each under a minute (README.md here).
"""
from support.drawn import import_drawn_editions
from support.runner import each_seed

TIGHT = [(200, None, None), (399, None, None), (2000, None, 190), (450, 7, 250), (1500, 100, 190)]

for rng in each_seed(15):
    import_drawn_editions(rng, TIGHT)
