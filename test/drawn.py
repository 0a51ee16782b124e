#!/usr/bin/env python3
"""Imports runs of drawn editions on discs where most files fit whole."""
from support.drawn import import_drawn_editions
from support.runner import each_seed

ROOMY = [(520, None, None), (700, None, None), (2000, None, None), (700, 7, None), (2100, 100, None)]

for rng in each_seed(30):
    import_drawn_editions(rng, ROOMY)
