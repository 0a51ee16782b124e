#!/usr/bin/env python3
"""Imports runs of drawn editions on discs where most files fit whole.

The drawn scripts are one subject, divided to keep each under a minute (README.md here).
"""
from support.drawn import import_drawn_editions
from support.runner import each_seed

ROOMY = [(520, None, None), (700, None, None), (2000, None, None), (700, 7, None), (2100, 100, None)]

for rng in each_seed(30):
    import_drawn_editions(rng, ROOMY)
