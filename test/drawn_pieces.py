#!/usr/bin/env python3
"""Imports drawn.py's runs of editions on discs so small that many files and indexes are split.

SEEDS sets the number of runs.
"""
import os
import random

from drawn import run

TIGHT = [(200, None, None), (399, None, None), (2000, None, 190), (450, 7, 250), (1500, 100, 190)]

for seed in range(int(os.environ.get("SEEDS", 15))):
    print(f"seed {seed}", flush=True)
    run(random.Random(seed), TIGHT)
