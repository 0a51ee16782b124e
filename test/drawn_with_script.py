#!/usr/bin/env python3
"""Imports drawn.py's runs of editions with the script on a first disc that it nearly fills.

The editions have files and folders under the copies' names. SEEDS sets the number of runs.
"""
import os
import random
from pathlib import Path

from drawn import run
from sealed import COPIES

SCRIPT = (Path(__file__).parent / "../src/import.sh").stat().st_size
MEDIA = [
    (SCRIPT + 1200, None, None, True),
    (SCRIPT + 1600, None, None, True),
    (SCRIPT + 2000, 100, None, True),
    (SCRIPT + 3000, 100, SCRIPT, True),
    (700, None, None, False),
]

for seed in range(int(os.environ.get("SEEDS", 15))):
    print(f"seed {seed}", flush=True)
    run(random.Random(seed), MEDIA, ["a", *COPIES])
