#!/usr/bin/env python3
"""Makes each program and each fork of both steps fail in turn. It takes several minutes.

Run it in an empty folder, with the built program's path in PROGRAM.
"""
import sys
from pathlib import Path

sys.path.insert(0, str(Path(__file__).resolve().parent / "../test"))
from support.failing import try_discs, try_switches

for kind in ["program", "fork"]:
    try_discs(kind)
    try_switches(kind)
