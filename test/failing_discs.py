#!/usr/bin/env python3
"""Makes each program that a disc step runs fail in turn, and every fifth fork."""
from support.failing import try_discs

try_discs("program")
try_discs("fork", stride=5)
