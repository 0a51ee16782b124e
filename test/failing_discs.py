#!/usr/bin/env python3
"""Makes each program that a disc step runs fail in turn, and every fifth fork.

The failing scripts are one subject, divided to keep each under a minute (README.md here).
"""
from support.failing import try_discs

try_discs("program")
try_discs("fork", stride=5)
