#!/usr/bin/env python3
"""Makes every fifth program that a switch runs fail in turn. slow/failing_everywhere.py tries the rest."""
from support.failing import try_switches

try_switches("program", stride=5)
