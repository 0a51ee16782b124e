#!/usr/bin/env python3
"""Makes every fifth program that a switch runs fail in turn. slow/failing_everywhere.py tries the rest.

The failing scripts are one subject, divided to keep each under a minute (README.md here).
"""
from support.failing import try_switches

try_switches("program", stride=5)
