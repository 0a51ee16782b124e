"""Runs a script's tests."""
import os
import random


def run_tests(names):
    """Calls each `test_` function in a script's globals(), in order, and stops at the first failure."""
    for name, test in list(names.items()):
        if name.startswith("test_"):
            test()


def each_seed(default_count):
    """Yields a source of random numbers for each run, and prints its seed. SEEDS sets how many."""
    for seed in range(int(os.environ.get("SEEDS", default_count))):
        print(f"seed {seed}", flush=True)
        yield random.Random(seed)
