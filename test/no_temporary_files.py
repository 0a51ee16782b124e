#!/usr/bin/env python3
"""Imports into a repository so large that sort needs temporary files, where it can't have any."""
import os
import subprocess
from types import SimpleNamespace

from support.sealed import Repository, Snapshot, drive_with, edition, new_folder, publish


def package(number):
    return f"pool/some-package-name-{number}/some-package-name-{number}_1.0-1_amd64.deb"


FILES = {package(number): b"1" for number in range(100_000)}
OLD, NEW = edition(1, main=FILES), edition(2, main=FILES | {package(0): b"2"})
CHANGES = dict(NEW.items() - OLD.items())

base = SimpleNamespace(folder=new_folder())
publish(base.folder / "indexes", {path: OLD[path] for path in ["index", "main/index"]})
publish("one", CHANGES)
publish("two", CHANGES)
snapshot = Snapshot(base, 100_000_000)
[disc] = snapshot.discs
sealed = Repository(OLD)


def state():
    """Any change to a file or folder shows here, and it's quicker than reading them."""
    return subprocess.check_output(["find", "-printf", "%p %i %C@\n"], cwd=sealed.folder)


def without_room(*arguments):
    before = state()
    run = sealed.run(snapshot, *arguments, env=os.environ | {"TMPDIR": "/nonexistent"})
    assert (run.returncode, run.stderr) == (0, "") or run.returncode == 1 and state() == before, run
    return run.returncode


assert without_room("disc", drive_with(disc, {package(5): b"leftover"})) == 1
for arguments in [("disc", disc), ("switch", "2")]:
    if without_room(*arguments) != 0:
        assert sealed.run(snapshot, *arguments).returncode == 0
assert sealed.files() == NEW
