#!/usr/bin/env python3
"""Imports at a terminal, where some tools ask before they replace or delete what's read-only."""
from support.runner import run_tests
from support.sealed import add_files, edition, noise, snapshot_of
from support.terminal import AtTerminal


def test_a_top_index_that_is_read_only():
    old, new = edition(1, main={"a": b"1", "gone": b"1"}), edition(2, main={"a": b"2", "b": b"2"})
    snapshot = snapshot_of(new, snapshot_of(old, None))
    sealed = AtTerminal(old)
    sealed.copy(snapshot, snapshot.discs)
    (sealed.folder / "index").chmod(0o444)
    run = sealed.run(snapshot, "switch", "2")
    assert (run.returncode, sealed.files()) == (0, new), run


def test_no_step_asks_anything_whatever_is_read_only():
    """The import has every kind of change. Each file and empty folder is read-only, alone and with all."""
    old = edition(1, main=dict.fromkeys(["kept", "changed", "gone/x", "file", "folder/x", "big"], b"1"))
    new = edition(2, main=dict.fromkeys(["changed", "added", "file/x", "folder"], b"2") | {"kept": b"1", "big": noise(1500)})
    snapshot = snapshot_of(new, snapshot_of(old, None), 1_000_000, max_file=1000)
    [disc] = snapshot.discs
    empty = ["folder/empty", ".incoming-2/held/big/empty"]
    scratch = {".incoming-2/joining": b"cut short"}

    def ready():
        sealed = AtTerminal(old | {"folder/mine": b"mine"})
        sealed.copy(snapshot, [disc])
        for name in empty:
            (sealed.folder / name).mkdir(parents=True)
        return sealed

    names = [*ready().files(), *empty, *scratch]
    for read_only in [names, *([name] for name in names)]:
        sealed = ready()
        for arguments in [("disc", disc), ("switch", "2")]:
            add_files(sealed.folder, scratch)  # Either step may use this up.
            for name in read_only:
                (sealed.folder / name).chmod(0o555)
            run = sealed.run(snapshot, *arguments)
            assert (run.returncode, run.stderr) == (0, ""), (read_only, run)
        assert (sealed.installed(), sealed.set_aside()) == (new, {"folder/mine": b"mine"})


run_tests(globals())
