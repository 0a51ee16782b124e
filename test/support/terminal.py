"""An operator who isn't root, and who runs import.sh at a terminal."""
import os
import pty

from .sealed import IS_ROOT, UNPRIVILEGED, Repository, library

ENTERS = b"\n" * 100


class AtTerminal(Repository):
    """The operator would press Enter at any question, and no step may read that."""

    shell = UNPRIVILEGED

    def run(self, *arguments):
        keyboard, terminal = pty.openpty()
        os.write(keyboard, ENTERS)
        not_root = {"LD_PRELOAD": library("not_root")} if IS_ROOT else {}
        run = super().run(*arguments, stdin=terminal, env=os.environ | not_root)
        os.write(keyboard, b"end\n")
        unread = b"".join(iter(lambda: os.read(terminal, 100), b"end\n"))
        assert unread == ENTERS, f"it asked a question: {run}"
        os.close(keyboard)
        os.close(terminal)
        return run
