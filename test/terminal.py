"""An operator who isn't root, and who runs import.sh at a terminal."""
import os
import pty

from sealed import IS_ROOT, UNPRIVILEGED, Repository, library

NOT_ROOT = {"LD_PRELOAD": library("not_root")} if IS_ROOT else {}
ENTERS = b"\n" * 100


class AtTerminal(Repository):
    """The operator presses Enter at any question."""

    shell = UNPRIVILEGED

    def run(self, *arguments):
        keyboard, terminal = pty.openpty()
        os.write(keyboard, ENTERS)
        run = super().run(*arguments, stdin=terminal, env=os.environ | NOT_ROOT)
        os.close(keyboard)
        os.close(terminal)
        return run
