# The scripts

Each script here runs the built program against two real HTTP mirrors, and imports its discs with import.sh. `stet test --scripts` runs them side by side, and `--only WORD` picks some by name. They need Python, a C compiler and, as root, setpriv. groups.py only runs as root.

There's a script for each subject, and its first lines say what that is. Add a test to the script for its subject.

Three subjects take several scripts each. That's only because a script here has to finish in about a minute:
- **cut_short\*.py** kill a step at each change that it makes. They're divided by what's imported: whole files, unlisted files in the way, split files that are new, and split files that replace something.
- **drawn\*.py** import random runs of editions. They're divided by the kind of disc: roomy, so small that much is split, and nearly filled by `--with-script`.
- **failing_\*.py** make one program or fork fail at a time. They're divided by the step, and only try a sample. slow/failing_everywhere.py tries every one, and the gate doesn't run it.

`SEEDS` sets how many runs a script draws, if it uses `each_seed`.

The helpers are in support/, and importing one starts and builds nothing.

| In support/ | |
|-|-|
| sealed.py | The mirrors, a `Snapshot`, and the `Repository` inside, which check the rules at each step. |
| runner.py | Runs a script's `test_` functions. |
| samples.py | The editions that several scripts share. |
| killing.py, kill_after.c | Kill or pause a step. |
| drawn.py | Draws editions, and has a model of what importing them should leave. |
| failing.py, fail_one.c | Make one program or fork fail. |
| terminal.py, not_root.c | An operator at a terminal who isn't root. |
