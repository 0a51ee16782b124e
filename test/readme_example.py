#!/usr/bin/env python3
"""Runs README.md's example, and compares what it prints with the example's comments."""
import contextlib
import os
import re
import signal
import subprocess
from pathlib import Path

README = (Path(__file__).parent / "../README.md").read_text()
PORT = os.environ["PORT"]

# The first block builds the program, which has been done.
_, *blocks = re.findall(r"^```sh\n(.*?)^```", README, re.M | re.S)
example = "".join(blocks).replace("8000", PORT)

# A busy machine may take over a second to start the mirror.
connect = f"""python3 -c 'import socket; socket.create_connection(("127.0.0.1", {PORT}))' 2>/dev/null"""
example = example.replace("sleep 1", f"until {connect}; do sleep 0.1; done")

command = ["sh", "-ec", f"snapshot=$PROGRAM\n{example}"]
with subprocess.Popen(command, stdout=subprocess.PIPE, text=True, start_new_session=True) as shell:
    try:
        printed, _ = shell.communicate(timeout=120)
    finally:
        with contextlib.suppress(ProcessLookupError):
            os.killpg(shell.pid, signal.SIGKILL)
assert (shell.returncode, printed.splitlines()) == (0, re.findall(r"^# (.*)", example, re.M)), printed
