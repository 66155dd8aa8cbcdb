#!/usr/bin/env python3
"""Runs the example in README.md on the built server, and compares what it prints with what's shown."""
import os
import re
import shutil
import subprocess
import sys
import tempfile
from pathlib import Path

if not (shutil.which("curl") and shutil.which("jq")):
    Path(os.environ["SKIP_FILE"]).write_text("The example needs curl and jq.")
    sys.exit()

readme = Path(__file__).parents[1].joinpath("README.md").read_text()
steps = "".join(re.findall(r"```sh\n(.*?)```", readme, re.DOTALL))
[shown] = re.findall(r"```text\n(.*?)```", readme, re.DOTALL)

# The server is built already. It has to be stopped even if a step fails, or waits for too long.
steps = steps.replace("stet build\n", "").replace("tmp/main", '"$PROGRAM"')
script = f"trap 'kill $server; wait' EXIT\ntrap 'exit 1' TERM\n{steps}"
with tempfile.TemporaryDirectory() as folder:
    command = ["timeout", "60", "sh", "-ec", script]
    printed = subprocess.check_output(command, cwd=folder, env={**os.environ, "TMPDIR": folder}, text=True)
assert printed == shown, printed
