#!/usr/bin/env python3
"""Runs README.md's example in an empty folder, with $PROGRAM as its build and $PORT as its port."""
import os
import pathlib
import re
import subprocess

project = pathlib.Path(__file__).resolve().parent.parent
script = "".join(re.findall(r"```sh\n(.*?)```", (project / "README.md").read_text(), re.DOTALL))
script = script.replace("stet build -o tmp/keeper", 'mkdir tmp; ln -s "$PROGRAM" tmp/keeper')
script = script.replace("8642", os.environ["PORT"])
os.symlink(project / "example", "example")

# `timeout` also ends the keeper and the issuer, if a failure leaves them holding the output open.
result = subprocess.run(["timeout", "50", "sh", "-ec", script], capture_output=True, text=True)
assert result.returncode == 0, result
assert re.fullmatch(r"signed in to mail\naccess-[0-9a-f]{8}\n", result.stdout), result
