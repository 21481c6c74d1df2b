#!/usr/bin/env python3
# Checks that README.md shows its example's whole plan, and all that the built program, $PROGRAM,
# prints for it.
import os
import pathlib
import re
import subprocess

project = pathlib.Path(__file__).resolve().parent.parent
readme = (project / "README.md").read_text(encoding="utf-8")
assert (project / "examples/day.json").read_text() in readme

examples = re.findall(r"```console\n\$ tmp/main (.*?)\n(.*?)```", readme, re.DOTALL)
assert [command.split()[0] for command, _ in examples] == ["gaps", "map", "approvals"]
for command, shown in examples:
    run = subprocess.run([os.environ["PROGRAM"], *command.split()], cwd=project, capture_output=True, text=True)
    assert (run.returncode, run.stdout, run.stderr) == (1, shown, ""), run
