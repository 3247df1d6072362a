#!/usr/bin/env python3
"""Runs README.md's commands as they're shown, with the built server in place of `stet run`."""
import json
import os
import subprocess
from pathlib import Path

readme = (Path(__file__).resolve().parent.parent / "README.md").read_text()
commands = "\n".join(line[4:] for line in readme.splitlines() if line.startswith("    "))
printed = subprocess.run(
    ["bash", "-ec", 'stet() { exec "$PROGRAM"; }\ntrap "kill \\$server || true" EXIT\n' + commands],
    env={name: value for name, value in os.environ.items() if name != "ADMIN_TOKEN"},
    stdout=subprocess.PIPE, text=True, check=True,
).stdout

replies = [json.loads(line) for line in printed.splitlines() if line.startswith("{")]
assert not any("error" in reply for reply in replies), printed
first, second = [reply["charges"] for reply in replies if "charges" in reply and "id" in reply]
assert [(charge["total_cents"], charge["days"]) for charge in first] == [(94_000, 292), (6000, 73)]
assert [charge["variable_cents"] for charge in second] == [42_000, 25_200, 2800]
