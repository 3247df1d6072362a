#!/usr/bin/env python3
"""Starts the built server with an admin's token that's missing, too short, and just long enough."""
import os
import subprocess

from support import call, server


def refusal(**settings):
    """Returns what the server says as it exits. It's given a database that can't be reached."""
    env = {name: value for name, value in os.environ.items() if name != "ADMIN_TOKEN"}
    env |= {"DATABASE_URL": "postgres://app@127.0.0.1:1/heat", **settings}
    ended = subprocess.run([env["PROGRAM"]], env=env, capture_output=True, text=True, timeout=60)
    assert ended.returncode == 2, ended
    return ended.stderr


assert "ADMIN_TOKEN: it isn't set" in refusal()
assert "under 16 bytes" in refusal(ADMIN_TOKEN="x" * 15)

with server(token="x" * 16):
    assert call("GET", "/owners", token="x" * 16)["items"] == []
