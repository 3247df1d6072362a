"""Starts the built server, and calls it, as the admin unless another token is given."""
import contextlib
import json
import os
import subprocess
import time
import urllib.request
from fractions import Fraction

TOKEN = "an-admin-token-for-scripts"


def call(method, path, body=None, token=TOKEN):
    """Returns the reply's JSON, with exact fractions. Raises an error unless it's a 2xx."""
    request = urllib.request.Request(
        os.environ["URL"] + path,
        method=method,
        data=None if body is None else json.dumps(body, default=float).encode(),
        headers={"authorization": f"Bearer {token}", "content-type": "application/json"},
    )
    with urllib.request.urlopen(request, timeout=300) as reply:
        return json.loads(reply.read() or "null", parse_float=Fraction)


def sql(statement):
    subprocess.run(["psql", os.environ["DATABASE_URL"], "-qc", statement], check=True)


@contextlib.contextmanager
def server(token=TOKEN):
    process = subprocess.Popen(
        [os.environ["PROGRAM"]], env={**os.environ, "ADMIN_TOKEN": token}, stderr=open("log", "w")
    )
    try:
        for _ in range(600):
            with contextlib.suppress(OSError):
                call("GET", "/owners", token=token)
                break
            time.sleep(0.1)
        yield process
    except BaseException:
        print("".join(open("log").readlines()[-20:]))
        raise
    finally:
        process.terminate()
        process.wait()
