#!/usr/bin/env python3
"""Issues a full building's statement while the server stands still for five seconds in the middle.

That's how the database sees a slow or busy machine that's working out the largest statement.
"""
import signal
import time
from concurrent.futures import ThreadPoolExecutor

from support import call, server, sql

with server() as process, ThreadPoolExecutor() as pool:
    call("POST", "/owners", {"name": "Olga"})
    call("POST", "/buildings", {"name": "Elm"})
    sql("""
        insert into apartment (building_id, owner_id, label, area)
        select 1, 1, n::text, 50 from generate_series(1, 1000) n
        """)
    call("POST", "/buildings/1/bills", {
        "first_day": "2026-01-01", "last_day": "2026-12-31", "total_cents": 100_000,
        "fixed_percent": 30, "estimate_cap_percent": 25,
    })

    # The server is stopped while it waits for the tenancies, so that it's inside its transaction.
    locking = pool.submit(sql, "begin; lock table tenancy; select pg_sleep(3); commit")
    time.sleep(1)
    issuing = pool.submit(call, "POST", "/bills/1/statements")
    time.sleep(1)
    process.send_signal(signal.SIGSTOP)
    try:
        locking.result()
        time.sleep(5)
    finally:
        process.send_signal(signal.SIGCONT)

    assert issuing.result()["summary"]["total_cents"] == 100_000
