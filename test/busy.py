#!/usr/bin/env python3
"""Issues a large statement while meter readers are busy in another building. No call may fail."""
import random
from concurrent.futures import ThreadPoolExecutor

from support import call, server, sql

READERS = 4


def read_meters(token, issuing):
    while not issuing.done():
        call("PUT", f"/apartments/{random.randint(1001, 2000)}/readings/2026", {"units": 5}, token)


with server():
    call("POST", "/owners", {"name": "Olga"})
    for name in ["Tower", "Annex"]:
        call("POST", "/buildings", {"name": name})
    tenant = call("POST", "/accounts", {"name": "Ann", "role": "tenant"})["id"]
    readers = [call("POST", "/accounts", {"name": "Rex", "role": "reader"}) for _ in range(READERS)]
    tokens = [call("POST", f"/accounts/{reader['id']}/token")["token"] for reader in readers]

    # Each building has 1,000 apartments. The tower's are read, and have 60 tenancies each.
    sql(f"""
        insert into apartment (building_id, owner_id, label, area)
        select 1 + n / 1000, 1, n::text, 50 from generate_series(0, 1999) n;
        insert into reading (apartment_id, year, units, read_by)
        select id, 2026, 100, 1 from apartment where building_id = 1;
        insert into tenancy (apartment_id, tenant_id, first_day, last_day)
        select id, {tenant}, date '2026-01-01' + n, date '2026-01-01' + n
        from apartment, generate_series(1, 60) n where building_id = 1;
        """)
    call("POST", "/buildings/1/bills", {
        "first_day": "2026-01-01", "last_day": "2026-12-31", "total_cents": 100_000_000,
        "fixed_percent": 30, "estimate_cap_percent": 25,
    })

    with ThreadPoolExecutor(READERS + 1) as pool:
        issuing = pool.submit(call, "POST", "/bills/1/statements")
        for work in [issuing] + [pool.submit(read_meters, token, issuing) for token in tokens]:
            work.result()

    assert len(call("GET", f"/statements/{issuing.result()['id']}")["charges"]) == 61_000
