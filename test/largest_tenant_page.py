#!/usr/bin/env python3
"""Shows a tenant the largest page that the limits allow: 200 charges of 366 stretches each."""
import time

from support import call, server, sql

PAGE = 200
TOTAL = 100_000_000_000

with server():
    call("POST", "/owners", {"name": "Olga"})
    call("POST", "/buildings", {"name": "Tower"})
    tenant = call("POST", "/accounts", {"name": "Ann", "role": "tenant"})["id"]

    # Ann has every apartment all year, and each is read every day. The readings don't fall, and
    # checking that for each would take longer than all the rest.
    sql(f"""
        insert into apartment (building_id, owner_id, label, area)
        select 1, 1, rpad(n::text, 200, 'x'), 50 from generate_series(1, {PAGE}) n;
        insert into tenancy (apartment_id, tenant_id, first_day)
        select id, {tenant}, date '2024-01-01' from apartment;
        insert into reading (apartment_id, year, units, read_by)
        select id, 2024, 27000 * 366, 1 from apartment;
        alter table interim_reading disable trigger user;
        insert into interim_reading (apartment_id, year, day, units)
        select id, 2024, date '2023-12-31' + n, 27000 * n from apartment, generate_series(1, 365) n;
        alter table interim_reading enable trigger user;
        """)

    call("POST", "/buildings/1/bills", {
        "first_day": "2024-01-01", "last_day": "2024-12-31", "total_cents": TOTAL,
        "fixed_percent": 0, "estimate_cap_percent": 0, "month_weights": [1000] * 11 + [1],
    })
    call("POST", "/bills/1/statements")

    token = call("POST", f"/accounts/{tenant}/token")["token"]
    start = time.monotonic()
    own = call("GET", f"/my/charges?limit={PAGE}", token=token)["items"]
    print(f"GET /my/charges: {time.monotonic() - start:.1f} s")

    assert [len(charge["stretches"]) for charge in own] == [366] * PAGE
    stretches = [stretch for charge in own for stretch in charge["stretches"]]
    assert all((stretch["units"], stretch["days"]) == (27000, 1) for stretch in stretches)
    assert sum(stretch["variable_cents"] for stretch in stretches) == TOTAL
