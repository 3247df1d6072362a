#!/usr/bin/env python3
"""Issues the largest statement that the limits allow, on the built server."""
import time
import urllib.error

from support import call, server, sql

APARTMENTS = 1000
TOTAL = 100_000_000_000
BILL = {
    "first_day": "2024-01-01", "last_day": "2024-12-31", "total_cents": TOTAL,
    "fixed_percent": 30, "estimate_cap_percent": 100, "month_weights": [1000] * 11 + [1],
}


def timed(method, path, **options):
    start = time.monotonic()
    reply = call(method, path, **options)
    print(f"{method} {path}: {time.monotonic() - start:.1f} s")
    return reply


with server():
    call("POST", "/owners", {"name": "Olga"})
    call("POST", "/buildings", {"name": "Tower"})
    tenant = call("POST", "/accounts", {"name": "Ann", "role": "tenant"})["id"]

    # Half of the apartments are estimated. Each has a new tenancy every day, and one vacant day.
    # Each is also read every day, and those on the first page for the year before too. The estimated
    # ones miss the last day, and for half of the others that reading stands in for the year's.
    # The tenancies don't overlap, the readings don't fall and every id exists, and
    # checking that for each would take longer than all the rest.
    sql(f"""
        alter table tenancy drop constraint tenancies_never_overlap,
          drop constraint tenancy_apartment_id_fkey, drop constraint tenancy_tenant_id_fkey;
        alter table interim_reading drop constraint interim_reading_apartment_id_fkey,
          drop constraint interim_reading_read_by_fkey;
        insert into apartment (building_id, owner_id, label, area)
        select 1, 1, rpad(n::text, 200, 'x'), 10000 - n * 7919 % 9999
        from generate_series(1, {APARTMENTS}) n;
        insert into reading (apartment_id, year, units, read_by)
        select id, 2024, 10000000, 1 from apartment where id % 4 = 0;
        insert into tenancy (apartment_id, tenant_id, first_day, last_day)
        select id, {tenant}, date '2024-01-01' + n, date '2024-01-01' + n
        from apartment, generate_series(1, 365) n;
        alter table interim_reading disable trigger user;
        insert into interim_reading (apartment_id, year, day, units, read_by, submitted_at)
        select id, 2024, date '2023-12-31' + n, 27000 * n, 1, now()
        from apartment, generate_series(1, 366) n where n < 366 or id % 2 = 0;
        insert into interim_reading (apartment_id, year, day, units, read_by, submitted_at)
        select id, 2024, date '2024-01-01' - n, 0, 1, now()
        from apartment, generate_series(1, 365) n where id <= 200;
        alter table interim_reading enable trigger user;
        """)

    try:
        call("POST", "/buildings/1/apartments", {"owner_id": 1, "label": "One more", "area": 50})
        assert False, "the building should be full"
    except urllib.error.HTTPError as refusal:
        assert b"building_full" in refusal.read()

    timed("PUT", "/apartments/2/readings/2024/2024-12-31", body={"units": 10_000_000})
    entries = timed("GET", "/buildings/1/readings/2024?limit=200")["items"]
    assert [len(entry["interim"]) for entry in entries] == [730, 731] * 100
    assert all(each["read_by"] and each["submitted_at"] for entry in entries for each in entry["interim"])

    call("POST", "/buildings/1/bills", BILL)
    manager = call("POST", "/accounts", {"name": "Max", "role": "manager"})["id"]
    preview = timed("GET", "/bills/1/preview", token=call("POST", f"/accounts/{manager}/token")["token"])
    assert [line["is_estimated"] for line in preview["apartments"]] == [True, False] * (APARTMENTS // 2)
    assert (len(preview["ignored_readings"]), preview["ignored_count"]) == (200, 200 * 365)
    charges = preview["charges"]
    assert len(charges) == APARTMENTS * 366
    assert all(len(charge["stretches"]) == 1 for charge in charges)
    assert sum(charge["total_cents"] for charge in charges) == TOTAL

    issued = timed("POST", "/bills/1/statements")
    assert issued["summary"]["area_only_reason"] is None
    assert timed("GET", f"/statements/{issued['id']}")["charges"] == charges

    own = timed("GET", "/my/charges", token=call("POST", f"/accounts/{tenant}/token")["token"])
    assert own["items"][0]["number"] == APARTMENTS * 365

    [vacancies] = timed("GET", "/vacancy-charges/2024")["items"]
    assert vacancies["vacant_days"] == APARTMENTS
    assert vacancies["total_cents"] == sum(c["total_cents"] for c in charges if "owner_id" in c)
    assert timed("POST", f"/statements/{issued['id']}/withdraw")["withdrawn_at"]

    # A full building that stood empty, in which the smallest apartments are read.
    call("POST", "/buildings", {"name": "Shell"})
    sql(f"""
        insert into apartment (building_id, owner_id, label, area)
        select 2, 1, n::text, 1 + n % 2 * 9999 from generate_series(1, {APARTMENTS}) n;
        insert into reading (apartment_id, year, units, read_by)
        select id, 2024, 10000000, 1 from apartment where building_id = 2 and area = 1;
        """)
    call("POST", "/buildings/2/bills", BILL)
    lines = timed("GET", "/bills/2/preview")["apartments"]
    estimates = [line["units"] for line in lines if line["is_estimated"]]
    assert estimates == [10_000_000 * 10_000] * (APARTMENTS // 2)

    issued = timed("POST", "/bills/2/statements")
    assert issued["summary"]["area_only_reason"] is None
    assert timed("GET", f"/statements/{issued['id']}")["apartments"] == lines
