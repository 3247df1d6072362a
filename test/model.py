#!/usr/bin/env python3
"""Compares the built server's statements with a slow model, on random buildings.

The model follows README.md's words, walks through each day, and uses exact fractions.
"""
import random
from collections import Counter
from datetime import date, timedelta
from fractions import Fraction
from math import floor

from support import call, server

YEAR = 2024


def nearest(amount):
    return floor(amount + Fraction(1, 2))


def split(cents, weights):
    exact = [Fraction(cents) * weight / sum(weights) for weight in weights]
    shares = [floor(share) for share in exact]
    by_loss = sorted(range(len(exact)), key=lambda at: shares[at] - exact[at])
    for at in by_loss[: cents - sum(shares)]:
        shares[at] += 1
    return shares


def units_used(flat, flats):
    if flat["reading"] is not None:
        return flat["reading"]
    if flat["lived"] == 0:
        return 0
    alike = sorted(
        (other for other in flats if other["reading"] is not None and other["lived"] > 0),
        key=lambda o: (abs(o["lived"] - flat["lived"]), abs(o["area"] - flat["area"]), o["id"]),
    )[:3]
    if not alike:
        return None
    rate = sum(o["reading"] for o in alike) / sum(o["area"] * o["lived"] for o in alike)
    return Fraction(nearest(100 * rate * flat["area"] * flat["lived"]), 100)


def model(bill, days, flats):
    """Returns the reason for going by area alone, and the charges."""
    for flat in flats:
        stays = [
            ("tenant_id", tenant, sum(first <= day <= (last or day) for day in days))
            for first, last, tenant in sorted(flat["tenancies"])
        ]
        flat["lived"] = sum(count for _, _, count in stays)
        stays.append(("owner_id", flat["owner_id"], len(days) - flat["lived"]))
        flat["stays"] = [stay for stay in stays if stay[2] > 0]

    areas = [flat["area"] for flat in flats]
    used = [units_used(flat, flats) for flat in flats]
    unread = sum(flat["area"] for flat in flats if flat["reading"] is None)
    if 100 * unread / sum(areas) > bill["estimate_cap_percent"]:
        reason = "estimates_over_cap"
    elif None in used:
        reason = "nothing_to_compare"
    else:
        reason = None if any(used) else "no_use"

    total = bill["total_cents"]
    fixed_part = total if reason else nearest(total * bill["fixed_percent"] / 100)
    variable_shares = [0] * len(flats) if reason else split(total - fixed_part, used)
    charges = []
    for flat, fixed, variable in zip(flats, split(fixed_part, areas), variable_shares):
        all_days = [count for _, _, count in flat["stays"]]
        lived_days = [count * (kind == "tenant_id") for kind, _, count in flat["stays"]]
        parts = zip(split(fixed, all_days), split(variable, lived_days if flat["lived"] else all_days))
        for (kind, payer, count), (by_area, by_use) in zip(flat["stays"], parts):
            charges.append({
                "apartment_id": flat["id"], kind: payer, "days": count,
                "fixed_cents": by_area, "variable_cents": by_use, "total_cents": by_area + by_use,
            })
    return reason, charges


def hundredths(low, high):
    return Fraction(random.randint(100 * low, 100 * high), 100)


def add_flat(building, label, days, owners, tenants):
    area = random.choice([Fraction(50), Fraction(60), hundredths(20, 200), hundredths(1, 10_000)])
    flat = call("POST", f"/buildings/{building}/apartments",
                {"owner_id": random.choice(owners), "label": label, "area": float(area)})

    # Moves fall on and around the ends of the period, as well as inside it.
    moves = {days[0] + timedelta(at) for at in (-400, -1, 0, 1, len(days) - 1, len(days))}
    moves = sorted(random.sample(sorted(moves | set(random.choices(days, k=4))), random.randint(1, 4)))
    lasts = [move - timedelta(1) for move in moves[1:]] + [None]
    flat["tenancies"] = [
        (first, last, random.choice(tenants)) for first, last in zip(moves, lasts) if random.random() < 0.7
    ]
    random.shuffle(flat["tenancies"])
    for first, last, tenant in flat["tenancies"]:
        call("POST", f"/apartments/{flat['id']}/tenancies",
             {"tenant_id": tenant, "first_day": str(first), "last_day": last and str(last)})

    flat["reading"] = random.choice([None, Fraction(0), Fraction(100), hundredths(0, 10_000_000)])
    if flat["reading"] is not None:
        call("PUT", f"/apartments/{flat['id']}/readings/{YEAR}", {"units": float(flat["reading"])})
    return flat


def check_building(owners, tenants):
    building = call("POST", "/buildings", {"name": "Elm"})["id"]
    last_day = date(YEAR, 1, 1) + timedelta(random.randrange(366))
    days = [last_day - timedelta(back) for back in reversed(range(random.choice([1, 90, 365, 366])))]
    flats = [add_flat(building, str(at), days, owners, tenants) for at in range(random.randint(1, 8))]
    bill = call("POST", f"/buildings/{building}/bills", {
        "first_day": str(days[0]),
        "last_day": str(last_day),
        "total_cents": random.choice([0, 1, 7, random.randrange(10**7), 10**11]),
        "fixed_percent": random.choice([0, 30, 100, float(hundredths(0, 100))]),
        "estimate_cap_percent": random.choice([0, 25, 50, 100, 100]),
    })

    issued = call("POST", f"/bills/{bill['id']}/statements")
    statement = call("GET", f"/statements/{issued['id']}")
    reason, charges = model(bill, days, flats)
    assert statement["summary"]["area_only_reason"] == reason, (statement, reason)
    assert statement["charges"] == charges, (statement, charges)
    return reason, charges


random.seed(1)
with server():
    owners = [call("POST", "/owners", {"name": name})["id"] for name in "ABC"]
    tenants = [call("POST", "/accounts", {"name": name, "role": "tenant"})["id"] for name in "DEF"]
    reasons, vacancies = Counter(), Counter()
    for _ in range(150):
        reason, charges = check_building(owners, tenants)
        reasons[reason] += 1
        for charge in charges:
            if "owner_id" in charge:
                vacancies[charge["owner_id"]] += charge["total_cents"]

    assert len(reasons) == 4, f"each way of dividing a bill should come up: {reasons}"
    totals = call("GET", f"/vacancy-charges/{YEAR}")["items"]
    assert {total["owner_id"]: total["total_cents"] for total in totals} == vacancies
