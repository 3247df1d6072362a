#!/usr/bin/env python3
"""Compares the built server with a slow model, on random buildings over several years.

The model follows REFERENCE.md's words, walks through each day, and uses exact fractions. It covers
each preview and statement, each tenant's own list and the vacancy totals, as statements are issued,
withdrawn and issued again, and as apartments are sold.
"""
import random
from calendar import monthrange
from collections import Counter
from datetime import date, timedelta
from fractions import Fraction
from math import floor

from support import call, server

YEARS = [2023, 2024, 2025]
AMOUNTS = ["fixed_cents", "variable_cents", "total_cents"]
SEEN = Counter()


def pick(record, *names):
    return {name: record[name] for name in names}


def nearest(amount):
    return floor(amount + Fraction(1, 2))


def split(cents, weights):
    exact = [Fraction(cents) * weight / sum(weights) for weight in weights]
    shares = [floor(share) for share in exact]
    by_loss = sorted(range(len(exact)), key=lambda at: shares[at] - exact[at])
    for at in by_loss[: cents - sum(shares)]:
        shares[at] += 1
    return shares


def final_reading(flat, days):
    if flat["reading"] is None and days[-1] in flat["interim"]:
        SEEN["stood in"] += 1
        return flat["interim"][days[-1]]
    return flat["reading"]


def units_used_empty(flat, flats):
    alike = sorted(
        (o for o in flats if o["reading"] is not None and o["lived"] == 0),
        key=lambda o: (abs(o["area"] - flat["area"]), o["id"]),
    )[:3]
    if not alike:
        return 0, []
    rate = sum(o["reading"] for o in alike) / sum(o["area"] for o in alike)
    return Fraction(nearest(100 * rate * flat["area"]), 100), [o["id"] for o in alike]


def units_used(flat, flats):
    """Returns the units, and the ids of the apartments that they're estimated from."""
    if flat["reading"] is not None:
        return flat["reading"], []
    if flat["lived"] == 0:
        return units_used_empty(flat, flats)
    alike = sorted(
        (o for o in flats if o["reading"] is not None and o["lived"] >= Fraction(flat["lived"], 2)),
        key=lambda o: (abs(o["lived"] - flat["lived"]), abs(o["area"] - flat["area"]), o["id"]),
    )[:3]
    if not alike:
        return None, []
    rate = sum(o["reading"] for o in alike) / sum(o["area"] * o["lived_weight"] for o in alike)
    by_area, most = rate * flat["lived_weight"], 2 * max(o["reading"] / o["area"] for o in alike)
    SEEN["held back" if by_area > most else "in proportion"] += 1
    return Fraction(nearest(100 * min(by_area, most) * flat["area"]), 100), [o["id"] for o in alike]


def day_weight(day, bill):
    weights = bill["month_weights"]
    return Fraction(weights[day.month - 1], monthrange(day.year, day.month)[1]) if weights else 1


def weigh(days, bill):
    return sum(day_weight(day, bill) for day in days)


def cut_up(days, flat):
    """Returns the days of each stretch."""
    stretches = [[]]
    for day in days:
        stretches[-1].append(day)
        if day in flat["interim"] and day != days[-1]:
            stretches.append([])
    return stretches


def with_interim(units, flat, days, bill):
    """Replaces all of an estimate but its last stretch with what was read."""
    *earlier, last = cut_up(days, flat)
    if flat["reading"] is not None or units is None:
        return units
    lived = {day for kind, _, own in flat["stays"] if kind == "tenant_id" for day in own} or set(days)
    rest = Fraction(units) * weigh(lived & set(last), bill) / weigh(lived, bill)
    return Fraction(nearest(100 * rest), 100) + (flat["interim"][earlier[-1][-1]] if earlier else 0)


def share_stretches(flat, units, cents, days, bill):
    """Returns the stretches of each stay."""
    stretches = cut_up(days, flat)
    marks = [0] + [flat["interim"][stretch[-1]] for stretch in stretches[:-1]] + [units]
    uses = [after - before for before, after in zip(marks, marks[1:])]
    shares = [[] for _ in flat["stays"]]
    for stretch, used, cost in zip(stretches, uses, split(cents, uses) if units else [0] * len(uses)):
        inside = [(at, kind, own & set(stretch)) for at, (kind, _, own) in enumerate(flat["stays"])]
        payers = [(at, own) for at, kind, own in inside if own and kind == "tenant_id"]
        payers = payers or [(at, own) for at, kind, own in inside if kind == "owner_id"]
        for (at, own), paid in zip(payers, split(cost, [weigh(own, bill) for _, own in payers])):
            shares[at].append({
                "first_day": str(stretch[0]), "last_day": str(stretch[-1]), "units": used,
                "is_estimated": flat["reading"] is None and stretch is stretches[-1],
                "stretch_cents": cost, "days": len(own), "variable_cents": paid,
            })
    return shares


def explanation(reason, unread, area, cap):
    cause = {
        "estimates_over_cap": f"Estimates would cover {float(unread):.2f} of {float(area):.2f} m², "
                              f"which is more than the cap of {float(cap):.2f}%",
        "nothing_to_compare": "A reading is missing, and no apartment that was read was lived in long enough "
                              "to estimate it from",
        "no_use": "The readings show no use at all",
    }.get(reason)
    return cause and f"{cause}, so the whole bill is divided by floor area."


def model(bill, days, flats):
    """Returns a statement's summary, apartments and charges."""
    flats = [{**flat, "reading": final_reading(flat, days)} for flat in flats]
    for flat in flats:
        stays = [
            ("tenant_id", tenant, {day for day in days if first <= day <= (last or day)})
            for first, last, tenant in sorted(flat["tenancies"])
        ]
        flat["lived"] = sum(len(own) for _, _, own in stays)
        flat["lived_weight"] = sum(weigh(own, bill) for _, _, own in stays)
        stays.append(("owner_id", flat["owner_id"], set(days).difference(*(own for _, _, own in stays))))
        flat["stays"] = [stay for stay in stays if stay[2]]

    areas = [flat["area"] for flat in flats]
    used, compared = zip(*(units_used(flat, flats) for flat in flats))
    used = [with_interim(units, flat, days, bill) for units, flat in zip(used, flats)]
    unread = sum(flat["area"] for flat in flats if flat["reading"] is None)
    if 100 * unread / sum(areas) > bill["estimate_cap_percent"]:
        reason = "estimates_over_cap"
    elif None in used:
        reason = "nothing_to_compare"
    else:
        reason = None if any(used) else "no_use"

    total = bill["total_cents"]
    fixed_part = total if reason else nearest(total * bill["fixed_percent"] / 100)
    variable_shares = [0] * len(flats) if reason else split(total - fixed_part, used)
    lines, charges = [], []
    for flat, units, others, fixed, variable in zip(
        flats, used, compared, split(fixed_part, areas), variable_shares
    ):
        lines.append({
            "apartment_id": flat["id"], "label": flat["label"], "area": flat["area"], "units": units,
            "is_estimated": flat["reading"] is None, "compared_with": others,
            "fixed_cents": fixed, "variable_cents": variable,
        })
        fixed_parts = split(fixed, [len(own) for _, _, own in flat["stays"]])
        shares = [[] for _ in fixed_parts] if reason else share_stretches(flat, units, variable, days, bill)
        for (kind, payer, own), by_area, stretches in zip(flat["stays"], fixed_parts, shares):
            by_use = sum(stretch["variable_cents"] for stretch in stretches)
            charges.append({
                "apartment_id": flat["id"], kind: payer, "days": len(own), "stretches": stretches,
                "fixed_cents": by_area, "variable_cents": by_use, "total_cents": by_area + by_use,
            })

    summary = {
        **bill, "fixed_cents": fixed_part, "variable_cents": total - fixed_part,
        "total_area": sum(areas), "estimated_area": unread,
        "total_units": None if reason else sum(used), "area_only_reason": reason,
        "explanation": explanation(reason, unread, sum(areas), bill["estimate_cap_percent"]),
    }
    return {"summary": summary, "apartments": lines, "charges": charges}


def ignored_readings(days, flats):
    """Returns what a preview adds to the statement."""
    ignored = []
    for flat in flats:
        for year, interim in flat["interim_by_year"].items():
            for day, units in interim.items():
                if year == days[-1].year and day not in days:
                    SEEN["outside the period"] += 1
                elif year != days[-1].year and day in days:
                    SEEN["under an earlier year" if year < days[-1].year else "under a later year"] += 1
                else:
                    continue
                ignored.append({"apartment_id": flat["id"], "year": year, "day": str(day), "units": units})
    ignored.sort(key=lambda entry: (entry["apartment_id"], entry["day"], entry["year"]))
    return {"ignored_readings": ignored[:200], "ignored_count": len(ignored)}


def own_charges(tenant, statements):
    """Returns what GET /my/charges should list."""
    own = [
        (statement, charge)
        for statement in statements for charge in statement["charges"]
        if charge.get("tenant_id") == tenant
    ]
    listed = []
    for number, (statement, charge) in enumerate(own, 1):
        [line] = [l for l in statement["apartments"] if l["apartment_id"] == charge["apartment_id"]]
        if statement["is_in_force"]:
            listed.insert(0, {
                "number": number, "building": statement["building"]["name"],
                **pick(statement, "issued_at", "year", "summary"),
                **pick(charge, "days", "stretches", *AMOUNTS),
                "apartment": pick(
                    line, "label", "area", "units", "is_estimated", "fixed_cents", "variable_cents"),
            })
    return listed


def vacancy_totals(year, owners, statements):
    """Returns what GET /vacancy-charges/:year should list."""
    totals = []
    for owner in owners:
        owed = [
            (statement["building"]["id"], charge)
            for statement in statements if statement["is_in_force"] and statement["year"] == year
            for charge in statement["charges"] if charge.get("owner_id") == owner["id"]
        ]
        if owed:
            totals.append({
                "owner_id": owner["id"], "name": owner["name"],
                "buildings": len({building for building, _ in owed}),
                "vacant_days": sum(charge["days"] for _, charge in owed),
                **{amount: sum(charge[amount] for _, charge in owed) for amount in AMOUNTS},
            })
    return totals


def hundredths(low, high):
    return Fraction(random.randint(100 * low, 100 * high), 100)


def long_lets(periods, tenants):
    """Moves fall on and around the ends of each period, as well as inside it."""
    moves = set()
    for days in periods:
        edges = {days[0] + timedelta(at) for at in (-400, -1, 0, 1, len(days) - 1, len(days))}
        moves.update(random.sample(sorted(edges | set(random.choices(days, k=4))), random.randint(1, 4)))
    moves = sorted(moves)
    lasts = [move - timedelta(1) for move in moves[1:]] + [None]
    return [(first, last, random.choice(tenants)) for first, last in zip(moves, lasts) if random.random() < 0.7]


def brief_lets(periods, tenants):
    """Stays of a few weeks are comparable by their days, however different their seasons are."""
    stays = [days[random.randrange(len(days)):][:random.randint(15, 30)] for days in periods]
    return [(stay[0], stay[-1], random.choice(tenants)) for stay in stays]


def add_flat(building, label, periods, owners, tenants, lets):
    area = random.choice([Fraction(50), Fraction(60), hundredths(20, 200), hundredths(1, 10_000)])
    flat = call("POST", f"/buildings/{building['id']}/apartments",
                {"owner_id": random.choice(owners)["id"], "label": label, "area": area})
    flat["tenancies"] = lets(periods, tenants)
    random.shuffle(flat["tenancies"])
    for first, last, tenant in flat["tenancies"]:
        call("POST", f"/apartments/{flat['id']}/tenancies",
             {"tenant_id": tenant, "first_day": str(first), "last_day": last and str(last)})
    return flat


def random_interim(flat, days):
    """Returns readings by day: at moves, on and around the period's ends, and anywhere in it."""
    near = {days[0] + timedelta(at) for at in (-1, 0, len(days) - 2, len(days) - 1, len(days))}
    for first, last, _ in flat["tenancies"]:
        near |= {first - timedelta(1), last or first}
    chance, year = random.choice([0, 0.3, 0.9]), days[-1].year
    chosen = [
        day for day in sorted(near | set(random.choices(days, k=2)))
        if day.year in (year - 1, year) and random.random() < chance
    ]
    most = Fraction(random.choice([0, 3000])) if flat["reading"] is None else flat["reading"]
    amounts = [random.choice([0, most, Fraction(random.randint(0, int(100 * most)), 100)]) for _ in chosen]
    return dict(zip(chosen, sorted(amounts)))


def read_meters(flats, days):
    year = days[-1].year
    for flat in flats:
        path = f"/apartments/{flat['id']}/readings/{year}"
        for day in flat.setdefault("interim_by_year", {}).get(year, []):
            call("DELETE", f"{path}/{day}")

        flat["reading"] = random.choice([None, Fraction(0), Fraction(100), hundredths(0, 10_000_000)])
        call("PUT", path, {"units": flat["reading"] or 0})
        if flat["reading"] is None:
            call("DELETE", path)

        flat["interim"] = flat["interim_by_year"][year] = random_interim(flat, days)
        for day in random.sample(list(flat["interim"]), len(flat["interim"])):
            call("PUT", f"{path}/{day}", {"units": flat["interim"][day]})


def sell_one(flats, owners):
    flat = random.choice(flats)
    changes = {"owner_id": random.choice(owners)["id"], "label": flat["label"] + "'", "area": hundredths(20, 200)}
    call("PUT", f"/apartments/{flat['id']}", changes)
    flat.update(changes)


def random_bill(days):
    return {
        "first_day": str(days[0]),
        "last_day": str(days[-1]),
        "total_cents": random.choice([0, 1, 7, random.randrange(10**7), 10**11]),
        "fixed_percent": random.choice([0, 30, 100, hundredths(0, 100)]),
        "estimate_cap_percent": random.choice([0, 25, 50, 100, 100]),
        "month_weights": random.choice([
            None, [7] * 12, random.choices([1, 1000], k=12), random.choices(range(1, 1001), k=12),
        ]),
    }


def random_periods():
    """Returns the days of periods that end in different years. Some start in the year before."""
    periods = []
    for year in sorted(random.sample(YEARS, random.randint(1, 2))):
        last_day = date(year, 1, 1) + timedelta(random.choice([0, 364, random.randrange(365)]))
        days = [last_day - timedelta(back) for back in reversed(range(random.choice([1, 90, 365, 366])))]
        periods.append([day for day in days if not periods or day > periods[-1][-1]])
    return periods


def bill_building(name, owners, tenants, lets):
    """Returns the model of each statement that was issued, in order."""
    building = call("POST", "/buildings", {"name": name})
    periods = random_periods()
    flats = [add_flat(building, str(at), periods, owners, tenants, lets) for at in range(random.randint(1, 8))]
    statements = []
    for days in random.sample(periods, len(periods)):
        bill_id = call("POST", f"/buildings/{building['id']}/bills", random_bill(days))["id"]
        for is_in_force in random.choice([[True], [True], [False], [False, True], [False, False, True]]):
            bill = random_bill(days)
            call("PUT", f"/bills/{bill_id}", bill)
            read_meters(flats, days)
            expected = model(bill, days, flats)
            expect_equal(call("GET", f"/bills/{bill_id}/preview"), {**expected, **ignored_readings(days, flats)})

            issued = call("POST", f"/bills/{bill_id}/statements")
            statements.append({
                **expected, **pick(issued, "id", "issued_at"),
                "building": building, "year": days[-1].year, "is_in_force": is_in_force,
            })
            if not is_in_force:
                call("POST", f"/statements/{issued['id']}/withdraw")
            if random.random() < 0.3:
                sell_one(flats, owners)
    return statements


def is_let(statement, line):
    return any("tenant_id" in c for c in statement["charges"] if c["apartment_id"] == line["apartment_id"])


def expect_equal(actual, expected):
    assert actual == expected, f"\nthe server: {actual}\nthe model:  {expected}"


def all_pages(path, limit, **options):
    page = call("GET", f"{path}?limit={limit}", **options)
    items = page["items"]
    while page.get("next"):
        page = call("GET", f"{path}?limit={limit}&after={page['next']}", **options)
        items += page["items"]
    return items


def check_lists(owners, tokens, statements):
    for tenant, token in tokens.items():
        expect_equal(all_pages("/my/charges", 50, token=token), own_charges(tenant, statements))
    for year in range(YEARS[0] - 1, YEARS[-1] + 2):
        expect_equal(all_pages(f"/vacancy-charges/{year}", 2), vacancy_totals(year, owners, statements))


random.seed(1)
with server():
    # Two owners have the same name. The last owner and the last tenant are never charged.
    owners = [call("POST", "/owners", {"name": name}) for name in "AABC"]
    tenants = [call("POST", "/accounts", {"name": name, "role": "tenant"})["id"] for name in "DEFG"]
    tokens = {tenant: call("POST", f"/accounts/{tenant}/token")["token"] for tenant in tenants}

    statements = []
    for at in range(190):
        lets = long_lets if at < 150 else brief_lets
        statements += bill_building(f"House {at % 100}", owners[:-1], tenants[:-1], lets)
        if at % 25 == 0:
            check_lists(owners, tokens, statements)

    check_lists(owners, tokens, statements)
    for statement in statements:
        shown, parts = call("GET", f"/statements/{statement['id']}"), ["summary", "apartments", "charges"]
        expect_equal(pick(shown, *parts), pick(statement, *parts))
        expect_equal(shown["withdrawn_at"] is None, statement["is_in_force"])

    assert len(SEEN) == 6, f"readings should stand in and be ignored each way, and estimates be held back and not: {SEEN}"

    kinds = Counter((each["summary"]["area_only_reason"], each["is_in_force"]) for each in statements)
    assert len(kinds) == 8, f"each way of dividing a bill should come up, in force and not: {kinds}"

    sources = Counter(
        (is_let(statement, line), len(line["compared_with"]))
        for statement in statements for line in statement["apartments"] if line["is_estimated"]
    )
    assert len(sources) == 8, f"let and empty apartments should each have 0 to 3 comparables: {sources}"

    shares = Counter(
        ("tenant_id" in charge, stretch["is_estimated"], stretch["variable_cents"] > 0)
        for statement in statements for charge in statement["charges"] if len(charge["stretches"]) > 1
        for stretch in charge["stretches"]
    )
    assert len(shares) == 8, f"tenants and owners should have read and estimated stretches, free and not: {shares}"
