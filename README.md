# Heat cost apportionment

This is an HTTP service that divides a building's yearly heating bill among its tenants and owners, to the cent. Managers keep the records and issue statements, meter readers submit readings, and tenants see their own charges. It keeps its data in Postgres.

## How a bill is divided
The manager chooses a fixed part of the bill, which is divided by floor area. An apartment's tenants pay that for their days, and its owner pays for the vacant days. The rest is divided by metered use.

Each meter is read for the year, and may also have *interim readings*, usually when someone moves. Those cut the year into *stretches*. The tenants of a stretch share its use by their days, and the owner pays only for a stretch that had no tenant. A bill can have *month weights*, so that a winter day counts for more than a summer one.

A missing reading is estimated from up to three *comparables*, which are similar apartments that were read. If estimates would cover more floor area than the manager's cap allows, the whole bill is divided by area, and the statement says why. The same happens if there's nothing to estimate from, or no use at all.

[REFERENCE.md](REFERENCE.md) has the exact steps and every route, and [NOTES.md](NOTES.md) has the rules.

## Issue a first statement
You need Stet, Postgres 14 or later, curl and openssl. Run all of these commands in one terminal, in this folder. The first ones start the server in the background, and wait until it's up. `ADMIN_TOKEN` signs you in as the first manager.

    export ADMIN_TOKEN=$(openssl rand -hex 16)
    stet run > heat.log 2>&1 &
    server=$! url=127.0.0.1:${PORT:-8080}
    curl -s --retry 300 --retry-delay 1 --retry-connrefused "$url/healthz"; echo
    api() { curl -s -X "$1" "$url$2" -H "Authorization: Bearer $ADMIN_TOKEN" ${3:+--json "$3"}; echo; }

Unless `DATABASE_URL` is set, `stet run` starts a database of its own, and heat.log says which folder to remove to empty it again. The ids below are those of an empty database. Olga owns one apartment, and Ann has rented it since 15 March. Its bill is 1,000.00.

    api POST /owners '{"name": "Olga"}'
    api POST /buildings '{"name": "Elm"}'
    api POST /buildings/1/apartments '{"owner_id": 1, "label": "A", "area": 50}'
    api POST /accounts '{"name": "Ann", "role": "tenant"}'
    api POST /apartments/1/tenancies '{"tenant_id": 2, "first_day": "2026-03-15"}'
    api PUT /apartments/1/readings/2026 '{"units": 1200.5}'
    api POST /buildings/1/bills '{"first_day": "2026-01-01", "last_day": "2026-12-31",
      "total_cents": 100000, "fixed_percent": 30, "estimate_cap_percent": 25}'
    api GET /bills/1/preview
    api POST /bills/1/statements
    api GET /statements/1
    api GET /vacancy-charges/2026
    api POST /accounts/2/token

Ann owes 940.00, and Olga owes 60.00 for 73 vacant days. The last call makes the token that Ann needs for `GET /my/charges`.

The next year, Ann leaves on 30 April, and Bob comes on 1 October. The meter is read on her last day, on the day before his first, and for the year. Each reading counts from the start of the billing period.

    api PUT /tenancies/1 '{"tenant_id": 2, "first_day": "2026-03-15", "last_day": "2027-04-30"}'
    api PUT /apartments/1/readings/2027/2027-04-30 '{"units": 600}'
    api POST /accounts '{"name": "Bob", "role": "tenant"}'
    api POST /apartments/1/tenancies '{"tenant_id": 3, "first_day": "2027-10-01"}'
    api PUT /apartments/1/readings/2027/2027-09-30 '{"units": 640}'
    api PUT /apartments/1/readings/2027 '{"units": 1000}'
    api POST /buildings/1/bills '{"first_day": "2027-01-01", "last_day": "2027-12-31",
      "total_cents": 100000, "fixed_percent": 30, "estimate_cap_percent": 25,
      "month_weights": [170, 150, 130, 80, 40, 14, 13, 13, 30, 80, 120, 160]}'
    api POST /bills/2/statements
    api GET /statements/2

For use, Ann owes 420.00, Bob 252.00 and Olga 28.00. This stops the server:

    kill $server

For real use, run `stet build`, and start tmp/main with `ADMIN_TOKEN` and `DATABASE_URL` set. The token needs at least 16 bytes. The server makes its own tables, and listens on `HOST` and `PORT`, which default to 127.0.0.1 and 8080.

## Before you issue a statement
A statement can only be withdrawn and issued again, so look at its preview first, with these limits in mind.

- **A reading with the wrong year or day is accepted, and then ignored.** A bill's year is that of its last day, so for July 2026 to June 2027, a move on 31 October 2026 is filed under 2027. Check the preview's `ignored_readings`. If one is a mistake, send it again correctly, and delete the wrong one.
- **A reading counts to the end of its day.** One that's dated on the day of moving in gives the new tenant all of the vacancy's heating, so date it the day before. Without that reading, tenants pay for the vacancy's heating too.
- **An estimate can be too low, and the neighbors then pay the difference.** An apartment that was let briefly can come out below an empty one, and a winter tenant can be estimated from summer lets, even at zero. Reading the meter avoids both.
- **An apartment has no dates.** It's on any year's bill that's issued after it was added, and counts as vacant if it had no tenancy. Its owner and area are those on record at that moment, so a buyer pays for vacancies from before the sale.
- **Readings and statements for the future are accepted.** A tenancy that's still running is taken to last to the end of the period.
- **A building can't move from July–June to calendar years without leaving days unbilled,** since only one of its bills can end in each year.
- **A manager can make a colleague's token, and act in that name even after being shut out.** So `issued_by` only says whose token was used. When you shut a manager out, replace every token that they could have made.

## What's proved, and what's only tested
### Proved
These hold for the figures of every preview or statement that `sheet.draw_up` finishes working out. Each ends with the name of its claim in src/sheet_rules.stet.

The bill:
- The fixed and variable parts add up to the bill exactly, and so do the charges. None is negative (`adds_up_to`).
- The bill goes by area exactly when one of the three reasons applies, and the summary then gives the first that does, with an explanation. Otherwise the fixed part is the manager's percentage (`goes_by_area_with_reason`).
- The summary repeats the bill's own figures (`repeats`).
- The apartments' shares add up, each is within a cent of its exact proportion, and leftover cents go where REFERENCE.md says (`follows_area_and_use`). A charge comes from several such divisions, so it can be a few cents from exact.

Readings and estimates:
- Each apartment has one line, with its own area (`has_line_for_each`).
- If a meter was read for the year or on the period's last day, none of its use is estimated (`estimates_no_read_meter`).
- Each line has its reading, or else the estimate and comparables that REFERENCE.md describes. No comparable was lived in for less than half as many days, and for each square meter an estimate is at most twice their highest reading. An empty apartment is estimated only from other empty ones, and for each square meter within the range of their readings, if any was read. These limits allow for rounding, and apply before interim readings replace part of the estimate (`has_right_uses`).
- Month weights never change an apartment's comparables, or their order (`weights_change_no_comparables`).

Who pays:
- An apartment's charges add up to its share. They go to its own tenants for exactly the days of their tenancies, and to its owner for the rest (`charges_right_payers`).
- No day is charged twice or left out. An owner pays for use only in stretches with no tenant, and only the owner pays for an apartment that stood empty (`wrongs_nobody`).
- If the bill goes by use, an apartment's stretches add up to its use and its variable share, and each charge pays for just those that it shares in. Otherwise there are none (`shares_use_by_stretch`).
- If the bill goes by use, and the meter was read on the day before a tenant's first and on their last, they pay for just the use between those readings, and nobody else does (`honors_meters`).

The proofs start from the records that `draw_up` is given. They rely on the database to keep tenancies from overlapping and readings from falling. That the apartments come in order of id is checked on every call.

### Checked by the database at every write
- A statement's lines and charges add up, in amounts, areas, units and days. One that's over the cap has no variable part, and says why.
- A statement can only be withdrawn. While it's in force, its bill and its building's readings for that year can't change, even if another program tries just as it's issued.
- An apartment's readings for a year never fall, even if two arrive at once.
- A bill has at most one statement in force, and neither a building's bills nor an apartment's tenancies overlap.

### Only tested
- Loading the records, saving and showing the results, the explanation's words, ignored readings, a tenant's own list and the vacancy totals are only tested. test/model.py compares them with a slow model, on random buildings.
- So is who may see and do what, and who is named for a reading. src/privacy.tests checks that hidden data changes no reply to a tenant or a meter reader. It tries the routes for interim readings in only a few forms, and doesn't compare how long replies take.
- So are races, retries and crashes, including a token that ends during a request, which is tried on every route.
- So are the largest inputs. A tenant's largest page takes about a second, and the largest statement, of 366,000 charges, takes about 25 seconds. If 13 or more changes wait for it at once, they hold up other callers too, unless `SQL_POOL` is raised from 16.
