# Heat cost apportionment

An HTTP service on Postgres that divides a building's heating bill among its apartments, to the cent. Managers keep the records and issue statements, meter readers submit readings, and tenants see their own charges. NOTES.md has the rules and the open questions.

## Running it
It needs Postgres 14 or later, and makes its own tables in the database that DATABASE_URL names.

    stet build
    export ADMIN_TOKEN=$(openssl rand -hex 16)    # signs in as the first manager
    DATABASE_URL=postgres://app@localhost/heat tmp/main

It listens on HOST and PORT, which default to 127.0.0.1 and 8080. On an empty database, this issues a first statement:

    api() { curl -s -X "$1" "127.0.0.1:8080$2" -H "Authorization: Bearer $ADMIN_TOKEN" ${3:+--json "$3"}; echo; }
    api POST /owners '{"name": "Olga"}'
    api POST /buildings '{"name": "Elm"}'
    api POST /buildings/1/apartments '{"owner_id": 1, "label": "A", "area": 50}'
    api POST /accounts '{"name": "Ann", "role": "tenant"}'
    api POST /apartments/1/tenancies '{"tenant_id": 2, "first_day": "2026-03-15"}'
    api PUT /apartments/1/readings/2026 '{"units": 1200.5}'
    api POST /buildings/1/bills '{"first_day": "2026-01-01", "last_day": "2026-12-31",
      "total_cents": 100000, "fixed_percent": 30, "estimate_cap_percent": 25}'
    api POST /bills/1/statements
    api GET /statements/1           # Ann owes 940.00, and Olga 60.00 for 73 vacant days
    api GET /vacancy-charges/2026
    api POST /accounts/2/token      # Ann's token, for GET /my/charges

### A move, from start to end
Going on from there, Ann leaves on 30 April 2027, and Bob comes on 1 October. The meter is read on her last day, on the day before his first, and for the year. Each reading counts from the start of the billing period.

    api PUT /tenancies/1 '{"tenant_id": 2, "first_day": "2026-03-15", "last_day": "2027-04-30"}'
    api PUT /apartments/1/readings/2027/2027-04-30 '{"units": 600}'
    api POST /accounts '{"name": "Bob", "role": "tenant"}'
    api POST /apartments/1/tenancies '{"tenant_id": 3, "first_day": "2027-10-01"}'
    api PUT /apartments/1/readings/2027/2027-09-30 '{"units": 640}'
    api PUT /apartments/1/readings/2027 '{"units": 1000}'
    api POST /buildings/1/bills '{"first_day": "2027-01-01", "last_day": "2027-12-31",
      "total_cents": 100000, "fixed_percent": 30, "estimate_cap_percent": 25,
      "month_weights": [170, 150, 130, 80, 40, 14, 13, 13, 30, 80, 120, 160]}'
    api POST /bills/2/statements
    api GET /statements/2           # For use, Ann owes 420.00, Bob 252.00 and Olga 28.00

The weights matter where a reading is missing. With neither interim reading, Ann would owe 416.85 for use and Bob 283.15.

### Before you issue a statement
**Check the preview's `ignored_readings`.** A meter reader can't see a bill's period, so an interim reading with the wrong year or day is accepted, and the bill then ignores it. For a bill from July 2026 to June 2027, a move on 31 October 2026 has to be filed under 2027.

The list has each interim reading of the building that's filed under the bill's year and dated outside its period, or filed under another year and dated inside it. An entry has `apartment_id`, `year`, `day` and `units`. It gives the first 200, by apartment id, then day, then year, and `ignored_count` says how many there are in all. Both are there even if the bill goes by area. If one was a mistake, send it again with the right year and day, or as the year's reading, and delete the wrong one.

## How a bill is divided
1. `fixed_percent` of the bill, to the nearest cent, is divided by floor area. The rest is divided by use.
2. If the year's reading is missing, an interim reading on the period's last day stands in for it, and the apartment counts as read in every step. Otherwise a missing reading is estimated from up to three apartments in the building that were read. A year's reading can't tell on which days the heat was used, so only some apartments are comparable:
   - If the apartment had a tenant in the period, it's those that were lived in for at least half as many days. Exactly half is enough. The nearest in days lived in are taken, then in floor area, then the lowest id. Month weights play no part in that choice. The estimate is their combined use for each square meter and unit of lived weight, times this apartment's area and lived weight. An apartment's lived weight is what its lived days weigh together (step 5), so without `month_weights` it's their number. For each square meter, the estimate stops at twice the highest of their readings, which it could only pass if they were lived in during warmer months. If no apartment is comparable, it has no estimate.
   - If it had no tenant on any day, it's those that had none either. The nearest in floor area are taken, then the lowest id. The estimate is their combined use for each square meter, times this apartment's area. If there's none, the estimate is zero, and the bill can still go by use.

   For example, beside neighbors of the same size who were let all year and read 1,000, the weights in the move above give 530 for a tenant from January to April, and 110 for one from May to September. Without weights, those are 328.77 and 419.18.

   An estimate is to the nearest hundredth, with a half rounded up, and `compared_with` names its apartments, nearest first. Both kinds count toward the cap.

   If the apartment has interim readings, only its last stretch (step 5) is estimated. That's the estimate above, times the weight of its lived days in that stretch, over the weight of all its lived days, rounded in the same way. If it had no tenant, every day counts. Its `units` is that plus the use of its earlier stretches. It still counts wholly toward the cap, and is nobody's comparable.

   **A limit:** an apartment that had a tenant is estimated only for its lived days, so one that was let briefly can come out below an empty one, and the others then carry its heating. Beside two that were let all year and read 1,000 and 1,200, and an empty one that read 300, all of one size, it's 300 if it stood empty and 3.01 if it was let for a day, on a bill without weights. Reading its meter avoids that.

   **Another limit:** comparables are chosen by their number of days, whatever the season, so a winter tenant can be estimated from summer lets, even at zero. Beside neighbors who came for May to September and read 110, a tenant from January to April stops at 220, where the weights alone would give 530. If those read 0, the estimate is 0. The others then carry that apartment's heating. Reading its meter avoids that too.
3. The whole bill is divided by area if the unread apartments have more than `estimate_cap_percent` of it (`estimates_over_cap`), if one that had a tenant has nothing to estimate from (`nothing_to_compare`), or if all use is zero (`no_use`). The statement has that `area_only_reason`, and an `explanation` in words.
4. An apartment's fixed share is divided by days, with the vacant days going to its owner.
5. Interim readings cut an apartment's period into stretches. Those outside the period are ignored, and one on its last day makes no cut. Its variable share is divided among its stretches by their use. A stretch's tenants divide its cents by the weight of their days in it, and the owner pays only for a stretch that had no tenant on any day. A day weighs its month's weight divided by that month's days, and without `month_weights` all days weigh the same.
6. In each division, shares are rounded down, and the leftover cents go to the largest remainders. A tie goes to the lower apartment id, or within an apartment to the earlier stretch or tenancy, with the owner last.

There's one charge for each tenancy, and one for an apartment's vacant days. Each lists the `stretches` that it shares in, even for nothing, in order of date. An entry has the stretch's `first_day`, `last_day`, `units`, `is_estimated` and `stretch_cents`, and this charge's own `days` and `variable_cents` in it. The list is empty if the bill went by area, and on statements from before there were stretches.

## Routes
Send `Authorization: Bearer TOKEN`. Money is in whole cents. Areas (m²), units and percentages have up to two decimals, and a first and a last day are both included. A list has `items`, and a `next` to pass as `?after=`. A write that's repeated with the same `Idempotency-Key` header is done once, apart from making a token. A failure has an `error`, and often a `code` or a `field`.

| Who | Route | Body, or what it does |
|-|-|-|
| Manager | `POST`, `GET /accounts` | `name`, `role` (`tenant`, `reader` or `manager`) |
| Manager | `POST`, `DELETE /accounts/:id/token` | Replaces the account's token, which is shown once, or revokes it. The admin's can only be changed by setting ADMIN_TOKEN |
| Manager | `POST`, `GET /owners` and `/buildings` | `name`. Readers may list buildings too |
| Manager | `POST`, `GET /buildings/:id/apartments`; `PUT`, `DELETE /apartments/:id` | `owner_id`, `label`, `area` |
| Manager | `POST`, `GET /apartments/:id/tenancies`; `PUT`, `DELETE /tenancies/:id` | `tenant_id`, `first_day`, and `last_day` once it's known |
| Reader, manager | `PUT`, `DELETE /apartments/:id/readings/:year` | `units`: how much was used in that year's billing period, and not a running count |
| Reader, manager | `PUT`, `DELETE /apartments/:id/readings/:year/:day` | `units`: the use from the start of that year's billing period to the end of `day`, which is in that year or the one before. A write of either kind that would make the year's readings fall gets 409, `readings_out_of_order` |
| Reader, manager | `GET /buildings/:id/readings/:year` | Each apartment, with its reading or null, and its `interim` readings in order of date. Each reading of either kind has `submitted_at`, and for a manager `read_by`. Both are null for an interim reading from before they were recorded. Replacing a reading updates both, and a deleted or replaced reading leaves no history |
| Manager | `POST`, `GET /buildings/:id/bills`; `PUT`, `DELETE /bills/:id` | `first_day`, `last_day`, `total_cents`, `fixed_percent`, `estimate_cap_percent`, and optionally `month_weights`: twelve whole numbers from 1 to 1,000, January first. A bill's year is that of its last day |
| Manager | `GET /bills/:id/preview` | What the statement would say now, with `ignored_readings` and `ignored_count` |
| Manager | `POST`, `GET /bills/:id/statements` | Issues the statement, or lists those issued |
| Manager | `GET /statements/:id` | Its summary, apartments and charges |
| Manager | `POST /statements/:id/withdraw` | Cancels its charges, so that the bill can be corrected and issued again |
| Manager | `GET /vacancy-charges/:year` | Each owner's total, across buildings |
| Tenant | `GET /my/charges` | Their own charges, newest first, each with its `number` among theirs and the figures behind it |
| Anyone | `GET /healthz` | Whether the server is up |

## What's proved, and what isn't
**Proved,** of the figures that `sheet.draw_up` works out for a preview or a statement, whenever it finishes.

The bill:
- The fixed and variable parts, the apartments' shares and the charges each add up to the bill exactly, and none is negative.
- The bill goes by area exactly when one of step 3's reasons applies, and the summary then gives the first that does, with an explanation. Otherwise the fixed part is the manager's percentage. The summary repeats the bill's own figures.
- In each division, every share is within a cent of its exact proportion, and each leftover cent goes where step 6 says. A charge comes out of several divisions, so its total can be a few cents from exact.

Readings and estimates:
- Each apartment has one line, with its own area.
- If an apartment has the year's reading, or an interim reading on the period's last day, its line has that use (the year's, if it has both). None of it is estimated, and it doesn't count toward the cap.
- An estimate is just what step 2 says, to the nearest hundredth, and names its comparables, nearest first. Month weights never change which those are, or their order.
- No comparable was lived in for less than half as many days as the apartment itself.
- For each square meter, an estimate is never more than twice its comparables' highest reading. Without month weights it goes by plain days, and this limit never lowers it.
- An apartment that stood empty throughout is estimated only from others that did. If any of those was read, then for each square meter the estimate is between their lowest and highest readings.

The limits in those last two rules allow for rounding, and are on the estimate for the whole period. Interim readings then replace part of that, so the `units` on a statement can be outside them.

Who pays:
- An apartment's charges go to its own tenants, each for exactly the days of their tenancy, and to its own owner for all the other days. If it stood empty throughout, only its owner is charged.
- An owner pays for use only in stretches that had no tenant on any day. So a stretch's tenants also pay for the heating on its vacant days.
- If the bill goes by use, an apartment's stretches are just those of step 5. They add up to its use and its variable share, and none is negative. Each charge lists exactly those that it shares in, and pays for use through them alone. If the bill goes by area, it lists none.
- If the bill goes by use, and the meter was read on the day before a tenant's first and on their last, they pay for all the use between those readings and for no other. None of it is estimated, and nobody else is charged for a stretch with any of their days. For a tenant who was there when the period began, the first reading is zero. For one who was there on its last day, the second is the year's reading, or the one that stands in for it.

Those proofs start from the records that `draw_up` is given, and end at what it returns. They rely on the database to keep tenancies from overlapping and readings from falling. That the apartments come in order of id is checked on every call.

**Checked by the database at every write,** whichever route makes it:
- A statement's lines add up to its amounts, areas and units. Each line's charges add up to that line, and their days to the period.
- A statement that's over the cap has no variable part, and says why.
- A statement can only be withdrawn. No line or charge can be changed, deleted or added later.
- While it's in force, its bill, with its weights, and its building's readings of both kinds for that year can't change. A reading that's saved just as the statement is issued is either on it or refused, even if another program saves it.
- An apartment's readings for a year never fall, even if two arrive at once.
- A bill has one statement in force, and neither a building's bills nor an apartment's tenancies overlap.

**Only tested:**
- Loading the right records, with the tenancies and interim readings in order of date, saving and showing what `draw_up` returns, the explanation's words, a preview's ignored readings, a tenant's own list and the vacancy totals. test/model.py compares all of those with a slow model, on random buildings over three years, with sales and withdrawals.
- Who is named for a reading, and who may see and do what. src/privacy.tests also runs the server twice, with different hidden data, and compares what a tenant or a meter reader gets back from each route. It tries the two routes for interim readings only in a few forms, and doesn't compare how long a reply takes. NOTES.md says what each of them is allowed to learn.
- Races, retries and crashes. That includes a statement showing its records as they were at one moment, a tenant's numbers staying the same, and a token ending for requests that are under way, which is tried on every route. test/busy.py issues a large statement while another building is being read.
- The largest statement. test/largest.py issues one of 366,000 charges and as many stretches, which takes about 25 seconds, and test/stalled.py issues one on a server that stalls. Changes that wait for a statement each hold a database connection, so 13 or more of them at once hold up other callers until it's saved, unless SQL_POOL is raised from 16.
- The largest page of a tenant's charges. test/largest_tenant_page.py reads one of 200 charges with 366 stretches each, which takes about a second.
