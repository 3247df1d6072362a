# Reference
README.md says what the program is for and how to run it. This page has the details: every route, and the exact way that a bill is divided.

## Routes
Send `Authorization: Bearer TOKEN`. Money is in whole cents. Areas (m²), units and percentages have up to two decimals, and a first and a last day are both included. A list has `items`, and a `next` to pass as `?after=`. A write that's repeated with the same `Idempotency-Key` header is done once, apart from making a token. A failure has an `error`, and often a `code` or a `field`.

| Who | Route | Body, or what it does |
|-|-|-|
| Manager | `POST`, `GET /accounts` | `name`, `role` (`tenant`, `reader` or `manager`) |
| Manager | `POST`, `DELETE /accounts/:id/token` | Replaces the account's token, which is shown once, or revokes it. The admin's can only be changed by setting ADMIN_TOKEN |
| Manager | `POST`, `GET /owners` and `/buildings` | `name`. Readers may list buildings too |
| Manager | `POST`, `GET /buildings/:id/apartments`; `PUT`, `DELETE /apartments/:id` | `owner_id`, `label`, `area` |
| Manager | `POST`, `GET /apartments/:id/tenancies`; `PUT`, `DELETE /tenancies/:id` | `tenant_id`, `first_day`, and `last_day` once it's known |
| Reader, manager | `PUT`, `DELETE /apartments/:id/readings/:year` | `units`: how much was used in that year's billing period, and not a running count |
| Reader, manager | `PUT`, `DELETE /apartments/:id/readings/:year/:day` | `units`: the use from the start of that year's billing period to the end of `day`, which is in that year or the one before. A write of either kind that would make the year's readings fall gets 409, `readings_out_of_order` |
| Reader, manager | `GET /buildings/:id/readings/:year` | Each apartment, with its reading or null, and its `interim` readings in order of date. Each reading of either kind has `submitted_at`, and for a manager `read_by`. Both are null for an interim reading from before they were recorded. Replacing a reading updates both, and a deleted or replaced reading leaves no history |
| Manager | `POST`, `GET /buildings/:id/bills`; `PUT`, `DELETE /bills/:id` | `first_day`, `last_day`, `total_cents`, `fixed_percent`, `estimate_cap_percent`, and optionally `month_weights`: twelve whole numbers from 1 to 1,000, January first. A bill's year is that of its last day |
| Manager | `GET /bills/:id/preview` | What the statement would say now, with `ignored_readings` and `ignored_count` |
| Manager | `POST`, `GET /bills/:id/statements` | Issues the statement, or lists those issued |
| Manager | `GET /statements/:id` | Its summary, apartments and charges |
| Manager | `POST /statements/:id/withdraw` | Cancels its charges, so that the bill can be corrected and issued again |
| Manager | `GET /vacancy-charges/:year` | Each owner's total, across buildings |
| Tenant | `GET /my/charges` | Their own charges, newest first, each with its `number` among theirs and the figures behind it |
| Anyone | `GET /healthz` | Whether the server is up |

### Ignored readings
A preview's `ignored_readings` has each interim reading of the building that's filed under the bill's year and dated outside its period, or filed under another year and dated inside it. An entry has `apartment_id`, `year`, `day` and `units`. It gives the first 200, by apartment id, then day, then year, and `ignored_count` says how many there are in all. Both are there even if the bill goes by area.

## How a bill is divided
An apartment's interim readings cut its period into *stretches*, each of which runs from one reading to the next. A day *weighs* its month's weight divided by that month's days, and without `month_weights` all days weigh the same.

1. `fixed_percent` of the bill, to the nearest cent, is divided by floor area. The rest is divided by use.
2. If the year's reading is missing, an interim reading on the period's last day stands in for it, and the apartment counts as read in every step. Otherwise a missing reading is estimated from up to three apartments in the building that were read. A year's reading can't tell on which days the heat was used, so only some apartments are comparable:
   - If the apartment had a tenant in the period, it's those that were lived in for at least half as many days. Exactly half is enough. The nearest in days lived in are taken, then in floor area, then the lowest id. Month weights play no part in that choice. The estimate is their combined use for each square meter and unit of lived weight, times this apartment's area and lived weight. An apartment's lived weight is what its lived days weigh together, so without `month_weights` it's their number. For each square meter, the estimate stops at twice the highest of their readings, which it could only pass if they were lived in during warmer months. If no apartment is comparable, it has no estimate.
   - If it had no tenant on any day, it's those that had none either. The nearest in floor area are taken, then the lowest id. The estimate is their combined use for each square meter, times this apartment's area. If there's none, the estimate is zero, and the bill can still go by use.

   For example, beside neighbors of the same size who were let all year and read 1,000, the month weights in README.md's example give 530 for a tenant from January to April, and 110 for one from May to September. Without weights, those are 328.77 and 419.18.

   An estimate is to the nearest hundredth, with a half rounded up, and `compared_with` names its apartments, nearest first. Both kinds count toward the cap.

   If the apartment has interim readings, only its last stretch is estimated. That's the estimate above, times the weight of its lived days in that stretch, over the weight of all its lived days, rounded in the same way. If it had no tenant, every day counts. Its `units` is that plus the use of its earlier stretches. It still counts wholly toward the cap, and is nobody's comparable.

   An apartment that had a tenant is estimated only for its lived days, so one that was let briefly can come out below an empty one, and the others then carry its heating. Beside two that were let all year and read 1,000 and 1,200, and an empty one that read 300, all of one size, it's 300 if it stood empty and 3.01 if it was let for a day, on a bill without weights.

   Comparables are chosen by their number of days, whatever the season, so a winter tenant can be estimated from summer lets, even at zero. Beside neighbors who came for May to September and read 110, a tenant from January to April stops at 220, where the weights alone would give 530. If those read 0, the estimate is 0. The others then carry that apartment's heating.
3. The whole bill is divided by area if the unread apartments have more than `estimate_cap_percent` of it (`estimates_over_cap`), if one that had a tenant has nothing to estimate from (`nothing_to_compare`), or if all use is zero (`no_use`). The statement has that `area_only_reason`, and an `explanation` in words.
4. An apartment's fixed share is divided by days, with the vacant days going to its owner.
5. Interim readings outside the period are ignored, and one on its last day makes no cut. An apartment's variable share is divided among its stretches by their use. A stretch's tenants divide its cents by the weight of their days in it, and the owner pays only for a stretch that had no tenant on any day.
6. In each division, shares are rounded down, and the leftover cents go to the largest remainders. A tie goes to the lower apartment id, or within an apartment to the earlier stretch or tenancy, with the owner last.

There's one charge for each tenancy, and one for an apartment's vacant days. Each lists the `stretches` that it shares in, even for nothing, in order of date. An entry has the stretch's `first_day`, `last_day`, `units`, `is_estimated` and `stretch_cents`, and this charge's own `days` and `variable_cents` in it. The list is empty if the bill went by area, and on statements from before there were stretches.
