# Notes

## Open questions about the spec
Each has the answer that the program gives today.

1. **Who pays for metered use in an apartment that was empty for part of the period?** The spec
   gives the owner only the fixed charge, so the tenants share all of the use, by their days. No
   reading is taken at a move, so someone who moves in late also pays for any heating of the empty
   rooms before then, even if they only had the last day. If nobody lived there at all, the owner
   pays for the use. The alternatives are a reading at each move, or dividing the use by all days.
2. **What does an owner pay when the whole bill is divided by area?** All of the bill then counts as
   fixed, so the owner pays the vacant days' part of the apartment's whole share.
3. **Are managers kept apart?** No. One database serves one firm, all of whose managers may do
   everything, and whose meter readers may read any building.
4. **Who is charged if an apartment is sold?** Whoever is on record as its owner when the statement
   is issued, even for an earlier year that's issued again. Its floor area is taken at that moment
   too. The alternative is to record the dates of ownership.
5. **May a tenant see the building's totals?** Yes, so that they can check their charge. But in a
   building of two, the total use gives away the neighbor's reading, and an estimate gives away how
   much its comparables used together. Their own apartment's figures also show what was charged for
   its other days, though not to whom. The alternative is to show only their own amounts.
6. **Which years may a meter reader submit?** Any from 1 to 9999, with or without a bill. So a
   reader can store that many readings for each apartment, and a mistyped year isn't noticed. The
   alternative is to accept only years near the present.

## Rules that must always hold
1. The charges on a statement add up to the bill, to the cent, and none is negative.
2. I pay my share: the fixed part by floor area, the rest by use, and only for the days of my
   tenancy.
3. An apartment's vacant days are charged to its owner, and never to a tenant.
4. If estimates would cover more floor area than the cap allows, the whole bill is divided by area,
   and the statement says why.
5. Nobody is charged twice for the same day, and a statement never changes once it's issued.
6. A tenant sees only their own charges. Only a manager issues a statement, and a meter reader sees
   no tenants and no money. No id, count, order or refusal tells either of them more.
7. My apartment's estimate never comes from one that was lived in for less than half as many days.
   For each square meter, it's never more than twice the highest reading that it came from, apart
   from rounding.
8. An apartment that stood empty throughout is estimated only from others that did, and only its
   owner pays for that use.

## Other rules
- A building has one bill for each year. Its period is 1 to 366 days, and it may be issued before
  that ends, in which case a running tenancy is taken to last.
- Every apartment that the building has when a statement is issued is on it. One with no tenancy
  counts as vacant.
- While a statement is in force, changes to its bill and to that year's readings get 409. Tenancies
  and apartments can still be changed, but that only affects statements that are issued afterward.
- While a statement is being issued, changes to its bill and to its building's readings and
  apartments wait for it. So does another statement that charges one of the same tenants.
- A withdrawn statement stays on record for managers. Tenants no longer see it, and vacancy totals
  leave it out.
- A bill that has had a statement can't be deleted, and nor can an apartment that has a tenancy, a
  reading or a charge. Accounts, owners and buildings can't be renamed or deleted.
- A period that spans two calendar years counts wholly in the second, for readings and for vacancy
  totals. An owner with no vacancy in that year isn't listed.
- A tenant sees their apartment's use and share for the whole period, even if they had it for only
  part. A tenant who has moved out keeps seeing their charges until their token is revoked.
- A tenant's charges are numbered from 1, and a withdrawn one leaves a gap. A number never changes.
- Revoking or replacing a token waits for what's being done with it. Any other request gets 401.
- A meter reader can tell that a year's statement is in force, since its readings are then refused.
- The limits are 1,000 apartments in a building, an area of 1 to 10,000 m², a reading of 10,000,000
  units, a bill of 1,000,000,000.00, a name or a label of 200 characters, and 200 items on a page.
