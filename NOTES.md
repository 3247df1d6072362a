# Notes

## Open questions about the spec
Each has the answer that the program gives today.

1. **Should an unread apartment that was let only briefly be estimated at less than an empty one?**
   It can be, since its estimate covers only its lived days. Beside two that were let all year and
   read 1,000 and 1,200, and an empty one that read 300, all of one size, it's estimated at 300 if
   it stood empty, and at 3.01 if it was let for a day. The others then carry its heating. The
   alternative is to add an estimate for its vacant days, from the empty apartments.

## Rules that must always hold
1. The charges on a statement add up to the bill, to the cent, and none is negative.
2. I pay my share: the fixed part by floor area, the rest by use, and only for the days of my
   tenancy.
3. An apartment's vacant days are charged to its owner, and never to a tenant.
4. If estimates would cover more floor area than the cap allows, the whole bill is divided by area,
   and the statement says why.
5. Nobody is charged twice for the same day, and a statement never changes once it's issued.
6. A tenant sees only their own charges. Only a manager issues a statement, and a meter reader sees
   no tenants and no money. No id, count, order or refusal tells either of them more.
7. My apartment's estimate never comes from one that was lived in for less than half as many days.
   For each square meter, it's never more than twice the highest reading that it came from, apart
   from rounding.
8. An apartment that stood empty throughout is estimated only from others that did, and only its
   owner pays for that use.

## Other rules
- A building has one bill for each year. Its period is 1 to 366 days, and it may be issued before
  that ends, in which case a running tenancy is taken to last.
- Every apartment that the building has when a statement is issued is on it. One with no tenancy
  counts as vacant.
- No reading is taken at a move. An apartment's tenants share all of its use by their days, so they
  also pay for any heating while it was empty, even if they only had the last day.
- When a bill is divided by area, all of it counts as fixed. So an owner pays the vacant days' part
  of the apartment's whole share.
- An apartment's owner and floor area are those on record when the statement is issued, even for an
  earlier year that's issued again. So a buyer pays for vacancies from before the sale.
- One database serves one firm. All of its managers may do everything, and its meter readers may
  read any building.
- A reader may submit any year from 1 to 9999, with or without a bill.
- While a statement is in force, changes to its bill and to that year's readings get 409. Tenancies
  and apartments can still be changed, but that only affects statements that are issued afterward.
- While a statement is being issued, changes to its bill and to its building's readings and
  apartments wait for it. So does another statement that charges one of the same tenants.
- A withdrawn statement stays on record for managers. Tenants no longer see it, and vacancy totals
  leave it out.
- A bill that has had a statement can't be deleted, and nor can an apartment that has a tenancy, a
  reading or a charge. Accounts, owners and buildings can't be renamed or deleted.
- A period that spans two calendar years counts wholly in the second, for readings and for vacancy
  totals. An owner with no vacancy in that year isn't listed.
- A tenant sees their apartment's use and share for the whole period, even if they had it for only
  part. A tenant who has moved out keeps seeing their charges until their token is revoked.
- A tenant sees the building's totals, and why a bill went by area, so that they can check their
  charge. That's so even where it gives away a neighbor's reading, as in a building of two, what an
  estimate's comparables used together, that no read apartment was lived in for long enough, or what
  was charged for their own apartment's other days.
- A tenant's charges are numbered from 1, and a withdrawn one leaves a gap. A number never changes.
- Revoking or replacing a token waits for what's being done with it. Any other request gets 401.
- A meter reader can tell that a year's statement is in force, since its readings are then refused.
- The limits are 1,000 apartments in a building, an area of 1 to 10,000 m², a reading of 10,000,000
  units, a bill of 1,000,000,000.00, a name or a label of 200 characters, and 200 items on a page.
