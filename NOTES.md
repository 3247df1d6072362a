# Notes

## Open questions about the spec
None.

## Rules that must always hold
1. The charges on a statement add up to the bill, to the cent, and an apartment's stretches add up
   to its use and its variable share. None of them is negative.
2. I pay my share: the fixed part by floor area, the rest by use, and only for the days of my
   tenancy. An apartment's vacant days are charged to its owner, and never to a tenant.
3. If estimates would cover more floor area than the cap allows, the whole bill is divided by area,
   and the statement says why.
4. Nobody is charged twice for the same day, and a statement never changes once it's issued.
5. Only a manager issues a statement. A tenant sees only their own charges, and never learns who
   read a meter. A meter reader sees no tenants, no money and no account's id. No id, count, order
   or refusal tells either of them more.
6. My apartment's estimate never comes from one that was lived in for less than half as many days.
   For each square meter, it's never more than twice the highest reading that it came from, apart
   from rounding. That's the estimate for the whole period, before interim readings replace any of it.
7. An apartment that stood empty throughout is estimated only from others that did, and only its
   owner pays for that use.
8. If the meter was read just before my first day and on my last, and the bill goes by use, I pay
   for the use between those readings alone, and nobody else pays for it.
9. An apartment's readings for a year never fall, with the year's own reading last, even when two
   arrive at once.
10. Month weights never change which apartments mine is compared with.
11. If my meter was read on the period's last day, my use isn't estimated.
12. A preview counts every interim reading that its bill ignores, if it's filed under that year or
    dated in that period.
13. Once I'm told that a token has ended, nothing more is read or saved with it. Revoking or
    replacing it waits for the changes that are being made with it, and for some reads. A read
    that's under way gets 401 if the token has ended by the time that its reply is worked out, and
    so does any later request. A reply that's already worked out may still be on its way.

## Other rules
These are the ones that SPEC.md, README.md and its REFERENCE.md don't give.

Bills and statements:
- A building has one bill for each year, and its period is 1 to 366 days. One that spans two
  calendar years counts wholly in the second, for readings and for vacancy totals.
- Replacing a bill without `month_weights` removes its weights.
- When a bill is divided by area, all of it counts as fixed. So an owner pays the vacant days' part
  of the apartment's whole share.
- If an unread apartment had a tenant, a vacant last stretch is estimated at zero, so the owner pays
  for that heating only if the meter is read again. The apartment still needs comparables. With
  none, its `units` is null and the bill goes by area.
- A withdrawn statement stays on record for managers. Tenants no longer see it, and vacancy totals
  leave it out. Those totals list no owner who had no vacancy in that year.

Changing the records:
- While a statement is in force, changes to its bill and to that year's readings get 409. A reading
  that's also out of order gets `already_issued`. Tenancies and apartments can be changed, but that
  only affects statements that are issued afterward.
- While a statement is being issued, changes to its bill and to its building's readings and
  apartments wait for it. So does another statement that charges one of the same tenants.
- If the server freezes or loses its connection while issuing a statement of over 100 apartments, a
  retry or a change to that building may be held up or get 503 for 30 seconds.
- A bill that has had a statement can't be deleted, and nor can an apartment that has a tenancy, a
  reading or a charge. Accounts, owners and buildings can't be renamed or deleted.
- A reader may submit any year from 1 to 9999, with or without a bill. There's no year 0, so an
  interim reading that's dated in it gets 400. A path whose year or day isn't one gets 404.
- The limits are 1,000 apartments in a building, an area of 1 to 10,000 m², a reading of 10,000,000
  units, a bill of 1,000,000,000.00, a name or a label of 200 characters, and 200 items on a page.

Who sees what:
- One database serves one firm. All of its managers may do everything, and its meter readers may
  read any building.
- A meter reader can tell that a year's statement is in force, since its readings are then refused.
- A tenant sees their apartment's use and share for the whole period, even if they had it for only
  part. They see the dates, use and cents of each stretch that they share in, even where it reaches
  beyond their tenancy, and see no other stretch.
- A tenant sees the building's totals, and why a bill went by area, so that they can check their
  charge. That's so even where it gives away a neighbor's reading, as in a building of two, what an
  estimate's comparables used together, the highest of their readings if rule 6 held it back, that
  no read apartment was lived in for long enough, or what was charged for their own apartment's
  other days.
- A tenant's charges are numbered from 1, and a withdrawn one leaves a gap. A number never changes.
  A tenant who has moved out keeps seeing them until their token is revoked.
