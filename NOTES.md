# Notes

## Open questions about the spec
None.

## Rules that must always hold
1. The charges on a statement add up to the bill, to the cent, and none is negative.
2. I pay my share: the fixed part by floor area, the rest by use, and only for the days of my
   tenancy.
3. An apartment's vacant days are charged to its owner, and never to a tenant.
4. If estimates would cover more floor area than the cap allows, the whole bill is divided by area,
   and the statement says why.
5. Nobody is charged twice for the same day, and a statement never changes once it's issued.
6. A tenant sees only their own charges. Only a manager issues a statement, and a meter reader sees
   no tenants and no money. No id, count, order or refusal tells either of them more.
7. My apartment's estimate never comes from one that was lived in for less than half as many days.
   For each square meter, it's never more than twice the highest reading that it came from, apart
   from rounding. That's the estimate for the whole period, before interim readings replace any of it.
8. An apartment that stood empty throughout is estimated only from others that did, and only its
   owner pays for that use.
9. If the meter was read just before my first day and on my last, and the bill goes by use, I pay
   for the use between those readings alone, and nobody else pays for it.
10. An apartment's stretches add up to its use and its variable share, and none is negative.
11. An apartment's readings for a year never fall, with the year's own reading last, even when two
    arrive at once.
12. Month weights never change which apartments mine is compared with.
13. If my meter was read on the period's last day, my use isn't estimated.
14. A preview counts every interim reading that its bill ignores, if it's filed under that year or
    dated in that period.
15. Once I'm told that a token has ended, nothing more is read or saved with it. A reply that's
    already worked out may still be on its way.
16. A meter reader never learns an account's id, and a tenant never learns who read a meter.

## Other rules
- A building has one bill for each year. Its period is 1 to 366 days, and it may be issued before
  that ends, in which case a running tenancy is taken to last.
- Every apartment that the building has when a statement is issued is on it. One with no tenancy
  counts as vacant.
- A stretch's tenants share all of its use, so they also pay for any heating on its vacant days,
  even if they only had its last day. A reading at the move prevents that.
- An unread apartment that had a tenant is estimated only for its lived days, by their weight if the
  bill has month weights, even if that's less than it would get for standing empty. The others then
  carry the rest of its heating.
- So its last stretch is estimated at zero if that was vacant. Once the last tenant has left with a
  reading, the owner pays for later heating only if the meter is read again.
- Such an apartment still needs comparables. With none, its `units` is null and the bill goes by
  area, although any comparables would have given zero for that stretch.
- If the year's reading is missing, an interim reading on the period's last day stands in for it,
  and the apartment counts as read. The list of readings still shows just what was submitted.
- When a bill is divided by area, all of it counts as fixed. So an owner pays the vacant days' part
  of the apartment's whole share.
- An apartment's owner and floor area are those on record when the statement is issued, even for an
  earlier year that's issued again. So a buyer pays for vacancies from before the sale.
- One database serves one firm. All of its managers may do everything, and its meter readers may
  read any building.
- A reader may submit any year from 1 to 9999, with or without a bill. There's no year 0, so an
  interim reading that's dated in it gets 400. A path whose year or day isn't one gets 404.
- An interim reading that a bill ignores is still listed, kept in order and frozen. A write that's
  both frozen and out of order gets `already_issued`.
- An interim reading that has the bill's year and one of its days is never among `ignored_readings`,
  even if the bill goes by area, or it's on the last day and the year's reading is used instead.
- Replacing a bill without `month_weights` removes its weights.
- While a statement is in force, changes to its bill and to that year's readings get 409. Tenancies
  and apartments can still be changed, but that only affects statements that are issued afterward.
- While a statement is being issued, changes to its bill and to its building's readings and
  apartments wait for it. So does another statement that charges one of the same tenants.
- If the server freezes or loses its connection while issuing a statement of over 100 apartments, a
  retry or a change to that building may be held up or get 503 for 30 seconds.
- A withdrawn statement stays on record for managers. Tenants no longer see it, and vacancy totals
  leave it out.
- A bill that has had a statement can't be deleted, and nor can an apartment that has a tenancy, a
  reading or a charge. Accounts, owners and buildings can't be renamed or deleted.
- A period that spans two calendar years counts wholly in the second, for readings and for vacancy
  totals. An owner with no vacancy in that year isn't listed.
- A tenant sees their apartment's use and share for the whole period, even if they had it for only
  part. A tenant who has moved out keeps seeing their charges until their token is revoked.
- A tenant sees the building's totals, and why a bill went by area, so that they can check their
  charge. That's so even where it gives away a neighbor's reading, as in a building of two, what an
  estimate's comparables used together, the highest of their readings if rule 7 held it back, that
  no read apartment was lived in for long enough, or what was charged for their own apartment's
  other days.
- A tenant sees the dates, use and cents of each stretch that they share in, even where it reaches
  beyond their tenancy, and sees no other stretch.
- A tenant's charges are numbered from 1, and a withdrawn one leaves a gap. A number never changes.
- Revoking or replacing a token waits for the changes that are being made with it, and for some
  reads. A read that's under way gets 401 if the token has ended by the time that its reply is
  worked out, and so does any later request.
- A meter reader can tell that a year's statement is in force, since its readings are then refused.
- The limits are 1,000 apartments in a building, an area of 1 to 10,000 m², a reading of 10,000,000
  units, a bill of 1,000,000,000.00, a name or a label of 200 characters, and 200 items on a page.
