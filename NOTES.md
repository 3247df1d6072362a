# Notes

## Open questions about the spec
Each has the answer that the program gives today.

1. **Who pays for metered use in an apartment that was empty for part of the period?** The spec
   gives the owner only the fixed charge, so the tenants share all of the use, by their days. No
   reading is taken at a move, so someone who moves in late also pays for any heating of the empty
   rooms before then. If nobody lived there at all, the owner pays for the use.
2. **What does an owner pay when the whole bill is divided by area?** All of the bill then counts as
   fixed, so the owner pays the vacant days' part of the apartment's whole share.
3. **Are managers kept apart?** No. One database serves one firm, all of whose managers may do
   everything, and whose meter readers may read any building.
4. **Who is charged if an apartment is sold?** Whoever is on record as its owner when the statement
   is issued. Its floor area is taken at that moment too.

## Rules that must always hold
1. The charges on a statement add up to the bill, to the cent, and none is negative.
2. I pay my share: the fixed part by floor area, the rest by use, and only for the days of my
   tenancy.
3. An apartment's vacant days are charged to its owner, and never to a tenant.
4. If estimates would cover more floor area than the cap allows, the whole bill is divided by area,
   and the statement says why.
5. Nobody is charged twice for the same day, and a statement never changes once it's issued.
6. A tenant sees only their own charges. Only a manager issues a statement, and a meter reader sees
   no tenants and no money.

## Other rules
