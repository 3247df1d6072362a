# Reviews

## 2027-01-07, at d6224ff
One bug, in ending a token. I found no wrong amount.

### Bug: a token that has been revoked or replaced can still read
**Input.** Max is a manager. Bill 1 takes a while to issue: mine had 1,000 apartments with a tenancy and a reading for each day, much as in test/largest.py, and took 13 s.

| Sent at | Token | Request | What the program did |
|-|-|-|-|
| 0 s | Max's | `POST /bills/1/statements` | 201 at 13.1 s |
| 0.5 s | The admin's | `DELETE /accounts/MAX/token` | 204 at 13.1 s |
| 5.5 s | The admin's | `POST /buildings` | 201 at once |
| 5.5 s | Max's | `GET /buildings/NEW/apartments`, for that new building | **200** at 13.1 s |
| 5.5 s | Max's | `GET /statements/OLD`, for an earlier large statement | **200** at 14.5 s, with every tenant's charges |

**The right answer** to the last two is 401. NOTES.md says: "Revoking or replacing a token waits for what's being done with it. Any other request gets 401." These were sent five seconds after the revocation, and it didn't wait for them: the statement arrived 1.4 s after the admin had been told that the token had ended.

It's the same when the token is replaced by `POST /accounts/MAX/token`, and for every read that I tried: accounts, tenancies, readings, previews, statements and vacancy totals. A write that's sent at the same moment, such as `POST /owners`, does get 401 `token_ended`, and so nothing is saved. A read that's sent after the revocation's reply gets 401 too.

It doesn't take the largest statement. With 1,000 apartments of one tenant and one reading each, which takes 0.1 s to issue, I sent the revocation at 30 ms and the reads at 60 ms, and they got 200 in three tries out of three.

### For the owner to decide
README.md or NOTES.md allows each of these, but someone could be hurt. Unless it says otherwise, the bill is 10,000.00 for 2026, with 30% fixed and README.md's month weights, and every apartment has 50 m².

1. **A winter tenant can be estimated from summer lets, and pay little or nothing for heat.** Ann had A from January to April, and it's unread. Three neighbors were let all year and read 1,000, which alone gives her 530. Add three that were let from June to August and read 0, and those are chosen, being nearer in days. She's estimated at 0 and pays 0.00 for use. If they were let from May to September and read 110, she's held at 220 by rule 7 (the open question in NOTES.md). The ticket's formula gives 530 there, and nothing on the statement says that it was held.
2. **A reading at a move that's filed under the wrong year is accepted, and ignored with no warning.** The bill is for July 2026 to June 2027, all four apartments read 1,000, and Ann left on 31 October 2026 at 20. Sent to `/readings/2026/2026-10-31`, that gets 204 and she pays 238.00 for use. Sent to `/readings/2027/2026-10-31`, she pays 35.00. A meter reader can't see the bill's period.
3. **An estimate can exceed what the meter is known to have read.** On the same bill, A was let all year, and its only reading is an interim one of 400 on 1 July 2027, a day late. It's estimated and charged at 1,000.
4. **A tenant pays for heating on vacant days, unless the meter was read at the move.** One who came on 31 December to an apartment that read 300, beside three that read 1,000, pays 636.37 for use, and the owner nothing.
5. **A brief let, or a vacant last stretch, moves an unread apartment's heating onto the neighbors.** Beside an empty one that read 300, one that was let for just 1 July is estimated at 0.42. One that was read at 600 when its tenant left on 30 April is estimated at 0 for the eight months after. One that stood empty is estimated at 0 if no other empty one was read.
6. **A buyer pays for vacancies from before the sale.** I gave an empty apartment a new owner, then withdrew 2026's statement and issued it again. The buyer was charged all 1,386.37.
7. **In a building of two, a tenant can work out the neighbor's reading,** as `total_units` less their own.
8. **Writes that wait for a statement hold up everyone.** With 16 readings waiting for the largest statement, an unrelated tenant's `GET /my/charges` took 11.6 s.

### What I tried
All of it was on the built server, with Postgres.
- The ticket's eight cases, which all match. Then rule 7's bound, with and without an interim reading; readings before the period, on its last day and after it; a period of one day; the years 1, 1582, 2100 and 9999; and bills of nothing, one cent and the limit. Each statement matched its preview and added up.
- Odd labels, numbers, dates, weights, ids and cursors, and misspelled or repeated fields. None got a 500.
- Every route but /healthz with no token, a wrong one, a tenant's and a meter reader's.
- Twelve callers for 40 s, changing readings, tenancies, apartments and bills while previewing, issuing and withdrawing. There was no 500, and the statements left in force matched their bills and readings.
- One `Idempotency-Key` from eight callers at once, from another account, and with another body. Ten lists, read in small pages.
- The largest statement, with other writes during it. I killed the server halfway through: nothing was saved, and after a restart the same key issued it once.
