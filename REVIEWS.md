# Reviews

## 2027-01-07, at d6224ff
One bug, in ending a token. I found no wrong amount.

### Bug: a token that has been revoked or replaced can still read
**Input.** Max is a manager. Bill 1 takes a while to issue: mine had 1,000 apartments with a tenancy and a reading for each day, much as in test/largest.py, and took 13 s.

| Sent at | Token | Request | What the program did |
|-|-|-|-|
| 0 s | Max's | `POST /bills/1/statements` | 201 at 13.1 s |
| 0.5 s | The admin's | `DELETE /accounts/MAX/token` | 204 at 13.1 s |
| 5.5 s | The admin's | `POST /buildings` | 201 at once |
| 5.5 s | Max's | `GET /buildings/NEW/apartments`, for that new building | **200** at 13.1 s |
| 5.5 s | Max's | `GET /statements/OLD`, for an earlier large statement | **200** at 14.5 s, with every tenant's charges |

**The right answer** to the last two is 401. NOTES.md says: "Revoking or replacing a token waits for what's being done with it. Any other request gets 401." These were sent five seconds after the revocation, and it didn't wait for them: the statement arrived 1.4 s after the admin had been told that the token had ended.

It's the same when the token is replaced by `POST /accounts/MAX/token`, and for every read that I tried: accounts, tenancies, readings, previews, statements and vacancy totals. A write that's sent at the same moment, such as `POST /owners`, does get 401 `token_ended`, and so nothing is saved. A read that's sent after the revocation's reply gets 401 too.

It doesn't take the largest statement. With 1,000 apartments of one tenant and one reading each, which takes 0.1 s to issue, I sent the revocation at 30 ms and the reads at 60 ms, and they got 200 in three tries out of three.

### For the owner to decide
README.md or NOTES.md allows each of these, but someone could be hurt. Unless it says otherwise, the bill is 10,000.00 for 2026, with 30% fixed and README.md's month weights, and every apartment has 50 m².

1. **A winter tenant can be estimated from summer lets, and pay little or nothing for heat.** Ann had A from January to April, and it's unread. Three neighbors were let all year and read 1,000, which alone gives her 530. Add three that were let from June to August and read 0, and those are chosen, being nearer in days. She's estimated at 0 and pays 0.00 for use. If they were let from May to September and read 110, she's held at 220 by rule 7 (the open question in NOTES.md). The ticket's formula gives 530 there, and nothing on the statement says that it was held.
2. **A reading at a move that's filed under the wrong year is accepted, and ignored with no warning.** The bill is for July 2026 to June 2027, all four apartments read 1,000, and Ann left on 31 October 2026 at 20. Sent to `/readings/2026/2026-10-31`, that gets 204 and she pays 238.00 for use. Sent to `/readings/2027/2026-10-31`, she pays 35.00. A meter reader can't see the bill's period.
3. **An estimate can exceed what the meter is known to have read.** On the same bill, A was let all year, and its only reading is an interim one of 400 on 1 July 2027, a day late. It's estimated and charged at 1,000.
4. **A tenant pays for heating on vacant days, unless the meter was read at the move.** One who came on 31 December to an apartment that read 300, beside three that read 1,000, pays 636.37 for use, and the owner nothing.
5. **A brief let, or a vacant last stretch, moves an unread apartment's heating onto the neighbors.** Beside an empty one that read 300, one that was let for just 1 July is estimated at 0.42. One that was read at 600 when its tenant left on 30 April is estimated at 0 for the eight months after. One that stood empty is estimated at 0 if no other empty one was read.
6. **A buyer pays for vacancies from before the sale.** I gave an empty apartment a new owner, then withdrew 2026's statement and issued it again. The buyer was charged all 1,386.37.
7. **In a building of two, a tenant can work out the neighbor's reading,** as `total_units` less their own.
8. **Writes that wait for a statement hold up everyone.** With 16 readings waiting for the largest statement, an unrelated tenant's `GET /my/charges` took 11.6 s.

### What I tried
All of it was on the built server, with Postgres.
- The ticket's eight cases, which all match. Then rule 7's bound, with and without an interim reading; readings before the period, on its last day and after it; a period of one day; the years 1, 1582, 2100 and 9999; and bills of nothing, one cent and the limit. Each statement matched its preview and added up.
- Odd labels, numbers, dates, weights, ids and cursors, and misspelled or repeated fields. None got a 500.
- Every route but /healthz with no token, a wrong one, a tenant's and a meter reader's.
- Twelve callers for 40 s, changing readings, tenancies, apartments and bills while previewing, issuing and withdrawing. There was no 500, and the statements left in force matched their bills and readings.
- One `Idempotency-Key` from eight callers at once, from another account, and with another body. Ten lists, read in small pages.
- The largest statement, with other writes during it. I killed the server halfway through: nothing was saved, and after a restart the same key issued it once.

## 2027-01-07, a second review, at 3d53285
The code hasn't changed since the review above, so its bug is still open. I found one more small bug in ending a token, and no wrong amount.

### Bug: ending a token doesn't wait for some reads that are under way
In the bug above, the read is sent after the revocation. Here it's sent before, and the token has no other work.

**Input.** Ann is the tenant of a statement as large as test/largest.py's, so her list takes a second or two.

| Sent at | Token | Request | What the program did |
|-|-|-|-|
| 0 s | Ann's | `GET /my/charges` | **200 at 1.9 s,** with her charges |
| 0.3 s | The admin's | `DELETE /accounts/ANN/token` | **204 at once** |

Any slow read of that kind will do, even on a tiny database. In psql, run `begin; lock table owner; select pg_sleep(2); insert into owner (name) values ('after'); commit`. Send `GET /owners` with the token of Max, a manager, at 0.4 s, and revoke that at 0.8 s. The admin gets 204 at once. Max gets 200 at 2.1 s, and his list has the owner "after", who was saved more than a second after his token had ended.

**The right answer** is that the 204 waits for the read, or else that the read gets 401. NOTES.md says: "Revoking or replacing a token waits for what's being done with it. Any other request gets 401." README.md lists "a token ending for requests that are under way" as tested, and excepts only the bug above.

With a table locked in that way, it happened every time for `GET /owners`, `/buildings`, `/my/charges` and `/vacancy-charges/2026`, whether the token was revoked or replaced. A revocation did wait for a list of apartments, a preview and a statement. The harm is small: only a request that had already begun is answered, and nothing is saved.

### For the owner to decide
No rule forbids these, but someone could be hurt. The bill is as in the list above, and there are four apartments of 50 m² that were let all year and read 1,000.

9. **A manager can keep access after being shut out, and act in a colleague's name.** Max made a token for Mia, another manager, and then his own was revoked. With hers he issued a statement, whose `issued_by` is Mia, and withdrew it. The list of accounts doesn't show who has a token or who made it, and a withdrawal names nobody.
10. **A meter reader can change a charge without being named.** One deleted A's reading for the year, and sent an interim reading of 100 for 31 December. A's share for use fell from 1,750.00 to 225.81, and counts as read. The manager's list has null for `read_by` and `submitted_at`, and nothing of the earlier reading.
11. **An apartment has no dates, so it's on every year's bill.** With A at 200, I added an attic of 70 m², as if built in 2027, and previewed 2026 again after a withdrawal. The unread attic put it over the cap. A's share rose from 1,187.50 to 1,851.85, and the attic's was 2,592.60. Nor can an apartment be retired once it has been charged, as when two are merged.
12. **A building can't move its billing year from July–June to the calendar year without leaving days unbilled.** After a bill that ends on 30 June 2026, one for July to December 2026 gets 409 `year_billed`, and one to the end of 2027 gets 400. Ending it on 1 January 2027 only moves the 409 to the rest of 2027.
13. **A reading or a statement for the future is accepted with no warning.** On 7 January 2027, a reading of 300 for 31 December 2027, an easy slip for 2026, got 204. It then made a true reading of 530 on 30 April get 409, and stood in for 2027's own. I could also issue 2027's statement that day, which charged every tenant for 365 days and froze the year's readings.

### What I tried
All of it was on the built server, with Postgres 15. Apart from the above, nothing went wrong.
- Upgrading databases that were filled by the builds at 8f0120b and 83f7925, with two copies starting at once. Statements by use, and by area for each reason, kept their figures, stayed frozen, and could be withdrawn and issued again. Then a dump and a restore, and a database with another date style, time zone and default isolation.
- While a statement was being issued: cutting the database's connections, hanging up and sending the same key again, SIGTERM, and issuing it four times across two copies. It was saved whole and once, or not at all. A preview that was held up while its readings changed showed one moment.
- Two managers revoking each other, one replacing their own token eight times at once, and up to twelve overlapping tenancies or bills at once. Just one won each time.
- Sixty random buildings, each entered twice: once in order, and once shuffled, by way of edits, and beside other years' readings. The two statements always matched.
- A firm of 1,000 buildings and 20,000 apartments, over five years. No statement took over 0.2 s. A tenant's 4,233 charges paged in order, and 2023's vacancy totals and tenants' charges added up to its bills.
- The largest statement beside eight previews of it. Its one tenant, with 366,000 charges, once waited 25 s for a page soon after it was issued, and later 1 to 4 s. I don't count that, since no real tenant has so many.
- Labels of 200 four-byte characters, with combining marks or with a NUL, and HEAD, OPTIONS and PATCH on a statement as each role.
