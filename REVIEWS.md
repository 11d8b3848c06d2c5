# Reviews

## 2027-01-08, at adad4fb
One small bug, in how spills are rounded. I found none in changing `keeps_open_days`. Day 0 is today, and a report is written (vials opened, doses given, doses kept).

### What I tried
All of it was over HTTP, against `stet run`. To pass days I moved the stored dates back, so I didn't try midnight. Nor did I try an upgrade, or two servers.
- About 22,000 random reports, corrections and withdrawals, mixed with plans, changes to the number and passing days. Each status, the stock after each, and 6,000 previews matched a separate model. That model rounded spills as the code does.
- Odd bodies, ids, dates, names and paging; a stranger, another clinic, a replaced token and repeated keys. Nothing got a 500 or reached another's records.
- Four callers racing allocations, cancellations, receipts, losses, reports and changes. The books added up.
- 2,000 clinics with 90 days of kept vials. A change took 2.5 s, with or without eight callers reporting. Under changes sent back to back, 3 of 1,234 reports got 503 and the slowest took 26 s, and every open vial ended on the right date. Allocating 40 million items took 2 s.
- Killing the server during that change. After a restart nothing had changed, and the retry worked.

### Bugs
**1. The allowance for spills can be less than NOTES.md says (small).**
- Input: a vaccine has 10 doses a vial and doesn't keep, and the depot has 50 vials. A clinic receives 8 vials, and reports (1, 10, 0) on days -7 to -2 and (2, 10, 0) on day -1, with no plans for them and none run out. It plans 10 doses on each of days 1 to 7. Ask for a preview.
- Right answer: it needs 8 vials. NOTES.md says that the allowance is the share of vials opened beyond the fewest, "rounded down to whole vials". That share is 1 in 7, and its plans open 7, so it's exactly 1 vial. NOTES.md rounds only turnout to a whole percent.
- What happened: it needs 7 and is sent 7, with "It's allowed 14% more vials for other losses" and "Its need is met", while the depot has 43 left. If the owner wants whole percents, it's NOTES.md that's wrong.

### For the owner to decide
README.md or NOTES.md names each of these, but each could hurt a clinic. I saw them all.
1. **One large plan takes nearly all of a scarce vaccine.** With 20 vials of 10, a clinic that plans 100 doses tomorrow gets 1, and one that plans 5,000 on day 27 gets 19. If it drops that plan or never reports it, its turnout doesn't fall.
2. **A later session can beat tomorrow's.** The only vial goes to 20 doses on day 27, ahead of 10 doses on day 1.
3. **A late report hides need.** A clinic held 10 vials of 10, and hasn't reported yesterday's session of 100. For 100 more on day 2 it gets nothing, and "Its need is met", with no word of the missing report.
4. **After the number is lowered, a true report can be impossible to send.** A clinic reports (1, 4, 16) for day -10, and 28 is lowered to 3. Its late report (0, 10, 6) for day -2 gets 400, so those doses go unrecorded, and the books keep 10 syringes that it has used. Likewise a stored (0, 4, 12) for day -1 can't have its `ran_out` corrected.
5. **Mending a mistyped number doesn't bring back good vials.** A clinic reports (1, 4, 16) for day -5, and 2 is raised to 28. Today's (0, 4, 12) gets 400, and the message doesn't say how to get the vial back. Correcting the first report to keep 0 and then 16 does bring it back, though the documents give only withdrawing it.
6. **A correction while the number is 0 can't be undone by raising it.** With (1, 4, 16) for day -1 and 28 set to 0, correcting `ran_out` means giving up the 16 kept doses. Setting 28 again that day shows no open vial.
7. **A delivery is easy to book wrongly.** Entering its 5 vials as a receipt and also confirming it shows 10. Confirming 5 vials and 50 syringes with `{"goods":{"vials":4}}` writes off all the syringes.
8. **The vaccine that's allocated first can fill a refrigerator.** With room for 5 vials and a need for 5 of each of two vaccines, the second gets none.

## 2027-01-08, at 0c92d9e
I found no new bug. The code is as it was at the review above, so its bug and its eight gaps still stand. Days and reports are written as they are there.

### What I tried
I looked where that review didn't, over HTTP against the built program, except for midnight.
- **Upgrades** from four earlier builds (83caaca, 90ad051, a070374 and 3509920), each filled by random requests. Every list, stock, saved allocation and preview kept its figures, and tokens and a repeated key still worked. Each old build then refused to start.
- **Midnight,** on a test's simulated clock. An allocation, a raised `keeps_open_days` and a report were each begun at 14 moments in the day's last 2 seconds. The answers were right, even for an allocation that ended on the next day.
- **Deliveries,** in about 23,000 random requests over two servers. Every warning and about 1,100 answers to canceling matched a separate model. About 3,900 allocations matched their previews, saved copies and delivery lists, and their explanations agreed with `limited_by` and the days of supply.
- **Two busy servers** with 2,000 clinics. 6,000 receipts from 32 callers all went through, and one allocation sent four times with the same key was made once. Six allocations at once, with clinics reporting, took up to 24 s. In one of those two runs, two got 503 and saved nothing.
- **Three years of records** (720,000 deliveries and 2.9 million reports). An allocation took about 1 s, and each list under 0.1 s. A database 20 ms away changed little.
- **Database connections cut** about five times a second, during 800 entries that were retried with their keys. Each counted once.
- Mistyped receipts and filters, long and odd names, and a clinic that holds the most of 185 vaccines.

### For the owner to decide
NOTES.md allows each of these, but each could hurt a clinic. I saw them all, setting past plans and an allocation's date in the database.

9. **Holding sessions a day late can cut a clinic to one vial.** With 10 doses a vial, it plans 200 on days -21, -14 and -7. Each time it reports (0, 0, 0), not run out, and then (20, 200, 0) for the next day, which has no plan. Its turnout is 0%, though it gave all 600 doses. For 200 on day 1 it gets 1 vial and "Its need is met", while the depot has 99 left. Three sessions that are called off and reported do the same.
10. **Scarce syringes go to an open vial that will never be used.** An injected vaccine has 20 doses a vial and keeps 3 days. A clinic reports (1, 4, 16) for day -3, has nothing else left, and plans 20 doses on day 2. The depot has 5 vials and 20 syringes. It's sent 16 syringes and no vial, though its open vial ends today. Had it kept nothing, it would get a vial and all 20. Likewise such a vial blocks a refrigerator that has room for just one.
11. **A delivery that never arrives counts as supply for good.** A clinic whose 5 vials were allocated 200 days ago, and never confirmed, gets nothing for 50 doses tomorrow, with "Its need is met". The delivery list shows no date or warning.
12. **Any report for today takes today's whole plan out of the need.** A clinic with no sealed vial that plans 100 doses today, and sends (0, 0, 0) to end a spoiled open vial, goes from 5 vials to none, with "It has no sessions planned for these days". So does one that gave 10 of its 100 and ran out: the 90 who were turned away count only if it plans another day for them.
13. **Syringes that are booked to one vaccine are no use to another.** With 1,000 at the depot and 1,000 at the clinic under one vaccine, a second vaccine's vials are held back for `depot_syringes`. A true report of giving the second with those syringes gets 409 `not_in_stock`.

Also, "the last 90 days" of reports are 91 dates, since day -90 and today both count.
