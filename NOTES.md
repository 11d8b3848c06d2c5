# Notes

## Rules that must always hold
1. The depot never promises a vial, a syringe or mixing liquid that it doesn't have, and never promises the same one twice.
2. A clinic is never sent more vials than fit in its refrigerator, beside all that it holds, open or sealed, and all that's on its way.
3. Each next vial goes to the eligible clinic with the fewest days of supply. None is held back while a clinic is eligible.
4. No vial is sent unless the clinic will have the syringes and the mixing liquid to use every dose in it, after its open vial's doses have taken theirs.
5. A small session is counted as the whole vials that it has to open, once any kept doses are used, and running out never lowers the turnout that's expected of a clinic.
6. Stock is never lost or counted twice in the books, even if requests are repeated or arrive together.
7. A clinic sees and changes only its own records. Only a manager changes the depot's stock or allocates it.
8. Only a correction of that report changes its `ran_out`.
9. A delivery has a warning exactly when its condition in README.md holds, so none has one at the moment that it's allocated.
10. A kept dose is given at most once, and never counted after its `use_by`, in whatever order reports are sent, corrected or withdrawn, and however `keeps_open_days` changes. A stored report keeps the doses that were in date when it was accepted.
11. Where no vaccine keeps, every figure is that of losing each opened vial when its session ends.
12. Only a manager changes a vaccine, and only its `keeps_open_days`.
13. A vaccine that needs mixing never keeps.
14. A change to a vaccine moves no sealed vial or supply, and alters no saved allocation.
15. Reporting that a session wasn't held leaves turnout as if it had never been planned.
16. No new share says that a need is met while it has an unreported session or an overdue delivery, and neither count changes what's sent.
17. A receipt writes off an item only if it gives a lower number for that item.

## Other rules
- A day is a day in Rwanda (UTC+2). A clinic has one plan and one report for each vaccine and day.
- "The last 90 days" are today and the 90 days before it.
- A plan can be up to 366 days ahead, and is fixed once its day is past or has a report. A report can be sent, corrected or withdrawn until it's 366 days old.
- A clinic has at most one open vial of each vaccine, and a session finishes it, if it's in date, before opening another. What a report neither gives nor keeps is lost, so one of all zeros ends the open vial.
- A `doses_kept` of null gets 400, whatever the vaccine. A report is judged by itself first (400), then against later ones (`later_report`), and then against the stock (`not_in_stock`).
- An open vial takes its cold space and a syringe for each of its doses for as long as it's shown, even if no covered session will use them. Syringes on the way count toward those.
- When the depot has too few syringes for a clinic's open vial, `limited_by` lists only `depot_syringes`, whatever its next vial would lack.
- A stored report that used a vial for longer than a lowered `keeps_open_days` allows doesn't stand in the way of other reports. But a change that takes its doses, or leaves it with another vial that's out of date by the new number, gets `later_report`, even if the number is now 0.
- Raising `keeps_open_days` doesn't bring back an open vial whose `use_by` is past, unless a lower number ended it that same day.
- A correction goes by the vaccine's number as it is now. So a report that kept or gave doses that a lowered number forbids can't have just its `ran_out` corrected.
- A correction doesn't move the `use_by` of a vial that its report had already opened and kept.
- A tie in days of supply goes by the vials needed, and not by doses.
- Batches and expiry dates aren't tracked. Expired vials are entered as lost.
- Vials stay on a clinic's books until it reports them, so a clinic that's late with its reports looks better supplied than it is.
- Every report and correction has to give `ran_out` as true or false, or it gets 400 and changes nothing. The clinic's word is taken, even when it has no vial left. A report from an older build keeps the value that it had.
- A clinic's plans are what it asks for. Its turnout and spills come from its reports of the last 90 days, so a plan that's dropped or never reported doesn't count.
- A session that wasn't held is only left out of turnout. Its report still closes its plan and counts toward spills, with any vials that it opened.
- Turnout is the total counted doses of the sessions that were planned, held and reported, over their total planned doses. A session counts the doses that it gave, but at most twice its plan, and at least its plan if it ran out. Turnout is rounded up once, to a whole percent, and is at most 100%. It's only used once 3 such sessions haven't run out. Every session expects at least one dose.
- The allowance for spills is the share of vials opened beyond the fewest that the reported doses took, in date order, starting with no open vial and keeping all that may be kept. It takes 3 reported sessions, and is at most a quarter. The exact share is used, and rounded down once, to whole vials. `extra_loss_percent` shows it rounded down, so a share under 1% shows as 0 and isn't in the explanation, even if it adds vials.
- Need is spread evenly over the days covered, whatever the sessions' dates.
- An allocation is for one vaccine, and counts the space that all the others take. So the vaccine that's allocated first gets the cold space.
- Syringes and mixing liquid stay with the vaccine that they came for.
- An entry or a report that would take a count below zero is refused. A mistaken entry is put right by one of the other kind.
- A clinic's receipts are recorded even if they overfill its refrigerator. It then gets no vials until there's room. Mixing liquid takes no cold space.
- Rules 2 and 4 are checked when a delivery is allocated. If the clinic then loses cold space or supplies, the delivery only gets a warning, and a later one that just replaces those supplies can still be canceled.
- A delivery is confirmed by its own route, and an entry for the same goods would count them twice. What didn't arrive is lost, and doesn't go back to the depot.
- A delivery can't be canceled while a later one with vials of the same vaccine is on its way to that clinic. Once a later one has been received, it can't be canceled if it has a spare supply that the clinic's other vials, open or sealed, would then lack. If it will never arrive, confirm it with zeros.
- A saved allocation shows what was decided then. Its deliveries show what has happened since.
- A vaccine can't be removed. Nor can a clinic: to stop sending it vials, set its cold space to 0.
- A manager may act for any clinic. Another clinic's records get 404.
- Managers are trusted with accounts, and rate limits are left to a proxy.
- A request that's under way when its token is ended or replaced may still finish, but can't change an account or a token.
- There may be 2,000 clinics and 200 vaccines. A store may hold 10,000,000 of each item for each vaccine, and make 1,000 entries in 24 hours. A session has at most 5,000 doses, and a vial 100.
