# Notes

## Rules that must always hold
**Allocations**

1. The depot never promises a vial, a syringe or mixing liquid that it doesn't have, and never promises the same one twice.
2. A clinic is never sent more vials than fit in its refrigerator, beside all that it holds, open or sealed, and all that's on its way.
3. Each next vial goes to the eligible clinic with the fewest days of supply. None is held back while a clinic is eligible.
4. No vial is sent unless the clinic will have the syringes and the mixing liquid to use every dose in it, after its open vial's doses have taken theirs.
5. No new share says that a need is met while it has an unreported session or an overdue delivery, and neither count changes what's sent.

**Need**

6. A small session is counted as the whole vials that it has to open, once any kept doses are used. Where no vaccine keeps, every figure is that of losing each opened vial when its session ends.
7. Running out never lowers the turnout that's expected of a clinic, and reporting that a session wasn't held leaves turnout as if it had never been planned.

**The books**

8. Stock is never lost or counted twice in the books, even if requests are repeated or arrive together.
9. A receipt writes off an item only if it gives a lower number for that item.
10. A delivery has a warning exactly when its condition in README.md holds, so none has one at the moment that it's allocated.
11. Only a correction of a report changes its `ran_out`.
12. A kept dose is given at most once, and never counted after its `use_by`, in whatever order reports are sent, corrected or withdrawn, and however `keeps_open_days` changes. A stored report keeps the doses that were in date when it was accepted.

**Vaccines**

13. Only a manager changes a vaccine, and only its `keeps_open_days`. That moves no sealed vial or supply, and alters no saved allocation.
14. A vaccine that needs mixing never keeps.

**Access**

15. A clinic sees and changes only its own records. Only a manager changes the depot's stock or allocates it.

## Other rules
These are the ones that neither SPEC.md nor README.md gives.

### Days and limits
- A day is a day in Rwanda (UTC+2). "The last 90 days" are today and the 90 days before it.
- There may be 2,000 clinics and 200 vaccines. Neither can be removed, so to stop sending a clinic vials, set its cold space to 0.
- A store may hold 10,000,000 of each item for each vaccine, and make 1,000 entries in 24 hours. A session has at most 5,000 doses, and a vial 100.

### Plans and reports
- A clinic has one plan and one report for each vaccine and day.
- A plan can be up to 366 days ahead, and is fixed once its day is past or has a report. A report can be sent, corrected or withdrawn until it's 366 days old.
- A report or a correction gets 400, and changes nothing, if it doesn't give `ran_out` or if its `doses_kept` is null, whatever the vaccine.
- The clinic's word on `ran_out` is taken, even when it has no vial left. A report from an older build keeps the value that it had.
- A report is judged by itself first (400), then against later ones (`later_report`), and then against the stock (`not_in_stock`).

### Need
- A clinic's plans are what it asks for, and any report closes its day's plan. Its turnout and spills come from its reports of the last 90 days, so a plan that's dropped or never reported doesn't count.
- A session wasn't held if its report gave no doses and didn't run out, which includes one that nobody came to. It's left out of turnout, but counts toward spills, with any vials that it opened.
- Turnout is the total counted doses of the sessions that were planned, held and reported, over their total planned doses. A session counts the doses that it gave, but at most twice its plan, and at least its plan if it ran out. Turnout is rounded up once, to a whole percent, and is at most 100%. It's only used once 3 such sessions haven't run out. Every session expects at least one dose.
- The estimate expects clinics to keep what they may. It takes the covered sessions in date order, starting with the open vial, and has each open the fewest vials that it can. `open_doses_used` is what they take from today's open vial, and `doses_left_in_vials` is what they don't give from those that they open.
- The allowance for spills is the share of vials opened beyond the fewest that the reported doses took, in date order, starting with no open vial and keeping all that may be kept. So vials that were opened because doses weren't kept count as spills. It takes 3 reported sessions, and is at most a quarter.
- The exact share of spills is used, and rounded down once, to whole vials. `extra_loss_percent` shows it rounded down, so a share under 1% shows as 0 and isn't in the explanation, even if it adds vials.

### Allocations
- An allocation is for one vaccine, and counts the space that all the others take. So the vaccine that's allocated first gets the cold space.
- Days of supply are the days covered, times the doses in a clinic's usable vials, in stock or on the way, over the doses in those that it needs. `open_doses_used` is added to both.
- A tie in days of supply goes to the clinic that needs more vials, whatever their doses, and then to the one that was added first.
- Vials that a clinic already holds get their missing supplies in the same order as new vials are given.
- A clinic that lacks syringes for its open vial has 0 days, if it has a covered session. Its first step is exactly those syringes. If the depot has too few, it gets nothing, and `limited_by` lists only `depot_syringes`, whatever its next vial would lack.
- Vials stay on a clinic's books until it reports them. An overdue delivery counts as supply, and takes cold space, until it's confirmed or canceled. So if a share has an unreported session or an overdue delivery, its explanation gives the count, and says that the clinic may have less than the books show.
- A saved allocation shows what was decided then, with the counts and words that it had. One from before those two counts shows them as null. Its deliveries show what has happened since.

### Stock
- Batches and expiry dates aren't tracked. Expired vials are entered as lost.
- Syringes and mixing liquid stay with the vaccine that they came for. Mixing liquid takes no cold space.
- An entry or a report that would take a count below zero is refused. A mistaken entry is put right by one of the other kind.
- A clinic's receipts are recorded even if they overfill its refrigerator. It then gets no vials until there's room.

### Deliveries
- Rules 2 and 4 are checked when a delivery is allocated. If the clinic then loses cold space or supplies, the delivery only gets a warning, and a later one that just replaces those supplies can still be canceled.
- A delivery is confirmed by its own route, and an entry for the same goods would count them twice. What didn't arrive is lost, and doesn't go back to the depot.
- A delivery can't be canceled while a later one with vials of the same vaccine is on its way to that clinic. Once a later one has been received, it can't be canceled if it has a spare supply that the clinic's other vials, open or sealed, would then lack.

### Open vials
- A clinic has at most one open vial of each vaccine. A session starts with what the previous report by day kept, if that's in date, and finishes it before opening another.
- A session can't give and keep more than it started with and opened. A report, a correction or a withdrawal that would make a later report impossible gets 409 `later_report`.
- What a report neither gives nor keeps is lost, so one of all zeros ends the open vial.
- For as long as it's shown, an open vial takes a whole vial's cold space and a syringe for each of its doses, even if no covered session will use them. Syringes on the way count toward those.

### Changing `keeps_open_days`
- Reports, corrections and estimates go by the number as it is now, whatever day they're for. That includes whether a report has to give `doses_kept`. So a report that kept or gave doses that a lowered number forbids can't have just its `ran_out` corrected. And after a raise, vials that clinics couldn't keep at the time count as spills, until those reports are too old to count.
- Stored reports and deliveries keep their figures. A report that used a vial for longer than a lowered number allows doesn't stand in the way of other reports. But a change that takes its doses, or leaves it with another vial that's out of date by the new number, gets `later_report`, even if the number is now 0.
- An open vial gets a new `use_by`, counted from the day that it was opened. If that's past, or the number is 0, it's no longer shown or counted. Raising the number again on the same day brings it back.
- Otherwise a vial that's out of date stays so, since it may have been thrown away. Nor does a correction move the `use_by` of a vial that its report had already opened and kept. A clinic that still has the vial can withdraw its reports, latest first, and send them again.

### Accounts
- Another clinic's records get 404.
- A request that's under way when its token is ended or replaced may still finish, but can't change an account or a token.
