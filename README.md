# Fair Shares of Scarce Vials

An HTTP service on Postgres that divides a depot's limited vaccine among clinics. Clinics report their receipts, planned sessions, vials opened and doses given, with no patient details. The manager gets delivery lists with matching syringes and mixing liquid, and the reason for each share.

- **Need** is the whole vials that a clinic's planned sessions will open, so four sessions of 5 doses need four vials of 20, unless the vaccine keeps once it's opened. It's marked down if fewer people have been coming than planned, and up if the clinic spills doses.
- **Turnout** is how much of its planned doses a clinic has been giving. It leaves out a session that wasn't held, which is one whose report gave no doses and didn't run out. So a session that nobody came to is left out too.
- **Days of supply** are the days covered, times the doses in a clinic's usable vials, in stock or on the way, over the doses in those that it needs. `open_doses_used` is added to both.
- **Each next vial** goes to the eligible clinic with the fewest days. A clinic is eligible if it needs a vial, has cold space for it, and will have its supplies. A tie goes to the greater need, and then to the clinic that was added first. Vials that a clinic already holds get their missing supplies in the same order.

**Cover only the days until the depot can next send vaccine,** by setting an allocation's `cover_days`. Need is spread evenly over those days, so with more of them a session in four weeks can get the last vial ahead of tomorrow's.

NOTES.md has the smaller rules.

## Running it
Build it with `stet build`. It needs an empty database on Postgres 14 or later, whose URL is in `DATABASE_URL`, and makes its own tables. To upgrade, stop the old build first. It won't start on an upgraded database. The new build won't start on stock that doesn't add up from its records, and the table `discrepancy` then shows where.

    export ADMIN_TOKEN=$(openssl rand -hex 16)
    tmp/main &

It listens on 127.0.0.1:8080, unless you set `HOST` or `PORT`. `HOSTS` lists the names that it answers to. `ADMIN_TOKEN` signs in the first manager, who can do all of this:

    api() { curl -s -X "$1" "127.0.0.1:8080$2" -H "Authorization: Bearer $ADMIN_TOKEN" ${3:+--json "$3"}; echo; }
    day=$(date -d tomorrow +%F)

    api POST /vaccines '{"name":"Measles","vial":{"doses_per_vial":10,"vial_cm3":25,"is_injected":true,"needs_mixing":true}}'
    api POST /clinics '{"name":"Kinigi","cold_space_cm3":50}'
    api POST /clinics '{"name":"Muko","cold_space_cm3":20000}'
    api POST /depot/entries '{"vaccine_id":1,"kind":"received","goods":{"vials":7,"syringes":100,"diluents":10,"mixing_syringes":10}}'
    api PUT /clinics/1/plans/1/$day '{"planned_doses":54}'
    api PUT /clinics/2/plans/1/$day '{"planned_doses":60}'
    api POST /allocations '{"vaccine_id":1}'
    api GET /deliveries
    api POST /clinics/1/deliveries/1/receipt '{}'

Muko gets 5 vials and Kinigi gets 2, with this explanation:

> It needs 6 vials to give 54 doses in 1 session. 6 doses will be left in opened vials. It has 0 usable vials in stock or on the way, and gets 2 vials. It's still 4 vials short. Its refrigerator has no room for another vial. The depot has no vials left.

Managers are trusted with accounts: any of them can add managers, and issue any token but the admin's. So when a manager leaves, end their token and replace all the others, including `ADMIN_TOKEN` if they knew it.

Rate limits are left to a proxy, so put one in front of the service. Without it, any account can fill the database by sending new idempotency keys.

## The API
Bodies are JSON. `goods` counts `vials`, `syringes`, `diluents` (ampoules of mixing liquid) and `mixing_syringes`. A long list takes `limit`, and `after` with the last page's `next`. Send an `Idempotency-Key` header with a write, so that a retry within a day isn't counted twice. If the first reply was over 1 MiB, as a large allocation's is, the retry gets 409 `already_done`.

| For managers | |
|-|-|
| `POST /vaccines`, `PATCH /vaccines/:id`, `POST /clinics`, `PATCH /clinics/:id` | As above |
| `GET`, `POST /accounts` | `name`, and a `role` of `manager`, or of `clinic` with a `clinic_id` |
| `POST`, `DELETE /accounts/:id/token` | Replaces or ends an account's bearer token. For the admin's, change `ADMIN_TOKEN` and restart |
| `GET /depot/stock`; `GET`, `POST /depot/entries` | `vaccine_id`, `goods`, and a `kind` of `received` or `lost` |
| `GET /allocations/preview?vaccine_id=1` | Shows an allocation, and saves nothing |
| `GET`, `POST /allocations`; `GET /allocations/:id` | `vaccine_id`, and `cover_days`, which is 1 to 90 and usually 28 |
| `GET /deliveries` | Filters by `allocation_id` and `status` (`on_the_way`, `received` or `canceled`) |
| `POST /deliveries/:id/cancel` | Puts its goods back in the depot's stock |

| For a clinic or a manager, under `/clinics/:id` | |
|-|-|
| `GET /stock`; `GET`, `POST /entries` | As for the depot: opening stock, other receipts and losses |
| `GET /plans`; `PUT`, `DELETE /plans/:vaccine_id/:day` | `planned_doses` |
| `GET /reports`; `PUT`, `DELETE /reports/:vaccine_id/:day` | `vials_opened`, `doses_given`, `doses_kept` if the vaccine keeps, and `ran_out` as true or false. A second report corrects the first |
| `GET /deliveries`; `POST /deliveries/:id/receipt` | `{}` if it all arrived, or else the `goods` that did |

A vaccine's `vial` may have `keeps_open_days`, which is how many days after it's opened a vial may still be used. It's 0 to 28, and is 0 if it's left out, which means that nothing is kept. A manager can raise or lower it at any time, by a `PATCH` such as `{"keeps_open_days": 28}`.

A report's `doses_kept` is what went back in the refrigerator, which is less than a full vial. A clinic's stock then shows the `doses` of that `open_vial` and its `use_by`, the last day that it may be used. It shows null if nothing was kept or the vial is out of date. `vials`, `usable_vials` and entries count only sealed vials, so record a spoiled open vial by correcting `doses_kept` in the latest report.

The service doesn't guess what a clinic has used or lost. Instead each share counts, for its clinic and vaccine, the `overdue_deliveries` and the `unreported_sessions`, which are the plans from 90 days ago to yesterday that have no report. If either is above 0, have the books put right and allocate again.

A receipt's `goods` has to have a number for every item that the delivery has any of. Otherwise it gets 400, whose `field` names a missing one, and changes nothing. So confirm a delivery that never came with zeros. An entry may leave items out.

In both lists, each delivery has `allocated_on`, which is its allocation's day. It also has `warnings`, from the books as they are when it's read, so look at them just before loading a truck. They block nothing. The list is empty unless the delivery is on its way, and then it has, in this order:
- `cold_space`, if it has vials, and the clinic's vials of all vaccines, open, in stock and on the way, take more than its cold space.
- `supplies`, if it has vials, and the clinic's supplies for that vaccine don't cover every dose in all its vials of it, counting its open vial, its stock and what's on the way.
- `overdue`, if today is more than 14 days after `allocated_on`.

Anyone who's signed in can `GET /vaccines`, and `GET /clinics` or `/clinics/:id` for those that they may act for. `/healthz` is public, and doesn't check the database.

## What's proved, and what isn't
The proofs are about calculations, and cover the calls that return. They stop at the SQL that reads their inputs and saves their results. So choosing the plans and reports that count, putting them in date order, and saving and showing an open vial are only tested.

**Proved** of an allocation's shares, for any books that have been read, with their open vials counted:
- Each clinic's share is worked out from its own plans, reports, holdings and cold space. `unreported_sessions` and `overdue_deliveries` play no part in what's sent.
- What's sent and what's left add up to the depot's stock, for vials and for each supply.
- The vials that a clinic is sent fit in its free cold space, and it's sent nothing beyond its need and its open vial's syringes.
- A clinic that's sent a vial will have the supplies for every dose in all of its vials, if all that's on its way arrives and nothing is lost.
- Each step goes to an eligible clinic with the fewest days of supply, and none is still eligible at the end. If a clinic is left waiting only for a vial, then no vial went to one that already had more days than the waiting clinic ends up with.
- A clinic that's left short is given at least one reason. `limited_by` has everything that stands between it and its next step, and nothing else. That step is its open vial's missing syringes, or else another usable vial.

**Proved** of the estimate:
- The need is exactly the vials that its sessions open at the clinic's turnout, keeping what they may, plus its allowance for spills, as NOTES.md defines those two.
- The need is at most a quarter more than its plans would open if nothing were kept.
- The vials needed and the open doses used cover every dose that's expected. No more open doses are used than the vial holds, or than the sessions up to its `use_by` expect.
- For a vaccine that doesn't keep, and so has no open vial, need and spills count whole vials for each session.
- Adding a session that ran out never lowers a clinic's turnout, and leaves it no lower than a fully attended one would. Nor is it lowered by changing just a report's `ran_out` to true.
- Adding a session that wasn't held, whatever its plan, doesn't change a clinic's turnout.
- A clinic's turnout is never less than the share of its reported sessions' planned doses that it gave, whatever their sizes. That leaves out sessions that weren't held, and doses beyond a session's plan.
- If a clinic has three or more reported sessions, and each had a plan, gave a dose and didn't run out, then its turnout is at most their total doses given over their total planned, rounded up. Plans that are dropped or never reported aren't counted, and `ran_out` is taken on trust.

**Proved** of the books:
- The sum for a change to stock is exact, and is refused just when a count would go below zero or over the limit.
- What a receipt says has arrived is the number that it gives for each item, or else all that was sent of it. Its `goods` is refused just when it leaves out an item that was sent, or has more than was sent.
- If a clinic would have the supplies for all of its vials, the check on canceling a delivery says exactly whether that would leave a vial without them. Finding what the clinic holds, and whether later vials were sent, are only tested.

**Proved** of kept doses:
- The check on a series of reports, given the vial that was open before them, passes exactly when each had the doses that it gave and kept. Then no dose is given twice, or after its vial's stored last day. That every report, correction and withdrawal goes through this check, along with all later reports, is only tested.
- An open vial's `use_by` is worked out as its stored last day, or sooner if the vaccine now keeps for less time. If the vaccine doesn't keep, there's no open vial.
- A new report or a correction can use kept doses only if an earlier report opened some vial that's in date, both by its stored last day and by how long the vaccine now keeps.

A vial's stored last day is saved with the report that opened it. Setting that day, and moving it when `keeps_open_days` changes, are only tested.

**Proved** of the warnings `cold_space` and `supplies`, for any totals that have been read:
- Each is given exactly when its condition holds, and in order. Adding up a clinic's totals, and choosing the deliveries that can have warnings, are only tested.
- A share with vials, added to the totals that it was worked out from, gives neither.

**Checked by the database** at every commit, and not proved:
- Each store's stock adds up from its entries, reports and deliveries, and no count is negative.
- A vaccine that needs mixing never keeps.
- A new delivery fits its clinic's refrigerator and has its supplies, counting open vials.
- If vials were sent after a delivery, canceling it doesn't take away a spare supply that the clinic's vials need. In an open vial's last hour, only the route counts its syringes.
- A delivery ends once. It has one receipt if it was received, at its own clinic and for no more than was sent, and otherwise none.

**Only tested:**
- Reading the books and saving an allocation. Random runs of requests are compared with a plain model (src/model.tests), which also says which of them have to be accepted.
- That a report has to give `ran_out`, and that only its own correction changes that.
- Which values of `keeps_open_days` and `doses_kept` are refused, and that an open vial stops taking space and syringes after its `use_by`.
- That changing `keeps_open_days` moves no sealed vial or supply, and alters no stored report or saved allocation.
- Which deliveries are overdue, the counts of those and of unreported sessions, and that a share with either never says that its need is met.
- How ties are broken, and an explanation's words and days of supply.
- Who may see and change what, and that no reply to a clinic depends on another's figures while the depot has enough for both. A clinic can still learn something of the others from the size of a scarce share, and from gaps in ids.
- That a token stops working when it's ended or replaced, and can't then make another.
- That a request counts once through retries, crashes and two servers racing.

The largest allocation that the limits allow, of 40 million items among 2,000 clinics, takes 5 to 7 seconds, and holds up other requests on its core for most of that. If clinics change their stock meanwhile, it's tried about four times, and other writes wait during the last. Changing `keeps_open_days` takes about 2 seconds if each of those clinics has kept a new vial every day.
