# Fair Shares of Scarce Vials

This HTTP service divides a Rwandan depot's vaccine among its clinics when there isn't enough for all of them. It keeps its books in Postgres.

**Clinic staff** enter the sessions that they plan, the goods that they receive, and the vials and doses that they use, with no patient details. **The depot's manager** asks for an allocation, and gets delivery lists with matching syringes and mixing liquid, and the reason for each clinic's share.

## Try it
You need Stet, Postgres 14 or later, curl, jq and openssl. Run these commands in one bash shell, from the project's folder.

First build the service, start it, and wait until it answers. `with-database` starts Postgres with an empty database, and sets `DATABASE_URL` for the service.

```sh
stet build
export ADMIN_TOKEN=$(openssl rand -hex 16)
DATA=$(mktemp -d) kit/bin/with-database tmp/main > service.log 2>&1 &
curl -fs --retry 60 --retry-delay 1 --retry-all-errors 127.0.0.1:8080/healthz; echo
```

`ADMIN_TOKEN` signs in the first manager, who adds a vaccine, the depot's 7 vials and two clinics.

```sh
api() { curl -s -H "Authorization: Bearer $1" -X "$2" "127.0.0.1:8080$3" ${4:+--json "$4"}; echo; }
manager() { api "$ADMIN_TOKEN" "$@"; }

manager POST /vaccines '{"name":"Measles","vial":{"doses_per_vial":10,"vial_cm3":25,"is_injected":true,"needs_mixing":true}}'
manager POST /depot/entries '{"vaccine_id":1,"kind":"received","goods":{"vials":7,"syringes":100,"diluents":10,"mixing_syringes":10}}'
manager POST /clinics '{"name":"Kinigi","cold_space_cm3":50}'
manager POST /clinics '{"name":"Muko","cold_space_cm3":20000}'
```

Kinigi's nurse gets an account, signs in with its token, and plans a session for today. A manager may act for any clinic, and so enters Muko's plan.

```sh
manager POST /accounts '{"name":"Keza","role":"clinic","clinic_id":1}'
nurse_token=$(manager POST /accounts/2/token | jq -r .token)
nurse() { api "$nurse_token" "$@"; }

today=$(TZ=CAT-2 date +%F)  # in Rwanda
nurse PUT /clinics/1/plans/1/$today '{"planned_doses":54}'
manager PUT /clinics/2/plans/1/$today '{"planned_doses":60}'
```

The manager allocates the vaccine, and lists what to load.

```sh
manager POST /allocations '{"vaccine_id":1}' | jq -r '.shares[].explanation'
manager GET /deliveries
```

Muko gets 5 vials and Kinigi gets 2, with this explanation:

> It needs 6 vials to give 54 doses in 1 session. 6 doses will be left in opened vials. It has 0 usable vials in stock or on the way, and gets 2 vials. It's still 4 vials short. Its refrigerator has no room for another vial. The depot has no vials left.

The nurse confirms that the delivery arrived, and later reports the session. The last line stops the service.

```sh
nurse POST /clinics/1/deliveries/1/receipt '{}'
nurse PUT /clinics/1/reports/1/$today '{"vials_opened":2,"doses_given":19,"ran_out":true}'
nurse GET /clinics/1/stock
kill $!
```

Kinigi has just one syringe left:

> {"items":[{"vaccine_id":1,"goods":{"vials":0,"syringes":1,"diluents":0,"mixing_syringes":0},"open_vial":null}]}

## How the vials are shared
A clinic's **need** is the whole vials that its planned sessions will open. So four sessions of 5 doses need four vials of 20, unless the vaccine keeps once it's opened. Need is marked down if the clinic's **turnout** is low, which means that it has been giving fewer doses than it planned. It's marked up if the clinic spills doses.

Each next vial goes to the eligible clinic with the fewest **days of supply**, which measure how much of its need it has in stock or on the way. A clinic is eligible if it needs a vial, has cold space for it, and will have the supplies to use it. NOTES.md has the exact rules.

## Running it for a depot
Give the service an empty database of its own, and it makes its tables.

    export DATABASE_URL=postgres://USER:PASSWORD@HOST/DATABASE
    tmp/main

It also needs an `ADMIN_TOKEN`, as above. It listens on 127.0.0.1:8080, unless you set `HOST` or `PORT`. `HOSTS` lists the names that it answers to.

- **Cover only the days until the depot can next send vaccine,** by setting an allocation's `cover_days`. Need is spread evenly over those days, whatever the sessions' dates. So with more of them, a session in four weeks can get the last vial ahead of tomorrow's.
- **When a manager leaves, end their token and replace all the others,** including `ADMIN_TOKEN` if they knew it. Any manager can add managers, and can issue any token but the admin's.
- **Put a proxy with rate limits in front of the service.** Without one, any account can fill the database by sending new idempotency keys.
- **To upgrade, stop the old build first.** It won't start on an upgraded database. The new build won't start on stock that doesn't add up from its records, and the table `discrepancy` then shows where.

The largest allocation that the limits allow, of 40 million items among 2,000 clinics, takes 5 to 7 seconds, and holds up other requests on its core for most of that. If clinics change their stock meanwhile, it's tried about four times, and other writes wait during the last. Changing `keeps_open_days` for that many clinics can take 2 seconds.

## The API
Bodies are JSON. `goods` counts `vials`, `syringes`, `diluents` (ampoules of mixing liquid) and `mixing_syringes`. A long list takes `limit`, and `after` with the last page's `next`. Send an `Idempotency-Key` header with a write, so that a retry within a day isn't counted twice. If the first reply was over 1 MiB, as a large allocation's is, the retry gets 409 `already_done`.

| For managers | |
|-|-|
| `POST /vaccines` | `name` and `vial`, as in the example |
| `PATCH /vaccines/:id` | `keeps_open_days`, which can be raised or lowered at any time |
| `POST /clinics`, `PATCH /clinics/:id` | `name` and `cold_space_cm3` |
| `GET`, `POST /accounts` | `name`, and a `role` of `manager`, or of `clinic` with a `clinic_id` |
| `POST`, `DELETE /accounts/:id/token` | Replaces or ends an account's bearer token. For the admin's, change `ADMIN_TOKEN` and restart |
| `GET /depot/stock`; `GET`, `POST /depot/entries` | `vaccine_id`, `goods`, and a `kind` of `received` or `lost` |
| `GET /allocations/preview?vaccine_id=1` | Shows an allocation, and saves nothing |
| `GET`, `POST /allocations`; `GET /allocations/:id` | `vaccine_id`, and `cover_days`, which is 1 to 90, or 28 if it's left out |
| `GET /deliveries` | Filters by `allocation_id` and `status` (`on_the_way`, `received` or `canceled`) |
| `POST /deliveries/:id/cancel` | Puts its goods back in the depot's stock |

| For a clinic or a manager, under `/clinics/:id` | |
|-|-|
| `GET /stock`; `GET`, `POST /entries` | As for the depot: opening stock, other receipts and losses |
| `GET /plans`; `PUT`, `DELETE /plans/:vaccine_id/:day` | `planned_doses` |
| `GET /reports`; `PUT`, `DELETE /reports/:vaccine_id/:day` | `vials_opened`, `doses_given`, `doses_kept` if the vaccine keeps, and `ran_out` as true or false. A second report corrects the first |
| `GET /deliveries`; `POST /deliveries/:id/receipt` | `{}` if it all arrived, or else the `goods` that did |

Anyone who's signed in can `GET /vaccines`, and `GET /clinics` or `/clinics/:id` for those that they may act for. `/healthz` is public, and doesn't check the database.

**Open vials.** A vaccine's `vial` may have `keeps_open_days`, which is how many days after it's opened a vial may still be used, from 0 to 28. If it's 0 or left out, nothing is kept. Otherwise each report has to give `doses_kept`, which is what went back in the refrigerator, and is less than a full vial. A clinic's stock shows the `doses` of that `open_vial` and its `use_by`, the last day that it may be used. It shows null if nothing was kept or the vial is out of date. `vials`, `usable_vials` and entries count only sealed vials, so record a spoiled open vial by correcting `doses_kept` in the latest report.

**Shares.** The service doesn't guess what a clinic has used or lost. Instead each share counts, for its clinic and vaccine, the `overdue_deliveries` and the `unreported_sessions`, which are the plans from 90 days ago to yesterday that have no report. If either is above 0, have the books put right and allocate again.

**Receipts.** A receipt's `goods` has to have a number for every item that the delivery has any of. Otherwise it gets 400, whose `field` names a missing one, and changes nothing. So confirm a delivery that never came with zeros. An entry may leave items out.

**Warnings.** In both lists, each delivery has `allocated_on`, which is its allocation's day. It also has `warnings`, from the books as they are when it's read, so look at them just before loading a truck. They block nothing. Only a delivery that's on its way has any, and they come in this order:
- `cold_space`, if it has vials, and the clinic's vials of all vaccines, open, in stock and on the way, take more than its cold space.
- `supplies`, if it has vials, and the clinic's supplies for that vaccine don't cover every dose in all its vials of it, counting its open vial, its stock and what's on the way.
- `overdue`, if today is more than 14 days after `allocated_on`.

## What's proved, and what isn't
**The calculations are proved,** for the calls that return, and for whatever figures were read from the database.
- Each share comes from its own clinic's figures, and its two counts play no part in what's sent. What's sent and what's left add up to the depot's stock.
- The vials that a clinic is sent fit its free cold space, and will have their supplies if all that's on its way arrives and nothing is lost. It's sent nothing beyond its need and its open vial's syringes.
- Each vial goes to an eligible clinic with the fewest days of supply, and none is still eligible at the end. A clinic that's left short gets exactly the reasons that stopped it, in `limited_by`.
- Need, turnout and the allowance for spills are worked out as NOTES.md defines them, and cover every dose that's expected. Adding a session that ran out never lowers turnout, and adding one that wasn't held doesn't change it.
- The sum for a change to stock is exact, and a receipt writes off an item only if it gives a lower number for it.
- The check on a series of reports passes exactly when each had the doses that it gave and kept. A new report can use kept doses only if an earlier one opened a vial that's in date.
- If a clinic would have the supplies for all of its vials, the check on canceling a delivery says exactly whether that would leave a vial without them.
- Given a clinic's totals, the warnings `cold_space` and `supplies` follow their conditions, and a new share with vials causes neither.

**The database checks these at every commit.**
- Each store's stock adds up from its entries, reports and deliveries, and no count is negative.
- A new delivery's vials fit their clinic's refrigerator and have their supplies, counting open vials.
- If vials were sent after a delivery, canceling it doesn't take away a spare supply that the clinic's vials need. In an open vial's last hour, only the route counts its syringes.
- A delivery ends once. It has one receipt if it was received, at its own clinic and for no more than was sent, and otherwise it has none.
- A vaccine that needs mixing never keeps.

**The rest of the service is only tested.**
- The SQL that chooses, orders, adds up and saves the figures is compared with a plain model (src/model.tests) on random runs of requests. The same runs test that every report goes through its check, how open vials are dated, which deliveries can have warnings or are overdue, and a share's two counts.
- Other tests cover ties, an explanation's words and days of supply, which inputs are refused, and that a request counts once through retries, crashes and two servers racing.
- Tests also cover tokens, who may see and change what, and that no reply to a clinic depends on another's figures while the depot has enough for both. A clinic can still learn something of the others from the size of a scarce share, and from gaps in ids.
