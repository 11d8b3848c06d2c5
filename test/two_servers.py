#!/usr/bin/env python3
"""Races two copies of the server on one database, and then checks that the books add up."""
import collections
import concurrent.futures
import random
import sys

sys.dont_write_bytecode = True
from support.server import ITEMS, PORT, call, day, must, running, sql

CLINICS, COLD_SPACE, VIAL_CM3, VIALS = 12, 250, 25, 300


def set_up():
    vial = {"doses_per_vial": 10, "vial_cm3": VIAL_CM3, "is_injected": True, "needs_mixing": True}
    goods = {**dict.fromkeys(ITEMS, VIALS), "syringes": 10 * VIALS}
    for name in ["Measles", "BCG"]:
        vaccine = must("POST", "/vaccines", {"name": name, "vial": vial})["id"]
        must("POST", "/depot/entries", {"vaccine_id": vaccine, "kind": "received", "goods": goods})
    for number in range(1, CLINICS + 1):
        must("POST", "/clinics", {"name": f"Clinic {number}", "cold_space_cm3": COLD_SPACE})
        for vaccine in [1, 2]:
            must("PUT", f"/clinics/{number}/plans/{vaccine}/{day(2)}", {"planned_doses": 10 * number})


def act(seed):
    rng = random.Random(seed)
    port, clinic, vaccine = PORT + seed % 2, rng.randint(1, CLINICS), rng.randint(1, 2)
    action = rng.choice(["allocate", "receive", "receive", "cancel", "report", "report", "report"])
    if action == "allocate":
        return action, call("POST", "/allocations", {"vaccine_id": vaccine}, port)[0]
    if action == "report":
        # Each report is for a day of its own, since correcting one can put vials back.
        report = {"vials_opened": 1, "doses_given": rng.randint(1, 10), "ran_out": False}
        path = f"/clinics/{clinic}/reports/{vaccine}/{day(-(seed % 360))}"
        return action, call("PUT", path, report, port)[0]

    waiting = must("GET", f"/clinics/{clinic}/deliveries?status=on_the_way", port=port)["items"]
    if not waiting:
        return "look", 200
    if action == "cancel":
        return action, call("POST", f"/deliveries/{waiting[0]['id']}/cancel", port=port)[0]
    return action, call("POST", f"/clinics/{clinic}/deliveries/{waiting[0]['id']}/receipt", {}, port)[0]


with running(PORT), running(PORT + 1):
    set_up()
    with concurrent.futures.ThreadPoolExecutor(8) as pool:
        outcomes = collections.Counter(pool.map(act, range(360)))
    print(sorted(outcomes.items()))

assert {status for _, status in outcomes} <= {200, 201, 409}
assert all(outcomes[done] for done in [("allocate", 201), ("receive", 201), ("report", 200)])

# A deadlock is retried, so it would otherwise show only as a second's delay or a rare 503.
assert sql("select deadlocks from pg_stat_database where datname = current_database()") == "0"

for item in ITEMS:
    used, total = ("doses_given", 20 * VIALS) if item == "syringes" else ("vials_opened", 2 * VIALS)
    assert total == int(sql(f"""
        select (select sum({item}) from stock) + (select sum({used}) from report)
          + (select coalesce(sum({item}), 0) from delivery where status = 'on_the_way')""")), item

assert COLD_SPACE >= VIAL_CM3 * int(sql("""
    select max(vials) from (
      select sum(vials) as vials from (
        select clinic_id, vials from stock where clinic_id is not null
        union all select clinic_id, vials from delivery where status = 'on_the_way') as held
      group by clinic_id) as by_clinic"""))
