#!/usr/bin/env python3
"""Changes how long a vaccine keeps while clinics report, on two copies of the server."""
import collections
import concurrent.futures
import datetime
import random
import sys

sys.dont_write_bytecode = True
from support.server import PORT, call, day, must, running, sql

CLINICS, ROUNDS, REQUESTS = 6, 40, 12


def act(seed):
    rng, port = random.Random(seed), PORT + seed % 2
    if seed % REQUESTS == REQUESTS // 2:
        days = [28, 0, 28, 2][seed // REQUESTS % 4]
        return "change", call("PATCH", "/vaccines/1", {"keeps_open_days": days}, port)[0]

    session_day = day(-rng.randrange(4))
    path = f"/clinics/{rng.randint(1, CLINICS)}/reports/1/{session_day}"
    if rng.randrange(3) == 0:
        return "withdraw", call("DELETE", path, port=port)[0]
    report = {"vials_opened": 1, "doses_given": 4, "doses_kept": 16, "ran_out": False}
    return "report", call("PUT", path, report, port)[0]


def check_open_vials():
    """Each is as its latest report kept it, and is dated by the number that the vaccine has now."""
    days = must("GET", "/vaccines")["items"][0]["vial"]["keeps_open_days"]
    for clinic in range(1, CLINICS + 1):
        shown = must("GET", f"/clinics/{clinic}/stock")["items"][0]["open_vial"]
        if shown:
            latest = must("GET", f"/clinics/{clinic}/reports")["items"][0]
            use_by = datetime.date.fromisoformat(latest["day"]) + datetime.timedelta(days=days)
            assert days > 0 and shown == {"doses": 16, "use_by": str(use_by)}, (days, shown)


with running(PORT), running(PORT + 1), concurrent.futures.ThreadPoolExecutor(8) as pool:
    vial = {"doses_per_vial": 20, "vial_cm3": 10, "is_injected": False, "needs_mixing": False}
    must("POST", "/vaccines", {"name": "Polio", "vial": vial})
    for number in range(1, CLINICS + 1):
        must("POST", "/clinics", {"name": f"Clinic {number}", "cold_space_cm3": 1000})
        entry = {"vaccine_id": 1, "kind": "received", "goods": {"vials": 10}}
        must("POST", f"/clinics/{number}/entries", entry)

    outcomes = collections.Counter()
    for first in range(0, ROUNDS * REQUESTS, REQUESTS):
        outcomes.update(pool.map(act, range(first, first + REQUESTS)))
        check_open_vials()
    print(sorted(outcomes.items()))

# A report that keeps doses gets 400 while the number is 0.
assert set(outcomes) == {
    ("change", 200), ("report", 200), ("report", 400), ("withdraw", 204), ("withdraw", 404),
}
assert sql("select deadlocks from pg_stat_database where datname = current_database()") == "0"
