#!/usr/bin/env python3
"""Gives the most clinics an open vial of every vaccine, and one a year's chain of reports."""
import sys

sys.dont_write_bytecode = True
from support.server import ITEMS, call, day, load, must, running, timed

CLINICS, VACCINES, STOCK = 2000, 200, 10_000_000

with running():
    vial = {"doses_per_vial": 2, "vial_cm3": 1, "is_injected": True, "needs_mixing": False}
    body = {"name": "Kept", "vial": {**vial, "keeps_open_days": 28}}
    vaccine = must("POST", "/vaccines", body)["id"]
    goods = {"vials": STOCK, "syringes": STOCK}
    must("POST", "/depot/entries", {"vaccine_id": vaccine, "kind": "received", "goods": goods})

    # Each session gives one dose, so every other one opens a vial. The last was yesterday's.
    load(f"""
        insert into clinic (name, cold_space_cm3)
        select n::text, 1000000000 from generate_series(1, {CLINICS}) n;
        insert into vaccine
          (name, doses_per_vial, vial_cm3, is_injected, needs_mixing, keeps_open_days)
        select n::text, 2, 1, false, false, 28 from generate_series(2, {VACCINES}) n;
        insert into stock (clinic_id, vaccine_id, {", ".join(ITEMS)}, open_doses, open_use_by)
        select clinic.id, vaccine.id, 0, 0, 0, 0, 1, date '{day(27)}' from clinic, vaccine;
        insert into plan
        select id, {vaccine}, date '{day(0)}' + n, 3000 + id from clinic, generate_series(0, 90) n;
        insert into report
        select id, {vaccine}, date '{day(0)}' - n, n % 2, 1, false, n % 2,
          case when n % 2 = 1 then date '{day(0)}' - n + 28 end
        from clinic, generate_series(1, case id when 1 then 365 else 91 end) n;
        analyze vaccine, clinic, stock, plan, report""")

    oldest = f"/clinics/1/reports/{vaccine}/{day(-365)}"
    timed("PUT", oldest, {"vials_opened": 1, "doses_given": 1, "doses_kept": 1, "ran_out": True})
    assert call("DELETE", oldest)[1]["code"] == "later_report"

    open_vial = {"doses": 1, "use_by": str(day(27))}
    lines = timed("GET", "/clinics/1/stock")["items"]
    assert [line["open_vial"] for line in lines] == [open_vial] * VACCINES

    made = timed("POST", "/allocations", {"vaccine_id": vaccine, "cover_days": 90})
    assert timed("GET", f"/allocations/{made['id']}") == made
    assert len(made["shares"]) == CLINICS and made["left_at_depot"]["syringes"] == 0
    for share in made["shares"]:
        assert share["free_cm3"] == 1_000_000_000 - VACCINES
        assert share["send"]["syringes"] == 1 + 2 * share["send"]["vials"]

    listed = timed("GET", "/deliveries")["items"]
    assert len(listed) == 200 and not any(delivery["warnings"] for delivery in listed)
    timed("POST", f"/deliveries/{listed[0]['id']}/cancel")

    # Each change redates four weeks of every clinic's reports.
    for days, expected in [(0, None), (1, {**open_vial, "use_by": str(day(0))}), (28, open_vial)]:
        timed("PATCH", f"/vaccines/{vaccine}", {"keeps_open_days": days})
        for clinic in [1, CLINICS]:
            lines = must("GET", f"/clinics/{clinic}/stock")["items"]
            assert [line["open_vial"] for line in lines[:2]] == [expected, open_vial]
