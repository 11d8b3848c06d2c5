#!/usr/bin/env python3
"""Allocates the most stock among the most clinics, each with a session every day."""
import concurrent.futures
import sys

sys.dont_write_bytecode = True
from support.server import ITEMS, PORT, call, day, load, must, running, sql, timed

CLINICS, VACCINES, ENTRIES, STOCK = 2000, 200, 1000, 10_000_000


def while_a_clinic_reports(vaccine, work):
    """Returns work(). Meanwhile a clinic corrects a report every second, on another server."""
    path = f"/clinics/4/reports/{vaccine}/{day(-1)}"
    with running(PORT + 1), concurrent.futures.ThreadPoolExecutor() as pool:
        working, doses = pool.submit(work), 3000
        while concurrent.futures.wait([working], timeout=1).not_done:
            doses -= 1
            report = {"vials_opened": 3300, "doses_given": doses, "ran_out": False}
            must("PUT", path, report, PORT + 1)
        return working.result()


with running():
    vial = {"doses_per_vial": 1, "vial_cm3": 1, "is_injected": True, "needs_mixing": True}
    vaccine = must("POST", "/vaccines", {"name": "Largest", "vial": vial})["id"]
    entry = {"vaccine_id": vaccine, "kind": "received", "goods": dict.fromkeys(ITEMS, STOCK)}
    must("POST", "/depot/entries", entry)

    # Each clinic lacks just one of the four items, so every item in the depot takes its own turn.
    load(f"""
        insert into clinic (name, cold_space_cm3)
        select rpad(n::text, 100, 'x'), 1000000000 from generate_series(1, {CLINICS}) n;
        insert into stock (clinic_id, vaccine_id, {", ".join(ITEMS)})
        select id, {vaccine}, {", ".join(f"(id % 4 <> {i})::int * 1000000" for i in range(4))}
        from clinic;
        insert into plan
        select id, {vaccine}, date '{day(0)}' + n, 3000 + id
        from clinic, generate_series(-91, 91) n;
        insert into report
        select id, {vaccine}, date '{day(0)}' + n, 3300, 3000, false
        from clinic, generate_series(-91, -1) n;
        insert into vaccine (name, doses_per_vial, vial_cm3, is_injected, needs_mixing)
        select n::text, 1, 1, false, false from generate_series(2, {VACCINES}) n;
        insert into stock (clinic_id, vaccine_id, {", ".join(ITEMS)})
        select clinic.id, vaccine.id, 1, 0, 0, 0 from clinic, vaccine where vaccine.id <> {vaccine};
        insert into entry (clinic_id, vaccine_id, kind, {", ".join(ITEMS)})
        select 1, {vaccine}, 'received', 1, 0, 0, 0 from generate_series(1, {ENTRIES});
        analyze vaccine, clinic, stock, plan, report""")

    for path, one_more, code in [
        ("/clinics", {"name": "One more", "cold_space_cm3": 1}, "too_many_clinics"),
        ("/vaccines", {"name": "One more", "vial": vial}, "too_many_vaccines"),
        ("/clinics/1/entries", {**entry, "goods": {"vials": 1}}, "too_many_entries"),
    ]:
        assert call("POST", path, one_more)[1]["code"] == code
    assert len(timed("GET", "/clinics/1/stock")["items"]) == VACCINES

    previewed = timed("GET", f"/allocations/preview?vaccine_id={vaccine}&cover_days=90")
    assert len(previewed["shares"]) == CLINICS

    request = {"vaccine_id": vaccine, "cover_days": 90}
    made = while_a_clinic_reports(vaccine, lambda: timed("POST", "/allocations", request))
    assert timed("GET", f"/allocations/{made['id']}") == made
    for item in ITEMS:
        assert sum(share["send"][item] for share in made["shares"]) == STOCK
        assert must("GET", "/depot/stock")["items"][0]["goods"][item] == 0
    assert len({share["after"]["days"] for share in made["shares"]}) <= 2
    listed = timed("GET", "/deliveries?status=on_the_way")["items"]
    assert len(listed) == 200 and not any(delivery["warnings"] for delivery in listed)
    assert sql("select count(*) from delivery") == str(CLINICS)

    # Every delivery on a page now has a vial, for a clinic that holds the most of every vaccine.
    load(f"""
        update stock set vials = {STOCK} where clinic_id is not null;
        alter table delivery disable trigger user;
        update delivery set vials = 1;
        alter table delivery enable trigger user""")
    for path, count in [("/deliveries", 200), ("/clinics/1/deliveries", 1)]:
        warnings = [delivery["warnings"] for delivery in timed("GET", path)["items"]]
        assert warnings == [["cold_space", "supplies"]] * count

    # Now no session has been reported, and each clinic has a year of weekly deliveries overdue.
    load(f"""
        delete from report;
        insert into allocation (vaccine_id, day, cover_days, {", ".join(ITEMS)})
        select {vaccine}, date '{day(0)}' - 14 - 7 * n, 7, 0, 0, 0, 0
        from generate_series(1, 52) n;
        alter table delivery disable trigger user;
        insert into delivery (allocation_id, clinic_id, vaccine_id, {", ".join(ITEMS)})
        select allocation.id, clinic.id, {vaccine}, 1, 0, 0, 0
        from allocation, clinic where allocation.id <> {made["id"]};
        alter table delivery enable trigger user""")
    shares = timed("POST", "/allocations", request)["shares"]
    counts = [(share["unreported_sessions"], share["overdue_deliveries"]) for share in shares]
    assert counts == [(90, 52)] * CLINICS
    warnings = [delivery["warnings"] for delivery in timed("GET", "/deliveries")["items"]]
    assert warnings == [["cold_space", "supplies", "overdue"]] * 200
