#!/usr/bin/env python3
"""Previews a vaccine whose sessions were all added since Postgres last took its statistics."""
import sys
import time

sys.dont_write_bytecode = True
from support.server import day, load, must, running, sql, timed

CLINICS = 500


def add_vaccine_with_sessions(name):
    vial = {"doses_per_vial": 10, "vial_cm3": 1, "is_injected": False, "needs_mixing": False}
    vaccine = must("POST", "/vaccines", {"name": name, "vial": vial})["id"]
    load(f"""
        insert into plan
        select id, {vaccine}, date '{day(0)}' + n, 10 from clinic, generate_series(-88, 28, 2) n;
        insert into report
        select id, {vaccine}, date '{day(0)}' + n, 1, 5, false
        from clinic, generate_series(-88, -4, 2) n""")
    return vaccine


with running():
    sql(f"""
        alter table plan set (autovacuum_enabled = false);
        alter table report set (autovacuum_enabled = false);
        insert into clinic (name, cold_space_cm3)
        select n::text, 1000 from generate_series(1, {CLINICS}) n""")
    add_vaccine_with_sessions("Old")
    sql("analyze plan, report")
    vaccine = add_vaccine_with_sessions("New")

    began = time.monotonic()
    shares = timed("GET", f"/allocations/preview?vaccine_id={vaccine}")["shares"]
    assert time.monotonic() - began < 5
    found = [(share["need"]["turnout_percent"], share["unreported_sessions"]) for share in shares]
    assert found == [(50, 1)] * CLINICS
