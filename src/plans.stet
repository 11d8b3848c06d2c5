// A clinic's plans, each of which says how many doses of a vaccine it expects to give on one day.
import error
import json { Json }
import sql { Row }
import time { Date }
import server/db { Page, Tx }
import server/http
import server/verbs { Verbs }
import ./access { AtClinic }
import ./calendar
import ./inputs { Paging }
import ./need { SessionSize }
import ./reports
import ./vaccines

pub fn add_routes(edit router: http.Router<access.Login>) {
  router.query("GET /clinics/:clinic_id/plans", list_plans)
  router.change("PUT /clinics/:clinic_id/plans/:vaccine_id/:day", save_plan)
  router.change("DELETE /clinics/:clinic_id/plans/:vaccine_id/:day", delete_plan)
}

const max_days_ahead = 366

data Plan is Json, Row { vaccine_id: Int, day: Date, planned_doses: SessionSize }
data NewPlan is Json { planned_doses: SessionSize }

fn list_plans(at: AtClinic, edit tx: Tx, paging: Paging) -> Page<Plan> {
  tx.page<Plan>(access.plans_of(at), "day desc, vaccine_id desc", paging.page())
}

// Turnout compares a report with its plan, so a plan can't be rewritten to match what happened.
fn check_plan_is_open(edit tx: Tx, at: AtClinic, vaccine_id: Int, day: Date) {
  if calendar.days_until(day) < 0 or reports.is_reported(edit tx, at, vaccine_id, day) {
    fail error.conflict("That session is over, so its plan can't change.", code: "session_over")
  }
}

fn save_plan(at: AtClinic, edit tx: Tx, vaccine_id: Int, day: Date, new: NewPlan) -> Plan {
  _ = vaccines.find(edit tx, vaccine_id)
  check_plan_is_open(edit tx, at, vaccine_id, day)
  if calendar.days_until(day) > max_days_ahead {
    fail error.bad_request("A plan can't be more than a year ahead.")
  }

  tx.execute("""
    insert into {access.plans_of(at)} (clinic_id, vaccine_id, day, planned_doses)
    values ({at.clinic_id}, {vaccine_id}, {day}, {new.planned_doses})
    on conflict (clinic_id, vaccine_id, day) do update set planned_doses = excluded.planned_doses
    """)
  Plan { vaccine_id, day, planned_doses: new.planned_doses }
}

fn delete_plan(at: AtClinic, edit tx: Tx, vaccine_id: Int, day: Date) {
  check_plan_is_open(edit tx, at, vaccine_id, day)
  tx.must_change(
    "delete from {access.plans_of(at)} where vaccine_id = {vaccine_id} and day = {day}"
  )
}
