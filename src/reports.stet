// A clinic's reports of what its sessions used, with one for each vaccine and day. They say nothing
// about a patient.
import error
import json { Json }
import sql { Row }
import time { Date }
import server/db { Page, Tx }
import server/http
import server/row
import server/verbs { Verbs }
import ./access { AtClinic }
import ./calendar
import ./goods { Goods, OpenDoses, SessionCount, Vial }
import ./inputs { Paging }
import ./kept_doses { Around }
import ./open_vials { Usage }
import ./stock
import ./vaccines { Vaccine }

pub fn add_routes(edit router: http.Router<access.Login>) {
  router.query("GET /clinics/:clinic_id/reports", list_reports)
  router.change("PUT /clinics/:clinic_id/reports/:vaccine_id/:day", save_report)
  router.change("DELETE /clinics/:clinic_id/reports/:vaccine_id/:day", delete_report)
}

const max_days_back = 366

data Report is Json, Row {
  vaccine_id: Int,
  day: Date,
  vials_opened: SessionCount,
  doses_given: SessionCount,
  doses_kept: OpenDoses,
  ran_out: Bool,
}

// `ran_out` has no default, since only the clinic knows, and a wrong guess would lower its turnout.
data NewReport {
  vials_opened: SessionCount,
  doses_given: SessionCount,
  doses_kept: OpenDoses?,
  ran_out: Bool,
}

NewReport is Json { null_is_none = false }

fn NewReport.checked_doses_kept(self, vial: Vial) -> OpenDoses {
  if vial.keeps_open_days == 0 {
    if (@doses_kept else 0) > 0 {
      fail bad_doses_kept("This vaccine can't be kept once it's opened.")
    }

    return 0
  }

  kept = @doses_kept else fail bad_doses_kept("This vaccine keeps, so doses_kept is required.")
  if kept >= vial.doses_per_vial { fail bad_doses_kept("Only part of a vial can be kept.") }
  kept
}

fn bad_doses_kept(why: error.Sentence) -> error.Error {
  error.with_field(error.bad_request(why), "doses_kept")
}

fn list_reports(at: AtClinic, edit tx: Tx, paging: Paging) -> Page<Report> {
  tx.page<Report>(access.reports_of(at), "day desc, vaccine_id desc", paging.page())
}

pub fn is_reported(edit tx: Tx, at: AtClinic, vaccine_id: Int, day: Date) -> Bool {
  reports = access.reports_of(at)
  tx.one<Int>("select 1 from {reports} where vaccine_id = {vaccine_id} and day = {day}") is not none
}

fn check_report_day(day: Date) {
  if not (-max_days_back <= calendar.days_until(day) <= 0) {
    fail error.bad_request("A report has to be for today, or for a day in the last year.")
  }
}

// A report's column `use_by` holds its vial's stored last day.
pub const usage_columns: Sql = """
  day - {calendar.epoch} as day, vials_opened, doses_given, doses_kept,
  coalesce(use_by, day) - {calendar.epoch} as stored_last_day
  """

fn reports_around(edit tx: Tx, at: AtClinic, vaccine: Vaccine, day: Date) -> Around {
  reports = access.reports_of(at).where("vaccine_id = {vaccine.id}")

  // A mixed vaccine has never kept a dose. Any other may have, even if it doesn't keep now.
  related = if vaccine.vial.needs_mixing {
    reports.where("day = {day}")
  } else {
    reports.where("day >= {day}::date - {goods.max_open_days}::int")
  }

  found = tx.all<Usage>("select {usage_columns} from {related} order by day")
  Around {
    earlier: found.filter(usage => usage.day < day.day_number()),
    stored: found.first_where(usage => usage.day == day.day_number()),
    later: found.filter(usage => usage.day > day.day_number()),
  }
}

// A second report for a day corrects the first.
fn save_report(at: AtClinic, edit tx: Tx, vaccine_id: Int, day: Date, new: NewReport) -> Report {
  vaccine = vaccines.find(edit tx, vaccine_id)
  check_report_day(day)
  around = reports_around(edit tx, at, vaccine, day)
  usage = Usage {
    day: day.day_number(),
    vials_opened: new.vials_opened,
    doses_given: new.doses_given,
    doses_kept: new.checked_doses_kept(vaccine.vial),
    stored_last_day: around.last_day_to_store(vaccine.vial, day.day_number()),
  }

  replace_usage(edit tx, at, vaccine, around, usage)

  stored_last_day: Date? = if usage.keeps_new_vial() {
    Date.from_day_number(usage.stored_last_day)
  } else {
    none
  }

  row.required(tx.execute_one<Report>("""
    insert into {access.reports_of(at)}
      (clinic_id, vaccine_id, day, vials_opened, doses_given, doses_kept, use_by, ran_out)
    values ({at.clinic_id}, {vaccine_id}, {day}, {new.vials_opened}, {new.doses_given},
      {usage.doses_kept}, {stored_last_day}, {new.ran_out})
    on conflict (clinic_id, vaccine_id, day) do update
    set vials_opened = excluded.vials_opened, doses_given = excluded.doses_given,
      doses_kept = excluded.doses_kept, use_by = excluded.use_by, ran_out = excluded.ran_out
    returning *
    """))
}

fn delete_report(at: AtClinic, edit tx: Tx, vaccine_id: Int, day: Date) {
  if not is_reported(edit tx, at, vaccine_id, day) { fail error.not_found() }
  check_report_day(day)
  vaccine = vaccines.find(edit tx, vaccine_id)
  around = reports_around(edit tx, at, vaccine, day)
  replace_usage(edit tx, at, vaccine, around, none)
  tx.must_change(
    "delete from {access.reports_of(at)} where vaccine_id = {vaccine_id} and day = {day}"
  )
}

// Puts back what the day's stored report took from the clinic's stock, and takes what `new` used.
// It fails if the doses or the stock wouldn't then add up.
fn replace_usage(edit tx: Tx, at: AtClinic, vaccine: Vaccine, around: Around, new: Usage?) {
  (store, id, vial) = (access.store_of(at), vaccine.id.value, vaccine.vial)
  open = around.open_vial_with(vial, new)
  stock.change(edit tx, store, id, added: used_by(vial, around.stored), removed: used_by(vial, new))
  if vial.keeps_open_days > 0 { stock.set_open_vial(edit tx, store, id, open) }
}

fn used_by(vial: Vial, report: Usage?) -> Goods {
  usage = report else return Goods {}
  vial.used_by(usage.vials_opened, usage.doses_given)
}
