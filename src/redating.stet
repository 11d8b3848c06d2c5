// Has each clinic's open vial go by a vaccine's new keeps_open_days.
import sql { Row }
import server/db { Tx }
import ./access { Manager }
import ./calendar
import ./goods
import ./open_vials { Usage }
import ./reports
import ./stock
import ./vaccines { Vaccine }

data ClinicUsage is Row { clinic_id: Int, usage: Usage }

pub fn redate_open_vials(edit tx: Tx, manager: Manager, vaccine: Vaccine) {
  today = calendar.today()
  recent = access.reports_to_redate(manager)
    .where("vaccine_id = {vaccine.id} and day >= {today}::date - {goods.max_open_days}::int")

  // As in reports.stet, the stock is locked before its reports, or the two could deadlock.
  _ = tx.execute_all<Int>(
    "select id from {access.clinics_stock(manager)} where vaccine_id = {vaccine.id} for update"
  )

  // A vial whose last day is past may have been thrown away, so it keeps that day. One that this
  // change ends was in date until today, and stored reports may have used it until then.
  tx.execute("""
    update {recent} set use_by = greatest(day + {vaccine.vial.keeps_open_days}::int, {today})
    where use_by >= {today}
    """)

  rows = tx.all<ClinicUsage>("select clinic_id, {reports.usage_columns} from {recent} order by day")
  for clinic_id, own in rows.group_by(found => found.clinic_id) {
    open = open_vials.left_open(vaccine.vial, own.map(found => found.usage))
    stock.set_open_vial(edit tx, access.clinic_store(manager, clinic_id), vaccine.id.value, open)
  }
}
