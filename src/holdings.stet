// What clinics can count on: their stock, their open vials and all that's on its way to them. To
// find it, pick out some `lots` and add them up.
import sql { Row }
import time { Date }
import server/db { Tx }
import ./access
import ./calendar
import ./goods { Goods, OpenDoses }
import ./open_vials { OpenVial }

// A clinic's stock of one vaccine, or a delivery that's on its way. `open_doses` is 0 unless
// there's an open vial that's in date.
pub data Lot is Row {
  clinic_id: Int,
  vaccine_id: Int,
  goods: Goods,
  open_doses: OpenDoses,
  open_use_by: Date?,
}

pub fn lots(
  stock: sql.Rows<access.Stock>,
  deliveries: access.Table<access.Deliveries>,
  today: Date,
) -> sql.Rows<Lot> {
  """
    select clinic_id, vaccine_id, vials, syringes, diluents, mixing_syringes,
      case when open_use_by >= {today} then open_doses else 0 end as open_doses, open_use_by
    from {stock} where clinic_id is not null
    union all
    select clinic_id, vaccine_id, vials, syringes, diluents, mixing_syringes, 0, null
    from {deliveries} where status = 'on_the_way'
    """
}

// What one clinic can count on of one vaccine.
pub data Holding is Row { goods: Goods = Goods {}, open: OpenVial = OpenVial {} }

pub data Total is Row { clinic_id: Int, vaccine_id: Int, holding: Holding }

// Returns a total for each clinic and vaccine that has any of these lots.
pub fn add_up(edit tx: Tx, chosen: sql.Rows<Lot>) -> List<Total> {
  tx.all<Total>("""
    select clinic_id, vaccine_id, sum(vials)::bigint as vials, sum(syringes)::bigint as syringes,
      sum(diluents)::bigint as diluents, sum(mixing_syringes)::bigint as mixing_syringes,
      max(open_doses) as doses, coalesce(max(open_use_by) - {calendar.epoch}, 0) as use_by
    from {chosen}
    group by clinic_id, vaccine_id
    """)
}

data Space is Row { clinic_id: Int, used_cm3: Size }

// Returns the cold space that these lots take, by clinic id. An open vial takes as much as any
// other.
pub fn used_cm3(edit tx: Tx, chosen: sql.Rows<Lot>) -> Map<Int, Size> {
  rows = tx.all<Space>("""
    select clinic_id, sum((vials + (open_doses > 0)::int) * vial_cm3)::bigint as used_cm3
    from {chosen} join {access.vaccines()} on vaccine.id = vaccine_id
    group by clinic_id
    """)
  Map.of(rows, row => (row.clinic_id, row.used_cm3))
}
