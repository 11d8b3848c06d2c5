// Goods that have left the depot's stock for a clinic. Each delivery is on its way until the clinic
// confirms it (receipts.stet) or a manager cancels it (cancellations.stet).
import error
import json { Json }
import sql { Row }
import server/db { Tx }
import ./access { Deliveries, Manager }
import ./goods { Goods }
import ./proposal { ShareRecord }
import ./stock

pub type Status = on_the_way | received | canceled
pub Status is Json, Row

pub data Delivery is Json, Row {
  id: Int,
  allocation_id: Int,
  clinic_id: Int,
  vaccine_id: Int,
  goods: Goods,
  status: Status,
}

data NewDelivery is Row { allocation_id: Int, clinic_id: Int, vaccine_id: Int, goods: Goods }

pub fn send(
  edit tx: Tx,
  manager: Manager,
  allocation_id: Int,
  vaccine_id: Int,
  shares: [ShareRecord],
) {
  var new = List<NewDelivery>(), total = Goods {}
  for share in shares {
    if share.sent.is_empty() { continue }
    new.push(NewDelivery {
      allocation_id,
      clinic_id: share.clinic_id.value,
      vaccine_id,
      goods: share.sent,
    })

    total = total.plus(share.sent)
  }

  stock.change(edit tx, access.depot(manager), vaccine_id, removed: total)
  _ = tx.insert_all(access.all_deliveries(manager), new)
}

// A delivery ends only once, so its goods can't be added to two stores, or twice to one.
pub fn find_on_the_way(edit tx: Tx, deliveries: access.Table<Deliveries>, id: Int) -> Delivery {
  delivery = error.found(tx.find<Delivery>(deliveries, id))
  if delivery.status is not :on_the_way {
    fail error.conflict("That delivery has been received or canceled.", code: "delivery_ended")
  }

  delivery
}
