// A clinic confirms a delivery, which adds what arrived to its stock.
import error
import json { Json }
import server/db { Tx }
import server/http { Created }
import server/verbs { Verbs }
import ./access { AtClinic }
import ./deliveries { Delivery }
import ./goods { Count, Goods, Item }
import ./stock { Entry, NewEntry }

pub fn add_routes(edit router: http.Router<access.Login>) {
  router.change("POST /clinics/:clinic_id/deliveries/:id/receipt", receive)
}

// `goods` is what arrived fit to use, if that isn't everything. The rest is lost.
data Receipt is Json { goods: StatedGoods? }

// Unlike in an entry's goods, an item that's left out isn't 0, since that would write it off.
data StatedGoods { vials: Count?, syringes: Count?, diluents: Count?, mixing_syringes: Count? }
StatedGoods is Json { null_is_none = false }

fn StatedGoods.count(self, item: Item) -> Count? {
  match item {
    :vials => @vials
    :syringes => @syringes
    :diluents => @diluents
    :mixing_syringes => @mixing_syringes
  }
}

fn StatedGoods.checked_count(self, item: Item, sent: Goods) -> Count {
  if @count(item) is some(count) { return count }
  if sent.count(item) == 0 { return 0 }

  refusal = error.bad_request("Some were sent, so say how many arrived, even if that's 0.")
  fail error.with_field(refusal, "goods.{item.name}")
}

fn Receipt.arrived(self, sent: Goods) -> Goods {
  claim fails
    == (@goods is some(stated) and any item: Item {
      if stated.count(item) is some(count) {
        count > sent.count(item)
      } else {
        sent.count(item) > 0
      }
    })

  // So an item is only written off if the receipt gives a lower number for it.
  claim if succeeds {
    every item: Item {
      result.count(item) == (@goods?.count(item) else sent.count(item))
    }
  }

  stated = @goods else return sent
  arrived = Goods {
    vials: stated.checked_count(:vials, sent),
    syringes: stated.checked_count(:syringes, sent),
    diluents: stated.checked_count(:diluents, sent),
    mixing_syringes: stated.checked_count(:mixing_syringes, sent),
  }

  if not sent.covers(arrived) { fail error.bad_request("That's more than was sent.") }
  arrived
}

fn receive(at: AtClinic, edit tx: Tx, id: Int, receipt: Receipt) -> Created<Entry> {
  rows = access.deliveries_to(at)
  delivery = deliveries.find_on_the_way(edit tx, rows, id)
  arrived = receipt.arrived(delivery.goods)
  tx.save(rows, delivery, Delivery { ..delivery, status: :received })

  new = NewEntry { vaccine_id: delivery.vaccine_id, kind: :received, goods: arrived }
  Created(stock.record(edit tx, access.store_of(at), new, delivery_id: id))
}
