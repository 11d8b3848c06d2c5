import json
import keys
import tasks
import server/scenarios
import ./goods { Goods }
import ./samples { bundles, rota_vial }
import ./scenes {
  Site, add_measles, add_site, add_vaccine, allocate_now, cancel_delivery, enter, manager,
  send_four, stock_at, test_keys, with_server,
}

with scenarios
with Keys, keys.KeyChecks = test_keys()

test "a canceled delivery goes back to the depot, and can be allocated again" {
  with_server(() => {
    (site, measles) = send_four()
    expect site.nurse.post("/deliveries/1/cancel", "").status() == 403
    expect cancel_delivery(1).text_at("status") == "canceled"
    expect cancel_delivery(1).status() == 409 and site.receive(1).status() == 409
    expect stock_at("/depot", measles) == bundles(10)
    expect allocate_now(measles).int_at("shares.0.send.vials") == 4
  })
}

test "a delivery can't be canceled into a depot that would then hold too much" {
  with_server(() => {
    (site, rota) = (add_site("Kinigi"), add_vaccine("Rota", rota_vial))
    _ = enter(manager(), "/depot", rota, "received", Goods { vials: 10_000_000 })
    _ = site.plan(rota, 1, 50)
    expect allocate_now(rota).int_at("shares.0.send.vials") == 5
    _ = enter(manager(), "/depot", rota, "received", Goods { vials: 1 })

    refused = cancel_delivery(1)
    expect refused.status() == 409 and refused.text_at("code") == "too_much_stock"
    expect manager().get("/deliveries").text_at("items.0.status") == "on_the_way"

    _ = enter(manager(), "/depot", rota, "lost", Goods { vials: 1 })
    expect cancel_delivery(1).status() == 200 and stock_at("/depot", rota).vials == 10_000_000
  })
}

test "a delivery can't be canceled while later vials count on its supplies" {
  with_server(() => {
    (site, measles) = (add_site("Kinigi"), add_measles())
    _ = enter(manager(), "/depot", measles, "received", bundles(10))
    _ = enter(site.nurse, site.path, measles, "received", Goods { vials: 4 })
    _ = site.plan(measles, 1, 40)
    expect allocate_now(measles).int_at("shares.0.send.syringes") == 40

    _ = enter(site.nurse, site.path, measles, "lost", Goods { vials: 4 })
    expect allocate_now(measles).json_at("shares.0.send") == json.encode(Goods { vials: 4 })
    expect cancel_delivery(1).text_at("code") == "later_delivery"

    expect cancel_delivery(2).status() == 200
    expect cancel_delivery(1).status() == 200 and stock_at("/depot", measles) == bundles(10)
  })
}

// Delivery 2 has one more vial for the clinic, and gets there before delivery 1.
fn overtake_first(site: Site, measles: Int) {
  _ = site.plan(measles, 2, 10)
  expect allocate_now(measles).json_at("shares.0.send") == json.encode(bundles(1))
  expect site.receive(2).status() == 201
}

test "a delivery can't be canceled once the vials that count on its supplies have arrived" {
  with_server(() => {
    (site, measles) = (add_site("Kinigi"), add_measles())
    _ = enter(manager(), "/depot", measles, "received", bundles(10))
    _ = enter(site.nurse, site.path, measles, "received", Goods { vials: 2 })
    _ = site.plan(measles, 1, 20)
    _ = allocate_now(measles)
    overtake_first(site, measles)

    // That would leave it with 3 vials, and the supplies for 1.
    expect cancel_delivery(1).text_at("code") == "supplies_needed"
    expect stock_at("/depot", measles) == Goods { ..bundles(7), vials: 9 }

    _ = enter(site.nurse, site.path, measles, "lost", Goods { vials: 2 })
    expect cancel_delivery(1).status() == 200
  })
}

test "a delivery that was overtaken can be canceled, if its supplies are for its own vials" {
  with_server(() => {
    (site, measles) = send_four()
    overtake_first(site, measles)
    _ = enter(site.nurse, site.path, measles, "lost", Goods { syringes: 1 })
    expect cancel_delivery(1).status() == 200 and stock_at("/depot", measles) == bundles(9)
  })
}

test "a cancellation counts only the part of a later delivery that arrived" {
  with_server(() => {
    (site, measles) = (add_site("Kinigi"), add_measles())
    _ = enter(manager(), "/depot", measles, "received", bundles(10))
    _ = enter(site.nurse, site.path, measles, "received", Goods { ..bundles(1), diluents: 0 })
    _ = site.plan(measles, 1, 10)
    _ = allocate_now(measles)

    // Delivery 2 then has a vial, and a diluent to spare.
    _ = enter(site.nurse, site.path, measles, "received", Goods { ..bundles(1), diluents: 0 })
    _ = site.plan(measles, 1, 30)
    expect allocate_now(measles).int_at("shares.0.send.diluents") == 2
    expect site.receive(2, json.object().put("goods", bundles(1)).finish()).status() == 201
    _ = enter(site.nurse, site.path, measles, "received", Goods { diluents: 1 })
    expect cancel_delivery(1).text_at("code") == "supplies_needed"
  })
}

test "supplies can be canceled once the vials that followed them have been" {
  with_server(() => {
    (site, measles) = (add_site("Kinigi"), add_measles())
    _ = enter(manager(), "/depot", measles, "received", bundles(10))
    _ = enter(site.nurse, site.path, measles, "received", Goods { vials: 1 })
    for day in [1, 2] {
      _ = site.plan(measles, day, 10)
      _ = allocate_now(measles)
    }

    expect cancel_delivery(2).status() == 200
    expect cancel_delivery(1).status() == 200
  })
}

test "when receipts and cancellations race, the goods end up in one place" {
  with_server(() => {
    (site, measles) = send_four()
    replies =
      tasks.map_index(4, at => if at % 2 == 0 { site.receive(1) } else { cancel_delivery(1) })
    expect replies.count(reply => reply.status() == 409) == 3
    expect stock_at(site.path, measles).plus(stock_at("/depot", measles)) == bundles(10)
  })
}
