import keys
import server/scenarios
import ./samples { bundles }
import ./scenes {
  add_measles, add_site, add_stocked_rota, allocate_now, cancel_delivery, enter, manager, preview,
  send_four, stock_at, test_keys, with_server,
}

with scenarios
with Keys, keys.KeyChecks = test_keys()

test "a delivery is added to its clinic's stock, once" {
  with_server(() => {
    (site, measles) = send_four()
    expect add_site("Muko").receive(1).status() == 404
    expect site.receive(1).int_at("delivery_id") == 1
    expect site.receive(1).text_at("code") == "delivery_ended"
      and cancel_delivery(1).status() == 409

    expect stock_at(site.path, measles) == bundles(4) and stock_at("/depot", measles) == bundles(6)
    expect manager().get("/deliveries").text_at("items.0.status") == "received"
    expect manager().get("/deliveries?status=on_the_way").int_at("items.size") == 0
    expect allocate_now(measles).int_at("shares.0.before.usable_vials") == 4
  })
}

test "what didn't arrive is made up by the next allocation" {
  with_server(() => {
    (site, measles) = send_four()
    expect site.receive(1, json.object().put("goods", bundles(5)).finish()).status() == 400

    arrived = Goods { ..bundles(4), vials: 3, syringes: 0 }
    expect site.receive(1, json.object().put("goods", arrived).finish()).status() == 201
    expect stock_at(site.path, measles) == arrived and stock_at("/depot", measles) == bundles(6)

    missing = Goods { vials: 1, syringes: 40 }
    expect allocate_now(measles).json_at("shares.0.send") == json.encode(missing)
  })
}

test "a receipt's goods need a number for every item that was sent" {
  with_server(() => {
    (site, measles) = (add_site("Kinigi"), add_measles())
    _ = enter(manager(), "/depot", measles, "received", bundles(10))
    _ = site.plan(measles, 1, 50)
    expect allocate_now(measles).json_at("shares.0.send") == json.encode(bundles(5))

    for (body, missing) in [
      (`{"goods":{"vials":4}}`, "goods.syringes"),
      (`{"goods":{}}`, "goods.vials"),
      (`{"goods":{"vials":6,"syringes":50,"diluents":5}}`, "goods.mixing_syringes"),
      (`{"goods":{"vials":4,"syringes":50,"diluents":null,"mixing_syringes":5}}`, "goods.diluents"),
    ] {
      refused = site.receive(1, body)
      expect refused.status() == 400 and refused.text_at("field") == missing
    }

    expect manager().get("/deliveries").text_at("items.0.status") == "on_the_way"
    whole = `{"goods":{"vials":4,"syringes":50,"diluents":5,"mixing_syringes":5}}`
    expect site.receive(1, whole).status() == 201
    expect preview(measles).int_at("shares.0.before.usable_vials") == 4
    expect site.receive(1, `{"goods":{"vials":4}}`).text_at("code") == "delivery_ended"
  })
}

test "a receipt may leave out what wasn't sent, and an entry may leave out any item" {
  with_server(() => {
    (site, rota, vials) = (add_site("Kinigi"), add_stocked_rota(), each(4, 0))
    _ = site.plan(rota, 1, 50)
    _ = allocate_now(rota)
    body = json.object().object("goods", json.object().put("vials", vials)).finish()
    expect site.receive(1, body).status() == 201

    entry = `{"vaccine_id":1,"kind":"received","goods":{"syringes":1}}`
    expect site.nurse.post("{site.path}/entries", entry).status() == 201
    expect stock_at(site.path, rota) == Goods { vials, syringes: 1 }
  })
}

test "a receipt can't have an item that wasn't sent, and null goods confirm it all" {
  with_server(() => {
    (site, rota) = (add_site("Kinigi"), add_stocked_rota())
    _ = site.plan(rota, 1, 50)
    _ = allocate_now(rota)
    for body in [`{"goods":{"vials":5,"syringes":1}}`, `{"vials":4}`] {
      expect site.receive(1, body).status() == 400
    }

    expect site.receive(1, `{"goods":null}`).status() == 201
    expect stock_at(site.path, rota) == Goods { vials: 5 }
  })
}
