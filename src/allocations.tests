import keys
import tasks
import server/scenarios
import ./samples { bundles }
import ./scenes {
  add_measles, add_polio, add_site, add_stocked_rota, allocate_now, enter, manager, stock_at,
  test_keys, with_server,
}

with scenarios
with Keys, keys.KeyChecks = test_keys()

fn vials_on_the_way() -> List<Int> {
  listed = json.parse(manager().get("/deliveries?status=on_the_way").body)
  listed.at("items").items().map(delivery => delivery.at("goods").at("vials").int())
}

test "an allocation is its preview, saved, with a delivery for each clinic that gets anything" {
  with_server(() => {
    (kinigi, muko, measles) = (add_site("Kinigi"), add_site("Muko"), add_measles())
    _ = enter(manager(), "/depot", measles, "received", bundles(10))
    _ = muko.plan(measles, 1, 35)

    previewed = manager().get("/allocations/preview?vaccine_id={measles}")
    made = allocate_now(measles)
    expect made.status() == 201 and made.json_at("shares") == previewed.json_at("shares")
    expect stock_at("/depot", measles) == bundles(6) and stock_at(muko.path, measles).is_empty()

    listed = manager().get("/deliveries?allocation_id={made.int_at("id")}")
    expect listed.int_at("items.size") == 1 and listed.text_at("items.0.clinic_name") == "Muko"
    expect listed.json_at("items.0.goods") == json.encode(bundles(4))
    expect muko.nurse.get("{muko.path}/deliveries").body == listed.body
    expect kinigi.nurse.get("{kinigi.path}/deliveries").int_at("items.size") == 0
    expect manager().get("/deliveries?allocation_id=99").int_at("items.size") == 0

    _ = muko.plan(measles, 1, 90)
    expect manager().get("/allocations/{made.int_at("id")}").body == made.body
    expect manager().get("/allocations").int_at("items.0.left_at_depot.vials") == 6
  })
}

test "a saved allocation keeps a clinic's old name, and its delivery has the new one" {
  with_server(() => {
    (site, rota) = (add_site("Kinigi"), add_stocked_rota())
    _ = site.plan(rota, 1, 50)
    expect allocate_now(rota).int_at("shares.0.send.vials") == 5
    expect manager().patch(site.path, `{"name":"Muko"}`).status() == 200

    expect manager().get("/allocations/1").text_at("shares.0.clinic_name") == "Kinigi"
    expect manager().get("/deliveries").text_at("items.0.clinic_name") == "Muko"
    expect scenes.preview(rota).text_at("shares.0.clinic_name") == "Muko"
  })
}

test "an allocation that's repeated under its key gets the first reply, whatever has changed" {
  with_server(() => {
    (site, rota) = (add_site("Kinigi"), add_stocked_rota())
    client = manager().with_header("idempotency-key", "k")
    body = json.object().put("vaccine_id", rota).finish()
    _ = site.plan(rota, 1, 50)
    first = client.post("/allocations", body)
    expect first.int_at("shares.0.send.vials") == 5

    _ = site.plan(rota, 1, 90)
    repeat = client.post("/allocations", body)
    expect repeat.status() == 201 and repeat.body == first.body and vials_on_the_way() == [5]
    expect allocate_now(rota).int_at("shares.0.send.vials") == 4
  })
}

test "an allocation with no clinics and no stock sends nothing" {
  with_server(() => {
    expect allocate_now(add_measles()).int_at("shares.size") == 0
  })
}

test "what's on its way counts as supply, even for allocations that are made together" {
  with_server(() => {
    (site, measles) = (add_site("Kinigi"), add_measles())
    _ = enter(manager(), "/depot", measles, "received", bundles(10))
    _ = site.plan(measles, 1, 40)

    expect tasks.map_index(3, _ => allocate_now(measles)).all(reply => reply.status() == 201)
    expect vials_on_the_way() == [4] and stock_at("/depot", measles) == bundles(6)
  })
}

test "two vaccines that are allocated together can't both have the same cold space" {
  with_server(() => {
    (site, both) = (add_site("Kinigi", 100), [add_measles(), add_polio()])
    for vaccine in both {
      _ = enter(manager(), "/depot", vaccine, "received", bundles(50))
      _ = site.plan(vaccine, 1, 500)
    }

    expect tasks.map_index(2, at => allocate_now(both[at])).all(reply => reply.status() == 201)
    expect vials_on_the_way() is [4] | [5]  // of measles, or of polio
  })
}

test "an allocation is saved whole or not at all, whatever fails" {
  set_time_limit(120s)
  with_server(() => {
    (kinigi, muko, measles) = (add_site("Kinigi"), add_site("Muko"), add_measles())
    _ = enter(manager(), "/depot", measles, "received", bundles(10))
    _ = kinigi.plan(measles, 8, 30)
    _ = muko.plan(measles, 8, 30)

    _ = simulate(() => allocate_now(measles))
    expect scenarios.becomes_true(5m, () => allocate_now(measles).end is :status(201))
    expect vials_on_the_way() == [3, 3] and stock_at("/depot", measles) == bundles(4)
  })
}
