import keys
import tasks
import server/scenarios
import ./samples { bundles }
import ./scenes {
  add_measles, add_polio, add_site, enter, manager, stock_at, test_keys, with_server,
}

with scenarios
with Keys, keys.KeyChecks = test_keys()

test "receipts and losses change one store's stock of one vaccine" {
  with_server(() => {
    (site, measles, polio) = (add_site("Kinigi"), add_measles(), add_polio())
    expect enter(manager(), "/depot", measles, "received", bundles(10)).status() == 201
    expect enter(site.nurse, site.path, measles, "received", bundles(3)).status() == 201
    expect enter(site.nurse, site.path, polio, "received", Goods { vials: 7 }).status() == 201
    expect enter(manager(), "/depot", measles, "lost", bundles(1)).status() == 201
    expect enter(manager(), site.path, polio, "lost", Goods { vials: 2 }).status() == 201

    expect stock_at("/depot", measles) == bundles(9) and stock_at("/depot", polio).is_empty()
    expect stock_at(site.path, measles) == bundles(3) and stock_at(site.path, polio).vials == 5

    entries = site.nurse.get("{site.path}/entries")
    expect entries.int_at("items.size") == 3 and entries.text_at("items.0.kind") == "lost"
    expect manager().get("/depot/entries").int_at("items.size") == 2
    expect enter(site.nurse, "/depot", measles, "lost", bundles(1)).status() == 403
  })
}

test "an entry that can't be right is refused, and changes nothing" {
  with_server(() => {
    measles = add_measles()
    _ = enter(manager(), "/depot", measles, "received", bundles(2))

    too_many_lost = enter(manager(), "/depot", measles, "lost", Goods { vials: 1, syringes: 21 })
    expect too_many_lost.text_at("code") == "not_in_stock"
    too_many = enter(manager(), "/depot", measles, "received", Goods { vials: 1_000_000_000 })
    expect too_many.text_at("code") == "too_much_stock"
    expect enter(manager(), "/depot", measles, "received", Goods {}).status() == 400
    expect enter(manager(), "/depot", 99, "received", bundles(1)).status() == 404

    expect stock_at("/depot", measles) == bundles(2)
    expect manager().get("/depot/entries").int_at("items.size") == 1
  })
}

test "entries that arrive together all count, and can't take the same vial" {
  with_server(() => {
    (site, measles) = (add_site("Kinigi"), add_measles())
    _ = tasks.map_index(3, _ => enter(site.nurse, site.path, measles, "received", bundles(1)))
    expect stock_at(site.path, measles) == bundles(3)

    losses = tasks.map_index(3, _ => enter(site.nurse, site.path, measles, "lost", bundles(2)))
    expect losses.map(reply => Int(reply.status())).sorted() == [201, 409, 409]
    expect stock_at(site.path, measles) == bundles(1)
  })
}

test "a receipt that's sent again under its key counts once, even if a reply is lost" {
  with_server(() => {
    (client, measles) = (manager().with_header("idempotency-key", "k"), add_measles())
    _ = simulate(
      only: [:lost_reply],
      () => enter(client, "/depot", measles, "received", bundles(4)),
    )
    expect enter(client, "/depot", measles, "received", bundles(4)).status() == 201
    expect stock_at("/depot", measles) == bundles(4)
  })
}
