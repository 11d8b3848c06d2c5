// No route should be able to break these rules, so the tests write to the tables directly.
import keys
import server/scenarios
import server/test_db
import ./goods { Goods }
import ./scenes {
  add_measles, add_polio, add_site, allocate_now, bundles, enter, test_keys, with_server,
}

with scenarios
with Keys, keys.KeyChecks = test_keys()

// Returns whether the database accepts this delivery of vaccine 1 to clinic 1.
fn accepts(sent: Goods) -> Bool {
  allocation_id = allocate_now(1).int_at("id")
  with db.Pool = db.new_pool(), db.Db = test_db.of_scene() {
    _ = db.execute("""
      insert into delivery
        (allocation_id, clinic_id, vaccine_id, vials, syringes, diluents, mixing_syringes)
      values ({allocation_id}, 1, 1,
        {sent.vials}, {sent.syringes}, {sent.diluents}, {sent.mixing_syringes})
      """) catch _ {
      return false
    }
  }

  true
}

test "the database refuses a delivery that wouldn't fit" {
  with_server(() => {
    (site, _, polio) = (add_site("Kinigi", 95), add_measles(), add_polio())
    _ = enter(site.nurse, site.path, polio, "received", Goods { vials: 1 })
    expect not accepts(bundles(4))
    expect accepts(bundles(2))
    expect not accepts(bundles(2))
    expect accepts(bundles(1))
  })
}

test "the database refuses a vial that would lack a supply" {
  with_server(() => {
    (site, measles) = (add_site("Kinigi"), add_measles())
    _ = enter(site.nurse, site.path, measles, "received", Goods { syringes: 1 })
    expect not accepts(Goods { ..bundles(1), syringes: 8 })
    expect not accepts(Goods { ..bundles(1), diluents: 0 })
    expect not accepts(Goods { ..bundles(1), mixing_syringes: 0 })
    expect accepts(Goods { ..bundles(1), syringes: 9 })
  })
}
