import keys
import server/scenarios { kill, start, wait }
import ./samples { bundles, rota_vial }
import ./scenes {
  add_kept_polio, add_measles, add_penta, add_polio, add_site, add_site_with, add_stocked_rota,
  add_vaccine, allocate_now, date_of, enter, manager, preview, stock_at, test_keys, with_server,
}

with scenarios
with Keys, keys.KeyChecks = test_keys()

test "a preview shares out the depot's stock by need, and changes nothing" {
  with_server(() => {
    (small, large, measles) = (add_site("Kinigi"), add_site("Muko"), add_measles())
    _ = enter(manager(), "/depot", measles, "received", bundles(6))
    for day in [1, 8, 15, 22] {
      _ = small.plan(measles, day, 3)
      _ = large.plan(measles, day, 20)
    }

    reply = preview(measles)
    expect reply.int_at("shares.0.need.vials_needed") == 4
    expect reply.json_at("shares.0.send") == json.encode(bundles(2))
    expect reply.json_at("shares.1.send") == json.encode(bundles(4))
    expect reply.int_at("left_at_depot.vials") == 0 and stock_at("/depot", measles) == bundles(6)

    expect small.nurse.get("/allocations/preview?vaccine_id={measles}").status() == 403
    expect preview(99).status() == 404 and preview(measles, 91).status() == 400
  })
}

test "need counts this vaccine's sessions that are still to come in the days covered" {
  with_server(() => {
    (site, measles, polio) = (add_site("Kinigi"), add_measles(), add_polio())
    for (day, doses) in [(0, 1), (27, 10), (28, 100)] { _ = site.plan(measles, day, doses) }

    _ = site.plan(polio, 1, 1000)
    expect preview(measles).int_at("shares.0.need.planned_doses") == 11
    expect preview(measles, 29).int_at("shares.0.need.planned_doses") == 111

    _ = site.report(polio, 0, 0, 0)
    expect preview(measles).int_at("shares.0.need.planned_doses") == 11
    _ = site.report(measles, 0, 0, 0)
    expect preview(measles).int_at("shares.0.need.planned_doses") == 10
  })
}

test "a clinic's stock counts as its supply, and other vaccines only fill its refrigerator" {
  with_server(() => {
    (site, measles, polio) = (add_site("Kinigi", 200), add_measles(), add_polio())
    _ = enter(manager(), "/depot", measles, "received", bundles(50))
    _ = enter(site.nurse, site.path, measles, "received", bundles(2))
    _ = enter(site.nurse, site.path, polio, "received", Goods { vials: 3, syringes: 500 })
    _ = site.plan(measles, 1, 100)

    reply = preview(measles)
    expect reply.int_at("shares.0.before.usable_vials") == 2
      and reply.int_at("shares.0.free_cm3") == 90
    expect reply.json_at("shares.0.send") == json.encode(bundles(3))
    expect reply.json_at("shares.0.limited_by") == `["cold_space"]`

    _ = manager().patch(site.path, `{"cold_space_cm3":10}`)
    expect preview(measles).json_at("shares.0.send") == json.encode(Goods {})
  })
}

// Time passes quickest while the server is off.
fn skip_days(days: Int) {
  kill()
  wait(24h * days)
  start([])
}

test "another vaccine's open vial takes a whole vial's space until its last day is past" {
  with_server(() => {
    (measles, polio) = (add_measles(), add_kept_polio())
    _ = add_site_with("Kinigi", polio, Goods { vials: 2 }, 100).report(polio, -28, 1, 19, 1)
    expect preview(measles).int_at("shares.0.free_cm3") == 80
    skip_days(1)
    expect preview(measles).int_at("shares.0.free_cm3") == 90
  })
}

test "turnout and spilled doses count for 90 days" {
  with_server(() => {
    (site, measles) = (add_site("Kinigi"), add_measles())
    _ = enter(site.nurse, site.path, measles, "received", bundles(20))
    past = [0, 1, 2]
    for day in past[..] + [3] { _ = site.plan(measles, day, 100) }
    _ = site.plan(measles, 92, 200)

    skip_days(90)
    for day in past { expect site.report(measles, day, 6, 50).status() == 200 }
    reply = preview(measles)
    expect reply.int_at("shares.0.need.turnout_percent") == 50
    expect reply.int_at("shares.0.need.extra_loss_percent") == 20
    expect reply.int_at("shares.0.need.vials_needed") == 12

    skip_days(1)
    expect preview(measles).int_at("shares.0.need.vials_needed") == 20
  })
}

test "a clinic whose vials spoiled keeps its turnout, however late it enters the loss" {
  with_server(() => {
    (site, measles) = (add_site("Kinigi"), add_measles())
    _ = enter(site.nurse, site.path, measles, "received", bundles(30))
    past = [0, 1, 2]
    for day in past[..] + [9] { _ = site.plan(measles, day, 100) }

    skip_days(3)
    for day in past {
      expect site.report(measles, day, 1, 10, ran_out: true).status() == 200
    }

    _ = enter(site.nurse, site.path, measles, "lost", Goods { vials: 27 })
    reply = preview(measles)
    expect reply.int_at("shares.0.need.turnout_percent") == 100
    expect reply.int_at("shares.0.need.vials_needed") == 10
  })
}

test "small sessions that keep their vials leave enough for large ones" {
  with_server(() => {
    (small, large, polio) = (add_site("Kinigi"), add_site("Muko"), add_kept_polio())
    _ = enter(manager(), "/depot", polio, "received", Goods { vials: 20 })
    for day in 0..20 { _ = small.plan(polio, day, 4) }
    for day in [1, 8, 15, 22] { _ = large.plan(polio, day, 80) }

    reply = preview(polio)
    for at, vials in [4, 16] {
      expect reply.int_at("shares.{at}.send.vials") == vials
      expect reply.int_at("shares.{at}.after.days") == 28
    }
  })
}

test "need starts with the open vial, and uses each vial until its last day" {
  with_server(() => {
    polio = add_kept_polio()
    site = add_site_with("Kinigi", polio, Goods { vials: 1 })
    _ = site.report(polio, -25, 1, 4, 16)
    for day in [33, 3, 32, 4] { _ = site.plan(polio, day, 5) }

    reply = preview(polio, 40)
    expect reply.int_at("shares.0.need.vials_needed") == 2
    expect reply.int_at("shares.0.need.open_doses_used") == 5
    expect reply.int_at("shares.0.need.doses_left_in_vials") == 25
    expect reply.int_at("shares.0.before.days") == 4
    expect reply.text_at("shares.0.explanation").contains("5 doses will come from its open vial.")
  })
}

test "doses that could have been kept count as spills" {
  with_server(() => {
    (penta, held) = (add_penta(), Goods { vials: 5, syringes: 50 })
    (losing, keeping) = (add_site_with("Kinigi", penta, held), add_site_with("Muko", penta, held))
    for at, (opened, kept) in [(1, 2), (1, 4), (1, 6), (1, 8), (0, 0)] {
      expect losing.report(penta, at - 5, 1, 8, 0).status() == 200
      expect keeping.report(penta, at - 5, opened, 8, kept).status() == 200
    }

    for site in [losing, keeping] { _ = site.plan(penta, 1, 40) }
    reply = preview(penta)
    for at, (percent, vials) in [(25, 5), (0, 4)] {
      expect reply.int_at("shares.{at}.need.extra_loss_percent") == percent
      expect reply.int_at("shares.{at}.need.vials_needed") == vials
    }
  })
}

test "the last vial goes to a clinic with nothing, ahead of one with an open vial" {
  with_server(() => {
    polio = add_kept_polio()
    (opened, empty) = (add_site_with("Kinigi", polio, Goods { vials: 1 }), add_site("Muko"))
    _ = enter(manager(), "/depot", polio, "received", Goods { vials: 1 })
    _ = opened.report(polio, -1, 1, 1, 19)
    _ = opened.plan(polio, 1, 59)
    _ = empty.plan(polio, 1, 20)

    reply = preview(polio)
    expect reply.int_at("shares.0.need.vials_needed") == 2
    expect reply.int_at("shares.0.before.days") == 9
    expect reply.int_at("shares.0.send.vials") == 0 and reply.int_at("shares.1.send.vials") == 1
  })
}

test "sessions that were put off or called off don't lower turnout" {
  with_server(() => {
    rota = add_stocked_rota()
    (late, idle) = (add_site_with("Kinigi", rota, Goods { vials: 60 }), add_site("Muko"))
    for site in [late, idle] {
      site.plan_days(rota, [-21, -14, -7, 1], 200)
      for planned in [-21, -14, -7] { expect site.report(rota, planned, 0, 0).status() == 200 }
    }

    for held in [-20, -13, -6] { expect late.report(rota, held, 20, 200).status() == 200 }

    reply = preview(rota)
    for at in 0..2 {
      expect reply.int_at("shares.{at}.need.turnout_percent") == 100
      expect reply.int_at("shares.{at}.send.vials") == 20
    }
  })
}

fn turnout_and_need(vaccine: Int) -> (Int, Int) {
  reply = preview(vaccine)
  (reply.int_at("shares.0.need.turnout_percent"), reply.int_at("shares.0.need.vials_needed"))
}

test "a session that wasn't held isn't one of the three that turnout takes" {
  with_server(() => {
    rota = add_stocked_rota()
    site = add_site_with("Kinigi", rota, Goods { vials: 15 })
    site.plan_days(rota, [-4, -3, -2, -1], 100)
    _ = site.plan(rota, 1, 200)
    for held in [-4, -3] { _ = site.report(rota, held, 5, 50) }
    _ = site.report(rota, -2, 0, 0)
    expect turnout_and_need(rota) == (100, 20)

    _ = site.report(rota, -1, 5, 50)
    expect turnout_and_need(rota) == (50, 10)
    _ = site.report(rota, -2, 0, 0, ran_out: true)
    expect turnout_and_need(rota) == (63, 13)
  })
}

test "a share says how many of the last 90 days' sessions are unreported" {
  with_server(() => {
    rota = add_stocked_rota()
    site = add_site_with("Kinigi", rota, Goods { vials: 10 })
    site.plan_days(rota, [-91, -90, -1, 2], 100)

    made = allocate_now(rota)
    expect made.text_at("shares.0.explanation").ends_with(
      "gets 0 vials. It has 2 unreported sessions, so it may have less than the books show."
    )
    expect made.int_at("shares.0.unreported_sessions") == 2
    expect made.int_at("shares.0.send.vials") == 0

    _ = site.report(rota, -90, 0, 0)
    _ = site.report(rota, -1, 10, 100)
    reply = preview(rota)
    expect reply.int_at("shares.0.unreported_sessions") == 0
    expect reply.int_at("shares.0.send.vials") == 10
    expect reply.text_at("shares.0.explanation").ends_with("gets 10 vials. Its need is met.")
    expect manager().get("/allocations/1").body == made.body

    site.plan_days(rota, [0], 100)
    site.plan_days(add_polio(), [-1], 100)
    expect preview(rota).int_at("shares.0.unreported_sessions") == 0
  })
}

// A clinic that has opened all of its vials, in daily sessions of this size up to yesterday.
fn add_site_that_opened(name: Str, vaccine: Int, opened: [Int], doses: Int) -> scenes.Site {
  site = add_site_with(name, vaccine, Goods { vials: opened.sum() })
  for at, vials in opened {
    expect site.report(vaccine, at - opened.size, vials, doses).status() == 200
  }

  site
}

test "the allowance for spills is rounded down once, to whole vials" {
  with_server(() => {
    rota = add_stocked_rota()
    add_site_that_opened("Kinigi", rota, [1, 1, 1, 1, 1, 1, 2], 10)
      .plan_days(rota, [1, 2, 3, 4, 5, 6, 7], 10)
    add_site_that_opened("Muko", rota, [57, 57, 57, 58], 500).plan_days(rota, [1, 2, 3, 4], 500)
    add_site_that_opened("Busogo", rota, [2, 2, 2], 10).plan_days(rota, [1], 110)

    reply = preview(rota)
    for at, (vials, percent) in [(8, 14), (229, 14), (13, 25)] {
      expect reply.int_at("shares.{at}.need.vials_needed") == vials
      expect reply.int_at("shares.{at}.need.extra_loss_percent") == percent
    }
  })
}

test "an explanation gives a shortage, an open vial's syringes and an unreported session together" {
  with_server(() => {
    vaccine = add_vaccine("IPV", Vial { ..rota_vial, is_injected: true, keeps_open_days: 28 })
    _ = enter(manager(), "/depot", vaccine, "received", Goods { vials: 5, syringes: 5 })
    site = add_site_with("Kinigi", vaccine, Goods { vials: 1, syringes: 4 })
    _ = site.report(vaccine, -1, 1, 4, 6)
    site.plan_days(vaccine, [-2, 1], 16)
    doubt = "It has 1 unreported session, so it may have less than the books show."

    refused = preview(vaccine)
    expect refused.json_at("shares.0.send") == json.encode(Goods {})
    expect refused.json_at("shares.0.limited_by") == `["depot_syringes"]`
    expect refused.text_at("shares.0.explanation").ends_with(
      [
        "gets 0 vials. It's still 1 vial short.",
        "It lacks 6 syringes for its open vial, and the depot has too few.",
        doubt,
      ].join(" ")
    )

    _ = enter(manager(), "/depot", vaccine, "received", Goods { syringes: 1 })
    supplied = preview(vaccine)
    expect supplied.json_at("shares.0.send") == json.encode(Goods { syringes: 6 })
    expect supplied.int_at("shares.0.before.days") == 0
    expect supplied.int_at("shares.0.after.days") == 10
    expect supplied.json_at("shares.0.limited_by") == `["depot_syringes"]`
    expect supplied.text_at("shares.0.explanation").ends_with(
      [
        "gets 0 vials. It gets 6 syringes for its open vial. It's still 1 vial short.",
        "The depot has too few syringes for another vial.",
        doubt,
      ].join(" ")
    )
  })
}
