import keys
import tasks
import server/scenarios { move_clock }
import ./scenes {
  Site, add_measles, add_polio, add_site, allocate_now, bundles, enter, manager, stock_at,
  test_keys, with_server,
}

with scenarios
with Keys, keys.KeyChecks = test_keys()

const today: Str = "2027-03-01"

fn site_with(vaccine: Int, held: Goods) -> Site {
  site = add_site("Kinigi")
  _ = enter(site.nurse, site.path, vaccine, "received", held)
  site
}

test "a plan can be changed or dropped until its session is over" {
  with_server(() => {
    (site, measles) = (add_site("Kinigi"), add_measles())
    for (day, doses) in [(today, 5), ("2027-03-08", 12), ("2027-03-08", 30), ("2027-03-15", 8)] {
      expect site.plan(measles, day, doses).status() == 200
    }

    expect site.nurse.delete("{site.path}/plans/{measles}/2027-03-15").status() == 204
    plans = site.nurse.get("{site.path}/plans")
    expect plans.int_at("items.size") == 2 and plans.int_at("items.0.planned_doses") == 30

    _ = site.report(measles, today, 0, 0)
    expect site.plan(measles, today, 1).text_at("code") == "session_over"
    expect site.nurse.delete("{site.path}/plans/{measles}/{today}").status() == 409
    expect site.plan(measles, "2027-02-28", 1).text_at("code") == "session_over"
    expect site.plan(measles, "9999-12-31", 1).status() == 400
    expect site.plan(measles, "2027-03-08", 0).status() == 400
    expect site.plan(99, "2027-03-08", 1).status() == 404
  })
}

test "a report uses whole vials and diluents, and a syringe for each dose" {
  with_server(() => {
    (measles, polio) = (add_measles(), add_polio())
    site = site_with(measles, bundles(5))
    _ = enter(site.nurse, site.path, polio, "received", Goods { vials: 2 })

    expect site.report(measles, today, 2, 13).status() == 200
    expect stock_at(site.path, measles) == Goods { ..bundles(3), syringes: 37 }
    expect site.report(polio, today, 1, 13).status() == 200
    expect stock_at(site.path, polio) == Goods { vials: 1 }
    expect site.nurse.get("{site.path}/reports").int_at("items.size") == 2
  })
}

test "a report that's repeated, corrected or withdrawn is never counted twice" {
  with_server(() => {
    measles = add_measles()
    site = site_with(measles, bundles(5))
    repeats = tasks.map_index(3, _ => site.report(measles, today, 4, 40))
    expect repeats.all(reply => reply.status() == 200)
    expect stock_at(site.path, measles) == bundles(1)

    _ = site.report(measles, today, 2, 20)
    expect stock_at(site.path, measles) == bundles(3)
    expect site.nurse.delete("{site.path}/reports/{measles}/{today}").status() == 204
    expect site.nurse.delete("{site.path}/reports/{measles}/{today}").status() == 404
    expect stock_at(site.path, measles) == bundles(5)
  })
}

test "a report that can't be right, or that names a patient, is refused" {
  with_server(() => {
    measles = add_measles()
    site = site_with(measles, bundles(2))
    expect site.report(measles, today, 1, 11).status() == 400
    expect site.report(measles, today, 3, 5).text_at("code") == "not_in_stock"
    expect site.report(measles, "2027-03-02", 1, 5).status() == 400
    expect site.report(measles, "0000-01-01", 1, 5).status() == 400

    named = `{"vials_opened":1,"doses_given":1,"patient":"Keza"}`
    expect site.nurse.put("{site.path}/reports/{measles}/{today}", named).status() == 400
    expect stock_at(site.path, measles) == bundles(2)
  })
}

test "a clinic that's left with no usable vial ran out, unless it says otherwise" {
  with_server(() => {
    measles = add_measles()
    site = site_with(measles, bundles(2))
    expect site.report(measles, "2027-02-27", 1, 4).json_at("ran_out") == "false"
    expect site.report(measles, today, 1, 10).json_at("ran_out") == "true"

    _ = enter(site.nurse, site.path, measles, "received", bundles(5))
    expect site.report(measles, today, 1, 9).json_at("ran_out") == "true"

    denied = `{"vials_opened":1,"doses_given":9,"ran_out":false}`
    reply = site.nurse.put("{site.path}/reports/{measles}/{today}", denied)
    expect reply.json_at("ran_out") == "false"
  })
}

test "a session ran out even if the next delivery arrives before its report" {
  with_server(() => {
    measles = add_measles()
    site = site_with(measles, each(bundles(2), Goods { ..bundles(5), syringes: 20 }))
    _ = enter(manager(), "/depot", measles, "received", bundles(10))
    for day in [today, "2027-03-09"] { _ = site.plan(measles, day, 50) }

    move_clock(each(1h, 48h))
    _ = allocate_now(measles)
    expect site.receive(1).status() == 201
    _ = enter(site.nurse, site.path, measles, "lost", bundles(1))
    expect site.report(measles, today, 1, 10).json_at("ran_out") == "false"
    expect site.report(measles, today, 2, 20).json_at("ran_out") == "true"
  })
}

// Whether each of its sessions ran out, newest first.
fn stock_outs_at(site: Site) -> List<Bool> {
  listed = json.parse(site.nurse.get("{site.path}/reports").body)
  listed.at("items").items().map(report => report.at("ran_out").bool())
}

test "the session that took the last vial ran out, whichever report comes first" {
  with_server(() => {
    measles = add_measles()
    site = site_with(measles, bundles(2))
    move_clock(48h)
    _ = enter(site.nurse, site.path, measles, "received", bundles(5))

    for day in each([1, 2, 3], [3, 2, 1], [1, 3, 2]) {
      expect site.report(measles, "2027-03-0{day}", 1, 10).status() == 200
    }

    expect stock_outs_at(site) == [false, true, false]

    // The third session may then have taken the last vial, before that day's receipt.
    _ = site.nurse.delete("{site.path}/reports/{measles}/{today}")
    expect stock_outs_at(site) == [true, false]
  })
}

test "an earlier report doesn't overrule a clinic that said it didn't run out" {
  with_server(() => {
    measles = add_measles()
    site = site_with(measles, bundles(2))
    denied = `{"vials_opened":1,"doses_given":9,"ran_out":false}`
    _ = site.nurse.put("{site.path}/reports/{measles}/{today}", denied)
    _ = site.report(measles, "2027-02-27", 1, 4)
    expect stock_outs_at(site) == [false, false]
  })
}

test "a session that gave nothing ran out, unless its clinic was stocked before that day" {
  with_server(() => {
    measles = add_measles()
    site = site_with(measles, bundles(2))
    move_clock(24h)
    expect site.report(measles, "2027-03-02", 0, 0).json_at("ran_out") == "false"
    expect site.report(measles, today, 0, 0).json_at("ran_out") == "true"
  })
}

test "a report that's over a year old can't be withdrawn" {
  with_server(() => {
    measles = add_measles()
    site = site_with(measles, bundles(5))
    _ = site.report(measles, today, 5, 50)
    move_clock(24h * 367)
    expect site.nurse.delete("{site.path}/reports/{measles}/{today}").status() == 400
    expect stock_at(site.path, measles).is_empty()
  })
}

test "a report can be sent, corrected and withdrawn for the same 366 days" {
  with_server(() => {
    (measles, polio) = (add_measles(), add_polio())
    site = site_with(measles, bundles(5))
    _ = site.report(measles, today, 5, 50)
    age = each(0, 1, 91, 365, 366, 367, 4000)
    move_clock(24h * age)

    replies = [
      site.report(polio, today, 0, 0),
      site.report(measles, today, 4, 40),
      site.nurse.delete("{site.path}/reports/{measles}/{today}"),
    ]
    for reply in replies { expect (reply.status() < 300) == (age <= 366) }
    expect stock_at(site.path, measles) == bundles(if age <= 366 { 5 } else { 0 })
  })
}

test "a session ran out if its vials were lost that day, even if the report comes first" {
  with_server(() => {
    measles = add_measles()
    site = site_with(measles, bundles(5))
    move_clock(24h)
    _ = site.report(measles, today, 1, 10)
    _ = site.report(measles, "2027-03-02", 0, 0)

    lost = each(Goods { vials: 4 }, Goods { syringes: 31 }, Goods { diluents: 4 })
    _ = enter(site.nurse, site.path, measles, "lost", lost)
    expect stock_outs_at(site) == [true, false]
  })
}

test "a report or a correction that doesn't say whether it ran out is refused" {
  with_server(() => {
    measles = add_measles()
    site = site_with(measles, bundles(3))
    path = "{site.path}/reports/{measles}/{today}"
    silent = each(
      `{"vials_opened":1,"doses_given":10}`,
      `{"vials_opened":1,"doses_given":10,"ran_out":null}`,
      `{"vials_opened":2,"doses_given":15}`,
    )

    refused = site.nurse.put(path, silent)
    expect refused.status() == 400 and refused.text_at("field") == "ran_out"
    expect stock_at(site.path, measles) == bundles(3) and stock_outs_at(site).is_empty()

    saved = site.nurse.put(path, `{"vials_opened":1,"doses_given":10,"ran_out":true}`)
    expect saved.status() == 200 and saved.json_at("ran_out") == "true"

    correction = site.nurse.put(path, silent)
    expect correction.status() == 400 and correction.text_at("field") == "ran_out"
    expect site.nurse.get("{site.path}/reports").json_at("items.0") == saved.body
    expect stock_at(site.path, measles) == bundles(2)
  })
}
