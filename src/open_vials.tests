import keys
import tasks
import server/scenarios { move_clock }
import ./goods { Goods }
import ./scenes {
  add_kept_polio, add_penta, add_polio, add_site_with, date_of, enter, manager, preview, set_keeps,
  stock_at, test_keys, with_server,
}

with scenarios
with Keys, keys.KeyChecks = test_keys()

test "nothing can be kept of a vaccine that doesn't keep" {
  with_server(() => {
    polio = add_polio()
    site = add_site_with("Kinigi", polio, Goods { vials: 3 })
    refused = site.report(polio, 0, 1, 4, 1)
    expect refused.status() == 400 and refused.text_at("field") == "doses_kept"

    null = `{"vials_opened":1,"doses_given":4,"doses_kept":null,"ran_out":false}`
    expect site.nurse.put("{site.path}/reports/{polio}/{date_of(0)}", null).status() == 400
    expect site.report(polio, 0, 1, 4).int_at("doses_kept") == 0
    expect site.report(polio, 0, 1, 4, 0).int_at("doses_kept") == 0
  })
}

test "a report has to say what it kept, which is less than a vial and no more than was left" {
  with_server(() => {
    polio = add_kept_polio()
    site = add_site_with("Kinigi", polio, Goods { vials: 3 })
    silent = site.report(polio, 0, 1, 4)
    expect silent.status() == 400 and silent.text_at("field") == "doses_kept"
    for (opened, given, kept) in [(1, 0, 20), (2, 0, 20), (1, 5, 16), (1, 5, -1), (0, 0, 1)] {
      expect site.report(polio, 0, opened, given, kept).status() == 400
    }

    expect stock_at(site.path, polio).vials == 3
    expect site.report(polio, 0, 1, 1, 19).int_at("doses_kept") == 19
  })
}

test "kept doses can be given until 28 days after their vial was opened" {
  with_server(() => {
    polio = add_kept_polio()
    site = add_site_with("Kinigi", polio, Goods { vials: 3 })
    expect site.report(polio, -29, 1, 4, 16).status() == 200
    expect site.report(polio, -1, 0, 5, 11).status() == 200
    expect stock_at(site.path, polio).vials == 2
    expect site.nurse.get("{site.path}/stock").json_at("items.0.open_vial") == "null"

    expect site.report(polio, 0, 0, 1, 0).status() == 400
    expect site.report(polio, 0, 1, 1, 19).status() == 200
    expect stock_at(site.path, polio).vials == 1 and site.open_vial(polio) == (19, date_of(28))
  })
}

test "a report, a correction or a withdrawal can't take doses that a later report gave" {
  with_server(() => {
    polio = add_kept_polio()
    site = add_site_with("Kinigi", polio, Goods { vials: 1 })
    _ = site.report(polio, -5, 1, 4, 16)
    _ = site.report(polio, -1, 0, 6, 4)
    reports = site.nurse.get("{site.path}/reports").body
    for refused in [site.report(polio, -3, 0, 7, 9), site.report(polio, -5, 1, 4, 9)] {
      expect refused.status() == 409 and refused.text_at("code") == "later_report"
    }

    expect site.nurse.get("{site.path}/reports").body == reports
    expect site.report(polio, -3, 0, 6, 10).status() == 200
    expect site.withdraw(polio, -5).text_at("code") == "later_report"
    expect stock_at(site.path, polio).vials == 0 and site.open_vial(polio) == (4, date_of(23))
    expect site.withdraw(polio, -1).status() == 204
    expect site.open_vial(polio) == (10, date_of(23))
  })
}

test "a change can't put a vial out of date for a report that's several sessions later" {
  with_server(() => {
    polio = add_kept_polio()
    site = add_site_with("Kinigi", polio, Goods { vials: 2 })
    for (day, opened, kept) in [(-40, 1, 19), (-20, 1, 18), (-15, 0, 17), (-1, 0, 16)] {
      expect site.report(polio, day, opened, 1, kept).status() == 200
    }

    expect site.report(polio, -20, 0, 1, 18).text_at("code") == "later_report"
    expect site.withdraw(polio, -20).text_at("code") == "later_report"
    expect site.withdraw(polio, -40).status() == 204
  })
}

test "reports that arrive together can't give the same kept doses" {
  with_server(() => {
    polio = add_kept_polio()
    site = add_site_with("Kinigi", polio, Goods { vials: 1 })
    _ = site.report(polio, -5, 1, 4, 16)
    replies = tasks.map_index(4, at => site.report(polio, -at, 0, 10, 6))

    // Those before the winner's day clash with it, and those after it start with too few doses.
    winner = replies.find_where(reply => reply.status() == 200) else panic("none was accepted")
    for at, reply in replies {
      if at != winner {
        expect reply.status() == if at > winner { 409 } else { 400 }
      }
    }
  })
}

test "an open vial is shown until its last day ends in Rwanda, and a withdrawal can't revive it" {
  with_server(() => {
    polio = add_kept_polio()
    site = add_site_with("Kinigi", polio, Goods { vials: 1 })
    _ = site.report(polio, -28, 1, 4, 16)
    _ = site.report(polio, 0, 0, 1, 15)
    move_clock(12h)
    expect site.open_vial(polio) == (15, date_of(0))
    move_clock(1h)
    expect site.open_vial(polio) is none

    expect site.report(polio, 1, 0, 0, 0).status() == 200
    for day in [1, 0] {
      expect site.withdraw(polio, day).status() == 204 and site.open_vial(polio) is none
    }
  })
}

test "a spoiled open vial is recorded by a correction, and the depot's stock shows none" {
  with_server(() => {
    polio = add_kept_polio()
    site = add_site_with("Kinigi", polio, Goods { vials: 1 })
    _ = site.report(polio, -1, 1, 4, 16)
    expect site.report(polio, -1, 1, 4, 0).status() == 200 and site.open_vial(polio) is none

    _ = enter(manager(), "/depot", polio, "received", Goods { vials: 1 })
    expect not manager().get("/depot/stock").contains("open_vial")
  })
}

// ## When keeps_open_days changes

test "a change dates each clinic's open vial of that vaccine from the day that it was opened" {
  with_server(() => {
    (polio, penta) = (add_kept_polio(), add_penta())
    kinigi = add_site_with("Kinigi", polio, Goods { vials: 3 })
    muko = add_site_with("Muko", polio, Goods { vials: 3 })
    _ = enter(muko.nurse, muko.path, penta, "received", Goods { vials: 1, syringes: 10 })
    _ = kinigi.report(polio, -5, 1, 4, 16)
    _ = kinigi.report(polio, -1, 0, 4, 12)
    for vaccine in [polio, penta] { _ = muko.report(vaccine, -2, 1, 1, 9) }

    for days in [5, 20] {
      set_keeps(polio, days)
      expect kinigi.open_vial(polio) == (12, date_of(days - 5))
      expect muko.open_vial(polio) == (9, date_of(days - 2))
      expect muko.open_vial(penta) == (9, date_of(26))
    }
  })
}

test "a vial that a lower number ends gives no doses, and takes no space or syringes" {
  with_server(() => {
    penta = add_penta()
    site = add_site_with("Kinigi", penta, Goods { vials: 2, syringes: 14 }, 100)
    (opened_on, days) = each((-5, 4), (0, 0))
    stored = site.report(penta, opened_on, 1, 4, 6)
    _ = site.plan(penta, 1, 6)

    set_keeps(penta, days)
    expect site.open_vial(penta) is none
    expect stock_at(site.path, penta) == Goods { vials: 1, syringes: 10 }
    expect site.nurse.get("{site.path}/reports").json_at("items.0") == stored.body

    reply = preview(penta)
    expect reply.int_at("shares.0.need.vials_needed") == 1
    expect reply.int_at("shares.0.before.usable_vials") == 1
    expect reply.int_at("shares.0.free_cm3") == 75
  })
}

test "a higher number extends a vial on its last day, but doesn't revive one that's past it" {
  with_server(() => {
    polio = add_polio()
    set_keeps(polio, 7)
    site = add_site_with("Kinigi", polio, Goods { vials: 1 })
    opened_on = each(-7, -8)
    _ = site.report(polio, opened_on, 1, 4, 16)

    set_keeps(polio, 28)
    expect site.open_vial(polio) == if opened_on == -7 { some((16, date_of(21))) } else { none }
  })
}

test "a lower number can be undone until the day ends in Rwanda" {
  with_server(() => {
    polio = add_kept_polio()
    site = add_site_with("Kinigi", polio, Goods { vials: 1 })
    _ = site.report(polio, -5, 1, 4, 16)
    lower = each(0, 2)

    set_keeps(polio, lower)
    move_clock(12h)
    set_keeps(polio, 28)
    expect site.open_vial(polio) == (16, date_of(23))

    set_keeps(polio, lower)
    move_clock(1h)
    set_keeps(polio, 28)
    expect site.open_vial(polio) is none
  })
}

test "a report that arrives together with a change leaves no vial on the old number" {
  with_server(() => {
    polio = add_kept_polio()
    sites = List.filled_by(4, at => add_site_with("Clinic {at}", polio, Goods { vials: 1 }))
    changer = each(0..4)
    _ = tasks.map_index(4, at => {
      if at == changer { set_keeps(polio, 3) }
      sites[at].report(polio, -1, 1, 4, 16)
    })

    for site in sites { expect site.open_vial(polio) == (16, date_of(2)) }
  })
}

test "reports that a lower number would refuse keep their doses, and block nothing else" {
  with_server(() => {
    polio = add_kept_polio()
    site = add_site_with("Kinigi", polio, Goods { vials: 3 })
    for (day, opened, kept) in [(-20, 1, 16), (-10, 0, 12), (-1, 0, 8)] {
      expect site.report(polio, day, opened, 4, kept).status() == 200
    }

    set_keeps(polio, each(0, 3))
    expect site.report(polio, 0, 0, 4, 0).status() == 400
    expect site.report(polio, -1, 0, 4, 0).status() == 400
    expect site.withdraw(polio, -20).text_at("code") == "later_report"
    expect site.report(polio, -20, 1, 20, 0).text_at("code") == "later_report"
    expect site.report(polio, -5, 0, 0, 0).text_at("code") == "later_report"

    expect site.report(polio, -25, 1, 20, 0).status() == 200
    for day in [-10, -1, -20] {
      expect site.withdraw(polio, day).status() == 204 and site.open_vial(polio) is none
    }

    expect stock_at(site.path, polio).vials == 2
  })
}

test "a withdrawal can't leave a report with a vial that a lower number has ended" {
  with_server(() => {
    polio = add_kept_polio()
    site = add_site_with("Kinigi", polio, Goods { vials: 2 })
    _ = site.report(polio, -10, 1, 4, 16)

    set_keeps(polio, 3)
    _ = site.report(polio, -2, 1, 4, 16)
    expect site.report(polio, -1, 0, 4, 12).status() == 200
    expect site.withdraw(polio, -2).text_at("code") == "later_report"
  })
}

test "a vial that was past its last day only comes back if it's reported afresh" {
  with_server(() => {
    polio = add_polio()
    set_keeps(polio, 7)
    site = add_site_with("Kinigi", polio, Goods { vials: 1 })
    _ = site.report(polio, -8, 1, 4, 16)

    set_keeps(polio, 28)
    expect site.report(polio, 0, 0, 4, 12).status() == 400
    expect site.report(polio, -8, 1, 5, 15).status() == 200 and site.open_vial(polio) is none

    _ = site.withdraw(polio, -8)
    _ = site.report(polio, -8, 1, 5, 15)
    expect site.open_vial(polio) == (15, date_of(20))
  })
}
