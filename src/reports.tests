import keys
import tasks
import server/scenarios { move_clock }
import ./samples { bundles }
import ./scenes {
  Site, add_measles, add_polio, add_site_with, date_of, enter, stock_at, test_keys, with_server,
}

with scenarios
with Keys, keys.KeyChecks = test_keys()

const today = 0

test "a report uses whole vials and diluents, and a syringe for each dose" {
  with_server(() => {
    (measles, polio) = (add_measles(), add_polio())
    site = add_site_with("Kinigi", measles, bundles(5))
    _ = enter(site.nurse, site.path, polio, "received", Goods { vials: 2 })

    expect site.report(measles, today, 2, 13).status() == 200
    expect stock_at(site.path, measles) == Goods { ..bundles(3), syringes: 37 }
    expect site.report(polio, today, 1, 13).status() == 200
    expect stock_at(site.path, polio) == Goods { vials: 1 }
    expect site.nurse.get("{site.path}/reports").int_at("items.size") == 2
  })
}

test "a report that's repeated, corrected or withdrawn is never counted twice" {
  with_server(() => {
    measles = add_measles()
    site = add_site_with("Kinigi", measles, bundles(5))
    repeats = tasks.map_index(3, _ => site.report(measles, today, 4, 40))
    expect repeats.all(reply => reply.status() == 200)
    expect stock_at(site.path, measles) == bundles(1)

    _ = site.report(measles, today, 2, 20)
    expect stock_at(site.path, measles) == bundles(3)
    expect site.withdraw(measles, today).status() == 204
    expect site.withdraw(measles, today).status() == 404
    expect stock_at(site.path, measles) == bundles(5)
  })
}

test "a report that can't be right, or that names a patient, is refused" {
  with_server(() => {
    measles = add_measles()
    site = add_site_with("Kinigi", measles, bundles(2))
    expect site.report(measles, today, 1, 11).status() == 400
    expect site.report(measles, today, 3, 5).text_at("code") == "not_in_stock"
    expect site.report(measles, 1, 1, 5).status() == 400

    plain = `{"vials_opened":1,"doses_given":5,"ran_out":false}`
    expect site.nurse.put("{site.path}/reports/{measles}/0000-01-01", plain).status() == 400

    named = `{"vials_opened":1,"doses_given":1,"ran_out":false,"patient":"Keza"}`
    expect site.nurse.put("{site.path}/reports/{measles}/{date_of(today)}", named).status() == 400
    expect stock_at(site.path, measles) == bundles(2)
  })
}

test "a report that's over a year old can't be withdrawn" {
  with_server(() => {
    measles = add_measles()
    site = add_site_with("Kinigi", measles, bundles(5))
    _ = site.report(measles, today, 5, 50)
    move_clock(24h * 367)
    expect site.withdraw(measles, today).status() == 400
    expect stock_at(site.path, measles).is_empty()
  })
}

test "a report can be sent, corrected and withdrawn for the same 366 days" {
  with_server(() => {
    (measles, polio) = (add_measles(), add_polio())
    site = add_site_with("Kinigi", measles, bundles(5))
    _ = site.report(measles, today, 5, 50)
    age = each(0, 1, 91, 365, 366, 367, 4000)
    move_clock(24h * age)

    replies = [
      site.report(polio, today, 0, 0),
      site.report(measles, today, 4, 40),
      site.withdraw(measles, today),
    ]
    for reply in replies { expect (reply.status() < 300) == (age <= 366) }
    expect stock_at(site.path, measles) == bundles(if age <= 366 { 5 } else { 0 })
  })
}

// Whether each of its sessions ran out, newest first.
fn stock_outs_at(site: Site) -> List<Bool> {
  listed = json.parse(site.nurse.get("{site.path}/reports").body)
  listed.at("items").items().map(report => report.at("ran_out").bool())
}

test "a report or a correction that doesn't say whether it ran out is refused" {
  with_server(() => {
    measles = add_measles()
    site = add_site_with("Kinigi", measles, bundles(3))
    path = "{site.path}/reports/{measles}/{date_of(today)}"
    silent = each(
      `{"vials_opened":1,"doses_given":10}`,
      `{"vials_opened":1,"doses_given":10,"ran_out":null}`,
      `{"vials_opened":2,"doses_given":15}`,
    )

    refused = site.nurse.put(path, silent)
    expect refused.status() == 400 and refused.text_at("field") == "ran_out"
    expect stock_at(site.path, measles) == bundles(3) and stock_outs_at(site).is_empty()

    saved = site.nurse.put(path, `{"vials_opened":1,"doses_given":10,"ran_out":true}`)
    expect saved.status() == 200 and saved.json_at("ran_out") == "true"

    correction = site.nurse.put(path, silent)
    expect correction.status() == 400 and correction.text_at("field") == "ran_out"
    expect site.nurse.get("{site.path}/reports").json_at("items.0") == saved.body
    expect stock_at(site.path, measles) == bundles(2)
  })
}

test "a clinic's word on running out stands, until it corrects that report" {
  with_server(() => {
    measles = add_measles()
    site = add_site_with("Kinigi", measles, bundles(1))
    ran_out = each(false, true)
    expect site.report(measles, today, 1, 10, ran_out: ran_out).json_at("ran_out") == "{ran_out}"

    expect enter(site.nurse, site.path, measles, "received", bundles(2)).status() == 201
    expect stock_outs_at(site) == [ran_out]
    expect enter(site.nurse, site.path, measles, "lost", bundles(1)).status() == 201
    expect stock_outs_at(site) == [ran_out]
    _ = site.report(measles, -2, 1, 10)
    expect stock_outs_at(site) == [ran_out, false]

    _ = site.report(measles, today, 1, 10, ran_out: not ran_out)
    expect stock_outs_at(site) == [not ran_out, false]
  })
}
