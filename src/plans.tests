import keys
import server/scenarios
import ./samples { rota_vial }
import ./scenes {
  add_measles, add_site, add_stocked_rota, add_vaccine, date_of, is_last_page, test_keys,
  with_server,
}

with scenarios
with Keys, keys.KeyChecks = test_keys()

const today = 0

test "a plan can be changed or dropped until its session is over" {
  with_server(() => {
    (site, measles) = (add_site("Kinigi"), add_measles())
    for (day, doses) in [(today, 5), (7, 12), (7, 30), (14, 8)] {
      expect site.plan(measles, day, doses).status() == 200
    }

    expect site.drop_plan(measles, 14).status() == 204
    plans = site.nurse.get("{site.path}/plans")
    expect plans.int_at("items.size") == 2 and plans.int_at("items.0.planned_doses") == 30

    _ = site.report(measles, today, 0, 0)
    expect site.plan(measles, today, 1).text_at("code") == "session_over"
    expect site.drop_plan(measles, today).status() == 409
    expect site.plan(measles, -1, 1).text_at("code") == "session_over"
    last_day = "{site.path}/plans/{measles}/9999-12-31"
    expect site.nurse.put(last_day, `{"planned_doses":1}`).status() == 400
    expect site.plan(measles, 7, 0).status() == 400
    expect site.plan(99, 7, 1).status() == 404
  })
}

test "plans have limits, and are paged by day and then by vaccine" {
  with_server(() => {
    (site, rota) = (add_site("Kinigi"), add_stocked_rota())
    second = add_vaccine("Cholera", rota_vial)
    expect site.plan(rota, 366, 5000).status() == 200
    expect site.plan(rota, 367, 10).status() == 400 and site.plan(rota, 1, 5001).status() == 400
    for vaccine in [rota, second] { expect site.plan(vaccine, 1, 10).status() == 200 }

    first = site.nurse.get("{site.path}/plans?limit=2")
    expect plans_on(first) == [(rota, date_of(366)), (second, date_of(1))]
    last = site.nurse.get("{site.path}/plans?limit=2&after={first.text_at("next")}")
    expect plans_on(last) == [(rota, date_of(1))] and is_last_page(last)
  })
}

// Each plan's vaccine and day.
fn plans_on(page: scenarios.Reply) -> List<(Int, Text)> {
  listed = json.parse(page.body)
  listed.at("items")
    .items()
    .map(plan => (plan.at("vaccine_id").int(), plan.at("day").decode<Text>()))
}
