import keys
import server/scenarios
import ./scenes { add_measles, add_site, manager, test_keys, with_server }

with scenarios
with Keys, keys.KeyChecks = test_keys()

test "a manager adds a vaccine, and every clinic sees it" {
  with_server(() => {
    (nurse, id) = (add_site("Kinigi").nurse, add_measles())
    listed = nurse.get("/vaccines")
    expect listed.int_at("items.0.id") == id and listed.int_at("items.0.vial.doses_per_vial") == 10

    vial = listed.json_at("items.0.vial")
    expect nurse.post("/vaccines", `{"name":"BCG","vial":` + vial + "}").status() == 403
    expect manager().post("/vaccines", `{"name":"Measles","vial":` + vial + "}").status() == 409
  })
}

test "a vaccine has to say which supplies it needs, and hold a dose" {
  with_server(() => {
    for vial in [
      `{"doses_per_vial":10,"vial_cm3":25,"is_injected":true}`,
      `{"doses_per_vial":0,"vial_cm3":25,"is_injected":true,"needs_mixing":true}`,
      `{"doses_per_vial":10,"vial_cm3":0,"is_injected":true,"needs_mixing":true}`,
    ] {
      expect manager().post("/vaccines", `{"name":"BCG","vial":` + vial + "}").status() == 400
    }
  })
}

fn add_keeping(days: Str, needs_mixing: Bool = false) -> scenarios.Reply {
  vial = `"doses_per_vial":20,"vial_cm3":10,"is_injected":false,"needs_mixing":` + "{needs_mixing}"
  keeps = if days.is_empty() { "" } else { `,"keeps_open_days":` + days }
  manager().post("/vaccines", `{"name":"Polio","vial":{` + vial + keeps + "}}")
}

test "a vaccine keeps for up to 28 days once opened, unless it's mixed" {
  with_server(() => {
    for days in ["29", "-1", "1.5", "null", `"7"`] { expect add_keeping(days).status() == 400 }
    expect add_keeping("1", needs_mixing: true).status() == 400

    (days, needs_mixing, shown) = each(("", false, 0), ("0", true, 0), ("28", false, 28))
    expect add_keeping(days, needs_mixing).int_at("vial.keeps_open_days") == shown
    expect manager().get("/vaccines").int_at("items.0.vial.keeps_open_days") == shown
  })
}
