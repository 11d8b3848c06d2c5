import keys
import server/scenarios
import ./scenes { add_measles, add_site, manager, test_keys, with_server }

with scenarios
with Keys, keys.KeyChecks = test_keys()

test "a manager adds a vaccine, and every clinic sees it" {
  with_server(() => {
    (nurse, id) = (add_site("Kinigi").nurse, add_measles())
    listed = nurse.get("/vaccines")
    expect listed.int_at("items.0.id") == id and listed.int_at("items.0.vial.doses_per_vial") == 10

    vial = listed.json_at("items.0.vial")
    expect nurse.post("/vaccines", `{"name":"BCG","vial":` + vial + "}").status() == 403
    expect manager().post("/vaccines", `{"name":"Measles","vial":` + vial + "}").status() == 409
  })
}

test "a vaccine has to say which supplies it needs, and hold a dose" {
  with_server(() => {
    for vial in [
      `{"doses_per_vial":10,"vial_cm3":25,"is_injected":true}`,
      `{"doses_per_vial":0,"vial_cm3":25,"is_injected":true,"needs_mixing":true}`,
      `{"doses_per_vial":10,"vial_cm3":0,"is_injected":true,"needs_mixing":true}`,
    ] {
      expect manager().post("/vaccines", `{"name":"BCG","vial":` + vial + "}").status() == 400
    }
  })
}
