import keys
import server/scenarios { anonymous }
import ./scenes { add_site, manager, test_keys, with_server }

with scenarios
with Keys, keys.KeyChecks = test_keys()

test "a manager adds a clinic, under a name of its own" {
  with_server(() => {
    body = `{"name":"Kinigi","cold_space_cm3":5000}`
    expect anonymous().post("/clinics", body).status() == 401
    expect manager().post("/clinics", body).body == `{"id":1,"name":"Kinigi","cold_space_cm3":5000}`
    expect manager().post("/clinics", body).text_at("code") == "name_taken"
    expect manager().post("/clinics", `{"name":" ","cold_space_cm3":1}`).status() == 400
    expect manager().post("/clinics", `{"name":"Muko","cold_space_cm3":-1}`).status() == 400
  })
}

test "a manager sees every clinic, and a clinic only itself" {
  with_server(() => {
    (kinigi, muko) = (add_site("Kinigi"), add_site("Muko"))
    expect manager().get("/clinics").int_at("items.size") == 2
    expect manager().get(muko.path).text_at("name") == "Muko"
    expect manager().get("/clinics/99").status() == 404

    listed = muko.nurse.get("/clinics")
    expect listed.int_at("items.size") == 1 and listed.int_at("items.0.id") == muko.id
    expect muko.nurse.get(muko.path).status() == 200
    expect muko.nurse.get(kinigi.path).status() == 404
  })
}

test "only a manager changes a clinic" {
  with_server(() => {
    (_, muko) = (add_site("Kinigi"), add_site("Muko"))
    expect muko.nurse.patch(muko.path, `{"cold_space_cm3":9}`).status() == 403

    changed = manager().patch(muko.path, `{"cold_space_cm3":0}`)
    expect changed.body == `{"id":2,"name":"Muko","cold_space_cm3":0}`
    expect manager().patch(muko.path, `{"name":"Kinigi"}`).text_at("code") == "name_taken"
  })
}
