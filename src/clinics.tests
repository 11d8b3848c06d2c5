import keys
import server/scenarios { anonymous }
import ./scenes { manager, test_keys, with_server }

with scenarios
with Keys, keys.KeyChecks = test_keys()

test "a manager adds a clinic, under a name of its own" {
  with_server(() => {
    body = `{"name":"Kinigi","cold_space_cm3":5000}`
    expect anonymous().post("/clinics", body).status() == 401
    expect manager().post("/clinics", body).body == `{"id":1,"name":"Kinigi","cold_space_cm3":5000}`
    expect manager().post("/clinics", body).text_at("code") == "name_taken"
    expect manager().post("/clinics", `{"name":" ","cold_space_cm3":1}`).status() == 400
    expect manager().post("/clinics", `{"name":"Muko","cold_space_cm3":-1}`).status() == 400
  })
}
