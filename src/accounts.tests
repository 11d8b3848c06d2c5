import keys
import tasks
import server/scenarios { Reply, TestClient }
import ./scenes { add_site, manager, test_keys, with_server, with_token }

with scenarios
with Keys, keys.KeyChecks = test_keys()

test "only a manager hands out tokens, and a token can be replaced or ended" {
  with_server(() => {
    nurse = add_site("Kinigi").nurse
    expect manager().get("/accounts").int_at("items.1.clinic_id") == 1
    expect nurse.post("/accounts/2/token", "").status() == 403

    renewed = with_token("renewed", manager().post("/accounts/2/token", "").text_at("token"))
    expect nurse.get("/clinics").status() == 401 and renewed.get("/clinics").status() == 200
    expect manager().delete("/accounts/2/token").status() == 204
    expect renewed.get("/clinics").status() == 401
  })
}

test "an account is a manager's or one clinic's" {
  with_server(() => {
    _ = add_site("Kinigi")
    for (body, status) in [
      (`{"name":"Aline","role":"clinic"}`, 400),
      (`{"name":"Aline","role":"clinic","clinic_id":9}`, 404),
      (`{"name":"Aline","role":"manager","clinic_id":1}`, 400),
      (`{"name":"Aline","role":"manager"}`, 201),
    ] {
      expect manager().post("/accounts", body).status() == status
    }

    aline = with_token("aline", manager().post("/accounts/3/token", "").text_at("token"))
    expect aline.get("/accounts").status() == 200 and aline.get("/clinics/1").status() == 200
  })
}

test "the admin's token is a setting, so no request can end or replace it" {
  with_server(() => {
    reply = manager().call(each("DELETE", "POST"), "/accounts/1/token", "")
    expect reply.status() == 409 and reply.text_at("code") == "token_is_a_setting"
  })
}

// Account 1 is the admin's, 2 is a clinic's, and 3 is another manager's.
type AccountId = Int where 1 <= it <= 3
data TokenChange { id: AccountId, is_replaced: Bool }
data Issued { id: AccountId, client: TestClient, works: Bool = true }

test "a token works until a manager is told that it's been ended or replaced" (
  changes: [TokenChange; 6],
) {
  with_server(() => {
    var issued: List<Issued> = [
      Issued { id: 1, client: manager() },
      Issued { id: 2, client: add_site("Kinigi").nurse },
    ]
    _ = manager().post("/accounts", `{"name":"Aline","role":"manager"}`)

    for change in changes {
      method = if change.is_replaced { "POST" } else { "DELETE" }
      reply = manager().call(method, "/accounts/{change.id}/token", "")
      expect reply.status() < 300 or change.id == 1
      if reply.status() < 300 {
        for edit token in issued {
          if token.id == change.id { token.works = false }
        }

        if change.is_replaced {
          issued.push(Issued {
            id: change.id,
            client: with_token("renewed", reply.text_at("token")),
          })
        }
      }

      for token in issued {
        expect token.client.get("/clinics").status() == if token.works { 200 } else { 401 }
      }
    }
  })
}

fn add_deputy() -> (Int, TestClient) {
  id = manager().post("/accounts", `{"name":"Aline","role":"manager"}`).int_at("id")
  (id, with_token("aline", manager().post("/accounts/{id}/token", "").text_at("token")))
}

// The request is signed in before `meanwhile`, and its body only arrives afterward.
fn hold_back(client: TestClient, method: Str, path: Str, body: Str, meanwhile: fn()) -> Reply {
  (_, reply) = tasks.all(
    () => {
      scenarios.wait(200ms)
      meanwhile()
    },
    () => client.with_slow_body(1s).call(method, path, body),
  )
  reply
}

test "a manager whose token is ended can't get another by a request that's under way" {
  with_server(() => {
    (id, aline) = add_deputy()
    reply = hold_back(aline, "POST", "/accounts/{id}/token", `{}`, () => {
      expect manager().delete("/accounts/{id}/token").status() == 204
    })

    expect reply.status() == 401
  })
}

test "a request changes an account just if its token still works by then" {
  (method, path, body) = each(
    ("POST", "/accounts", `{"name":"Spare","role":"manager"}`),
    ("POST", "/accounts/2/token", `{}`),
    ("POST", "/accounts/3/token", `{}`),
    ("DELETE", "/accounts/2/token", `{}`),
    ("DELETE", "/accounts/3/token", `{}`),
  )
  (revocation, revoked_id) = (each("DELETE", "POST"), each(2, 3))
  with_server(() => {
    ((id, aline), _) = (add_deputy(), add_deputy())
    reply = hold_back(aline, method, path, body, () => {
      expect manager().call(revocation, "/accounts/{revoked_id}/token", "").status() < 300
    })

    accepted = if method == "POST" { 201 } else { 204 }
    expect reply.status() == if revoked_id == id { 401 } else { accepted }
  })
}
