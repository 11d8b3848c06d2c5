// Managers add accounts, and hand out their tokens.
import error
import json { Json }
import sql { Row }
import server/auth
import server/db { Page, Tx }
import server/http { Created }
import server/row
import server/verbs { Verbs }
import ./access { Manager, Role }
import ./inputs { Name, Paging }

pub fn add_routes(edit router: http.Router<access.Login>) {
  router.read("GET /accounts", list_accounts)
  router.change("POST /accounts", add_account)

  // A token is never stored, so a retry can't be sent the same one. It gets a new one.
  router.change("POST /accounts/:id/token", replace_token, key: :ignored)
  router.change("DELETE /accounts/:id/token", end_token)
}

data Account is Json, Row { id: Int, name: Text, role: Role, clinic_id: Int? }

fn list_accounts(manager: Manager, paging: Paging) -> Page<Account> {
  db.page<Account>(access.all_accounts(manager), "id", paging.page())
}

data NewAccount is Json { name: Name, role: Role, clinic_id: Int? }
data Added is Json, Row { id: Int }

fn add_account(manager: Manager, edit tx: Tx, new: NewAccount) -> Created<Added> {
  if (new.role is :clinic) != (new.clinic_id is not none) {
    fail error.bad_request("A clinic's account needs a clinic_id, and a manager's can't have one.")
  }

  if new.clinic_id is some(id) {
    _ = error.found(tx.one<Int>("select id from {access.all_clinics(manager)} where id = {id}"))
  }

  accounts = access.accounts_to_change(edit tx, manager)
  Created(row.required(tx.execute_one<Added>("""
    insert into {accounts} (name, role, clinic_id)
    values ({new.name}, {new.role}, {new.clinic_id}) returning id
    """)))
}

fn check_token_is_stored(id: Int) {
  if id == access.admin_id {
    fail error.conflict(
      "The admin's token is a setting. Change ADMIN_TOKEN, and restart the service.",
      code: "token_is_a_setting",
    )
  }
}

// The account's last token stops working.
fn replace_token(manager: Manager, edit tx: Tx, id: Int) -> http.Response {
  check_token_is_stored(id)
  accounts = access.accounts_to_change(edit tx, manager)
  token = auth.new_token()
  tx.must_change("update {accounts} set token_hash = {token.hash} where id = {id}")
  http.json_with_token(201, "token", token)
}

fn end_token(manager: Manager, edit tx: Tx, id: Int) {
  check_token_is_stored(id)
  accounts = access.accounts_to_change(edit tx, manager)
  tx.must_change("update {accounts} set token_hash = null where id = {id}")
}
