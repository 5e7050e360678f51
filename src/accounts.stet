// Coordinators add, list and close accounts, and hand out their tokens.
import json { Json }
import sql { Row }
import server/auth
import server/db { Page, Tx }
import server/http { Created }
import server/owned
import server/row
import server/verbs { Verbs }
import ./access { Coordinator, Role }
import ./names { Name }

pub fn add_routes(edit router: http.Router<Text>) {
  router.change("POST /accounts", add_account)
  router.read("GET /accounts", list_accounts)
  router.change("POST /accounts/:id/closed", close_account)

  // A token is never stored, so a retry can't be sent the same one. It gets a new one.
  router.change("POST /accounts/:id/token", replace_token, key: :ignored)
}

data NewAccount is Json { name: Name, role: Role }
data Added is Json, Row { id: Int }

fn add_account(coordinator: Coordinator, edit tx: Tx, new: NewAccount) -> Created<Added> {
  Created(row.required(tx.execute_one<Added>("""
    insert into {coordinator.accounts()} (name, role) values ({new.name}, {new.role})
    returning *
    """)))
}

data Listed is Json, Row { id: Int, name: Text, role: Role, is_closed: Bool }

fn list_accounts(coordinator: Coordinator, paging: owned.Wanted<500>) -> Page<Listed> {
  db.page<Listed>(coordinator.accounts(), "id", paging.page())
}

// A rule in database.stet fails with 409 for account 1.
fn close_account(coordinator: Coordinator, edit tx: Tx, id: Int) {
  tx.must_change(
    "update {coordinator.accounts()} set is_closed = true, token_hash = null where id = {id}"
  )
}

// The last token that was issued for the account stops working. `must_change` fails with 404 if no
// row matches, and a rule in database.stet fails with 409 if the account can't have a token.
fn replace_token(coordinator: Coordinator, edit tx: Tx, id: Int) -> http.Response {
  token = auth.new_token()
  tx.must_change("update {coordinator.accounts()} set token_hash = {token.hash} where id = {id}")
  http.json_with_token(201, "token", token)
}
